// The textbook Smith-Waterman score, which the real alignments are tested against. It has its own
// copy of the costs, and must not share any code with them.
pub fn plain_score(a: [u32], b: [u32]) -> Int {
  var cells = List.filled(a.size + 1, List.filled(b.size + 1, 0)), best = 0
  for i in 1..=a.size {
    for j in 1..=b.size {
      paired = cells[i - 1][j - 1] + (if a[i - 1] == b[j - 1] { 2 } else { -1 })
      cells[i][j] = max(max(0, paired), max(cells[i - 1][j] - 1, cells[i][j - 1] - 1))
      best = max(best, cells[i][j])
    }
  }

  best
}
