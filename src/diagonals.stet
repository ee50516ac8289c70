// Fills the table of a local alignment with SIMD, one diagonal at a time.
//
// The table has a row for each word of the query, and a column for each word of the target. A cell
// needs the cells above it, to its left and at its upper left corner, so the cells on a diagonal
// that rises to the right are independent. The rows are cut into 32 bands, one for each lane, and
// each band runs one column behind the band above it. With three bands of two rows, the cells that
// have the same letter here make one vector, and the vectors are computed in alphabetical order:
//
//     lane 31    a c e g
//                b d f h
//     lane 30    c e g i
//                d f h j
//     lane 29    e g i k
//                f h j l
//
// With one row in a band, these are the usual anti-diagonals. Taller bands make them steeper, so
// that scores move between lanes only once for each column, however long the query is. The top band
// has the last lane, so that one load of the target gives each lane the word of its own column.
import masks
import ./align { Alignment, Run, Word, edit_cost, match_score, perfect_score }

const lanes = 32

// Every step into a cell is charged `edit_cost`, so a match has to make up for that too.
const match_gain = match_score + edit_cost

// An integer type for a lane, which holds both words and scores.
//
// Diagonals overhang the table's edges, so both sequences are padded. The padding matches nothing,
// which means that a cell outside the table can never equal the best one inside it.
trait Lane {
  query_padding() -> Self

  // A word that's too large for the lane isn't in the query, so it becomes the target's padding.
  from_word(word: Word) -> Self

  score(self) -> Int

  // Returns a cell's score, where `self` is the score at its upper left corner.
  next_cell(self, left: Self, above: Self, is_match: Bool) -> Self
}

// The additions can't wrap, since `fits_narrow_lanes` and `fill` bound the scores. The subtractions
// saturate because a local alignment's score stops at 0.
u16 is Lane {
  fn query_padding() -> u16 { u16.max_value() }
  fn from_word(word: Word) -> u16 { u16(min(word, u16.max_value() - 1)) }
  fn score(self) -> Int { self }

  fn next_cell(self, left: u16, above: u16, is_match: Bool) -> u16 {
    gain: u16 = if is_match { match_gain } else { 0 }
    max(max(self +% gain, left), above).saturating_sub(edit_cost)
  }
}

u32 is Lane {
  fn query_padding() -> u32 { u32.max_value() }
  fn from_word(word: Word) -> u32 { min(word, u32.max_value() - 1) }
  fn score(self) -> Int { self }

  fn next_cell(self, left: u32, above: u32, is_match: Bool) -> u32 {
    gain: u32 = if is_match { match_gain } else { 0 }
    max(max(self +% gain, left), above).saturating_sub(edit_cost)
  }
}

// Returns the best local alignment score.
pub fn best_score(query: [Word], target: [Word]) -> Int {
  if fits_narrow_lanes(query) {
    fill<u16>(query, target, keeps_cells: false).best.score()
  } else {
    fill<u32>(query, target, keeps_cells: false).best.score()
  }
}

// Returns the best alignment that ends first in `target`, if it scores at least `min_score`.
pub fn best_alignment(query: [Word], target: [Word], min_score: Int) -> Alignment? {
  require min_score > 0

  if fits_narrow_lanes(query) {
    fill<u16>(query, target, keeps_cells: true).trace_back(query, target, min_score)
  } else {
    fill<u32>(query, target, keeps_cells: true).trace_back(query, target, min_score)
  }
}

// Narrow lanes are twice as fast.
fn fits_narrow_lanes(query: [Word]) -> Bool {
  var largest: Word = 0
  for word in query { largest = max(largest, word) }
  perfect_score(query.size) + match_gain <= u16.max_value() and largest < u16.max_value() - 1
}

// `cells` has the vectors in the order that they were computed, if they were kept.
data Table<T> { best: T, height: Size, cells: List<[T; lanes]> }

simd fn fill<T: Lane + Number>(query: [Word], target: [Word], keeps_cells: Bool) -> Table<T> {
  require perfect_score(query.size) + match_gain <= u32.max_value()

  height = max(query.size.ceil_div(lanes), 1)
  var rows = List.filled(height, [T.query_padding(); lanes]), bands = 0
  for start in 0..query.size by height {
    for row, word in query[start..].first_items(height) {
      rows[row][lanes - 1 - bands] = T.from_word(word)
    }

    bands += 1
  }

  steps = target.size + max(bands - 1, 0)
  var columns = List.filled(target.size + 2 * lanes, T.from_word(align.hidden_word))
  edit unpadded = columns[lanes - 1..lanes - 1 + target.size]
  for at in 0..target.size { unpadded[at] = T.from_word(target[at]) }

  var cells = List<[T; lanes]>()
  if keeps_cells { cells.reserve(steps * height) }
  padded = columns[..steps + lanes - 1]
  best = if not keeps_cells {
    sweep(rows, padded, _ => {})
  } else if height == 1 {
    sweep_one_row(rows[0], padded, edit cells)
  } else {
    sweep(rows, padded, vector => cells.push(vector))
  }

  var highest: T = 0
  for k in 0..lanes { highest = max(highest, best[k]) }
  Table { best: highest, height, cells }
}

// Returns each lane's highest score.
inline fn sweep<T: Lane + Number>(
  rows: [[T; lanes]],
  columns: [T],
  keep: fn([T; lanes]),
) -> [T; lanes] {
  zero: T = 0
  var latest = List.filled(rows.size, [zero; lanes])
  var best = [zero; lanes], bottom = [zero; lanes], last_top = [zero; lanes]
  for at in 0..columns.size - lanes + 1 {
    var words = [zero; lanes], above = from_band_above(bottom), corner = last_top
    for k in 0..lanes { words[k] = columns[at + k] }
    last_top = above

    for row in 0..rows.size {
      (left, row_words) = (latest[row], rows[row])
      for k in 0..lanes {
        above[k] = corner[k].next_cell(left[k], above[k], row_words[k] == words[k])
        best[k] = max(best[k], above[k])
      }

      latest[row] = above
      keep(above)
      corner = left
    }

    bottom = above
  }

  best
}

// The same for a query of one word in each lane, as most sentences are. It all fits in registers.
inline fn sweep_one_row<T: Lane + Number>(
  row: [T; lanes],
  columns: [T],
  edit cells: List<[T; lanes]>,
) -> [T; lanes] {
  zero: T = 0
  var best = [zero; lanes], latest = [zero; lanes], corner = [zero; lanes]
  for at in 0..columns.size - lanes + 1 {
    above = from_band_above(latest)
    for k in 0..lanes {
      latest[k] = corner[k].next_cell(latest[k], above[k], row[k] == columns[at + k])
      best[k] = max(best[k], latest[k])
    }

    cells.push(latest)
    corner = above
  }

  best
}

inline fn from_band_above<T: Lane + Number>(scores: [T; lanes]) -> [T; lanes] {
  zero: T = 0
  var moved = [zero; lanes]

  // This loop only becomes a shuffle if it covers every lane, so it mustn't stop short of the last.
  for k in 0..lanes {
    moved[k] = if k == lanes - 1 { zero } else { scores[k + 1] }
  }

  moved
}

fn Table.score_at<T: Lane + Number>(self, row: Int, column: Int) -> Int {
  if row < 0 or column < 0 { return 0 }
  band = if @height == 1 { row } else { row / @height }
  @cells[column * @height + row][lanes - 1 - band].score()
}

// Returns the column and the row of the first cell that has the best score.
simd fn Table.first_best<T: Lane + Number>(self) -> (Int, Int) {
  var first = (Int.max_value(), 0)
  for at, vector in @cells {
    var found = u64(masks.bitmask_x32(k => vector[k] == @best))
    while found != 0 {
      band = lanes - 1 - masks.first_set_bit(found)
      found = masks.clear_first_set_bit(found)
      cell = (at / @height - band, band * @height + at % @height)
      if cell < first { first = cell }
    }
  }

  first
}

// Where a cell's score could have come from several neighbors, the corner is preferred, and then
// the cell above.
fn Table.trace_back<T: Lane + Number>(
  self,
  query: [Word],
  target: [Word],
  min_score: Int,
) -> Alignment? {
  if @best.score() < min_score { return none }

  // The best cell is always a match.
  (last_column, last_row) = @first_best()
  var run = Run { query: u32(last_row), target: u32(last_column), length: 1 }, later = List<Run>()
  var row = last_row - 1, column = last_column - 1, score = @best.score() - match_score
  while score > 0 {
    if query[row] == target[column] {
      // No other neighbor can beat a match's corner.
      is_next = run.query == row + 1 and run.target == column + 1
      if not is_next { later.push(run) }
      length: u32 = if is_next { run.length + 1 } else { 1 }
      run = Run { query: u32(row), target: u32(column), length }
      (row, column, score) = (row - 1, column - 1, score - match_score)
      continue
    }

    score += edit_cost
    if @score_at(row - 1, column - 1) == score {
      (row, column) = (row - 1, column - 1)
    } else if @score_at(row - 1, column) == score {
      row -= 1
    } else {
      column -= 1
    }
  }

  later.reverse()
  Alignment { score: u32(@best.score()), first: run, later }
}
