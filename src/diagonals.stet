// Fills the table of a local alignment with SIMD, one diagonal at a time.
//
// The table has a row for each word of the query, and a column for each word of the target. A cell
// needs the cells above it, to its left and at its upper left corner, so the cells on a diagonal
// that rises to the right are independent. The rows are cut into 32 bands, one for each lane, and
// each band runs one column behind the band above it. With three bands of two rows, the cells that
// have the same letter here make one vector, and the vectors are computed in alphabetical order:
//
//     lane 31    a c e g
//                b d f h
//     lane 30    c e g i
//                d f h j
//     lane 29    e g i k
//                f h j l
//
// With one row in a band, these are the usual anti-diagonals. Taller bands make them steeper, so
// that scores move between lanes only once for each column, however long the query is. The top band
// has the last lane, so that one load of the target gives each lane the word of its own column.
part proofs/diagonals

import masks
import ./align { Alignment, Run, Word, edit_cost, match_score, perfect_score }
import ./scoring { true_score }

const lanes = 32

// Every step into a cell is charged `edit_cost`, so a match has to make up for that too.
const match_gain = match_score + edit_cost

// An integer type for a lane, which holds both words and scores.
//
// Diagonals overhang the table's edges, so both sequences are padded. The padding matches nothing,
// which means that a cell outside the table can never equal the best one inside it.
trait Lane {
  query_padding() -> Self

  // A word that's too large for the lane isn't in the query, so it becomes the target's padding.
  from_word(word: Word) -> Self

  score(self) -> Int

  // Returns a cell's score, where `self` is the score at its upper left corner.
  next_cell(self, left: Self, above: Self, is_match: Bool) -> Self
}

// The additions can't wrap, since `fits_narrow_lanes` and `fill` bound the scores. The subtractions
// saturate because a local alignment's score stops at 0.
u16 is Lane {
  fn query_padding() -> u16 { u16.max_value() }
  fn from_word(word: Word) -> u16 { u16(min(word, u16.max_value() - 1)) }
  fn score(self) -> Int { self }

  fn next_cell(self, left: u16, above: u16, is_match: Bool) -> u16 {
    gain: u16 = if is_match { match_gain } else { 0 }
    max(max(self +% gain, left), above).saturating_sub(edit_cost)
  }
}

u32 is Lane {
  fn query_padding() -> u32 { u32.max_value() }
  fn from_word(word: Word) -> u32 { min(word, u32.max_value() - 1) }
  fn score(self) -> Int { self }

  fn next_cell(self, left: u32, above: u32, is_match: Bool) -> u32 {
    gain: u32 = if is_match { match_gain } else { 0 }
    max(max(self +% gain, left), above).saturating_sub(edit_cost)
  }
}

// Returns the best local alignment score.
pub fn best_score(query: [Word], target: [Word]) -> Int {
  claim result == true_score(query, target)

  if fits_narrow_lanes(query) {
    fill<u16>(query, target, keeps_cells: false).best.score()
  } else {
    fill<u32>(query, target, keeps_cells: false).best.score()
  }
}

// Returns the best alignment that ends first in `target`, if it scores at least `min_score`.
pub fn best_alignment(query: [Word], target: [Word], min_score: Int) -> Alignment? {
  require min_score > 0
  claim (result is none) == (true_score(query, target) < min_score)
  claim if result is some(found) { found.score == true_score(query, target) }

  if fits_narrow_lanes(query) {
    fill<u16>(query, target, keeps_cells: true).trace_back(query, target, min_score)
  } else {
    fill<u32>(query, target, keeps_cells: true).trace_back(query, target, min_score)
  }
}

// Narrow lanes are twice as fast. Wide ones fit any query but one that has the padding as a word,
// which no vocabulary gives out, or that has billions of words.
fn fits_narrow_lanes(query: [Word]) -> Bool {
  claim if result { fits_lanes<u16>(query) }
  claim fits_lanes<u32>(query)

  var largest: Word = 0
  for word in query { largest = max(largest, word) }
  if largest >= u32.max_value() - 1 or perfect_score(query.size) + match_gain > u32.max_value() {
    panic("every query fits in wide lanes")
  }

  perfect_score(query.size) + match_gain <= u16.max_value() and largest < u16.max_value() - 1
}

// Whether a lane has room for each of the query's words and scores, apart from the padding.
spec fn fits_lanes<T: Lane + Number>(query: [Word]) -> Bool {
  largest = T.query_padding().score()
  2 * query.size + match_gain <= largest and every word in query { word < largest - 1 }
}

// `cells` has the vectors in the order that they were computed, if they were kept.
data Table<T> { best: T, height: Size, cells: List<[T; lanes]> }

simd fn fill<T: Lane + Number>(query: [Word], target: [Word], keeps_cells: Bool) -> Table<T> {
  proved require fits_lanes<T>(query)
  claim result.best.score() == true_score(query, target)

  height = max(query.size.ceil_div(lanes), 1)
  (rows, bands) = lay_out_query<T>(query, height)
  steps = target.size + max(bands - 1, 0)
  columns = lay_out_target<T>(target)

  var cells = List<[T; lanes]>()
  if keeps_cells { cells.reserve(steps * height) }
  padded = columns[..steps + lanes - 1]
  table: ProofOnly<Bands> = proof_only(Bands { query, target, height })

  best = if not keeps_cells {
    sweep(rows, padded, table, _ => {})
  } else if height == 1 {
    sweep_one_row(rows[0], padded, table, edit cells)
  } else {
    sweep(rows, padded, table, vector => cells.push(vector))
  }

  var highest: T = 0
  for k in 0..lanes {
    invariant every lane in 0..k { best[lane].score() <= highest.score() }

    highest = max(highest, best[k])
  }

  proof sweep_reaches_every_cell(table, bands, steps, highest.score())
  Table { best: highest, height, cells }
}

// Returns a vector for each row of the bands, and how many of the bands have words.
inline fn lay_out_query<T: Lane + Number>(query: [Word], height: Size) -> (List<[T; lanes]>, Int) {
  proved require height > 0
  claim result.0.size == height and 0 <= result.1 <= lanes and query.size <= result.1 * height
  claim every row in 0..height {
    every k in 0..lanes {
      result.0[row][k] == query_lane<T>(query, row_in_lane(height, row, k))
    }
  }

  var rows = List.filled(height, [T.query_padding(); lanes]), bands = 0, start = 0
  while start < query.size {
    invariant rows.size == height and 0 <= bands <= lanes and start == bands * height
    invariant is_filled_to(rows, query, bands, 0)

    for row, word in query[start..].first_items(height) {
      invariant rows.size == height and (row == 0 or bands < lanes)

      rows[row][lanes - 1 - bands] = T.from_word(word)
    }

    (bands, start) = (bands + 1, start + height)
  }

  (rows, bands)
}

inline fn lay_out_target<T: Lane + Number>(target: [Word]) -> List<T> {
  claim result.size == target.size + 2 * lanes
  claim every at in 0..result.size { result[at] == target_lane<T>(target, at - (lanes - 1)) }

  var columns = List.filled(target.size + 2 * lanes, T.from_word(align.hidden_word))
  edit unpadded = columns[lanes - 1..lanes - 1 + target.size]
  for at in 0..target.size { unpadded[at] = T.from_word(target[at]) }
  columns
}

// Returns each lane's highest score.
inline fn sweep<T: Lane + Number>(
  rows: [[T; lanes]],
  columns: [T],
  table: ProofOnly<Bands>,
  keep: fn([T; lanes]),
) -> [T; lanes] {
  proved require table.is_laid_out(rows, columns)
  claim table.is_best(result, columns.size - lanes + 1)

  zero: T = 0
  var latest = List.filled(rows.size, [zero; lanes])
  var best = [zero; lanes], bottom = [zero; lanes], last_top = [zero; lanes]
  for at in 0..columns.size - lanes + 1 {
    // Each vector holds the plain table's cells for the step before, and `best` has counted them.
    invariant latest.size == rows.size and table.is_best(best, at)
    invariant every row in 0..rows.size { table.is_vector(latest[row], at - 1, row) }
    invariant table.is_vector(bottom, at - 1, rows.size - 1)
    invariant table.is_vector(last_top, at - 1, -1)

    proof bands_adjoin(table, at)
    var words = [zero; lanes], above = from_band_above(bottom), corner = last_top
    for k in 0..lanes { words[k] = columns[at + k] }
    last_top = above

    for row in 0..rows.size {
      invariant latest.size == rows.size and table.is_best(best, at)
      invariant table.is_vector(above, at, row - 1) and table.is_vector(corner, at - 1, row - 1)
      invariant every done in 0..row { table.is_vector(latest[done], at, done) }
      invariant every done in 0..row { table.is_counted(best, at, done) }

      (left, row_words) = (latest[row], rows[row])
      above = next_vector(corner, left, above, row_words, words)
      proof vector_follows(table, at, row)
      best = higher(best, above)
      latest[row] = above
      keep(above)
      corner = left
    }

    bottom = above
  }

  best
}

// The same for a query of one word in each lane, as most sentences are. It all fits in registers.
inline fn sweep_one_row<T: Lane + Number>(
  row: [T; lanes],
  columns: [T],
  table: ProofOnly<Bands>,
  edit cells: List<[T; lanes]>,
) -> [T; lanes] {
  proved require table.is_laid_out([row], columns)
  claim table.is_best(result, columns.size - lanes + 1)

  zero: T = 0
  var best = [zero; lanes], latest = [zero; lanes], corner = [zero; lanes]
  for at in 0..columns.size - lanes + 1 {
    invariant table.is_best(best, at)
    invariant table.is_vector(latest, at - 1, 0) and table.is_vector(corner, at - 1, -1)

    proof bands_adjoin(table, at)
    var words = [zero; lanes]
    for k in 0..lanes { words[k] = columns[at + k] }
    above = from_band_above(latest)
    latest = next_vector(corner, latest, above, row, words)
    proof vector_follows(table, at, 0)
    best = higher(best, latest)
    cells.push(latest)
    corner = above
  }

  best
}

inline fn next_vector<T: Lane + Number>(
  corner: [T; lanes],
  left: [T; lanes],
  above: [T; lanes],
  row_words: [T; lanes],
  words: [T; lanes],
) -> [T; lanes] {
  claim every k in 0..lanes {
    if corner[k].score() + match_gain <= T.query_padding().score() {
      result[k].score() == next_score(
        corner[k].score(),
        left[k].score(),
        above[k].score(),
        row_words[k] == words[k],
      )
    }
  }

  var next = above
  for k in 0..lanes {
    next[k] = corner[k].next_cell(left[k], above[k], row_words[k] == words[k])
  }

  next
}

inline fn higher<T: Lane + Number>(a: [T; lanes], b: [T; lanes]) -> [T; lanes] {
  claim every k in 0..lanes { result[k].score() == max(a[k].score(), b[k].score()) }

  var highest = a
  for k in 0..lanes { highest[k] = max(a[k], b[k]) }
  highest
}

inline fn from_band_above<T: Lane + Number>(scores: [T; lanes]) -> [T; lanes] {
  claim every k in 0..lanes {
    result[k].score() == if k == lanes - 1 { 0 } else { scores[k + 1].score() }
  }

  zero: T = 0
  var moved = [zero; lanes]

  // This loop only becomes a shuffle if it covers every lane, so it mustn't stop short of the last.
  for k in 0..lanes {
    moved[k] = if k == lanes - 1 { zero } else { scores[k + 1] }
  }

  moved
}

fn Table.score_at<T: Lane + Number>(self, row: Int, column: Int) -> Int {
  if row < 0 or column < 0 { return 0 }
  band = if @height == 1 { row } else { row / @height }
  @cells[column * @height + row][lanes - 1 - band].score()
}

// Returns the column and the row of the first cell that has the best score.
simd fn Table.first_best<T: Lane + Number>(self) -> (Int, Int) {
  var first = (Int.max_value(), 0)
  for at, vector in @cells {
    var found = u64(masks.bitmask_x32(k => vector[k] == @best))
    while found != 0 {
      band = lanes - 1 - masks.first_set_bit(found)
      found = masks.clear_first_set_bit(found)
      cell = (at / @height - band, band * @height + at % @height)
      if cell < first { first = cell }
    }
  }

  first
}

// Where a cell's score could have come from several neighbors, the corner is preferred, and then
// the cell above.
fn Table.trace_back<T: Lane + Number>(
  self,
  query: [Word],
  target: [Word],
  min_score: Int,
) -> Alignment? {
  claim (result is none) == (@best.score() < min_score)
  claim if result is some(found) { found.score == @best.score() }

  if @best.score() < min_score { return none }

  // The best cell is always a match.
  (last_column, last_row) = @first_best()
  var run = Run { query: u32(last_row), target: u32(last_column), length: 1 }, later = List<Run>()
  var row = last_row - 1, column = last_column - 1, score = @best.score() - match_score
  while score > 0 {
    if query[row] == target[column] {
      // No other neighbor can beat a match's corner.
      is_next = run.query == row + 1 and run.target == column + 1
      if not is_next { later.push(run) }
      length: u32 = if is_next { run.length + 1 } else { 1 }
      run = Run { query: u32(row), target: u32(column), length }
      (row, column, score) = (row - 1, column - 1, score - match_score)
      continue
    }

    score += edit_cost
    if @score_at(row - 1, column - 1) == score {
      (row, column) = (row - 1, column - 1)
    } else if @score_at(row - 1, column) == score {
      row -= 1
    } else {
      column -= 1
    }
  }

  later.reverse()
  Alignment { score: u32(@best.score()), first: run, later }
}
