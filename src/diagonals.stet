// Computes local alignment scores with SIMD, one diagonal of the table at a time.
//
// The table has a row for each word of the query, and a column for each word of the target. A cell
// needs the cells above it, to its left and at its upper left corner, so the cells on a diagonal
// that rises to the right are independent. The rows are cut into 16 bands, one for each lane, and
// each band runs one column behind the band above it. With three bands of two rows, the cells that
// have the same letter here make one vector, and the vectors are computed in alphabetical order:
//
//     lane 0    a c e g
//               b d f h
//     lane 1    c e g i
//               d f h j
//     lane 2    e g i k
//               f h j l
//
// With one row in a band, these are the usual anti-diagonals. Taller bands make them steeper, so
// that scores move between lanes only once for each column, however long the query is.
import ./align { Word, edit_cost, match_score, perfect_score }

const lanes = 16

// Diagonals overhang the table's edges, so both sequences are padded. The padding matches nothing,
// which means that a cell outside the table can never beat the best one inside it.
const target_padding = 0
const query_padding = 1
const first_word_code = 2

// Every step into a cell is charged `edit_cost`, so a match has to make up for that too.
const match_gain = match_score + edit_cost

// An integer type for a lane, which holds both words and scores.
trait Lane {
  from_int(number: Int) -> Self

  // Returns a cell's score, where `self` is the score at its upper left corner.
  next_cell(self, left: Self, above: Self, is_match: Bool) -> Self
}

// The additions can't wrap, since `fits_narrow_lanes` and `Targets.scores` bound the scores. The
// subtractions saturate because a local alignment's score stops at 0.
u16 is Lane {
  fn from_int(number: Int) -> u16 { u16(number) }

  fn next_cell(self, left: u16, above: u16, is_match: Bool) -> u16 {
    gain: u16 = if is_match { match_gain } else { 0 }
    max(max(self +% gain, left), above).saturating_sub(edit_cost)
  }
}

u32 is Lane {
  fn from_int(number: Int) -> u32 { u32(number) }

  fn next_cell(self, left: u32, above: u32, is_match: Bool) -> u32 {
    gain: u32 = if is_match { match_gain } else { 0 }
    max(max(self +% gain, left), above).saturating_sub(edit_cost)
  }
}

// Sequences that are laid out once, to be compared with many queries. Narrow lanes are twice as
// fast, and `narrow` is none for a sequence whose words don't fit in them.
pub type Targets { narrow: List<List<u16>?> = [], wide: List<List<u32>> = [] }

pub fn Targets.new() -> Targets { Targets {} }

pub fn Targets.add(edit self, words: [Word]) {
  @narrow.push(if fits_narrow_lanes(words) { as_columns<u16>(words) } else { none })
  @wide.push(as_columns<u32>(words))
}

// Returns the best local alignment score of `query` with each of the targets at `positions`.
pub fn Targets.scores(self, query: [Word], positions: [Int]) -> List<u32> {
  require perfect_score(query.size) + match_gain <= u32.max_value()

  var narrow: Bands<u16>? = if fits_narrow_lanes(query) { as_bands<u16>(query) } else { none }
  var wide = as_bands<u32>(query), scores = List<u32>()
  for position in positions {
    if edit narrow is some(bands) and @narrow[position] is some(columns) {
      scores.push(sweep(bands.words, columns, edit bands.cells))
    } else {
      scores.push(sweep(wide.words, @wide[position], edit wide.cells))
    }
  }

  scores
}

fn fits_narrow_lanes(words: [Word]) -> Bool {
  perfect_score(words.size) + match_gain <= u16.max_value()
    and words.all(word => word + first_word_code <= u16.max_value())
}

// A query's words, with a band in each lane, and room for one score beside each word.
data Bands<T> { words: List<[T; lanes]>, cells: List<[T; lanes]> }

fn as_bands<T: Lane + Number>(query: [Word]) -> Bands<T> {
  height = query.size.ceil_div(lanes)
  var words = List.filled(height, [T.from_int(query_padding); lanes])
  for at, word in query {
    words[at % height][at / height] = T.from_int(word + first_word_code)
  }

  Bands { words, cells: List.filled(height, [T.from_int(0); lanes]) }
}

// The words are reversed, so that one load gives each lane the column before its upper neighbor's.
fn as_columns<T: Lane + Number>(target: [Word]) -> List<T> {
  var columns = List.filled(lanes - 1, T.from_int(target_padding))
  for word in reverse target { columns.push(T.from_int(word + first_word_code)) }
  columns.grow_by(lanes - 1, T.from_int(target_padding))
  columns
}

// Returns the table's highest score. `cells` is scratch space for each band's latest column.
simd fn sweep<T: Lane + Number>(rows: [[T; lanes]], columns: [T], edit cells: [[T; lanes]]) -> T {
  require cells.size == rows.size

  zero: T = 0
  cells.fill([zero; lanes])
  var best = [zero; lanes], bottom = [zero; lanes], last_top = [zero; lanes]
  for at in reverse 0..columns.size - lanes + 1 {
    var words = [zero; lanes], above = [zero; lanes], corner = last_top
    for k in 0..lanes { words[k] = columns[at + k] }

    // This loop only becomes a shuffle if it covers every lane, so it mustn't start at 1.
    for k in 0..lanes {
      above[k] = if k == 0 { zero } else { bottom[k - 1] }
    }

    last_top = above

    for row in 0..rows.size {
      (left, row_words) = (cells[row], rows[row])
      for k in 0..lanes {
        above[k] = corner[k].next_cell(left[k], above[k], row_words[k] == words[k])
        best[k] = max(best[k], above[k])
      }

      cells[row] = above
      corner = left
    }

    bottom = above
  }

  var highest = zero
  for k in 0..lanes { highest = max(highest, best[k]) }
  highest
}
