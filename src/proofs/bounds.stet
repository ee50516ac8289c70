// Why a window's count bounds its score, and why the windows miss no alignment of a clause.
part of sieve

// One window's bit of a vector, as 0 or 1.
spec fn bit(bits: Bits, window: Int) -> Int {
  opaque

  claim 0 <= result <= 1

  Int(0 <= window < block_windows and has_bit(bits[window / 64], window % 64))
}

// Whether a window's bit is set for each of these words, and for each pair of neighbors.
spec fn is_marked(rows: [Bits; block_rows], window: Int, words: [Word]) -> Bool {
  every at in 0..words.size {
    bit(rows[word_row(words[at])], window) == 1
      and (at == 0 or bit(rows[pair_row(words[at - 1], words[at])], window) == 1)
  }
}

// What a window counts for one word of a passage: 1 if it has it, or 2 if it has the pair too.
spec fn points(rows: [Bits; block_rows], window: Int, part: [Word], at: Int) -> Int {
  claim 0 <= result <= 2

  if at < 0 or at >= part.size or bit(rows[word_row(part[at])], window) == 0 { return 0 }
  has_pair = at > 0
    and bit(rows[word_row(part[at - 1])], window) == 1
    and bit(rows[pair_row(part[at - 1], part[at])], window) == 1
  if has_pair { 2 } else { 1 }
}

// What it counts for the words before `end`.
spec fn count(rows: [Bits; block_rows], window: Int, part: [Word], end: Int) -> Int {
  opaque

  claim 0 <= result <= max(2 * end - 1, 0)

  if end <= 0 {
    0
  } else {
    count(rows, window, part, end - 1) + points(rows, window, part, end - 1)
  }
}

proof fn cell_is_at_most_count(
  rows: [Bits; block_rows],
  window: Int,
  part: [Word],
  words: [Word],
  row: Int,
  column: Int,
) {
  require is_marked(rows, window, words)
  decreases max(row + 1, 0) + max(column + 1, 0)
  claim cell(part, words, row, column)
    <= count(rows, window, part, row + 1) + Int(scoring.is_match(part, words, row, column))

  if row < 0 or column < 0 { return }
  cell_is_at_most_count(rows, window, part, words, row - 1, column - 1)
  cell_is_at_most_count(rows, window, part, words, row - 1, column)
  cell_is_at_most_count(rows, window, part, words, row, column - 1)
}

proof fn count_rises(rows: [Bits; block_rows], window: Int, part: [Word], start: Int, end: Int) {
  require 0 <= start <= end
  decreases end - start
  claim 0 <= count(rows, window, part, end) - count(rows, window, part, start) <= 2 * (end - start)

  if start == end { return }
  count_rises(rows, window, part, start, end - 1)
}

proof fn score_is_at_most_count(
  rows: [Bits; block_rows],
  window: Int,
  part: [Word],
  words: [Word],
) {
  require is_marked(rows, window, words)
  claim true_score(part, words) <= count(rows, window, part, part.size) + 1

  limit = count(rows, window, part, part.size) + 1
  prove every column in 0..words.size {
    every row in 0..part.size { cell(part, words, row, column) <= limit }
  } by {
    cell_is_at_most_count(rows, window, part, words, row, column)
  }

  scoring.score_is_at_most(part, words, limit)
}

proof fn perfect_score_has_every_mark(
  rows: [Bits; block_rows],
  window: Int,
  part: [Word],
  words: [Word],
) {
  require is_marked(rows, window, words), true_score(part, words) >= 2 * part.size
  claim is_marked(rows, window, part)

  score_is_at_most_count(rows, window, part, words)
  prove every at in 0..part.size { points(rows, window, part, at) >= min(at + 1, 2) } by {
    count_rises(rows, window, part, at + 1, part.size)
  }
}

spec fn window_text(words: [Word], start: Int) -> [Word] {
  words[min(max(start, 0), words.size)..min(max(start, 0) + window_words, words.size)]
}

// Where the window starts that has a word, and as many before it as an alignment could need.
spec fn window_for(column: Int) -> Int {
  max(column + 1 - max_stretch_words, 0) / window_step * window_step
}

// Whether a passage and a score are among those that the windows are wide enough for.
spec fn fits_windows(part: [Word], min_score: Int) -> Bool {
  0 < part.size <= max_part_words and 5 * min_score >= 6 * part.size
}

// A good cell is the same in any part of the clause that has the whole of its window.
proof fn good_cell_is_in_window(
  part: [Word],
  words: [Word],
  min_score: Int,
  row: Int,
  column: Int,
  start: Int,
  end: Int,
) {
  require fits_windows(part, min_score), 0 <= row < part.size, 0 <= column < words.size
  require cell(part, words, row, column) >= min_score
  require 0 <= start <= window_for(column),
    min(window_for(column) + window_words, words.size) <= end <= words.size
  claim start <= column < end
  claim cell(part, words[start..end], row, column - start) == cell(part, words, row, column)

  scoring.cell_in_part(part, words, start, end, row, column)
}

spec fn has_marks_of(rows: [Bits; block_rows], earlier: [Bits; block_rows]) -> Bool {
  every row in 0..block_rows {
    every at in 0..block_windows { bit(rows[row], at) >= bit(earlier[row], at) }
  }
}

proof fn bit_of_all(a: Bits, b: Bits, c: Bits, all: Bits, at: Int) {
  require 0 <= at < block_windows, every k in 0..lanes { all[k] == a[k] & b[k] & c[k] }
  claim bit(all, at) == min(bit(a, at), min(bit(b, at), bit(c, at)))
}

proof fn bit_of_sum(a: Bits, b: Bits, c: Bits, sum: Bits, carry: Bits, at: Int) {
  require 0 <= at < block_windows,
    every k in 0..lanes {
      sum[k] == a[k] ^ b[k] ^ c[k] and carry[k] == (a[k] & b[k]) | ((a[k] ^ b[k]) & c[k])
    }

  claim bit(sum, at) + 2 * bit(carry, at) == bit(a, at) + bit(b, at) + bit(c, at)

  bits_of_three(a[at / 64], b[at / 64], c[at / 64], at % 64)
}

proof fn bits_of_three(a: u64, b: u64, c: u64, k: Int) {
  require 0 <= k < 64
  claim has_bit(a & b & c, k) == (has_bit(a, k) and has_bit(b, k) and has_bit(c, k)) by bits
  claim has_bit(a ^ b ^ c, k) == ((has_bit(a, k) != has_bit(b, k)) != has_bit(c, k)) by bits
  claim has_bit((a & b) | ((a ^ b) & c), k)
    == if has_bit(a, k) == has_bit(b, k) { has_bit(a, k) } else { has_bit(c, k) } by bits
}

spec fn are_rows_of(
  word_rows: [Row; max_part_words],
  pair_rows: [Row; max_part_words],
  part: [Word],
) -> Bool {
  part.size <= max_part_words and every at in 0..part.size {
    word_rows[at] == word_row(part[at])
      and (at == 0 or pair_rows[at] == pair_row(part[at - 1], part[at]))
  }
}

spec fn is_row_of(row: Row, part: [Word]) -> Bool {
  any at in 0..part.size {
    row == word_row(part[at]) or at > 0 and row == pair_row(part[at - 1], part[at])
  }
}
