// Compares a passage with every clause of a draft at once, to find the most that it could score in
// each. An alignment's table then only has to be filled where that's enough to matter.
//
// Each break in an alignment costs at least a point, so its score is at most 1, plus 1 for each
// paired word, plus 1 for each paired word that directly follows another in both texts. The sieve
// counts the passage's words, and its pairs of neighboring words, that a clause has anywhere.
//
// The clauses are cut into overlapping windows, since a long one has every common word. The table
// has a row for each hash of a word or a pair, with a bit for each window that has it. Hashes that
// collide only make a bound looser.
import ./align { Word, perfect_score }
import ./prose { Span }

// A longer passage is sifted in parts, so that a count fits in `count_bits`.
const max_part_words = 32
const count_bits = 6

// A part that earns 60% of a perfect score can't be spread over more words than this.
const max_stretch_words = 9 * max_part_words / 5

const window_words = 144
const window_step = window_words - max_stretch_words + 1

const exact_tests = 8

const row_bits = 11
const hashed_rows = 1 << row_bits
const empty_row = hashed_rows
const block_rows = hashed_rows + 1

// The windows are counted in blocks, with a bit of a vector for each.
const lanes = 8
const block_windows = 64 * lanes
type Bits = [u64; lanes]

type Row = u16 where it < block_rows

pub type Sieve { blocks: List<[Bits; block_rows]>, windows: List<Window>, clause_count: Size }

data Window { clause: u32, start: u32 }

// A clause, and a score that the passage can't beat there. Any alignment that reaches the score
// that was asked for lies `within` these words, which may run past the clause's end.
pub data Prospect { to: u32, bound: u32, within: Span }

const anywhere = Span { start: 0, end: u32.max_value() }

pub fn Sieve.new(clause_count: Size, words_of: pure fn(Int) -> [Word]) -> Sieve {
  var windows = List<Window>()
  for clause in 0..clause_count {
    size = words_of(clause).size
    for start in 0..max(size - window_words + window_step, 1) by window_step {
      windows.push(Window { clause: u32(clause), start: u32(start) })
    }
  }

  var blocks = List.filled(windows.size.ceil_div(block_windows), [[u64(0); lanes]; block_rows])
  blocks.parallel_each((block, edit rows) => {
    for at, window in windows[block * block_windows..].first_items(block_windows) {
      mark(edit rows, at, words_of(window.clause)[window.start..].first_items(window_words))
    }
  })

  Sieve { blocks, windows, clause_count }
}

fn mark(edit rows: [Bits; block_rows], window: Int, words: [Word]) {
  require 0 <= window < block_windows

  (lane, bit) = (window / 64, u64(1) << (window % 64))
  var previous = words.first() else return
  rows[word_row(previous)][lane] |= bit
  for word in words[1..] {
    rows[word_row(word)][lane] |= bit
    rows[pair_row(previous, word)][lane] |= bit
    previous = word
  }
}

fn word_row(word: Word) -> Row { Row(word % hashed_rows) }

fn pair_row(first: Word, second: Word) -> Row {
  Row((first *% 0x9e37_79b1 +% second *% 0x85eb_ca6b) >> (32 - row_bits))
}

// Returns, in order, the clauses in which `query` might score at least `min_score`.
pub fn Sieve.prospects(self, query: [Word], min_score: Int) -> List<Prospect> {
  perfect = perfect_score(query.size)
  if min_score > perfect { return [] }
  if min_score <= 0 or 5 * min_score < 3 * perfect {
    return List.filled_by(@clause_count, to => Prospect {
      to: u32(to),
      bound: u32(perfect),
      within: anywhere,
    })
  }

  var found = List<Prospect>()
  if min_score == perfect {
    @sift_exact(query.first_items(max_part_words), edit found)
  } else {
    // The whole can only reach the score if one of its parts earns its share.
    parts = query.size.ceil_div(max_part_words)
    for at in 0..parts {
      part = query[at * query.size / parts..(at + 1) * query.size / parts]
      @sift(part, (min_score * part.size).ceil_div(query.size), edit found)
    }
  }

  if query.size <= max_part_words { return found }

  for edit prospect in found {
    prospect = Prospect { to: prospect.to, bound: u32(perfect), within: anywhere }
  }

  found.sort_with((a, b) => a.to < b.to)
  found.dedup()
  found
}

// An exact copy has every pair and every word, and a few of them rule out nearly everything else.
simd fn Sieve.sift_exact(self, part: [Word], edit found: List<Prospect>) {
  require part.size > 0

  var tested = [Row(0); exact_tests]
  for n in 0..exact_tests {
    at = 1 + n * max(part.size - 1, exact_tests) / exact_tests
    tested[n] = if at < part.size {
      pair_row(part[at - 1], part[at])
    } else {
      word_row(part[at % part.size])
    }
  }

  bound = u32(perfect_score(part.size))
  for block, rows in @blocks {
    if @blocks.get(block + 2) is some(later) {
      for n in 0..exact_tests by 2 { later.prefetch(tested[n]) }
    }

    // Half of the tests are enough for most blocks.
    var passed = all_of(rows[tested[0]], rows[tested[2]], rows[tested[4]])
    passed = all_of(passed, rows[tested[6]], passed)
    if is_empty(passed) { continue }

    passed =
      all_of(all_of(passed, rows[tested[1]], rows[tested[3]]), rows[tested[5]], rows[tested[7]])
    @collect(block, passed, (_, _) => bound, edit found)
  }
}

simd fn Sieve.sift(self, part: [Word], min_score: Int, edit found: List<Prospect>) {
  require part.size <= max_part_words, 2 <= min_score <= perfect_score(part.size)

  var word_rows = [Row(empty_row); max_part_words], pair_rows = copy word_rows
  for at, word in part { word_rows[at] = word_row(word) }
  for at in 1..part.size { pair_rows[at] = pair_row(part[at - 1], part[at]) }

  // Each count starts so high that it overflows just as its window's bound reaches the score.
  head_start = (1 << count_bits) - (min_score - 1)
  for block, rows in @blocks {
    // counts[n] has bit n of every window's count.
    var counts = [[u64(0); lanes]; count_bits], passed = [u64(0); lanes], previous = copy passed
    for n in 0..count_bits { counts[n] = [u64(0) -% u64((head_start >> n) & 1); lanes] }

    for step in 0..(part.size + 1) / 2 {
      (first, second) = (rows[word_rows[2 * step]], rows[word_rows[2 * step + 1]])
      first_pair = all_of(rows[pair_rows[2 * step]], previous, first)
      second_pair = all_of(rows[pair_rows[2 * step + 1]], first, second)
      previous = second
      if @blocks.get(block + 1) is some(next) {
        for n in 0..2 {
          next.prefetch(word_rows[2 * step + n])
          next.prefetch(pair_rows[2 * step + n])
        }
      }

      (ones, first_carry) = add(counts[0], first, first_pair)
      (new_ones, second_carry) = add(ones, second, second_pair)
      (twos, fours_carry) = add(counts[1], first_carry, second_carry)
      (counts[0], counts[1]) = (new_ones, twos)
      var carry = fours_carry
      for n in 2..count_bits { (counts[n], carry) = add(counts[n], carry, [u64(0); lanes]) }

      for k in 0..lanes { passed[k] |= carry[k] }
    }

    if is_empty(passed) { continue }

    // What's left of a count that overflowed is how far its bound is above the score.
    stored = counts
    @collect(block, passed, (lane, bit) => {
      var bound = u32(min_score)
      for n in 0..count_bits { bound += u32((stored[n][lane] >> bit) & 1) << n }
      bound
    }, edit found)
  }
}

inline fn is_empty(bits: Bits) -> Bool {
  var any_set: u64 = 0
  for k in 0..lanes { any_set |= bits[k] }
  any_set == 0
}

inline fn all_of(a: Bits, b: Bits, c: Bits) -> Bits {
  var all = a
  for k in 0..lanes { all[k] = a[k] & b[k] & c[k] }
  all
}

// Adds three bits in each position, and returns the sums and the carries.
inline fn add(a: Bits, b: Bits, c: Bits) -> (Bits, Bits) {
  var sum = a, carry = a
  for k in 0..lanes {
    sum[k] = a[k] ^ b[k] ^ c[k]
    carry[k] = (a[k] & b[k]) | ((a[k] ^ b[k]) & c[k])
  }

  (sum, carry)
}

// Adds the clauses of a block's windows that passed. `bound_at` takes a window's lane and bit.
inline fn Sieve.collect(
  self,
  block: Int,
  passed: Bits,
  bound_at: fn(Int, Int) -> u32,
  edit found: List<Prospect>,
) {
  var filled: u64 = 0
  for k in 0..lanes { filled |= u64(passed[k] != 0) << k }
  while filled != 0 {
    lane = filled.trailing_zeros()
    filled &= filled - 1
    var remaining = passed[lane]
    while remaining != 0 {
      bit = remaining.trailing_zeros()
      remaining &= remaining - 1
      bound = bound_at(lane, bit)
      window = @windows[block * block_windows + 64 * lane + bit]
      within = Span.new(window.start, window.start + window_words)
      if edit found.last() is some(last) and last.to == window.clause {
        (last.bound, last.within.end) = (max(last.bound, bound), within.end)
      } else {
        found.push(Prospect { to: window.clause, bound, within })
      }
    }
  }
}
