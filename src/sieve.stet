// Compares a passage with every clause of a draft at once, to find the most that it could score in
// each. An alignment's table then only has to be filled where that's enough to matter.
//
// Each break in an alignment costs at least a point, so its score is at most 1, plus 1 for each
// paired word, plus 1 for each paired word that directly follows another in both texts. The sieve
// counts the passage's words, and its pairs of neighboring words, that a clause has anywhere.
//
// The clauses are cut into overlapping windows, since a long one has every common word. The table
// has a row for each hash of a word or a pair, with a bit for each window that has it. Hashes that
// collide only make a bound looser.
part counts, proofs/bounds, proofs/sieve

import masks
import ./align { Word, perfect_score }
import ./prose { Span }
import ./scoring { cell, keeps_good_cells, true_score }

// A longer passage is sifted in parts, so that a count fits in `count_bits`.
const max_part_words = 32
const count_bits = 6

// A part that earns 60% of a perfect score can't be spread over more words than this.
const max_stretch_words = 9 * max_part_words / 5

const window_words = 144
const window_step = window_words - max_stretch_words + 1

const exact_tests = 8

const row_bits = 11
const hashed_rows = 1 << row_bits
const empty_row = hashed_rows
const block_rows = hashed_rows + 1

// The windows are counted in blocks, with a bit of a vector for each.
const lanes = 8
const block_windows = 64 * lanes
type Bits = [u64; lanes]
const no_bits = [u64(0); lanes]

type Row = u16 where it < block_rows

pub type Sieve {
  blocks: List<[Bits; block_rows]>,
  windows: List<Window>,
  clause_count: Size,
  pub readonly clauses: ProofOnly<List<List<Word>>>,
}
  claim @clause_count == @clauses.size and is_sieve_of(@blocks, @windows, @clauses)

data Window { clause: u32, start: u32 }

// A clause, and a score that the passage can't beat there. Any alignment that reaches the score
// that was asked for lies `within` these words, which may run past the clause's end.
pub data Prospect { to: u32, bound: u32, within: Span }

const anywhere = Span { start: 0, end: u32.max_value() }

// The same in terms of the plain table, where `words` are those of the prospect's clause.
pub spec fn Prospect.is_sound(self, query: [Word], words: [Word], min_score: Int) -> Bool {
  opaque

  (start, end) = (min(@within.start, words.size), min(@within.end, words.size))
  true_score(query, words) <= max(@bound, min_score - 1)
    and keeps_good_cells(query, words, min_score, start, end)
}

pub spec fn are_in_order(found: [Prospect]) -> Bool {
  every later in 0..found.size {
    every earlier in 0..later { found[earlier].to < found[later].to }
  }
}

// Whether each clause in which the query reaches the score has exactly one prospect, a sound one.
pub spec fn are_prospects(
  found: [Prospect],
  query: [Word],
  clauses: [List<Word>],
  min_score: Int,
) -> Bool {
  are_in_order(found)
    and (every prospect in found {
      prospect.to < clauses.size and prospect.is_sound(query, clauses[prospect.to], min_score)
    })
    and every to in 0..clauses.size {
      true_score(query, clauses[to]) < min_score or any prospect in found { prospect.to == to }
    }
}

pub fn Sieve.new(clause_count: Size, words_of: pure fn(Int) -> [Word]) -> Sieve {
  claim result.clauses.size == clause_count
  claim every to in 0..clause_count { result.clauses[to] == words_of(to) }

  var windows = List<Window>(), clauses: ProofOnly<List<List<Word>>> = proof_only([])
  for clause in 0..clause_count {
    invariant every to in 0..clause { clauses[to] == words_of(to) }

    words = words_of(clause)
    add_windows(edit windows, u32(clause), words, clauses)
    clauses = proof_only(clauses + [words])
  }

  var blocks = List.filled(windows.size.ceil_div(block_windows), [[u64(0); lanes]; block_rows])
  blocks.parallel_each((block, edit rows) => {
    invariant every done in 0..block {
      is_block_of(blocks[done], done, block_windows, windows, clauses)
    }

    first = block * block_windows
    for at, window in windows[first..].first_items(block_windows) {
      invariant is_block_of(rows, block, at, windows, clauses)

      words = words_of(window.clause)[window.start..].first_items(window_words)
      mark(edit rows, at, words)
    }
  })

  Sieve { blocks, windows, clause_count, clauses }
}

// Adds the windows of the clause that comes after the `earlier` ones.
fn add_windows(
  edit windows: List<Window>,
  clause: u32,
  words: [Word],
  earlier: ProofOnly<List<List<Word>>>,
) {
  require words.size <= u32.max_value()
  proved require clause == earlier.size and are_windows_of(windows, earlier, clause)
  claim are_windows_of(windows, earlier + [words], clause + 1)

  count = max(words.size - max_stretch_words, 0) / window_step + 1
  for n in 0..count { windows.push(Window { clause, start: u32(n * window_step) }) }

  prove every column in 0..words.size { has_window(windows, clause, window_for(column)) } by {
    prove windows[(old windows).size + window_for(column) / window_step].start == window_for(column)
  }
}

fn mark(edit rows: [Bits; block_rows], window: Int, words: [Word]) {
  require 0 <= window < block_windows
  claim is_marked(rows, window, words) and has_marks_of(rows, old rows)

  var previous = words.first() else return
  set_mark(edit rows, word_row(previous), window)
  for at, word in words[1..] {
    invariant previous == words[at]
      and is_marked(rows, window, words[..at + 1])
      and has_marks_of(rows, old rows)

    set_mark(edit rows, word_row(word), window)
    set_mark(edit rows, pair_row(previous, word), window)
    previous = word
  }
}

inline fn set_mark(edit rows: [Bits; block_rows], row: Row, window: Int) {
  require 0 <= window < block_windows
  claim bit(rows[row], window) == 1 and has_marks_of(rows, old rows)

  rows[row][window / 64] |= u64(1) << (window % 64)
}

fn word_row(word: Word) -> Row { Row(word % hashed_rows) }

fn pair_row(first: Word, second: Word) -> Row {
  Row((first *% 0x9e37_79b1 +% second *% 0x85eb_ca6b) >> (32 - row_bits))
}

// Returns, in order, the clauses in which `query` might score at least `min_score`.
pub fn Sieve.prospects(self, query: [Word], min_score: Int) -> List<Prospect> {
  claim are_prospects(result, query, @clauses, min_score)

  perfect = perfect_score(query.size)
  if min_score > perfect { return [] }
  if min_score <= 0 or 5 * min_score < 3 * perfect {
    return @unbounded(List.filled_by(@clause_count, to => u32(to)), query, min_score)
  }

  if query.size <= max_part_words {
    return if min_score == perfect { @sift_exact(query) } else { @sift(query, min_score) }
  }

  var found = if min_score == perfect {
    @sift_opening(query)
  } else {
    @sift_parts(query, min_score)
  }

  spec unsorted = found
  found.sort()
  found.dedup()
  prove every to in unsorted { found.has(to) }
  @unbounded(found, query, min_score)
}

// Makes prospects of clauses that are only known to include all those that reach the score.
fn Sieve.unbounded(self, found: [u32], query: [Word], min_score: Int) -> List<Prospect> {
  proved require rises(found) and @has_good_clauses(found, query, min_score)
  claim are_prospects(result, query, @clauses, min_score)

  bound = u32(perfect_score(query.size))
  found.map(to => Prospect { to, bound, within: anywhere })
}

// An exact copy of a long passage starts with a copy of its first part.
fn Sieve.sift_opening(self, query: [Word]) -> List<u32> {
  require query.size > max_part_words
  claim @has_good_clauses(result, query, perfect_score(query.size))

  prospects = @sift_exact(query[..max_part_words])
  found = prospects.map(prospect => prospect.to)
  prove every to in 0..@clauses.size {
    true_score(query, @clauses[to]) < 2 * query.size or is_among(to, found)
  } by {
    scoring.score_is_at_most_parts(query, @clauses[to], max_part_words)
  }

  found
}

// The whole can only reach the score if one of its parts earns its share.
fn Sieve.sift_parts(self, query: [Word], min_score: Int) -> List<u32> {
  proved require query.size > 0 and 5 * min_score >= 6 * query.size
  claim @has_good_clauses(result, query, min_score)

  parts = query.size.ceil_div(max_part_words)
  var found = List<u32>(), start = 0
  for at in 0..parts {
    invariant start == at * query.size / parts and 0 <= start <= query.size
    invariant every to in found { to < @clauses.size }
    invariant every to in 0..@clauses.size {
      is_among(to, found)
        or true_score(query[..start], @clauses[to]) * query.size <= min_score * start - min(at, 1)
    }

    end = (at + 1) * query.size / parts
    part = query[start..end]
    share = (min_score * part.size).ceil_div(query.size)
    prospects = @sift(part, share)
    spec before = found
    for done, prospect in prospects {
      invariant found.size == before.size + done and found[..before.size] == before
      invariant every n in 0..done { found[before.size + n] == prospects[n].to }

      found.push(prospect.to)
    }

    prove every to in 0..@clauses.size {
      is_among(to, found) or true_score(query[..end], @clauses[to]) * query.size < min_score * end
    } by {
      prove every n in 0..prospects.size { prospects[n].to != to }
      shares_add_up(query, @clauses[to], min_score, start, end, share)
    }

    start = end
  }

  found
}

// An exact copy has every pair and every word, and a few of them rule out nearly everything else.
simd fn Sieve.sift_exact(self, part: [Word]) -> List<Prospect> {
  require 0 < part.size <= max_part_words
  claim are_prospects(result, part, @clauses, 2 * part.size)

  var tested = [Row(0); exact_tests]
  for n in 0..exact_tests {
    invariant every done in 0..n { is_row_of(tested[done], part) }

    at = 1 + n * max(part.size - 1, exact_tests) / exact_tests
    tested[n] = if at < part.size {
      pair_row(part[at - 1], part[at])
    } else {
      word_row(part[at % part.size])
    }
  }

  bound = u32(perfect_score(part.size))
  query: ProofOnly<Query> = proof_only(@query(part, bound))
  var found = List<Prospect>()
  for block, rows in @blocks {
    invariant query.is_collected(found, block * block_windows)

    if @blocks.get(block + 2) is some(later) {
      for n in 0..exact_tests by 2 { later.prefetch(tested[n]) }
    }

    proof copies_pass_every_test(query, rows, block, tested)

    // Half of the tests are enough for most blocks.
    var passed = all_of(rows[tested[0]], rows[tested[2]], rows[tested[4]])
    passed = all_of(passed, rows[tested[6]], passed)
    if is_empty(passed) {
      proof empty_block_is_skipped(query, found, block, passed)
      continue
    }

    passed =
      all_of(all_of(passed, rows[tested[1]], rows[tested[3]]), rows[tested[5]], rows[tested[7]])
    proof block_bounds_scores(query, rows, block)
    collect(@windows, block, passed, bound, [no_bits; count_bits], query, edit found)
  }

  proof windows_give_prospects(query, found, @blocks.size * block_windows)
  found
}

simd fn Sieve.sift(self, part: [Word], min_score: Int) -> List<Prospect> {
  require part.size <= max_part_words, 2 <= min_score <= perfect_score(part.size)
  proved require 5 * min_score >= 6 * part.size
  claim are_prospects(result, part, @clauses, min_score)

  var word_rows = [Row(empty_row); max_part_words], pair_rows = copy word_rows
  for at, word in part { word_rows[at] = word_row(word) }
  for at in 1..part.size { pair_rows[at] = pair_row(part[at - 1], part[at]) }

  // Each count starts so high that it overflows just as its window's bound reaches the score.
  head_start = (1 << count_bits) - (min_score - 1)
  query: ProofOnly<Query> = proof_only(@query(part, min_score))
  var found = List<Prospect>()
  for block, rows in @blocks {
    // Every earlier window that reaches the score is within a prospect.
    invariant query.is_collected(found, block * block_windows)

    counts = count_block(rows, word_rows, pair_rows, part, head_start, @blocks[block + 1..])
    proof block_bounds_scores(query, rows, block)
    if is_empty(counts.overflowed) { continue }

    // What's left of a count that overflowed is how far its bound is above the score.
    stored = counts.bits
    collect(@windows, block, counts.overflowed, u32(min_score), stored, query, edit found)
  }

  proof windows_give_prospects(query, found, @blocks.size * block_windows)
  found
}

// Counts the words and pairs of a part that each window has. The `later` blocks are only
// prefetched.
inline fn count_block(
  rows: [Bits; block_rows],
  word_rows: [Row; max_part_words],
  pair_rows: [Row; max_part_words],
  part: [Word],
  head_start: Int,
  later: [[Bits; block_rows]],
) -> Counts {
  proved require are_rows_of(word_rows, pair_rows, part) and 0 <= head_start < 1 << count_bits
  claim every at in 0..block_windows {
    result.of(at) >= head_start + count(rows, at, part, part.size)
  }

  var counts = Counts.all(head_start), previous = no_bits
  for step in 0..(part.size + 1) / 2 {
    invariant every at in 0..block_windows {
      head_start + count(rows, at, part, 2 * step) <= counts.of(at) <= head_start + 4 * step
    }

    invariant step == 0 or previous == rows[word_rows[2 * step - 1]]

    (first, second) = (rows[word_rows[2 * step]], rows[word_rows[2 * step + 1]])
    first_pair = all_of(rows[pair_rows[2 * step]], previous, first)
    second_pair = all_of(rows[pair_rows[2 * step + 1]], first, second)
    prove every at in 0..block_windows {
      count(rows, at, part, 2 * step + 2) - count(rows, at, part, 2 * step)
        <= bit(first, at) + bit(first_pair, at) + bit(second, at) + bit(second_pair, at)
    } by {
      unfold count(rows, at, part, 2 * step + 2)
      unfold count(rows, at, part, 2 * step + 1)
    }

    previous = second
    if later.first() is some(next) {
      for n in 0..2 {
        next.prefetch(word_rows[2 * step + n])
        next.prefetch(pair_rows[2 * step + n])
      }
    }

    counts = counts.plus(first, first_pair, second, second_pair)
  }

  counts
}

// Adds the clauses of a block's windows that passed. A window's bound is `base` plus its `excess`.
inline fn collect(
  windows: [Window],
  block: Int,
  passed: Bits,
  base: u32,
  excess: [Bits; count_bits],
  query: ProofOnly<Query>,
  edit found: List<Prospect>,
) {
  proved require block >= 0
    and query.has_windows(windows)
    and query.is_sifted(block, passed, base, excess)
  proved require query.is_collected(found, block * block_windows)
  claim query.is_collected(found, (block + 1) * block_windows)

  first = block * block_windows
  var filled = nonzero_lanes(passed)
  spec var lanes_done = 0, done = 0
  while filled != 0 {
    invariant every k in 0..64 {
      has_bit(filled, k) == (lanes_done <= k < lanes and passed[k] != 0)
    }

    lane = masks.first_set_bit(filled)
    proof empty_lanes_are_skipped(query, found, block, passed, lanes_done, lane)
    filled = masks.clear_first_set_bit(filled)
    var remaining = passed[lane]
    spec done = 0
    while remaining != 0 {
      invariant every k in 0..64 {
        has_bit(remaining, k) == (k >= done and has_bit(passed[lane], k))
      }

      next = masks.first_set_bit(remaining)

      proof clear_bits_are_skipped(query, found, block, passed, lane, done, next)
      remaining = masks.clear_first_set_bit(remaining)
      add_window(
        windows,
        first + 64 * lane + next,
        base + count_at(excess, lane, next),
        query,
        edit found,
      )
      spec done = next + 1
    }

    prove every k in done..64 { not has_bit(passed[lane], k) } by {
      prove not has_bit(remaining, k)
    }

    proof clear_bits_are_skipped(query, found, block, passed, lane, done, 64)
    spec lanes_done = lane + 1
  }

  proof empty_lanes_are_skipped(query, found, block, passed, lanes_done, lanes)
}

// Adds a prospect for a window's clause, or widens the one that it has.
inline fn add_window(
  windows: [Window],
  at: Int,
  bound: u32,
  query: ProofOnly<Query>,
  edit found: List<Prospect>,
) {
  proved require query.has_windows(windows) and query.is_collected(found, at)
  proved require query.is_missed(at) or query.score(at) <= bound
  claim query.is_collected(found, at + 1)

  window = windows[at]
  within = Span.new(window.start, window.start + window_words)
  if edit found.last() is some(last) and last.to == window.clause {
    last.bound = max(last.bound, bound)
    last.within = Span {
      start: min(last.within.start, within.start),
      end: max(last.within.end, within.end),
    }
  } else {
    found.push(Prospect { to: window.clause, bound, within })
  }
}
