// Local alignment of two sequences of words (Smith-Waterman). This module defines the scores and
// the results, and diagonals.stet fills the tables.
import masks
import ./diagonals
import ./focus
import ./prose { Span }
import ./scoring { is_copy_at, true_score }

// A word's number in the vocabulary. Equal words have equal numbers.
pub type Word = u32

// No vocabulary is large enough to have this word, so in a target it matches nothing.
pub const hidden_word: Word = u32.max_value()

pub const match_score = 2

// The cost of each word that's replaced, inserted or deleted.
pub const edit_cost = 1

// The positions of equal words that follow each other in both sequences.
pub data Run { query: u32, target: u32, length: u32 } where length > 0

pub fn Run.in_query(self) -> Span { Span.new(@query, @query + @length) }
pub fn Run.in_target(self) -> Span { Span.new(@target, @target + @length) }

// The best matching stretch, as its runs in order. Most have just one, which needs no allocation.
pub data Alignment { score: u32, first: Run, later: List<Run> = [] }

// A query that's in the target word for word.
pub fn Alignment.exact(start: Int, length: Int) -> Alignment {
  Alignment {
    score: u32(perfect_score(length)),
    first: Run { query: 0, target: u32(start), length: u32(length) },
  }
}

pub inline fn Alignment.each_run(self, visit: fn(Run)) {
  visit(@first)
  for run in @later { visit(run) }
}

pub inline fn Alignment.any_run(self, is_wanted: fn(Run) -> Bool) -> Bool {
  is_wanted(@first) or @later.any(is_wanted)
}

pub fn Alignment.pair_count(self) -> Int {
  claim result > 0

  @first.length + @later.sum(run => Int(run.length))
}

pub fn Alignment.query_stretch(self) -> Span {
  Span.new(@first.query, (@later.last() else @first).in_query().end)
}

pub fn Alignment.target_stretch(self) -> Span {
  Span.new(@first.target, (@later.last() else @first).in_target().end)
}

// Turns positions in slices of two sequences into positions in the whole sequences.
pub fn Alignment.shift(edit self, query_start: u32, target_start: u32) {
  @first.query += query_start
  @first.target += target_start
  for edit run in @later {
    run.query += query_start
    run.target += target_start
  }
}

pub fn perfect_score(word_count: Int) -> Int { match_score * word_count }

pub fn best_score(first: [Word], second: [Word]) -> Int {
  claim result == true_score(first, second)

  // The score is the same either way round, and a table with fewer columns is quicker to fill.
  (shorter, longer) = if first.size < second.size { (first, second) } else { (second, first) }
  proof scoring.score_is_symmetric(first, second)

  // Most text survives a revision word for word, and it doesn't need a table.
  if find_exact(shorter, longer) is not none { return perfect_score(shorter.size) }
  diagonals.best_score(longer, shorter)
}

// Returns the best score if it's at least `min_score`.
pub fn score_at_least(query: [Word], target: [Word], min_score: Int) -> Int? {
  require min_score > 0
  claim (result is none) == (true_score(query, target) < min_score)
  claim if result is some(score) { score == true_score(query, target) }

  if perfect_score(min(query.size, target.size)) < min_score { return none }
  if find_exact(query, target) is not none { return perfect_score(query.size) }
  if min_score >= perfect_score(query.size) { return none }
  part = try focus.narrow(query, target, min_score)
  proof scoring.part_keeps_score(query, target, min_score, part.start, part.end)
  score = diagonals.best_score(query, target[part.start..part.end])
  if score >= min_score { score } else { none }
}

// Whether an alignment was found just if the plain score reaches `min_score`, and has that score.
pub spec fn has_best_score(
  found: Alignment?,
  query: [Word],
  target: [Word],
  min_score: Int,
) -> Bool {
  score = true_score(query, target)
  if found is some(best) { min_score <= score and best.score == score } else { score < min_score }
}

// Returns the best stretch if it scores at least `min_score`. Of several equally good stretches,
// it's the one that ends first in `target`.
pub fn best_stretch(query: [Word], target: [Word], min_score: Int) -> Alignment? {
  require min_score > 0
  claim has_best_score(result, query, target, min_score)

  if perfect_score(min(query.size, target.size)) < min_score { return none }
  if find_exact(query, target) is some(start) { return Alignment.exact(start, query.size) }
  if min_score >= perfect_score(query.size) { return none }
  best_inexact_stretch(query, target, min_score)
}

// The same, but quicker if the query isn't in the target word for word, and slower if it is.
pub fn best_inexact_stretch(query: [Word], target: [Word], min_score: Int) -> Alignment? {
  require min_score > 0
  claim has_best_score(result, query, target, min_score)

  part = try focus.narrow(query, target, min_score)
  proof scoring.part_keeps_score(query, target, min_score, part.start, part.end)
  var found = try diagonals.best_alignment(query, target[part.start..part.end], min_score)
  found.shift(0, part.start)
  found
}

// Returns the best stretch, and any others that score as much without pairing the same words.
pub fn best_stretches(query: [Word], target: [Word], min_score: Int) -> List<Alignment> {
  require min_score > 0

  var remaining = copy target, stretches = List<Alignment>(), needed = min_score
  while best_stretch(query, remaining, needed) is some(found) {
    found.each_run(run => remaining[run.target..run.target + run.length].fill(hidden_word))
    needed = found.score
    stretches.push(found)
  }

  stretches
}

// Returns the first position at which `query` appears in `target` word for word.
pub simd fn find_exact(query: [Word], target: [Word]) -> Int? {
  claim if result is some(start) { is_copy_at(query, target, start) }
  claim every start in 0..(result else target.size + 1) { not is_copy_at(query, target, start) }

  // So it finds a copy just when the score is perfect.
  claim (result is not none) == (true_score(query, target) == 2 * query.size) by {
    if result is some(start) {
      scoring.copy_is_perfect(query, target, start)
    } else {
      scoring.only_a_copy_is_perfect(query, target)
    }
  }

  first = query.first() else return 0
  (last, starts) = (query[query.size - 1], target.size - query.size + 1)
  if starts <= 0 { return none }

  (heads, tails) = (target[..starts], target[query.size - 1..])
  var at = 0
  while at + 16 <= starts {
    (head, tail) = (heads[at..at + 16], tails[at..at + 16])
    var found = u64(masks.bitmask_x16(k => (head[k] == first) & (tail[k] == last)))

    while found != 0 {
      invariant every k in 16..64 { not has_bit(found, k) }
      invariant every start in at..at + 16 {
        if is_copy_at(query, target, start) { has_bit(found, start - at) }
      }

      start = at + masks.first_set_bit(found)
      if target[start..start + query.size] == query { return start }
      found = masks.clear_first_set_bit(found)
    }

    at += 16
  }

  for start in at..starts {
    if (heads[start] == first) & (tails[start] == last)
        and target[start..start + query.size] == query {
      return start
    }
  }

  none
}
