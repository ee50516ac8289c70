import random
import ./model/align as plain_align
import ./plain { plain_score }
import ./samples { Picks, pairs_of }

fn from_few_words(bytes: [u8]) -> List<Word> { bytes.map(byte => Word(byte % 4)) }

test "the best stretch skips what differs at both ends, and bridges a changed word" {
  found = try best_stretch([9, 1, 2, 3, 4, 8], [7, 7, 1, 2, 5, 4], 1)
  expect found.score == 5
  expect pairs_of(found) == [(1, 2), (2, 3), (4, 5)]
}

expect best_stretch([], [1], 1) is none
expect best_stretch([1], [], 1) is none
expect best_stretch([1], [2], 1) is none
expect best_stretch([1, 2, 3], [1, 2, 4], 5) is none
expect find_exact([1, 1], [1, 1, 1, 2, 1]) == 0
expect find_exact([1, 2], [1, 1, 1, 2, 1]) == 2

test "the pairs are equal words, in order, and earn the plain score" (a: List<u8>, b: List<u8>) {
  (query, target) = (from_few_words(a), from_few_words(b))
  found = best_stretch(query, target, 1)
  (score, pairs) = (found?.score else 0, found.map(stretch => pairs_of(stretch)) else [])
  expect score == plain_score(query, target) and score == best_score(query, target)
  expect pairs.all(pair => query[pair.0] == target[pair.1])

  var earned = 2 * pairs.size
  for at in 1..pairs.size {
    (before, after) = (pairs[at - 1], pairs[at])
    expect before.0 < after.0 and before.1 < after.1
    earned -= max(after.0 - before.0, after.1 - before.1) - 1
  }

  expect earned == score
}

test "of equally good stretches, the plain version's is chosen" (seed: u32) {
  var rng = random.new(seed)
  (lowest, variety) = ([0, 65_531][rng.below(2)], 1 + rng.below(6))
  (query_size, target_size) = (1 + rng.below([4, 33, 100][seed % 3]), rng.below(70))
  query = List.filled_by(query_size, _ => lowest + rng.below(variety))
  target = List.filled_by(target_size, _ => lowest + rng.below(variety))

  found = best_stretch(query.map(word => Word(word)), target.map(word => Word(word)), 1)
  expect (found.map(stretch => pairs_of(stretch)) else [])
    == plain_align.best_stretch(query, target).pairs.map(pair => (pair.query, pair.target))
}

test "every copy of a quote is found, unless it overlaps an earlier one" (a: Picks, b: Picks) {
  (query, target) = (from_few_words(a.first_items(2)) + [0], from_few_words(b))
  var starts = List<Int>()
  for start in 0..target.size {
    is_free = starts.last() is none or start >= starts[starts.size - 1] + query.size
    if is_free and target[start..].starts_with(query) { starts.push(start) }
  }

  copies = best_stretches(query, target, 1).filter(found => found.score == 2 * query.size)
  expect copies.map(found => Int(found.first.target)) == starts
}

test "no place for a misquote is left that's as good as those found" (a: Picks, b: Picks) {
  (query, target) = (from_few_words(a), from_few_words(b))
  best = plain_score(query, target)
  var remaining = copy target
  for found in best_stretches(query, target, 1) {
    expect found.score == best
    for (_, at) in pairs_of(found) { remaining[at] = hidden_word }
  }

  expect plain_score(query, remaining) < max(best, 1)
}
