import ./plain { plain_score }

fn from_few_words(bytes: [u8]) -> List<Word> { bytes.map(byte => Word(byte % 4)) }

test "the best stretch skips what differs at both ends, and bridges a changed word" {
  found = best_stretch([9, 1, 2, 3, 4, 8], [7, 7, 1, 2, 5, 4])
  expect found.score == 5
  expect found.pairs.map(pair => (pair.query, pair.target)) == [(1, 2), (2, 3), (4, 5)]
}

expect best_stretch([], [1]) == Alignment { score: 0, pairs: [] }
expect best_stretch([1], []) == Alignment { score: 0, pairs: [] }
expect best_stretch([1], [2]) == Alignment { score: 0, pairs: [] }
expect occurrences([1, 1], [1, 1, 1, 2, 1]) == [0, 1]

test "the pairs are equal words, in order, and earn the plain score" (a: List<u8>, b: List<u8>) {
  (query, target) = (from_few_words(a), from_few_words(b))
  found = best_stretch(query, target)
  expect found.score == plain_score(query, target)
  expect found.pairs.all(pair => query[pair.query] == target[pair.target])

  var earned = 2 * found.pairs.size
  for at in 1..found.pairs.size {
    (before, after) = (found.pairs[at - 1], found.pairs[at])
    expect before.query < after.query and before.target < after.target
    earned -= max(after.query - before.query, after.target - before.target) - 1
  }

  expect earned == found.score
}
