import random
import ./diagonals

test "only the part around the query's words is kept" {
  var target = List.filled(70, Word(0))
  at = each(0, 30, 62, 66)
  target[at..at + 4].copy_from([1, 2, 9, 3])
  expect narrow([1, 2, 3], target, 5) == Span.new(at, at + 4)
  expect narrow([1, 2, 3], target, 6) is none
}

test "narrowing doesn't change the best alignment" (seed: u32) {
  var rng = random.new(seed)
  (variety, query_size, target_size) = (2 + rng.below(40), 1 + rng.below(12), rng.below(130))
  query = List.filled_by(query_size, _ => Word(rng.below(variety)))
  target = List.filled_by(target_size, _ => Word(rng.below(variety) + 65_536 * (rng.below(9) / 8)))
  for min_score in 1..8 {
    expect align.best_stretch(query, target, min_score)
      == diagonals.best_alignment(query, target, min_score)
  }
}
