import random
import ./plain { plain_score }

fn fast_scores(query: [Word], sequences: [List<Word>]) -> List<Int> {
  sequences.map(target => best_score(query, target))
}

fn random_words(edit rng: random.Rng, count: Size, choices: [Word]) -> List<Word> {
  List.filled_by(count, _ => choices[rng.below(choices.size)])
}

test "scores match the plain version" (seed: u32, size: u8, variety: u8) {
  var rng = random.new(seed)
  choices = List.filled_by(Int(variety) % 12 + 1, at => Word(at))
  query = random_words(edit rng, size, choices)

  targets = List.filled_by(3, _ => {
    count = rng.below(80)
    random_words(edit rng, count, choices)
  })

  expect fast_scores(query, targets) == targets.map(target => plain_score(query, target))
}

test "scores match the plain version at sizes around a whole vector" {
  var rng = random.new(1)
  query = random_words(edit rng, each(0, 1, 2, 15, 16, 17, 31, 32, 33, 49, 63, 64, 65), [0, 1, 2])
  target = random_words(edit rng, each(0, 1, 2, 15, 16, 17, 31, 32, 33), [0, 1, 2])
  expect fast_scores(query, [target, query]) == [plain_score(query, target), 2 * query.size]
}

test "scores match the plain version when words don't fit in 16 bits" (seed: u32) {
  var rng = random.new(seed)
  choices: List<Word> = [0, 1, 65_533, 65_534, 65_535, 65_536, 65_537]
  query = random_words(edit rng, 40, choices[..each(3, 4, 7)])
  target = random_words(edit rng, 25, choices[..each(3, 4, 7)])
  expect fast_scores(query, [target]) == [plain_score(query, target)]
}

test "a sequence whose score could overflow 16 bits gets wide lanes" {
  expect fits_narrow_lanes(List.filled(32_766, Word(0)))
  expect not fits_narrow_lanes(List.filled(32_767, Word(0)))
}
