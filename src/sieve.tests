import random
import ./plain { plain_score }

fn sieve_of(clauses: [List<Word>]) -> Sieve { Sieve.new(clauses.size, at => clauses[at]) }

fn run_of(start: Int, count: Size) -> List<Word> { List.filled_by(count, at => Word(start + at)) }

test "no clause that reaches the score is ruled out, or beats its bound" (seed: u32) {
  var rng = random.new(seed)
  variety = [2, 6, 5000][rng.below(3)]
  size = 1 + rng.below(70)
  query = List.filled_by(size, _ => Word(rng.below(variety)))

  // Each clause has a worn copy of the query, which may cross from one window to the next.
  clauses = List.filled_by(3, _ => {
    (offset, wear) = (rng.below(window_words), rng.below(8))
    var words = run_of(9000, offset)
    for word in query {
      if rng.below(12) < wear { words.push(Word(rng.below(variety))) }
      if rng.below(30) >= wear { words.push(word) }
    }

    words
  })

  sieve = sieve_of(clauses)
  for to, words in clauses {
    score = plain_score(query, words)
    for min_score in [score, min((6 * size).ceil_div(5), score)] {
      expect sieve.prospects(query, min_score).filter(found => found.to == to).any(found => {
        within = words[found.within.start..].first_items(found.within.length())
        found.bound >= score and plain_score(query, within) == score
      })
    }
  }
}

test "the longest stretch that can reach 60% is found wherever it starts" {
  query = run_of(0, max_part_words)
  var stretch = List<Word>()
  for at, word in query {
    stretch.push(word)
    if at < 25 { stretch.push(99) }
  }

  expect stretch.size == max_stretch_words
  clauses = List.filled_by(2 * window_words, offset => run_of(100, offset) + stretch)
  found = sieve_of(clauses).prospects(query, 39)
  expect found.size == clauses.size and found.all(prospect => prospect.bound >= 39)
}

test "clauses that share too little are ruled out, in every block" {
  sieve = sieve_of(List.filled_by(1100, at => run_of(at, 8)))
  at = each(1, 511, 512, 1098)
  expect sieve.prospects(run_of(at, 8), 14).map(found => (found.to - at, found.bound))
    == [(-1, 14), (0, 16), (1, 14)]
  expect sieve.prospects(run_of(at, 8), 16).map(found => (found.to - at, found.bound)) == [(0, 16)]
}
