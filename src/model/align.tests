// The plain version of align.stet, which fills the table one cell at a time.
//
// The modules in this folder define the program's answers, and the fast code is tested against
// them. So they have their own copy of each rule, and must not call the code that they check.

pub const hidden_word = -1
const match_score = 2
const edit_cost = 1

// The positions of two equal words.
pub data Pair { query: Int, target: Int }

// The best matching stretch. Its pairs are in order, and there are none if the score is 0.
pub data Alignment { score: Int, pairs: List<Pair> }

// The neighbor that a cell of the table got its score from.
type Source = nothing | corner | above | left

pub fn perfect_score(word_count: Int) -> Int { match_score * word_count }

// Of several equally good stretches, this returns the one that ends first in `target`.
pub fn best_stretch(query: [Int], target: [Int]) -> Alignment {
  // Most sentences survive a revision word for word, and they don't need a table.
  if occurrences(query, target).first() is some(start) {
    pairs = List.filled_by(query.size, at => Pair { query: at, target: start + at })
    return Alignment { score: perfect_score(query.size), pairs }
  }

  var sources = List<Source>(), column = List.filled(query.size, 0)
  var best = 0, end = Pair { query: -1, target: -1 }
  for target_at, target_word in target {
    var corner = 0, above = 0
    for query_at, query_word in query {
      left = column[query_at]
      across = corner + (if query_word == target_word { match_score } else { -edit_cost })
      score = max(max(across, 0), max(above, left) - edit_cost)
      sources.push(source_of(score, across, above))
      if score > best {
        (best, end) = (score, Pair { query: query_at, target: target_at })
      }

      column[query_at] = score
      (corner, above) = (left, score)
    }
  }

  Alignment { score: best, pairs: trace_back(query, target, sources, end) }
}

// Returns each position at which `query` appears in `target` word for word.
pub fn occurrences(query: [Int], target: [Int]) -> List<Int> {
  var starts = List<Int>()
  for start in 0..target.size - query.size + 1 {
    if target[start..start + query.size] == query { starts.push(start) }
  }

  starts
}

fn source_of(score: Int, across: Int, above: Int) -> Source {
  if score == 0 { return :nothing }
  if score == across { return :corner }
  if score == above - edit_cost { :above } else { :left }
}

fn trace_back(query: [Int], target: [Int], sources: [Source], end: Pair) -> List<Pair> {
  var pairs = List<Pair>(), at = end
  while at.query >= 0 and at.target >= 0 {
    match sources[at.target * query.size + at.query] {
      :nothing => break
      :above => at.query -= 1
      :left => at.target -= 1
      :corner => {
        if query[at.query] == target[at.target] { pairs.push(at) }
        at = Pair { query: at.query - 1, target: at.target - 1 }
      }
    }
  }

  pairs.reverse()
  pairs
}
