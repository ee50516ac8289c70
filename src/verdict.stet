// The rule for when a comment moves by itself, and when the editor has to choose.
//
// A tally says how many of a comment's words went to each of some new clauses, which are
// numbered from 0 here. A comment has a tally for each place in its old clause that its quote could
// refer to.

pub type Verdict = gone | sure(to: Int) | undecided(candidates: List<Int>)

pub fn decide(tallies: [List<Int>], clause_count: Size) -> Verdict {
  require every tally in tallies { tally.size == clause_count }

  // A comment never moves by itself if another clause has as good a claim to it.
  claim if result is :sure(to) {
    every tally in tallies { wins(tally, to) }
  }

  // The editor isn't asked if one clause is the clear winner.
  claim if result is :undecided(_) {
    every to in 0..clause_count {
      any tally in tallies { not wins(tally, to) }
    }
  }

  // The editor is offered all of the best clauses, and no others.
  claim if result is :undecided(candidates) {
    every to in 0..clause_count {
      candidates.has(to) == any tally in tallies { leads(tally, to) }
    }
  }

  // A comment is only given up if none of its words went anywhere.
  claim (result is :gone) == every tally in tallies {
    every count in tally { count <= 0 }
  }

  leaders = tallies.map(tally => find_leaders(tally))
  if leaders.all(clauses => clauses.is_empty()) { return :gone }
  if leaders[0] is [to] and leaders.all(clauses => clauses == [to]) { return :sure(to) }

  var candidates = List<Int>()
  for to in 0..clause_count {
    if leaders.any(clauses => clauses.has(to)) { candidates.push(to) }
  }

  :undecided(candidates)
}

pub spec fn wins(tally: [Int], to: Int) -> Bool {
  0 <= to < tally.size
    and tally[to] > 0
    and every other, count in tally { other == to or count < tally[to] }
}

pub spec fn leads(tally: [Int], to: Int) -> Bool {
  0 <= to < tally.size and tally[to] > 0 and every count in tally { count <= tally[to] }
}

fn find_leaders(tally: [Int]) -> List<Int> {
  claim every to in result { leads(tally, to) }
  claim every to in 0..tally.size {
    if wins(tally, to) { result == [to] }
  }

  claim every to in 0..tally.size {
    if leads(tally, to) { result.has(to) }
  }

  claim result.is_empty() == every count in tally { count <= 0 }

  most = tally.max() else return []
  var leaders = List<Int>()
  for to, count in tally {
    if count == most and count > 0 { leaders.push(to) }
  }

  leaders
}

expect decide([[0, 0]], 2) == :gone
expect decide([[3, 4], [0, 1]], 2) == :sure(1)
expect decide([[4, 1, 4]], 3) == :undecided([0, 2])
expect decide([[0, 2], [2, 0]], 2) == :undecided([0, 1])
expect decide([[0, 2], [0, 0]], 2) == :undecided([1])
