// Why no good alignment lies outside the part that focus.stet keeps.
part of focus

// Whether the query has this word, going by 16 bits of it.
spec fn is_shared(query: [Word], word: Word) -> Bool {
  any other in query { u16.wrap(other) == u16.wrap(word) }
}

// The running total, after the words before `end`.
spec fn running_total(query: [Word], target: [Word], end: Int) -> Int {
  opaque

  claim result >= 0

  if end <= 0 { return 0 }
  gain = if end <= target.size and is_shared(query, target[end - 1]) { 2 } else { -1 }
  max(running_total(query, target, end - 1) + gain, 0)
}

proof fn cell_is_at_most_total(query: [Word], target: [Word], row: Int, column: Int) {
  decreases max(row + 1, 0) + max(column + 1, 0)
  claim cell(query, target, row, column) <= running_total(query, target, column + 1)

  if row < 0 or column < 0 { return }
  cell_is_at_most_total(query, target, row - 1, column - 1)
  cell_is_at_most_total(query, target, row - 1, column)
  cell_is_at_most_total(query, target, row, column - 1)
}

// The total falls by a point for each word that isn't shared.
proof fn total_falls(query: [Word], target: [Word], start: Int, end: Int) {
  require 0 <= start <= end <= target.size
  require every at in start..end { not is_shared(query, target[at]) }
  claim every at in start..end + 1 {
    running_total(query, target, at) == max(running_total(query, target, start) - (at - start), 0)
  }
}

// Whether the shared words before `done` at which the total reaches the score are all from `start`
// up to `end`.
spec fn only_reaches_in(
  query: [Word],
  target: [Word],
  min_score: Int,
  start: Int,
  end: Int,
  done: Int,
) -> Bool {
  every column in 0..min(done, target.size) {
    running_total(query, target, column + 1) < min_score
      or start <= column < end
      or not is_shared(query, target[column])
  }
}

proof fn good_cells_are_kept(query: [Word], target: [Word], min_score: Int, start: Int, end: Int) {
  require min_score > 0, 0 <= start <= target.size, 0 <= end <= target.size
  require only_reaches_in(query, target, min_score, start, end, target.size)
  require start >= end or running_total(query, target, start) == 0
  claim if start < end {
    keeps_good_cells(query, target, min_score, start, end)
  } else {
    true_score(query, target) < min_score
  }

  prove every column in 0..target.size {
    every row in 0..query.size {
      query[row] != target[column]
        or cell(query, target, row, column) < min_score
        or start <= column < end
    }
  } by {
    cell_is_at_most_total(query, target, row, column)
  }

  if start < end {
    prove every column in start..end {
      every row in 0..query.size {
        cell(query, target[start..end], row, column - start) == cell(query, target, row, column)
      }
    }
  } else {
    scoring.score_is_at_a_match(query, target, min_score - 1)
  }
}

// What the variables of `narrow` hold, where `previous` is the last shared word so far.
spec fn is_progress(
  query: [Word],
  target: [Word],
  min_score: Int,
  total: Int,
  previous: Int,
  rise: Int,
  start: Int,
  end: Int,
) -> Bool {
  -1 <= previous < target.size
    and total == running_total(query, target, previous + 1)
    and 0 <= rise <= previous + 1
    and running_total(query, target, rise) == 0
    and 0 <= end <= previous + 1
    and (end == 0 and start == target.size
      or 0 <= start < end and running_total(query, target, start) == 0)
    and (total < min_score or end == previous + 1 and start <= rise)
    and only_reaches_in(query, target, min_score, start, end, previous + 1)
}
