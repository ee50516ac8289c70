// The plain Smith-Waterman score, which the claims about the fast code refer to. Nothing here is
// compiled. It has its own copy of the costs, and must not share any code with what it checks.

pub spec fn is_match(query: [u32], target: [u32], row: Int, column: Int) -> Bool {
  0 <= row < query.size and 0 <= column < target.size and query[row] == target[column]
}

// The best score of an alignment that ends with these two words. The table goes on past its edges,
// where nothing matches.
pub spec fn cell(query: [u32], target: [u32], row: Int, column: Int) -> Int {
  opaque

  decreases max(row + 1, 0) + max(column + 1, 0)
  claim 0 <= result <= 2 * max(min(row + 1, query.size), 0)
  claim result <= 2 * max(min(column + 1, target.size), 0)

  if row < 0 or column < 0 { return 0 }
  gain = if is_match(query, target, row, column) { 2 } else { -1 }
  paired = cell(query, target, row - 1, column - 1) + gain
  skipped = max(cell(query, target, row - 1, column), cell(query, target, row, column - 1)) - 1
  max(0, max(paired, skipped))
}

// The highest cell of the table.
pub spec fn true_score(query: [u32], target: [u32]) -> Int {
  opaque

  claim 0 <= result <= 2 * min(query.size, target.size)

  best_in_columns(query, target, target.size)
}

spec fn best_in_columns(query: [u32], target: [u32], columns: Int) -> Int {
  claim 0 <= result <= 2 * min(query.size, target.size)

  if columns <= 0 { return 0 }
  last = best_in_column(query, target, query.size, columns - 1)
  max(best_in_columns(query, target, columns - 1), last)
}

spec fn best_in_column(query: [u32], target: [u32], rows: Int, column: Int) -> Int {
  claim 0 <= result <= 2 * min(query.size, target.size)

  if rows <= 0 { return 0 }
  max(best_in_column(query, target, rows - 1, column), cell(query, target, rows - 1, column))
}

// No cell beats the score, even past the table's edges.
pub proof fn cell_is_at_most_score(query: [u32], target: [u32], row: Int, column: Int) {
  decreases max(row + 1, 0) + max(column + 1, 0)
  claim cell(query, target, row, column) <= true_score(query, target)

  if row < 0 or column < 0 { return }
  if row < query.size and column < target.size {
    prove every rows in row + 1..query.size + 1 {
      cell(query, target, row, column) <= best_in_column(query, target, rows, column)
    }
  } else {
    cell_is_at_most_score(query, target, row - 1, column - 1)
    cell_is_at_most_score(query, target, row - 1, column)
    cell_is_at_most_score(query, target, row, column - 1)
  }
}

// The score is within any limit that all of the table's cells are.
pub proof fn score_is_at_most(query: [u32], target: [u32], limit: Int) {
  require limit >= 0,
    every column in 0..target.size {
      every row in 0..query.size { cell(query, target, row, column) <= limit }
    }

  claim true_score(query, target) <= limit
}

// The best alignment ends in a match, so only those cells need to be within the limit.
pub proof fn score_is_at_a_match(query: [u32], target: [u32], limit: Int) {
  require limit >= 0, matches_are_at_most(query, target, limit)
  claim true_score(query, target) <= limit

  prove every column in 0..target.size {
    every row in 0..query.size { cell(query, target, row, column) <= limit }
  }
}

pub spec fn matches_are_at_most(query: [u32], target: [u32], limit: Int) -> Bool {
  every column in 0..target.size {
    every row in 0..query.size {
      query[row] != target[column] or cell(query, target, row, column) <= limit
    }
  }
}

pub proof fn score_is_symmetric(a: [u32], b: [u32]) {
  claim true_score(a, b) == true_score(b, a)

  transposed_is_no_higher(a, b)
}

proof fn transposed_is_no_higher(a: [u32], b: [u32]) {
  claim true_score(a, b) <= true_score(b, a)

  prove every column in 0..b.size {
    every row in 0..a.size { cell(a, b, row, column) <= true_score(b, a) }
  } by {
    cell_is_symmetric(a, b, row, column)
    cell_is_at_most_score(b, a, column, row)
  }

  score_is_at_most(a, b, true_score(b, a))
}

proof fn cell_is_symmetric(a: [u32], b: [u32], row: Int, column: Int) {
  decreases max(row + 1, 0) + max(column + 1, 0)
  claim cell(a, b, row, column) == cell(b, a, column, row)

  if row < 0 or column < 0 { return }
  cell_is_symmetric(a, b, row - 1, column - 1)
  cell_is_symmetric(a, b, row - 1, column)
  cell_is_symmetric(a, b, row, column - 1)
}

// Whether the query is in the target word for word, from `start` on.
pub spec fn is_copy_at(query: [u32], target: [u32], start: Int) -> Bool {
  0 <= start <= target.size - query.size and target[start..start + query.size] == query
}

pub proof fn copy_is_perfect(query: [u32], target: [u32], start: Int) {
  require is_copy_at(query, target, start)
  claim true_score(query, target) == 2 * query.size

  prove every n in 0..query.size + 1 { cell(query, target, n - 1, start + n - 1) >= 2 * n }

  cell_is_at_most_score(query, target, query.size - 1, start + query.size - 1)
}

pub proof fn only_a_copy_is_perfect(query: [u32], target: [u32]) {
  require query.size > 0, every start in 0..target.size { not is_copy_at(query, target, start) }
  claim true_score(query, target) < 2 * query.size

  prove every column in 0..target.size {
    every row in 0..query.size { cell(query, target, row, column) < 2 * query.size }
  } by {
    if cell(query, target, row, column) >= 2 * query.size {
      perfect_cell_ends_a_copy(query, target, row, column)
      prove is_copy_at(query, target, column - row)
    }
  }
}

proof fn perfect_cell_ends_a_copy(query: [u32], target: [u32], row: Int, column: Int) {
  require 0 <= row < query.size, column < target.size
  require cell(query, target, row, column) == 2 * (row + 1)
  claim row <= column and every at in 0..row + 1 { query[at] == target[column - row + at] }

  if row > 0 { perfect_cell_ends_a_copy(query, target, row - 1, column - 1) }
}

// A part of the target scores no more than the whole.
pub proof fn part_scores_no_more(query: [u32], target: [u32], start: Int, end: Int) {
  require 0 <= start <= end <= target.size
  claim true_score(query, target[start..end]) <= true_score(query, target)

  part = target[start..end]
  prove every column in 0..part.size {
    every row in 0..query.size { cell(query, part, row, column) <= true_score(query, target) }
  } by {
    cell_in_part(query, target, start, end, row, start + column)
    cell_is_at_most_score(query, target, row, start + column)
  }

  score_is_at_most(query, part, true_score(query, target))
}

// Compares a cell with the same one in the table for a part of the target. They only differ if the
// best alignment starts before the part, and it can't be that long without paying for it.
pub proof fn cell_in_part(
  query: [u32],
  target: [u32],
  start: Int,
  end: Int,
  row: Int,
  column: Int,
) {
  require 0 <= start <= end <= target.size, start - 1 <= column < end
  decreases max(row + 1, 0) + max(column + 1, 0)

  spec whole = cell(query, target, row, column)
  spec part = cell(query, target[start..end], row, column - start)
  claim part <= whole
  claim part == whole or start > 0 and whole <= 3 * (row + 1) - (column - start + 2)

  if row < 0 or column < start { return }
  cell_in_part(query, target, start, end, row - 1, column - 1)
  cell_in_part(query, target, start, end, row - 1, column)
  cell_in_part(query, target, start, end, row, column - 1)
}

// After a column of zeros, the table starts afresh.
pub proof fn starts_afresh(
  query: [u32],
  target: [u32],
  start: Int,
  end: Int,
  row: Int,
  column: Int,
) {
  require 0 <= start <= end <= target.size, start - 1 <= column < end, row < query.size
  require every other in 0..query.size { cell(query, target, other, start - 1) == 0 }
  decreases max(row + 1, 0) + max(column + 1, 0)
  claim cell(query, target[start..end], row, column - start) == cell(query, target, row, column)

  if row < 0 or column < start { return }
  starts_afresh(query, target, start, end, row - 1, column - 1)
  starts_afresh(query, target, start, end, row - 1, column)
  starts_afresh(query, target, start, end, row, column - 1)
}

// Whether every match whose cell reaches `min_score` is in a part of the target, and scores the
// same in the part's own table. So the part has the best alignment, and all of those that tie with
// it.
pub spec fn keeps_good_cells(
  query: [u32],
  target: [u32],
  min_score: Int,
  start: Int,
  end: Int,
) -> Bool {
  0 <= start <= end <= target.size and every column in 0..target.size {
    every row in 0..query.size {
      if query[row] == target[column] and cell(query, target, row, column) >= min_score {
        start <= column < end
          and cell(query, target[start..end], row, column - start)
            == cell(query, target, row, column)
      }
    }
  }
}

pub proof fn part_keeps_score(query: [u32], target: [u32], min_score: Int, start: Int, end: Int) {
  require min_score > 0, keeps_good_cells(query, target, min_score, start, end)
  claim true_score(query, target[start..end]) <= true_score(query, target)
  claim true_score(query, target) <= max(true_score(query, target[start..end]), min_score - 1)

  part_scores_no_more(query, target, start, end)
  limit = max(true_score(query, target[start..end]), min_score - 1)
  prove every column in 0..target.size {
    every row in 0..query.size {
      query[row] != target[column] or cell(query, target, row, column) <= limit
    }
  } by {
    cell_is_at_most_score(query, target[start..end], row, column - start)
  }

  score_is_at_a_match(query, target, limit)
}

// Cutting the query in two can only raise the total of the scores.
pub proof fn score_is_at_most_parts(query: [u32], target: [u32], cut: Int) {
  require 0 <= cut <= query.size

  spec limit = true_score(query[..cut], target) + true_score(query[cut..], target)
  claim true_score(query, target) <= limit

  prove every column in 0..target.size {
    every row in 0..query.size { cell(query, target, row, column) <= limit }
  } by {
    cell_is_at_most_parts(query, target, cut, row, column)
    cell_is_at_most_score(query[cut..], target, row - cut, column)
  }

  score_is_at_most(query, target, limit)
}

proof fn cell_is_at_most_parts(query: [u32], target: [u32], cut: Int, row: Int, column: Int) {
  require 0 <= cut <= query.size
  decreases max(row + 1, 0) + max(column + 1, 0)

  spec whole = cell(query, target, row, column)
  claim if row < cut { whole == cell(query[..cut], target, row, column) }
  claim whole <= true_score(query[..cut], target) + cell(query[cut..], target, row - cut, column)

  if row < 0 or column < 0 { return }
  cell_is_at_most_parts(query, target, cut, row - 1, column - 1)
  cell_is_at_most_parts(query, target, cut, row - 1, column)
  cell_is_at_most_parts(query, target, cut, row, column - 1)
  cell_is_at_most_score(query[..cut], target, row, column)
}
