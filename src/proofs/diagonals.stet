// Why the vectors of diagonals.stet hold the cells of the plain table.
part of diagonals

// The plain table, cut into bands of `height` rows.
spec data Bands { query: List<Word>, target: List<Word>, height: Int }

// The row of the table that a lane has in this row of its band.
spec fn row_in_lane(height: Int, row: Int, lane: Int) -> Int { (lanes - 1 - lane) * height + row }

// The cell that a lane works out in this row of its band, at step `at` of the sweep.
spec fn Bands.cell(self, at: Int, row: Int, lane: Int) -> Int {
  opaque

  claim 0 <= result <= 2 * @query.size

  scoring.cell(@query, @target, row_in_lane(@height, row, lane), at + lane - (lanes - 1))
}

spec fn Bands.is_match(self, at: Int, row: Int, lane: Int) -> Bool {
  opaque

  scoring.is_match(@query, @target, row_in_lane(@height, row, lane), at + lane - (lanes - 1))
}

spec fn Bands.score(self) -> Int { true_score(@query, @target) }

spec fn Bands.is_vector<T: Lane + Number>(self, vector: [T; lanes], at: Int, row: Int) -> Bool {
  every k in 0..lanes { vector[k].score() == @cell(at, row, k) }
}

// Whether no cell of a vector is above its lane's `best`.
spec fn Bands.is_counted<T: Lane + Number>(self, best: [T; lanes], at: Int, row: Int) -> Bool {
  every k in 0..lanes { @cell(at, row, k) <= best[k].score() }
}

// Whether `best` counts the vectors of the first steps, and nothing but cells.
spec fn Bands.is_best<T: Lane + Number>(self, best: [T; lanes], steps: Int) -> Bool {
  (every k in 0..lanes { best[k].score() <= @score() }) and every at in 0..steps {
    every row in 0..@height { @is_counted(best, at, row) }
  }
}

// Whether lanes are equal just where the words match, and have room for every score.
spec fn Bands.is_laid_out<T: Lane + Number>(self, rows: [[T; lanes]], columns: [T]) -> Bool {
  rows.size == @height
    and @height > 0
    and 2 * @query.size + match_gain <= T.query_padding().score()
    and every at in 0..columns.size - lanes + 1 {
      every row in 0..@height {
        every k in 0..lanes { (rows[row][k] == columns[at + k]) == @is_match(at, row, k) }
      }
    }
}

// The row above a band is the last row of the next lane, one step earlier.
proof fn bands_adjoin(table: Bands, at: Int) {
  claim every k in 0..lanes {
    table.cell(at, -1, k)
      == if k == lanes - 1 { 0 } else { table.cell(at - 1, table.height - 1, k + 1) }
  }
}

spec fn next_score(corner: Int, left: Int, above: Int, is_match: Bool) -> Int {
  max(0, max(corner + if is_match { 2 } else { -1 }, max(left, above) - 1))
}

spec fn Bands.follows(self, at: Int, row: Int, k: Int) -> Bool {
  (corner, left, above) = (@cell(at - 1, row - 1, k), @cell(at - 1, row, k), @cell(at, row - 1, k))
  @cell(at, row, k) == next_score(corner, left, above, @is_match(at, row, k))
    and @cell(at, row, k) <= @score()
}

proof fn vector_follows(table: Bands, at: Int, row: Int) {
  require row >= 0, table.height > 0
  claim every k in 0..lanes { table.follows(at, row, k) } by { cell_follows(table, at, row, k) }
}

proof fn cell_follows(table: Bands, at: Int, row: Int, k: Int) {
  require row >= 0, 0 <= k < lanes, table.height > 0
  claim table.follows(at, row, k)

  (r, c) = (row_in_lane(table.height, row, k), at + k - (lanes - 1))
  scoring.cell_is_at_most_score(table.query, table.target, r, c)
}

// Every cell of the table is in some vector.
proof fn sweep_reaches_every_cell(table: Bands, bands: Int, steps: Int, limit: Int) {
  require table.height > 0, 0 <= bands <= lanes, table.query.size <= bands * table.height
  require steps >= table.target.size + bands - 1, limit >= 0
  require every at in 0..steps {
    every row in 0..table.height {
      every k in 0..lanes { table.cell(at, row, k) <= limit }
    }
  }

  claim table.score() <= limit

  prove every c in 0..table.target.size {
    every r in 0..table.query.size { scoring.cell(table.query, table.target, r, c) <= limit }
  } by {
    (band, row) = (r / table.height, r % table.height)
    prove table.cell(c + band, row, lanes - 1 - band) <= limit
  }

  scoring.score_is_at_most(table.query, table.target, limit)
}

// What a lane holds for a position in the query, which may be past its end.
spec fn query_lane<T: Lane + Number>(query: [Word], at: Int) -> T {
  if 0 <= at < query.size { T.from_word(query[at]) } else { T.query_padding() }
}

spec fn target_lane<T: Lane + Number>(target: [Word], at: Int) -> T {
  T.from_word(if 0 <= at < target.size { target[at] } else { align.hidden_word })
}

// Whether the first `bands` have their words, and so do the first `rows_done` rows of the next.
spec fn is_filled_to<T: Lane + Number>(
  rows: [[T; lanes]],
  query: [Word],
  bands: Int,
  rows_done: Int,
) -> Bool {
  every row in 0..rows.size {
    every k in 0..lanes {
      rows[row][k]
        == if k >= lanes - bands or k == lanes - 1 - bands and row < rows_done {
          query_lane<T>(query, row_in_lane(rows.size, row, k))
        } else {
          T.query_padding()
        }
    }
  }
}
