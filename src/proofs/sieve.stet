// Why the sieve's prospects have every clause that reaches the score.
part of sieve

// Whether the windows are in the order of their clauses, and every word of the first `count`
// clauses has its own among them.
spec fn are_windows_of(windows: [Window], clauses: [List<Word>], count: Int) -> Bool {
  0 <= count <= clauses.size
    and (every window in windows { window.clause < clauses.size })
    and (every later in 0..windows.size {
      every earlier in 0..later { windows[earlier].clause <= windows[later].clause }
    })
    and every to in 0..count {
      clauses[to].size <= u32.max_value()
        and every column in 0..clauses[to].size { has_window(windows, to, window_for(column)) }
    }
}

spec fn has_window(windows: [Window], to: Int, start: Int) -> Bool {
  any window in windows { window.clause == to and window.start == start }
}

spec fn text_of(windows: [Window], clauses: [List<Word>], at: Int) -> [Word] {
  opaque

  if 0 <= at < windows.size and windows[at].clause < clauses.size {
    window_text(clauses[windows[at].clause], windows[at].start)
  } else {
    []
  }
}

// Whether a block has the marks of its first `count` windows.
spec fn is_block_of(
  rows: [Bits; block_rows],
  block: Int,
  count: Int,
  windows: [Window],
  clauses: [List<Word>],
) -> Bool {
  every at in 0..count {
    is_marked(rows, at, text_of(windows, clauses, block * block_windows + at))
  }
}

spec fn is_sieve_of(
  blocks: [[Bits; block_rows]],
  windows: [Window],
  clauses: [List<Word>],
) -> Bool {
  opaque

  are_windows_of(windows, clauses, clauses.size)
    and windows.size <= blocks.size * block_windows
    and every block in 0..blocks.size {
      is_block_of(blocks[block], block, block_windows, windows, clauses)
    }
}

// One search of the windows.
spec data Query {
  windows: List<Window>,
  clauses: List<List<Word>>,
  part: List<Word>,
  min_score: Int,
}

spec fn Sieve.query(self, part: [Word], min_score: Int) -> Query {
  Query { windows: @windows, clauses: @clauses, part, min_score }
}

spec fn Query.score(self, at: Int) -> Int {
  opaque

  true_score(@part, text_of(@windows, @clauses, at))
}

spec fn Query.is_missed(self, at: Int) -> Bool { @score(at) < @min_score }

spec fn covers(prospect: Prospect, window: Window, score: Int) -> Bool {
  prospect.to == window.clause
    and prospect.bound >= score
    and prospect.within.start <= window.start
    and window.start + window_words <= prospect.within.end
}

// Whether `found` is right for the windows before `done`.
spec fn Query.is_collected(self, found: [Prospect], done: Int) -> Bool {
  opaque

  are_in_order(found)
    and (every prospect in found {
      prospect.to < @clauses.size and prospect.within.start <= prospect.within.end
    })
    and every at in 0..@windows.size {
      if at < done {
        @is_missed(at) or any prospect in found { covers(prospect, @windows[at], @score(at)) }
      } else {
        found.is_empty() or found[found.size - 1].to <= @windows[at].clause
      }
    }
}

// Whether the windows of a block that didn't pass are misses, and the rest are within their bounds.
spec fn Query.is_sifted(
  self,
  block: Int,
  passed: Bits,
  base: Int,
  excess: [Bits; count_bits],
) -> Bool {
  every at in 0..block_windows {
    @is_missed(block * block_windows + at)
      or bit(passed, at) == 1 and @score(block * block_windows + at) <= base + value(excess, at)
  }
}

// One window's count, which has a bit in each vector.
spec fn value(counts: [Bits; count_bits], at: Int) -> Int {
  bit(counts[0], at)
    + 2 * bit(counts[1], at)
    + 4 * bit(counts[2], at)
    + 8 * bit(counts[3], at)
    + 16 * bit(counts[4], at)
    + 32 * bit(counts[5], at)
}

proof fn block_bounds_scores(query: Query, rows: [Bits; block_rows], block: Int) {
  require is_block_of(rows, block, block_windows, query.windows, query.clauses)
  claim every at in 0..block_windows {
    query.score(block * block_windows + at)
      <= min(count(rows, at, query.part, query.part.size) + 1, 2 * query.part.size)
  } by {
    score_is_at_most_count(
      rows,
      at,
      query.part,
      text_of(query.windows, query.clauses, block * block_windows + at),
    )
  }
}

proof fn copies_have_every_mark(query: Query, rows: [Bits; block_rows], block: Int) {
  require is_block_of(rows, block, block_windows, query.windows, query.clauses),
    query.min_score == 2 * query.part.size
  claim every at in 0..block_windows {
    if not query.is_missed(block * block_windows + at) { is_marked(rows, at, query.part) }
  } by {
    perfect_score_has_every_mark(
      rows,
      at,
      query.part,
      text_of(query.windows, query.clauses, block * block_windows + at),
    )
  }
}

// A good cell of a clause is in a window that reaches the score, so some prospect covers that.
proof fn good_cell_is_covered(
  query: Query,
  found: [Prospect],
  done: Int,
  to: Int,
  row: Int,
  column: Int,
) {
  require are_windows_of(query.windows, query.clauses, query.clauses.size),
    fits_windows(query.part, query.min_score)
  require query.is_collected(found, done), done >= query.windows.size
  require 0 <= to < query.clauses.size,
    0 <= row < query.part.size,
    0 <= column < query.clauses[to].size
  require cell(query.part, query.clauses[to], row, column) >= query.min_score
  claim any prospect in found {
    prospect.to == to
      and prospect.bound >= cell(query.part, query.clauses[to], row, column)
      and prospect.within.start <= window_for(column)
      and window_for(column) + window_words <= prospect.within.end
  }

  (words, start) = (query.clauses[to], window_for(column))
  if query.windows.find_where(window => window.clause == to and window.start == start) is some(at) {
    good_cell_is_in_window(
      query.part,
      words,
      query.min_score,
      row,
      column,
      start,
      min(start + window_words, words.size),
    )
    scoring.cell_is_at_most_score(query.part, window_text(words, start), row, column - start)
  }
}

proof fn prospect_is_sound(query: Query, found: [Prospect], done: Int, at: Int) {
  require are_windows_of(query.windows, query.clauses, query.clauses.size),
    fits_windows(query.part, query.min_score)
  require query.is_collected(found, done), done >= query.windows.size, 0 <= at < found.size
  claim found[at].to < query.clauses.size
    and found[at].is_sound(query.part, query.clauses[found[at].to], query.min_score)

  (prospect, part) = (found[at], query.part)
  words = query.clauses[prospect.to]
  (start, end) = (min(prospect.within.start, words.size), min(prospect.within.end, words.size))
  prove every column in 0..words.size {
    every row in 0..part.size {
      if cell(part, words, row, column) >= query.min_score {
        cell(part, words, row, column) <= prospect.bound
          and start <= column < end
          and cell(part, words[start..end], row, column - start) == cell(part, words, row, column)
      }
    }
  } by {
    good_cell_is_covered(query, found, done, prospect.to, row, column)
    good_cell_is_in_window(part, words, query.min_score, row, column, start, end)
  }

  scoring.score_is_at_most(part, words, max(prospect.bound, query.min_score - 1))
}

proof fn absent_clause_is_too_low(query: Query, found: [Prospect], done: Int, to: Int) {
  require are_windows_of(query.windows, query.clauses, query.clauses.size),
    fits_windows(query.part, query.min_score)
  require query.is_collected(found, done), done >= query.windows.size
  require 0 <= to < query.clauses.size, every prospect in found { prospect.to != to }
  claim true_score(query.part, query.clauses[to]) < query.min_score

  prove every column in 0..query.clauses[to].size {
    every row in 0..query.part.size {
      cell(query.part, query.clauses[to], row, column) < query.min_score
    }
  } by {
    good_cell_is_covered(query, found, done, to, row, column)
  }

  scoring.score_is_at_most(query.part, query.clauses[to], query.min_score - 1)
}

proof fn windows_give_prospects(query: Query, found: [Prospect], done: Int) {
  require are_windows_of(query.windows, query.clauses, query.clauses.size),
    fits_windows(query.part, query.min_score)
  require query.is_collected(found, done), done >= query.windows.size
  claim are_prospects(found, query.part, query.clauses, query.min_score)

  prove every at in 0..found.size {
    found[at].to < query.clauses.size
      and found[at].is_sound(query.part, query.clauses[found[at].to], query.min_score)
  } by {
    prospect_is_sound(query, found, done, at)
  }

  prove every to in 0..query.clauses.size {
    true_score(query.part, query.clauses[to]) < query.min_score
      or any prospect in found { prospect.to == to }
  } by {
    absent_clause_is_too_low(query, found, done, to)
  }
}

// A part that misses its share leaves the passage up to its end short of its share too.
proof fn shares_add_up(
  query: [Word],
  words: [Word],
  min_score: Int,
  start: Int,
  end: Int,
  share: Int,
) {
  require 0 <= start <= end <= query.size, query.size > 0
  require (share - 1) * query.size < min_score * (end - start),
    true_score(query[start..end], words) < share
  require true_score(query[..start], words) * query.size <= min_score * start
  claim true_score(query[..end], words) * query.size < min_score * end

  scoring.score_is_at_most_parts(query[..end], words, start)
}

spec fn is_among(to: Int, found: [u32]) -> Bool {
  any other in found { other == to }
}

spec fn rises(found: [u32]) -> Bool {
  every later in 0..found.size {
    every earlier in 0..later { found[earlier] < found[later] }
  }
}

spec fn Sieve.has_good_clauses(self, found: [u32], query: [Word], min_score: Int) -> Bool {
  (every to in found { to < @clauses.size }) and every to in 0..@clauses.size {
    true_score(query, @clauses[to]) < min_score or is_among(to, found)
  }
}

spec fn Counts.of(self, at: Int) -> Int {
  opaque

  claim result == value(@bits, at) + 64 * bit(@overflowed, at)

  value(@bits, at) + 64 * bit(@overflowed, at)
}

spec fn Query.has_windows(self, windows: [Window]) -> Bool {
  windows == @windows and are_windows_of(@windows, @clauses, @clauses.size)
}

// Whether the windows of a block that didn't pass are all misses.
spec fn Query.only_misses_fail(self, block: Int, passed: Bits) -> Bool {
  every at in 0..block_windows {
    @is_missed(block * block_windows + at) or bit(passed, at) == 1
  }
}

proof fn copies_pass_every_test(
  query: Query,
  rows: [Bits; block_rows],
  block: Int,
  tested: [Row; exact_tests],
) {
  require is_block_of(rows, block, block_windows, query.windows, query.clauses),
    query.min_score == 2 * query.part.size
  require every n in 0..exact_tests { is_row_of(tested[n], query.part) }
  claim every n in 0..exact_tests { query.only_misses_fail(block, rows[tested[n]]) }

  copies_have_every_mark(query, rows, block)
}

proof fn empty_block_is_skipped(query: Query, found: [Prospect], block: Int, passed: Bits) {
  require query.only_misses_fail(block, passed),
    every at in 0..block_windows { bit(passed, at) == 0 }
  require query.is_collected(found, block * block_windows)
  claim query.is_collected(found, (block + 1) * block_windows)
}

proof fn empty_lanes_are_skipped(
  query: Query,
  found: [Prospect],
  block: Int,
  passed: Bits,
  start: Int,
  end: Int,
) {
  require query.only_misses_fail(block, passed),
    0 <= start <= end <= lanes,
    every k in start..end { passed[k] == 0 }
  require query.is_collected(found, block * block_windows + 64 * start)
  claim query.is_collected(found, block * block_windows + 64 * end)
}

proof fn clear_bits_are_skipped(
  query: Query,
  found: [Prospect],
  block: Int,
  passed: Bits,
  lane: Int,
  start: Int,
  end: Int,
) {
  require query.only_misses_fail(block, passed), 0 <= lane < lanes, 0 <= start <= end <= 64
  require every k in start..end { not has_bit(passed[lane], k) }
  require query.is_collected(found, block * block_windows + 64 * lane + start)
  claim query.is_collected(found, block * block_windows + 64 * lane + end)
}
