// Why the tallies count a comment's words, and the verdict on them is one about clauses.
part of placement

// How many words went to a clause by the first `count` trails.
spec fn words_before(trails: [[Link]], owners: [Int], count: Int, to: Int) -> Int {
  owners.count(trail => 0 <= trail < count and reaches(trails, trail, to))
}

proof fn one_more_trail(trails: [[Link]], owners: [Int], count: Int, to: Int) {
  require count >= 0
  claim words_before(trails, owners, count + 1, to)
    == words_before(trails, owners, count, to)
      + if reaches(trails, count, to) { owners.count_of(count) } else { 0 }
}

proof fn all_trails_count(trails: [[Link]], span: Span, owners: [Int], to: Int) {
  require owners.size == span.end - span.start
  require every at, found in owners { found == owner(trails, trails.size, span.start + at) }
  claim words_before(trails, owners, trails.size, to) == words_to(trails, span, to)
}

proof fn only_destinations_get_words(links: [Link], reached: [Int], spans: [Span]) {
  spec trails = links.chunks_by(link => link.passage)

  require every link in links { reached.has(link.to) }

  claim every span in spans {
    every to: u32 {
      words_to(trails, span, to) >= 0 and (reached.has(to) or words_to(trails, span, to) == 0)
    }
  } by {
    prove every trail in -1..trails.size { reached.has(to) or not reaches(trails, trail, to) } by {
      unfold reaches(trails, trail, to)
    }
  }
}

// Whether each span has its tally, and no clause that got any words is left out of those.
spec fn are_tallies(tallies: [List<Int>], trails: [[Link]], spans: [Span], reached: [Int]) -> Bool {
  tallies.size == spans.size
    and tracking.rises(reached)
    and (every to in reached { 0 <= to <= u32.max_value() })
    and every n, span in spans {
      tallies[n].size == reached.size
        and (every at, to in reached { tallies[n][at] == words_to(trails, span, to) })
        and every to: u32 {
          words_to(trails, span, to) >= 0 and (reached.has(to) or words_to(trails, span, to) == 0)
        }
    }
}

proof fn verdicts_are_about_words(
  tallies: [List<Int>],
  trails: [[Link]],
  anchor: Anchor,
  reached: [Int],
) {
  require are_tallies(tallies, trails, anchor.spans, reached)
  claim every at, to in reached {
    anchor.has_winner(trails, to) == every tally in tallies { verdict.wins(tally, at) }
  }

  claim every n, span in anchor.spans {
    every at, to in reached { not leads(trails, span, to) or verdict.leads(tallies[n], at) }
  }
}

// A right placement names every clause that leads, so candidates that include those miss none.
proof fn leaders_are_offered(
  tracked: Tracking,
  anchor: Anchor,
  placed: Outcome,
  candidates: [Int],
) {
  require is_right_place(tracked, anchor, placed)
  require if placed is :sure(to) { 0 <= to <= u32.max_value() and candidates.has(to) }
  require if placed is :undecided(leaders) {
    every to in leaders { candidates.has(to) }
  }

  claim every span in anchor.spans {
    every to: u32 {
      candidates.has(to) or not leads(trails_of(tracked, anchor.from), span, to)
    }
  }
}
