// Looks for a comment's quote in the subclauses of the clause that it cites.
import ./align { Word, perfect_score }
import ./draft { Draft }
import ./scoring { true_score }

// Returns the subclauses, at any depth, that a comment counts as citing. There are none if the
// quote is best looked for in the cited clause itself.
pub fn best_subclauses(old_draft: Draft, cited: Int, quote: [Word]) -> List<Int> {
  spec end = old_draft.section_end(cited)

  // Each is a best match, that beats the cited clause and has more than half of a perfect score.
  claim every best in result {
    cited < best < end
      and is_better(old_draft, cited, quote, best)
      and every other in cited + 1..end {
        score_in(old_draft, other, quote) <= score_in(old_draft, best, quote)
      }
  }

  // A subclause that's good enough is only left out for a better one.
  claim every below in cited + 1..end {
    not is_better(old_draft, cited, quote, below)
      or result.has(below)
      or (not result.is_empty()
        and score_in(old_draft, below, quote) < score_in(old_draft, result[0], quote))
  }

  var found = List<Int>()
  if old_draft.section_end(cited) == cited + 1 { return found }

  own_score = align.best_score(quote, old_draft.clauses[cited].prose.words)
  var needed = max(own_score, perfect_score(quote.size) / 2) + 1
  if needed > perfect_score(quote.size) { return found }

  for below in cited + 1..old_draft.section_end(cited) {
    score = align.score_at_least(quote, old_draft.clauses[below].prose.words, needed) else continue
    if score > needed { found.clear() }
    needed = score
    found.push(below)
  }

  found
}

spec fn is_better(old_draft: Draft, cited: Int, quote: [Word], below: Int) -> Bool {
  score = score_in(old_draft, below, quote)
  score > score_in(old_draft, cited, quote) and score > quote.size
}

spec fn score_in(old_draft: Draft, position: Int, quote: [Word]) -> Int {
  if 0 <= position < old_draft.clauses.size {
    true_score(quote, old_draft.clauses[position].prose.words)
  } else {
    0
  }
}
