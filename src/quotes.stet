// Looks for a comment's quote in the subclauses of the clause that it cites.
import ./align { Word, perfect_score }
import ./comparison { Comparison }

// Returns the subclauses, at any depth, that a comment counts as citing. There are none if the
// quote is best looked for in the cited clause itself.
pub fn best_subclauses(compared: Comparison, cited: Int, quote: [Word]) -> List<Int> {
  // They have to beat the cited clause, and half of a perfect score.
  claim are_best(
    compared,
    cited,
    quote,
    max(compared.quote_score(quote, cited), quote.size) + 1,
    result,
  )

  if not compared.old_draft.holds(cited, cited + 1) { return [] }

  perfect = perfect_score(quote.size)
  min_score = max(align.best_score(quote, compared.old_prose(cited).words), perfect / 2) + 1
  if min_score > perfect { return [] }

  // Most quotes are exact, and far fewer clauses have to be tried for that.
  exact = best_reaching(compared, cited, quote, perfect)
  if exact.is_empty() { best_reaching(compared, cited, quote, min_score) } else { exact }
}

fn best_reaching(compared: Comparison, cited: Int, quote: [Word], min_score: Int) -> List<Int> {
  require min_score > 0
  claim are_best(compared, cited, quote, min_score, result)

  var found = List<Int>(), needed = min_score
  prospects = compared.quote_prospects(quote, min_score)
  for at, prospect in prospects {
    invariant needed >= min_score and (needed == min_score or not found.is_empty())
    invariant every best in found {
      best != cited
        and compared.old_draft.holds(cited, best)
        and compared.quote_score(quote, best) == needed
    }

    invariant every done in prospects[..at] {
      done.to == cited
        or not compared.old_draft.holds(cited, done.to)
        or compared.quote_score(quote, done.to) < needed
        or found.has(done.to)
    }

    below = Int(prospect.to)
    if prospect.bound < needed or below == cited or not compared.old_draft.holds(cited, below) {
      continue
    }

    score = align.score_at_least(quote, compared.old_prose(below).words, needed) else continue
    if score > needed { found.clear() }
    needed = score
    found.push(below)
  }

  found
}

// Whether these are just the subclauses with the highest score, provided that it's high enough.
spec fn are_best(
  compared: Comparison,
  cited: Int,
  quote: [Word],
  min_score: Int,
  found: [Int],
) -> Bool {
  best = if found.is_empty() { min_score } else { compared.quote_score(quote, found[0]) }
  best >= min_score
    and (every below in found {
      below != cited
        and compared.old_draft.holds(cited, below)
        and compared.quote_score(quote, below) == best
    })
    and every below in cited + 1..compared.old_draft.clauses.size {
      not compared.old_draft.holds(cited, below)
        or compared.quote_score(quote, below) < best
        or found.has(below)
    }
}
