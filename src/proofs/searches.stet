// Why adding restatements to a sentence's findings loses neither its best clause nor a tie.
part of searches

// Whether these are the `others`, with just the best for each clause, and `best` is the top score.
spec fn are_best_of(hits: [Hit], best: Int, others: [Hit]) -> Bool {
  (every hit in hits { others.has(hit) })
    and (hits.is_empty() or any hit in hits { hit.score == best })
    and every other in others {
      other.score <= best
        and (any hit in hits { hit.to == other.to })
        and every hit in hits { hit.to != other.to or hit.score >= other.score }
    }
}

// Only an exact copy beats a restatement, and every one of those was checked.
proof fn exact_copies_are_checked(plain: Search, compared: Comparison, from: Int) {
  require plain.is_right(compared, from, []), plain.sentence.length() > 1
  claim every to: u32 {
    score = compared.true_score(from, plain.sentence, to)
    score < 2 * plain.sentence.length()
      or any hit in plain.own.hits.first_items(plain.own.checked) {
        hit.to == to and hit.score == score
      }
  }
}

proof fn restatements_lose_nothing(
  plain: Search,
  search: Search,
  compared: Comparison,
  from: Int,
  restated: [Hit],
  unchecked: [Hit],
) {
  spec sentence = plain.sentence
  spec before = plain.own.hits.first_items(plain.own.checked)
  spec after = search.own.hits.first_items(search.own.checked)

  require plain.is_right(compared, from, []), sentence.length() > 1, search.sentence == sentence
  require has_every_hit(before + unchecked, compared, from, sentence, strict_score(sentence))
  require restated.size > 0, every hit in restated { hit.score == 2 * sentence.length() - 1 }
  require search.own.checked <= search.own.hits.size, not search.own.is_partial
  require are_best_of(after, search.own.best, restated + before)
  require every hit in unchecked {
    search.own.hits.has(hit) or any other in restated { other.to == hit.to }
  }

  claim search.is_right(compared, from, restated)

  exact_copies_are_checked(plain, compared, from)

  prove every other in restated {
    other.score <= search.own.best
      and (any hit in after { hit.to == other.to })
      and every hit in after { hit.to != other.to or hit.score >= other.score }
  }

  prove every other in before {
    other.score <= search.own.best
      and (any hit in after { hit.to == other.to })
      and every hit in after { hit.to != other.to or hit.score >= other.score }
  }

  prove every hit in after {
    strict_score(sentence) <= hit.score
      and hit.score == counted_score(compared, from, sentence, restated, hit.to)
  }

  prove every to in 0..compared.new_draft.clauses.size {
    score = counted_score(compared, from, sentence, restated, to)
    score < max(strict_score(sentence), search.own.best)
      or score == search.own.best and any hit in after { hit.to == to }
  }

  prove has_every_hit(search.own.hits, compared, from, sentence, strict_score(sentence))
}
