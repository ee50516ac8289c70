import ./matching
import ./plain { plain_score }
import ./samples { Picks, compare, repetitive_clauses }

test "every pair of clauses gets the plain score" (before: Picks, after: Picks) {
  compared = compare(repetitive_clauses(before), repetitive_clauses(after))
  for from, source in compared.old_draft.clauses {
    for to, target in compared.new_draft.clauses {
      expect compared.score(from, to) == plain_score(source.prose.words, target.prose.words)
    }
  }
}

test "ruling out clauses loses no hit" (before: Picks, after: Picks) {
  compared = compare(repetitive_clauses(before), repetitive_clauses(after))
  source = compared.old_prose(0)
  for sentence in source.sentences {
    all_hits = List.filled_by(compared.new_draft.clauses.size, to => {
      score = plain_score(source.words_in(sentence), compared.new_prose(to).words)
      Hit { to: u32(to), score: u32(score) }
    })

    for min_score in [4, matching.strict(sentence).min_score] {
      expect compared.hits(0, sentence, min_score) == all_hits.filter(hit => hit.score >= min_score)
    }
  }
}
