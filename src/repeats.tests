import ./prose { Prose }
import ./samples { Picks, compare, repetitive_clauses }

fn clauses_where(searched: Draft, is_wanted: fn(Prose) -> Bool) -> List<u32> {
  List
    .filled_by(searched.clauses.size, at => u32(at))
    .filter(at => is_wanted(searched.clauses[at].prose))
}

fn has_sentence(wording: Prose, words: [Word]) -> Bool {
  wording.sentences.any(sentence => wording.words_in(sentence) == words)
}

test "the repeats are those that a plain search finds" (before: Picks, after: Picks) {
  compared = compare(repetitive_clauses(before), repetitive_clauses(after))
  (old_draft, new_draft, found) = (compared.old_draft, compared.new_draft, compared.repeats)
  for from, clause in old_draft.clauses {
    source = clause.prose
    (copies, old_copies) = found.copies(from)
    expect (copies.list(), old_copies)
      == (
        clauses_where(new_draft, other => other.words == source.words),
        clauses_where(old_draft, other => other.words == source.words).size,
      )

    for at, sentence in source.sentences {
      (words, wording) = (source.words_in(sentence), found.wording(from, at))
      expect found.is_stock(wording)
        == (clauses_where(old_draft, other => has_sentence(other, words)).size > 1)
      if is_short(sentence) {
        expect found.new_clauses_with(wording)
          == clauses_where(new_draft, other => has_sentence(other, words))
      }
    }
  }
}
