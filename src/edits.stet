// Decides which compounds are cut into their parts, by comparing the two drafts.
import ./align { Word }
import ./compounds { Compound }
import ./draft { Draft }
import ./keywords { Keywords }
import ./prose { Prose, max_sentence_words }
import ./statuses

// `surplus` has how many more copies of a compound the old draft has, whatever their statuses.
// `names` has those of the edited compounds that have more than short cells.
type Edits {
  keywords: read Keywords,
  surplus: Map<List<Word>, Int> = Map(),
  names: Set<List<Word>> = Set(),
}

pub fn cut_compounds(edit old_draft: Draft, edit new_draft: Draft, keywords: Keywords) {
  var edits = Edits { keywords }
  edits.count(old_draft, 1)
  edits.count(new_draft, -1)
  if edits.surplus.is_empty() { return }

  edits.add_names(old_draft)
  edits.add_names(new_draft)
  old_draft.cut_into_parts((wording, compound) => edits.should_cut(wording, compound))
  new_draft.cut_into_parts((wording, compound) => edits.should_cut(wording, compound))
}

fn Edits.count(edit self, counted: Draft, step: Int) {
  for clause in counted.clauses {
    for compound in clause.prose.whole_compounds {
      key = statuses.without_strength(clause.prose, compound, @keywords)
      @surplus.get_or_insert(key, 0) += step
    }
  }
}

fn Edits.add_names(edit self, named: Draft) {
  for clause in named.clauses {
    for compound in clause.prose.whole_compounds {
      if not compound.has_only_short_cells() and @is_edited(clause.prose, compound) {
        _ = @names.add(copy @name(clause.prose, compound))
      }
    }
  }
}

// Short cells could hardly be followed by themselves. But a row of those may have gained or lost a
// sentence, and then it has to be cut in both drafts.
fn Edits.should_cut(self, wording: Prose, compound: Compound) -> Bool {
  @is_edited(wording, compound) and @names.has(@name(wording, compound))
}

// One that's too long to be a sentence can't stay whole, and so counts too.
fn Edits.is_edited(self, wording: Prose, compound: Compound) -> Bool {
  compound.span.length() > max_sentence_words
    or @surplus.get(statuses.without_strength(wording, compound, @keywords)) != 0
}

fn Edits.name(self, wording: Prose, compound: Compound) -> [Word] {
  from wording

  wording.words_in(statuses.name_of(wording, compound, @keywords).span)
}
