// Picks the words that each kind of warning shows for a sentence. They're in the draft's order.
import /src/prose { Span }
import ./reading { Reading }

// A sentence whose own keywords changed only needs its row's name.
pub fn for_change(clause: Reading, sentence: Span) -> List<Span> { with_row_name(clause, sentence) }

// A sentence that came or went is shown after any lead-ins that gave it keywords. A short cell
// would say little without its row's name, so it gets that instead.
pub fn for_removal_or_addition(clause: Reading, sentence: Span) -> List<Span> {
  if clause.is_minor_cell(sentence) { return with_row_name(clause, sentence) }
  clause.lead_ins_with_keywords(sentence) + [sentence]
}

// A sentence that's now read with other keywords is shown with all that could give it any.
pub fn for_reframing(clause: Reading, sentence: Span) -> List<Span> {
  var parts = clause.lead_ins(sentence) + with_row_name(clause, sentence)
  if clause.value(sentence) is some(value) { parts.push(value) }
  parts.append(clause.statuses_beside(sentence))
  parts.sort_by(span => span.start)
  parts.dedup()
  parts
}

// So is one that a word left or joined. But a compound's part that has no keywords, such as a cell
// that lists protocols, may get them from any other part, and so the whole compound is shown.
pub fn for_transfer(clause: Reading, sentence: Span) -> List<Span> {
  if clause.wording.cut_compound_around(sentence) is some(compound)
      and not clause.has_keywords(sentence) {
    return clause.lead_ins(compound.span) + [compound.span]
  }

  for_reframing(clause, sentence)
}

fn with_row_name(clause: Reading, sentence: Span) -> List<Span> {
  name = row_name(clause, sentence) else return [sentence]
  if name.start <= sentence.start { [name, sentence] } else { [sentence, name] }
}

// Returns the first other cell of a sentence's row that has no keywords, with any short ones like
// it that follow, as in "F1 | Secure boot".
fn row_name(clause: Reading, sentence: Span) -> Span? {
  cells = (try clause.wording.cut_compound_around(sentence)).parts.filter(piece => {
    piece.fills_cell and not piece.span.overlaps(sentence) and not clause.has_keywords(piece.span)
  })

  var name = try cells.first()?.span
  for piece in cells {
    if piece.span.start == name.end and piece.is_short_cell() { name.end = piece.span.end }
  }

  name
}
