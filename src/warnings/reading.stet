// Finds the other words that can set a sentence's strength: its lead-ins, its value and the
// statuses of its row. In "Logging: required", the sentence "Logging" is a name, and "required" is
// its value.
import /src/comparison { Comparison }
import /src/keywords { Keyword, Keywords }
import /src/prose { Prose, Span }
import /src/statuses

// One clause of either draft, read for its keywords.
pub data Reading { wording: read Prose, keywords: read Keywords }

pub fn of_old(compared: Comparison, from: Int) -> Reading {
  Reading { wording: compared.old_prose(from), keywords: compared.keywords }
}

pub fn of_new(compared: Comparison, to: Int) -> Reading {
  Reading { wording: compared.new_prose(to), keywords: compared.keywords }
}

pub fn Reading.has_keywords(self, span: Span) -> Bool {
  claim result or every at in span.start..span.end { not @keywords.is_at(@wording.words, at) }

  @keywords.are_in(@wording.words_in(span))
}

pub fn Reading.keywords_in(self, parts: [Span]) -> List<Keyword> {
  parts.flat_map(part => @keywords.among(@wording.words_in(part)))
}

// The same without repeats, since saying "shall" twice adds nothing.
pub fn Reading.strength(self, parts: [Span]) -> List<Keyword> {
  var found = @keywords_in(parts)
  found.dedup()
  found
}

pub fn Reading.lead_ins(self, sentence: Span) -> List<Span> {
  @wording.lead_ins(@wording.sentence_at(sentence.start))
}

pub fn Reading.lead_ins_with_keywords(self, sentence: Span) -> List<Span> {
  @lead_ins(sentence).filter(lead_in => @has_keywords(lead_in))
}

// Returns the value of the sentence that starts these words. One that follows a whole compound
// belongs to its first part.
pub fn Reading.value(self, name: Span) -> Span? {
  sentence = @wording.sentence_with(name.start)
  whole = @wording.uncut(sentence)
  if sentence.end < whole.end and @value_after_colon(sentence) is some(own) { return own }
  if sentence.start == whole.start { @value_after_colon(whole) } else { none }
}

// Returns what follows the colon at the end of these words, if they have one. In a list, that's the
// one item with nothing but keywords, such as "Not required".
fn Reading.value_after_colon(self, name: Span) -> Span? {
  last = @wording.sentence_at(name.end - 1)
  if @wording.sentence_after_colon(last) is some(value) { return value }

  bare = @wording.items_of(last).filter(
    item => @keywords.make_up(@wording.words_in(item))
      and @wording.cut_compound_at(item.start) is none
  )
  if bare is [only] { only } else { none }
}

// Returns the other statuses of any compound that a sentence is in.
pub fn Reading.statuses_beside(self, sentence: Span) -> List<Span> {
  compound = @wording.cut_compound_around(sentence) else return []
  statuses.all(@wording, compound, @keywords).filter(span => not span.overlaps(sentence))
}

// Whether a sentence is a short cell, which says too little to count as an item of a list. The name
// of a row that has only such cells does count.
pub fn Reading.is_minor_cell(self, sentence: Span) -> Bool {
  compound = @wording.cut_compound_around(sentence) else return false
  compound.parts.any(piece => piece.span == sentence and piece.is_short_cell())
    and not (compound.has_only_short_cells()
      and statuses.name_of(@wording, compound, @keywords).span == sentence)
}
