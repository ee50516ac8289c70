// Warns where a sentence keeps its own words, but is now read with other keywords.
// An item that moves from a "shall:" list to a "may:" list is one, and so is "Logging" when
// "Logging: required" becomes "Logging: optional". Every keyword may have a counterpart even so.
part of keyword_warnings

// A sentence, and the `parts` that it's read with, which are in order and include itself.
pub data Framed { place: Place, parts: List<Span> }

fn Watcher.frame(self, wording: Prose, place: Place) -> Framed {
  at = wording.sentence_at(place.span.start)
  var parts = wording.lead_ins(at) + @named(wording, place.span) + @value_part(wording, at)
  parts.append(@statuses_beside(wording, place.span))
  parts.sort_by(span => span.start)
  parts.dedup()
  Framed { place, parts }
}

fn Watcher.reframings(self, tracked: Tracking, from: Int) -> List<Warning> {
  source = tracked.compared.old_prose(from)
  var found = List<Warning>()
  for link in tracked.links[from] {
    if not source.has_frames() and not tracked.compared.new_prose(link.to).has_frames() { continue }

    was = source.sentence_at(link.old_stretch().start)
    before = Place { clause: from, span: source.sentences[was] }
    after = successor(tracked, before, link) else continue
    if @is_minor_cell(source, before.span) and not @has_changed_rows(tracked, before, after) {
      continue
    }

    target = tracked.compared.new_prose(after.clause)
    now = target.sentence_at(after.span.start)
    (old_leads, new_leads) = (source.lead_ins(was), target.lead_ins(now))
    (old_value, new_value) = (@value_part(source, was), @value_part(target, now))

    // If the lead-in came along, any change to it has a warning of its own.
    has_new_lead = @in_parts(source, old_leads) != @in_parts(target, new_leads)
      and not are_linked(tracked.links[from], old_leads, after.clause, new_leads)
    has_new_value = not old_value.is_empty()
      and not new_value.is_empty()
      and @in_parts(source, old_value) != @in_parts(target, new_value)
      and not keeps_label(tracked, from, before.span, old_value[0])
    if not has_new_lead and not has_new_value and not @has_new_status(tracked, before, after) {
      continue
    }

    warning = Warning.reframed(@frame(source, before), @frame(target, after))
    if found.last() != warning { found.push(warning) }
  }

  found
}

// Returns a sentence's value, if it has one. Any that follows a compound goes with its first part.
fn Watcher.value_part(self, wording: Prose, sentence: Int) -> List<Span> {
  span = wording.sentences[sentence]
  whole = wording.uncut(span)
  own: List<Span> = if span.end < whole.end { @value_after(wording, sentence) } else { [] }
  if not own.is_empty() or span.start > whole.start { return own }
  @value_after(wording, wording.sentence_at(whole.end - 1))
}

// Returns what follows a sentence's colon, if anything does. In a list, that's the one item with
// nothing but keywords, such as "Not required".
fn Watcher.value_after(self, wording: Prose, sentence: Int) -> List<Span> {
  if wording.value_of(sentence) is some(value) { return [value] }
  bare = wording.items_of(sentence).filter(
    item => @keywords.make_up(wording.words_in(item)) and wording.compound_at(item.start) is none
  )
  if bare.size == 1 { bare } else { [] }
}

// Whether a value was followed to a place with the same label. Any change to it then has a warning
// of its own. A short one could have been matched by chance.
fn keeps_label(tracked: Tracking, from: Int, label: Span, value: Span) -> Bool {
  words = tracked.compared.old_prose(from).words_in(label)
  not repeats.is_short(value) and links_in(tracked.links[from], value).any(link => {
    target = tracked.compared.new_prose(link.to)
    target.lead_ins(target.sentence_at(link.new_stretch().start)).last() is some(new_label)
      and target.words_in(new_label) == words
  })
}

// Returns a sentence, after those of its lead-ins that have keywords.
fn Watcher.with_lead_ins(self, wording: Prose, sentence: Span) -> List<Span> {
  wording.lead_ins(wording.sentence_at(sentence.start)).filter(span => @are_in(wording, span))
    + [sentence]
}

// Whether a sentence has a keyword, or gets one from a lead-in.
fn Watcher.apply_to(self, wording: Prose, sentence: Span) -> Bool {
  claim result
    or every at in sentence.start..sentence.end { not @keywords.is_at(wording.words, at) }

  @are_in(wording, sentence)
    or (@with_lead_ins(wording, sentence).size > 1 and not @is_minor_cell(wording, sentence))
}

// Returns the keywords in these parts.
fn Watcher.in_parts(self, wording: Prose, parts: [Span]) -> List<Keyword> {
  parts.flat_map(part => @keywords.among(wording.words_in(part)))
}

// Whether each of these old sentences went to the new one in its position.
fn are_linked(links: [Link], before: [Span], to: Int, after: [Span]) -> Bool {
  if before.size != after.size { return false }
  for at, span in before {
    if not links_in(links, span)
        .any(link => link.to == to and link.new_stretch().overlaps(after[at])) {
      return false
    }
  }

  true
}
