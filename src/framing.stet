// Warns where a sentence keeps its own words, but is now read with other keywords.
// An item that moves from a "shall:" list to a "may:" list is one, and so is "Logging" when
// "Logging: required" becomes "Logging: optional". Every keyword may have a counterpart even so.
part of keyword_warnings

// A sentence, and the `parts` that it's read with, which are in order and include itself.
pub data Framed { place: Place, parts: List<Span> }

fn Watcher.reframings(self, tracked: Tracking, from: Int) -> List<Warning> {
  source = tracked.compared.old_prose(from)
  var found = List<Warning>()
  for link in tracked.links[from] {
    if not source.has_frames() and not tracked.compared.new_prose(link.to).has_frames() { continue }

    was = source.sentence_at(link.old_stretch().start)
    before = Place { clause: from, span: source.sentences[was] }
    after = successor(tracked, before, link) else continue
    if @read(source).is_minor_cell(before.span) and not @has_changed_rows(tracked, before, after) {
      continue
    }

    target = tracked.compared.new_prose(after.clause)
    now = target.sentence_at(after.span.start)
    (old_leads, new_leads) = (source.lead_ins(was), target.lead_ins(now))
    (old_value, new_value) = (@read(source).value(before.span), @read(target).value(after.span))

    // If the lead-in came along, any change to it has a warning of its own.
    has_new_lead = @read(source).keywords_in(old_leads) != @read(target).keywords_in(new_leads)
      and not are_linked(tracked.links[from], old_leads, after.clause, new_leads)
    has_new_value = old_value is some(had)
      and new_value is some(has)
      and @read(source).keywords_in([had]) != @read(target).keywords_in([has])
      and not keeps_label(tracked, from, before.span, had)
    if not has_new_lead and not has_new_value and not @has_new_status(tracked, before, after) {
      continue
    }

    warning = Warning.reframed(
      Framed { place: before, parts: excerpts.for_reframing(@read(source), before.span) },
      Framed { place: after, parts: excerpts.for_reframing(@read(target), after.span) },
    )
    if found.last() != warning { found.push(warning) }
  }

  found
}

// Whether a value was followed to a place with the same label. Any change to it then has a warning
// of its own. A short one could have been matched by chance.
fn keeps_label(tracked: Tracking, from: Int, label: Span, value: Span) -> Bool {
  words = tracked.compared.old_prose(from).words_in(label)
  not repeats.is_short(value) and links_in(tracked.links[from], value).any(link => {
    target = tracked.compared.new_prose(link.to)
    target.lead_ins(target.sentence_at(link.new_stretch().start)).last() is some(new_label)
      and target.words_in(new_label) == words
  })
}

// Whether a sentence has a keyword, or gets one from a lead-in.
fn Watcher.apply_to(self, wording: Prose, sentence: Span) -> Bool {
  claim result
    or every at in sentence.start..sentence.end { not @keywords.is_at(wording.words, at) }

  @are_in(wording, sentence)
    or (not @read(wording).lead_ins_with_keywords(sentence).is_empty()
      and not @read(wording).is_minor_cell(sentence))
}

// Whether each of these old sentences went to the new one in its position.
fn are_linked(links: [Link], before: [Span], to: Int, after: [Span]) -> Bool {
  if before.size != after.size { return false }
  for at, span in before {
    if not links_in(links, span)
        .any(link => link.to == to and link.new_stretch().overlaps(after[at])) {
      return false
    }
  }

  true
}
