// Finds the sentences that have a keyword with no counterpart in the other draft. This is the only
// search for warnings that has claims, and it's a part of its module so as to share their terms.
part of keyword_warnings

fn check_old(tracked: Tracking, from: Int, edit found: List<Warning>) {
  claim has_all(found, old found)
  claim every span in old_sentences(tracked, from) { is_checked_old(tracked, from, span, found) }

  source = tracked.compared.old_prose(from)
  all_links = tracked.links[from]
  var first: Size = 0
  prefetch_destinations(tracked, from)
  for at, span in source.sentences {
    later = all_links[first..]
    links = later[..later.find_where(link => link.passage.start >= span.end) else later.size]
    spec before = found
    check_sentence(tracked, Place { clause: from, span }, links, edit found)
    proof sentence_is_checked(tracked, from, span, first, first + links.size, found)
    prove every done in 0..at { is_checked_old(tracked, from, source.sentences[done], found) } by {
      old_stays_checked(tracked, from, source.sentences[done], before, found)
    }

    first += links.size
  }
}

// `links` are those of the sentence.
fn check_sentence(tracked: Tracking, before: Place, links: [Link], edit found: List<Warning>) {
  claim has_all(found, old found)
  claim is_checked_by(tracked, before.clause, before.span, links, found)

  if links.is_empty() {
    source = reading.of_old(tracked.compared, before.clause)
    if has_any_keyword(source, before.span) { found.push(:removed(before)) }
    return
  }

  var changes = List<(u32, Place)>()
  for at, link in links {
    invariant every done in 0..at {
      has_no_change(tracked, before.clause, before.span, links, links[done])
        or any change in changes { change.1.shows(tracked, links[done]) }
    }

    if change_in(tracked, before, links, link) is some(after) {
      changes.push((link.passage.start, after))
    }
  }

  if changes.is_empty() { return }
  spec unsorted = changes
  changes.sort_by(((start, after)) => (start, after.clause))
  places = Set.of(changes.map(change => change.1)).keys()
  prove every change in unsorted { places.has(change.1) }
  for at, after in places {
    invariant every done in 0..at { found.has(:changed(before, places[done])) }

    found.push(:changed(before, after))
  }

  prove every change in unsorted { found.has(:changed(before, change.1)) }
}

// Returns the sentences that `link` leads to, if their keywords differ. It's one of `links`, which
// are all those of the sentence `before`. Where sentences were cut or joined, a keyword beyond the
// link's stretch may belong to another passage, and that isn't a change.
fn change_in(tracked: Tracking, before: Place, links: [Link], link: Link) -> Place? {
  proved require links.has(link)
  claim if result is some(after) {
    after.shows(tracked, link)
  } else {
    has_no_change(tracked, before.clause, before.span, links, link)
  }

  (source, target) =
    (tracked.compared.old_prose(before.clause), tracked.compared.new_prose(link.to))
  after = Place { clause: link.to, span: target.sentences_around(link.new_stretch()) }
  if link.found.first.in_query() == before.span and link.found.first.in_target() == after.span {
    return none
  }

  for at in before.span.start..before.span.end {
    if not tracked.compared.keywords.has(source.words[at]) or link.pairs_old_word(at) { continue }
    is_elsewhere = not link.old_stretch().has(at)
      and links.any(other => other.passage != link.passage and other.pairs_old_word(at))
    if not is_elsewhere { return after }
  }

  for at in after.span.start..after.span.end {
    if not tracked.compared.keywords.has(target.words[at]) or link.pairs_new_word(at) { continue }
    is_elsewhere = not link.new_stretch().has(at) and tracked.paired.has(link.to, at)
    if not is_elsewhere { return after }
  }

  none
}

fn check_new(tracked: Tracking, to: Int, edit found: List<Warning>) {
  claim has_all(found, old found)
  claim every span in new_sentences(tracked, to) { is_checked_new(tracked, to, span, found) }

  target = reading.of_new(tracked.compared, to)
  for span in target.wording.sentences {
    if not tracked.paired.has_any(to, span) and has_any_keyword(target, span) {
      found.push(:added(Place { clause: to, span }))
    }
  }
}

// Whether a sentence has a keyword, or gets one from a lead-in.
fn has_any_keyword(clause: Reading, sentence: Span) -> Bool {
  claim result or every at in sentence.start..sentence.end {
    not clause.keywords.is_at(clause.wording.words, at)
  }

  clause.has_keywords(sentence)
    or (not clause.lead_ins_with_keywords(sentence).is_empty()
      and not clause.is_minor_cell(sentence))
}

// Starts loading what the next few old clauses will need, each a step further than the last.
fn prefetch_destinations(tracked: Tracking, from: Int) {
  clauses = tracked.compared.new_draft.clauses
  if tracked.links.get(from + 3) is some(links) {
    for at in 0..links.size { links.prefetch(at) }
  }

  if tracked.links.get(from + 2) is some(links) {
    for link in links { clauses.prefetch(link.to) }
  }

  if tracked.links.get(from + 1) is some(links) {
    for link in links { clauses[link.to].prose.sentences.prefetch(0) }
  }
}
