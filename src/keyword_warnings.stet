// Warns where words that set a requirement's strength, such as "shall" and "may", have changed.
part proofs/keyword_warnings

import ./align { Word }
import ./batches
import ./matching { Link }
import ./prose { Span }
import ./tracking { Tracking }
import ./warnings/framing
import ./warnings/joining
import ./warnings/reading { Reading }
import ./warnings/regrading
import ./warnings/transfers

// One or more whole sentences of a clause.
pub data Place { clause: Int, span: Span }

pub fn Place.holds(self, other: Place) -> Bool {
  @clause == other.clause and @span.start <= other.span.start and other.span.end <= @span.end
}

// A sentence, and the `parts` that it's read with, which are in order and include itself.
pub data Framed { place: Place, parts: List<Span> }

pub type Warning =
  | changed(before: Place, after: Place)
  | reframed(before: Framed, after: Framed)
  | transferred(before: Framed, after: Framed)
  | removed(Place)
  | added(Place)

// Whether this warning shows all of the words that another does.
pub spec fn Warning.includes(self, other: Warning) -> Bool {
  self == other or match (self, other) {
    (:changed(was, now), :changed(before, after)) =>
      was.covers(before.clause, before.span) and now.covers(after.clause, after.span)
    (:changed(was, _) | :removed(was), :removed(before)) => was.covers(before.clause, before.span)
    (:changed(_, now) | :added(now), :added(after)) => now.covers(after.clause, after.span)
    else => false
  }
}

// Returns a warning for every keyword that has no counterpart in the other draft. Changed sentences
// come first, since those are the easiest to overlook. Each kind is in the order of its clauses.
pub fn find(tracked: Tracking) -> List<Warning> {
  // A sentence's warning only gives way to one that shows all of its words, in both drafts.
  claim every warning in sentence_warnings(tracked) {
    any shown in result { shown.includes(warning) }
  }

  widened = sentence_warnings(tracked).map(warning => joining.widened(tracked, warning))
  Set.of(widened).keys().sorted_by(order)
}

// The same, before those about the parts of one compound are joined.
fn sentence_warnings(tracked: Tracking) -> List<Warning> {
  spec old_clauses = tracked.compared.old_draft.clauses
  spec new_clauses = tracked.compared.new_draft.clauses

  // Each keyword of the old draft is paired with a new word, or is in a sentence that's reported.
  claim every from, clause in old_clauses {
    every span in clause.prose.sentences { pairs_or_reports_old(tracked, from, span, result) }
  }

  // The same goes for each keyword of the new draft.
  claim if tracked.is_consistent() {
    every to, clause in new_clauses {
      every span in clause.prose.sentences { pairs_or_reports_new(tracked, to, span, result) }
    }
  }

  // If a sentence went to several places, a change in any one of them is reported.
  claim if tracked.is_consistent() {
    every from, clause in old_clauses {
      every span in clause.prose.sentences { reports_each_link(tracked, from, span, result) }
    }
  }

  count = tracked.compared.old_draft.clauses.size + tracked.compared.new_draft.clauses.size
  by_batch = batches.map(count, (start, end) => check_range(tracked, start, end))
  found = by_batch.flatten()
  prove every at in 0..count { is_checked(tracked, at, found) } by {
    size = batches.size_for(count)
    stays_checked(tracked, at, by_batch[at / size], found)
  }

  proof every_keyword_is_checked(tracked, found)
  found
}

spec fn pairs_or_reports_old(
  tracked: Tracking,
  from: Int,
  span: Span,
  warnings: [Warning],
) -> Bool {
  place = (from, span)
  (any warning in warnings {
    warning is :changed(before, _) | :removed(before) and (before.clause, before.span) == place
  })
    or every at in span.start..span.end {
      not tracked.compared.keywords.is_at(old_words(tracked, from), at)
        or any link in links_of(tracked, from) { link.has_old_pair(at) }
    }
}

spec fn pairs_or_reports_new(tracked: Tracking, to: Int, span: Span, warnings: [Warning]) -> Bool {
  (any warning in warnings {
    warning is :changed(_, after) | :added(after) and after.covers(to, span)
  })
    or every at in span.start..span.end {
      not tracked.compared.keywords.is_at(tracked.compared.new_words(to), at)
        or tracked.pairs_new_word(to, at)
    }
}

spec fn reports_each_link(tracked: Tracking, from: Int, span: Span, warnings: [Warning]) -> Bool {
  every link in links_of(tracked, from) {
    not span.has(link.passage.start)
      or are_kept(tracked, from, span, link)
      or any warning in warnings { is_about(warning, tracked, from, span, link) }
  }
}

// Whether a link pairs every keyword in its stretches, and leaves none unpaired beside its new one.
spec fn are_kept(tracked: Tracking, from: Int, span: Span, link: Link) -> Bool {
  opaque

  (every at in span.start..span.end {
    not tracked.compared.keywords.is_at(old_words(tracked, from), at)
      or not link.spans_old(at)
      or link.has_old_pair(at)
  })
    and every sentence in new_sentences(tracked, link.to) {
      not link.touches_new(sentence.start, sentence.end)
        or every at in sentence.start..sentence.end {
          not tracked.compared.keywords.is_at(tracked.compared.new_words(link.to), at)
            or link.has_new_pair(at)
            or not link.touches_new(at, at + 1) and tracked.paired.is_taken(link.to, at)
        }
    }
}

// Whether a warning shows an old sentence, and every new one that its link leads to.
spec fn is_about(warning: Warning, tracked: Tracking, from: Int, span: Span, link: Link) -> Bool {
  warning is :changed(before, after)
    and before.clause == from
    and before.span == span
    and after.shows(tracked, link)
}

spec fn Place.shows(self, tracked: Tracking, link: Link) -> Bool {
  opaque

  @clause == link.to and every sentence in new_sentences(tracked, link.to) {
    not link.touches_new(sentence.start, sentence.end) or @covers(link.to, sentence)
  }
}

pub spec fn Place.covers(self, clause: Int, span: Span) -> Bool {
  @clause == clause and @span.start <= span.start and span.end <= @span.end
}

// Checks some of the clauses of both drafts, where the old draft's are numbered first.
fn check_range(tracked: Tracking, start: Int, end: Int) -> List<Warning> {
  claim every at in start..end { is_checked(tracked, at, result) }

  old_count = tracked.compared.old_draft.clauses.size
  var found = List<Warning>()
  for at in start..end {
    invariant every done in start..at { is_checked(tracked, done, found) }

    spec before = found
    if at < old_count {
      first = found.size
      found.append(regrading.find(tracked, at) + framing.find(tracked, at))
      check_old(tracked, at, edit found)
      found.append(transfers.find(tracked, at, found[first..]))
    } else {
      check_new(tracked, at - old_count, edit found)
    }

    prove every done in start..at { is_checked(tracked, done, found) } by {
      stays_checked(tracked, done, before, found)
    }
  }

  found
}

fn order(warning: Warning) -> (Int, Int) {
  match warning {
    :changed(before, _) => (0, before.clause)
    :reframed(before, _) | :transferred(before, _) => (0, before.place.clause)
    :removed(before) => (1, before.clause)
    :added(after) => (2, after.clause)
  }
}

// Picks, from all of the warnings, the changes and removals in an old clause, and the additions to
// a new one.
pub fn warnings_about(warnings: [Warning], from: Int, to: Int) -> List<Warning> {
  var found = List<Warning>()
  for key in [(0, from), (1, from), (2, to)] {
    rest = warnings[warnings.partition_point(warning => order(warning) < key)..]
    found.extend(rest[..rest.partition_point(warning => order(warning) == key)])
  }

  found
}

fn check_old(tracked: Tracking, from: Int, edit found: List<Warning>) {
  claim has_all(found, old found)
  claim every span in old_sentences(tracked, from) { is_checked_old(tracked, from, span, found) }

  source = tracked.compared.old_prose(from)
  all_links = tracked.links[from]
  var first: Size = 0
  prefetch_destinations(tracked, from)
  for at, span in source.sentences {
    later = all_links[first..]
    links = later[..later.find_where(link => link.passage.start >= span.end) else later.size]
    spec before = found
    check_sentence(tracked, Place { clause: from, span }, links, edit found)
    proof sentence_is_checked(tracked, from, span, first, first + links.size, found)
    prove every done in 0..at { is_checked_old(tracked, from, source.sentences[done], found) } by {
      old_stays_checked(tracked, from, source.sentences[done], before, found)
    }

    first += links.size
  }
}

// `links` are those of the sentence.
fn check_sentence(tracked: Tracking, before: Place, links: [Link], edit found: List<Warning>) {
  claim has_all(found, old found)
  claim is_checked_by(tracked, before.clause, before.span, links, found)

  if links.is_empty() {
    source = reading.of_old(tracked.compared, before.clause)
    if has_any_keyword(source, before.span) { found.push(:removed(before)) }
    return
  }

  var changes = List<(u32, Place)>()
  for at, link in links {
    invariant every done in 0..at {
      has_no_change(tracked, before.clause, before.span, links, links[done])
        or any change in changes { change.1.shows(tracked, links[done]) }
    }

    if change_in(tracked, before, links, link) is some(after) {
      changes.push((link.passage.start, after))
    }
  }

  if changes.is_empty() { return }
  spec unsorted = changes
  changes.sort_by(((start, after)) => (start, after.clause))
  places = Set.of(changes.map(change => change.1)).keys()
  prove every change in unsorted { places.has(change.1) }
  for at, after in places {
    invariant every done in 0..at { found.has(:changed(before, places[done])) }

    found.push(:changed(before, after))
  }

  prove every change in unsorted { found.has(:changed(before, change.1)) }
}

// Starts loading what the next few old clauses will need, each a step further than the last.
fn prefetch_destinations(tracked: Tracking, from: Int) {
  clauses = tracked.compared.new_draft.clauses
  if tracked.links.get(from + 3) is some(links) {
    for at in 0..links.size { links.prefetch(at) }
  }

  if tracked.links.get(from + 2) is some(links) {
    for link in links { clauses.prefetch(link.to) }
  }

  if tracked.links.get(from + 1) is some(links) {
    for link in links { clauses[link.to].prose.sentences.prefetch(0) }
  }
}

fn check_new(tracked: Tracking, to: Int, edit found: List<Warning>) {
  claim has_all(found, old found)
  claim every span in new_sentences(tracked, to) { is_checked_new(tracked, to, span, found) }

  target = reading.of_new(tracked.compared, to)
  for span in target.wording.sentences {
    if not tracked.paired.has_any(to, span) and has_any_keyword(target, span) {
      found.push(:added(Place { clause: to, span }))
    }
  }
}

// Whether a sentence has a keyword, or gets one from a lead-in.
fn has_any_keyword(clause: Reading, sentence: Span) -> Bool {
  claim result or every at in sentence.start..sentence.end {
    not clause.keywords.is_at(clause.wording.words, at)
  }

  clause.has_keywords(sentence)
    or (not clause.lead_ins_with_keywords(sentence).is_empty()
      and not clause.is_minor_cell(sentence))
}

// Returns the sentences that `link` leads to, if their keywords differ. It's one of `links`, which
// are all those of the sentence `before`. Where sentences were cut or joined, a keyword beyond the
// link's stretch may belong to another passage, and that isn't a change.
fn change_in(tracked: Tracking, before: Place, links: [Link], link: Link) -> Place? {
  proved require links.has(link)
  claim if result is some(after) {
    after.shows(tracked, link)
  } else {
    has_no_change(tracked, before.clause, before.span, links, link)
  }

  (source, target) =
    (tracked.compared.old_prose(before.clause), tracked.compared.new_prose(link.to))
  after = Place { clause: link.to, span: target.sentences_around(link.new_stretch()) }
  if link.found.first.in_query() == before.span and link.found.first.in_target() == after.span {
    return none
  }

  for at in before.span.start..before.span.end {
    if not tracked.compared.keywords.has(source.words[at]) or link.pairs_old_word(at) { continue }
    is_elsewhere = not link.old_stretch().has(at)
      and links.any(other => other.passage != link.passage and other.pairs_old_word(at))
    if not is_elsewhere { return after }
  }

  for at in after.span.start..after.span.end {
    if not tracked.compared.keywords.has(target.words[at]) or link.pairs_new_word(at) { continue }
    is_elsewhere = not link.new_stretch().has(at) and tracked.paired.has(link.to, at)
    if not is_elsewhere { return after }
  }

  none
}
