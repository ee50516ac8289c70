// Warns where words that set a requirement's strength, such as "shall" and "may", have changed.
//
// The files in warnings/ do this in three steps:
// 1. Finding. counterparts.stet finds keywords that were replaced, removed or added. A requirement
//    can also change while all of its keywords survive, and regrading.stet, framing.stet and
//    transfers.stet each look for one way in which it can.
// 2. Joining. joining.stet makes one warning of those about the same row.
// 3. Writing. excerpts.stet picks the words to show, and report.stet writes them.
part warnings/counterparts, proofs/keyword_warnings

import ./align { Word }
import ./batches
import ./matching { Link }
import ./prose { Span }
import ./tracking { Tracking }
import ./warnings/framing
import ./warnings/joining
import ./warnings/reading { Reading }
import ./warnings/regrading
import ./warnings/transfers

// One or more whole sentences of a clause.
pub data Place { clause: Int, span: Span }

pub fn Place.holds(self, other: Place) -> Bool {
  @clause == other.clause and @span.start <= other.span.start and other.span.end <= @span.end
}

// A sentence, and the `parts` that it's read with, which are in order and include itself.
pub data Framed { place: Place, parts: List<Span> }

pub type Warning =
  | changed(before: Place, after: Place)        // These words have other keywords now.
  | reframed(before: Framed, after: Framed)     // A sentence is read with other keywords now.
  | transferred(before: Framed, after: Framed)  // A word left the one sentence for the other.
  | removed(Place)
  | added(Place)

// Whether this warning shows all of the words that another does.
pub spec fn Warning.includes(self, other: Warning) -> Bool {
  self == other or match (self, other) {
    (:changed(was, now), :changed(before, after)) =>
      was.covers(before.clause, before.span) and now.covers(after.clause, after.span)
    (:changed(was, _) | :removed(was), :removed(before)) => was.covers(before.clause, before.span)
    (:changed(_, now) | :added(now), :added(after)) => now.covers(after.clause, after.span)
    else => false
  }
}

// Returns all of the warnings, each once, in the order of their groups and then of their clauses.
pub fn find(tracked: Tracking) -> List<Warning> {
  // A sentence's warning only gives way to one that shows all of its words, in both drafts.
  claim every warning in sentence_warnings(tracked) {
    any shown in result { shown.includes(warning) }
  }

  widened = sentence_warnings(tracked).map(warning => joining.widened(tracked, warning))
  Set.of(widened).keys().sorted_by(sort_key)
}

// Picks, from what `find` returns, the changes and removals in an old clause, and the additions to
// a new one.
pub fn about(warnings: [Warning], from: Int, to: Int) -> List<Warning> {
  var found = List<Warning>()
  for key in [Group.changes.key(from), Group.removals.key(from), Group.additions.key(to)] {
    rest = warnings[warnings.partition_point(warning => sort_key(warning) < key)..]
    found.extend(rest[..rest.partition_point(warning => sort_key(warning) == key)])
  }

  found
}

// Changes come first, since those are the easiest to overlook.
type Group = changes | removals | additions

fn Group.key(self, clause: Int) -> (Int, Int) { (Int(self), clause) }

fn sort_key(warning: Warning) -> (Int, Int) {
  match warning {
    :changed(before, _) => Group.changes.key(before.clause)
    :reframed(before, _) | :transferred(before, _) => Group.changes.key(before.place.clause)
    :removed(before) => Group.removals.key(before.clause)
    :added(after) => Group.additions.key(after.clause)
  }
}

// Returns all that the searches find, before any warnings are joined.
fn sentence_warnings(tracked: Tracking) -> List<Warning> {
  spec old_clauses = tracked.compared.old_draft.clauses
  spec new_clauses = tracked.compared.new_draft.clauses

  // Each keyword of the old draft is paired with a new word, or is in a sentence that's reported.
  claim every from, clause in old_clauses {
    every span in clause.prose.sentences { pairs_or_reports_old(tracked, from, span, result) }
  }

  // The same goes for each keyword of the new draft.
  claim if tracked.is_consistent() {
    every to, clause in new_clauses {
      every span in clause.prose.sentences { pairs_or_reports_new(tracked, to, span, result) }
    }
  }

  // If a sentence went to several places, a change in any one of them is reported.
  claim if tracked.is_consistent() {
    every from, clause in old_clauses {
      every span in clause.prose.sentences { reports_each_link(tracked, from, span, result) }
    }
  }

  count = tracked.compared.old_draft.clauses.size + tracked.compared.new_draft.clauses.size
  by_batch = batches.map(count, (start, end) => check_range(tracked, start, end))
  found = by_batch.flatten()
  prove every at in 0..count { is_checked(tracked, at, found) } by {
    size = batches.size_for(count)
    stays_checked(tracked, at, by_batch[at / size], found)
  }

  proof every_keyword_is_checked(tracked, found)
  found
}

// Checks some of the clauses of both drafts, where the old draft's are numbered first.
fn check_range(tracked: Tracking, start: Int, end: Int) -> List<Warning> {
  claim every at in start..end { is_checked(tracked, at, result) }

  old_count = tracked.compared.old_draft.clauses.size
  var found = List<Warning>()
  for at in start..end {
    invariant every done in start..at { is_checked(tracked, done, found) }

    spec before = found
    if at < old_count {
      first = found.size
      found.append(regrading.find(tracked, at) + framing.find(tracked, at))
      check_old(tracked, at, edit found)
      found.append(transfers.find(tracked, at, found[first..]))
    } else {
      check_new(tracked, at - old_count, edit found)
    }

    prove every done in start..at { is_checked(tracked, done, found) } by {
      stays_checked(tracked, done, before, found)
    }
  }

  found
}

spec fn pairs_or_reports_old(
  tracked: Tracking,
  from: Int,
  span: Span,
  warnings: [Warning],
) -> Bool {
  place = (from, span)
  (any warning in warnings {
    warning is :changed(before, _) | :removed(before) and (before.clause, before.span) == place
  })
    or every at in span.start..span.end {
      not tracked.compared.keywords.is_at(old_words(tracked, from), at)
        or any link in links_of(tracked, from) { link.has_old_pair(at) }
    }
}

spec fn pairs_or_reports_new(tracked: Tracking, to: Int, span: Span, warnings: [Warning]) -> Bool {
  (any warning in warnings {
    warning is :changed(_, after) | :added(after) and after.covers(to, span)
  })
    or every at in span.start..span.end {
      not tracked.compared.keywords.is_at(tracked.compared.new_words(to), at)
        or tracked.pairs_new_word(to, at)
    }
}

spec fn reports_each_link(tracked: Tracking, from: Int, span: Span, warnings: [Warning]) -> Bool {
  every link in links_of(tracked, from) {
    not span.has(link.passage.start)
      or are_kept(tracked, from, span, link)
      or any warning in warnings { is_about(warning, tracked, from, span, link) }
  }
}

// Whether a link pairs every keyword in its stretches, and leaves none unpaired beside its new one.
spec fn are_kept(tracked: Tracking, from: Int, span: Span, link: Link) -> Bool {
  opaque

  (every at in span.start..span.end {
    not tracked.compared.keywords.is_at(old_words(tracked, from), at)
      or not link.spans_old(at)
      or link.has_old_pair(at)
  })
    and every sentence in new_sentences(tracked, link.to) {
      not link.touches_new(sentence.start, sentence.end)
        or every at in sentence.start..sentence.end {
          not tracked.compared.keywords.is_at(tracked.compared.new_words(link.to), at)
            or link.has_new_pair(at)
            or not link.touches_new(at, at + 1) and tracked.paired.includes(link.to, at)
        }
    }
}

// Whether a warning shows an old sentence, and every new one that its link leads to.
spec fn is_about(warning: Warning, tracked: Tracking, from: Int, span: Span, link: Link) -> Bool {
  warning is :changed(before, after)
    and before.clause == from
    and before.span == span
    and after.shows(tracked, link)
}

spec fn Place.shows(self, tracked: Tracking, link: Link) -> Bool {
  opaque

  @clause == link.to and every sentence in new_sentences(tracked, link.to) {
    not link.touches_new(sentence.start, sentence.end) or @covers(link.to, sentence)
  }
}

pub spec fn Place.covers(self, clause: Int, span: Span) -> Bool {
  @clause == clause and @span.start <= span.start and span.end <= @span.end
}
