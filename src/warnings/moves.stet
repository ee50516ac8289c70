// Says which new sentence each old one became, so that framing.stet can compare what they're read
// with. A link nearly always says so, but rows often repeat a cell, and its link leads to any copy.
import /src/keyword_warnings { Place }
import /src/matching { Link }
import /src/partners { Pair }
import /src/statuses
import /src/tracking { Tracking }
import ./reading

pub data Move { before: Place, after: Place }

// Returns the move of the sentence that a link of an old clause starts in. There's none if the link
// could have been made by chance.
pub fn Move.of(tracked: Tracking, from: Int, link: Link) -> Move? {
  source = reading.of_old(tracked.compared, from)
  before = Place { clause: from, span: source.wording.sentence_with(link.old_stretch().start) }
  moved = Move { before, after: try successor(tracked, before, link) }
  if source.is_minor_cell(before.span) and not moved.changes_rows(tracked) { none } else { moved }
}

// Returns the pairs of the compound that the sentence was in, and of the one that it's in now.
pub fn Move.pairs(self, tracked: Tracking) -> (List<Pair>, List<Pair>) {
  (
    tracked.pairs_around_old(@before.clause, @before.span),
    tracked.pairs_around_new(@after.clause, @after.span),
  )
}

// Whether a cell has gone word for word from one surviving row to another. A row's name doesn't
// count, since regrading.stet looks after those.
fn Move.changes_rows(self, tracked: Tracking) -> Bool {
  compared = tracked.compared
  source = compared.old_prose(@before.clause)
  (old_pairs, new_pairs) = @pairs(tracked)
  old_pairs.first() is some(own)
    and not new_pairs.is_empty()
    and not old_pairs.any(pair => new_pairs.has(pair))
    and statuses.name_of(source, own.was(compared), compared.keywords).span != @before.span
    and source.words_in(@before.span) == compared.new_prose(@after.clause).words_in(@after.span)
}

// Returns the sentence that the link reached, unless a copy of it is the likelier one.
fn successor(tracked: Tracking, before: Place, link: Link) -> Place? {
  compared = tracked.compared
  target = compared.new_prose(link.to)
  reached = Place { clause: link.to, span: target.sentence_with(link.new_stretch().start) }
  pairs = tracked.pairs_around_old(before.clause, before.span)
  if pairs.any(pair => pair.is_reached_by(compared, link)) { return reached }
  if copy_in_own_compound(tracked, before, reached, pairs) is some(own) { return own }
  if belongs_to_another(tracked, before, reached) { new_copy(tracked, before) } else { reached }
}

// Returns a part of the compound that the old sentence's became, with the words of either sentence.
fn copy_in_own_compound(tracked: Tracking, before: Place, reached: Place, pairs: [Pair]) -> Place? {
  compared = tracked.compared
  was = compared.old_prose(before.clause).words_in(before.span)
  now = compared.new_prose(reached.clause).words_in(reached.span)
  for pair in pairs.sorted_by(pair => pair.to != reached.clause) {
    for piece in pair.now(compared).parts {
      words = compared.new_prose(pair.to).words_in(piece.span)
      if words == was or words == now { return Place { clause: pair.to, span: piece.span } }
    }
  }

  none
}

// Returns a copy of the old sentence that wasn't there before, wherever its clause went.
fn new_copy(tracked: Tracking, before: Place) -> Place? {
  was = tracked.compared.old_prose(before.clause).words_in(before.span)
  for to in tracking.destinations(tracked.links[before.clause]) {
    target = tracked.compared.new_prose(to)
    for span in target.sentences {
      after = Place { clause: to, span }
      if target.words_in(span) == was and not belongs_to_another(tracked, before, after) {
        return after
      }
    }
  }

  none
}

// Whether a new sentence is in a compound that had its own copy of the old one.
fn belongs_to_another(tracked: Tracking, before: Place, after: Place) -> Bool {
  compared = tracked.compared
  source = compared.old_prose(before.clause)
  if compared.new_prose(after.clause).is_in_intact_row(after.span) {
    return source.cut_compound_around(before.span) is not none
  }

  tracked.pairs_around_new(after.clause, after.span).any(pair => {
    (pair.from != before.clause or not pair.was(compared).span.overlaps(before.span))
      and pair.was(compared).has_part(compared.old_prose(pair.from), source.words_in(before.span))
  })
}
