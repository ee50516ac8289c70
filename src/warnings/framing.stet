// Finds the sentences that keep their own words, but are now read with other keywords.
// An item that moves from a "shall:" list to a "may:" list is one, and so is "Logging" when
// "Logging: required" becomes "Logging: optional". Every keyword may have a counterpart even so.
import /src/keyword_warnings { Framed, Place, Warning }
import /src/matching { links_in }
import /src/prose { Span }
import /src/repeats
import /src/tracking { Tracking }
import ./excerpts
import ./moves { Move }
import ./reading { Reading }

pub fn find(tracked: Tracking, from: Int) -> List<Warning> {
  source = reading.of_old(tracked.compared, from)
  var found = List<Warning>()
  for link in tracked.links[from] {
    if not source.wording.has_frames() and not tracked.compared.new_prose(link.to).has_frames() {
      continue
    }

    moved = Move.of(tracked, from, link) else continue
    target = reading.of_new(tracked.compared, moved.after.clause)
    if has_new_lead_in(tracked, source, target, moved)
        or has_new_value(tracked, source, target, moved)
        or has_new_status(tracked, source, target, moved) {
      warning = Warning.reframed(framed(source, moved.before), framed(target, moved.after))
      if found.last() != warning { found.push(warning) }
    }
  }

  found
}

fn framed(clause: Reading, place: Place) -> Framed {
  Framed { place, parts: excerpts.for_reframing(clause, place.span) }
}

// If the lead-ins came along, any change to them has a warning of its own.
fn has_new_lead_in(tracked: Tracking, source: Reading, target: Reading, moved: Move) -> Bool {
  (was, now) = (source.lead_ins(moved.before.span), target.lead_ins(moved.after.span))
  source.keywords_in(was) != target.keywords_in(now) and not came_along(tracked, moved, was, now)
}

// Whether each of these old sentences went to the new one in its position.
fn came_along(tracked: Tracking, moved: Move, was: [Span], now: [Span]) -> Bool {
  if was.size != now.size { return false }

  links = tracked.links[moved.before.clause]
  for at, span in was {
    if not matching.went_to(links, span, moved.after.clause, now[at]) { return false }
  }

  true
}

fn has_new_value(tracked: Tracking, source: Reading, target: Reading, moved: Move) -> Bool {
  source.value(moved.before.span) is some(was)
    and target.value(moved.after.span) is some(now)
    and source.keywords_in([was]) != target.keywords_in([now])
    and not keeps_name(tracked, moved.before, was)
}

// Whether a value was followed to a place under the same name. Any change to it then has a warning
// of its own. A short one could have been matched by chance.
fn keeps_name(tracked: Tracking, name: Place, value: Span) -> Bool {
  words = tracked.compared.old_prose(name.clause).words_in(name.span)
  not repeats.is_short(value) and links_in(tracked.links[name.clause], value).any(link => {
    target = reading.of_new(tracked.compared, link.to)
    target.lead_ins(link.new_stretch()).last() is some(new_name)
      and target.wording.words_in(new_name) == words
  })
}

// Whether a sentence has moved into or out of a compound, and so is beside other statuses. If only
// one side has any and they came or went with their compound, they have a warning of their own.
fn has_new_status(tracked: Tracking, source: Reading, target: Reading, moved: Move) -> Bool {
  sentence = moved.before.span
  was = source.keywords_in(source.statuses_beside(sentence))
  now = target.keywords_in(target.statuses_beside(moved.after.span))
  if was == now
      or source.keywords.make_up(source.wording.words_in(sentence))
      or source.wording.is_in_intact_row(sentence) {
    return false
  }

  (old_pairs, new_pairs) = moved.pairs(tracked)
  if old_pairs.any(pair => new_pairs.has(pair)) { return false }
  if was.is_empty() { return not new_pairs.is_empty() }
  not now.is_empty() or not old_pairs.is_empty()
}
