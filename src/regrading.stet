// Warns about compounds that were cut into their parts. Each keyword may have a counterpart even
// though a row's strength has changed, as when two rows trade their statuses.
part of keyword_warnings

// Returns the changes to an old clause's compounds, each of which shows one whole.
fn Watcher.regradings(self, tracked: Tracking, from: Int) -> List<Warning> {
  var found = List<Warning>()
  for before in 0..tracked.compared.old_prose(from).compounds.size {
    for pair in tracked.partners.of_old(from, before) {
      if @is_regraded(tracked, pair) or has_traded_restatement(tracked, pair) {
        found.push(change_of(tracked.compared, pair))
      }
    }

    found.append(@renamings(tracked, from, before))
  }

  found
}

fn change_of(compared: Comparison, pair: Pair) -> Warning {
  :changed(
    Place { clause: pair.from, span: pair.was(compared).span },
    Place { clause: pair.to, span: pair.now(compared).span },
  )
}

// Whether a compound's statuses have other keywords now.
fn Watcher.is_regraded(self, tracked: Tracking, pair: Pair) -> Bool {
  compared = tracked.compared
  (source, target) = (compared.old_prose(pair.from), compared.new_prose(pair.to))
  was = statuses.all(source, pair.was(compared), @keywords)
  now = statuses.all(target, pair.now(compared), @keywords)
  if was.size == now.size {
    return was.map(span => @read(source).keywords_in([span]))
      != now.map(span => @read(target).keywords_in([span]))
  }

  was.any(span => @is_missing(source, span, target, pair.now(compared)))
    or now.any(span => @is_missing(target, span, source, pair.was(compared)))
}

// Whether another compound lacks a status. One such as "Logging is optional in test mode" doesn't
// count, since it's free to move like any sentence.
fn Watcher.is_missing(
  self,
  wording: Prose,
  status: Span,
  other_wording: Prose,
  other: Compound,
) -> Bool {
  words = wording.words_in(status)
  (@keywords.has(words[0]) or repeats.is_short(status)) and not other.has_part(other_wording, words)
}

// Whether a sentence has other keywords in its own compound, but was followed to some other copy.
fn has_traded_restatement(tracked: Tracking, pair: Pair) -> Bool {
  compared = tracked.compared
  (source, target) = (compared.old_prose(pair.from), compared.new_prose(pair.to))
  (was, now) = (pair.was(compared), pair.now(compared))
  was.parts.any(piece => {
    words = source.words_in(piece.span)
    not now.has_part(target, words) and now.parts.any(other => {
      restatements.restates(compared.keywords, words, target.words_in(other.span))
        and not was.has_part(source, target.words_in(other.span))
        and not matching.went_to(tracked.links[pair.from], piece.span, pair.to, other.span)
    })
  })
}

// Warns where a short name has left its sentences, for others with another strength. One with a
// digit may just be a row's number, so for that only the statuses count.
fn Watcher.renamings(self, tracked: Tracking, from: Int, before: Int) -> List<Warning> {
  (compared, source) = (tracked.compared, tracked.compared.old_prose(from))
  was = source.compounds[before]
  name = statuses.name_of(source, was, @keywords)
  own = partners.telling_links(tracked.links[from], was)
  words = source.words_in(name.span)
  if not name.is_short_cell()
      or own.is_empty()
      or own.any(link => holder_of(compared, link, words) is not none) {
    return []
  }

  links_in(tracked.links[from], name.span).filter_map(link => {
    pair = Pair { from, before, to: link.to, after: try holder_of(compared, link, words) }
    (target, now) = (compared.new_prose(link.to), pair.now(compared))
    has_old_text = now.parts.any(
      piece => not piece.is_short_cell() and tracked.paired.has_any(link.to, piece.span)
    )
    is_changed = has_old_text
      and (@is_regraded(tracked, pair)
        or (@read(source).strength([was.span]) != @read(target).strength([now.span])
          and not source.excerpt(name.span).bytes.any(byte => byte.is_digit())))
    if is_changed { change_of(compared, pair) } else { none }
  })
}

// Returns the compound that a link leads to, if these words are one of its parts.
fn holder_of(compared: Comparison, link: Link, words: [Word]) -> Int? {
  target = compared.new_prose(link.to)
  at = try target.compound_at(link.new_stretch().start)
  if target.compounds[at].has_part(target, words) { at } else { none }
}

// Returns one warning for a whole compound, if this one is about a status that has changed, or a
// part of a compound that's all gone or all new.
fn Watcher.widened(self, tracked: Tracking, warning: Warning) -> Warning {
  claim result.includes(warning)

  compared = tracked.compared
  match warning {
    :changed(before, _) | :removed(before) => {
      source = compared.old_prose(before.clause)
      compound = source.compound_around(before.span) else return warning
      pairs = tracked.pairs_around_old(before.clause, before.span)
      if statuses.all(source, compound, @keywords).has(before.span) and not pairs.is_empty() {
        return @regrading_of(tracked, pairs, warning)
      }

      is_gone = warning is :removed(_)
        and pairs.is_empty()
        and partners.telling_links(tracked.links[before.clause], compound).is_empty()
      if is_gone { :removed(Place { ..before, span: compound.span }) } else { warning }
    }
    :added(after) => {
      target = compared.new_prose(after.clause)
      compound = target.compound_around(after.span) else return warning
      pairs = tracked.pairs_around_new(after.clause, after.span)
      if statuses.all(target, compound, @keywords).has(after.span) and not pairs.is_empty() {
        return @regrading_of(tracked, pairs, warning)
      }

      is_new = pairs.is_empty()
        and compound.parts.all(
          piece => piece.is_short_cell() or not tracked.paired.has_any(after.clause, piece.span)
        )
      if is_new { :added(Place { ..after, span: compound.span }) } else { warning }
    }
    :reframed(_, _) | :transferred(_, _) => warning
  }
}

// Returns the change to one of these pairs that shows a warning's status, or else that warning.
fn Watcher.regrading_of(self, tracked: Tracking, pairs: [Pair], warning: Warning) -> Warning {
  claim result.includes(warning)

  for pair in pairs {
    was = Place { clause: pair.from, span: pair.was(tracked.compared).span }
    now = Place { clause: pair.to, span: pair.now(tracked.compared).span }
    is_within = match warning {
      :changed(before, after) => was.holds(before) and now.holds(after)
      :removed(before) => was.holds(before)
      :added(after) => now.holds(after)
      :reframed(_, _) | :transferred(_, _) => false
    }

    if is_within and @is_regraded(tracked, pair) { return :changed(was, now) }
  }

  warning
}

// Whether this warning shows all of the words that another does.
spec fn Warning.includes(self, other: Warning) -> Bool {
  self == other or match (self, other) {
    (:changed(was, now), :changed(before, after)) =>
      was.covers(before.clause, before.span) and now.covers(after.clause, after.span)
    (:changed(was, _) | :removed(was), :removed(before)) => was.covers(before.clause, before.span)
    (:changed(_, now) | :added(now), :added(after)) => now.covers(after.clause, after.span)
    else => false
  }
}

fn Place.holds(self, other: Place) -> Bool {
  @clause == other.clause and @span.start <= other.span.start and other.span.end <= @span.end
}
