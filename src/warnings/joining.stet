// Joins the warnings about the parts of one compound into a single warning that shows it whole.
import /src/keyword_warnings { Place, Warning }
import /src/partners { Pair }
import /src/statuses
import /src/tracking { Tracking }
import ./regrading

// Returns the warning about a whole compound that this one gives way to, or else this one. All of
// those that give way to it become equal, and so it's only shown once.
pub fn widened(tracked: Tracking, warning: Warning) -> Warning {
  claim result.includes(warning)

  compared = tracked.compared
  (place, is_new) = match warning {
    :changed(before, _) | :removed(before) => (before, false)
    :added(after) => (after, true)
    :reframed(_, _) | :transferred(_, _) => return warning
  }

  wording = if is_new { compared.new_prose(place.clause) } else { compared.old_prose(place.clause) }
  compound = wording.cut_compound_around(place.span) else return warning
  pairs = if is_new {
    tracked.pairs_around_new(place.clause, place.span)
  } else {
    tracked.pairs_around_old(place.clause, place.span)
  }

  // A compound that's in both drafts only takes over the warnings about its statuses.
  if not pairs.is_empty() {
    is_status = statuses.all(wording, compound, compared.keywords).has(place.span)
    return if is_status { regrading_of(tracked, pairs, warning) } else { warning }
  }

  whole = Place { clause: place.clause, span: compound.span }
  match warning {
    :removed(_) if not tracked.has_surviving_text(place.clause, compound) => :removed(whole)
    :added(_) if not tracked.has_old_text(place.clause, compound) => :added(whole)
    else => warning
  }
}

// Returns the change to one of these pairs that shows a warning's status, or else that warning.
fn regrading_of(tracked: Tracking, pairs: [Pair], warning: Warning) -> Warning {
  claim result.includes(warning)

  for pair in pairs {
    change = regrading.change_of(tracked.compared, pair)
    if is_within(warning, change) and regrading.is_regraded(tracked.compared, pair) {
      return change
    }
  }

  warning
}

fn is_within(warning: Warning, change: Warning) -> Bool {
  :changed(was, now) = change else return false
  match warning {
    :changed(before, after) => was.holds(before) and now.holds(after)
    :removed(before) => was.holds(before)
    :added(after) => now.holds(after)
    :reframed(_, _) | :transferred(_, _) => false
  }
}
