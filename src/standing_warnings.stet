// Warns where text goes to a clause with another standing, as from the main text to an informative
// annex.
import ./batches
import ./comparison { Comparison }
import ./homes { Homes }
import ./matching { Link }
import ./prose { Prose }
import ./repeats
import ./tracking { Tracking }

pub data Shift { from: Int, to: Int }

// Returns them in the order of the table's rows.
pub fn find(tracked: Tracking, old_homes: Homes) -> List<Shift> {
  // All text that loses its standing gets a warning, and no other does.
  claim every from in 0..tracked.links.size {
    is_watched(tracked, from, old_homes.of_textless_parent(tracked, from), result)
  }

  claim every shift in result { not keeps_standing(tracked, shift.from, shift.to) }

  var found = List<Shift>()
  for from in 0..tracked.links.size {
    home = old_homes.of_textless_parent(tracked, from)
    warned = for_clause(tracked, from, home)
    found.append(warned.map(to => Shift { from, to }))
  }

  found
}

spec fn is_watched(tracked: Tracking, from: Int, home: Int?, shifts: [Shift]) -> Bool {
  0 <= from < tracked.links.size
    and (every link in tracked.links[from] {
      shifts.has(Shift { from, to: link.to }) or is_excused(tracked, from, home, link)
    })
    and if home is some(to) {
      shifts.has(Shift { from, to }) or keeps_standing(tracked, from, to)
    }
}

spec fn keeps_standing(tracked: Tracking, from: Int, to: Int) -> Bool {
  tracked.compared.standings.before.get(from) == tracked.compared.standings.after.get(to)
}

// A link needs no warning if its passage keeps its standing somewhere. Nor does it in a textless
// parent that has a `home`, if the passage went there too or is a short title.
spec fn is_excused(tracked: Tracking, from: Int, home: Int?, link: Link) -> Bool {
  0 <= from < tracked.links.size and any side in tracked.links[from] {
    side.passage == link.passage
      and (keeps_standing(tracked, from, side.to)
        or home is some(to) and (side.to == to or side.passage.end - side.passage.start < 4))
  }
}

// Returns the new clauses to warn about. `home` is given for a textless parent, whose only row
// leads there.
fn for_clause(tracked: Tracking, from: Int, home: Int?) -> List<Int> {
  claim every link in tracked.links[from] {
    result.has(link.to) or is_excused(tracked, from, home, link)
  }

  claim if home is some(to) { result.has(to) or keeps_standing(tracked, from, to) }
  claim every to in result { not keeps_standing(tracked, from, to) }

  (was, after) = (tracked.compared.standings.before[from], tracked.compared.standings.after)
  var found = List<Int>()
  if home is some(to) and after[to] != was { found.push(to) }
  if tracked.links[from].all(link => after[link.to] == was) { return found }

  trails = tracked.trails(from)
  for at, trail in trails {
    invariant every to in found { not keeps_standing(tracked, from, to) }
    invariant every done in 0..at {
      every link in trails[done] { found.has(link.to) or is_excused(tracked, from, home, link) }
    }

    prove every link in trail {
      tracked.links[from].has(link) and link.passage == trail[0].passage
    }

    if trail.any(link => after[link.to] == was) or is_settled_by(home, trail) { continue }
    found.extend(tracking.destinations(trail))
  }

  prove every link in tracked.links[from] {
    any trail in trails { trail.has(link) }
  }

  prove every link in tracked.links[from] {
    found.has(link.to) or is_excused(tracked, from, home, link)
  }

  found.sort()
  found.dedup()
  found
}

// Whether a parent's home speaks for a passage of its title. A long title can be a requirement, so
// if that went elsewhere it's still watched, though it has no row.
fn is_settled_by(home: Int?, trail: [Link]) -> Bool {
  home is some(to) and trail.any(link => link.to == to or repeats.is_short(link.passage))
}

// Returns the text in pieces. It may have to follow other warnings.
pub fn report(compared: Comparison, shifts: [Shift], follows_others: Bool) -> List<Text> {
  batches.map(shifts.size, (start, end) => {
    var text = Text()
    for at in start..end {
      if at > 0 or follows_others { text.push('\n') }
      describe(compared, shifts[at], edit text)
    }

    text
  })
}

fn describe(compared: Comparison, shift: Shift, edit text: Text) {
  Shift { from, to } = shift
  (was, now) = (compared.standings.before[from], compared.standings.after[to])
  (old_number, new_number) = (compared.old_draft.number(from), compared.new_draft.number(to))
  text.add("Standing: {was.name} -> {now.name} (old {old_number}, new {new_number})\n")
  text.add("  old: {title_of(compared.old_prose(from))}\n")
  text.add("  new: {title_of(compared.new_prose(to))}\n")
}

fn title_of(wording: Prose) -> Text { wording.excerpt(wording.title() else return "(none)") }
