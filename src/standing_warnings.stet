// Warns where text goes to a clause with another standing, as from the main text to an informative
// annex.
import ./batches
import ./comparison { Comparison }
import ./homes { Homes }
import ./matching { Link }
import ./prose { Prose }
import ./repeats
import ./tracking { Tracking }

pub data Shift { from: Int, to: Int }

// Returns them in the order of the table's rows.
pub fn find(tracked: Tracking, old_homes: Homes) -> List<Shift> {
  var found = List<Shift>()
  for from in 0..tracked.links.size {
    for to in for_clause(tracked, from, old_homes.of_heading(tracked, from)) {
      found.push(Shift { from, to })
    }
  }

  found
}

// Returns the new clauses to warn about. `home` is given for a heading, whose only row leads there.
fn for_clause(tracked: Tracking, from: Int, home: Int?) -> List<Int> {
  (was, after) = (tracked.compared.standings.before[from], tracked.compared.standings.after)
  var found = List<Int>()
  if home is some(to) and after[to] != was { found.push(to) }
  if tracked.links[from].all(link => after[link.to] == was) { return found }

  for trail in tracked.trails(from) {
    if trail.any(link => after[link.to] == was) or is_settled_by(home, trail) { continue }
    found.extend(tracking.destinations(trail))
  }

  found.sort()
  found.dedup()
  found
}

// Whether a heading's home speaks for a passage of its title. A long title can be a requirement, so
// if that went elsewhere it's still watched, though it has no row.
fn is_settled_by(home: Int?, trail: [Link]) -> Bool {
  home is some(to) and trail.any(link => link.to == to or repeats.is_short(link.passage))
}

// Returns the text in pieces. It may have to follow other warnings.
pub fn report(compared: Comparison, shifts: [Shift], follows_others: Bool) -> List<Text> {
  batches.map(shifts.size, (start, end) => {
    var text = Text()
    for at in start..end {
      if at > 0 or follows_others { text.push('\n') }
      describe(compared, shifts[at], edit text)
    }

    text
  })
}

fn describe(compared: Comparison, shift: Shift, edit text: Text) {
  Shift { from, to } = shift
  (was, now) = (compared.standings.before[from], compared.standings.after[to])
  (old_number, new_number) = (compared.old_draft.number(from), compared.new_draft.number(to))
  text.add("Standing: {was.name} -> {now.name} (old {old_number}, new {new_number})\n")
  text.add("  old: {title_of(compared.old_prose(from))}\n")
  text.add("  new: {title_of(compared.new_prose(to))}\n")
}

fn title_of(wording: Prose) -> Text { wording.excerpt(wording.title() else return "(none)") }
