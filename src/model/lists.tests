// The plain version of the rules for a comment that cites a list of clauses.
import ../comments { Fate }

// Returns a list's fate, given its items and the fate that each gets if it's cited alone.
pub fn fate(items: [Text], alone: [Fate]) -> Fate {
  if items.all(item => item == items[0]) { return alone[0] }

  var numbers = List<Text>(), notes = List<Text>(), reasons = List<Text>(), is_waiting = false
  for at, item in items {
    if items[..at].has(item) { continue }
    match alone[at] {
      :relocated(clause, note) => {
        numbers.push_unique(clause)
        if note != "" {
          notes.extend(note.split_text("; ").map(text => "old {item}: {text}"))
        }
      }
      :orphaned(reason) => {
        notes.push("old {item}: {reason}")
        reasons.push("old {item}: {reason}")
        if reason.starts_with("awaiting") { is_waiting = true }
      }
    }
  }

  if is_waiting or numbers.is_empty() { return :orphaned(reasons.join("; ")) }
  :relocated(numbers.join(", "), notes.join("; "))
}
