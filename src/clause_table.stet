// The table of old and new clause numbers.
import csv
import ./tracking { Tracking }

table Change       | label: Str {
  kept             | "kept"
  moved            | "moved"
  split            | "split"
  merged           | "merged"
  split_and_merged | "split and merged"
  ambiguous        | "ambiguous"
  vanished         | "vanished"
  added            | "added"
}

// A clause that vanished has no `to`, and one that was added has no `from`.
data Row { from: Int?, to: Int?, change: Change }

// Returns a row for each pair of clauses that share words, and for each clause that shares none.
fn rows(tracked: Tracking) -> List<Row> {
  (old_draft, new_draft) = (tracked.compared.old_draft, tracked.compared.new_draft)
  var sure_sources = List.filled(new_draft.clauses.size, Set<Int>())
  for from in 0..old_draft.clauses.size {
    for trail in tracked.trails(from) {
      if trail is [link] { _ = sure_sources[link.to].add(from) }
    }
  }

  var found = List<Row>(), reached = Set<Int>()
  for from, links in tracked.links {
    destinations = tracking.destinations(links)
    reached.extend(destinations)
    if destinations.is_empty() { found.push(Row { from, to: none, change: :vanished }) }
    for to in destinations {
      sources = sure_sources[to]
      same_number = old_draft.clauses[from].number == new_draft.clauses[to].number
      change = classify(sources.has(from), destinations.size > 1, sources.size > 1, same_number)
      found.push(Row { from, to, change })
    }
  }

  for to in 0..new_draft.clauses.size {
    if not reached.has(to) { found.push(Row { from: none, to, change: :added }) }
  }

  found
}

table classify(is_sure: Bool, is_split: Bool, is_merged: Bool, same_number: Bool) -> Change {
  false | _     | _     | _     => :ambiguous
  true  | true  | true  | _     => :split_and_merged
  true  | true  | false | _     => :split
  true  | false | true  | _     => :merged
  true  | false | false | true  => :kept
  true  | false | false | false => :moved
}

pub fn to_csv(tracked: Tracking) -> Text {
  compared = tracked.compared
  var out = csv.Writer.for_programs(',')
  out.write_row(["old_clause", "new_clause", "change", "wording", "score"])
  for row in rows(tracked) {
    old_number = row.from.map(from => compared.old_draft.number(from)) else ""
    new_number = row.to.map(to => compared.new_draft.number(to)) else ""
    var wording = "", score = ""
    if row.from is some(from) and row.to is some(to) {
      is_same = compared.old_prose(from).reads_the_same(compared.new_prose(to))
      wording = if is_same { "same" } else { "changed" }
      score = "{compared.score(from, to)}"
    }

    out.write_row([old_number, new_number, row.change.label, wording, score])
  }

  out.take_text()
}
