// The table of old and new clause numbers.
import csv
import ./batches
import ./comparison { Comparison }
import ./homes { Homes }
import ./tracking { Tracking }

table Change       | spelling: Str {
  kept             | "kept"
  moved            | "moved"
  split            | "split"
  merged           | "merged"
  split_and_merged | "split and merged"
  ambiguous        | "ambiguous"
  vanished         | "vanished"
  added            | "added"
}

// A clause that vanished has no `to`, and one that was added has no `from`.
data Row { from: u32?, to: u32?, change: Change }

// Two clauses that share words, or a textless parent and its home. It's sure if it's that home, or
// some passage went there and nowhere else.
data Route { from: u32, to: u32, is_sure: Bool }

fn routes(tracked: Tracking, old_homes: Homes) -> List<Route> {
  batches
    .map(tracked.links.size, (start, end) => {
      var found = List<Route>(), of_clause = List<Route>()
      for from in start..end {
        if old_homes.of_textless_parent(tracked, from) is some(home) {
          found.push(Route { from: u32(from), to: u32(home), is_sure: true })
          continue
        }

        links = tracked.links[from]
        for at, link in links {
          is_sure = links.get(at - 1)?.passage != link.passage
            and links.get(at + 1)?.passage != link.passage
          of_clause.push(Route { from: u32(from), to: link.to, is_sure })
        }

        of_clause.sort_by(route => (route.to, not route.is_sure))
        of_clause.dedup_by(route => route.to)
        found.extend(of_clause)
        of_clause.clear()
      }

      found
    })
    .flatten()
}

// Returns a row for each route, and for each clause that has none.
fn rows(tracked: Tracking, old_homes: Homes) -> List<Row> {
  (old_draft, new_draft) = (tracked.compared.old_draft, tracked.compared.new_draft)
  all_routes = routes(tracked, old_homes)
  var sure_sources = List.filled(new_draft.clauses.size, u32(0))
  var is_reached = List.filled(new_draft.clauses.size, false)
  for route in all_routes {
    sure_sources[route.to] += u32(route.is_sure)
    is_reached[route.to] = true
  }

  var found = List<Row>(), later = all_routes[..]
  for from in 0..u32(old_draft.clauses.size) {
    of_clause = later[..later.find_where(route => route.from != from) else later.size]
    later = later[of_clause.size..]
    if of_clause.is_empty() { found.push(Row { from, to: none, change: :vanished }) }
    for Route { to, is_sure, .. } in of_clause {
      same_number = old_draft.clauses[from].number == new_draft.clauses[to].number
      change = classify(is_sure, of_clause.size > 1, sure_sources[to] > 1, same_number)
      found.push(Row { from, to, change })
    }
  }

  for to in 0..u32(new_draft.clauses.size) {
    if not is_reached[to] { found.push(Row { from: none, to, change: :added }) }
  }

  found
}

table classify(is_sure: Bool, is_split: Bool, is_merged: Bool, same_number: Bool) -> Change {
  false | _     | _     | _     => :ambiguous
  true  | true  | true  | _     => :split_and_merged
  true  | true  | false | _     => :split
  true  | false | true  | _     => :merged
  true  | false | false | true  => :kept
  true  | false | false | false => :moved
}

// Returns the text in pieces.
pub fn to_csv(tracked: Tracking, old_homes: Homes) -> List<Text> {
  all_rows = rows(tracked, old_homes)
  batches.map(all_rows.size, (start, end) => {
    var out = csv.Writer.for_programs(',')
    if start == 0 {
      out.write_row(["old_clause", "new_clause", "change", "wording", "score"])
    }

    for at in start..end {
      if all_rows.get(at + 2)?.to is some(to) { tracked.compared.new_draft.clauses.prefetch(to) }
      if all_rows.get(at + 1) is some(Row { from: some(from), to: some(to), .. }) {
        tracked.compared.prefetch_pair(from, to)
      }

      write_row(tracked.compared, all_rows[at], edit out)
    }

    out.take_text()
  })
}

fn write_row(compared: Comparison, row: Row, edit out: csv.Writer) {
  out.write_cell(row.from.map(from => compared.old_draft.number(from)) else "")
  out.write_cell(row.to.map(to => compared.new_draft.number(to)) else "")
  out.write_cell(row.change.spelling)
  if row.from is some(from) and row.to is some(to) {
    is_same = compared.old_prose(from).reads_the_same(compared.new_prose(to))
    out.write_cell(if is_same { "same" } else { "changed" })
    out.write_cell("{compared.score(from, to)}")
  } else {
    out.write_cell("")
    out.write_cell("")
  }

  out.end_row()
}
