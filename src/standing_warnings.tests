import ./clause_table
import ./model/sections as plain_sections
import ./samples { clock, compare_outlines, keys, logs, power }

const advice = "9 Advice (informative)"

fn report_lines(before: Str, after: Str) -> List<Text> {
  tracked = Tracking.new(compare_outlines(before, after))
  shifts = find(tracked, Homes.new(tracked))
  report(tracked.compared, shifts, false).join("").lines().map(line => "{line}")
}

// Lists the old and the new clause of each warning.
fn warned(before: Str, after: Str) -> List<Text> {
  report_lines(before, after).filter_map(line => "{try line.strip_suffix(")")?.cut('(').1}")
}

test "a row whose clauses differ in standing gets one warning, with both titles" {
  expect report_lines(
    "1 Keys\n{keys} {logs} | 2 Optional\n{clock}",
    "1 {clock} | {advice} | 9.1 Secrets\n{keys} {logs}",
  )
    == [
      "Standing: binding -> informative (old 1, new 9.1)",
      "  old: Keys",
      "  new: Secrets",
      "",
      "Standing: optional -> binding (old 2, new 1)",
      "  old: Optional",
      "  new: {clock.trim_suffix(".")}",
    ]
}

test "a part of a clause gets a warning, though the rest keeps its standing" {
  expect warned("1 {keys} {power}", "1 {power} | {advice} | 9.1 {keys}") == ["old 1, new 9.1"]
}

test "a tie gets no warning if one of its own sides keeps the standing" {
  expect warned("1 {keys}", "1 {keys} | {advice} | 9.1 {keys}") == []
  expect warned("1 {keys} {power}", "1 {power} | {advice} | 9.1 {keys} | 9.2 {keys}")
    == ["old 1, new 9.1", "old 1, new 9.2"]
  expect warned("1 {keys} {power}", "1 {power} | 2 {power} | {advice} | 9.1 {keys} | 9.2 {keys}")
    == ["old 1, new 9.1", "old 1, new 9.2"]
}

test "a parent that's just a title is judged by its home, and not by other copies of its title" {
  before = "1 General | 1.1 {keys} | 1.2 {logs} | 2 General | 2.1 {clock}"
  expect warned(before, "1 Rules | 1.1 {keys} | 1.2 {logs} | 2 {clock} | {advice} | 9.1 General")
    == []
  expect warned(before, "1 General | 1.1 {clock} | {advice} | 9.1 General | 9.1.1 {keys} {logs}")
    == ["old 1, new 9.1", "old 1.1, new 9.1.1", "old 1.2, new 9.1.1"]
}

test "a parent with no words gets a warning too" {
  expect report_lines(
    "1 | 1.1 {keys} | 1.2 {logs}",
    "{advice} | 9.1 | 9.1.1 {keys} | 9.1.2 {logs}",
  )[..3] == ["Standing: binding -> informative (old 1, new 9.1)", "  old: (none)", "  new: (none)"]
}

test "a requirement that's a parent's title doesn't lose its standing unnoticed" {
  (below, part) = ("1.1 {keys} | 1.2 {logs}", clock.lower_ascii())
  expect warned(
    "1 {power.trim_suffix(".")} at any time of the day or night, and {part} | {below}",
    "1 {power.trim_suffix(".")} at any time of the day or night. | {below} | {advice} | 9.1 {clock}",
  ) == ["old 1, new 9.1"]
  expect warned("1 {power} | {below}", "1 Rules | {below} | {advice} | 9.1 {power} | 9.2 {power}")
    == ["old 1, new 9.1", "old 1, new 9.2"]
}

test "the warnings are the table's rows that differ in standing, but for ties" (seed: u32) {
  tracked = Tracking.new(samples.random_sections(seed))
  (before, after, old_homes) =
    (tracked.compared.old_draft, tracked.compared.new_draft, Homes.new(tracked))
  var expected = List<Shift>(), listed = Set<Text>()
  for line in clause_table.to_csv(tracked, old_homes).join("").lines()[1..] {
    cells = line.split(',').list()
    listed.extend(["old {cells[0]}", "new {cells[1]}"])
    (some(from), some(to)) = (before.find(cells[0]), after.find(cells[1])) else continue
    was = plain_sections.standing(before, from)
    is_excused = cells[2] == "ambiguous" and tracked.trails(from).all(trail => {
      trail.all(link => link.to != to)
        or trail.any(link => plain_sections.standing(after, link.to) == was)
    })

    if plain_sections.standing(after, to) != was and not is_excused {
      expected.push(Shift { from, to })
    }
  }

  // No clause drops out of the table when a textless parent's rows are replaced.
  for from in 0..before.clauses.size { expect listed.has("old {before.number(from)}") }
  for to in 0..after.clauses.size { expect listed.has("new {after.number(to)}") }

  // A long title can have more, which another test covers.
  expect find(tracked, old_homes).filter(shift => {
    expected.has(shift)
      or not before.is_title_only(shift.from)
      or tracked.compared.old_prose(shift.from).words.size < 4
  }) == expected
}
