import server/scenarios { run_command }
import ./clause_table
import ./main { carry, command, keyword_note, saved_lines, summary, with_tool }
import ./model/sections as plain_sections
import ./samples { clock, compare_outlines, keys, logs, power }
import ./sensor_standard {
  battery_clause, frame_clause, key_clause, pairing_clause, radio_clause, with_one_annex,
  with_second_annex,
}
import ./steps { outline_fate }

const advice = "9 Advice (informative)"

fn standing_lines(before: Str, after: Str) -> List<Text> {
  tracked = Tracking.new(compare_outlines(before, after))
  shifts = find(tracked, Homes.new(tracked))
  report(tracked.compared, shifts, false).join("").lines().map(line => "{line}")
}

// Lists the old and the new clause of each warning.
fn warned(before: Str, after: Str) -> List<Text> {
  standing_lines(before, after).filter_map(line => "{try line.strip_suffix(")")?.cut('(').1}")
}

test "a row whose clauses differ in standing gets one warning, with both titles" {
  expect standing_lines(
    "1 Keys\n{keys} {logs} | 2 Optional\n{clock}",
    "1 {clock} | {advice} | 9.1 Secrets\n{keys} {logs}",
  )
    == [
      "Standing: binding -> informative (old 1, new 9.1)",
      "  old: Keys",
      "  new: Secrets",
      "",
      "Standing: optional -> binding (old 2, new 1)",
      "  old: Optional",
      "  new: {clock.trim_suffix(".")}",
    ]
}

test "a part of a clause gets a warning, though the rest keeps its standing" {
  expect warned("1 {keys} {power}", "1 {power} | {advice} | 9.1 {keys}") == ["old 1, new 9.1"]
}

test "a tie gets no warning if one of its own sides keeps the standing" {
  expect warned("1 {keys}", "1 {keys} | {advice} | 9.1 {keys}") == []
  expect warned("1 {keys} {power}", "1 {power} | {advice} | 9.1 {keys} | 9.2 {keys}")
    == ["old 1, new 9.1", "old 1, new 9.2"]
  expect warned("1 {keys} {power}", "1 {power} | 2 {power} | {advice} | 9.1 {keys} | 9.2 {keys}")
    == ["old 1, new 9.1", "old 1, new 9.2"]
}

test "a parent that's just a title is judged by its home, and not by other copies of its title" {
  before = "1 General | 1.1 {keys} | 1.2 {logs} | 2 General | 2.1 {clock}"
  expect warned(before, "1 Rules | 1.1 {keys} | 1.2 {logs} | 2 {clock} | {advice} | 9.1 General")
    == []
  expect warned(before, "1 General | 1.1 {clock} | {advice} | 9.1 General | 9.1.1 {keys} {logs}")
    == ["old 1, new 9.1", "old 1.1, new 9.1.1", "old 1.2, new 9.1.1"]
}

test "a parent with no words gets a warning too" {
  expect standing_lines(
    "1 | 1.1 {keys} | 1.2 {logs}",
    "{advice} | 9.1 | 9.1.1 {keys} | 9.1.2 {logs}",
  )[..3] == ["Standing: binding -> informative (old 1, new 9.1)", "  old: (none)", "  new: (none)"]
}

test "a requirement that's a parent's title doesn't lose its standing unnoticed" {
  (below, part) = ("1.1 {keys} | 1.2 {logs}", clock.lower_ascii())
  expect warned(
    "1 {power.trim_suffix(".")} at any time of the day or night, and {part} | {below}",
    "1 {power.trim_suffix(".")} at any time of the day or night. | {below} | {advice} | 9.1 {clock}",
  ) == ["old 1, new 9.1"]
  expect warned("1 {power} | {below}", "1 Rules | {below} | {advice} | 9.1 {power} | 9.2 {power}")
    == ["old 1, new 9.1", "old 1, new 9.2"]
}

test "the warnings are the table's rows that differ in standing, but for ties" (seed: u32) {
  tracked = Tracking.new(samples.random_sections(seed))
  (before, after, old_homes) =
    (tracked.compared.old_draft, tracked.compared.new_draft, Homes.new(tracked))
  var expected = List<Shift>(), listed = Set<Text>()
  for line in clause_table.to_csv(tracked, old_homes).join("").lines()[1..] {
    cells = line.split(',').list()
    listed.extend(["old {cells[0]}", "new {cells[1]}"])
    (some(from), some(to)) = (before.find(cells[0]), after.find(cells[1])) else continue
    was = plain_sections.standing(before, from)
    is_excused = cells[2] == "ambiguous" and tracked.trails(from).all(trail => {
      trail.all(link => link.to != to)
        or trail.any(link => plain_sections.standing(after, link.to) == was)
    })

    if plain_sections.standing(after, to) != was and not is_excused {
      expected.push(Shift { from, to })
    }
  }

  // No clause drops out of the table when a textless parent's rows are replaced.
  for from in 0..before.clauses.size { expect listed.has("old {before.number(from)}") }
  for to in 0..after.clauses.size { expect listed.has("new {after.number(to)}") }

  // A long title can have more, which another test covers.
  expect find(tracked, old_homes).filter(shift => {
    expected.has(shift)
      or not before.is_title_only(shift.from)
      or tracked.compared.old_prose(shift.from).words.size < 4
  }) == expected
}

test "a note says when the standing differs, between the clauses that have the comment's words" {
  (before, after) = ("1 Rules | 1.1 Optional keys\n{keys}", "1 Rules | 1.1 Keys\n{keys}")
  expect outline_fate(before, after, "session")
    == :relocated("1.1", "the quote is in old 1.1; was optional, now binding")
  expect outline_fate(before, after) == :relocated("1", "")
  expect outline_fate("1 {keys}", "2 Advice (informative) | 2.1 {keys}")
    == :relocated("2.1", "was binding, now informative")
}

test "an annex that stops being normative is reported, and so is a weaker verb" with scenarios {
  before = "1 Keys\nThis standard requires a new session key every hour.\n\n"
    + "Annex A (normative) Test vectors\nThe first vector is sixteen bytes of zero.\n"
  after = before.replace("requires", "recommends").replace("normative", "informative")
  row = "C1,Annex A,,Add a second vector."
  with_tool(() => {
    expect carry(before, after, row) == summary("1 comment: 1 relocated, 0 orphaned", "3 warnings")
    expect saved_lines("relocated.csv")[1]
      == "C1,A,,Add a second vector.,Annex A,\"{keyword_note}; was binding, now informative\""
    expect saved_lines("warnings.txt")[7..] == [
      "",
      "Standing: binding -> informative (old A, new A)",
      "  old: (normative) Test vectors",
      "  new: (informative) Test vectors",
    ]
  })
}

test "a clause that moves under an optional or an informative one is reported" with scenarios {
  (first, second) = (
    "1 Mandatory features\n\n1.1 {battery_clause}\n",
    "2 Optional features\n\n2.1 {pairing_clause}\n",
  )
  (annex_a, annex_b) =
    ("Annex A\n(normative)\n\nMessages\n\n", "Annex B\n(informative)\n\nAdvice\n")
  before = "{first}1.2 {radio_clause}\n{second}3 {key_clause}\n4 {frame_clause}\n{annex_a}{annex_b}"
  after =
    "{first}{second}2.2 {radio_clause}\n{annex_a}A.1 {frame_clause}\n{annex_b}\nB.1 {key_clause}"
  with_tool(() => {
    expect carry(before, after, "C1,1.2,,\nC2,3,session key,\nC3,4,,")
      == summary("3 comments: 3 relocated, 0 orphaned", "2 warnings")
    expect saved_lines("relocated.csv")[1..] == [
      `C1,2.2,,,1.2,"was binding, now optional"`,
      `C2,B.1,session key,,3,"was binding, now informative"`,
      "C3,A.1,,,4,",
    ]
    expect saved_lines("warnings.txt") == [
      "Standing: binding -> optional (old 1.2, new 2.2)",
      "  old: Radio",
      "  new: Radio",
      "",
      "Standing: binding -> informative (old 3, new B.1)",
      "  old: Keys",
      "  new: Keys",
    ]
  })
}

test "a clause that becomes binding is reported, but not one that's only copied" with scenarios {
  timeouts = "Timeouts\nAn unanswered request is abandoned after thirty seconds.\n"
  (start, annex) =
    ("1 Sensors\n\n1.1 {radio_clause}\n1.2 {timeouts}\n", "Annex A (informative) Advice\n\n")
  before = "{start}{annex}A.1 {battery_clause}"
  after = "{start}2 {battery_clause}\n{annex}A.1 {timeouts}\nA.2 {pairing_clause}"
  with_tool(() => {
    expect carry(before, after, "C1,1.2,,\nC2,1,,\nC3,A.1,,")
      == summary("3 comments: 2 relocated, 1 orphaned", "1 warning", waiting: 1)
    expect saved_lines("choices.csv")[1..] == [`C1,1.2,"1.2, A.1",`]
    expect saved_lines("relocated.csv")[1..]
      == ["C2,1,,,1,", `C3,2,,,A.1,"was informative, now binding"`]
    expect saved_lines("warnings.txt")[0] == "Standing: informative -> binding (old A.1, new 2)"

    _ = run_command("{command}/again", input: "A.1\n", has_terminal: true)
    expect saved_lines("again/relocated.csv")[1] == `C1,A.1,,,1.2,"was binding, now informative"`
  })
}

test "a warning shows both of a title's brackets" with scenarios {
  title = each("(informative) Operating advice", "Operating advice (informative)")
  with_tool(() => {
    expect carry(with_one_annex, with_second_annex(title), "C1,3,,")
      == summary("1 comment: 1 relocated, 0 orphaned", "2 warnings")
    expect saved_lines("warnings.txt") == [
      "Added: informative (new B)",
      "  new: {title}",
      "",
      "Standing: binding -> informative (old 3, new B)",
      "  old: Power",
      "  new: {title}",
    ]
  })
}
