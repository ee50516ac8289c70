import server/scenarios { run_command, write_file }
import ./main { carry, command, saved_lines, summary, with_tool }
import ./model/sections as plain_sections
import ./samples { clock, keys, logs, power, reserved }
import ./sensor_standard {
  battery_clause, frame_clause, key_clause, log_clause, pairing_clause, radio_clause,
}
import ./steps { outline_fate, outline_outcome }

test "a parent follows its own words to a section with at least half of its subclauses" {
  before = "1 Security | 1.1 {keys} | 1.2 {logs}"
  expect outline_outcome(before, "1 {keys} | 2 Security | 2.1.1 {logs}") == "2"
  expect outline_outcome(before, "1 {keys} | 2 Security | 2.1 {clock}") == "ask 1, 2"
  expect outline_outcome("{before} | 1.3 {power}", "1 Security | 1.1 {keys} | 2 {logs} | 3 {power}")
    == "ask 1, 1.1, 2, 3"
}

test "subclauses settle a tie between their parent's copies, unless they're evenly shared" {
  before = "1 {reserved} | 1.1 {keys} | 1.2 {logs}"
  expect outline_outcome(before, "1 {reserved} | 2 {reserved} | 2.1 {keys} | 2.2 {logs}") == "2"
  expect outline_outcome(
    before,
    "1 {reserved} | 1.1 {keys} | 2 {reserved} | 3 {reserved} | 3.1 {logs}",
  ) == "ask 1, 3"
  expect outline_outcome(before, "1 {reserved} | 1.1 {reserved} | 1.1.1 {keys}") == "ask 1, 1.1"
}

test "subclauses say which of a parent's copies remains" {
  twin = "Bits\n{reserved}"
  before = "1 {twin} | 1.1 {keys} | 2 {twin} | 2.1 {logs}"
  after = "1 {twin} | 1.1 {logs} | 2 {keys}"
  expect outline_outcome(before, after, clause: "2") == "1"
    and outline_outcome(before, after, clause: "1") == "ask 1, 2"
}

test "a parent with no words left goes to the smallest section with most of its subclauses" {
  before = "1 {each("", "Security", reserved)} | 1.1 {keys} | 1.2 {logs} | 1.3 {power}"
  expect outline_outcome(before, "1 {power} | 2 A | 2.1 B | 2.1.1 {keys} | 2.1.2 {logs}") == "2.1"
  expect outline_outcome(before, "2 A | 2.1 {power} | 2.2 {keys} | 2.2a {logs}") == "2"
  expect outline_outcome(before, "2 A | 2.1 {keys} {logs} | 2.2 {power}") == "2.1"
  expect outline_outcome(before, "1 {logs} | 2 A | 2.1 {keys}") == "ask 1, 2.1"
}

test "subclauses only overrule a title that's repeated, and has no text" {
  (below, moved) = ("1.1 {keys} | 1.2 {logs}", "5 Rules | 5.1 {keys} | 5.2 {logs}")
  expect outline_outcome("1 General | {below}", "1 General | 2 General | {moved}") == "5"
  expect outline_outcome("1 General | {below} | 2 General\n{clock}", "1 General | {moved}") == "5"
  expect outline_outcome("1 General | {below}", "1 General | 2 {clock} General. | {moved}")
    == "ask 1, 5"
  expect outline_outcome("1 General\n{clock} | {below} | 2 General", "1 General\n{clock} | {moved}")
    == "ask 1, 5"
}

test "a parent whose sentences survive as another clause's hasn't vanished" {
  other = "{clock} {reserved}"
  expect outline_outcome("1 {reserved} | 1.1 {keys} | 2 {other}", "1 {other} | 2 {keys}")
    == "ask 1, 2"
}

test "only the homes of direct subclauses are counted" {
  before = "1 Security | 1.1 {keys} | 1.2 Other | 1.2.1 {logs} | 1.2.2 {power} | 1.2.3 {clock}"
  after = "1 Security | 1.1 {keys} | 2 Other | 2.1 {logs} | 2.2 {power} | 2.3 {clock}"
  expect outline_outcome(before, after) == "1"
}

test "with no homes to count, a parent is offered its subclauses' candidates as a last resort" {
  before = "1 Security | 1.1 Keys | 1.1.1 {keys} | 1.2 {logs}"
  expect outline_outcome(before, "1 Security | 2 {keys} | 3 {keys}") == "1"
  expect outline_outcome(before, "1 {clock} | 2 {keys} | 3 {keys}") == "ask 2, 3"
  expect outline_outcome(before, "1 {clock}") == "clause_vanished"
}

test "a parent never settles a tie for its subclauses" {
  expect outline_outcome(
    "1 Security | 1.1 {keys}",
    "1 Security | 1.1 {keys} | 2 {keys}",
    clause: "1.1",
  ) == "ask 1.1, 2"
}

test "every section fares as in the plain version" (seed: u32) {
  tracked = Tracking.new(samples.random_sections(seed))
  for from, found in Homes.new(tracked).outcomes {
    expect found == plain_sections.outcome(tracked, from)
  }
}

test "a comment on a parent that's just a title doesn't move to an item with the same word" {
  before = "1 Security | 1.1 Keys\n{keys} | 2 Scope\n{clock}"
  after = "1 Scope\n{clock} It covers:\n- security | 2 Protection"
  expect outline_outcome(before, after, "") == "clause_vanished"
  expect outline_outcome(before, "{after} | 2.1 Keys\n{keys}", each("", "not in the section"))
    == "2.1"
}

test "a note on a whole section names the direct subclauses that it's without" {
  before = "1 Security | 1.1 {keys} | 1.1.1 {power} | 1.2 {logs} | 1.3 {clock} | 1.4 {reserved}"
  after = "1 Security | 1.1 {keys} | 2 {logs} | 3 {reserved} | 4 {reserved}"
  expect outline_fate(before, after)
    == :relocated("1", "doesn't include old 1.2; doesn't include old 1.3")
  expect outline_fate(before, after, "Security") == :relocated("1", "")
}

test "a note says when a section was placed by its subclauses, and if its own text is gone" {
  after = "2 Protection | 2.1 {keys} | 2.2 {logs}"
  expect outline_fate("1 {each("", "Security")} | 1.1 {keys} | 1.2 {logs}", after)
    == :relocated("2", "placed by its subclauses")
  expect outline_fate("1 Security\n{clock} | 1.1 {keys} | 1.2 {logs}", after)
    == :relocated("2", "placed by its subclauses; most of its words are gone")
}

test "the editor chooses if a section's title and its subclauses went apart" with scenarios {
  before = "1 Security\n\n1.1 {key_clause}\n1.2 {pairing_clause}\n"
    + "2 Miscellaneous\n\n2.1 {radio_clause}\n2.2 {log_clause}"
  after = "1 Security\n\n1.1 {log_clause}\n2 Credentials\n\n2.1 {key_clause}\n"
    + "2.2 {pairing_clause}\n3 {radio_clause}"
  with_tool(() => {
    write_file("answers.csv", "id,choice\nC2,2\nC4,3\n")
    expect carry(before, after, "C1,1,,\nC2,1,,\nC3,2,,\nC4,2,,", "--choices answers.csv")
      == summary("4 comments: 2 relocated, 2 orphaned", waiting: 2)
    expect saved_lines("choices.csv")[1..]
      == [`C1,1,"1, 2",`, `C2,1,"1, 2",2`, `C3,2,"1.1, 3",`, `C4,2,"1.1, 3",3`]
    expect saved_lines("relocated.csv")[1..] == [
      "C2,2,,,1,some of its words went to 1",
      "C4,3,,,2,most of its words are gone; doesn't include old 2.2",
    ]
  })
}

test "a question can be about clauses that have no words of their own" with scenarios {
  before =
    "1\n\n1.1 {key_clause}\n1.2 {log_clause}\n2 Power\n\n2.1 {radio_clause}\n2.2 {pairing_clause}"
  after = "1 {key_clause}\n2 {log_clause}\n3 Power\n\n4\n\n4.1 {radio_clause}\n4.2 {pairing_clause}"
  with_tool(() => {
    expect carry(before, after, "C1,1,,\nC2,2,,").exit_code == 1
    asked = run_command("{command}/again", input: "2\n4\n", has_terminal: true)
    expect asked.exit_code == 0
    expect asked.stdout.contains("  was on 1\n") and asked.stdout.contains("  fits 4\n")
  })
}

test "sections whose titles were reworded are placed by their subclauses" with scenarios {
  before = "1 Security\n\n1.1 Secrets\n\n1.1.1 {key_clause}\n1.1.2 {pairing_clause}\n"
    + "1.2 {log_clause}\n2 {radio_clause}"
  after = "1 {radio_clause}\n2 Protection\n\n2.1 {log_clause}\n2.2 Credentials\n\n"
    + "2.2.1 {key_clause}\n2.2.2 {pairing_clause}"
  with_tool(() => {
    expect carry(before, after, "C1,1,,\nC2,1.1,,")
      == summary("2 comments: 2 relocated, 0 orphaned")
    expect saved_lines("relocated.csv")[1..]
      == ["C1,2,,,1,placed by its subclauses", "C2,2.2,,,1.1,placed by its subclauses"]
    expect saved_lines("clauses.csv")[1..3] == ["1,2,moved,changed,0", "1.1,2.2,moved,changed,0"]
    expect saved_lines("clauses.csv")[1..].all(row => row.contains(",moved,"))
  })
}

test "each clause called General is told apart by its subclauses" with scenarios {
  sensors = "@ Sensors\n\n@.1 General\n\n@.1.1 {key_clause}\n@.1.2 {radio_clause}\n"
  gateways = "@ Gateways\n\n@.1 General\n\n@.1.1 {log_clause}\n@.1.2 {frame_clause}\n"
  meters = "3 Meters\n\n3.1 General\n\n3.1.1 {pairing_clause}\n3.1.2 {battery_clause}"
  before = sensors.replace("@", "1") + gateways.replace("@", "2") + meters
  after =
    gateways.replace("@", "1") + sensors.replace("@", "2") + meters.replace("General", "Overview")
  with_tool(() => {
    expect carry(before, after, "C1,1.1,,\nC2,2.1,,\nC3,3.1,,")
      == summary("3 comments: 3 relocated, 0 orphaned")
    expect saved_lines("relocated.csv")[1..]
      == ["C1,2.1,,,1.1,", "C2,1.1,,,2.1,", "C3,3.1,,,3.1,placed by its subclauses"]
    expect saved_lines("clauses.csv")[1..]
      .all(row => row.contains(",moved,") or row.contains(",kept,"))
  })
}
