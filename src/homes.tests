import ./model/sections as plain_sections
import ./samples { clock, keys, logs, power, reserved }
import ./steps { outline_outcome }

test "a parent follows its own words to a section with at least half of its subclauses" {
  before = "1 Security | 1.1 {keys} | 1.2 {logs}"
  expect outline_outcome(before, "1 {keys} | 2 Security | 2.1.1 {logs}") == "2"
  expect outline_outcome(before, "1 {keys} | 2 Security | 2.1 {clock}") == "ask 1, 2"
  expect outline_outcome("{before} | 1.3 {power}", "1 Security | 1.1 {keys} | 2 {logs} | 3 {power}")
    == "ask 1, 1.1, 2, 3"
}

test "subclauses settle a tie between their parent's copies, unless they're evenly shared" {
  before = "1 {reserved} | 1.1 {keys} | 1.2 {logs}"
  expect outline_outcome(before, "1 {reserved} | 2 {reserved} | 2.1 {keys} | 2.2 {logs}") == "2"
  expect outline_outcome(
    before,
    "1 {reserved} | 1.1 {keys} | 2 {reserved} | 3 {reserved} | 3.1 {logs}",
  ) == "ask 1, 3"
  expect outline_outcome(before, "1 {reserved} | 1.1 {reserved} | 1.1.1 {keys}") == "ask 1, 1.1"
}

test "subclauses say which of a parent's copies remains" {
  twin = "Bits\n{reserved}"
  before = "1 {twin} | 1.1 {keys} | 2 {twin} | 2.1 {logs}"
  after = "1 {twin} | 1.1 {logs} | 2 {keys}"
  expect outline_outcome(before, after, clause: "2") == "1"
    and outline_outcome(before, after, clause: "1") == "ask 1, 2"
}

test "a parent with no words left goes to the smallest section with most of its subclauses" {
  before = "1 {each("", "Security", reserved)} | 1.1 {keys} | 1.2 {logs} | 1.3 {power}"
  expect outline_outcome(before, "1 {power} | 2 A | 2.1 B | 2.1.1 {keys} | 2.1.2 {logs}") == "2.1"
  expect outline_outcome(before, "2 A | 2.1 {power} | 2.2 {keys} | 2.2a {logs}") == "2"
  expect outline_outcome(before, "2 A | 2.1 {keys} {logs} | 2.2 {power}") == "2.1"
  expect outline_outcome(before, "1 {logs} | 2 A | 2.1 {keys}") == "ask 1, 2.1"
}

test "subclauses only overrule a title that's repeated, and has no text" {
  (below, moved) = ("1.1 {keys} | 1.2 {logs}", "5 Rules | 5.1 {keys} | 5.2 {logs}")
  expect outline_outcome("1 General | {below}", "1 General | 2 General | {moved}") == "5"
  expect outline_outcome("1 General | {below} | 2 General\n{clock}", "1 General | {moved}") == "5"
  expect outline_outcome("1 General | {below}", "1 General | 2 {clock} General. | {moved}")
    == "ask 1, 5"
  expect outline_outcome("1 General\n{clock} | {below} | 2 General", "1 General\n{clock} | {moved}")
    == "ask 1, 5"
}

test "a parent whose sentences survive as another clause's hasn't vanished" {
  other = "{clock} {reserved}"
  expect outline_outcome("1 {reserved} | 1.1 {keys} | 2 {other}", "1 {other} | 2 {keys}")
    == "ask 1, 2"
}

test "only the homes of direct subclauses are counted" {
  before = "1 Security | 1.1 {keys} | 1.2 Other | 1.2.1 {logs} | 1.2.2 {power} | 1.2.3 {clock}"
  after = "1 Security | 1.1 {keys} | 2 Other | 2.1 {logs} | 2.2 {power} | 2.3 {clock}"
  expect outline_outcome(before, after) == "1"
}

test "with no homes to count, a parent is offered its subclauses' candidates as a last resort" {
  before = "1 Security | 1.1 Keys | 1.1.1 {keys} | 1.2 {logs}"
  expect outline_outcome(before, "1 Security | 2 {keys} | 3 {keys}") == "1"
  expect outline_outcome(before, "1 {clock} | 2 {keys} | 3 {keys}") == "ask 2, 3"
  expect outline_outcome(before, "1 {clock}") == "clause_vanished"
}

test "a parent never settles a tie for its subclauses" {
  expect outline_outcome(
    "1 Security | 1.1 {keys}",
    "1 Security | 1.1 {keys} | 2 {keys}",
    clause: "1.1",
  ) == "ask 1.1, 2"
}

test "every section fares as in the plain version" (seed: u32) {
  tracked = Tracking.new(samples.random_sections(seed))
  for from, found in Homes.new(tracked).outcomes {
    expect found == plain_sections.outcome(tracked, from)
  }
}
