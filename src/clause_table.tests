import ./samples { Picks, clock, compare, keys, logs, power, repetitive_clauses, reserved }

fn rows_of(before: [Text], after: [Text]) -> List<Row> {
  tracked = Tracking.new(compare(before, after))
  rows(tracked, Homes.new(tracked))
}

fn changes(before: [Text], after: [Text]) -> List<Change> {
  rows_of(before, after).map(row => row.change)
}

test "each kind of change is recognized" {
  expect changes([keys, logs, power], [keys, power, clock]) == [:kept, :vanished, :moved, :added]
  expect changes(["{keys} {logs}"], [keys, logs]) == [:split, :split]
  expect changes([keys, logs], ["{logs} {keys}"]) == [:merged, :merged]
  expect changes([reserved, reserved], [reserved]) == [:merged, :merged]
  expect changes(["{keys} {logs}", power], [keys, "{logs} {power}"])
    == [:split, :split_and_merged, :merged]
  expect changes([reserved], [reserved, reserved]) == [:ambiguous, :ambiguous]
}

test "every clause of both drafts is in the table" (old_picks: Picks, new_picks: Picks) {
  (before, after) = (repetitive_clauses(old_picks), repetitive_clauses(new_picks))
  found = rows_of(before, after)
  expect Set.of(found.filter_map(row => row.from)).size == before.size
  expect Set.of(found.filter_map(row => row.to)).size == after.size
}

// Returns the table's rows for drafts with subclauses, with a space between each two.
fn table_of(before: Str, after: Str) -> Text {
  tracked = Tracking.new(samples.compare_outlines(before, after))
  to_csv(tracked, Homes.new(tracked)).join("").lines()[1..].join(" ")
}

test "a parent that lost all its words has a row to its home, if it has one" {
  before = "1 {each("", "Security", "Security\n{clock}")} | 1.1 {keys} | 1.2 {logs}"
  expect table_of(before, "1 Rules | 1.1 {keys} | 1.2 {logs}")
    == "1,1,kept,changed,0 1.1,1.1,kept,same,20 1.2,1.2,kept,same,20"
  expect table_of(before, "1 {keys} | 2 {logs}")
    == "1,,vanished,, 1.1,1,moved,same,20 1.2,2,moved,same,20"
}

test "a title has no row to the copies that aren't its home" {
  after = "1 General | 2 General | 2.1 {keys}"
  expect table_of("1 General | 1.1 {keys}", after)
    == "1,2,moved,same,2 1.1,2.1,moved,same,20 ,1,added,,"
}

test "a parent with text of its own keeps a row to each place that it went" {
  twin = "Bits\n{reserved}"
  expect table_of("1 {twin} | 1.1 {keys}", "1 {twin} | 2 {twin} | 2.1 {keys}")
    == "1,1,ambiguous,same,24 1,2,ambiguous,same,24 1.1,2.1,moved,same,20"
}

test "a parent and a subclause with the same home have merged" {
  expect table_of("1 Security | 1.1 {keys}", "1 {keys}")
    == "1,1,merged,changed,0 1.1,1,merged,same,20"
}
