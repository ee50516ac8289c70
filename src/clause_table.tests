import ./samples { Picks, clock, compare, keys, logs, power, repetitive_clauses, reserved }

fn changes(before: [Text], after: [Text]) -> List<Change> {
  rows(Tracking.new(compare(before, after))).map(row => row.change)
}

test "each kind of change is recognized" {
  expect changes([keys, logs, power], [keys, power, clock]) == [:kept, :vanished, :moved, :added]
  expect changes(["{keys} {logs}"], [keys, logs]) == [:split, :split]
  expect changes([keys, logs], ["{logs} {keys}"]) == [:merged, :merged]
  expect changes([reserved, reserved], [reserved]) == [:merged, :merged]
  expect changes(["{keys} {logs}", power], [keys, "{logs} {power}"])
    == [:split, :split_and_merged, :merged]
  expect changes([reserved], [reserved, reserved]) == [:ambiguous, :ambiguous]
}

test "every clause of both drafts is in the table" (old_picks: Picks, new_picks: Picks) {
  (before, after) = (repetitive_clauses(old_picks), repetitive_clauses(new_picks))
  found = rows(Tracking.new(compare(before, after)))
  expect Set.of(found.filter_map(row => row.from)).size == before.size
  expect Set.of(found.filter_map(row => row.to)).size == after.size
}
