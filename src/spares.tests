// What becomes of a clause that was edited to agree with another.
import random
import server/scenarios
import ./comments { Fate }
import ./main { carry, saved_lines, summary, with_tool }
import ./placement { Reason }
import ./samples { clock, compare, keys, logs, power, reserved }
import ./sensor_standard { key_rule, level_clause, log_clause }
import ./steps { results }
import ./tracking { Tracking, clauses_reached, expect_plain_links }

// Clause 1.1 has this rule, or is left out. Clause 2.1 has the same title, and the rule with "may".
fn two_generals(rule: Str?) -> Text {
  first = if rule is some(text) { "1.1 General\n{text}\n\n1.2" } else { "1.1" }
  "1 Sensors\n\n{first} {level_clause}\n"
    + "2 Gateways\n\n2.1 General\n{key_rule.replace("shall", "may")}\n\n2.2 {log_clause}"
}

test "the editor chooses for a clause that's edited to agree with another" with scenarios {
  changes: List<Text> = [
    "Changed: shall -> may (old 1.1, new 1.1)",
    "Changed: shall -> may (old 1.1, new 2.1)",
  ]
  agreed = key_rule.replace("shall", "may")
  (rule, expected) = each(("{key_rule}", changes), (agreed.replace("hour", "day"), List<Text>()))
  rows = "C1,1.1,,\nC2,1.1,replace its session key,\nC3,1.2,,"
  with_tool(() => {
    expect carry(two_generals(rule), two_generals(agreed), rows)
      == summary("3 comments: 1 relocated, 2 orphaned", "{expected.size} warnings", 2)
    expect saved_lines("choices.csv")[1..] == [`C1,1.1,"1.1, 2.1",`, `C2,1.1,"1.1, 2.1",`]
    expect saved_lines("relocated.csv")[1..] == ["C3,1.2,,,1.2,"]
    expect saved_lines("warnings.txt").chunks(4).map(lines => lines[0]) == expected
  })
}

test "a clause that's deleted still vanishes, though another nearly agrees with it" with scenarios {
  rows = "C1,1.1,,\nC2,1.1,replace its session key,\nC3,2.1,,"
  with_tool(() => {
    expect carry(two_generals(key_rule), two_generals(none), rows)
      == summary("3 comments: 1 relocated, 2 orphaned", "1 warning")
    expect saved_lines("relocated.csv")[1..] == ["C3,2.1,,,2.1,"]
    expect saved_lines("warnings.txt")[0] == "Removed: shall (old 1.1)"
  })
}

test "clauses that come to agree with another are asked about, and deleted ones vanish" (
  seed: u32,
) {
  var rng = random.new(seed)
  agreed = "General\n" + [keys, "{keys} {reserved}", "{clock} {keys}"][rng.below(3)]
  edits = [("shall replace", "may replace"), ("hour", "day"), ("session", "group"), ("Each", "No")]
  variants = List.filled_by(1 + rng.below(3), _ => {
    (word, other) = edits[rng.below(edits.size)]
    agreed.replace(word, other)
  })

  // The copies may all have been reworded, or each have gained a sentence of its own.
  (originals, are_deleted, change) = (1 + rng.below(2), rng.below(3) == 0, rng.below(3))
  copies = List.filled_by(originals + if are_deleted { 0 } else { variants.size }, at => {
    [agreed, agreed.replace("once", "twice"), "{agreed} Some a{at} b{at} c{at}."][change]
  })

  (warnings, found) = results(variants + List.filled(originals, agreed) + [logs], copies + [logs], [
    "", "replace its",
  ])
  offered = List.filled_by(copies.size, to => "{to + 1}").join(", ")
  for from, variant in variants {
    of_clause = warnings.filter(warning => warning.contains("(old {from + 1}"))
    if are_deleted {
      expect found[2 * from + 1] == :orphaned(Reason.quote_vanished.message)
      expect of_clause.any(warning => warning.starts_with("Removed"))
      continue
    }

    expect found[2 * from..2 * from + 2]
      == List.filled(2, Fate.orphaned("awaiting a choice of {offered}"))
    changes_keyword = variant.contains("may") or variant.contains("No")
    expect of_clause.size == if changes_keyword { copies.size } else { 0 }
    expect of_clause.all(warning => warning.starts_with("Changed"))
  }
}

test "a spare copy is only open to a clause that has a close match there" {
  weaker = keys.replace("shall", "may")
  expect clauses_reached([keys, weaker], [weaker, weaker]) == [[1, 2], [1, 2]]

  loose = "Each station shall replace worn cables without delay."
  compared = compare(
    ["{logs} {loose}", "{clock} {keys}"],
    ["{logs} {clock} {keys}", "{clock} {keys} {power}"],
  )
  expect Tracking.new(compared).trails(0).size == 1
  expect_plain_links(compared)
}
