// Comments follow their sentences into and out of cells and brackets. warnings/regrading.tests has
// the warnings about rows, and prose.tests has how they're cut into parts.
import random
import server/scenarios
import ./comments { Fate }
import ./main { carry, quote_vanished_note, saved_lines, summary, with_tool }
import ./placement { Reason }
import ./samples { clock, keys }
import ./sensor_standard {
  backup_rule, key_rule, level_clause, level_rule, log_clause, log_rule, secret_rule,
}
import ./steps { results }

fn requirements(heading: Str, id: Str, text: Str, method: Str) -> Text {
  "{heading}\n\n| Id | Text | Test |\n|-|-|-|\n| {id} | {text} | {method} |\n\n"
}

test "comments follow the sentences of a row that's rewritten as clauses" with scenarios {
  with_tool(() => {
    expect carry(
      requirements("1 Keys", "R1", "{secret_rule} {log_rule} {level_rule}", "Inspection"),
      "1 Keys\n{secret_rule}\n\n2 {log_clause}\n3 {level_clause}",
      "C1,1,Keys shall be secret,\nC2,1,each failed attempt,\nC3,1,14 dBm,",
    ) == summary("3 comments: 3 relocated, 0 orphaned")
    expect saved_lines("relocated.csv")[1..]
      == ["C1,1,Keys shall be secret,,1,", "C2,2,each failed attempt,,1,", "C3,3,14 dBm,,1,"]
  })
}

test "a comment follows its own sentence when one moves to another row" with scenarios {
  (titles, kept, moved, other, homes) = each(
    (["1 Keys", "2 Logs"], secret_rule, log_rule, backup_rule, [1, 2]),
    (["1 Logs", "2 Keys"], log_rule, secret_rule, key_rule, [2, 1]),
  )
  drafts = [("{kept} {moved}", "{other}"), ("{kept}", "{other} {moved}")].map(((first, second)) => {
    requirements(titles[0], "R1", first, "Inspection")
      + requirements(titles[1], "R2", second, "Analysis")
  })

  with_tool(() => {
    expect carry(drafts[0], drafts[1], "C1,1,Keys shall be secret,\nC2,1,each failed attempt,")
      == summary("2 comments: 2 relocated, 0 orphaned")
    expect saved_lines("relocated.csv")[1..]
      == ["C1,{homes[0]},Keys shall be secret,,1,", "C2,{homes[1]},each failed attempt,,1,"]
  })
}

test "a sentence that's deleted from a cell is reported by itself" with scenarios {
  with_tool(() => {
    expect carry(
      requirements("1 Keys", "R1", "{key_rule} {level_rule} {log_rule}", "Inspection"),
      requirements("1 Keys", "R1", "{key_rule} {log_rule}", "Inspection"),
      "C1,1,shall not exceed 14 dBm,\nC2,1,replace its session key,",
    ) == summary("2 comments: 1 relocated, 1 orphaned", "1 warning")
    expect saved_lines("orphaned.csv")[1..]
      == ["C1,1,shall not exceed 14 dBm,,{quote_vanished_note}"]
    expect saved_lines("relocated.csv")[1..] == ["C2,1,replace its session key,,1,"]
    expect saved_lines("warnings.txt")
      == ["Removed: shall not (old 1)", "  old: {level_rule.trim_suffix(".")}"]
  })
}

test "a sentence that's deleted from brackets is reported by itself" with scenarios {
  with_tool(() => {
    expect carry(
      "1 Keys\nKeys are set in the factory ({key_rule} {log_rule})\n",
      "1 Keys\nKeys are set in the factory ({key_rule})\n",
      "C1,1,record each failed attempt,\nC2,1,replace its session key,",
    ) == summary("2 comments: 1 relocated, 1 orphaned", "1 warning")
    expect saved_lines("orphaned.csv")[1..]
      == ["C1,1,record each failed attempt,,{quote_vanished_note}"]
    expect saved_lines("relocated.csv")[1..] == ["C2,1,replace its session key,,1,"]
    expect saved_lines("warnings.txt")
      == ["Removed: should (old 1)", "  old: {log_rule.trim_suffix(".")}"]
  })
}

// Each layout is the body of a clause, and has two places for sentences, which are marked "@". One
// sentence is then moved to any place or deleted. They have no words in common but their keywords.
fn expect_words_followed(seed: Int, layouts: [Str]) {
  var rng = random.new(seed), sentences = List<Text>(), was = List<Int>()
  chosen = List.filled_by(1 + rng.below(3), _ => layouts[rng.below(layouts.size)])
  forms = ["shall", "may", "shall not", "does"]
  for place in 0..2 * chosen.size {
    for _ in 0..1 + rng.below(3) {
      n = sentences.size
      rest = List.filled_by([2, 5, 14][rng.below(3)], at => "w{n}x{at}").join(" ")
      sentences.push("Part{n} {forms[n % 4].replace("does", "does{n}")} {rest}")
      was.push(place)
    }
  }

  (edited, is_deleted) = (rng.below(sentences.size), rng.below(3) == 0)
  var now = copy was
  now[edited] = if is_deleted { -1 } else { rng.below(2 * chosen.size) }
  drafts = [was, now].map(places => List.filled_by(chosen.size, clause => {
    var text = "Title{clause}\n\n"
    for at, piece in chosen[clause].replace("%", "{clause}").split('@').list() {
      text.add(piece)
      for n, sentence in sentences {
        if at < 2 and places[n] == 2 * clause + at { text.add("{sentence}. ") }
      }
    }

    text
  }))

  quotes = List.filled_by(sentences.size, n => "w{n}x0 w{n}x1")
  (warnings, found) = results(drafts[0], drafts[1], quotes)
  for n, place in now {
    expect found[was[n] / 2 * quotes.size + n]
      == if place < 0 {
        Fate.orphaned(Reason.quote_vanished.message)
      } else {
        Fate.relocated("{place / 2 + 1}", "")
      }
  }

  removals: List<Text> = ["Removed: {forms[edited % 4]} (old {was[edited] / 2 + 1})"]
  expect warnings == removals[..Int(is_deleted and forms[edited % 4] != "does")]
}

test "a comment follows its sentence into or out of any cell, as from a paragraph" (seed: u32) {
  expect_words_followed(seed, [
    "@\n\n@",
    "| Id | Text | Test |\n|-|-|-|\n| R%a | @| Inspection |\n| R%b | @| Inspection |",
    "| @| Analysis |\n| @| By a test in the lab of part% |",
    "| R% | Secure boot | @| @|",
    "R%\n|@|@\n\nIt is all that part% has.",
  ])
}

test "a comment follows its sentence among rows that have the same status" (seed: u32) {
  expect_words_followed(seed, [
    "| R%a | @| Required |\n| R%b | @| Required |",
    "| Required | Boot% | @|\n| Required | Wipe% | @|",
    "| R% | @| Required | @| Inspection |",
  ])
}

test "a comment follows its sentence into or out of brackets, wherever they are" (seed: u32) {
  expect_words_followed(seed, [
    "@\n\n@",
    "Keys% are set in the factory (@)\n\nLogs% rotate [@].",
    "Keys% (@) and logs% (@) are all kept in store%.",
    "It has these parts%:\n- a case% (@)\n- a lid% (@)",
    "| R% | It is kept in store% (@) | @| Inspection |",
  ])
}

test "a row takes its comments to another clause, though its cells are short" {
  (row, other) =
    ("\n| SSH | Runs daily. Has a shell. | Required |", "\n| TLS | Is new. | Required |")
  moved = row.replace("daily", each("daily", "weekly"))
  expect results(["Old\n{row}{other}", clock], ["Old\n{other}", "{clock}\n{moved}"], ["a shell"])
    is ([], [:relocated("2", ""), _])
}

test "a cell that only looks like a status is followed like any sentence" {
  rule = "Encryption is required for all links."
  rows: List<Text> = ["Old\n\n| R1 | @ | Inspection |", "New\n\n| R2 | {keys} # | Analysis |"]
  drafts = [("@", "#"), ("#", "@")].map(
    ((full, empty)) => rows.map(row => row.replace(full, rule).replace(empty, ""))
  )
  expect results(drafts[0], drafts[1], ["all links"]) is ([], [:relocated("2", ""), _])
}

test "a deleted sentence isn't taken to have become an edited row's status" {
  row = "| SSH | {clock} | {each("Required", "Required for relays")} |"
  before = "Features\n\n{row}\n\nLogs are required."
  (warnings, found) =
    results([before], ["Features\n\n{row.replace("twenty", "thirty")}"], ["Logs are"])
  expect warnings == ["Removed: required (old 1)"]
  expect found == [:orphaned(Reason.quote_vanished.message)]
}

test "the editor chooses between two copies of a row, and each one's status is watched" {
  row = "Features\n\n| SSH | {clock} | Required |"
  reworded = row.replace("twenty", "thirty")
  (warnings, found) = results([row], [reworded, reworded], ["Clocks drift", "Required"])
  expect warnings == [] and found == List.filled(2, Fate.orphaned("awaiting a choice of 1, 2"))

  weakened = reworded.replace("Required", "Optional")
  expect results([row], [weakened, weakened], []).0
    == List.filled_by(2, to => "Changed: required -> optional (old 1, new {to + 1})")
}
