import random
import ./samples { clock, keys, logs, power }
import ./steps { fate_of, results }

test "a note mentions only changes to the comment's own words" {
  (before, after) = ("{keys} {logs}", "{keys.replace("shall", "may")} {logs}")
  warned = "a word like shall or may changed: see warnings.txt"
  expect fate_of(before, [after], "audit log") == :relocated("1", "")
  expect fate_of(before, [after], each("", "session key")) == :relocated("1", warned)
  expect fate_of(before, [after], "shall") == :relocated("1", "the quoted words changed; {warned}")
  expect fate_of(keys, [before]) == :relocated("1", warned)
}

test "a note says when the comment could only follow part of its clause" {
  expect fate_of("{keys} {power}", [keys, power]) == :relocated("2", "some of its words went to 1")
  expect fate_of("Timing\n{clock}", ["Timing"]) == :relocated("1", "most of its words are gone")
  expect fate_of(keys, [keys], "radar") == :relocated("1", "the quote isn't in the old clause")
}

test "a note says when the comment's item has moved to a list with another keyword" {
  (first, second) =
    ("Every base station shall:\n- keep good time.", "Any relay may:\n- rest at night.")
  item = "\n- log each frame that it gets."
  (before, after) = ("Duties\n\n{first}{item}\n\n{second}", "Duties\n\n{first}\n\n{second}{item}")
  expect fate_of(before, [after], "each frame")
    == :relocated("1", "a word like shall or may changed: see warnings.txt")
  expect fate_of(before, [after], "good time") == :relocated("1", "")
}

test "a note says when a word has left the comment's sentence for another clause's" {
  before = "{keys.replace("session", "long session")} {logs}"
  after: List<Text> = [keys, logs.replace("audit", "long audit")]
  expect fate_of(before, after, "every hour")
    == :relocated("1", "a word like shall or may changed: see warnings.txt")
  expect fate_of(before, after, "signed text") == :relocated("2", "")
}

test "a comment that quotes a traded value or status gets the note" {
  template =
    each("Logging:\n  @.\nSigning:\n  #.", "| Logging | All. | @ |\n| Signing | Some. | # |")
  drafts = [["Required", "Optional"], ["Optional", "Required"]].map(
    values => "Features\n{template.replace("@", values[0]).replace("#", values[1])}"
  )
  expect fate_of(drafts[0], [drafts[1]], "Required")
    == :relocated("1", "a word like shall or may changed: see warnings.txt")
}

// Each layout is the body of a clause, and has two places for sentences, which are marked "@". One
// sentence is then moved to any place or deleted. They have no words in common but their keywords.
fn expect_words_followed(seed: Int, layouts: [Str]) {
  var rng = random.new(seed), sentences = List<Text>(), was = List<Int>()
  chosen = List.filled_by(1 + rng.below(3), _ => layouts[rng.below(layouts.size)])
  forms = ["shall", "may", "shall not", "does"]
  for place in 0..2 * chosen.size {
    for _ in 0..1 + rng.below(3) {
      n = sentences.size
      rest = List.filled_by([2, 5, 14][rng.below(3)], at => "w{n}x{at}").join(" ")
      sentences.push("Part{n} {forms[n % 4].replace("does", "does{n}")} {rest}")
      was.push(place)
    }
  }

  (edited, is_deleted) = (rng.below(sentences.size), rng.below(3) == 0)
  var now = copy was
  now[edited] = if is_deleted { -1 } else { rng.below(2 * chosen.size) }
  drafts = [was, now].map(places => List.filled_by(chosen.size, clause => {
    var text = "Title{clause}\n\n"
    for at, piece in chosen[clause].replace("%", "{clause}").split('@').list() {
      text.add(piece)
      for n, sentence in sentences {
        if at < 2 and places[n] == 2 * clause + at { text.add("{sentence}. ") }
      }
    }

    text
  }))

  quotes = List.filled_by(sentences.size, n => "w{n}x0 w{n}x1")
  (warnings, found) = results(drafts[0], drafts[1], quotes)
  for n, place in now {
    expect found[was[n] / 2 * quotes.size + n]
      == if place < 0 {
        Fate.orphaned(Reason.quote_vanished.message)
      } else {
        Fate.relocated("{place / 2 + 1}", "")
      }
  }

  removals: List<Text> = ["Removed: {forms[edited % 4]} (old {was[edited] / 2 + 1})"]
  expect warnings == removals[..Int(is_deleted and forms[edited % 4] != "does")]
}

test "a comment follows its sentence into or out of any cell, as from a paragraph" (seed: u32) {
  expect_words_followed(seed, [
    "@\n\n@",
    "| Id | Text | Test |\n|-|-|-|\n| R%a | @| Inspection |\n| R%b | @| Inspection |",
    "| @| Analysis |\n| @| By a test in the lab of part% |",
    "| R% | Secure boot | @| @|",
    "R%\n|@|@\n\nIt is all that part% has.",
  ])
}

test "a comment follows its sentence among rows that have the same status" (seed: u32) {
  expect_words_followed(seed, [
    "| R%a | @| Required |\n| R%b | @| Required |",
    "| Required | Boot% | @|\n| Required | Wipe% | @|",
    "| R% | @| Required | @| Inspection |",
  ])
}

test "a comment follows its sentence into or out of brackets, wherever they are" (seed: u32) {
  expect_words_followed(seed, [
    "@\n\n@",
    "Keys% are set in the factory (@)\n\nLogs% rotate [@].",
    "Keys% (@) and logs% (@) are all kept in store%.",
    "It has these parts%:\n- a case% (@)\n- a lid% (@)",
    "| R% | It is kept in store% (@) | @| Inspection |",
  ])
}

test "a comment on an edited row whose status changes stays, and gets the note" {
  row = each("| SSH | {clock} | Required |", "| Required | SSH | {clock} |")
  (before, warned) = ("Features\n\n{row}", "a word like shall or may changed: see warnings.txt")
  after = before.replace("Required", "Optional").replace("twenty", "thirty")
  expect fate_of(before, [after], each("SSH", "Clocks drift")) == :relocated("1", warned)
  expect fate_of(before, [after], "Required")
    == :relocated("1", "the quoted words changed; {warned}")
}

test "a row takes its comments to another clause, though its cells are short" {
  (row, other) =
    ("\n| SSH | Runs daily. Has a shell. | Required |", "\n| TLS | Is new. | Required |")
  moved = row.replace("daily", each("daily", "weekly"))
  expect results(["Old\n{row}{other}", clock], ["Old\n{other}", "{clock}\n{moved}"], ["a shell"])
    is ([], [:relocated("2", ""), _])
}

test "a cell that only looks like a status is followed like any sentence" {
  rule = "Encryption is required for all links."
  rows: List<Text> = ["Old\n\n| R1 | @ | Inspection |", "New\n\n| R2 | {keys} # | Analysis |"]
  drafts = [("@", "#"), ("#", "@")].map(
    ((full, empty)) => rows.map(row => row.replace(full, rule).replace(empty, ""))
  )
  expect results(drafts[0], drafts[1], ["all links"]) is ([], [:relocated("2", ""), _])
}

test "a deleted sentence isn't taken to have become an edited row's status" {
  row = "| SSH | {clock} | {each("Required", "Required for relays")} |"
  before = "Features\n\n{row}\n\nLogs are required."
  (warnings, found) =
    results([before], ["Features\n\n{row.replace("twenty", "thirty")}"], ["Logs are"])
  expect warnings == ["Removed: required (old 1)"]
  expect found == [:orphaned(Reason.quote_vanished.message)]
}

test "the editor chooses between two copies of a row, and each one's status is watched" {
  row = "Features\n\n| SSH | {clock} | Required |"
  reworded = row.replace("twenty", "thirty")
  (warnings, found) = results([row], [reworded, reworded], ["Clocks drift", "Required"])
  expect warnings == [] and found == List.filled(2, Fate.orphaned("awaiting a choice of 1, 2"))

  weakened = reworded.replace("Required", "Optional")
  expect results([row], [weakened, weakened], []).0
    == List.filled_by(2, to => "Changed: required -> optional (old 1, new {to + 1})")
}
