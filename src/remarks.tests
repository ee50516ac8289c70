import ./samples { clock, keys, logs, power }
import ./steps { fate_of }

test "a note mentions only changes to the comment's own words" {
  (before, after) = ("{keys} {logs}", "{keys.replace("shall", "may")} {logs}")
  warned = "a word like shall or may changed: see warnings.txt"
  expect fate_of(before, [after], "audit log") == :relocated("1", "")
  expect fate_of(before, [after], each("", "session key")) == :relocated("1", warned)
  expect fate_of(before, [after], "shall") == :relocated("1", "the quoted words changed; {warned}")
  expect fate_of(keys, [before]) == :relocated("1", warned)
}

test "a note says when the comment could only follow part of its clause" {
  expect fate_of("{keys} {power}", [keys, power]) == :relocated("2", "some of its words went to 1")
  expect fate_of("Timing\n{clock}", ["Timing"]) == :relocated("1", "most of its words are gone")
  expect fate_of(keys, [keys], "radar") == :relocated("1", "the quote isn't in the old clause")
}

test "a note says when the comment's item has moved to a list with another keyword" {
  (first, second) =
    ("Every base station shall:\n- keep good time.", "Any relay may:\n- rest at night.")
  item = "\n- log each frame that it gets."
  (before, after) = ("Duties\n\n{first}{item}\n\n{second}", "Duties\n\n{first}\n\n{second}{item}")
  expect fate_of(before, [after], "each frame")
    == :relocated("1", "a word like shall or may changed: see warnings.txt")
  expect fate_of(before, [after], "good time") == :relocated("1", "")
}

test "a comment that quotes a traded value or status gets the note" {
  template =
    each("Logging:\n  @.\nSigning:\n  #.", "| Logging | All. | @ |\n| Signing | Some. | # |")
  drafts = [["Required", "Optional"], ["Optional", "Required"]].map(
    values => "Features\n{template.replace("@", values[0]).replace("#", values[1])}"
  )
  expect fate_of(drafts[0], [drafts[1]], "Required")
    == :relocated("1", "a word like shall or may changed: see warnings.txt")
}
