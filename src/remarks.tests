import ./samples { clock, keys, logs, power }
import ./steps { fate_of }

test "a note mentions only changes to the comment's own words" {
  (before, after) = ("{keys} {logs}", "{keys.replace("shall", "may")} {logs}")
  warned = "a word like shall or may changed: see warnings.txt"
  expect fate_of(before, [after], "audit log") == :relocated("1", "")
  expect fate_of(before, [after], each("", "session key")) == :relocated("1", warned)
  expect fate_of(before, [after], "shall") == :relocated("1", "the quoted words changed; {warned}")
  expect fate_of(keys, [before]) == :relocated("1", warned)
}

test "a note says when the comment could only follow part of its clause" {
  expect fate_of("{keys} {power}", [keys, power]) == :relocated("2", "some of its words went to 1")
  expect fate_of("Timing\n{clock}", ["Timing"]) == :relocated("1", "most of its words are gone")
  expect fate_of(keys, [keys], "radar") == :relocated("1", "the quote isn't in the old clause")
}
