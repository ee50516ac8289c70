import ./comments { Comment }
import ./homes { Homes }
import ./keywords { Keywords }
import ./samples { clock, compare, keys, logs, power }

// Returns what becomes of a comment on a draft's only clause.
fn carry(before: Str, after: [Text], quote: Str = "") -> Fate {
  tracked = Tracking.new(compare([before], after))
  comment = Comment { id: "A", clause: "1", quote, cells: [] }
  placed = placement.place(tracked, Homes.new(tracked), comment)
  fate(tracked, Keywords.new(tracked.compared).warnings(tracked), placed)
}

test "a note mentions only changes to the comment's own words" {
  (before, after) = ("{keys} {logs}", "{keys.replace("shall", "may")} {logs}")
  warned = "a word like shall or may changed: see warnings.txt"
  expect carry(before, [after], "audit log") == :relocated("1", "")
  expect carry(before, [after], each("", "session key")) == :relocated("1", warned)
  expect carry(before, [after], "shall") == :relocated("1", "the quoted words changed; {warned}")
  expect carry(keys, [before]) == :relocated("1", warned)
}

test "a note says when the comment could only follow part of its clause" {
  expect carry("{keys} {power}", [keys, power]) == :relocated("2", "some of its words went to 1")
  expect carry("Timing\n{clock}", ["Timing"]) == :relocated("1", "most of its words are gone")
  expect carry(keys, [keys], "radar") == :relocated("1", "the quote isn't in the old clause")
}

test "a note says when the comment's item has moved to a list with another keyword" {
  (first, second) =
    ("Every base station shall:\n- keep good time.", "Any relay may:\n- rest at night.")
  item = "\n- log each frame that it gets."
  (before, after) = ("Duties\n\n{first}{item}\n\n{second}", "Duties\n\n{first}\n\n{second}{item}")
  expect carry(before, [after], "each frame")
    == :relocated("1", "a word like shall or may changed: see warnings.txt")
  expect carry(before, [after], "good time") == :relocated("1", "")
}

test "a note says when a word has left the comment's sentence for another clause's" {
  before = "{keys.replace("session", "long session")} {logs}"
  after: List<Text> = [keys, logs.replace("audit", "long audit")]
  expect carry(before, after, "every hour")
    == :relocated("1", "a word like shall or may changed: see warnings.txt")
  expect carry(before, after, "signed text") == :relocated("2", "")
}
