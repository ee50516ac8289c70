import random
import ./comments { Comment }
import ./comparison { Comparison }
import ./keywords { Keywords }
import ./model/lists as plain_lists
import ./samples { clock, compare, keys, logs, power, reserved }

// Returns what becomes of a comment on clause 1.
fn fate_in(take compared: Comparison, quote: Str) -> Fate {
  tracked = Tracking.new(compared)
  old_homes = Homes.new(tracked)
  placed = placement.place(tracked, old_homes, Comment { id: "A", clause: "1", quote, cells: [] })
  fate(tracked, old_homes, Keywords.new(tracked.compared).warnings(tracked), placed)
}

fn carry(before: Str, after: [Text], quote: Str = "") -> Fate {
  fate_in(compare([before], after), quote)
}

fn carry_section(before: Str, after: Str, quote: Str = "") -> Fate {
  fate_in(samples.compare_outlines(before, after), quote)
}

test "a note mentions only changes to the comment's own words" {
  (before, after) = ("{keys} {logs}", "{keys.replace("shall", "may")} {logs}")
  warned = "a word like shall or may changed: see warnings.txt"
  expect carry(before, [after], "audit log") == :relocated("1", "")
  expect carry(before, [after], each("", "session key")) == :relocated("1", warned)
  expect carry(before, [after], "shall") == :relocated("1", "the quoted words changed; {warned}")
  expect carry(keys, [before]) == :relocated("1", warned)
}

test "a note says when the comment could only follow part of its clause" {
  expect carry("{keys} {power}", [keys, power]) == :relocated("2", "some of its words went to 1")
  expect carry("Timing\n{clock}", ["Timing"]) == :relocated("1", "most of its words are gone")
  expect carry(keys, [keys], "radar") == :relocated("1", "the quote isn't in the old clause")
}

test "a note says when the comment's item has moved to a list with another keyword" {
  (first, second) =
    ("Every base station shall:\n- keep good time.", "Any relay may:\n- rest at night.")
  item = "\n- log each frame that it gets."
  (before, after) = ("Duties\n\n{first}{item}\n\n{second}", "Duties\n\n{first}\n\n{second}{item}")
  expect carry(before, [after], "each frame")
    == :relocated("1", "a word like shall or may changed: see warnings.txt")
  expect carry(before, [after], "good time") == :relocated("1", "")
}

test "a note says when a word has left the comment's sentence for another clause's" {
  before = "{keys.replace("session", "long session")} {logs}"
  after: List<Text> = [keys, logs.replace("audit", "long audit")]
  expect carry(before, after, "every hour")
    == :relocated("1", "a word like shall or may changed: see warnings.txt")
  expect carry(before, after, "signed text") == :relocated("2", "")
}

test "a note on a whole section names the direct subclauses that it's without" {
  before = "1 Security | 1.1 {keys} | 1.1.1 {power} | 1.2 {logs} | 1.3 {clock} | 1.4 {reserved}"
  after = "1 Security | 1.1 {keys} | 2 {logs} | 3 {reserved} | 4 {reserved}"
  expect carry_section(before, after)
    == :relocated("1", "doesn't include old 1.2; doesn't include old 1.3")
  expect carry_section(before, after, "Security") == :relocated("1", "")
}

test "a note says when a section was placed by its subclauses, and if its own text is gone" {
  after = "2 Protection | 2.1 {keys} | 2.2 {logs}"
  expect carry_section("1 {each("", "Security")} | 1.1 {keys} | 1.2 {logs}", after)
    == :relocated("2", "placed by its subclauses")
  expect carry_section("1 Security\n{clock} | 1.1 {keys} | 1.2 {logs}", after)
    == :relocated("2", "placed by its subclauses; most of its words are gone")
}

test "a note names each subclause that has the quote, and what changed there" {
  before = "1 Security | 1.1 {keys} | 1.2 {reserved}"
  expect carry_section(before, "2 {keys} {reserved}", "shall")
    == :relocated("2", "the quote is in old 1.1; the quote is in old 1.2")
  expect carry_section(before, "2 {keys.replace("shall", "may")}", "session key") == :relocated(
    "2",
    "the quote is in old 1.1; a word like shall or may changed: see warnings.txt",
  )
}

test "a note says when the standing differs, between the clauses that have the comment's words" {
  (before, after) = ("1 Rules | 1.1 Optional keys\n{keys}", "1 Rules | 1.1 Keys\n{keys}")
  expect carry_section(before, after, "session")
    == :relocated("1.1", "the quote is in old 1.1; was optional, now binding")
  expect carry_section(before, after) == :relocated("1", "")
  expect carry_section("1 {keys}", "2 Advice (informative) | 2.1 {keys}")
    == :relocated("2.1", "was binding, now informative")
}

test "a list gets just the numbers and notes that its clauses get alone" (seed: u32) {
  var rng = random.new(seed)
  tracked = Tracking.new(samples.random_sections(seed))
  (old_draft, old_homes) = (tracked.compared.old_draft, Homes.new(tracked))
  warnings = Keywords.new(tracked.compared).warnings(tracked)
  quote = ["", "", "session key", "shall", "General"][rng.below(5)]
  items = List.filled_by(2 + rng.below(4), _ => old_draft.number(rng.below(old_draft.clauses.size)))
  found = ([items.join(", ")] + items).map(clause => {
    comment = Comment { id: "A", clause, quote, cells: [] }
    fate(tracked, old_homes, warnings, placement.place(tracked, old_homes, comment))
  })

  expect found[0] == plain_lists.fate(items, found[1..])
}
