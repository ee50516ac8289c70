// Comments follow the words of a list's items, whatever their bullets and labels. prose.tests has
// the tests of what's read as a label.
import random
import server/scenarios
import ./main { carry, keyword_note, saved_lines, summary, with_tool }
import ./samples { alternatives }
import ./steps { fate_of, headlines, outcome, results }

test "a comment follows an item that leaves a list of dashes" {
  list = "Duties\n\nEvery base station shall:\n— keep good time always,\n— reply to each probe,\n"
  item = "— log each frame received"
  expect outcome([list + item], [list, "Any relay may:\n{item}"], "each frame") == "2"
}

test "a comment follows its item, however the lists are marked" (moves: [Bool; 3]) {
  marks = alternatives("-~*~+~•~—~–~◦~▪~●~·~   o ~b)~(b)~b.~ii)~(iv)~iii.~2)~10)~(12)~ 2.")
  (mark, end) = (marks[each(0..marks.size)], each("", ",", "."))
  items = ["log each frame received", "sign all packets sent", "rest during the night"]
  var before = "Duties\n\nEvery base station shall:\n{mark} keep good time always{end}\n"
  var after: List<Text> = [before, "Options\n\nAny relay may:\n"]
  for at, item in items {
    before.add("{mark} {item}{end}\n")
    after[Int(moves[at])].add("{mark} {item}{end}\n")
  }

  for at, item in items {
    expect outcome([before], after, item) == "{1 + Int(moves[at])}"
  }
}

const label_series = [
  "a b c d e f g h",
  "f g h i j k l m",
  "A B C D E F G H",
  "1 2 3 4 5 6 7 8",
  "7 8 9 10 11 12 13 14",
  "i ii iii iv v vi vii viii",
  "I II III IV V VI VII VIII",
]

// Puts the labels of a random style in place of the dashes that start a list's items.
fn relabeled(edit rng: random.Rng, text: Str) -> Text {
  labels = label_series[rng.below(label_series.size)].words().list()
  forms = ["@) ", "(@) ", "**@)** ", "@)\t", "@. ", "o  "]
  form = forms[rng.below(if text.contains("\n- ") { forms.size } else { 4 })]
  parts = text.split_text("- ")
  parts[0]
    + List.filled_by(parts.size - 1, at => form.replace("@", labels[at]) + parts[at + 1]).join("")
}

test "lists fare as they do with dashes, however each draft labels them" (seed: u32) {
  var rng = random.new(seed)
  items: List<Text> = [
    "SSH", "DHCP", "a name", "secure boot", "Version 2", "Export of logs", "wipe a stored key",
  ]
  (start, gap) =
    [(":\n", "\n"), ("\n", "\n"), (":\n ", ";\n "), (".\n\n", ".\n\n"), (": ", "; ")][rng.below(5)]
  drafts = List.filled_by(2, _ => {
    var lists: List<List<Text>> = [["keep good time"], ["rest at night"]]
    for item in items {
      if edit lists.get(rng.below(3)) is some(list) { list.insert(rng.below(list.size + 1), item) }
    }

    leads = ["Sensors\nEvery sensor shall support this", "Gateways\nAny gateway may offer that"]
    List.filled_by(2, at => leads[at] + start + lists[at].map(item => "- {item}").join(gap))
  })

  labeled = drafts.map(clauses => clauses.map(clause => relabeled(edit rng, clause)))
  quotes = items + [""]
  labeled_quotes = items.map(item => relabeled(edit rng, "- {item}")) + [""]
  expect results(labeled[0], labeled[1], each(quotes, labeled_quotes))
    == results(drafts[0], drafts[1], quotes)
}

test "a quote that's just a label isn't found" {
  list = "Duties\nEach station has a name, and shall:\na) rest\nb) log"
  expect fate_of(list, [list], each("a)", "(b)"))
    == :relocated("1", "the quote isn't in the old clause")
}

test "a label that passes to another list isn't a word that moved" {
  marks = each("a) b)", "1. 2.", "a. b.").words().list()
  (first, second) =
    ("Every station shall do this.\n{marks[0]} ", "\n\nAny relay may do that.\n{marks[0]} ")
  (kept, other, item) =
    ("Keep good time always", "Drop stale routes early", "Log each frame received")
  before = "{first}{item}\n{marks[1]} {kept}{second}{other}"
  after = "{first}{kept}{second}{other}\n{marks[1]} {item}"
  expect headlines([before], [after]) == ["Changed: shall -> may (old 1, new 1)"]
}

test "a short item that's deleted is reported, though the next one takes its label" with scenarios {
  (start, item) = ("1 Sensors\nThe sensor shall support:\n", "export of logs over serial\n")
  with_tool(() => {
    expect carry(
      "{start}a) secure boot\nb) {item}",
      "{start}a) {item}",
      "C1,1,,\nC2,1,secure boot,",
    ) == summary("2 comments: 1 relocated, 1 orphaned", "1 warning")
    expect saved_lines("relocated.csv")[1..] == ["C1,1,,,1,{keyword_note}"]
    expect saved_lines("orphaned.csv")[1..]
      == ["C2,1,secure boot,,the quoted words weren't found in the new draft"]
    expect saved_lines("warnings.txt")
      == ["Removed: shall (old 1)", "  old: The sensor shall support: secure boot"]
  })
}

test "a comment on a short item follows its words, and not its label" with scenarios {
  (first, second) =
    ("1 Sensors\nThe sensor shall support:\n", "\n2 Gateways\nThe gateway may support:\n")
  item = "export of logs over serial"
  with_tool(() => {
    expect carry(
      "{first}(a) {item}\n(b) SSH\n{second}(a) DHCP\n",
      "{first}(a) SSH\n{second}(a) {item}\n(b) DHCP\n",
      "C1,1,SSH,\nC2,1,{item},\nC3,2,DHCP,",
    ) == summary("3 comments: 3 relocated, 0 orphaned", "1 warning")
    expect saved_lines("relocated.csv")[1..]
      == ["C1,1,SSH,,1,", "C2,2,{item},,1,{keyword_note}", "C3,2,DHCP,,2,"]
  })
}
