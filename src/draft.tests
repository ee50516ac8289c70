fn parse(text: Str) -> Draft {
  var vocabulary = Vocabulary.new()
  Draft.parse(text, edit vocabulary)
}

// Lists each clause's number, and how many words it has.
fn outline(text: Str) -> Text {
  parse(text).clauses.map(clause => "{clause.number}:{clause.prose.words.size}").join(" ")
}

test "a clause runs from its number to the next one" {
  expect outline("Title\n\n1 Scope\nAll of it.\n\n2.  Terms\n2.1 access point\n") == "1:4 2:1 2.1:2"
  expect outline("\u{feff}1\tOne\r\n\r\n\u{c}7.3\r\n") == "1:1 7.3:0"
  expect outline("1 One\n\nA device\n\nAnnex A (normative)\nA.1 Tests") == "1:3 A:1 A.1:1"
  expect outline("# Title\n## 1 One\n\n1. Open\n2. Shut\n\n1.1 Next\n## Annex B: Tests")
    == "1:5 1.1:1 B:1"
}

test "a number in the text doesn't start a clause" {
  expect outline("1 Bands\nUse the\n2.4 GHz band.\n\n10 ms is enough.\n\n  3 Indented") == "1:12"
}

test "a draft with no clauses, or with numbers that don't rise, is refused" {
  expect parse(each("", "Just words")) fails :no_clauses
  expect parse(each("1 One\n\n1 Again", "4.10 One\n\n4.9 Two")) fails :out_of_order(_, _)
}

test "clauses are found by number" {
  found = parse("4.1 One\n\n4.10 Ten")
  expect found.find("4.1") == 0 and found.find("Clause 4.10") == 1 and found.find("4") is none
}

test "any text is either read or refused" (lines: List<(u8, Text)>) {
  starts: List<Text> = ["", "#", "1", "2.", "Annex ", "# 3.1 ", "A.1 "]
  text = lines.map(((start, rest)) => starts[Int(start) % starts.size] + rest).join("\n")
  found = parse(text) catch _ { return }
  for at in 0..found.clauses.size { expect found.find(found.number(at)) == at }
}
