import random
import server/scenarios { CommandResult }
import ./main { carry, refusal, saved_lines, summary, with_tool }
import ./model/draft as plain_draft
import ./model/prose as plain_prose
import ./outline { OutlineError }
import ./samples { alternatives, pick }
import ./sensor_standard { key_clause, log_clause, radio_clause }

fn parse(text: Str) -> Draft { read_both(Outline.parse(text), Outline.parse("1"), 2).0 }

// Lists each clause's number, and how many words it has.
fn word_counts(text: Str) -> Text {
  parse(text).clauses.map(clause => "{clause.number}:{clause.prose.words.size}").join(" ")
}

test "a clause runs from its number to the next one" {
  expect word_counts("Title\n\n1 Scope\nAll of it.\n\n2.  Terms\n2.1 access point\n")
    == "1:4 2:1 2.1:2"
  expect word_counts("\u{feff}1\tOne\r\n\r\n\u{c}7.3\r\n") == "1:1 7.3:0"
  expect word_counts("1 One\n\nA device\n\nAnnex A (normative)\nA.1 Tests") == "1:3 A:1 A.1:1"
  expect word_counts("# Title\n## 1 One\n\n1. Open\n2. Shut\n\n1.1 Next\n## Annex B: Tests")
    == "1:3 1.1:1 B:1"
}

test "a number in the text doesn't start a clause" {
  expect word_counts("1 Bands\nUse the\n2.4 GHz band.\n\n10 ms is enough.\n\n  3 Indented")
    == "1:12"
}

test "a draft with no clauses, or with numbers that don't rise, is refused" {
  expect parse(each("", "Just words")) fails :no_clauses
  expect parse(each("1 One\n\n1 Again", "4.10 One\n\n4.9 Two")) fails :out_of_order(_, _)
}

test "clauses are found by number" {
  found = parse("4.1 One\n\n4.10 Ten")
  expect found.find("4.1") == 0 and found.find("Clause 4.10") == 1 and found.find("4") is none
}

test "a section has the clauses whose numbers extend its own" (seed: u32) {
  var rng = random.new(seed), numbers: List<Text> = ["1"]
  for number in "4 4.1 4.1.1 4.2 4.2.1 4.2.1.1 4.2a 4.2a.1 4.20 40 A A.1 A.1.1 AA AA.1".words() {
    if rng.below(4) > 0 { numbers.push(number) }
  }

  found = parse(
    numbers.map(name => if name is "A" | "AA" { "# Annex {name}" } else { "# {name}" }).join("\n")
  )
  for at, number in numbers {
    expect found.parent(at) == numbers.find_last_where(above => number.starts_with("{above}."))
    for other, below in numbers {
      expect found.holds(at, other) == "{below}.".starts_with("{number}.")
      expect found.subclauses(at).has(other) == (found.parent(other) == at)
    }
  }
}

test "any text is either read or refused" (lines: List<(u8, Text)>) {
  starts: List<Text> = ["", "#", "1", "2.", "Annex ", "# 3.1 ", "A.1 "]
  text = lines.map(((start, rest)) => starts[Int(start) % starts.size] + rest).join("\n")
  found = parse(text) catch _ { return }
  for at in 0..found.clauses.size { expect found.find(found.number(at)) == at }
}

fn expect_plain_drafts(text: Str, parts: Size) {
  model = plain_draft.clauses(text) catch refusal {
    _ = Outline.parse(text) catch e {
      expect refusal == match e {
        :no_clauses => plain_draft.Refusal.no_clauses
        :out_of_order(first, second) => plain_draft.Refusal.out_of_order(first.line, second.line)
      }

      return
    }

    panic("only the plain version refused it")
  }

  (first, second, vocabulary) = read_both(Outline.parse(text), Outline.parse(text), parts)
  var plain_vocabulary = plain_prose.Vocabulary.new(), clauses_with = Map<Word, Int>()
  expect first.clauses.size == model.size
  for at, (number, written) in model {
    expected = plain_prose.Prose.new(written, edit plain_vocabulary)
    for word in Set.of(expected.words) { clauses_with.increment(word) }
    for clause in [first.clauses[at], second.clauses[at]] {
      found = clause.prose
      expect clause.number == number
        and found.words == expected.words
        and found.sentences == expected.sentences
      expect found.words.is_empty()
        or found.excerpt(found.whole()) == expected.excerpt(found.whole())
    }
  }

  for word, count in clauses_with { expect vocabulary.texts_with(word) == 2 * count }
}

test "a draft is read as the plain version reads it, in any number of parts" (seed: u32) {
  var rng = random.new(seed)
  var text = pick(edit rng, "~\u{feff}~\u{feff}\u{feff}")
  for n in 0..rng.below(12) {
    text.add(pick(edit rng, if seed % 2 == 0 { "~~~ ~\u{c}" } else { "~#~## " }))
    text.add(
      pick(
        edit rng,
        if n < 9 { "{n}~{n}.1~{n}.2a:~{n}.~5~A~~An" } else { "Annex B~APPENDIX C:~D.{n}" },
      )
    )
    text.add(pick(edit rng, "~ Keys~ ms~\tSo é.~\u{a0}C#~ w{n} ##~ ##~ # "))
    text.add(pick(edit rng, "\n~\r\n~\n\n~\n More\n~\r"))
  }

  expect_plain_drafts(text, 1 + rng.below(4))
}

test "a heading is found once, wherever a piece of the file ends" {
  gap = " ".repeat((1 << 17) - each(3..8))
  expect Outline.parse("1 A\n{gap}\n2 B\n3 C").into_clauses().map(clause => "{clause.number}")
    == ["1", "2", "3"]
}

test "a numbered step or a line of code doesn't start a clause" {
  expect word_counts("1 Scope\n\n2 Steps\nDo this:\n1. Open;\n2. Wait;\n3. Shut.") == "1:1 2:6"
  expect word_counts("# 2 Keys\n```\n# 60 minutes\n```\nMore.") == "2:4"
}

test "a heading isn't lost for its markup, or for how the line before it ends" {
  expect word_counts("# 1 Scope\n\n# **2\\. Keys**\n\n# Annex A—Tests") == "1:1 2:1 A:1"
  expect word_counts("1 Scope\n(See below.)\n3 Keys") == "1:3 3:1"
  expect word_counts("\u{feff}# 1 Scope\n1.2 Keys") == "1:1 1.2:1"
}

test "a draft has just the clauses that it was written with" (seed: u32) {
  var rng = random.new(seed), text = "", written = List<Text>()
  for number in ["1", "2", "2.1", "2.2", "3", "4", "4.1", "5", "A", "A.1", "B"] {
    if not written.is_empty() and rng.below(4) == 0 { continue }
    written.push(number)
    heading = pick(edit rng, match (seed % 2 == 0, number is "A" | "B") {
      (false, false) => "@ Keys~@\tKeys~\u{c}@ Keys"
      (false, true) => "Annex @~Appendix @: Keys~Annex @—Keys"
      (true, false) => "# @ Keys~## **@ Keys**~## **@** Keys~# @\\. Keys~### _@._ Keys ###"
      (true, true) => "# Annex @~# **Annex @**~# **Annex @**: Keys~# Annex @–Keys"
    })

    body = pick(
      edit rng,
      "It ends.~(It ends.)~It says “end.”~Does it end?~**It ends.**~| a | b |~No stop\n"
        + "~Do:\n1. Open;\n2. Wait;\n3. Look;\n4. Shut.~Do:\n\n1. Open.\n\n2. Wait.\n\n3. Shut."
        + "~```sh\n# 60 minutes\n\n4.5 Volts\n```~````\n```\n# 7 Nested\n```\n````~```a``` ends.",
    )
    text.add("{heading.replace("@", number)}\n{body}{pick(edit rng, "\n~\n\n")}")
  }

  expect parse(text).clauses.map(clause => "{clause.number}") == written
  expect_plain_drafts(text.replace("\n", pick(edit rng, "\n~\r\n")), 2)
}

// Describes all that later steps use of a draft, or why it's refused.
fn reading(text: Str) -> List<Text> {
  found = parse(text) catch e { return ["{e}"] }
  found.clauses.flat_map(clause => {
    wording = clause.prose
    ["{clause.number}"] + List.filled_by(wording.sentences.size, at => {
      (wording.lead_ins(at) + [wording.sentences[at]]).map(span => wording.excerpt(span)).join(": ")
    })
  })
}

test "a draft is read in the same way, whatever ends its lines" (seed: u32) {
  var rng = random.new(seed), text = ""
  for n in 1..rng.below(20) {
    text.add(
      pick(
        edit rng,
        "{n} Keys~{n}.1 Logs~# {n} Power #~1 Again~~~It shall:~- rest~a) wait~It ends.~and so~```",
      )
    )
    text.push('\n')
  }

  expect reading(text.replace("\n", each("\r", "\r\n"))) == reading(text)
}

test "a draft's lines may end in a carriage return alone" with scenarios {
  drafts = ["1 {key_clause}\n2 {log_clause}", "1 {log_clause}\n2 {key_clause}"].map(
    text => text.replace("\n", "\r")
  )
  with_tool(() => {
    expect carry(drafts[0], drafts[1], "C1,2,audit log,Define the log.")
      == summary("1 comment: 1 relocated, 0 orphaned")
    expect saved_lines("relocated.csv")[1] == "C1,1,audit log,Define the log.,2,"
  })
}

const numerals = "I II III IV V VI VII VIII IX X XI XII XIII XIV XV XVI XVII XVIII XIX XX"

test "any choice of annexes and appendices is read, and each can be cited" (seed: u32) {
  var rng = random.new(seed), text = "1 Scope\n", cited: List<Text> = ["1"], names = Set<Text>()
  var series = [
    ("Annex", "A H I J U V W X Z"),
    ("Annex", "AA AB HH II JJ ZA ZZ"),
    ("Appendix", numerals),
  ]
  if seed % 2 == 0 { series.swap(1, 2) }
  mark = pick(edit rng, "~\n~\n# ")
  for (word, all) in series {
    share = rng.below(4)
    for name in all.words() {
      // After the appendices, "II" would be one of their numerals.
      is_late = name == "II" and word == "Annex" and seed % 2 == 0
      if rng.below(3) >= share or is_late or not names.add(name) { continue }
      text.add("{mark}{word} {name} Tests\n{mark}{name}.1 Keys\n")
      cited.extend(["{word} {name}", "{name}.1"])
    }
  }

  text.insert(0, mark)
  found = parse(text)
  expect found.clauses.size == cited.size
  for at, citation in cited {
    expect found.find(citation) == at and citation.words().last() == found.number(at)
  }

  expect_plain_drafts(text, 2)
}

test "comments go from an appendix with a numeral to an annex with two letters" with scenarios {
  start = "1 {key_clause}\n@ Sleep\nThe radio is switched off between two readings.\n\n"
  end = "Retention\nEach entry is kept for ninety days.\n"
  before = "{start.replace("@", "Appendix I")}Appendix II {log_clause}\nII.1 {end}"
  after = "{start.replace("@", "Annex A")}Annex ZA {log_clause}\nZA.1 {end}"
  with_tool(() => {
    expect carry(before, after, "C1,Appendix II,audit log,Define the log.\nC2,II.1,,Too long.")
      == summary("2 comments: 2 relocated, 0 orphaned")

    expect saved_lines("relocated.csv")[1..]
      == ["C1,ZA,audit log,Define the log.,Appendix II,", "C2,ZA.1,,Too long.,II.1,"]
  })
}

expect word_counts("Annex X\n\nAnnex II\n\nAnnex JJ") == "X:0 II:0 JJ:0"

test "annexes that are repeated or out of order are refused" {
  headings = each(
    "Annex J~Annex I",
    "Appendix J~Appendix I",
    "Annex ZA~Annex B",
    "Annex ZB~Annex ZA",
    "Appendix I~Appendix I",
    "Appendix II~Appendix I",
    "Appendix II~Annex J",
    "Appendix V~Appendix IV",
    "Appendix IX~Appendix VI",
    "Annex I~Annex J~Appendix I",
    "Annex ZA~Appendix II~Annex ZA",
  )
  expect parse(alternatives(headings).join("\n\n")) fails :out_of_order(_, _)
}

test "an annex and an appendix with the same name are refused" {
  name = each("A", "I", "V", "X", "II", "XX", "ZA")
  (first, second) = each(("Annex", "Appendix"), ("Appendix", "Annex"))
  text = "{first} {name} Logs\n\n{each("", "{name}.1 Size\n\n")}{second} {name} Keys"
  expect parse(text) fails :out_of_order(_, _)
  expect_plain_drafts(text, 1)
}

test "a draft with an annex and an appendix of the same name is refused" with scenarios {
  before = "1 {radio_clause}\nAnnex I {log_clause}\nAppendix I {key_clause}"
  after = "1 {radio_clause}\n2 {log_clause}\n3 {key_clause}"
  with_tool(() => {
    expect carry(before, after, "C1,Appendix I,,") == refusal(
      2,
      "old.md: line 7: clause I can't follow clause I on line 4. "
        + "If one of those lines doesn't start a clause, indent it",
    )
  })
}

test "such an appendix isn't taken for the end of its annex's last sentence" {
  text = "Annex I Logs\nAppendix I Keys"
  expect parse(text) fails :out_of_order(_, _)
  expect_plain_drafts(text, 1)
  expect word_counts("Annex I Logs\nSee\nAppendix I for more.") == "I:6"
}

test "a line that only mentions such an annex doesn't start one" {
  line = each(
    "Annex ZA for more.",
    "Appendix II. It helps.",
    "ZA.1 Too.",
    "\nAppendix XXI",
    "\nAppendix A.1",
    "\nII. Keys",
    "\nAnnex ABC",
  )
  expect parse("1 Scope\nSee\n{line}\n\n2 Keys").clauses.size == 2
}

test "a clause whose number skips others is reported, and its comments get a note" with scenarios {
  (radio, rule) = (
    "Radio\nThe radio uses two bands.\n",
    "2.4 GHz channels shall be scanned before any other band is tried.\n",
  )
  (before, after) = ("1 {radio}\nIts {rule}\n2 {log_clause}", "1 {log_clause}\n2 {radio}\n{rule}")
  stderr = "carry: new.md: line 7: the numbering skips from 2 to 2.4. If that line doesn't start a clause, indent it\n"
  with_tool(() => {
    expect carry(before, after, "C1,1,channels shall be scanned,Say how often.")
      == CommandResult { ..summary("1 comment: 1 relocated, 0 orphaned"), stderr }
    expect saved_lines("relocated.csv")[1]
      == "C1,2.4,channels shall be scanned,Say how often.,1,"
        + "the numbering skips to 2.4: check that it's a clause"
  })
}

// Each number of a whole draft, and the one that it skips if that's left out.
const whole_numbering = "1 2:1 2.1:2 2.1.1:2.1 2.2:2.1 2.2a:2.2 2.2b:2.2a 3:2 4:3 4.1:4 A A.1:A A.2:A.1 C ZA ZA.1:ZA III III.1:III"

test "just the numbers that skip others are reported, in either draft" (seed: u32) with scenarios {
  var rng = random.new(seed), drafts = List<Text>(), expected = List<Text>()
  for file in ["old.md", "new.md"] {
    var written = List<Text>()
    for entry in whole_numbering.words() {
      (number, needed) = entry.cut(':')
      if number != "C" and rng.below(3) == 0 { continue }
      if written.last() is some(previous)
          and needed is some(other)
          and not previous.starts_with(other) {
        expected.push(
          "carry: {file}: line {2 * written.size + 1}: the numbering skips from {previous} to {number}"
        )
      }

      written.push(number)
    }

    drafts.push(
      written
        .map(number => if number is "A" | "C" | "ZA" | "III" {
          "Annex {number}"
        } else {
          "{number}"
        })
        .join(["\n\n", "\r\r", "\r\n\r\n"][rng.below(3)])
    )
  }

  with_tool(() => {
    ended = carry(drafts[0], drafts[1], "")
    expect ended.exit_code == 0
    expect ended.stderr.lines().map(line => "{line.cut_text(". If").0}") == expected
  })
}
