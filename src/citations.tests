// What a comment's clause column can name, and what becomes of a comment that lists several
// clauses.
import random
import server/scenarios { run_command, write_file }
import ./main {
  carry, clause_vanished_note, command, keyword_note, refusal, saved_lines, summary, with_tool,
}
import ./model/lists as plain_lists
import ./samples { compare_texts, pick }
import ./sensor_standard {
  key_clause, level_clause, log_clause, log_rule, meter_rule, radio_clause, three_clauses,
  with_one_annex, with_second_annex,
}
import ./steps
import ./tracking { Tracking }

// Returns the numbers of the clauses that a citation names.
fn cited(citation: Str) -> Text {
  text = "1 A\n\n2 B\n\n4 C\n\n4.2 D\n\n4.2a E\n\nAnnex A\n\nA.1 F\n\nAppendix II"
  listed = compare_texts(text, "1").old_draft
  listed.numbers(listed.find_all(citation))
}

test "a list names its clauses once each, in the order cited" {
  expect cited(each("2, 1", "2;1", " 2 ; 1. ", "2 AND 1", "2,\u{a0}1", "2,\n1", "2, 1, §2"))
    == "2, 1"
  expect cited(each("Clauses 4 and 2", "subclauses 4, and 2", "SECTIONS 4; Clause 2")) == "4, 2"
  expect cited(each("4.2", "Clause 4.2", "4.2 and § 4.2.")) == "4.2"
}

test "a list names nothing unless every item is a clause" {
  expect cited(each("4,2", "1-2", "1 2", "1, 9", "9, 1", "4.2, Table 1", "4.2a and b")) == ""
  expect cited(each("1 and", "and 1", "1,", "1, ", "1;", ";", "1;;2", "1; and 2", "1,and 2")) == ""
  expect cited(each("", "1and2", "1, 4,2", "Clauses", "Clauses 1", "1, Clauses 2 and 4")) == ""
}

test "a list is read whatever its separators, and however its items are spelled" (seed: u32) {
  var rng = random.new(seed), expected = List<Text>(), is_known = true
  var citation = pick(edit rng, "~~Clauses ~Subclauses ~Sections ")
  for at in 0..2 + rng.below(6) {
    if at > 0 { citation.add(pick(edit rng, ", ~;~; ~ and ~, and ")) }
    number = pick(edit rng, "1~2~4~4.2~4.2a~A~A.1~II")
    opening = pick(edit rng, "~~§~§ ~Clause ~subclause ~Section ~Annex ~Appendix ")
    citation.add(opening + number + pick(edit rng, "~~."))
    expected.push_unique(number)
    if opening.starts_with("A") and number[0].is_digit() { is_known = false }
  }

  expect cited(citation) == if is_known { expected.join(", ") } else { "" }
}

test "an annex that's cited with digits isn't a clause of the main text" with scenarios {
  unknown = ["C1,Annex 1,,", "C2,Appendix 2,,", `C3,"2, Annex 1",,`]
  rows = unknown.join("\n") + "\nC4,Clause 1,,\nC5,Annex A.1,,\nC6,3,,"
  with_tool(() => {
    expect carry(with_one_annex, with_second_annex("(informative) Operating advice"), rows)
      == summary("6 comments: 3 relocated, 3 orphaned", "2 warnings")
    expect saved_lines("orphaned.csv")[1..]
      == unknown.map(row => "{row},the old draft has no such clause")
    expect saved_lines("relocated.csv")[1..] == [
      "C4,2,,,Clause 1,",
      "C5,A.1,,,Annex A.1,",
      "C6,B,,,3,\"{keyword_note}; was binding, now informative\"",
    ]
  })
}

const rotated_clauses = "1 {level_clause}\n2 {key_clause}\n3 {log_clause}"

test "each clause of a list is renumbered, in the order cited" with scenarios {
  rows = "C1,\"1, 2\",,\nC2,3; 2,,\nC3,2 and 1,,\nC4,\"1, 2, and 3\",,\nC5,3,,"
  with_tool(() => {
    expect carry(three_clauses, rotated_clauses, rows)
      == summary("5 comments: 5 relocated, 0 orphaned")
    expect saved_lines("relocated.csv")[1..] == [
      `C1,"2, 3",,,"1, 2",`,
      `C2,"1, 3",,,3; 2,`,
      `C3,"3, 2",,,2 and 1,`,
      `C4,"2, 3, 1",,,"1, 2, and 3",`,
      "C5,1,,,3,",
    ]
  })
}

test "a word like Clause or Annex may begin a list, and each of its items" with scenarios {
  testing = "Annex @\nTesting\n\n@.1 Test method\n{meter_rule}\n"
  before = "1 {key_clause}\n2 {log_clause}\n{testing.replace("@", "A")}"
  after = "1 {log_clause}\n2 {key_clause}\nAnnex A\n{level_clause}\n{testing.replace("@", "B")}"
  with_tool(() => {
    expect carry(before, after, "C1,\"Clause 1, Annex A\",,\nC2,§2 and A.1,,\nC3,Clauses 1 and 2,,")
      == summary("3 comments: 3 relocated, 0 orphaned", "1 warning")
    expect saved_lines("relocated.csv")[1..] == [
      `C1,"2, B",,,"Clause 1, Annex A",`,
      `C2,"1, B.1",,,§2 and A.1,`,
      `C3,"2, 1",,,Clauses 1 and 2,`,
    ]
  })
}

test "a new number that comes up again is left out" with scenarios {
  after = "1 {level_clause}\n2 {key_clause}{log_rule}\n"
  with_tool(() => {
    expect carry(three_clauses, after, "C1,\"1, 2\",,\nC2,\"1, 3, 2\",,\nC3,\"3, 1, 3\",,")
      == summary("3 comments: 3 relocated, 0 orphaned")
    expect saved_lines("relocated.csv")[1..]
      == [`C1,2,,,"1, 2",`, `C2,"2, 1",,,"1, 3, 2",`, `C3,"1, 2",,,"3, 1, 3",`]
  })
}

test "each clause of a list is followed with the same quote, and begins its notes" with scenarios {
  before = "1 Security\n\n1.1 {key_clause}\n1.2 {log_clause}\n2 {level_clause}"
  after = "1 {level_clause}\n2 Security\n\n2.1 {key_clause}\n3 {log_clause}"
  rows = "C1,\"1, 2\",audit log,\nC2,2 and 1,,\nC3,§1; 2; 1,antenna,\nC4,1 and 1,,"
  with_tool(() => {
    expect carry(before, after, rows) == summary("4 comments: 4 relocated, 0 orphaned")
    expect saved_lines("relocated.csv")[1..] == [
      `C1,"3, 1",audit log,,"1, 2",`
        + "old 1: the quote is in old 1.2; old 2: the quote isn't in the old clause",
      `C2,"1, 2",,,2 and 1,old 1: doesn't include old 1.2`,
      `C3,"2, 1",antenna,,§1; 2; 1,`
        + "old 1: the quote isn't in the old clause; old 1: doesn't include old 1.2",
      "C4,2,,,1 and 1,doesn't include old 1.2",
    ]
  })
}

test "a list notes which of its clauses changed a keyword or its standing" with scenarios {
  after = "1 {key_clause.replace("shall", "may")}\n2 {level_clause}\n"
    + "Annex A\n(informative)\n\nA.1 {log_clause}"
  with_tool(() => {
    expect carry(three_clauses, after, "C1,\"1, 2, 3\",,\nC2,2,,")
      == summary("2 comments: 2 relocated, 0 orphaned", "3 warnings")
    expect saved_lines("relocated.csv")[1..] == [
      `C1,"1, A.1, 2",,,"1, 2, 3",`
        + "\"old 1: {keyword_note}; old 2: was binding, now informative\"",
      `C2,A.1,,,2,"was binding, now informative"`,
    ]
  })
}

test "a list is orphaned if any item isn't a clause" with scenarios {
  bad = [`C1,"1,2",,`, "C2,1-3,,", `C3,"1, 9",,`, `C4,"1, Table 1",,`, "C5,1 and,,"]
  with_tool(() => {
    expect carry(three_clauses, rotated_clauses, "{bad.join("\n")}\nC6,1;2,,")
      == summary("6 comments: 1 relocated, 5 orphaned")
    expect saved_lines("orphaned.csv")[1..]
      == bad.map(row => "{row},the old draft has no such clause")
    expect saved_lines("relocated.csv")[1..] == [`C6,"2, 3",,,1;2,`]
  })
}

test "a sheet that's separated by semicolons can have lists" with scenarios {
  with_tool(() => {
    write_file("old.md", three_clauses)
    write_file("new.md", rotated_clauses)
    write_file("comments.csv", "id;clause;quote;comment\nC1;\"1; 3\";;\nC2;2, 3;;\n")
    expect run_command(command) == summary("2 comments: 2 relocated, 0 orphaned")
    expect saved_lines("relocated.csv")[1..] == [`C1;2, 1;;;"1; 3";`, "C2;3, 1;;;2, 3;"]
  })
}

test "a list goes on without a clause that vanished, and is orphaned if all did" with scenarios {
  with_tool(() => {
    expect carry(three_clauses, "5 {log_clause}", "C1,1 and 2,,\nC2,3 and 1,,")
      == summary("2 comments: 1 relocated, 1 orphaned", "2 warnings")
    expect saved_lines("relocated.csv")[1..] == ["C1,5,,,1 and 2,old 1: {clause_vanished_note}"]
    expect saved_lines("orphaned.csv")[1..]
      == ["C2,3 and 1,,,old 3: {clause_vanished_note}; old 1: {clause_vanished_note}"]
  })
}

test "a list gets just the numbers and notes that its clauses get alone" (seed: u32) {
  var rng = random.new(seed)
  tracked = Tracking.new(samples.random_sections(seed))
  old_draft = tracked.compared.old_draft
  quote = ["", "", "session key", "shall", "General"][rng.below(5)]
  items = List.filled_by(2 + rng.below(4), _ => old_draft.number(rng.below(old_draft.clauses.size)))
  found = steps.fates(tracked, [items.join(", ")] + items, [quote])
  expect found[0] == plain_lists.fate(items, found[1..])
}

// Old 1 fits 1 and 3, old 2 fits 2 and 4, and old 3 is now 5.
const copied_clauses =
  "1 {key_clause}\n2 {log_clause}\n3 {key_clause}\n4 {log_clause}\n5 {level_clause}"

test "a list is orphaned while any of its clauses awaits a choice" with scenarios {
  with_tool(() => {
    expect carry(three_clauses, copied_clauses, "C1,3; 2; 1,,")
      == summary("1 comment: 0 relocated, 1 orphaned", waiting: 1)
    expect saved_lines("orphaned.csv")[1..]
      == [`C1,3; 2; 1,,,"old 2: awaiting a choice of 2, 4; old 1: awaiting a choice of 1, 3"`]
  })
}

test "each clause of a list has its own row in choices.csv, and its own answer" with scenarios {
  with_tool(() => {
    expect carry(three_clauses, copied_clauses, "C1,Clause 2; 3; 1; 2,,").exit_code == 1
    expect saved_lines("choices.csv")[1..] == [`C1,2,"2, 4",`, `C1,1,"1, 3",`]

    declined = "the editor chose none of the candidates"
    (second, first, file, clause, note) = each(
      ("4", "1", "relocated.csv", `"4, 5, 1"`, ""),
      ("orphan", "3", "relocated.csv", `"5, 3"`, "old 2: {declined}"),
      ("orphan", "orphan", "relocated.csv", "5", "old 2: {declined}; old 1: {declined}"),
      ("", "3", "orphaned.csv", "", `"old 2: awaiting a choice of 2, 4"`),
    )
    write_file("answers", "id,old_clause,choice\nC1,§1,{first}\nC1,2,{second}")
    expect run_command("{command}/again --choices answers").exit_code == u8(second == "")
    row = if clause == "" { "C1,Clause 2; 3; 1; 2,,," } else { "C1,{clause},,,Clause 2; 3; 1; 2," }
    expect saved_lines("again/{file}")[1..] == [row + note]
    expect saved_lines("again/choices.csv")[1..]
      == [`C1,2,"2, 4",` + second, `C1,1,"1, 3",` + first]

    _ = run_command("{command}/third --choices out/again/choices.csv")
    expect saved_lines("third/{file}") == saved_lines("again/{file}")
  })
}

test "one file of answers can settle some lists, and leave another waiting" with scenarios {
  both = "1 {key_clause}\n2 {log_clause}\n"
  rows = "C1,\"1, 2\",,\nC2,3 and 2,,\nC3,1; 2,,"
  with_tool(() => {
    write_file("answers", "id,old_clause,choice\nC1,1,3\nC1,2,2\nC2,,4\nC3,1,orphan\n")
    expect carry(
      "{both}3 {radio_clause}",
      "{both}3 {key_clause}\n4 {log_clause}",
      rows,
      "--choices answers",
    ) == summary("3 comments: 2 relocated, 1 orphaned", waiting: 1)
    expect saved_lines("relocated.csv")[1..]
      == [`C1,"3, 2",,,"1, 2",`, "C2,4,,,3 and 2,old 3: {clause_vanished_note}"]
    expect saved_lines("orphaned.csv")[1..] == [
      `C3,1; 2,,,"old 1: the editor chose none of the candidates; old 2: awaiting a choice of 2, 4"`,
    ]
  })
}

test "an answer needn't name its clause if its comment has one question" with scenarios {
  with_tool(() => {
    write_file(
      "answers",
      each("id,choice\nC1,3\nC2,4\nC3,2", "id,old_clause,choice\nC1,,3\nC2,ignored,4\nC3,2; 2,2"),
    )
    expect carry(three_clauses, copied_clauses, "C1,3; 1,,\nC2,2,,\nC3,2; 2,,", "--choices answers")
      == summary("3 comments: 3 relocated, 0 orphaned")
    expect saved_lines("relocated.csv")[1..] == [`C1,"5, 3",,,3; 1,`, "C2,4,,,2,", "C3,2,,,2; 2,"]
  })
}

test "an answer that doesn't fit one clause of a list is refused" with scenarios {
  which = "line 2: old_clause has to name a clause that comment C1 has a question about: 1, 2"
  (answers, message) = each(
    ("id,choice\nC1,3", which),
    ("id,old_clause,choice\nC1,{each("", "3", "9", "1; 2; 3")},orphan", which),
    ("id,old_clause,choice\nC2,3,1", which.replace("C1", "C2").trim_suffix(", 2")),
    ("id,old_clause,choice\nC1,2,3", "line 2: the choice has to be 2, 4 or orphan"),
    ("id,old_clause,choice\nC1,1,3\nC1,1,1", "line 3: comment C1 already has a choice"),
  )
  with_tool(() => {
    write_file("answers", answers)
    expect carry(three_clauses, copied_clauses, "C1,1; 2; 3,,\nC2,1; 3,,", "--choices answers")
      == refusal(2, "answers: {message}")
  })
}

test "at a terminal, the editor is asked about each clause of a list in turn" with scenarios {
  with_tool(() => {
    _ = carry(three_clauses, copied_clauses, "C1,2 and 1,,\nC2,2 and 1,,")
    asked = run_command("{command}/again", input: "4\n1\norphan\norphan\n", has_terminal: true)
    expect asked.exit_code == 0
    expect asked.stdout.contains("  This is only about its clause 2.\n  was on 2: Logs")
    expect asked.stdout.contains("  This is only about its clause 1.\n  was on 1: Keys")
    expect saved_lines("again/relocated.csv")[1..] == [`C1,"4, 1",,,2 and 1,`]
    expect saved_lines("again/orphaned.csv")[1..] == [
      "C2,2 and 1,,,old 2: the editor chose none of the candidates; "
        + "old 1: the editor chose none of the candidates",
    ]
  })
}
