// These tests run the real main on a simulated machine, and cover the command as a whole. A rule's
// tests are beside the module that has the rule, and borrow these helpers to run the command.
import server/scenarios {
  CommandResult, check_all_or_nothing, check_concurrent, read_file, run_command, write_file,
}
import ./samples { clock, draft_text, keys, logs, power, reserved }
import ./sensor_standard { key_clause, key_rule, log_clause, log_rule, radio_clause }

pub const command = "old.md new.md comments.csv --out out"

pub const keyword_note = "a word like shall or may changed: see warnings.txt"
pub const clause_vanished_note = "the clause's words weren't found in the new draft"
pub const quote_vanished_note = "the quoted words weren't found in the new draft"

// Plays a scene on a machine that has two drafts and a sheet. Comment C needs a choice.
pub fn with_tool(scene: fn()) {
  scenarios.run(main, autostart: false, () => {
    write_file("old.md", draft_text([keys, logs, power, reserved]))
    write_file("new.md", draft_text([
      logs,
      keys.replace("shall", "may"),
      reserved,
      clock,
      reserved,
    ]))
    write_file("comments.csv", "id,clause,text\nA,2,Why?\nB,3,How far?\nC,4,Always?\n")
    scene()
  })
}

pub fn saved_lines(name: Str) -> List<Text> {
  text = read_file("out/{name}") else panic("the file was saved")
  text.lines().map(line => "{line}")
}

pub fn refusal(exit_code: u8, message: Str) -> CommandResult {
  CommandResult { exit_code, stderr: "carry: {message}\n" }
}

// Runs the command on other drafts. Each of the `rows` has an id, a clause, a quote and a comment.
pub fn carry(before: Str, after: Str, rows: Str, options: Str = "") -> CommandResult {
  write_file("old.md", before)
  write_file("new.md", after)
  write_file("comments.csv", "id,clause,quote,comment\n{rows}\n")
  run_command("{command} {options}".trim())
}

// What's printed, given the counts on the first two lines, and how many comments await a choice.
pub fn summary(counts: Str, warnings: Str = "0 warnings", waiting: Int = 0) -> CommandResult {
  var stdout = "{counts}\n{warnings} about words like shall and may\n"
  if waiting > 0 {
    stdout.add("{waiting.with_noun("comment is", "comments are")} orphaned until you choose.\n")
    stdout.add("Fill in choices.csv in out, and pass it to another run with --choices.\n")
  }

  CommandResult { exit_code: u8(waiting > 0), stdout }
}

test "each comment is relocated or orphaned" with scenarios {
  with_tool(() => {
    expect run_command(command).stdout.lines()[..2]
      == ["3 comments: 1 relocated, 2 orphaned", "2 warnings about words like shall and may"]
    expect saved_lines("relocated.csv") == ["id,clause,text,old_clause,carry_note", "A,1,Why?,2,"]
    expect saved_lines("orphaned.csv") == [
      "id,clause,text,carry_note",
      "B,3,How far?,the clause's words weren't found in the new draft",
      `C,4,Always?,"awaiting a choice of 3, 5"`,
    ]
  })
}

test "the table of clause numbers is saved" with scenarios {
  with_tool(() => {
    expect run_command(command).stderr == ""
    expect saved_lines("clauses.csv") == [
      "old_clause,new_clause,change,wording,score",
      "1,2,moved,changed,17",
      "2,1,moved,same,20",
      "3,,vanished,,",
      "4,3,ambiguous,same,22",
      "4,5,ambiguous,same,22",
      ",4,added,,",
    ]
  })
}

test "a warning shows both sentences" with scenarios {
  with_tool(() => {
    _ = run_command(command)
    expect saved_lines("warnings.txt") == [
      "Changed: shall -> may (old 1, new 2)",
      "  old: Each station shall replace its session key once every hour",
      "  new: Each station may replace its session key once every hour",
      "",
      "Removed: should (old 3)",
      "  old: Transmit power should fall when a nearby radar is detected on the channel",
    ]
  })
}

test "a draft that can't be read is refused, and nothing is saved" with scenarios {
  with_tool(() => {
    expect run_command(command.replace("new.md", "gone.md"))
      == refusal(2, "gone.md: no such file or folder")
    write_file("new.md", "4 Four\n\n2 Two")
    expect run_command(command) == refusal(
      2,
      "new.md: line 3: clause 2 can't follow clause 4 on line 1. "
        + "If one of those lines doesn't start a clause, indent it",
    )
    expect read_file("out/clauses.csv") is none
  })
}

test "a sheet that has an id twice is refused, and nothing is saved" with scenarios {
  draft = "1 {key_clause}\n2 {log_clause}\n3 {radio_clause}"
  with_tool(() => {
    expect carry(draft, draft, "C1,1,,Why?\nC1,2,,How?")
      == refusal(2, "comments.csv: line 3: the id C1 is used twice")
    expect read_file("out/relocated.csv") is none
  })
}

test "earlier results are never overwritten" with scenarios {
  with_tool(() => {
    _ = run_command(command)
    write_file("out/clauses.csv", "edited")
    expect run_command(command)
      == refusal(3, "out already exists. Name a new folder for the results")
    expect saved_lines("clauses.csv") == ["edited"]
  })
}

test "relocated comments can be carried on to a third draft" with scenarios {
  pairing = "Do this:\n\n1. Open the cover.\n2. Press the button.\n\n```\n# 60 seconds later\n```\n"
  first = "# Sensor standard\n\n## 1 {key_clause}\n## 2 Pairing\n{pairing}\n## 3 {log_clause}"
  second = "# Sensor standard\n\n## **1\\. Logs**\n{log_rule}\n\n## **2\\. Keys**\n{key_rule}\n\n"
    + "## **3\\. Pairing**\n{pairing}"
  with_tool(() => {
    write_file("old.md", first)
    write_file("new.md", second)
    write_file("third.md", "1 Pairing\n{pairing}\n2 {log_clause}\n3 {radio_clause}\n4 {key_clause}")
    write_file("comments.csv", "ID\tClause\tComment\nC1\t1\tWhy?\nC2\t2\tHow?\nC3\t60\tWhen?\n")
    expect run_command(command) == summary("3 comments: 2 relocated, 1 orphaned")
    relocated = saved_lines("relocated.csv")
    expect relocated[1..] == ["C1\t2\tWhy?\t1\t", "C2\t3\tHow?\t2\t"]
    expect saved_lines("orphaned.csv")[1..] == ["C3\t60\tWhen?\tthe old draft has no such clause"]

    expect run_command("new.md third.md out/relocated.csv --out out/again")
      == summary("2 comments: 2 relocated, 0 orphaned")
    expect saved_lines("again/relocated.csv") == [
      "ID\tClause\tComment\told_clause\tcarry_note\told_clause_2\tcarry_note_2",
      "C1\t4\tWhy?\t1\t\t2\t",
      "C2\t1\tHow?\t2\t\t3\t",
    ]

    expect run_command(command)
      == refusal(3, "out already exists. Name a new folder for the results")
    expect saved_lines("relocated.csv") == relocated
  })
}

test "whatever fails, all of the results are saved or none" with scenarios {
  with_tool(() => check_all_or_nothing(command))
}

test "two runs into one folder don't mix their results" with scenarios {
  with_tool(() => check_concurrent(command, command.replace("new.md", "old.md"), busy: ["busy"]))
}
