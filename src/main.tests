// These tests run the real main on a simulated machine, and cover the command as a whole. A rule's
// tests are beside the module that has the rule, and borrow these helpers to run the command.
import server/scenarios {
  CommandResult, check_all_or_nothing, check_concurrent, read_file, run_command, write_file,
}
import ./samples { clock, draft_text, keys, logs, power, reserved }

pub const command = "old.md new.md comments.csv --out out"

pub const keyword_note = "a word like shall or may changed: see warnings.txt"
pub const clause_vanished_note = "the clause's words weren't found in the new draft"
pub const quote_vanished_note = "the quoted words weren't found in the new draft"

// Plays a scene on a machine that has two drafts and a sheet. Comment C needs a choice.
pub fn with_tool(scene: fn()) {
  scenarios.run(main, autostart: false, () => {
    write_file("old.md", draft_text([keys, logs, power, reserved]))
    write_file("new.md", draft_text([
      logs,
      keys.replace("shall", "may"),
      reserved,
      clock,
      reserved,
    ]))
    write_file("comments.csv", "id,clause,text\nA,2,Why?\nB,3,How far?\nC,4,Always?\n")
    scene()
  })
}

pub fn saved_lines(name: Str) -> List<Text> {
  text = read_file("out/{name}") else panic("the file was saved")
  text.lines().map(line => "{line}")
}

pub fn refusal(exit_code: u8, message: Str) -> CommandResult {
  CommandResult { exit_code, stderr: "carry: {message}\n" }
}

// Runs the command on other drafts. Each of the `rows` has an id, a clause, a quote and a comment.
pub fn carry(before: Str, after: Str, rows: Str, options: Str = "") -> CommandResult {
  write_file("old.md", before)
  write_file("new.md", after)
  write_file("comments.csv", "id,clause,quote,comment\n{rows}\n")
  run_command("{command} {options}".trim())
}

// What's printed, given the counts on the first two lines, and how many comments await a choice.
pub fn summary(counts: Str, warnings: Str = "0 warnings", waiting: Int = 0) -> CommandResult {
  var stdout = "{counts}\n{warnings} about words like shall and may\n"
  if waiting > 0 {
    stdout.add("{waiting.with_noun("comment is", "comments are")} orphaned until you choose.\n")
    stdout.add("Fill in choices.csv in out, and pass it to another run with --choices.\n")
  }

  CommandResult { exit_code: u8(waiting > 0), stdout }
}

test "each comment is relocated or orphaned" with scenarios {
  with_tool(() => {
    expect run_command(command).stdout.lines()[..2]
      == ["3 comments: 1 relocated, 2 orphaned", "2 warnings about words like shall and may"]
    expect saved_lines("relocated.csv") == ["id,clause,text,old_clause,carry_note", "A,1,Why?,2,"]
    expect saved_lines("orphaned.csv") == [
      "id,clause,text,carry_note",
      "B,3,How far?,the clause's words weren't found in the new draft",
      `C,4,Always?,"awaiting a choice of 3, 5"`,
    ]
  })
}

test "the table of clause numbers is saved" with scenarios {
  with_tool(() => {
    expect run_command(command).stderr == ""
    expect saved_lines("clauses.csv") == [
      "old_clause,new_clause,change,wording,score",
      "1,2,moved,changed,17",
      "2,1,moved,same,20",
      "3,,vanished,,",
      "4,3,ambiguous,same,22",
      "4,5,ambiguous,same,22",
      ",4,added,,",
    ]
  })
}

test "a warning shows both sentences" with scenarios {
  with_tool(() => {
    _ = run_command(command)
    expect saved_lines("warnings.txt") == [
      "Changed: shall -> may (old 1, new 2)",
      "  old: Each station shall replace its session key once every hour",
      "  new: Each station may replace its session key once every hour",
      "",
      "Removed: should (old 3)",
      "  old: Transmit power should fall when a nearby radar is detected on the channel",
    ]
  })
}

test "a draft that can't be read is refused, and nothing is saved" with scenarios {
  with_tool(() => {
    expect run_command(command.replace("new.md", "gone.md"))
      == refusal(2, "gone.md: no such file or folder")
    write_file("new.md", "4 Four\n\n2 Two")
    expect run_command(command) == refusal(
      2,
      "new.md: line 3: clause 2 can't follow clause 4 on line 1. "
        + "If one of those lines doesn't start a clause, indent it",
    )
    expect read_file("out/clauses.csv") is none
  })
}

test "earlier results are never overwritten" with scenarios {
  with_tool(() => {
    _ = run_command(command)
    write_file("out/clauses.csv", "edited")
    expect run_command(command)
      == refusal(3, "out already exists. Name a new folder for the results")
    expect saved_lines("clauses.csv") == ["edited"]
  })
}

test "whatever fails, all of the results are saved or none" with scenarios {
  with_tool(() => check_all_or_nothing(command))
}

test "two runs into one folder don't mix their results" with scenarios {
  with_tool(() => check_concurrent(command, command.replace("new.md", "old.md"), busy: ["busy"]))
}
