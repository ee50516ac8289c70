// These tests run the real main on a simulated machine.
import server/scenarios {
  CommandResult, check_all_or_nothing, check_concurrent, read_file, run_command, write_file,
}
import ./samples { clock, draft_text, keys, logs, power, reserved }

const command = "old.md new.md comments.csv --out out"

fn with_tool(scene: fn()) {
  scenarios.run(main, autostart: false, () => {
    write_file("old.md", draft_text([keys, logs, power, reserved]))
    write_file("new.md", draft_text([
      logs,
      keys.replace("shall", "may"),
      reserved,
      clock,
      reserved,
    ]))
    write_file("comments.csv", "id,clause,text\nA,2,Why?\nB,3,How far?\nC,4,Always?\n")
    scene()
  })
}

fn saved_lines(name: Str) -> List<Text> {
  text = read_file("out/{name}") else panic("the file was saved")
  text.lines().map(line => "{line}")
}

fn refusal(exit_code: u8, message: Str) -> CommandResult {
  CommandResult { exit_code, stderr: "carry: {message}\n" }
}

test "each comment is relocated or orphaned" with scenarios {
  with_tool(() => {
    expect run_command(command).stdout.lines()[..2]
      == ["3 comments: 1 relocated, 2 orphaned", "2 warnings about words like shall and may"]
    expect saved_lines("relocated.csv") == ["id,clause,text,old_clause,carry_note", "A,1,Why?,2,"]
    expect saved_lines("orphaned.csv") == [
      "id,clause,text,carry_note",
      "B,3,How far?,the clause's words weren't found in the new draft",
      `C,4,Always?,"awaiting a choice of 3, 5"`,
    ]
  })
}

test "the table of clause numbers is saved" with scenarios {
  with_tool(() => {
    expect run_command(command).stderr == ""
    expect saved_lines("clauses.csv") == [
      "old_clause,new_clause,change,wording,score",
      "1,2,moved,changed,17",
      "2,1,moved,same,20",
      "3,,vanished,,",
      "4,3,ambiguous,same,22",
      "4,5,ambiguous,same,22",
      ",4,added,,",
    ]
  })
}

test "a warning shows both sentences" with scenarios {
  with_tool(() => {
    _ = run_command(command)
    expect saved_lines("warnings.txt") == [
      "Changed: shall -> may (old 1, new 2)",
      "  old: Each station shall replace its session key once every hour",
      "  new: Each station may replace its session key once every hour",
      "",
      "Removed: should (old 3)",
      "  old: Transmit power should fall when a nearby radar is detected on the channel",
    ]
  })
}

test "a draft that can't be read is refused, and nothing is saved" with scenarios {
  with_tool(() => {
    expect run_command(command.replace("new.md", "gone.md"))
      == refusal(2, "gone.md: no such file or folder")
    write_file("new.md", "4 Four\n\n2 Two")
    expect run_command(command) == refusal(
      2,
      "new.md: line 3: clause 2 can't follow clause 4 on line 1. "
        + "If one of those lines doesn't start a clause, indent it",
    )
    expect read_file("out/clauses.csv") is none
  })
}

test "earlier results are never overwritten" with scenarios {
  with_tool(() => {
    _ = run_command(command)
    write_file("out/clauses.csv", "edited")
    expect run_command(command)
      == refusal(3, "out already exists. Name a new folder for the results")
    expect saved_lines("clauses.csv") == ["edited"]
  })
}

test "whatever fails, all of the results are saved or none" with scenarios {
  with_tool(() => check_all_or_nothing(command))
}

test "two runs into one folder don't mix their results" with scenarios {
  with_tool(() => check_concurrent(command, command.replace("new.md", "old.md"), busy: ["busy"]))
}
