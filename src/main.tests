// These tests run the real main on a simulated machine, and cover the command as a whole. A rule's
// tests are beside the module that has the rule, and borrow these helpers to run the command.
import server/scenarios {
  CommandResult, check_all_or_nothing, check_concurrent, read_file, run_command, write_file,
}
import ./samples { clock, draft_text, keys, logs, power, reserved }

pub const command = "old.md new.md comments.csv --out out"

pub const keyword_note = "a word like shall or may changed: see warnings.txt"
pub const clause_vanished_note = "the clause's words weren't found in the new draft"
pub const quote_vanished_note = "the quoted words weren't found in the new draft"

// Plays a scene on a machine that has two drafts and a sheet. Comment C needs a choice.
pub fn with_tool(scene: fn()) {
  scenarios.run(main, autostart: false, () => {
    write_file("old.md", draft_text([keys, logs, power, reserved]))
    write_file("new.md", draft_text([
      logs,
      keys.replace("shall", "may"),
      reserved,
      clock,
      reserved,
    ]))
    write_file("comments.csv", "id,clause,text\nA,2,Why?\nB,3,How far?\nC,4,Always?\n")
    scene()
  })
}

pub fn saved_lines(name: Str) -> List<Text> {
  text = read_file("out/{name}") else panic("the file was saved")
  text.lines().map(line => "{line}")
}

pub fn refusal(exit_code: u8, message: Str) -> CommandResult {
  CommandResult { exit_code, stderr: "carry: {message}\n" }
}

// Runs the command on other drafts. Each of the `rows` has an id, a clause, a quote and a comment.
pub fn carry(before: Str, after: Str, rows: Str, options: Str = "") -> CommandResult {
  write_file("old.md", before)
  write_file("new.md", after)
  write_file("comments.csv", "id,clause,quote,comment\n{rows}\n")
  run_command("{command} {options}".trim())
}

// What's printed, given the counts on the first two lines, and how many comments await a choice.
pub fn summary(counts: Str, warnings: Str = "0 warnings", waiting: Int = 0) -> CommandResult {
  var stdout = "{counts}\n{warnings} about words like shall and may\n"
  if waiting > 0 {
    stdout.add("{waiting.with_noun("comment is", "comments are")} orphaned until you choose.\n")
    stdout.add("Fill in choices.csv in out, and pass it to another run with --choices.\n")
  }

  CommandResult { exit_code: u8(waiting > 0), stdout }
}

test "each comment is relocated or orphaned" with scenarios {
  with_tool(() => {
    expect run_command(command).stdout.lines()[..2]
      == ["3 comments: 1 relocated, 2 orphaned", "2 warnings about words like shall and may"]
    expect saved_lines("relocated.csv") == ["id,clause,text,old_clause,carry_note", "A,1,Why?,2,"]
    expect saved_lines("orphaned.csv") == [
      "id,clause,text,carry_note",
      "B,3,How far?,the clause's words weren't found in the new draft",
      `C,4,Always?,"awaiting a choice of 3, 5"`,
    ]
  })
}

test "the table of clause numbers is saved" with scenarios {
  with_tool(() => {
    expect run_command(command).stderr == ""
    expect saved_lines("clauses.csv") == [
      "old_clause,new_clause,change,wording,score",
      "1,2,moved,changed,17",
      "2,1,moved,same,20",
      "3,,vanished,,",
      "4,3,ambiguous,same,22",
      "4,5,ambiguous,same,22",
      ",4,added,,",
    ]
  })
}

test "a warning shows both sentences" with scenarios {
  with_tool(() => {
    _ = run_command(command)
    expect saved_lines("warnings.txt") == [
      "Changed: shall -> may (old 1, new 2)",
      "  old: Each station shall replace its session key once every hour",
      "  new: Each station may replace its session key once every hour",
      "",
      "Removed: should (old 3)",
      "  old: Transmit power should fall when a nearby radar is detected on the channel",
    ]
  })
}

test "a draft that can't be read is refused, and nothing is saved" with scenarios {
  with_tool(() => {
    expect run_command(command.replace("new.md", "gone.md"))
      == refusal(2, "gone.md: no such file or folder")
    write_file("new.md", "4 Four\n\n2 Two")
    expect run_command(command) == refusal(
      2,
      "new.md: line 3: clause 2 can't follow clause 4 on line 1. "
        + "If one of those lines doesn't start a clause, indent it",
    )
    expect read_file("out/clauses.csv") is none
  })
}

test "earlier results are never overwritten" with scenarios {
  with_tool(() => {
    _ = run_command(command)
    write_file("out/clauses.csv", "edited")
    expect run_command(command)
      == refusal(3, "out already exists. Name a new folder for the results")
    expect saved_lines("clauses.csv") == ["edited"]
  })
}

test "whatever fails, all of the results are saved or none" with scenarios {
  with_tool(() => check_all_or_nothing(command))
}

test "two runs into one folder don't mix their results" with scenarios {
  with_tool(() => check_concurrent(command, command.replace("new.md", "old.md"), busy: ["busy"]))
}

test "an item that moves between lead-ins with full stops is reported" with scenarios {
  first = "1 Keys\nThe sensor shall do the following.\n- replace its session key every hour\n"
  second = "\n2 Logs\nThe sensor may do the following.\n- record each failed attempt to join\n"
  item = "- erase the previous key at once\n"
  with_tool(() => {
    expect carry(
      first + item + second,
      first + second + item,
      "C1,1,erase the previous key,Say how.",
    ) == summary("1 comment: 1 relocated, 0 orphaned", "1 warning")
    expect saved_lines("relocated.csv")[1]
      == "C1,2,erase the previous key,Say how.,1,{keyword_note}"
  })
}

test "an item that leaves a lead-in with an abbreviation is reported" with scenarios {
  lists = [
    (
      "1 Features\nThe device shall support the features in Fig. 3:\n- secure boot with signed images\n",
      "\nThe device may support the features in Fig. 4:\n- export of logs over serial\n",
      "remote wipe of stored keys",
    ),
    (
      "2 Transports\nEach gateway shall offer these transports (e.g. TLS):\n- mutual authentication by certificate\n",
      "\nEach bridge may offer other channels (e.g. SSH):\n- tunnels through a proxy\n",
      "session resumption using tickets",
    ),
    (
      "3 Reports\nEvery meter shall report these readings (see: Table 1):\n- battery voltage at noon\n",
      "\nAny logger may keep further values (see: Table 2):\n- hours since last reset\n",
      "ambient temperature in kelvin",
    ),
  ]
  with_tool(() => {
    expect carry(
      lists.map(((first, second, item)) => "{first}- {item}\n{second}").join("\n"),
      lists.map(((first, second, item)) => "{first}{second}- {item}\n").join("\n"),
      List.filled_by(3, at => "C{at},{at + 1},{lists[at].2},").join("\n"),
    ) == summary("3 comments: 3 relocated, 0 orphaned", "3 warnings")
    expect saved_lines("relocated.csv")[1..]
      == List.filled_by(3, at => "C{at},{at + 1},{lists[at].2},,{at + 1},{keyword_note}")
    expect saved_lines("warnings.txt").chunks(4).map(lines => lines[0])
      == List.filled_by(3, at => "Changed: shall -> may (old {at + 1}, new {at + 1})")
  })
}

test "features that trade Required and Optional are each reported by name" with scenarios {
  (template, boot, wipe) = each(
    (
      "1 Features\n| Secure boot | Checks each image. | @ |\n| Remote wipe | Erases the keys. | # |\n",
      "Secure boot | Checks each image. |",
      "Remote wipe | Erases the keys. |",
    ),
    ("1 Features\nSecure boot:\n  @.\nRemote wipe:\n  #.\n", "Secure boot:", "Remote wipe:"),
  )
  with_tool(() => {
    expect carry(
      template.replace("@", "Required").replace("#", "Optional"),
      template.replace("@", "Optional").replace("#", "Required"),
      "C1,1,,",
    ) == summary("1 comment: 1 relocated, 0 orphaned", "2 warnings")
    expect saved_lines("relocated.csv")[1..] == ["C1,1,,,1,{keyword_note}"]
    expect saved_lines("warnings.txt") == [
      "Changed: required -> optional (old 1, new 1)",
      "  old: {boot} Required",
      "  new: {boot} Optional",
      "",
      "Changed: optional -> required (old 1, new 1)",
      "  old: {wipe} Optional",
      "  new: {wipe} Required",
    ]
  })
}
