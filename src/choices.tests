// When the editor is asked to choose, and how the answers are given.
import random
import server/scenarios { read_file, run_command, write_file }
import ./main { carry, command, refusal, saved_lines, summary, with_tool }
import ./samples { clock, keys, logs, reserved }
import ./sensor_standard { key_clause, key_rule, log_clause, log_rule, radio_clause }
import ./steps { outcome }

test "the editor is asked about equally good destinations" {
  expect outcome([reserved], [reserved, clock, reserved], each("", "zero")) == "ask 1, 3"
  expect outcome(["{keys} {logs}"], [keys, logs]) == "ask 1, 2"
  expect outcome(["{keys} {reserved}"], [keys, reserved], "shall") == "ask 1, 2"
  expect outcome(["{keys} {reserved}"], [keys], "shall") == "ask 1"
}

test "a word that happens to follow one copy doesn't settle a tie" {
  expect outcome(["{reserved} {keys}"], ["{reserved} Each bit counts.", reserved], "zero")
    == "ask 1, 2"
}

test "the editor is asked if the words survive only as another clause's" {
  kept = "{logs} {reserved}"
  expect outcome(["{keys} {reserved}", kept], [keys, kept], "set to zero") == "ask 2"
}

test "a comment on a repeated clause is offered every copy that remains" (seed: u32) {
  var rng = random.new(seed)
  text = ["Void", reserved, "Bits\n{reserved} {keys}"][rng.below(3)]
  (old_count, quote) = (2 + rng.below(3), ["", "zero"][rng.below(2)])

  // What remains may have been reworded or merged.
  left = [text, text.replace("receipt", "arrival"), "{text}. {logs}"][rng.below(3)]
  after = List.filled(rng.below(old_count), left)
  for from in 0..old_count {
    found = outcome(List.filled(old_count, text) + [clock], after + [clock], quote, "{from + 1}")
    if after.is_empty() {
      expect found.ends_with("_vanished")
    } else {
      expect found == "ask {List.filled_by(after.size, to => "{to + 1}").join(", ")}"
    }
  }
}

test "the copy that remains is offered even if a twin took all of its words" {
  before: List<Text> = ["Gain +5, offset +2 degrees.", "Gain: -5; offset: -2 degrees."]
  expect outcome(before, [before[0]], clause: each("1", "2")) == "ask 1"
}

test "if one of two clauses with the same words is deleted, the editor chooses" with scenarios {
  limit = "Limit\nThe offset shall stay within +5 degrees.\n"
  before = "1 {limit}\n2 {limit.replace("+", "-")}"
  with_tool(() => {
    expect carry(before, "1 {limit}", "C1,1,,Too high.\nC2,2,,Too low.")
      == summary("2 comments: 0 relocated, 2 orphaned", waiting: 2)

    expect saved_lines("choices.csv")[1..] == ["C1,1,1,", "C2,2,1,"]
    expect saved_lines("clauses.csv")[1..] == ["1,1,merged,same,16", "2,1,merged,changed,16"]
  })
}

test "a restatement doesn't hide a tie between exact copies" with scenarios {
  after = "1 Relays\n{key_rule.replace("shall", "may")}\n\n"
    + "2 Sensors\n{key_rule}\n\n3 Meters\n{key_rule}\n\n4 {log_clause}"
  with_tool(() => {
    expect carry("1 Keys\n{key_rule} {log_rule}\n", after, "C1,1,session key,Give its length.")
      == summary("1 comment: 0 relocated, 1 orphaned", "1 warning", waiting: 1)

    expect saved_lines("choices.csv")[1..] == [`C1,1,"2, 3",`]
  })
}

test "the editor's choice settles a tie" with scenarios {
  with_tool(() => {
    expect run_command(command.replace("out out", "out first")).exit_code == 1
    blank = read_file("first/choices.csv") else panic("the file was saved")
    expect blank == "id,old_clause,candidates,choice\r\nC,4,\"3, 5\",\r\n"

    (choice, file, row) = each(
      ("5", "relocated.csv", "C,5,Always?,4,"),
      ("orphan", "orphaned.csv", "C,4,Always?,the editor chose none of the candidates"),
    )
    write_file("first/choices.csv", "{blank.trim_end()}{choice}")
    expect run_command("{command} --choices first/choices.csv").exit_code == 0
    expect saved_lines(file).last() == row
    expect saved_lines("choices.csv")[1] == "C,4,\"3, 5\",{choice}"
  })
}

test "at a terminal, the editor is asked until the answer is valid" with scenarios {
  with_tool(() => {
    asked = run_command(command, input: "4\n5\n", has_terminal: true)
    expect asked.exit_code == 0 and asked.stdout.count("Choose 3, 5 or orphan") == 2
    expect asked.stdout.contains("  fits 5: Reserved bits")
    expect saved_lines("relocated.csv").last() == "C,5,Always?,4,"
  })
}

test "a question that's skipped stays open" with scenarios {
  with_tool(() => {
    expect run_command(command, input: each("", "\n"), has_terminal: true).exit_code == 1
    expect saved_lines("orphaned.csv").size == 3
  })
}

test "a choice that wasn't offered is refused" with scenarios {
  with_tool(() => {
    (rows, message) = each(
      ("C,4", "line 2: the choice has to be 3, 5 or orphan"),
      ("A,3", "line 2: there's no question about a comment A"),
      ("C,3\nC,5", "line 3: comment C already has a choice"),
    )
    write_file("answers", "id,choice\n{rows}")
    expect run_command("{command} --choices answers") == refusal(2, "answers: {message}")
  })
}

test "a copy of another clause is refused too, and nothing is saved" with scenarios {
  both = "1 {key_clause}\n2 {log_clause}\n"
  with_tool(() => {
    write_file("answers", "id,choice\nC1,2\n")
    expect carry(
      "{both}3 {radio_clause}",
      "{both}3 {key_clause}\n4 {log_clause}",
      "C1,1,,",
      "--choices answers",
    ) == refusal(2, "answers: line 2: the choice has to be 1, 3 or orphan")
    expect read_file("out/relocated.csv") is none
  })
}
