// These tests run the real main on a simulated machine, and cover the command as a whole. A rule's
// tests are beside the module that has the rule, and borrow these helpers to run the command.
import random
import server/scenarios {
  CommandResult, check_all_or_nothing, check_concurrent, read_file, run_command, write_file,
}
import ./samples { clock, draft_text, keys, logs, power, reserved }
import ./sensor_standard {
  backup_rule, battery_clause, frame_clause, key_clause, key_rule, level_clause, level_rule,
  log_clause, log_rule, pairing_clause, radio_clause, secret_rule, with_one_annex,
  with_second_annex,
}

pub const command = "old.md new.md comments.csv --out out"

pub const keyword_note = "a word like shall or may changed: see warnings.txt"
pub const clause_vanished_note = "the clause's words weren't found in the new draft"
pub const quote_vanished_note = "the quoted words weren't found in the new draft"

// Plays a scene on a machine that has two drafts and a sheet. Comment C needs a choice.
pub fn with_tool(scene: fn()) {
  scenarios.run(main, autostart: false, () => {
    write_file("old.md", draft_text([keys, logs, power, reserved]))
    write_file("new.md", draft_text([
      logs,
      keys.replace("shall", "may"),
      reserved,
      clock,
      reserved,
    ]))
    write_file("comments.csv", "id,clause,text\nA,2,Why?\nB,3,How far?\nC,4,Always?\n")
    scene()
  })
}

pub fn saved_lines(name: Str) -> List<Text> {
  text = read_file("out/{name}") else panic("the file was saved")
  text.lines().map(line => "{line}")
}

pub fn refusal(exit_code: u8, message: Str) -> CommandResult {
  CommandResult { exit_code, stderr: "carry: {message}\n" }
}

// Runs the command on other drafts. Each of the `rows` has an id, a clause, a quote and a comment.
pub fn carry(before: Str, after: Str, rows: Str, options: Str = "") -> CommandResult {
  write_file("old.md", before)
  write_file("new.md", after)
  write_file("comments.csv", "id,clause,quote,comment\n{rows}\n")
  run_command("{command} {options}".trim())
}

// What's printed, given the counts on the first two lines, and how many comments await a choice.
pub fn summary(counts: Str, warnings: Str = "0 warnings", waiting: Int = 0) -> CommandResult {
  var stdout = "{counts}\n{warnings} about words like shall and may\n"
  if waiting > 0 {
    stdout.add("{waiting.with_noun("comment is", "comments are")} orphaned until you choose.\n")
    stdout.add("Fill in choices.csv in out, and pass it to another run with --choices.\n")
  }

  CommandResult { exit_code: u8(waiting > 0), stdout }
}

test "each comment is relocated or orphaned" with scenarios {
  with_tool(() => {
    expect run_command(command).stdout.lines()[..2]
      == ["3 comments: 1 relocated, 2 orphaned", "2 warnings about words like shall and may"]
    expect saved_lines("relocated.csv") == ["id,clause,text,old_clause,carry_note", "A,1,Why?,2,"]
    expect saved_lines("orphaned.csv") == [
      "id,clause,text,carry_note",
      "B,3,How far?,the clause's words weren't found in the new draft",
      `C,4,Always?,"awaiting a choice of 3, 5"`,
    ]
  })
}

test "the table of clause numbers is saved" with scenarios {
  with_tool(() => {
    expect run_command(command).stderr == ""
    expect saved_lines("clauses.csv") == [
      "old_clause,new_clause,change,wording,score",
      "1,2,moved,changed,17",
      "2,1,moved,same,20",
      "3,,vanished,,",
      "4,3,ambiguous,same,22",
      "4,5,ambiguous,same,22",
      ",4,added,,",
    ]
  })
}

test "a warning shows both sentences" with scenarios {
  with_tool(() => {
    _ = run_command(command)
    expect saved_lines("warnings.txt") == [
      "Changed: shall -> may (old 1, new 2)",
      "  old: Each station shall replace its session key once every hour",
      "  new: Each station may replace its session key once every hour",
      "",
      "Removed: should (old 3)",
      "  old: Transmit power should fall when a nearby radar is detected on the channel",
    ]
  })
}

test "a draft that can't be read is refused, and nothing is saved" with scenarios {
  with_tool(() => {
    expect run_command(command.replace("new.md", "gone.md"))
      == refusal(2, "gone.md: no such file or folder")
    write_file("new.md", "4 Four\n\n2 Two")
    expect run_command(command) == refusal(
      2,
      "new.md: line 3: clause 2 can't follow clause 4 on line 1. "
        + "If one of those lines doesn't start a clause, indent it",
    )
    expect read_file("out/clauses.csv") is none
  })
}

test "earlier results are never overwritten" with scenarios {
  with_tool(() => {
    _ = run_command(command)
    write_file("out/clauses.csv", "edited")
    expect run_command(command)
      == refusal(3, "out already exists. Name a new folder for the results")
    expect saved_lines("clauses.csv") == ["edited"]
  })
}

test "whatever fails, all of the results are saved or none" with scenarios {
  with_tool(() => check_all_or_nothing(command))
}

test "two runs into one folder don't mix their results" with scenarios {
  with_tool(() => check_concurrent(command, command.replace("new.md", "old.md"), busy: ["busy"]))
}

test "an item that moves between lead-ins with full stops is reported" with scenarios {
  first = "1 Keys\nThe sensor shall do the following.\n- replace its session key every hour\n"
  second = "\n2 Logs\nThe sensor may do the following.\n- record each failed attempt to join\n"
  item = "- erase the previous key at once\n"
  with_tool(() => {
    expect carry(
      first + item + second,
      first + second + item,
      "C1,1,erase the previous key,Say how.",
    ) == summary("1 comment: 1 relocated, 0 orphaned", "1 warning")
    expect saved_lines("relocated.csv")[1]
      == "C1,2,erase the previous key,Say how.,1,{keyword_note}"
  })
}

test "a word that moves from a shall sentence to a may sentence is reported" with scenarios {
  before = "The device shall support IPv4, DHCP and TLS. The device may support IPv6 and QUIC."
  after = "The device shall support IPv4 and DHCP. The device may support IPv6, TLS and QUIC."
  row = "C1,1,TLS,Give the version."
  with_tool(() => {
    expect carry("1 Protocols\n{before}\n", "1 Protocols\n{after}\n", row)
      == summary("1 comment: 1 relocated, 0 orphaned", "1 warning")
    expect saved_lines("relocated.csv")[1] == "{row},1,{keyword_note}"
    expect saved_lines("warnings.txt") == [
      "Changed: shall -> may (old 1, new 1)",
      "  old: The device shall support IPv4, DHCP and TLS",
      "  new: The device may support IPv6, TLS and QUIC",
    ]
  })
}

test "an annex that stops being normative is reported, and so is a weaker verb" with scenarios {
  before = "1 Keys\nThis standard requires a new session key every hour.\n\n"
    + "Annex A (normative) Test vectors\nThe first vector is sixteen bytes of zero.\n"
  after = before.replace("requires", "recommends").replace("normative", "informative")
  row = "C1,Annex A,,Add a second vector."
  with_tool(() => {
    expect carry(before, after, row) == summary("1 comment: 1 relocated, 0 orphaned", "3 warnings")
    expect saved_lines("relocated.csv")[1]
      == "C1,A,,Add a second vector.,Annex A,\"{keyword_note}; was binding, now informative\""
    expect saved_lines("warnings.txt")[7..] == [
      "",
      "Standing: binding -> informative (old A, new A)",
      "  old: (normative) Test vectors",
      "  new: (informative) Test vectors",
    ]
  })
}

test "a draft's lines may end in a carriage return alone" with scenarios {
  drafts = ["1 {key_clause}\n2 {log_clause}", "1 {log_clause}\n2 {key_clause}"].map(
    text => text.replace("\n", "\r")
  )
  with_tool(() => {
    expect carry(drafts[0], drafts[1], "C1,2,audit log,Define the log.")
      == summary("1 comment: 1 relocated, 0 orphaned")
    expect saved_lines("relocated.csv")[1] == "C1,1,audit log,Define the log.,2,"
  })
}

test "comments go from an appendix with a numeral to an annex with two letters" with scenarios {
  start = "1 {key_clause}\n@ Sleep\nThe radio is switched off between two readings.\n\n"
  end = "Retention\nEach entry is kept for ninety days.\n"
  before = "{start.replace("@", "Appendix I")}Appendix II {log_clause}\nII.1 {end}"
  after = "{start.replace("@", "Annex A")}Annex ZA {log_clause}\nZA.1 {end}"
  with_tool(() => {
    expect carry(before, after, "C1,Appendix II,audit log,Define the log.\nC2,II.1,,Too long.")
      == summary("2 comments: 2 relocated, 0 orphaned")

    expect saved_lines("relocated.csv")[1..]
      == ["C1,ZA,audit log,Define the log.,Appendix II,", "C2,ZA.1,,Too long.,II.1,"]
  })
}

test "a clause whose number skips others is reported, and its comments get a note" with scenarios {
  (radio, rule) = (
    "Radio\nThe radio uses two bands.\n",
    "2.4 GHz channels shall be scanned before any other band is tried.\n",
  )
  (before, after) = ("1 {radio}\nIts {rule}\n2 {log_clause}", "1 {log_clause}\n2 {radio}\n{rule}")
  stderr = "carry: new.md: line 7: the numbering skips from 2 to 2.4. If that line doesn't start a clause, indent it\n"
  with_tool(() => {
    expect carry(before, after, "C1,1,channels shall be scanned,Say how often.")
      == CommandResult { ..summary("1 comment: 1 relocated, 0 orphaned"), stderr }
    expect saved_lines("relocated.csv")[1]
      == "C1,2.4,channels shall be scanned,Say how often.,1,"
        + "the numbering skips to 2.4: check that it's a clause"
  })
}

// Each number of a whole draft, and the one that it skips if that's left out.
const whole_numbering = "1 2:1 2.1:2 2.1.1:2.1 2.2:2.1 2.2a:2.2 2.2b:2.2a 3:2 4:3 4.1:4 A A.1:A A.2:A.1 C ZA ZA.1:ZA III III.1:III"

test "just the numbers that skip others are reported, in either draft" (seed: u32) with scenarios {
  var rng = random.new(seed), drafts = List<Text>(), expected = List<Text>()
  for file in ["old.md", "new.md"] {
    var written = List<Text>()
    for entry in whole_numbering.words() {
      (number, needed) = entry.cut(':')
      if number != "C" and rng.below(3) == 0 { continue }
      if written.last() is some(previous)
          and needed is some(other)
          and not previous.starts_with(other) {
        expected.push(
          "carry: {file}: line {2 * written.size + 1}: the numbering skips from {previous} to {number}"
        )
      }

      written.push(number)
    }

    drafts.push(
      written
        .map(number => if number is "A" | "C" | "ZA" | "III" {
          "Annex {number}"
        } else {
          "{number}"
        })
        .join(["\n\n", "\r\r", "\r\n\r\n"][rng.below(3)])
    )
  }

  with_tool(() => {
    ended = carry(drafts[0], drafts[1], "")
    expect ended.exit_code == 0
    expect ended.stderr.lines().map(line => "{line.cut_text(". If").0}") == expected
  })
}

test "a draft with an annex and an appendix of the same name is refused" with scenarios {
  before = "1 {radio_clause}\nAnnex I {log_clause}\nAppendix I {key_clause}"
  after = "1 {radio_clause}\n2 {log_clause}\n3 {key_clause}"
  with_tool(() => {
    expect carry(before, after, "C1,Appendix I,,") == refusal(
      2,
      "old.md: line 7: clause I can't follow clause I on line 4. "
        + "If one of those lines doesn't start a clause, indent it",
    )
  })
}

test "a comment on a section follows its quote from a subclause" with scenarios {
  before = "1 Security\n\n1.1 {key_clause}\n1.2 {log_clause}\n1.3 {pairing_clause}"
  after = "1 Security\n\n1.1 {key_clause}\n2 {log_clause}"
  rows = "C1,1,audit log,\nC2,1,,\nC3,1,pair older equipment,\nC4,1,session timer,"
  with_tool(() => {
    expect carry(before, after, rows) == summary("4 comments: 3 relocated, 1 orphaned")
    expect saved_lines("relocated.csv")[1..] == [
      "C1,2,audit log,,1,the quote is in old 1.2",
      "C2,1,,,1,doesn't include old 1.2; doesn't include old 1.3",
      "C4,1,session timer,,1,the quote isn't in the old clause; "
        + "doesn't include old 1.2; doesn't include old 1.3",
    ]
    expect saved_lines("orphaned.csv")[1..]
      == ["C3,1,pair older equipment,,the quoted words weren't found in the new draft"]
  })
}

test "the editor chooses between subclauses that have the same quote" with scenarios {
  intro = "1 Security\nEach audit log belongs to one network operator.\n"
  tampering = "Tampering\nA relay forgets the session key when its cover is opened.\n"
  before = "{intro}\n1.1 {key_clause}\n1.2 {tampering}\n1.3 {log_clause}"
  after = "{intro}\n1.1 {log_clause}\n1.2 {key_clause}\n2 {tampering}"
  with_tool(() => {
    expect carry(before, after, "C1,1,session key,\nC2,1,audit log,")
      == summary("2 comments: 1 relocated, 1 orphaned", waiting: 1)
    expect saved_lines("choices.csv")[1..] == [`C1,1,"1.2, 2",`]
    expect saved_lines("relocated.csv")[1..] == ["C2,1,audit log,,1,"]

    asked = run_command("{command}/again", input: "2\n", has_terminal: true)
    expect asked.stdout.count("  was on 1.") == 2
    expect saved_lines("again/relocated.csv")[1] == "C1,2,session key,,1,the quote is in old 1.2"
  })
}

test "the editor chooses if a section's title and its subclauses went apart" with scenarios {
  before = "1 Security\n\n1.1 {key_clause}\n1.2 {pairing_clause}\n"
    + "2 Miscellaneous\n\n2.1 {radio_clause}\n2.2 {log_clause}"
  after = "1 Security\n\n1.1 {log_clause}\n2 Credentials\n\n2.1 {key_clause}\n"
    + "2.2 {pairing_clause}\n3 {radio_clause}"
  with_tool(() => {
    write_file("answers.csv", "id,choice\nC2,2\nC4,3\n")
    expect carry(before, after, "C1,1,,\nC2,1,,\nC3,2,,\nC4,2,,", "--choices answers.csv")
      == summary("4 comments: 2 relocated, 2 orphaned", waiting: 2)
    expect saved_lines("choices.csv")[1..]
      == [`C1,1,"1, 2",`, `C2,1,"1, 2",2`, `C3,2,"1.1, 3",`, `C4,2,"1.1, 3",3`]
    expect saved_lines("relocated.csv")[1..] == [
      "C2,2,,,1,some of its words went to 1",
      "C4,3,,,2,most of its words are gone; doesn't include old 2.2",
    ]
  })
}

test "a question can be about clauses that have no words of their own" with scenarios {
  before =
    "1\n\n1.1 {key_clause}\n1.2 {log_clause}\n2 Power\n\n2.1 {radio_clause}\n2.2 {pairing_clause}"
  after = "1 {key_clause}\n2 {log_clause}\n3 Power\n\n4\n\n4.1 {radio_clause}\n4.2 {pairing_clause}"
  with_tool(() => {
    expect carry(before, after, "C1,1,,\nC2,2,,").exit_code == 1
    asked = run_command("{command}/again", input: "2\n4\n", has_terminal: true)
    expect asked.exit_code == 0
    expect asked.stdout.contains("  was on 1\n") and asked.stdout.contains("  fits 4\n")
  })
}

test "sections whose titles were reworded are placed by their subclauses" with scenarios {
  before = "1 Security\n\n1.1 Secrets\n\n1.1.1 {key_clause}\n1.1.2 {pairing_clause}\n"
    + "1.2 {log_clause}\n2 {radio_clause}"
  after = "1 {radio_clause}\n2 Protection\n\n2.1 {log_clause}\n2.2 Credentials\n\n"
    + "2.2.1 {key_clause}\n2.2.2 {pairing_clause}"
  with_tool(() => {
    expect carry(before, after, "C1,1,,\nC2,1.1,,")
      == summary("2 comments: 2 relocated, 0 orphaned")
    expect saved_lines("relocated.csv")[1..]
      == ["C1,2,,,1,placed by its subclauses", "C2,2.2,,,1.1,placed by its subclauses"]
    expect saved_lines("clauses.csv")[1..3] == ["1,2,moved,changed,0", "1.1,2.2,moved,changed,0"]
    expect saved_lines("clauses.csv")[1..].all(row => row.contains(",moved,"))
  })
}

test "each clause called General is told apart by its subclauses" with scenarios {
  sensors = "@ Sensors\n\n@.1 General\n\n@.1.1 {key_clause}\n@.1.2 {radio_clause}\n"
  gateways = "@ Gateways\n\n@.1 General\n\n@.1.1 {log_clause}\n@.1.2 {frame_clause}\n"
  meters = "3 Meters\n\n3.1 General\n\n3.1.1 {pairing_clause}\n3.1.2 {battery_clause}"
  before = sensors.replace("@", "1") + gateways.replace("@", "2") + meters
  after =
    gateways.replace("@", "1") + sensors.replace("@", "2") + meters.replace("General", "Overview")
  with_tool(() => {
    expect carry(before, after, "C1,1.1,,\nC2,2.1,,\nC3,3.1,,")
      == summary("3 comments: 3 relocated, 0 orphaned")
    expect saved_lines("relocated.csv")[1..]
      == ["C1,2.1,,,1.1,", "C2,1.1,,,2.1,", "C3,3.1,,,3.1,placed by its subclauses"]
    expect saved_lines("clauses.csv")[1..]
      .all(row => row.contains(",moved,") or row.contains(",kept,"))
  })
}

test "a clause that moves under an optional or an informative one is reported" with scenarios {
  (first, second) = (
    "1 Mandatory features\n\n1.1 {battery_clause}\n",
    "2 Optional features\n\n2.1 {pairing_clause}\n",
  )
  (annex_a, annex_b) =
    ("Annex A\n(normative)\n\nMessages\n\n", "Annex B\n(informative)\n\nAdvice\n")
  before = "{first}1.2 {radio_clause}\n{second}3 {key_clause}\n4 {frame_clause}\n{annex_a}{annex_b}"
  after =
    "{first}{second}2.2 {radio_clause}\n{annex_a}A.1 {frame_clause}\n{annex_b}\nB.1 {key_clause}"
  with_tool(() => {
    expect carry(before, after, "C1,1.2,,\nC2,3,session key,\nC3,4,,")
      == summary("3 comments: 3 relocated, 0 orphaned", "2 warnings")
    expect saved_lines("relocated.csv")[1..] == [
      `C1,2.2,,,1.2,"was binding, now optional"`,
      `C2,B.1,session key,,3,"was binding, now informative"`,
      "C3,A.1,,,4,",
    ]
    expect saved_lines("warnings.txt") == [
      "Standing: binding -> optional (old 1.2, new 2.2)",
      "  old: Radio",
      "  new: Radio",
      "",
      "Standing: binding -> informative (old 3, new B.1)",
      "  old: Keys",
      "  new: Keys",
    ]
  })
}

test "a clause that becomes binding is reported, but not one that's only copied" with scenarios {
  timeouts = "Timeouts\nAn unanswered request is abandoned after thirty seconds.\n"
  (start, annex) =
    ("1 Sensors\n\n1.1 {radio_clause}\n1.2 {timeouts}\n", "Annex A (informative) Advice\n\n")
  before = "{start}{annex}A.1 {battery_clause}"
  after = "{start}2 {battery_clause}\n{annex}A.1 {timeouts}\nA.2 {pairing_clause}"
  with_tool(() => {
    expect carry(before, after, "C1,1.2,,\nC2,1,,\nC3,A.1,,")
      == summary("3 comments: 2 relocated, 1 orphaned", "1 warning", waiting: 1)
    expect saved_lines("choices.csv")[1..] == [`C1,1.2,"1.2, A.1",`]
    expect saved_lines("relocated.csv")[1..]
      == ["C2,1,,,1,", `C3,2,,,A.1,"was informative, now binding"`]
    expect saved_lines("warnings.txt")[0] == "Standing: informative -> binding (old A.1, new 2)"

    _ = run_command("{command}/again", input: "A.1\n", has_terminal: true)
    expect saved_lines("again/relocated.csv")[1] == `C1,A.1,,,1.2,"was binding, now informative"`
  })
}

test "a short item that's deleted is reported, though the next one takes its label" with scenarios {
  (start, item) = ("1 Sensors\nThe sensor shall support:\n", "export of logs over serial\n")
  with_tool(() => {
    expect carry(
      "{start}a) secure boot\nb) {item}",
      "{start}a) {item}",
      "C1,1,,\nC2,1,secure boot,",
    ) == summary("2 comments: 1 relocated, 1 orphaned", "1 warning")
    expect saved_lines("relocated.csv")[1..] == ["C1,1,,,1,{keyword_note}"]
    expect saved_lines("orphaned.csv")[1..]
      == ["C2,1,secure boot,,the quoted words weren't found in the new draft"]
    expect saved_lines("warnings.txt")
      == ["Removed: shall (old 1)", "  old: The sensor shall support: secure boot"]
  })
}

test "a comment on a short item follows its words, and not its label" with scenarios {
  (first, second) =
    ("1 Sensors\nThe sensor shall support:\n", "\n2 Gateways\nThe gateway may support:\n")
  item = "export of logs over serial"
  with_tool(() => {
    expect carry(
      "{first}(a) {item}\n(b) SSH\n{second}(a) DHCP\n",
      "{first}(a) SSH\n{second}(a) {item}\n(b) DHCP\n",
      "C1,1,SSH,\nC2,1,{item},\nC3,2,DHCP,",
    ) == summary("3 comments: 3 relocated, 0 orphaned", "1 warning")
    expect saved_lines("relocated.csv")[1..]
      == ["C1,1,SSH,,1,", "C2,2,{item},,1,{keyword_note}", "C3,2,DHCP,,2,"]
  })
}

test "an item that leaves a lead-in with an abbreviation is reported" with scenarios {
  lists = [
    (
      "1 Features\nThe device shall support the features in Fig. 3:\n- secure boot with signed images\n",
      "\nThe device may support the features in Fig. 4:\n- export of logs over serial\n",
      "remote wipe of stored keys",
    ),
    (
      "2 Transports\nEach gateway shall offer these transports (e.g. TLS):\n- mutual authentication by certificate\n",
      "\nEach bridge may offer other channels (e.g. SSH):\n- tunnels through a proxy\n",
      "session resumption using tickets",
    ),
    (
      "3 Reports\nEvery meter shall report these readings (see: Table 1):\n- battery voltage at noon\n",
      "\nAny logger may keep further values (see: Table 2):\n- hours since last reset\n",
      "ambient temperature in kelvin",
    ),
  ]
  with_tool(() => {
    expect carry(
      lists.map(((first, second, item)) => "{first}- {item}\n{second}").join("\n"),
      lists.map(((first, second, item)) => "{first}{second}- {item}\n").join("\n"),
      List.filled_by(3, at => "C{at},{at + 1},{lists[at].2},").join("\n"),
    ) == summary("3 comments: 3 relocated, 0 orphaned", "3 warnings")
    expect saved_lines("relocated.csv")[1..]
      == List.filled_by(3, at => "C{at},{at + 1},{lists[at].2},,{at + 1},{keyword_note}")
    expect saved_lines("warnings.txt").chunks(4).map(lines => lines[0])
      == List.filled_by(3, at => "Changed: shall -> may (old {at + 1}, new {at + 1})")
  })
}

test "features that trade Required and Optional are each reported by name" with scenarios {
  (template, boot, wipe) = each(
    (
      "1 Features\n| Secure boot | Checks each image. | @ |\n| Remote wipe | Erases the keys. | # |\n",
      "Secure boot | Checks each image. |",
      "Remote wipe | Erases the keys. |",
    ),
    ("1 Features\nSecure boot:\n  @.\nRemote wipe:\n  #.\n", "Secure boot:", "Remote wipe:"),
  )
  with_tool(() => {
    expect carry(
      template.replace("@", "Required").replace("#", "Optional"),
      template.replace("@", "Optional").replace("#", "Required"),
      "C1,1,,",
    ) == summary("1 comment: 1 relocated, 0 orphaned", "2 warnings")
    expect saved_lines("relocated.csv")[1..] == ["C1,1,,,1,{keyword_note}"]
    expect saved_lines("warnings.txt") == [
      "Changed: required -> optional (old 1, new 1)",
      "  old: {boot} Required",
      "  new: {boot} Optional",
      "",
      "Changed: optional -> required (old 1, new 1)",
      "  old: {wipe} Optional",
      "  new: {wipe} Required",
    ]
  })
}

test "a warning shows both of a title's brackets" with scenarios {
  title = each("(informative) Operating advice", "Operating advice (informative)")
  with_tool(() => {
    expect carry(with_one_annex, with_second_annex(title), "C1,3,,")
      == summary("1 comment: 1 relocated, 0 orphaned", "2 warnings")
    expect saved_lines("warnings.txt") == [
      "Added: informative (new B)",
      "  new: {title}",
      "",
      "Standing: binding -> informative (old 3, new B)",
      "  old: Power",
      "  new: {title}",
    ]
  })
}

fn requirements(heading: Str, id: Str, text: Str, method: Str) -> Text {
  "{heading}\n\n| Id | Text | Test |\n|-|-|-|\n| {id} | {text} | {method} |\n\n"
}

test "comments follow the sentences of a row that's rewritten as clauses" with scenarios {
  with_tool(() => {
    expect carry(
      requirements("1 Keys", "R1", "{secret_rule} {log_rule} {level_rule}", "Inspection"),
      "1 Keys\n{secret_rule}\n\n2 {log_clause}\n3 {level_clause}",
      "C1,1,Keys shall be secret,\nC2,1,each failed attempt,\nC3,1,14 dBm,",
    ) == summary("3 comments: 3 relocated, 0 orphaned")
    expect saved_lines("relocated.csv")[1..]
      == ["C1,1,Keys shall be secret,,1,", "C2,2,each failed attempt,,1,", "C3,3,14 dBm,,1,"]
  })
}

test "a comment follows its own sentence when one moves to another row" with scenarios {
  (titles, kept, moved, other, homes) = each(
    (["1 Keys", "2 Logs"], secret_rule, log_rule, backup_rule, [1, 2]),
    (["1 Logs", "2 Keys"], log_rule, secret_rule, key_rule, [2, 1]),
  )
  drafts = [("{kept} {moved}", "{other}"), ("{kept}", "{other} {moved}")].map(((first, second)) => {
    requirements(titles[0], "R1", first, "Inspection")
      + requirements(titles[1], "R2", second, "Analysis")
  })

  with_tool(() => {
    expect carry(drafts[0], drafts[1], "C1,1,Keys shall be secret,\nC2,1,each failed attempt,")
      == summary("2 comments: 2 relocated, 0 orphaned")
    expect saved_lines("relocated.csv")[1..]
      == ["C1,{homes[0]},Keys shall be secret,,1,", "C2,{homes[1]},each failed attempt,,1,"]
  })
}

test "a sentence that's deleted from a cell is reported by itself" with scenarios {
  with_tool(() => {
    expect carry(
      requirements("1 Keys", "R1", "{key_rule} {level_rule} {log_rule}", "Inspection"),
      requirements("1 Keys", "R1", "{key_rule} {log_rule}", "Inspection"),
      "C1,1,shall not exceed 14 dBm,\nC2,1,replace its session key,",
    ) == summary("2 comments: 1 relocated, 1 orphaned", "1 warning")
    expect saved_lines("orphaned.csv")[1..]
      == ["C1,1,shall not exceed 14 dBm,,{quote_vanished_note}"]
    expect saved_lines("relocated.csv")[1..] == ["C2,1,replace its session key,,1,"]
    expect saved_lines("warnings.txt")
      == ["Removed: shall not (old 1)", "  old: {level_rule.trim_suffix(".")}"]
  })
}

test "a row with several sentences gets one warning if its status changes" with scenarios {
  (boot, wipe) = (
    "Secure boot | Checks each image. Runs at every start. |",
    "Remote wipe | Erases the keys. Starts on a signed command. |",
  )
  start = "1 Features\n\n| Feature | Purpose | Status |\n|-|-|-|\n"
  (status, count, counted) = each(("Required", 7, "2 warnings"), ("Optional", 3, "1 warning"))
  with_tool(() => {
    expect carry(
      "{start}| {boot} Required |\n| {wipe} Optional |\n",
      "{start}| {boot} Optional |\n| {wipe} {status} |\n",
      "C1,1,,",
    ) == summary("1 comment: 1 relocated, 0 orphaned", counted)
    expect saved_lines("relocated.csv")[1..] == ["C1,1,,,1,{keyword_note}"]
    expected: List<Text> = [
      "Changed: required -> optional (old 1, new 1)",
      "  old: {boot} Required",
      "  new: {boot} Optional",
      "",
      "Changed: optional -> required (old 1, new 1)",
      "  old: {wipe} Optional",
      "  new: {wipe} Required",
    ]
    expect saved_lines("warnings.txt") == expected[..count]
  })
}

test "a sentence that's deleted from brackets is reported by itself" with scenarios {
  with_tool(() => {
    expect carry(
      "1 Keys\nKeys are set in the factory ({key_rule} {log_rule})\n",
      "1 Keys\nKeys are set in the factory ({key_rule})\n",
      "C1,1,record each failed attempt,\nC2,1,replace its session key,",
    ) == summary("2 comments: 1 relocated, 1 orphaned", "1 warning")
    expect saved_lines("orphaned.csv")[1..]
      == ["C1,1,record each failed attempt,,{quote_vanished_note}"]
    expect saved_lines("relocated.csv")[1..] == ["C2,1,replace its session key,,1,"]
    expect saved_lines("warnings.txt")
      == ["Removed: should (old 1)", "  old: {log_rule.trim_suffix(".")}"]
  })
}
