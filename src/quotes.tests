import random
import server/scenarios { run_command }
import ./main { carry, command, saved_lines, summary, with_tool }
import ./model/sections as plain_sections
import ./samples { clock, keys, logs, power, reserved }
import ./sensor_standard { key_clause, log_clause, pairing_clause }
import ./steps { outline_fate, outline_outcome }

test "a quote's subclauses are those that the plain version finds" (seed: u32) {
  var rng = random.new(seed)
  compared = samples.random_sections(seed)
  for clause in compared.old_draft.clauses {
    words = clause.prose.words
    var quote = copy words[rng.below(words.size + 1)..].first_items(1 + rng.below(8))
    for edit word in quote {
      if rng.below(6) == 0 { word = words[rng.below(words.size)] }
    }

    for cited in 0..compared.old_draft.clauses.size {
      expect best_subclauses(compared, cited, quote)
        == plain_sections.best_subclauses(compared.old_draft, cited, quote)
    }
  }
}

test "a quote is followed from the subclause that matches it best, at any depth" {
  before = "1 {power} | 1.1 {keys} | 1.1.1 {logs} | 2 {clock}"
  after = "1 {power} | 2 {keys} | 3 {logs} | 4 {clock}"
  expect outline_outcome(before, after, each("audit log", "the audit trail")) == "3"
  expect outline_outcome(before, after, "session key") == "2"
  expect outline_outcome(before, after, each("the", "audit trail", "twenty parts")) == "1"
  expect outline_outcome("1 | 1.1 {keys}", "2 {keys}", "session key") == "2"
}

test "subclauses that match a quote equally are only a question if they fare differently" {
  before = "1 {power} | 1.1 {keys} | 1.2 {reserved}"
  expect outline_outcome(before, "1 {power} | 2 {keys} {reserved}", "shall") == "2"
  expect outline_outcome(before, "1 {power}", "shall") == "quote_vanished"
  expect outline_outcome(before, "1 {power} | 2 {keys}", "shall") == "ask 2"
  expect outline_outcome(before, "1 {reserved} | 2 {keys} | 3 {reserved}", "shall") == "ask 1, 2, 3"
}

test "a quote in a subclause that lost a copy is left to the editor" {
  expect outline_outcome("1 {power} | 1.1 {keys} | 2 {keys}", "1 {power} | 2 {keys}", "session")
    == "ask 2"
}

test "a note names each subclause that has the quote, and what changed there" {
  before = "1 Security | 1.1 {keys} | 1.2 {reserved}"
  expect outline_fate(before, "2 {keys} {reserved}", "shall")
    == :relocated("2", "the quote is in old 1.1; the quote is in old 1.2")
  expect outline_fate(before, "2 {keys.replace("shall", "may")}", "session key") == :relocated(
    "2",
    "the quote is in old 1.1; a word like shall or may changed: see warnings.txt",
  )
}

test "a comment on a section follows its quote from a subclause" with scenarios {
  before = "1 Security\n\n1.1 {key_clause}\n1.2 {log_clause}\n1.3 {pairing_clause}"
  after = "1 Security\n\n1.1 {key_clause}\n2 {log_clause}"
  rows = "C1,1,audit log,\nC2,1,,\nC3,1,pair older equipment,\nC4,1,session timer,"
  with_tool(() => {
    expect carry(before, after, rows) == summary("4 comments: 3 relocated, 1 orphaned")
    expect saved_lines("relocated.csv")[1..] == [
      "C1,2,audit log,,1,the quote is in old 1.2",
      "C2,1,,,1,doesn't include old 1.2; doesn't include old 1.3",
      "C4,1,session timer,,1,the quote isn't in the old clause; "
        + "doesn't include old 1.2; doesn't include old 1.3",
    ]
    expect saved_lines("orphaned.csv")[1..]
      == ["C3,1,pair older equipment,,the quoted words weren't found in the new draft"]
  })
}

test "the editor chooses between subclauses that have the same quote" with scenarios {
  intro = "1 Security\nEach audit log belongs to one network operator.\n"
  tampering = "Tampering\nA relay forgets the session key when its cover is opened.\n"
  before = "{intro}\n1.1 {key_clause}\n1.2 {tampering}\n1.3 {log_clause}"
  after = "{intro}\n1.1 {log_clause}\n1.2 {key_clause}\n2 {tampering}"
  with_tool(() => {
    expect carry(before, after, "C1,1,session key,\nC2,1,audit log,")
      == summary("2 comments: 1 relocated, 1 orphaned", waiting: 1)
    expect saved_lines("choices.csv")[1..] == [`C1,1,"1.2, 2",`]
    expect saved_lines("relocated.csv")[1..] == ["C2,1,audit log,,1,"]

    asked = run_command("{command}/again", input: "2\n", has_terminal: true)
    expect asked.stdout.count("  was on 1.") == 2
    expect saved_lines("again/relocated.csv")[1] == "C1,2,session key,,1,the quote is in old 1.2"
  })
}
