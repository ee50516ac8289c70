import random
import server/scenarios
import ./main { carry, keyword_note, saved_lines, summary, with_tool }
import ./model/keyword_warnings as plain_warnings
import ./samples {
  Picks, alternatives, clock, compare, keys, logs, pick, power, repetitive_clauses, reserved,
}
import ./sensor_standard { key_clause, key_rule, log_clause, log_rule }
import ./steps { headlines }

test "a keyword that's replaced, negated or dropped is reported" {
  after = [
    "Each station may",
    "Each station shall not",
    "No station shall",
    "Each station does",
  ].map(start => headlines([keys], [keys.replace("Each station shall", start)]).join("; "))
  expect after == [
    "Changed: shall -> may (old 1, new 1)",
    "Changed: shall -> shall not (old 1, new 1)",
    "Changed: shall -> no shall (old 1, new 1)",
    "Changed: shall -> (none) (old 1, new 1)",
  ]
}

test "a negation that moves within its sentence is reported" {
  before: List<Text> = ["A relay shall not forward a frame if its route is known."]
  expect headlines(before, ["A relay shall forward a frame if its route is not known."])
    == ["Changed: the words around shall not (old 1, new 1)"]
}

test "requirements that come and go are reported, and other sentences aren't" {
  expect headlines(["{keys} {logs}", clock], ["{keys} {power}"])
    == ["Removed: may (old 1)", "Added: should (new 1)"]
}

test "a change is reported for just the copy that has it" {
  reworded = reserved.replace("bits", "flags")
  expect headlines([reserved], [reworded.replace("zero", "nil"), reworded.replace("shall", "may")])
    == ["Changed: shall -> may (old 1, new 2)"]

  // These two don't tie, so the first is a new requirement.
  expect headlines([reserved], [reworded, reserved.replace("shall", "may")])
    == ["Changed: shall -> may (old 1, new 2)", "Added: shall (new 1)"]
}

test "moving, joining, cutting or capitalizing a requirement doesn't change it" {
  joined = "{keys.trim_suffix(".")}, and {logs.lower_ascii()}"
  expect headlines([keys, logs], [joined]) == [] and headlines([joined], [logs, keys]) == []
  expect headlines([keys], [keys.upper_ascii().replace("HOUR", "DAY")]) == []
}

test "a sentence that's cut in two isn't reported, but changes beside it are" with scenarios {
  joined = "{key_rule.trim_suffix(".")}, and {log_rule.lower_ascii()}"
  links = "Links\nEncryption of the payload is required.3\n\n"
    + "Padding of short frames is allowed on wired links.\n"
  weakened = links.replace("required", "optional").replace("is allowed", "isn’t allowed")
  with_tool(() => {
    expect carry(
      "1 Duties\n{joined}\n\n2 {links}",
      "1 {key_clause}\n2 {log_clause}\n3 {weakened}",
      "C1,1,session key,\nC2,1,audit log,\nC3,2,,",
    ) == summary("3 comments: 3 relocated, 0 orphaned", "2 warnings")
    expect saved_lines("relocated.csv")[1..]
      == ["C1,1,session key,,1,", "C2,2,audit log,,1,", "C3,3,,,2,{keyword_note}"]
  })
}

test "an unchanged draft has no warnings, whatever its lists" (picks: Picks) {
  parts: List<Text> = ["A ", "B C ", "Shall ", "May ", ": ", ":\n- ", "\n- ", ". ", ".\n\n", "; "]
  clause = picks.map(pick => parts[Int(pick) % parts.size]).join("")
  expect headlines([clause], [clause]) == []
}

test "turning any word of any draft into a keyword is reported" (picks: Picks, choice: u8) {
  before = repetitive_clauses(picks + [0])
  var words = before.join("/").split(' ').map(word => "{word}")
  at = Int(choice) % words.size
  words[at] = "must"
  after = words.join(" ").split('/').map(clause => "{clause}")
  expect headlines(before, after).any(line => line.contains("must"))
  expect headlines(after, before).any(line => line.contains("must"))
}

test "the warnings are the plain version's" (seed: u32) {
  revision = samples.random_revision(seed)
  compared = compare(revision.before, revision.after)
  expect find(Tracking.new(compared)) == plain_warnings.warnings(samples.model_of(compared))
}

test "similar sentences that trade keywords are both reported" {
  before = "The device shall support IPv4. The device may support IPv6."
  after = "The device may support IPv4. The device shall support IPv6."
  expect headlines([before], [after])
    == ["Changed: shall -> may (old 1, new 1)", "Changed: may -> shall (old 1, new 1)"]
}

// The sentences come from one template, so many of them differ in a single word.
test "if only keywords change, just those sentences are reported, however alike" (seed: u32) {
  strengths = ["shall", "may", "shall not", "should"]
  var rng = random.new(seed), expected = List<Text>()
  var before = List.filled_by(3, at => "Part p{at} has its own opening. ")
  var after = before.reversed()
  for subject in ["Sensors", "Gateways", "The first relay", "The last relay"] {
    for duty in ["sleep", "support IPv4", "support IPv6", "sign each frame before sending it"] {
      (from, was, now) = (rng.below(3), strengths[rng.below(4)], strengths[rng.below(4)])
      before[from].add("{subject} {was} {duty}. ")
      after[2 - from].insert(0, "{subject} {now} {duty}. ")
      if was == now { continue }
      expected.push("Changed: {was} -> {now} (old {from + 1}, new {3 - from})")
    }
  }

  expect headlines(before, after).sorted() == expected.sorted()
}

test "sentences can't trade keywords unnoticed by having others in brackets" {
  text = "Duties\n\nThe sensor ({clock}) @ log all data. The gateway (It has its own mains.) # log all data."
  expect headlines(
    [text.replace("@", "shall").replace("#", "may")],
    [text.replace("@", "may").replace("#", "shall")],
  ) == ["Changed: shall -> may (old 1, new 1)", "Changed: may -> shall (old 1, new 1)"]
}

test "turning any word of any row or aside into a keyword is reported" (picks: Picks, choice: u8) {
  pieces = alternatives("A ~B ~A B C D ~Shall ~Required ~Not ~| ~| ~\n| ~\n| ~E. ~F: ~(G ~H.) ~/")
  text = picks.map(pick => pieces[Int(pick) % pieces.size]).join("") + "A"
  var words = text.split(' ').map(word => "{word}")
  words[Int(choice) % words.size] = "must"

  // Without their own titles, clauses with the same words would tie, whatever their layouts.
  drafts = [text, words.join(" ")].map(whole => {
    bodies = whole.split('/').list()
    List.filled_by(bodies.size, at => "Title{at}\n{bodies[at]}")
  })

  expect headlines(drafts[0], drafts[0]) == []
  expect headlines(drafts[0], drafts[1]).any(line => line.contains("must"))
  expect headlines(drafts[1], drafts[0]).any(line => line.contains("must"))
}
