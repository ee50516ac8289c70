import random
import ./model/keyword_warnings as plain_warnings
import ./samples {
  Picks, alternatives, clock, compare, keys, logs, pick, power, repetitive_clauses, reserved,
}
import ./steps { headlines, report_lines }

test "a keyword that's replaced, negated or dropped is reported" {
  after = [
    "Each station may",
    "Each station shall not",
    "No station shall",
    "Each station does",
  ].map(start => headlines([keys], [keys.replace("Each station shall", start)]).join("; "))
  expect after == [
    "Changed: shall -> may (old 1, new 1)",
    "Changed: shall -> shall not (old 1, new 1)",
    "Changed: shall -> no shall (old 1, new 1)",
    "Changed: shall -> (none) (old 1, new 1)",
  ]
}

test "a negation that moves within its sentence is reported" {
  before: List<Text> = ["A relay shall not forward a frame if its route is known."]
  expect headlines(before, ["A relay shall forward a frame if its route is not known."])
    == ["Changed: the words around shall not (old 1, new 1)"]
}

test "requirements that come and go are reported, and other sentences aren't" {
  expect headlines(["{keys} {logs}", clock], ["{keys} {power}"])
    == ["Removed: may (old 1)", "Added: should (new 1)"]
}

test "a change is reported for just the copy that has it" {
  reworded = reserved.replace("bits", "flags")
  expect headlines([reserved], [reworded.replace("zero", "nil"), reworded.replace("shall", "may")])
    == ["Changed: shall -> may (old 1, new 2)"]

  // These two don't tie, so the first is a new requirement.
  expect headlines([reserved], [reworded, reserved.replace("shall", "may")])
    == ["Changed: shall -> may (old 1, new 2)", "Added: shall (new 1)"]
}

test "moving, joining, cutting or capitalizing a requirement doesn't change it" {
  joined = "{keys.trim_suffix(".")}, and {logs.lower_ascii()}"
  expect headlines([keys, logs], [joined]) == [] and headlines([joined], [logs, keys]) == []
  expect headlines([keys], [keys.upper_ascii().replace("HOUR", "DAY")]) == []
}

test "an item that moves to a list with another keyword is reported" (moves: [Bool; 4]) {
  (mark, end) = each(
    ("- ", "."),
    ("* ", ""),
    ("a) ", ";"),
    ("(b) ", "."),
    ("b) ", ""),
    ("2) ", "."),
    ("(B) ", "."),
    ("  ", ";"),
  )
  items = [
    "log each frame that it gets",
    "sign all packets before sending",
    "rest at night",
    "support IPv6",
  ]
  var before = List.filled(2, Text()), after = List.filled(2, Text()), expected = List<Text>()
  for at, item in items {
    (from, to) = (at / 2, if moves[at] { 1 - at / 2 } else { at / 2 })
    before[from].add("{mark}{item}{end}\n")
    after[to].add("{mark}{item}{end}\n")
    if moves[at] {
      expected.push("Changed: {["shall -> may", "may -> shall"][from]} (old 1, new 1)")
    }
  }

  expect headlines([two_lists(before, mark, end)], [two_lists(after, mark, end)]) == expected
}

fn two_lists(lists: [Text], mark: Str, end: Str) -> Text {
  "Duties\n\nEvery base station shall:\n{mark}keep good time always{end}\n{lists[0]}"
    + "{mark}reply to each probe.\n\nAny small relay may:\n{mark}drop stale routes early{end}\n{lists[1]}"
}

test "values that trade places are reported with their names" {
  before = "Features\n\nLogging: required. Signing: optional."
  expect report_lines([before], ["Features\n\nLogging: optional. Signing: required."]) == [
    "Changed: required -> optional (old 1, new 1)",
    "  old: Logging: required",
    "  new: Logging: optional",
    "",
    "Changed: optional -> required (old 1, new 1)",
    "  old: Signing: optional",
    "  new: Signing: required",
  ]

  expect headlines([before], ["Features\n\nSigning: optional. Logging: required."]) == []
}

test "a changed lead-in is reported once, and what follows its list isn't in it" {
  before = "Duties\n\nEvery base station shall:\n- keep good time.\n- log each frame.\n\n{clock}"
  expect headlines([before], [before.replace("shall", "may")])
    == ["Changed: shall -> may (old 1, new 1)"]
  expect headlines([before], [before.replace(clock, ""), clock]) == []
}

test "an unchanged draft has no warnings, whatever its lists" (picks: Picks) {
  parts: List<Text> = ["A ", "B C ", "Shall ", "May ", ": ", ":\n- ", "\n- ", ". ", ".\n\n", "; "]
  clause = picks.map(pick => parts[Int(pick) % parts.size]).join("")
  expect headlines([clause], [clause]) == []
}

test "turning any word of any draft into a keyword is reported" (picks: Picks, choice: u8) {
  before = repetitive_clauses(picks + [0])
  var words = before.join("/").split(' ').map(word => "{word}")
  at = Int(choice) % words.size
  words[at] = "must"
  after = words.join(" ").split('/').map(clause => "{clause}")
  expect headlines(before, after).any(line => line.contains("must"))
  expect headlines(after, before).any(line => line.contains("must"))
}

test "the warnings are the plain version's" (seed: u32) {
  revision = samples.random_revision(seed)
  compared = compare(revision.before, revision.after)
  expect find(Tracking.new(compared)) == plain_warnings.warnings(samples.model_of(compared))
}

test "similar sentences that trade keywords are both reported" {
  before = "The device shall support IPv4. The device may support IPv6."
  after = "The device may support IPv4. The device shall support IPv6."
  expect headlines([before], [after])
    == ["Changed: shall -> may (old 1, new 1)", "Changed: may -> shall (old 1, new 1)"]
}

// The sentences come from one template, so many of them differ in a single word.
test "if only keywords change, just those sentences are reported, however alike" (seed: u32) {
  strengths = ["shall", "may", "shall not", "should"]
  var rng = random.new(seed), expected = List<Text>()
  var before = List.filled_by(3, at => "Part p{at} has its own opening. ")
  var after = before.reversed()
  for subject in ["Sensors", "Gateways", "The first relay", "The last relay"] {
    for duty in ["sleep", "support IPv4", "support IPv6", "sign each frame before sending it"] {
      (from, was, now) = (rng.below(3), strengths[rng.below(4)], strengths[rng.below(4)])
      before[from].add("{subject} {was} {duty}. ")
      after[2 - from].insert(0, "{subject} {now} {duty}. ")
      if was == now { continue }
      expected.push("Changed: {was} -> {now} (old {from + 1}, new {3 - from})")
    }
  }

  expect headlines(before, after).sorted() == expected.sorted()
}

test "an item keeps its lead-in after a nested list, and needs no colon" {
  (first, second) = each(
    (
      "Every station shall:\n- when idle:\n  - keep good time",
      "Any relay may:\n- if busy:\n  - rest",
    ),
    ("Every station shall\n- keep good time", "Any relay may\n- rest"),
  )
  item = "\n- log each frame that it gets"
  expect headlines(["{first}{item}\n\n{second}"], ["{first}\n\n{second}{item}"])
    == ["Changed: shall -> may (old 1, new 1)"]
}

test "an item that moves is reported just if its keyword changes, at any depth" (seed: u32) {
  var rng = random.new(seed)
  levels = [
    ["- ", "  - ", "    - "],
    ["a) ", "1) ", "— "],
    ["   o  ", "      *  ", "         +  "],
  ][rng.below(3)]

  // A slot is a line to put the item before, with its depth and its keyword there.
  var lines = List<Text>(), slots = List<(Int, Int, Text)>()
  for keyword in ["shall", "may"] {
    margin = if levels[0].starts_with(" ") { "   " } else { "" }
    lines.push("\n{margin}Every s{lines.size} station {keyword}{[":", ":\n", ""][rng.below(3)]}")
    var depth = 0
    for _ in 0..1 + rng.below(5) {
      slots.push((lines.size, depth, keyword))
      has_sublist = depth < 2 and rng.below(2) == 0
      lines.push("{levels[depth]}do a{lines.size} b{lines.size} c{lines.size}")
      if has_sublist {
        lines[lines.size - 1].add(":")
        depth += 1
        lines.push("{levels[depth]}do a{lines.size} b{lines.size} c{lines.size}")
      }

      depth = rng.below(depth + 1)
    }
  }

  (was, now) = (slots[rng.below(slots.size)], slots[rng.below(slots.size)])
  drafts = [was, now].map(((at, depth, _)) => {
    "Duties\n{lines[..at].join("\n")}\n{levels[depth]}log each frame received\n{lines[at..].join("\n")}"
  })

  expected: List<Text> = if was.2 == now.2 {
    []
  } else {
    ["Changed: {was.2} -> {now.2} (old 1, new 1)"]
  }

  expect headlines([drafts[0]], [drafts[1]]) == expected
}

test "an item doesn't introduce the next one" {
  (first, second) = ("\n- {keys.trim_suffix(".")}", "\n- {logs.trim_suffix(".")}")
  start = each("Duties", clock)
  expect headlines([start + first + second], [start + second + first]) == []
}

test "a short item that moves to another clause's list is reported" {
  (first, second) =
    ("Every station shall support:\n- Ethernet", "Any relay may offer:\n- Bluetooth")
  expect headlines([first + "\n- IPv6", second], [first, second + "\n- IPv6"])
    == ["Removed: shall (old 1)", "Added: may (new 2)"]
}

test "long values that trade places are reported" {
  before = "Logging: required on every station. Signing: optional unless the link is public."
  after = "Logging: optional unless the link is public. Signing: required on every station."
  expect headlines([before], [after]) == [
    "Changed: required -> optional (old 1, new 1)",
    "Changed: optional -> required (old 1, new 1)",
  ]
}

test "the warnings show just the features whose strength changed" (was: [Bool; 3], now: [Bool; 3]) {
  features = ["Logging", "Packet signing", "Automatic choice of radio channel"]
  strengths = ["optional", "required"]
  tail = each(none, some(""), some(" here"), some(" on every base station"))
  drafts = [was, now].map(are_required => {
    var clauses: List<Text> = [
      "Any relay may offer:\n- Bluetooth",
      "Every station shall support:\n- Ethernet",
      clock,
    ]
    for at, feature in features {
      strength = Int(are_required[at])
      if tail is some(words) {
        clauses[2].add("\n{feature}: {strengths[strength]}{words}.")
      } else {
        clauses[strength].add("\n- {feature}")
      }
    }

    clauses
  })

  shown = report_lines(drafts[0], drafts[1]).join("\n")
  for at, feature in features {
    if was[at] == now[at] {
      expect not shown.contains(feature)
      continue
    }

    // A long value that changes in place is a sentence like any other, and is shown by itself.
    values = [was, now].map(draft => "{strengths[Int(draft[at])]} on every base station")
    expect shown.contains(feature) or shown.contains("old: {values[0]}\n  new: {values[1]}")
  }
}

test "notes that trade places aren't reported, and one that changes is reported once" {
  before = "Note: {keys} Note: {logs}"
  expect headlines([before], ["Note: {logs} Note: {keys}"]) == []
  expect headlines([before], [before.replace("may", "must")])
    == ["Changed: may -> must (old 1, new 1)"]
}

test "a numbered item that's dropped is reported once" {
  list = "Duties\n\nEvery station shall:\n 1. Keep good time."
  expect report_lines([list + "\n 2. Log each frame."], [list])
    == ["Removed: shall (old 1)", "  old: Every station shall: Log each frame"]
}

test "a letter that ends a wrapped sentence doesn't start a list" {
  before = "Limits\n\nThe delay shall be less than x. {clock}"
  expect headlines([before], [before.replace(" x.", "\nx.")]) == []
}

test "a list's lead-in is the sentence before it, however that ends" {
  end = each(":", ".", "?", "!", ";", ".)", ".**", "...", ".\n", "\n")
  marks = alternatives(each("-~-", "  •~  •", "a)~b)", "(i)~(ii)", "1.~2.", "a.~b.", "A.~B."))

  // The lead-ins may be items themselves, of a list that's no less indented than theirs.
  outer = each("", "+ ")
  first =
    "Duties\n\n{outer}Every base station shall do this{end}\n{marks[0]} Keep good time always."
  second = "\n\n{outer}Any small relay may do that{end}\n{marks[0]} Drop stale routes early."
  item = "\n{marks[1]} Log each frame that it gets."
  expect headlines([first + item + second], [first + second + item])
    == ["Changed: shall -> may (old 1, new 1)"]
  expect headlines([first + item + second], [first + second]) == ["Removed: shall (old 1)"]
}

test "no item of a list introduces the others, whatever their labels" {
  marks = each("- - -", "a) b) c)", "h) i) j)", "u) v) w)", "1) 2) 3)").words().list()
  (start, end) = (each("", "Duties"), each("", "."))
  drafts = [[keys, logs, power], [power, keys, logs]].map(items => {
    start + List.filled_by(3, at => "\n{marks[at]} {items[at].trim_suffix(".")}{end}").join("")
  })

  expect headlines([drafts[0]], [drafts[1]]) == []
}

test "the letter i after a nested list is an item of the outer one" {
  list = "Duties\nEvery station may:\nh) rest if it is not busy:\n  - at night\n@ log each frame"
  expect headlines([list.replace("@", "i)")], [list.replace("@", "j)")]) == []
}

test "a lead-in is its whole sentence and no more, whatever marks are inside it" (seed: u32) {
  var rng = random.new(seed)
  asides = alternatives(
    "in Fig. 3~in fig. A.1~of Sec. 4.2 and Tab. 5~on p. 12~in Eq. (3) below~e.g. Ethernet~i.e.\nTLS"
      + "~cf. Annex B~of U.S. Patent 7~of IEEE Std. 802.11~(e.g. TLS)~(see: Table 1)~[Smith; Jones]"
      + "~(see Abb. 3)~(why? See (1) or: Table\n2)~(A, B, etc.) here"
  )
  earlier = [
    "",
    "It can rest (at night). ",
    "It must wait 5 sec. ",
    "(It can. It will.) ",
    "It can (or will. ",
  ]
  leads = ["Every base station shall offer these", "Any small relay may have those"].map(start => {
    inside = List.filled_by(1 + rng.below(3), _ => asides[rng.below(asides.size)]).join(" or ")
    before = earlier[rng.below(earlier.size)]
    "\n\n{before}{start} {inside}{[":", ".", ""][rng.below(3)]}"
  })

  (first, second) = ("Duties{leads[0]}\n- keep good time", "{leads[1]}\n- drop stale routes")
  item = "\n- log each frame that it gets"
  expect headlines([first + item + second], [first + second + item])
    == ["Changed: shall -> may (old 1, new 1)"]
  expect headlines([first + item + second], [first + second]) == ["Removed: shall (old 1)"]
}

test "a paragraph that starts with a bracket ends a list" {
  (first, second) =
    ("Duties\nEvery station shall:\n- rest", "\n\n(See below.) Any relay may\n- wait")
  item = "\n- log each frame"
  expect headlines([first + item + second], [first + second + item])
    == ["Changed: shall -> may (old 1, new 1)"]
}

test "however features are laid out, just those whose strengths trade places are shown" (
  seed: u32,
) {
  var rng = random.new(seed)
  layouts = [
    "| @ | Does % well. | # |\n",
    "| @ | Does % well. It is quick; see: Table 1 | #. |\n",
    "| #. | @ | It does % at each start. It keeps no state. |\n",
    "@:\n  #.\n",
    "@:\n\t#\n",
    "e@:\n  #.\n",
    "@:\n\n    # on every base station.\n\n",
    "- @:\n  #.\n",
    "@:\n  - #\n",
    "@:\n  #.\n  It does % at each start.\n",
    "@:\n  It does % at each start.\n  #.\n",
  ]
  layout = layouts[rng.below(layouts.size)]
  features = ["Secure boot", "SSH", "Remote wipe of stored keys", "Logging"]
  was = List.filled_by(4, _ => ["Required", "Optional", "Not recommended"][rng.below(3)])
  var now = copy was, order: List<Int> = [0, 1, 2, 3]
  if rng.below(3) > 0 { rng.shuffle(edit now) }
  drafts = [was, now].map(values => {
    rng.shuffle(edit order)
    rows = order.map(
      at => layout.replace("@", features[at]).replace("#", values[at]).replace("%", "a{at}")
    )
    "Features\n\n{rows.join("")}"
  })

  shown = report_lines([drafts[0]], [drafts[1]]).chunks(4).map(lines => lines.join("\n"))
  expect shown.size == [0, 1, 2, 3].count(at => was[at] != now[at])
  for at, feature in features {
    change = "Changed: {was[at].lower_ascii()} -> {now[at].lower_ascii()} "
    expect shown.count(warning => warning.starts_with(change) and warning.contains(feature))
      == Int(was[at] != now[at])
  }
}

test "the first of several indented items isn't its name's value" {
  (first, second) = each(
    ("shall log", "may rest"),
    ("Keys: required", "Logs: optional"),
    ("Keys. Required", "Logs. Optional"),
  )
  expect headlines(
    ["Duties\nSensors:\n  {first};\n  {second}."],
    ["Duties\nSensors:\n  {second};\n  {first}."],
  ) == []
}

test "a lead-in or a name is read whole though the sentences in its brackets are edited" {
  (was, now) =
    ("({clock} It is so in each case.)", each("({clock})", "", "(It is so in any case.)"))
  (first, second) =
    ("Duties\n\nEvery station shall @ do these:\n- rest", "\n\nAny relay may @:\n- wait")
  item = "\n- log each frame"
  expect headlines(
    [(first + item + second).replace("@", was)],
    [(first + second + item).replace("@", now)],
  ) == ["Changed: shall -> may (old 1, new 1)"]

  named = "Features\n\nLogging @: %.\n\nSigning: #."
  expect headlines(
    [named.replace("@", was).replace("%", "required").replace("#", "optional")],
    [named.replace("@", now).replace("%", "optional").replace("#", "required")],
  )
    == [
      "Changed: required -> optional (old 1, new 1)",
      "Changed: optional -> required (old 1, new 1)",
    ]
}

test "sentences can't trade keywords unnoticed by having others in brackets" {
  text = "Duties\n\nThe sensor ({clock}) @ log all data. The gateway (It has its own mains.) # log all data."
  expect headlines(
    [text.replace("@", "shall").replace("#", "may")],
    [text.replace("@", "may").replace("#", "shall")],
  ) == ["Changed: shall -> may (old 1, new 1)", "Changed: may -> shall (old 1, new 1)"]
}

test "turning any word of any row or aside into a keyword is reported" (picks: Picks, choice: u8) {
  pieces = alternatives("A ~B ~A B C D ~Shall ~Required ~Not ~| ~| ~\n| ~\n| ~E. ~F: ~(G ~H.) ~/")
  text = picks.map(pick => pieces[Int(pick) % pieces.size]).join("") + "A"
  var words = text.split(' ').map(word => "{word}")
  words[Int(choice) % words.size] = "must"

  // Without their own titles, clauses with the same words would tie, whatever their layouts.
  drafts = [text, words.join(" ")].map(whole => {
    bodies = whole.split('/').list()
    List.filled_by(bodies.size, at => "Title{at}\n{bodies[at]}")
  })

  expect headlines(drafts[0], drafts[0]) == []
  expect headlines(drafts[0], drafts[1]).any(line => line.contains("must"))
  expect headlines(drafts[1], drafts[0]).any(line => line.contains("must"))
}
