// The warnings about the items of a list under a lead-in, and then about names and their values.
import random
import server/scenarios
import /src/main { carry, keyword_note, saved_lines, summary, with_tool }
import /src/samples { alternatives, clock, keys, logs, power }
import /src/steps { fate_of, headlines, report_lines }

test "an item that moves to a list with another keyword is reported" (moves: [Bool; 4]) {
  (mark, end) = each(
    ("- ", "."),
    ("* ", ""),
    ("a) ", ";"),
    ("(b) ", "."),
    ("b) ", ""),
    ("2) ", "."),
    ("(B) ", "."),
    ("  ", ";"),
  )
  items = [
    "log each frame that it gets",
    "sign all packets before sending",
    "rest at night",
    "support IPv6",
  ]
  var before = List.filled(2, Text()), after = List.filled(2, Text()), expected = List<Text>()
  for at, item in items {
    (from, to) = (at / 2, if moves[at] { 1 - at / 2 } else { at / 2 })
    before[from].add("{mark}{item}{end}\n")
    after[to].add("{mark}{item}{end}\n")
    if moves[at] {
      expected.push("Changed: {["shall -> may", "may -> shall"][from]} (old 1, new 1)")
    }
  }

  expect headlines([two_lists(before, mark, end)], [two_lists(after, mark, end)]) == expected
}

fn two_lists(lists: [Text], mark: Str, end: Str) -> Text {
  "Duties\n\nEvery base station shall:\n{mark}keep good time always{end}\n{lists[0]}"
    + "{mark}reply to each probe.\n\nAny small relay may:\n{mark}drop stale routes early{end}\n{lists[1]}"
}

test "a changed lead-in is reported once, and what follows its list isn't in it" {
  before = "Duties\n\nEvery base station shall:\n- keep good time.\n- log each frame.\n\n{clock}"
  expect headlines([before], [before.replace("shall", "may")])
    == ["Changed: shall -> may (old 1, new 1)"]
  expect headlines([before], [before.replace(clock, ""), clock]) == []
}

test "an item keeps its lead-in after a nested list, and needs no colon" {
  (first, second) = each(
    (
      "Every station shall:\n- when idle:\n  - keep good time",
      "Any relay may:\n- if busy:\n  - rest",
    ),
    ("Every station shall\n- keep good time", "Any relay may\n- rest"),
  )
  item = "\n- log each frame that it gets"
  expect headlines(["{first}{item}\n\n{second}"], ["{first}\n\n{second}{item}"])
    == ["Changed: shall -> may (old 1, new 1)"]
}

test "an item that moves is reported just if its keyword changes, at any depth" (seed: u32) {
  var rng = random.new(seed)
  levels = [
    ["- ", "  - ", "    - "],
    ["a) ", "1) ", "— "],
    ["   o  ", "      *  ", "         +  "],
  ][rng.below(3)]

  // A slot is a line to put the item before, with its depth and its keyword there.
  var lines = List<Text>(), slots = List<(Int, Int, Text)>()
  for keyword in ["shall", "may"] {
    margin = if levels[0].starts_with(" ") { "   " } else { "" }
    lines.push("\n{margin}Every s{lines.size} station {keyword}{[":", ":\n", ""][rng.below(3)]}")
    var depth = 0
    for _ in 0..1 + rng.below(5) {
      slots.push((lines.size, depth, keyword))
      has_sublist = depth < 2 and rng.below(2) == 0
      lines.push("{levels[depth]}do a{lines.size} b{lines.size} c{lines.size}")
      if has_sublist {
        lines[lines.size - 1].add(":")
        depth += 1
        lines.push("{levels[depth]}do a{lines.size} b{lines.size} c{lines.size}")
      }

      depth = rng.below(depth + 1)
    }
  }

  (was, now) = (slots[rng.below(slots.size)], slots[rng.below(slots.size)])
  drafts = [was, now].map(((at, depth, _)) => {
    "Duties\n{lines[..at].join("\n")}\n{levels[depth]}log each frame received\n{lines[at..].join("\n")}"
  })

  expected: List<Text> = if was.2 == now.2 {
    []
  } else {
    ["Changed: {was.2} -> {now.2} (old 1, new 1)"]
  }

  expect headlines([drafts[0]], [drafts[1]]) == expected
}

test "an item doesn't introduce the next one" {
  (first, second) = ("\n- {keys.trim_suffix(".")}", "\n- {logs.trim_suffix(".")}")
  start = each("Duties", clock)
  expect headlines([start + first + second], [start + second + first]) == []
}

test "no item of a list introduces the others, whatever their labels" {
  marks = each("- - -", "a) b) c)", "h) i) j)", "u) v) w)", "1) 2) 3)").words().list()
  (start, end) = (each("", "Duties"), each("", "."))
  drafts = [[keys, logs, power], [power, keys, logs]].map(items => {
    start + List.filled_by(3, at => "\n{marks[at]} {items[at].trim_suffix(".")}{end}").join("")
  })

  expect headlines([drafts[0]], [drafts[1]]) == []
}

test "a short item that moves to another clause's list is reported" {
  (first, second) =
    ("Every station shall support:\n- Ethernet", "Any relay may offer:\n- Bluetooth")
  expect headlines([first + "\n- IPv6", second], [first, second + "\n- IPv6"])
    == ["Removed: shall (old 1)", "Added: may (new 2)"]
}

test "a numbered item that's dropped is reported once" {
  list = "Duties\n\nEvery station shall:\n 1. Keep good time."
  expect report_lines([list + "\n 2. Log each frame."], [list])
    == ["Removed: shall (old 1)", "  old: Every station shall: Log each frame"]
}

test "a letter that ends a wrapped sentence doesn't start a list" {
  before = "Limits\n\nThe delay shall be less than x. {clock}"
  expect headlines([before], [before.replace(" x.", "\nx.")]) == []
}

test "the letter i after a nested list is an item of the outer one" {
  list = "Duties\nEvery station may:\nh) rest if it is not busy:\n  - at night\n@ log each frame"
  expect headlines([list.replace("@", "i)")], [list.replace("@", "j)")]) == []
}

test "a list's lead-in is the sentence before it, however that ends" {
  end = each(":", ".", "?", "!", ";", ".)", ".**", "...", ".\n", "\n")
  marks = alternatives(each("-~-", "  •~  •", "a)~b)", "(i)~(ii)", "1.~2.", "a.~b.", "A.~B."))

  // The lead-ins may be items themselves, of a list that's no less indented than theirs.
  outer = each("", "+ ")
  first =
    "Duties\n\n{outer}Every base station shall do this{end}\n{marks[0]} Keep good time always."
  second = "\n\n{outer}Any small relay may do that{end}\n{marks[0]} Drop stale routes early."
  item = "\n{marks[1]} Log each frame that it gets."
  expect headlines([first + item + second], [first + second + item])
    == ["Changed: shall -> may (old 1, new 1)"]
  expect headlines([first + item + second], [first + second]) == ["Removed: shall (old 1)"]
}

test "a lead-in is its whole sentence and no more, whatever marks are inside it" (seed: u32) {
  var rng = random.new(seed)
  asides = alternatives(
    "in Fig. 3~in fig. A.1~of Sec. 4.2 and Tab. 5~on p. 12~in Eq. (3) below~e.g. Ethernet~i.e.\nTLS"
      + "~cf. Annex B~of U.S. Patent 7~of IEEE Std. 802.11~(e.g. TLS)~(see: Table 1)~[Smith; Jones]"
      + "~(see Abb. 3)~(why? See (1) or: Table\n2)~(A, B, etc.) here"
  )
  earlier = [
    "",
    "It can rest (at night). ",
    "It must wait 5 sec. ",
    "(It can. It will.) ",
    "It can (or will. ",
  ]
  leads = ["Every base station shall offer these", "Any small relay may have those"].map(start => {
    inside = List.filled_by(1 + rng.below(3), _ => asides[rng.below(asides.size)]).join(" or ")
    before = earlier[rng.below(earlier.size)]
    "\n\n{before}{start} {inside}{[":", ".", ""][rng.below(3)]}"
  })

  (first, second) = ("Duties{leads[0]}\n- keep good time", "{leads[1]}\n- drop stale routes")
  item = "\n- log each frame that it gets"
  expect headlines([first + item + second], [first + second + item])
    == ["Changed: shall -> may (old 1, new 1)"]
  expect headlines([first + item + second], [first + second]) == ["Removed: shall (old 1)"]
}

test "a paragraph that starts with a bracket ends a list" {
  (first, second) =
    ("Duties\nEvery station shall:\n- rest", "\n\n(See below.) Any relay may\n- wait")
  item = "\n- log each frame"
  expect headlines([first + item + second], [first + second + item])
    == ["Changed: shall -> may (old 1, new 1)"]
}

test "an item that moves between lead-ins with full stops is reported" with scenarios {
  first = "1 Keys\nThe sensor shall do the following.\n- replace its session key every hour\n"
  second = "\n2 Logs\nThe sensor may do the following.\n- record each failed attempt to join\n"
  item = "- erase the previous key at once\n"
  with_tool(() => {
    expect carry(
      first + item + second,
      first + second + item,
      "C1,1,erase the previous key,Say how.",
    ) == summary("1 comment: 1 relocated, 0 orphaned", "1 warning")
    expect saved_lines("relocated.csv")[1]
      == "C1,2,erase the previous key,Say how.,1,{keyword_note}"
  })
}

test "an item that leaves a lead-in with an abbreviation is reported" with scenarios {
  lists = [
    (
      "1 Features\nThe device shall support the features in Fig. 3:\n- secure boot with signed images\n",
      "\nThe device may support the features in Fig. 4:\n- export of logs over serial\n",
      "remote wipe of stored keys",
    ),
    (
      "2 Transports\nEach gateway shall offer these transports (e.g. TLS):\n- mutual authentication by certificate\n",
      "\nEach bridge may offer other channels (e.g. SSH):\n- tunnels through a proxy\n",
      "session resumption using tickets",
    ),
    (
      "3 Reports\nEvery meter shall report these readings (see: Table 1):\n- battery voltage at noon\n",
      "\nAny logger may keep further values (see: Table 2):\n- hours since last reset\n",
      "ambient temperature in kelvin",
    ),
  ]
  with_tool(() => {
    expect carry(
      lists.map(((first, second, item)) => "{first}- {item}\n{second}").join("\n"),
      lists.map(((first, second, item)) => "{first}{second}- {item}\n").join("\n"),
      List.filled_by(3, at => "C{at},{at + 1},{lists[at].2},").join("\n"),
    ) == summary("3 comments: 3 relocated, 0 orphaned", "3 warnings")
    expect saved_lines("relocated.csv")[1..]
      == List.filled_by(3, at => "C{at},{at + 1},{lists[at].2},,{at + 1},{keyword_note}")
    expect saved_lines("warnings.txt").chunks(4).map(lines => lines[0])
      == List.filled_by(3, at => "Changed: shall -> may (old {at + 1}, new {at + 1})")
  })
}

test "a note says when the comment's item has moved to a list with another keyword" {
  (first, second) =
    ("Every base station shall:\n- keep good time.", "Any relay may:\n- rest at night.")
  item = "\n- log each frame that it gets."
  (before, after) = ("Duties\n\n{first}{item}\n\n{second}", "Duties\n\n{first}\n\n{second}{item}")
  expect fate_of(before, [after], "each frame")
    == :relocated("1", "a word like shall or may changed: see warnings.txt")
  expect fate_of(before, [after], "good time") == :relocated("1", "")
}

test "a lead-in or a name is read whole though the sentences in its brackets are edited" {
  (was, now) =
    ("({clock} It is so in each case.)", each("({clock})", "", "(It is so in any case.)"))
  (first, second) =
    ("Duties\n\nEvery station shall @ do these:\n- rest", "\n\nAny relay may @:\n- wait")
  item = "\n- log each frame"
  expect headlines(
    [(first + item + second).replace("@", was)],
    [(first + second + item).replace("@", now)],
  ) == ["Changed: shall -> may (old 1, new 1)"]

  named = "Features\n\nLogging @: %.\n\nSigning: #."
  expect headlines(
    [named.replace("@", was).replace("%", "required").replace("#", "optional")],
    [named.replace("@", now).replace("%", "optional").replace("#", "required")],
  )
    == [
      "Changed: required -> optional (old 1, new 1)",
      "Changed: optional -> required (old 1, new 1)",
    ]
}

test "values that trade places are reported with their names" {
  before = "Features\n\nLogging: required. Signing: optional."
  expect report_lines([before], ["Features\n\nLogging: optional. Signing: required."]) == [
    "Changed: required -> optional (old 1, new 1)",
    "  old: Logging: required",
    "  new: Logging: optional",
    "",
    "Changed: optional -> required (old 1, new 1)",
    "  old: Signing: optional",
    "  new: Signing: required",
  ]

  expect headlines([before], ["Features\n\nSigning: optional. Logging: required."]) == []
}

test "long values that trade places are reported" {
  before = "Logging: required on every station. Signing: optional unless the link is public."
  after = "Logging: optional unless the link is public. Signing: required on every station."
  expect headlines([before], [after]) == [
    "Changed: required -> optional (old 1, new 1)",
    "Changed: optional -> required (old 1, new 1)",
  ]
}

test "the warnings show just the features whose strength changed" (was: [Bool; 3], now: [Bool; 3]) {
  features = ["Logging", "Packet signing", "Automatic choice of radio channel"]
  strengths = ["optional", "required"]
  tail = each(none, some(""), some(" here"), some(" on every base station"))
  drafts = [was, now].map(are_required => {
    var clauses: List<Text> = [
      "Any relay may offer:\n- Bluetooth",
      "Every station shall support:\n- Ethernet",
      clock,
    ]
    for at, feature in features {
      strength = Int(are_required[at])
      if tail is some(words) {
        clauses[2].add("\n{feature}: {strengths[strength]}{words}.")
      } else {
        clauses[strength].add("\n- {feature}")
      }
    }

    clauses
  })

  shown = report_lines(drafts[0], drafts[1]).join("\n")
  for at, feature in features {
    if was[at] == now[at] {
      expect not shown.contains(feature)
      continue
    }

    // A long value that changes in place is a sentence like any other, and is shown by itself.
    values = [was, now].map(draft => "{strengths[Int(draft[at])]} on every base station")
    expect shown.contains(feature) or shown.contains("old: {values[0]}\n  new: {values[1]}")
  }
}

test "notes that trade places aren't reported, and one that changes is reported once" {
  before = "Note: {keys} Note: {logs}"
  expect headlines([before], ["Note: {logs} Note: {keys}"]) == []
  expect headlines([before], [before.replace("may", "must")])
    == ["Changed: may -> must (old 1, new 1)"]
}

test "however features are laid out, just those whose strengths trade places are shown" (
  seed: u32,
) {
  var rng = random.new(seed)
  layouts = [
    "| @ | Does % well. | # |\n",
    "| @ | Does % well. It is quick; see: Table 1 | #. |\n",
    "| #. | @ | It does % at each start. It keeps no state. |\n",
    "@:\n  #.\n",
    "@:\n\t#\n",
    "e@:\n  #.\n",
    "@:\n\n    # on every base station.\n\n",
    "- @:\n  #.\n",
    "@:\n  - #\n",
    "@:\n  #.\n  It does % at each start.\n",
    "@:\n  It does % at each start.\n  #.\n",
  ]
  layout = layouts[rng.below(layouts.size)]
  features = ["Secure boot", "SSH", "Remote wipe of stored keys", "Logging"]
  was = List.filled_by(4, _ => ["Required", "Optional", "Not recommended"][rng.below(3)])
  var now = copy was, order: List<Int> = [0, 1, 2, 3]
  if rng.below(3) > 0 { rng.shuffle(edit now) }
  drafts = [was, now].map(values => {
    rng.shuffle(edit order)
    rows = order.map(
      at => layout.replace("@", features[at]).replace("#", values[at]).replace("%", "a{at}")
    )
    "Features\n\n{rows.join("")}"
  })

  shown = report_lines([drafts[0]], [drafts[1]]).chunks(4).map(lines => lines.join("\n"))
  expect shown.size == [0, 1, 2, 3].count(at => was[at] != now[at])
  for at, feature in features {
    change = "Changed: {was[at].lower_ascii()} -> {now[at].lower_ascii()} "
    expect shown.count(warning => warning.starts_with(change) and warning.contains(feature))
      == Int(was[at] != now[at])
  }
}

test "the first of several indented items isn't its name's value" {
  (first, second) = each(
    ("shall log", "may rest"),
    ("Keys: required", "Logs: optional"),
    ("Keys. Required", "Logs. Optional"),
  )
  expect headlines(
    ["Duties\nSensors:\n  {first};\n  {second}."],
    ["Duties\nSensors:\n  {second};\n  {first}."],
  ) == []
}

test "features that trade Required and Optional are each reported by name" with scenarios {
  (template, boot, wipe) = each(
    (
      "1 Features\n| Secure boot | Checks each image. | @ |\n| Remote wipe | Erases the keys. | # |\n",
      "Secure boot | Checks each image. |",
      "Remote wipe | Erases the keys. |",
    ),
    ("1 Features\nSecure boot:\n  @.\nRemote wipe:\n  #.\n", "Secure boot:", "Remote wipe:"),
  )
  with_tool(() => {
    expect carry(
      template.replace("@", "Required").replace("#", "Optional"),
      template.replace("@", "Optional").replace("#", "Required"),
      "C1,1,,",
    ) == summary("1 comment: 1 relocated, 0 orphaned", "2 warnings")
    expect saved_lines("relocated.csv")[1..] == ["C1,1,,,1,{keyword_note}"]
    expect saved_lines("warnings.txt") == [
      "Changed: required -> optional (old 1, new 1)",
      "  old: {boot} Required",
      "  new: {boot} Optional",
      "",
      "Changed: optional -> required (old 1, new 1)",
      "  old: {wipe} Optional",
      "  new: {wipe} Required",
    ]
  })
}

test "a comment that quotes a traded value or status gets the note" {
  template =
    each("Logging:\n  @.\nSigning:\n  #.", "| Logging | All. | @ |\n| Signing | Some. | # |")
  drafts = [["Required", "Optional"], ["Optional", "Required"]].map(
    values => "Features\n{template.replace("@", values[0]).replace("#", values[1])}"
  )
  expect fate_of(drafts[0], [drafts[1]], "Required")
    == :relocated("1", "a word like shall or may changed: see warnings.txt")
}
