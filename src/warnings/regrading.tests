// The warnings about the rows of a table, whichever step finds or joins them.
import random
import server/scenarios
import /src/main { carry, keyword_note, quote_vanished_note, saved_lines, summary, with_tool }
import /src/samples { clock, keys, logs }
import /src/steps { fate_of, headlines, report_lines }

test "a row with several sentences gets one warning if its status changes" with scenarios {
  (boot, wipe) = (
    "Secure boot | Checks each image. Runs at every start. |",
    "Remote wipe | Erases the keys. Starts on a signed command. |",
  )
  start = "1 Features\n\n| Feature | Purpose | Status |\n|-|-|-|\n"
  (status, count, counted) = each(("Required", 7, "2 warnings"), ("Optional", 3, "1 warning"))
  with_tool(() => {
    expect carry(
      "{start}| {boot} Required |\n| {wipe} Optional |\n",
      "{start}| {boot} Optional |\n| {wipe} {status} |\n",
      "C1,1,,",
    ) == summary("1 comment: 1 relocated, 0 orphaned", counted)
    expect saved_lines("relocated.csv")[1..] == ["C1,1,,,1,{keyword_note}"]
    expected: List<Text> = [
      "Changed: required -> optional (old 1, new 1)",
      "  old: {boot} Required",
      "  new: {boot} Optional",
      "",
      "Changed: optional -> required (old 1, new 1)",
      "  old: {wipe} Optional",
      "  new: {wipe} Required",
    ]
    expect saved_lines("warnings.txt") == expected[..count]
  })
}

// Each row of the new draft may also be reworded, lose a sentence or gain a cell.
test "edited rows get one warning each if their statuses change, in any order" (seed: u32) {
  var rng = random.new(seed)
  layouts = [
    "| @ | Does % well. It runs every hour of the day. | # |",
    "| # | @ | It does % at each start. It runs every hour of the day. |",
    "| F% | @ | It runs every hour of the day. | # on every base station | Inspection |",
    "| @ | It does % at each start. It runs every hour of the day. | It is #. |",
    "| @ | It runs every hour of the day. | Its use is # under the rules for a relay. |",
  ]
  layout = layouts[rng.below(layouts.size)]
  features = ["Secure boot", "SSH", "Remote wipe of stored keys", "Logging"]
  was = List.filled_by(4, _ => ["required", "optional", "not recommended"][rng.below(3)])
  var now = copy was, order: List<Int> = [0, 1, 2, 3]
  if rng.below(3) > 0 { rng.shuffle(edit now) } else { now[0] = was[1] }
  edits = [("@", "@"), ("hour", "minute"), ("It runs every hour of the day.", ""), ("@", "@ | Yes")]
  drafts = List.filled_by(2, draft => {
    rng.shuffle(edit order)
    rows = order.map(at => {
      (before, after) = edits[draft * rng.below(edits.size)]
      layout
        .replace(before, after)
        .replace("@", features[at])
        .replace("#", if draft == 0 { was[at] } else { now[at] })
        .replace("%", "a{at}")
    })

    "Features\n\n{rows.join("\n")}"
  })

  all_lines = report_lines([drafts[0]], [drafts[1]])
  shown = all_lines.chunks(4).list()
  expect shown.size == [0, 1, 2, 3].count(at => was[at] != now[at])
  for at, feature in features {
    expect shown.count(lines => {
      lines[0].starts_with("Changed: {was[at]} -> {now[at]} ")
        and lines[1..3].all(line => line.contains(feature))
    }) == Int(was[at] != now[at])
  }
}

test "a status that passes to a row that had none is reported for both" {
  rows = "Features\n\n| SSH | {clock} | @ |\n| TLS | It runs every hour of the day. | # |"
  status = each("Required", "It is required.", "Required on every base station")
  drafts =
    [("@", "#"), ("#", "@")].map(((full, empty)) => rows.replace(full, status).replace(empty, ""))
  expect headlines([drafts[0]], [drafts[1]])
    == ["Changed: required -> (none) (old 1, new 1)", "Changed: (none) -> required (old 1, new 1)"]
}

test "a sentence that moves from a Required row to an Optional one is reported" {
  (moved, was, now) =
    each((clock, "required", "optional"), (keys, "shall required", "shall optional"))
  rows: List<Text> = [
    "Features\n\n| Secure boot | Checks each image. @| Required |",
    "\n| Remote wipe | Erases the keys. #| Optional |",
  ]
  is_split = each(false, true)
  drafts = [("@", "#"), ("#", "@")].map(((full, empty)) => {
    filled = rows.map(row => row.replace(full, moved).replace(empty, ""))
    if is_split { filled } else { [filled.join("")].list() }
  })

  expect report_lines(drafts[0], drafts[1])[0]
    == "Changed: {was} -> {now} (old 1, new {1 + Int(is_split)})"
  expect headlines(drafts[0], drafts[1]).size == 1
}

test "a sentence that moves to an Optional row is reported, though another row has it too" {
  other = each(
    "| Optional | Logs | It keeps a log. {clock} |",
    "| Optional | Logs | {clock} It keeps % log. |",
  )
  rows: List<Text> = [
    "| Required | Boot | It checks each image. @|",
    other,
    "| Optional | Wipe | It erases the keys. #|",
  ]
  ordered = if each(false, true) { rows.reversed() } else { rows }
  table_text = "Features\n\n{ordered.join("\n")}"
  lines = report_lines(
    [table_text.replace("@", clock).replace("#", "").replace("%", "a")],
    [table_text.replace("#", clock).replace("@", "").replace("%", "one")],
  )
  expect lines.size == 3 and lines[0] == "Changed: required -> optional (old 1, new 1)"
  expect lines[1].contains("Boot") and lines[2].contains("Wipe")
}

test "a short cell that moves from a Required row to an Optional one is reported" {
  (name, other) = (each("Secure boot mode", "Remote wipe of stored keys"), each("", "It is quick."))
  rows = "Features\n\n| {name} | @ | Required |\n| Export of old logs | {other} # | Optional |"
  drafts = [("@", "#"), ("#", "@")].map(
    ((full, empty)) => rows.replace(full, "Checksums.").replace(empty, "")
  )
  expect headlines([drafts[0]], [drafts[1]]) == ["Changed: required -> optional (old 1, new 1)"]
}

test "a keyword that changes in a cell is shown with just its sentence and its row's name" {
  before = "Duties\n\n| R1 | Keys | {logs} {keys} | Inspection |"
  expect report_lines([before], [before.replace("shall", "must")]) == [
    "Changed: shall -> must (old 1, new 1)",
    "  old: R1 | Keys: {keys.trim_suffix(".")}",
    "  new: R1 | Keys: {keys.trim_suffix(".").replace("shall", "must")}",
  ]
}

test "rows that trade requirements, names or a word of their names are reported" {
  (first, second) = each(
    (
      "| TLS | Is new. | A relay @ offer this protocol. |",
      "| SSH | Is old. | A relay # offer this protocol. |",
    ),
    ("| The device @ support | TLS |", "| The device # support | SSH |"),
  )
  rows = "Duties\n\n{first}\n{second}"
  both: List<Text> = [
    "Changed: shall -> may (old 1, new 1)",
    "Changed: may -> shall (old 1, new 1)",
  ]
  expect headlines(
    [rows.replace("@", "shall").replace("#", "may")],
    [rows.replace("@", "may").replace("#", "shall")],
  ) == both

  named = "Duties\n\n| @ | {keys} |\n| # | {logs} |"
  drafts = [
    ("TLS", "SSH"),
    ("SSH", "TLS"),
    ("R1", "R2"),
    ("R2", "R1"),
    ("TLS, QUIC", "SSH"),
    ("TLS", "QUIC, SSH"),
  ].map(((top, bottom)) => named.replace("@", top).replace("#", bottom))
  expect headlines([drafts[0]], [drafts[1]]) == both
  expect headlines([drafts[2]], [drafts[3]]) == []
  expect headlines([drafts[4]], [drafts[5]]) == both[..1]
}

test "a row that comes or goes gets one warning, though others have the same cells" {
  (lead_in, status, forms) =
    each(("", "Required", "required"), ("A relay shall have:", "Yes", "shall"))
  gone = "| SSH | {clock} It has a shell too. | {status} | Inspection |\n"
  start = "Features\n\n{lead_in}\n"
  kept = "| TLS | It runs every hour of the day. | {status} | Inspection |\n"
  (before, after) = (start + gone + kept, start + kept.replace("hour", "minute"))
  expect headlines([before], [after]) == ["Removed: {forms} (old 1)"]
  expect headlines([after], [before]) == ["Added: {forms} (new 1)"]
  expect report_lines([before], [after])[1].contains("SSH")
}

test "a row that's dropped and a sentence that changes rows get one warning each" with scenarios {
  moved = " The radio is switched off between two readings."
  kept = "1 Features\n\n| Feature | Purpose | Status |\n|-|-|-|\n"
    + "| Secure boot | It checks each image before starting.@ | Required |\n"
    + "| Remote wipe | It erases all of the stored keys.# | Optional |\n"
  dropped = "Legacy pairing | A code printed on the case pairs older equipment. | Required"
  with_tool(() => {
    expect carry(
      kept.replace("@", moved).replace("#", "") + "| {dropped} |\n",
      kept.replace("@", "").replace("#", moved),
      "C1,1,switched off,\nC2,1,printed on the case,\nC3,1,checks each image,",
    ) == summary("3 comments: 2 relocated, 1 orphaned", "2 warnings")
    expect saved_lines("relocated.csv")[1..]
      == ["C1,1,switched off,,1,{keyword_note}", "C3,1,checks each image,,1,"]
    expect saved_lines("orphaned.csv")[1..] == ["C2,1,printed on the case,,{quote_vanished_note}"]
    lines = saved_lines("warnings.txt")
    expect lines[0] == "Changed: required -> optional (old 1, new 1)"
    expect lines[4..] == ["Removed: required (old 1)", "  old: {dropped}"]
  })
}

test "a row that's rewritten as text is only reported if it loses its status" {
  before = "Features\n\n| SSH | {clock} | Required |"
  expect headlines([before], ["Features\n\nSSH. {clock} Required."]) == []
  expect report_lines([before], ["Features\n\nSSH. {clock}"])
    == ["Removed: required (old 1)", "  old: SSH: Required"]
}

test "a name that's twice in a row keeps each of its values" {
  before = "Duties\n\n| R1 | Note: {clock} Note: {keys} |"
  expect headlines([before], [before.replace("twenty", "thirty")]) == []
}

test "a comment on an edited row whose status changes stays, and gets the note" {
  row = each("| SSH | {clock} | Required |", "| Required | SSH | {clock} |")
  (before, warned) = ("Features\n\n{row}", "a word like shall or may changed: see warnings.txt")
  after = before.replace("Required", "Optional").replace("twenty", "thirty")
  expect fate_of(before, [after], each("SSH", "Clocks drift")) == :relocated("1", warned)
  expect fate_of(before, [after], "Required")
    == :relocated("1", "the quoted words changed; {warned}")
}
