// The warnings about a word that leaves its sentence for another.
import random
import server/scenarios
import /src/main { carry, keyword_note, saved_lines, summary, with_tool }
import /src/samples { keys, logs }
import /src/steps { fate_of, headlines, report_lines }

test "a word that moves from a shall sentence to a may sentence is reported" with scenarios {
  before = "The device shall support IPv4, DHCP and TLS. The device may support IPv6 and QUIC."
  after = "The device shall support IPv4 and DHCP. The device may support IPv6, TLS and QUIC."
  row = "C1,1,TLS,Give the version."
  with_tool(() => {
    expect carry("1 Protocols\n{before}\n", "1 Protocols\n{after}\n", row)
      == summary("1 comment: 1 relocated, 0 orphaned", "1 warning")
    expect saved_lines("relocated.csv")[1] == "{row},1,{keyword_note}"
    expect saved_lines("warnings.txt") == [
      "Changed: shall -> may (old 1, new 1)",
      "  old: The device shall support IPv4, DHCP and TLS",
      "  new: The device may support IPv6, TLS and QUIC",
    ]
  })
}

// Deals features among three requirements in each draft, so the right answers are known.
test "each pair of sentences between which a feature changes strength is shown once" (seed: u32) {
  var rng = random.new(seed), expected = Set<Text>()
  strengths = List.filled_by(3, _ => ["shall", "may", "shall not"][rng.below(3)])
  gap = [" ", ":\n- "][rng.below(2)]
  var before = List.filled_by(3, n => {
    // It's too long for the features to draw an alignment right across it.
    "A{n} {strengths[n]} do b{n}{gap}{List.filled_by(20, at => "c{n}d{at}").join(" ")}"
  })

  var after = copy before
  for feature in ["TLS", "QUIC", "remote wiping", "quick handover of sessions between cells"] {
    (was, now) = (rng.below(3), rng.below(3))
    before[was].add(", {feature}")
    after[now].add(", {feature}")
    if strengths[was] != strengths[now] { _ = expected.add("A{was} A{now}") }
  }

  // One of the drafts may have a clause for each requirement.
  cut = rng.below(3)
  lines = report_lines(
    if cut == 1 { before } else { [before.join(".\n\n")] },
    if cut == 2 { after } else { [after.reversed().join(".\n\n")] },
  )
  shown =
    lines.chunks(4).map(warning => "{warning[1].words().list()[1]} {warning[2].words().list()[1]}")
  expect shown.sorted() == expected.keys().sorted()
}

test "words that move aren't reported again if another warning shows both sentences" {
  ending = " as soon as the quick handover of calls between cells is over."
  expect headlines(["{keys.replace(".", ending)} {logs}"], ["{keys} {logs.replace(".", ending)}"])
    == ["Changed: shall -> shall may (old 1, new 1)"]
}

test "a word that moves across the stop between two sentences is reported" {
  before = "The device shall support IPv4, DHCP, TLS. QUIC and IPv6 may be offered too."
  expect headlines([before], [before.replace(", TLS.", ". TLS,")])
    == ["Changed: shall -> may (old 1, new 1)"]
}

test "a word that moves to a name with another value is reported" {
  before = "Support for DHCP, TLS and IPv4: required. Use of QUIC and IPv6: optional."
  expect headlines([before], [before.replace(", TLS", "").replace("QUIC", "QUIC, TLS")])
    == ["Changed: required -> optional (old 1, new 1)"]
}

test "a word that's dropped, added, copied or repeated isn't taken to have moved" {
  text = "Each station shall support DHCP, @ and IPv4. Any relay may offer QUIC, # and IPv6."
  drafts = each(
    [("TLS", ""), ("", "")],
    [("", ""), ("", "TLS")],
    [("TLS", ""), ("TLS", "TLS")],
    [("TLS", "TLS"), ("", "TLS")],
    [("TLS", ""), ("", "TLS over TLS")],
  ).map(((first, second)) => text.replace("@", first).replace("#", second))
  expect headlines([drafts[0]], [drafts[1]]) == []
}

test "a keyword that moves to another sentence is reported just as a change to each" {
  negated = [keys.replace("shall", "shall not"), logs.replace("may", "may not")]
  expect headlines(["{negated[0]} {logs}"], ["{keys} {negated[1]}"])
    == ["Changed: shall not -> shall (old 1, new 1)", "Changed: may -> may not (old 1, new 1)"]
}

test "a note says when a word has left the comment's sentence for another clause's" {
  before = "{keys.replace("session", "long session")} {logs}"
  after: List<Text> = [keys, logs.replace("audit", "long audit")]
  expect fate_of(before, after, "every hour")
    == :relocated("1", "a word like shall or may changed: see warnings.txt")
  expect fate_of(before, after, "signed text") == :relocated("2", "")
}
