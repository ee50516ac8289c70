import random
import ./samples { clock, compare, keys, logs, power }
import ./steps { outcome }

test "in a split, a comment follows its quote, or else the larger part" {
  before: List<Text> = ["{keys} {power}"]
  expect outcome(before, [keys, power], each("session key", "its SESSION keys once")) == "1"
  expect outcome(before, [keys, power], each("", "radar", "not in the clause at all")) == "2"
  expect outcome(before, [keys.replace("hour", "day"), power], "hour") == "1"
}

test "a comment with nothing to follow is orphaned" {
  expect outcome([keys], [keys], clause: each("2", "", "General")) == "unknown_clause"
  expect outcome([""], [""]) == "empty_clause"
  expect outcome([keys], [logs]) == "clause_vanished"
  expect outcome(["{keys} {logs}"], [keys], "audit log") == "quote_vanished"
}

// Deals sentences that share a stock opening into two drafts, so the right answers are known.
test "a comment follows its sentence through any reorganization" (seed: u32) {
  var rng = random.new(seed), before = List.filled(5, Text()), after = List.filled(5, Text())
  var routes = List<(Int, Int)>()
  for n in 0..12 {
    sentence = "The device shall a{n} the b{n} of c{n} d{n} e{n}. "
    (from, to) = (rng.below(5), rng.below(6))
    before[from] += sentence
    if to < 5 {
      after[to] += sentence.replace(["shall", "of", "absent"][rng.below(3)], "may")
    }

    routes.push((from, to))
  }

  for n, (from, to) in routes {
    expected = if to < 5 { "{to + 1}" } else { "quote_vanished" }
    expect outcome(before, after, "the b{n} of", "{from + 1}") == expected
  }
}

test "a tally is what counting word by word gives" (seed: u32, a: u8, b: u8) {
  revision = samples.random_revision(seed)
  tracked = Tracking.new(compare(revision.before, revision.after))
  clauses = List.filled_by(revision.after.size, to => to)
  for from in 0..revision.before.size {
    span = Span.new(Int(a) % 20, Int(a) % 20 + Int(b))
    var counts = List.filled(clauses.size, 0)
    for at in span.start..span.end {
      trail = tracked.trails(from).last_where(links => links[0].passage.has(at)) else continue
      for link in trail { counts[link.to] += 1 }
    }

    expect tally(tracked, from, span, clauses) == counts
  }
}

test "a phrase that left its sentence takes its comments along" {
  joined =
    "{power.trim_suffix(".")} {logs.lower_ascii().trim_suffix(".")}, and {clock.lower_ascii()}"
  after: List<Text> = ["{power.trim_suffix(".")} {logs.lower_ascii()}", clock]
  expect outcome([joined], after, "parts per million") == "2" and outcome([joined], after) == "1"
}

test "a comment stays with a weakened sentence, though a similar one has its old keyword" {
  after: List<Text> = ["The device may support IPv4.", "The device shall support IPv6."]
  expect outcome(["The device shall support IPv4."], after, "IPv4") == "1"
}

test "similar sentences that are split apart keep their own comments" {
  after = ["IPv4", "IPv6"].map(name => "The device shall support {name} on every port.")
  expect ["IPv4", "IPv6"].map(quote => outcome([after.join(" ")], after, quote)) == ["1", "2"]
}

test "however a clause is split, each comment follows its sentence, however alike" (seed: u32) {
  var rng = random.new(seed), before = "", after = List.filled(4, Text())
  var routes = List<(Text, Int)>()
  for n in 0..2 + rng.below(6) {
    ending = ["", " on every port", " on every port that faces a public network"][rng.below(3)]
    sentence = "The device shall always support p{n}{ending}. "
    to = rng.below(after.size)
    before.add(sentence)
    after[to].add(sentence.replace("shall", ["shall", "shall", "may", "shall not"][rng.below(4)]))
    routes.push(("p{n}", to))
  }

  for (quote, to) in routes { expect outcome([before], after, quote) == "{to + 1}" }
}
