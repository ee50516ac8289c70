import random
import ./model/tracking as plain_tracking
import ./plain { plain_score }
import ./samples {
  Picks, clock, compare, keys, logs, power, random_revision, repetitive_clauses, reserved,
}

// Returns the numbers of the new clauses that each old clause's words went to.
pub fn clauses_reached(before: [Text], after: [Text]) -> List<List<Int>> {
  Tracking.new(compare(before, after)).links.map(links => destinations(links).map(to => to + 1))
}

fn words_carried(links: [Link], to: Int) -> Int {
  links.filter(link => link.to == to).sum(link => link.found.pair_count())
}

test "sentences are followed through moves, splits and merges" {
  expect clauses_reached([keys, logs, power], [logs, clock, keys]) == [[3], [1], []]
  expect clauses_reached(["{keys} {logs} {power}"], ["{power} {keys}", logs]) == [[1, 2]]
  expect clauses_reached(["{keys} {power}", logs], ["{keys} {logs} {power}"]) == [[1], [1]]
}

test "repeated wording goes with the rest of its clause, or else to every copy" {
  (first, second) = ("{keys} {reserved}", "{logs} {reserved}")
  expect clauses_reached([first, second], [second, first]) == [[2], [1]]
  expect clauses_reached([reserved], [first, clock, second]) == [[1, 3]]
}

test "a deleted clause isn't matched to one that only resembles it" {
  twin = keys.replace("session", "group")
  expect clauses_reached([keys, twin], [twin]) == [[], [1]]
  expect clauses_reached(["{keys} {reserved}", "{logs} {reserved}"], ["{logs} {reserved}"])
    == [[], [1]]

  common = ["sleep", "roaming", "relays"].map(topic => "The device shall support {topic}.")
  before = common + ["The device shall support legacy pairing."]
  after = common + ["The device shall support remote wiping."]
  expect clauses_reached(before, after) == [[1], [2], [3], []]
}

test "a stock sentence doesn't tie a deleted clause to a new one, but can become a clause" {
  before: List<Text> = ["{keys} {clock} {reserved}", "{logs} {reserved}"]
  expect clauses_reached(before, ["{power} {reserved}", before[1]]) == [[], [2]]
  expect clauses_reached(before, [reserved, "{keys} {clock}", logs]) == [[1, 2], [1, 3]]
}

test "clauses that trade a word aren't taken to have traded sentences" {
  weaker = reserved.replace("shall", "may")
  before: List<Text> = ["{keys} {reserved}", "{logs} {weaker}"]
  expect clauses_reached(before, ["{keys} {weaker}", "{logs} {reserved}"]) == [[1], [2]]
}

test "when one of two copies is reworded, either could be that one" {
  after: List<Text> = [reserved, reserved.replace("shall", "may")]
  expect clauses_reached([reserved, reserved], after) == [[1, 2], [1, 2]]
}

test "a common title doesn't link clauses, but a unique one does" {
  before: List<Text> = ["General\n{keys}", "General\n{logs}", "Timing\n{power}"]
  after: List<Text> = ["Timing\nTo be decided.", "General\n{keys}", "General\n{clock}"]
  expect clauses_reached(before, after) == [[2], [], [1]]
  expect clauses_reached(["Void", "Void"], ["Void", "Void"]) == [[1, 2], [1, 2]]
}

test "a heavily reworded sentence is only recognized beside the rest of its clause" {
  reworded = "Anyone with access can print the audit log as text."
  expect Tracking.new(compare(["{keys} {logs}"], ["{keys} {reworded}"])).trails(0).size == 2
  expect clauses_reached(["{keys} {logs}"], [keys, reworded]) == [[1]]
}

test "both halves of a sentence that was cut in two are followed" {
  joined = "{keys.trim_suffix(".")}, and {logs.lower_ascii()}"
  expect clauses_reached([joined], [logs, clock, keys]) == [[1, 3]]
  expect clauses_reached([logs, keys], [joined]) == [[1], [1]]
}

test "the order of the clauses never settles a tie" (old_picks: Picks, new_picks: Picks) {
  (before, after) = (repetitive_clauses(old_picks), repetitive_clauses(new_picks))
  mirrored = clauses_reached(before.reversed(), after.reversed()).reversed()
  expect clauses_reached(before, after)
    == mirrored.map(numbers => numbers.map(number => after.size + 1 - number).sorted())
}

test "in an unchanged draft, every sentence is found whole in its own clause" (picks: Picks) {
  clauses = repetitive_clauses(picks)
  tracked = Tracking.new(compare(clauses, clauses))
  for from, links in tracked.links {
    expect words_carried(links, from) == tracked.compared.old_prose(from).words.size
  }
}

test "a sentence isn't matched across two others that happen to spell it" {
  clause = "Senders may wait. Then retry once. Wait then retry once."
  expect words_carried(Tracking.new(compare([clause], [clause])).links[0], 0) == 10
}

test "a clause that says something twice doesn't take another clause's copy" {
  clauses: List<Text> = ["{reserved} {reserved}", reserved]
  expect clauses_reached(clauses, clauses) == [[1], [2]]
}

// Each link's old clause, passage, new clause and pairs.
type Summary = List<(Int, Int, Int, Int, List<(Int, Int)>)>

pub fn expect_plain_links(compared: Comparison) {
  var fast = Summary(), plain = Summary()
  for from, links in Tracking.new(compared).links {
    for link in links {
      fast.push((from, link.passage.start, link.passage.end, link.to, samples.pairs_of(link.found)))
    }
  }

  for trail in plain_tracking.track(samples.model_of(compared)).flatten() {
    for link in trail.links {
      pairs = link.pairs.map(pair => (pair.query, pair.target))
      plain.push((link.from, link.passage.start, link.passage.end, link.to, pairs))
    }
  }

  expect fast.sorted() == plain.sorted()
}

test "the links are the plain version's, in a revised draft" (seed: u32) {
  revision = random_revision(seed)
  expect_plain_links(compare(revision.before, revision.after))
}

test "the links are the plain version's, when keywords change too" (seed: u32) {
  revision = random_revision(seed)
  var rng = random.new(seed)
  forms = ["Shall", "May", "Shall Not"]
  after = revision.after.map(clause => clause.replace("Shall", forms[rng.below(3)]))
  expect_plain_links(compare(revision.before, after))
  expect_plain_links(compare(after, revision.before))
}

test "the links are the plain version's, in repetitive drafts" (before: Picks, after: Picks) {
  expect_plain_links(compare(repetitive_clauses(before), repetitive_clauses(after)))
}

test "the links are the plain version's, when a short sentence loses its exact copy" {
  revision = random_revision(91200)
  expect_plain_links(compare(revision.before, revision.after))
}

const first_example: [u8] = embed "../example/draft-1.txt"
const second_example: [u8] = embed "../example/draft-2.txt"

test "the links are the plain version's, in the example" {
  expect_plain_links(samples.compare_texts(first_example.utf8_lossy(), second_example.utf8_lossy()))
}

test "the links are the plain version's, when a clause is scattered over many" {
  before = List.filled_by(11, n => "Part p{n} of q{n} is r{n}.")
  after = before + before.first_items(3).map(sentence => sentence.replace("of", "in"))
  expect_plain_links(compare([before.join(" "), before[0].replace("Part", "All")], after))
}

test "sifting only the free words loses no clause in which a phrase reaches the score" (seed: u32) {
  revision = random_revision(seed)
  compared = compare(revision.before, revision.after)
  var rng = random.new(seed), hidden = WordSet.new(compared.new_draft), visible = List<List<Word>>()
  for to, clause in compared.new_draft.clauses {
    var words = clause.prose.words
    for at in 0..words.size {
      if rng.below(4) > 0 { continue }
      hidden.add_span(to, Span.new(at, at + 1))
      words[at] = align.hidden_word
    }

    visible.push(words)
  }

  leftovers = Leftovers.new(compared, hidden)
  for source in compared.old_draft.clauses {
    for passage in source.prose.sentences.filter(span => span.length() >= min_phrase_words) {
      (query, min_score) = (source.prose.words_in(passage), strict(passage).min_score)
      prospects = leftovers.sieve.prospects(query, min_score)
      for to, words in visible {
        score = plain_score(query, words)
        expect score < min_score
          or prospects.any(found => leftovers.clauses[found.to] == to and found.bound >= score)
      }
    }
  }
}

test "a parent that's just a title only goes where its words are a title" (is_kept: Bool) {
  title = each("Security", "Frame formats", "Keys and logs")
  mention = each("It covers:\n- @", "Subject: @.", "@.", "\n| @ |", "Timing; @; power.")
  before = "1 {title}\n1.1 {keys}\n\n2 {clock}"
  after = "1 {clock} {mention.replace("@", title)}\n\n"
    + "2 {if is_kept { title } else { "Other" }}\n{logs}\n2.1 {keys}"
  compared = samples.compare_texts(before, after)
  expected: List<Int> = if is_kept { [1] } else { [] }
  expect destinations(Tracking.new(compared).links[0]) == expected
  expect_plain_links(compared)
}
