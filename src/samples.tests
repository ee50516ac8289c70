// Sentences and drafts that several modules' tests share.
import random
import ./align { Alignment }
import ./comparison { Comparison }
import ./keywords { spellings }
import ./model/comparison as plain_comparison
import ./outline { Outline }

pub const keys = "Each station shall replace its session key once every hour."
pub const logs = "An operator may export the audit log as signed text."
pub const power = "Transmit power should fall when a nearby radar is detected on the channel."
pub const clock = "Clocks drift by at most twenty parts per million."
pub const reserved = "Reserved bits shall be set to zero and ignored on receipt."

// Splits a text at each "~". That's easier to read than a list of many short texts.
pub fn alternatives(listed: Str) -> List<Text> { listed.split('~').map(piece => "{piece}") }

pub fn pick(edit rng: random.Rng, listed: Str) -> Text {
  all = alternatives(listed)
  all[rng.below(all.size)]
}

// Numbers the clauses from 1.
pub fn draft_text(clauses: [Text]) -> Text {
  List.filled_by(clauses.size, at => "# {at + 1} {clauses[at]}\n").join("\n")
}

// Makes a draft from clauses that start with their numbers, and have a bar between each two.
pub fn outline_text(clauses: Str) -> Text {
  clauses.split('|').map(clause => "# {clause.trim()}\n").join("\n")
}

pub fn compare_outlines(before: Str, after: Str) -> Comparison {
  compare_texts(outline_text(before), outline_text(after))
}

pub fn compare_texts(before: Str, after: Str) -> Comparison {
  Comparison.new(Outline.parse(before), Outline.parse(after), 4)
}

pub fn compare(before: [Text], after: [Text]) -> Comparison {
  compare_texts(draft_text(before), draft_text(after))
}

// Returns the same drafts for the plain version to compare.
pub fn model_of(compared: Comparison) -> plain_comparison.Comparison {
  watched =
    spellings.filter_map(spelling => compared.vocabulary.find(spelling)).map(word => Int(word))
  plain_comparison.Comparison.new(compared.old_draft, compared.new_draft, watched)
}

// The work is quadratic, so generated drafts stay small. test/full_size.py has the large ones.
pub type Picks = List<u8> where it.size <= 200

// Makes at least one clause out of very few words, so that wording is often repeated.
pub fn repetitive_clauses(picks: [u8]) -> List<Text> {
  parts: List<Text> = ["A ", "B ", "C ", "D ", "Shall ", "May ", "E. ", "F. ", "A B C D. ", "/"]
  picks.map(pick => parts[Int(pick) % parts.size]).join("").split('/').map(clause => "{clause}")
}

pub data Revision { before: List<Text>, after: List<Text> }

// Makes a small draft, and rewords, cuts, joins, copies, drops and moves its sentences. A draft may
// have very few different words, so that sentences compete for the same places.
pub fn random_revision(seed: Int) -> Revision {
  var rng = random.new(seed)
  variety = [3, 8, 30][rng.below(3)]
  stock = List.filled_by(2, _ => random_sentence(edit rng, variety))
  count = 1 + rng.below(5)
  var before = List.filled(count, Text()), after = List.filled(count + 1, Text())
  for edit clause in before {
    var to = rng.below(after.size)
    for _ in 0..rng.below(5) {
      is_stock = rng.below(4) == 0
      words = if is_stock { stock[rng.below(2)] } else { random_sentence(edit rng, variety) }
      clause.add("{words.join(" ")}. ")
      for _ in 0..[0, 1, 1, 1, 1, 1, 2][rng.below(7)] {
        is_reworded = rng.below(3) == 0
        for word in words {
          if rng.below(40) == 0 { to = rng.below(after.size) }
          change = if is_reworded { rng.below(10) } else { 3 }
          if change < 2 { after[to].add(" {random_word(edit rng, variety)}") }
          if change % 2 == 1 or change > 3 { after[to].add(" {word}") }
        }

        if rng.below(8) > 0 { after[to].add(".") }
      }
    }
  }

  Revision { before, after }
}

// Makes two drafts with subclauses. The second rewords, drops, copies and moves some of the first's
// clauses, and has them at other depths. Titles and sentences are often repeated.
pub fn random_sections(seed: Int) -> Comparison {
  var rng = random.new(seed), before = List<(Int, Text)>(), after = List<(Int, Text)>()
  for n in 0..2 + rng.below(12) {
    (depth, title) = (rng.below(4), random_title(edit rng, n))
    body = [
      "",
      "",
      reserved,
      "Every a{n} has b{n} or c{n}.",
      "{keys} Some d{n} e{n} f{n} end.",
    ][rng.below(5)]
    before.push((depth, "{title}\n{body}"))
    for _ in 0..[0, 1, 1, 1, 1, 1, 1, 2][rng.below(8)] {
      at = if rng.below(5) == 0 { rng.below(after.size + 1) } else { after.size }
      new_depth = if rng.below(5) == 0 { rng.below(4) } else { depth }
      new_title = if rng.below(4) == 0 { random_title(edit rng, n + 100) } else { title }
      after.insert(at, (new_depth, "{new_title}\n{body}"))
    }
  }

  after.push((0, clock))
  compare_texts(nested_text(before), nested_text(after))
}

fn random_title(edit rng: random.Rng, n: Int) -> Text {
  [
    "",
    "General",
    "General",
    "T{n}",
    "T{n}",
    "U{n}",
    "Optional t{n}",
    "T{n} (informative)",
  ][rng.below(8)]
}

// Numbers clauses, given their depths. One that's two deeper than the last has no direct parent.
fn nested_text(clauses: [(Int, Text)]) -> Text {
  var levels = List<Int>(), text = ""
  for (depth, written) in clauses {
    levels.truncate(depth + 1)
    levels.grow_to(depth + 1, 0)
    levels[depth] += 1
    text.add("# {levels.map(level => "{level}").join(".")} {written}\n\n")
  }

  text
}

fn random_sentence(edit rng: random.Rng, variety: Int) -> List<Text> {
  most = [3, 8, 8, 16, 16, 45][rng.below(6)]
  count = 1 + rng.below(most)
  List.filled_by(count, _ => random_word(edit rng, variety))
}

fn random_word(edit rng: random.Rng, variety: Int) -> Text {
  match rng.below(variety) {
    1 => "Shall"
    4 => "May"
    5 => "Then,"
    else => "W{rng.below(variety)}"
  }
}

// Returns the position in the query and in the target of each paired word.
pub fn pairs_of(found: Alignment) -> List<(Int, Int)> {
  var pairs = List<(Int, Int)>()
  found.each_run(run => {
    for at in 0..Int(run.length) { pairs.push((run.query + at, run.target + at)) }
  })

  pairs
}
