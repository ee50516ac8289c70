// Clause numbers, such as 4, 4.2.1, 4.2a and B.3.
import unicode

// The letter marks a clause that was inserted later, so that 4.2a comes between 4.2 and 4.3.
data Level { count: u64, letter: Text }

// Numbers are ordered as a draft's clauses are. `annex` is empty in the main text.
pub type ClauseNumber { annex: Text, levels: List<Level> }

Level is Ordered
pub ClauseNumber is Ordered

pub ClauseNumber is Shown {
  fn text(self) -> Text {
    var parts = @levels.map(level => "{level.count}{level.letter}")
    if not @annex.is_empty() { parts.insert(0, @annex) }
    parts.join(".")
  }
}

// Reads just a number, which may end with a full stop.
pub fn ClauseNumber.parse(text: Str) -> ClauseNumber? {
  var number = ClauseNumber { annex: "", levels: [] }
  for at, part in text.trim_suffix(".").split('.').list() {
    last = try part.bytes.last()
    if at == 0 and part.size == 1 and last is 'A'..='Z' {
      number.annex = part
      continue
    }

    letter = if at > 0 and last is 'a'..='z' { part.last_bytes(1) } else { "" }
    number.levels.push(Level { count: try part.trim_suffix(letter).to_u64(), letter })
  }

  number
}

// Reads a number as a person cites it, such as "Clause 4.2" or "§4.2".
pub fn ClauseNumber.from_citation(text: Str) -> ClauseNumber? {
  match unicode.words(text.trim().trim_prefix("§")) {
    [number] => ClauseNumber.parse(number)
    [label, number] if is_label(label) => ClauseNumber.parse(number)
    else => none
  }
}

fn is_label(word: Str) -> Bool {
  is_annex_label(word) or word.lower_ascii() is "clause" | "subclause" | "section"
}

pub fn is_annex_label(word: Str) -> Bool { word.lower_ascii() is "annex" | "appendix" }

pub fn ClauseNumber.is_whole_annex(self) -> Bool { @levels.is_empty() }
pub fn ClauseNumber.is_top_level(self) -> Bool { @annex.size + @levels.size == 1 }

pub fn ClauseNumber.contains(self, other: ClauseNumber) -> Bool {
  @annex == other.annex and other.levels.first_items(@levels.size) == @levels
}

// Whether this number can come next with none skipped, as 4.2.1, 4.3 and 5 can after 4.2.
pub fn ClauseNumber.directly_follows(self, previous: ClauseNumber) -> Bool {
  last = @levels.last() else return @annex > previous.annex
  depth = @levels.size - 1
  if @annex != previous.annex or @levels[..depth] != previous.levels.first_items(depth) {
    return false
  }

  sibling = previous.levels.get(depth) else return last.count <= 1
  sibling < last and last.count - sibling.count <= 1
}
