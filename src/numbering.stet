// Clause numbers, such as 4, 4.2.1, 4.2a and B.3.
import unicode

// The letter marks a clause that was inserted later, so that 4.2a comes between 4.2 and 4.3.
data Level { count: u64, letter: u8 }

const no_letter = 0

// Numbers are ordered as a draft's clauses are. `annex` is `no_letter` in the main text.
pub type ClauseNumber { annex: u8, levels: List<Level> }

Level is Ordered
pub ClauseNumber is Ordered

pub ClauseNumber is Shown {
  fn text(self) -> Text {
    var written = Text()
    written.reserve(16)
    if @annex != no_letter { written.push_char(Char(@annex)) }
    for level in @levels {
      if not written.is_empty() { written.push('.') }
      written.add("{level.count}")
      if level.letter != no_letter { written.push_char(Char(level.letter)) }
    }

    written
  }
}

// Reads just a number, which may end with a full stop.
pub fn ClauseNumber.parse(text: Str) -> ClauseNumber? {
  var number = ClauseNumber { annex: no_letter, levels: [] }, at = -1
  for part in text.trim_suffix(".").bytes.split('.') {
    at += 1
    last = try part.last()
    if at == 0 and part.size == 1 and last is 'A'..='Z' {
      number.annex = last
      continue
    }

    letter: u8 = if at > 0 and last is 'a'..='z' { last } else { no_letter }
    digits = part[..part.size - Int(letter != no_letter)]
    number.levels.push(Level { count: try digits.to_u64(), letter })
  }

  number
}

// Reads a number as a person cites it, such as "Clause 4.2" or "§4.2".
pub fn ClauseNumber.from_citation(text: Str) -> ClauseNumber? {
  match unicode.words(text.trim().trim_prefix("§")) {
    [number] => ClauseNumber.parse(number)
    [label, number] if is_label(label) => ClauseNumber.parse(number)
    else => none
  }
}

fn is_label(word: Str) -> Bool {
  is_annex_label(word) or word.lower_ascii() is "clause" | "subclause" | "section"
}

pub fn is_annex_label(word: Str) -> Bool {
  word.equals_no_case_ascii("annex") or word.equals_no_case_ascii("appendix")
}

pub fn ClauseNumber.prefetch(self) { @levels.prefetch(0) }
pub fn ClauseNumber.is_whole_annex(self) -> Bool { @levels.is_empty() }
pub fn ClauseNumber.is_top_level(self) -> Bool { Int(@annex != no_letter) + @levels.size == 1 }

pub fn ClauseNumber.contains(self, other: ClauseNumber) -> Bool {
  @annex == other.annex and other.levels.first_items(@levels.size) == @levels
}

// Whether this number can come next with none skipped, as 4.2.1, 4.3 and 5 can after 4.2.
pub fn ClauseNumber.directly_follows(self, previous: ClauseNumber) -> Bool {
  last = @levels.last() else return @annex > previous.annex
  depth = @levels.size - 1
  if @annex != previous.annex or @levels[..depth] != previous.levels.first_items(depth) {
    return false
  }

  sibling = previous.levels.get(depth) else return last.count <= 1
  sibling < last and last.count - sibling.count <= 1
}
