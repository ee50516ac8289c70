// Clause numbers, such as 4, 4.2.1, 4.2a, B.3, ZA.1 and II.2.
import unicode

// The letter marks a clause that was inserted later, so that 4.2a comes between 4.2 and 4.3.
data Level { count: u64, letter: u8 }

const no_letter = 0

const numerals: List<Text> = [
  "I", "II", "III", "IV", "V", "VI", "VII", "VIII", "IX", "X", "XI", "XII", "XIII", "XIV", "XV",
  "XVI", "XVII", "XVIII", "XIX", "XX",
]

// `annex` names an annex or an appendix, and is empty in the main text. Within each of those,
// numbers are ordered as a draft's clauses are. Between them, see `can_follow`.
pub type ClauseNumber { annex: Text, levels: List<Level> }

Level is Ordered
pub ClauseNumber is Ordered

pub ClauseNumber is Shown {
  fn text(self) -> Text {
    var written = Text()
    written.reserve(16)
    written.add(@annex)
    for level in @levels {
      if not written.is_empty() { written.push('.') }
      written.add("{level.count}")
      if level.letter != no_letter { written.push_char(Char(level.letter)) }
    }

    written
  }
}

// Reads just a number, which may end with a full stop.
pub fn ClauseNumber.parse(text: Str) -> ClauseNumber? {
  var number = ClauseNumber { annex: "", levels: [] }, at = -1
  for part in text.trim_suffix(".").split('.') {
    at += 1
    last = try part.bytes.last()
    if at == 0 and is_annex_name(part) {
      number.annex = part
      continue
    }

    letter: u8 = if at > 0 and last is 'a'..='z' { last } else { no_letter }
    digits = part.bytes[..part.size - Int(letter != no_letter)]
    number.levels.push(Level { count: try digits.to_u64(), letter })
  }

  number
}

fn is_annex_name(name: Str) -> Bool {
  name.bytes.all(byte => byte is 'A'..='Z') and (name.size is 1 | 2 or numeral(name) is not none)
}

// Returns a name's position among the Roman numerals.
fn numeral(name: Str) -> Int? { numerals.find_where(other => other == name) }

// Reads a number as a person cites it, such as "Clause 4.2" or "§4.2".
pub fn ClauseNumber.from_citation(text: Str) -> ClauseNumber? {
  // A citation of an annex or an appendix is never taken for a clause of the main text.
  claim if result is some(number) and number.annex.is_empty() {
    words = unicode.words(text.trim().trim_prefix("§"))
    words.size == 1 or not is_annex_word(words[0])
  }

  match unicode.words(text.trim().trim_prefix("§")) {
    [number] => ClauseNumber.parse(number)
    [opening, written] if is_annex_word(opening) => {
      number = try ClauseNumber.parse(written)
      if number.annex.is_empty() { none } else { number }
    }
    [opening, number] if is_clause_word(opening) => ClauseNumber.parse(number)
    else => none
  }
}

// Returns the items of a list such as "Clauses 4.2, 5.1 and Annex B", which may not all be valid.
// A comma only separates before a space, since "4,2" may be a mistyped 4.2.
pub fn list_items(citation: Str) -> List<Text>? {
  var words = unicode.words(citation)
  if words.first() is some(first) and is_plural_word(first) { _ = words.remove(0) }
  var text =
    words.map(word => if word.equals_no_case_ascii("and") { "and" } else { word }).join(" ")
  for separator in [", and ", " and ", ", "] { text = text.replace(separator, ";") }
  if text.has(';') { text.split(';').map(item => "{item.trim()}") } else { none }
}

fn is_plural_word(word: Str) -> Bool { word.lower_ascii() is "clauses" | "subclauses" | "sections" }

fn is_clause_word(word: Str) -> Bool { word.lower_ascii() is "clause" | "subclause" | "section" }

pub fn is_annex_word(word: Str) -> Bool {
  word.equals_no_case_ascii("annex") or is_appendix_word(word)
}

pub fn is_appendix_word(word: Str) -> Bool { word.equals_no_case_ascii("appendix") }

pub fn ClauseNumber.prefetch(self) { @levels.prefetch(0) }
pub fn ClauseNumber.is_whole_annex(self) -> Bool { @levels.is_empty() }
pub fn ClauseNumber.is_top_level(self) -> Bool { Int(@annex != "") + @levels.size == 1 }
pub fn ClauseNumber.has_numeral(self) -> Bool { numeral(@annex) is not none }
pub fn ClauseNumber.shares_annex(self, other: ClauseNumber) -> Bool { @annex == other.annex }

pub fn ClauseNumber.contains(self, other: ClauseNumber) -> Bool {
  @annex == other.annex and other.levels.first_items(@levels.size) == @levels
}

// Whether this number is in order after another. Annexes with one letter come before those with two
// and those with numerals, which can come either way round. So "II" fits between "I" and "III", and
// also between "HH" and "JJ". If `previous` is `in_appendix`, its "X" is surely a numeral.
pub fn ClauseNumber.can_follow(self, previous: ClauseNumber, in_appendix: Bool) -> Bool {
  if @annex == previous.annex { return previous.levels < @levels }

  has_later_letters = (previous.annex.size, previous.annex[..]) < (@annex.size, @annex[..])
  match (numeral(previous.annex), numeral(@annex)) {
    (some(first), some(second)) => first < second or (has_later_letters and not in_appendix)
    (some(_), none) | (none, some(_)) if @annex.size > 1 => true
    else => has_later_letters
  }
}

// Whether this number can come next with none skipped, as 4.2.1, 4.3 and 5 can after 4.2. So can an
// annex with any later letter, or with the next numeral.
pub fn ClauseNumber.directly_follows(self, previous: ClauseNumber) -> Bool {
  last = @levels.last() else {
    if @annex.size == 1 and previous.annex.size <= 1 { return @annex > previous.annex }
    return numeral(previous.annex) is some(at) and numeral(@annex) == at + 1
  }

  depth = @levels.size - 1
  if @annex != previous.annex or @levels[..depth] != previous.levels.first_items(depth) {
    return false
  }

  sibling = previous.levels.get(depth) else return last.count <= 1
  sibling < last and last.count - sibling.count <= 1
}

// Whether any numbers were left out since the `previous` clause's. A whole annex never skips any.
pub fn ClauseNumber.skips_from(self, previous: ClauseNumber) -> Bool {
  last = @levels.last() else return false
  if not @directly_follows(previous) { return true }
  if last.letter == no_letter { return false }

  letter: u8 = if last.letter == 'a' { no_letter } else { last.letter - 1 }
  previous.levels.get(@levels.size - 1) != Level { ..last, letter }
}
