// Decides where one sentence ends and the next starts.
import unicode
import ./markers
import ./scanning { Scan, char_around, cut }

const abbreviations: List<Text> = [
  "acc", "approx", "appx", "cf", "chap", "eq", "eqn", "eqs", "esp", "excl", "fig", "figs", "incl",
  "para", "sect", "subcl", "tbl", "viz", "vol", "vs",
]

// These can end a sentence too, so they only count before a number.
const numbered_abbreviations: List<Text> = [
  "app", "art", "ch", "cl", "max", "min", "no", "nos", "p", "pp", "rec", "ref", "refs", "rev",
  "sec", "secs", "std", "tab", "ver",
]

const brackets = ascii_set("()[]")
const row_end = ascii_set("| \t\r")
const line_break_or_opener = ascii_set("\n([")

// A title, a paragraph, a row and an item of a list end by their `layout`. Other sentences end at a
// `mark`, such as a stop or a semicolon.
type Break = layout | mark

// `starts` has the words that start sentences. For each bracket that's open, `asides` has how many
// of those came before it. `next_bracket` is the first that hasn't been passed.
type Reader { text: Str, starts: List<Size> = [], asides: List<Size> = [], next_bracket: Int = 0 }

// Returns the words that start sentences, apart from the first.
pub fn find(text: Str, scan: Scan) -> List<Size> {
  if scan.after_marks.is_empty() { return [] }

  var reader = Reader { text }
  reader.starts.reserve_exact(scan.after_marks.size)
  reader.skip_to(scan.start(0))
  var lines = Lines { first_end: text.bytes.find_or_end('\n') }
  lines.pass(text, 0, scan.start(0))
  for word in scan.after_marks {
    (start, end) = (scan.end(word - 1), scan.start(word))
    proposed = break_before(text, scan, word, lines)
    lines.pass(text, start, end)
    found = proposed else continue
    if reader.next_bracket < end {
      reader.pass_brackets(start + text.bytes[start..end].find_in_or_end(line_break_or_opener))
    }

    reader.starts.push(word)
    if found is :layout { reader.asides.clear() }

    // A bracket that opens a sentence isn't an aside, and may hold several.
    if reader.asides.is_empty() and reader.next_bracket < end { reader.skip_to(end) }
  }

  reader.pass_brackets(text.size)
  take reader.starts
}

fn Reader.skip_to(edit self, at: Int) {
  @next_bracket = at + @text.bytes[at..].find_in_or_end(brackets)
}

// When an aside closes, the marks inside it turn out not to have ended its sentence.
fn Reader.pass_brackets(edit self, end: Int) {
  while @next_bracket < end {
    if @text[@next_bracket] is '(' | '[' {
      @asides.push(@starts.size)
    } else if @asides.pop() is some(count) {
      @starts.truncate(count)
    }

    @skip_to(@next_bracket + 1)
  }
}

// Where the first line ends, and where the last cell starts in the latest row of a table.
// `value_indent` is that of the lines under a colon, while they last.
type Lines { first_end: Int, last_cell: Int = 0, value_indent: Int = 0 }

// Moves over a gap between words.
fn Lines.pass(edit self, text: Str, start: Int, end: Int) {
  gap = cut(text, start, end)
  margin = gap.cut_last('\n').1 else return
  indent = margin.size - margin.trim_start().size
  if gap.has(':') { @value_indent = indent } else if indent < @value_indent { @value_indent = 0 }
  if margin.get(indent) == '|' {
    cells = rest_of_line(text, end).trim_end_chars(row_end)
    @last_cell = end + (cells.bytes.find_last('|') else -1) + 1
  }
}

// Whether the word at `start`, which begins its line, is the next name after an indented value.
fn Lines.ends_value(self, text: Str, start: Int) -> Bool {
  if @value_indent == 0 { return false }

  margin = cut(text, 0, start).cut_last('\n').1 else panic("the word begins a line")
  margin.size - margin.trim_start().size < @value_indent and rest_of_line(text, start).has(':')
}

fn rest_of_line(text: Str, start: Int) -> Str { cut(text, start, text.size).cut('\n').0 }

fn break_before(text: Str, scan: Scan, word: Int, lines: Lines) -> Break? {
  (start, end) = (scan.end(word - 1), scan.start(word))
  gap = cut(text, start, end)
  if gap.cut('\n').1 is some(margin) {
    if margin.chars.any(char => char == '\n' or markers.is_marker(char)) { return :layout }

    is_lower_case = is_lower(char_around(text, end).1)
    ends_title = start <= lines.first_end and not is_lower_case
    if ends_title
        or ((markers.has_stop(gap) or not is_lower_case) and lines.ends_value(text, end)) {
      return :layout
    }
  } else if start < lines.last_cell {
    // A row's cells are read together, unless it's cut into the parts that compounds.stet finds.
    return none
  }

  if follows_mark(text, scan, word) { :mark } else { none }
}

// Whether the punctuation before a word can end a sentence.
pub fn follows_mark(text: Str, scan: Scan, word: Int) -> Bool {
  (start, end) = (scan.end(word - 1), scan.start(word))
  var has_space = false, has_stop = false, starts_part = false
  for char in cut(text, start, end).chars {
    has_space = has_space or char.is_space()
    starts_part = starts_part or char is ';' | ':'
    has_stop = has_stop or char is '.' | '?' | '!'
  }

  is_stop = has_stop
    and not is_lower(char_around(text, end).1)
    and not follows_abbreviation(text, scan, word)
  has_space and (starts_part or is_stop)
}

// Letters with stops between them, as in "e.g." and "U.S.", needn't be listed.
fn follows_abbreviation(text: Str, scan: Scan, word: Int) -> Bool {
  (start, end, next) = (scan.start(word - 1), scan.end(word - 1), scan.start(word))
  if text[end] != '.' or cut(text, end, next).has(')') { return false }

  spelling = cut(text, start, end)
  is_dotted =
    text.bytes[..end].last_items(3) is [first, '.', last] and first.is_letter() and last.is_letter()
  is_dotted
    or is_among(spelling, abbreviations)
    or (cut(text, next, scan.end(word)).bytes.any(byte => byte.is_digit())
      and is_among(spelling, numbered_abbreviations))
}

fn is_among(spelling: Str, listed: [Text]) -> Bool {
  listed.any(other => other.equals_no_case_ascii(spelling))
}

pub fn is_lower(char: Char) -> Bool {
  if Int(char) < 0x80 { char is 'a'..='z' } else { unicode.is_lower(char) }
}
