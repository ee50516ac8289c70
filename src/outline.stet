// Cuts a draft, in plain text or Markdown, into numbered clauses.
import masks
import parallel
import unicode
import ./numbering { ClauseNumber }
import ./prose { Prose, Source }
import ./scanning { char_around, cut }

// The search for headings is shared among the cores in pieces of this size.
const piece_bytes = 1 << 17

const emphasis = ascii_set("*_")
const after_number = ascii_set("*_\\.:")
const fence = "```"

// A clause's prose has its title, but not its number or its subclauses.
pub data Clause { number: ClauseNumber, prose: Prose }

// A draft whose words haven't been read yet. The clauses' numbers are in order, and all differ.
pub type Outline { clauses: List<Clause>, pub readonly skips: List<Skip> }

// `line` counts from 1.
pub data NumberedLine { number: ClauseNumber, line: Int }

// A clause whose number skips others, so that it may really be an amount or a page number.
pub data Skip { previous: ClauseNumber, heading: NumberedLine }

pub Skip is Shown {
  fn text(self) -> Text {
    "line {@heading.line}: the numbering skips from {@previous} to {@heading.number}. "
      + "If that line doesn't start a clause, indent it"
  }
}

pub type OutlineError = no_clauses | out_of_order(NumberedLine, NumberedLine)

pub OutlineError is Shown {
  fn text(self) -> Text {
    match self {
      :no_clauses => "no line starts with a clause number, such as 4.2"
      :out_of_order(first, second) =>
        "line {second.line}: clause {second.number} can't follow clause {first.number} "
          + "on line {first.line}. If one of those lines doesn't start a clause, indent it"
    }
  }
}

// A line that starts with a number. `start` is its first byte, and `title` is where what follows
// the number begins. If that's written like "3.", it could be that `step` of a list.
data Heading {
  number: ClauseNumber,
  start: Size,
  title: Size,
  step: u64?,
  is_markdown: Bool,
  has_closing_marks: Bool,
  is_appendix: Bool,
  is_lower_case: Bool,
  has_stop: Bool,
  may_be_wrapped: Bool,
}

// Text before the first clause, such as a title page, is left out.
pub fn Outline.parse(take text: Text) -> Outline {
  file = Frozen.of(with_line_feeds(text))
  var pieces = find_numbered_lines(file.value)
  code = find_code_blocks(file.value)
  for edit piece in pieces { piece.retain(heading => not is_within(code, heading.start)) }
  uses_markdown = pieces.any(piece => piece.any(heading => heading.is_markdown))

  var clauses = List<Clause>(), open: Heading? = none, steps = Steps {}, in_appendix = false
  var skips = List<Skip>(), lines = LineCounter { text: file.value }
  clauses.reserve_exact(pieces.sum(piece => piece.size))
  for piece in take pieces {
    for heading in take piece {
      if open is some(previous) and steps.add(heading, previous.number) { continue }
      if is_list_item_or_amount(heading, uses_markdown) { continue }
      if open is some(previous) {
        in_order = is_in_order(heading, previous.number, clauses, in_appendix)
        if is_wrapped_line(heading, previous.number, in_order) { continue }

        // A number that's out of order usually means that some other line was taken for a heading.
        // That would send comments to a clause that doesn't exist, so the draft is refused.
        if not in_order or repeats_annex(heading, previous.number) {
          fail OutlineError.out_of_order(lines.move_to(previous), lines.move_to(heading))
        }

        if heading.number.skips_from(previous.number) {
          skips.push(Skip { previous: previous.number, heading: lines.move_to(heading) })
        }
      }

      steps.start_clause(heading)
      if heading.number.is_whole_annex() { in_appendix = heading.is_appendix }
      end = heading.start
      if replace(edit open, heading) is some(previous) {
        clauses.push(previous.into_clause(file, end))
      }
    }
  }

  last = take open else fail OutlineError.no_clauses
  clauses.push(last.into_clause(file, file.value.size))
  Outline { clauses, skips }
}

pub fn Outline.into_clauses(take self) -> List<Clause> { @clauses }

// Turns each carriage return that ends a line by itself into a line feed. Few drafts have any, and
// the rest aren't copied.
fn with_line_feeds(take text: Text) -> Text {
  var at: Size = 0
  while text.bytes[at..].find('\r') is some(offset) {
    at += offset + 1
    if text.get(at) != '\n' { return text.replace("\r\n", "\n").replace("\r", "\n") }
  }

  text
}

// Follows a list whose lines start with "1.", "2." and so on. If the headings have such stops too,
// there's no telling them from its steps.
type Steps { count: u64 = 0, headings_have_stops: Bool = false }

// Returns whether the line is a step in this clause.
fn Steps.add(edit self, line: Heading, clause: ClauseNumber) -> Bool {
  step = line.step else return false
  is_step = if step == 1 { line.number <= clause } else { step == @count + 1 }
  if @headings_have_stops or not is_step { return false }
  @count = step
  true
}

fn Steps.start_clause(edit self, heading: Heading) {
  @count = 0
  if heading.number.is_top_level() { @headings_have_stops = heading.step is not none }
}

// Returns where each fenced block of code starts and ends. One that's never closed doesn't count,
// since it would hide the rest of the draft.
fn find_code_blocks(text: Str) -> List<(Size, Size)> {
  var blocks = List<(Size, Size)>(), open: (Size, Int)? = none, at: Size = 0
  while text.bytes[at..].find_bytes(fence) is some(offset) {
    start = (text.bytes[..at + offset].find_last('\n') else -1) + 1
    at = start + text.bytes[start..].find_or_end('\n')
    line = cut(text, start, at)
    if open is some((first, width)) {
      if line.trim().size >= width and line.trim().trim_chars("`").is_empty() {
        blocks.push((first, at))
        open = none
      }
    } else if not line.trim_start_chars("`").has('`') {
      open = (start, line.bytes.skip(0, "`"))
    }
  }

  blocks
}

fn is_within(blocks: [(Size, Size)], at: Size) -> Bool {
  blocks.get(blocks.partition_point(block => block.1 <= at)) is some(next) and next.0 <= at
}

// Only moves forward, so that no line is counted twice. The byte `at` is on that `line`.
type LineCounter { text: Str, at: Size = 0, line: Int = 1 }

fn LineCounter.move_to(edit self, heading: Heading) -> NumberedLine {
  @line += @text.bytes[@at..heading.start].count(byte => byte == '\n')
  @at = heading.start
  NumberedLine { number: heading.number, line: @line }
}

fn Heading.into_clause(take self, file: Frozen<Text>, end: Size) -> Clause {
  var source = Source { file, start: @title, end }
  if @has_closing_marks {
    (title, body) = cut(file.value, @title, end).cut('\n')
    source = Source.of("{without_closing_marks(title.trim_suffix("\r"))}\n{body else ""}")
  }

  Clause { number: @number, prose: Prose.unread(source) }
}

fn find_numbered_lines(text: Str) -> List<List<Heading>> {
  first = text.size - without_byte_order_marks(text).size
  parallel.filled_by(text.size.ceil_div(piece_bytes), piece => {
    // A line belongs to the piece that has the line break before it.
    var starts =
      likely_lines(text.bytes, piece * piece_bytes, min((piece + 1) * piece_bytes, text.size))
    if piece == 0 { starts.insert(0, first) }
    starts.filter_map(
      start => parse_heading(text, start, start + text.bytes[start..].find_or_end('\n'))
    )
  })
}

fn without_byte_order_marks(text: Str) -> Str {
  text.trim_prefix("\u{feff}").trim_prefix("\u{feff}")
}

// Returns where the lines start that follow a break in this range, and could be headings.
simd fn likely_lines(text: [u8], start: Size, end: Size) -> List<Size> {
  var found = List<Size>(), at = start
  while at + 64 <= end and at + 66 <= text.size {
    block = text[at..at + 66]
    var likely =
      masks.bitmask_x64(k => (block[k] == '\n') & could_be_heading(block[k + 1], block[k + 2]))
    while likely != 0 {
      found.push(at + masks.first_set_bit(likely) + 1)
      likely = masks.clear_first_set_bit(likely)
    }

    at += 64
  }

  for rest in at..end {
    if text[rest] == '\n' { found.push(rest + 1) }
  }

  found
}

// A test of a line's first two bytes that passes every heading, such as "4 Keys", "B.1", "ZA.1" and
// "Annex B", and few other lines.
inline fn could_be_heading(first: u8, second: u8) -> Bool {
  may_be_annex = (first | 0x20 == 'a') & ((second | 0x20 == 'n') | (second | 0x20 == 'p'))
  may_be_name = (second == '.') | ((first -% 'A' < 26) & (second -% 'A' < 26))
  (first -% '0' < 10) | (first == '#') | (first == '\u{c}') | may_be_name | may_be_annex
}

// Reads any line that starts with a number. Text from a PDF has a form feed before each page.
fn parse_heading(text: Str, start: Size, end: Size) -> Heading? {
  line = if end < text.size {
    cut(text, start, end).trim_suffix("\r")
  } else {
    cut(text, start, end)
  }

  is_markdown = line.starts_with("#")
  closed = if is_markdown { without_closing_marks(line) } else { line }
  unmarked = if is_markdown { closed.trim_chars("#").trim() } else { line.trim_prefix("\u{c}") }
  (first, after_first) = cut_word(unmarked, false)
  has_annex_word = numbering.is_annex_word(without_markup(first, is_markdown))
  (word, rest) = if has_annex_word { cut_word(after_first, true) } else { (first, after_first) }
  number = try ClauseNumber.parse(without_markup(word, is_markdown).trim_suffix(":"))

  // A lone letter is more likely to be a word, as in "A device shall".
  if number.is_whole_annex() != has_annex_word { return none }
  Heading {
    number,
    start,
    title: start + without_trailing_space(closed).size - rest.size,
    step: if is_markdown { none } else { word.strip_suffix(".")?.to_u64() },
    is_markdown,
    has_closing_marks: closed.size < line.size,
    is_appendix: numbering.is_appendix_word(without_markup(first, is_markdown)),
    is_lower_case: prose.starts_in_lower_case(rest),
    has_stop: word.ends_with("."),
    may_be_wrapped: not is_markdown
      and ends_in_open_sentence(without_byte_order_marks(cut(text, 0, start)).trim_suffix("\n")),
  }
}

// A Markdown heading may end with marks too, as in "## 4.2 Keys ##".
fn without_closing_marks(line: Str) -> Str {
  cut(line, 0, (line.bytes.find_last_where(byte => byte != '#') else -1) + 1)
}

fn without_trailing_space(text: Str) -> Str {
  var end = text.size
  while end > 0 and char_around(text, end - 1).1.is_space() { end -= 1 }
  cut(text, 0, end)
}

// A Markdown heading's number may be emphasized or escaped, as in "## **4\. Keys**".
fn without_markup(word: Str, is_markdown: Bool) -> Str {
  if is_markdown { word.trim_start_chars(emphasis).trim_end_chars(after_number) } else { word }
}

// An annex's letter may end at a dash, as in "Annex A—Tests". After a number, that's a range.
fn cut_word(text: Str, ends_at_dash: Bool) -> (Str, Str) {
  (word, rest) = unicode.split_prefix_where(text, char => {
    not char.is_space() and not (ends_at_dash and char is '—' | '–')
  })

  (word, unicode.trim(rest))
}

fn ends_in_open_sentence(text: Str) -> Bool {
  last_line = without_trailing_space(cut(text, (text.bytes.find_last('\n') else -1) + 1, text.size))
  if last_line.is_empty() or last_line[0] is '#' | '|' or last_line.starts_with(fence) {
    return false
  }

  unicode.split_suffix_where(last_line, closes).0.bytes.last() is not some('.' | '?' | '!')
}

// Whether a character can follow the stop that ends a sentence.
fn closes(char: Char) -> Bool { char is ')' | ']' | '"' | '\'' | '”' | '’' | '*' | '_' }

// Recognizes "1. Open the valve" in Markdown, and "10 ms is the limit" anywhere.
fn is_list_item_or_amount(heading: Heading, uses_markdown: Bool) -> Bool {
  not heading.is_markdown
    and heading.number.is_top_level()
    and (uses_markdown or heading.is_lower_case)
}

// Whether a heading can come after the `previous` one, and the `earlier` clauses before that.
fn is_in_order(
  heading: Heading,
  previous: ClauseNumber,
  earlier: [Clause],
  in_appendix: Bool,
) -> Bool {
  number = heading.number
  if not number.shares_annex(previous)
      and earlier.any(clause => number.shares_annex(clause.number)) {
    return false
  }

  // After "Annex K", the "I" of "Appendix I" is a numeral, and not a letter that's out of order.
  number.can_follow(previous, in_appendix)
    or (heading.is_appendix and not in_appendix and number.has_numeral())
}

// Recognizes "Appendix I" right after Annex I or one of its subclauses. That's in order as a
// numeral, and so it's a heading even on a line that may be wrapped, but the two would have the
// same number.
fn repeats_annex(heading: Heading, previous: ClauseNumber) -> Bool {
  heading.number.is_whole_annex() and heading.number.shares_annex(previous)
}

// Recognizes a number in the middle of a sentence that happens to start a line. Annexes often skip
// names, so any later one counts, unless it reads as a part of that sentence.
fn is_wrapped_line(heading: Heading, previous: ClauseNumber, in_order: Bool) -> Bool {
  starts_annex = in_order
    and heading.number.is_whole_annex()
    and not heading.is_lower_case
    and not heading.has_stop
  heading.may_be_wrapped and not starts_annex and not heading.number.directly_follows(previous)
}
