// The plain version of outline.stet, which has the reasons for these rules. It tries every line as
// a heading, and copies each clause's text.
import unicode
import /src/numbering { ClauseNumber }
import /src/prose

pub type Refusal = no_clauses | out_of_order(first_line: Int, second_line: Int)

data Heading {
  number: ClauseNumber,
  line: Int,
  opening: Text,
  word: Text,
  rest: Text,
  is_markdown: Bool,
}

// Returns each clause's number and text.
pub fn clauses(text: Str) -> List<(ClauseNumber, Text)> {
  unified = text.replace("\r\n", "\n").replace("\r", "\n")
  lines = unified.trim_prefix("\u{feff}").lines()
  headings = find_headings(lines)
  if headings.is_empty() { fail Refusal.no_clauses }

  List.filled_by(headings.size, at => {
    end = headings.get(at + 1)?.line else lines.size
    body = lines[headings[at].line + 1..end].join("\n")
    (headings[at].number, "{headings[at].rest}\n{body}")
  })
}

fn find_headings(lines: [Str]) -> List<Heading> {
  var numbered = List<Heading>(), headings = List<Heading>(), code_end = -1
  for line, text in lines {
    if line <= code_end { continue }
    code_end = closing_fence(lines, line) else -1
    if parse_heading(line, text) is some(heading) { numbered.push(heading) }
  }

  uses_markdown = numbered.any(heading => heading.is_markdown)
  var steps = 0
  for heading in numbered {
    top = headings.last_where(earlier => earlier.number.is_top_level())
    has_stops = top is some(found) and found.word.ends_with(".") and found.word[0].is_digit()
    if not has_stops and headings.last() is some(previous) and not heading.is_markdown {
      step = heading.word.strip_suffix(".")?.to_int() else 0
      if (step == 1 and heading.number <= previous.number) or (step > 1 and step == steps + 1) {
        steps = step
        continue
      }
    }

    if is_list_item_or_amount(heading, uses_markdown) { continue }
    if headings.last() is some(previous) {
      starts_annex = heading.number.is_whole_annex()
        and is_in_order(heading, headings)
        and not (heading.word.ends_with(".") or prose.starts_in_lower_case(heading.rest))
      if not starts_annex and is_wrapped_line(heading, lines[heading.line - 1], previous.number) {
        continue
      }

      is_taken = heading.number.is_whole_annex()
        and headings.any(earlier => earlier.number.shares_annex(heading.number))
      if is_taken or not is_in_order(heading, headings) {
        fail Refusal.out_of_order(previous.line + 1, heading.line + 1)
      }
    }

    headings.push(heading)
    steps = 0
  }

  headings
}

fn is_in_order(heading: Heading, earlier: [Heading]) -> Bool {
  var annexes = (earlier + [heading])
    .map(other => "{"{other.number}".cut('.').0}")
    .filter(name => not name[0].is_digit())
  annexes.dedup()
  in_appendix = earlier.last_where(other => other.number.is_whole_annex())?.opening == "appendix"
  starts_numerals =
    heading.opening == "appendix" and heading.number.has_numeral() and not in_appendix
  Set.of(annexes).size == annexes.size
    and (starts_numerals
      or heading.number.can_follow(earlier[earlier.size - 1].number, in_appendix))
}

fn closing_fence(lines: [Str], opening: Int) -> Int? {
  fence = "`".repeat(lines[opening].count("`"))
  if fence.size < 3 or not lines[opening].starts_with(fence) { return none }

  for line in opening + 1..lines.size {
    marks = lines[line].trim()
    if marks.starts_with(fence) and marks.count("`") == marks.size { return line }
  }

  none
}

fn parse_heading(line: Int, text: Str) -> Heading? {
  is_markdown = text.starts_with("#")
  unmarked = if is_markdown { text.trim_chars("#").trim() } else { text.trim_prefix("\u{c}") }
  (opening, after_word) = cut_word(unmarked)
  has_word = numbering.is_annex_word(if is_markdown { without_markup(opening) } else { opening })
  var (word, rest) = cut_word(if has_word { after_word } else { unmarked })
  if has_word and word.chars.any(char => char is '—' | '–') {
    (word, rest) = unicode.split_prefix_where(after_word, char => char is not '—' | '–')
  }

  number =
    try ClauseNumber.parse(if is_markdown { without_markup(word) } else { word.trim_suffix(":") })

  if number.is_whole_annex() != has_word { return none }
  Heading { number, line, opening: without_markup(opening).lower_ascii(), word, rest, is_markdown }
}

fn without_markup(word: Str) -> Str {
  (_, rest) = unicode.split_prefix_where(word, char => char is '*' | '_')
  unicode.split_suffix_where(rest, char => char is '*' | '_' | '\\' | '.' | ':').0
}

fn cut_word(text: Str) -> (Str, Str) {
  (word, rest) = unicode.split_prefix_where(text, char => not char.is_space())
  (word, unicode.trim(rest))
}

fn is_list_item_or_amount(heading: Heading, uses_markdown: Bool) -> Bool {
  not heading.is_markdown
    and heading.number.is_top_level()
    and (uses_markdown or prose.starts_in_lower_case(heading.rest))
}

fn is_wrapped_line(heading: Heading, line_before: Str, previous: ClauseNumber) -> Bool {
  before = unicode.trim(line_before)
  is_block = ["#", "|", "```"].any(mark => line_before.starts_with(mark))
  last = before.char_list().last_where(char => not ")]\"'”’*_".contains("{char}"))
  if heading.is_markdown or before.is_empty() or is_block or last is some('.' | '?' | '!') {
    return false
  }

  not heading.number.directly_follows(previous)
}
