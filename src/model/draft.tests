// The plain version of outline.stet, which has the reasons for these rules. It tries every line as
// a heading, and copies each clause's text.
import unicode
import /src/numbering { ClauseNumber }
import /src/prose

pub type Refusal = no_clauses | out_of_order(first_line: Int, second_line: Int)

data Heading { number: ClauseNumber, line: Int, rest: Text, is_markdown: Bool }

// Returns each clause's number and text.
pub fn clauses(text: Str) -> List<(ClauseNumber, Text)> {
  lines = text.trim_prefix("\u{feff}").lines()
  headings = find_headings(lines)
  if headings.is_empty() { fail Refusal.no_clauses }

  List.filled_by(headings.size, at => {
    end = headings.get(at + 1)?.line else lines.size
    body = lines[headings[at].line + 1..end].join("\n")
    (headings[at].number, "{headings[at].rest}\n{body}")
  })
}

fn find_headings(lines: [Str]) -> List<Heading> {
  var numbered = List<Heading>(), headings = List<Heading>()
  for line, text in lines {
    if parse_heading(line, text) is some(heading) { numbered.push(heading) }
  }

  uses_markdown = numbered.any(heading => heading.is_markdown)
  for heading in numbered {
    if is_list_item_or_amount(heading, uses_markdown) { continue }
    if headings.last() is some(previous) {
      if is_wrapped_line(heading, lines[heading.line - 1], previous.number) { continue }
      if heading.number <= previous.number {
        fail Refusal.out_of_order(previous.line + 1, heading.line + 1)
      }
    }

    headings.push(heading)
  }

  headings
}

fn parse_heading(line: Int, text: Str) -> Heading? {
  is_markdown = text.starts_with("#")
  unmarked = if is_markdown { text.trim_chars("#").trim() } else { text.trim_prefix("\u{c}") }
  (label, after_label) = cut_word(unmarked)
  has_label = numbering.is_annex_label(label)
  (word, rest) = cut_word(if has_label { after_label } else { unmarked })
  number = try ClauseNumber.parse(word.trim_suffix(":"))

  if number.is_whole_annex() != has_label { return none }
  Heading { number, line, rest, is_markdown }
}

fn cut_word(text: Str) -> (Str, Str) {
  (word, rest) = unicode.split_prefix_where(text, char => not char.is_space())
  (word, unicode.trim(rest))
}

fn is_list_item_or_amount(heading: Heading, uses_markdown: Bool) -> Bool {
  not heading.is_markdown
    and heading.number.is_top_level()
    and (uses_markdown or prose.starts_in_lower_case(heading.rest))
}

fn is_wrapped_line(heading: Heading, line_before: Str, previous: ClauseNumber) -> Bool {
  before = unicode.trim(line_before)
  if heading.is_markdown or before.is_empty() or before.ends_with(".") { return false }
  not heading.number.directly_follows(previous)
}
