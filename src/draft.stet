// Reads a draft, in plain text or Markdown, as a list of numbered clauses.
import unicode
import ./numbering { ClauseNumber }
import ./prose { Prose, Source }
import ./scanning { Scan }
import ./vocabulary { Vocabulary }

// A clause's prose has its title, but not its number or its subclauses.
pub data Clause { number: ClauseNumber, prose: Prose }

// The clauses are in the order of their numbers, which all differ.
pub type Draft { pub readonly clauses: List<Clause> }

// `line` counts from 0, and `rest` is what follows the number on that line.
pub data Heading { number: ClauseNumber, line: Int, rest: Text, is_markdown: Bool }

pub type DraftError = no_clauses | out_of_order(Heading, Heading)

pub DraftError is Shown {
  fn text(self) -> Text {
    match self {
      :no_clauses => "no line starts with a clause number, such as 4.2"
      :out_of_order(first, second) =>
        "line {second.line + 1}: clause {second.number} can't follow clause {first.number} "
          + "on line {first.line + 1}. If one of those lines doesn't start a clause, indent it"
    }
  }
}

// Text before the first clause, such as a title page, is left out.
pub fn Draft.parse(text: Str, edit vocabulary: Vocabulary) -> Draft {
  lines = text.trim_prefix("\u{feff}").lines()
  headings = find_headings(lines)
  if headings.is_empty() { fail DraftError.no_clauses }

  var clauses = List<Clause>(), scan = Scan.new()
  for at, heading in headings {
    end = headings.get(at + 1)?.line else lines.size
    body = lines[heading.line + 1..end].join("\n")
    wording = Prose.new(Source.of("{heading.rest}\n{body}"), edit vocabulary, edit scan)
    clauses.push(Clause { number: heading.number, prose: wording })
  }

  Draft { clauses }
}

// Returns the position of the clause that a person has cited.
pub fn Draft.find(self, citation: Str) -> Int? {
  number = try ClauseNumber.from_citation(citation)
  @clauses.find_where(clause => clause.number == number)
}

pub fn Draft.parent(self, position: Int) -> read Clause? {
  @clauses[..position].last_where(clause => clause.number.contains(@clauses[position].number))
}

pub fn Draft.number(self, position: Int) -> Text { "{@clauses[position].number}" }

pub fn Draft.numbers(self, positions: [Int]) -> Text {
  positions.map(position => @number(position)).join(", ")
}

// Returns a list for each clause, with `initial` for each of its words.
pub fn Draft.word_table<T: Plain>(self, initial: T) -> List<List<T>> {
  @clauses.map(clause => List.filled(clause.prose.words.size, initial))
}

// A number that's out of order usually means that some other line was taken for a heading. That
// would send comments to a clause that doesn't exist, so the draft is refused.
fn find_headings(lines: [Str]) -> List<Heading> {
  var numbered = List<Heading>(), headings = List<Heading>()
  for line, text in lines {
    if parse_heading(line, text) is some(heading) { numbered.push(heading) }
  }

  uses_markdown = numbered.any(heading => heading.is_markdown)
  for heading in numbered {
    if is_list_item_or_amount(heading, uses_markdown) { continue }
    if headings.last() is some(previous) {
      if is_wrapped_line(heading, lines[heading.line - 1], previous.number) { continue }
      if heading.number <= previous.number { fail DraftError.out_of_order(previous, heading) }
    }

    headings.push(heading)
  }

  headings
}

// Reads any line that starts with a number. Text from a PDF has a form feed before each page.
fn parse_heading(line: Int, text: Str) -> Heading? {
  is_markdown = text.starts_with("#")
  unmarked = if is_markdown { text.trim_chars("#").trim() } else { text.trim_prefix("\u{c}") }
  (label, after_label) = cut_word(unmarked)
  has_label = numbering.is_annex_label(label)
  (word, rest) = cut_word(if has_label { after_label } else { unmarked })
  number = try ClauseNumber.parse(word.trim_suffix(":"))

  // A lone letter is more likely to be a word, as in "A device shall".
  if number.is_whole_annex() != has_label { return none }
  Heading { number, line, rest, is_markdown }
}

fn cut_word(text: Str) -> (Str, Str) {
  (word, rest) = unicode.split_prefix_where(text, char => not char.is_space())
  (word, unicode.trim(rest))
}

// Recognizes "1. Open the valve" in Markdown, and "10 ms is the limit" anywhere.
fn is_list_item_or_amount(heading: Heading, uses_markdown: Bool) -> Bool {
  not heading.is_markdown
    and heading.number.is_top_level()
    and (uses_markdown or prose.starts_in_lower_case(heading.rest))
}

// Recognizes a number in the middle of a sentence that happens to start a line.
fn is_wrapped_line(heading: Heading, line_before: Str, previous: ClauseNumber) -> Bool {
  before = unicode.trim(line_before)
  if heading.is_markdown or before.is_empty() or before.ends_with(".") { return false }
  not heading.number.directly_follows(previous)
}
