// Finds the parts of a compound, which is a row of a table, or a sentence with others in brackets.
//
// A compound is read whole at first, so that its short parts stay together. If it has been edited,
// edits.stet has it cut into its parts, since those may have gone different ways.
import ./align { Word }
import ./breaks
import ./markers
import ./prose { Prose, Span }
import ./repeats
import ./scanning { Scan, cut }

const closers = ascii_set(")]")

// The parts cover the compound's words, in order.
pub data Compound { span: Span, parts: List<Part> }

// A sentence of a compound, which `fills_cell` if it's the only one in a cell of a row.
pub data Part { span: Span, fills_cell: Bool }

// A cell such as "R1" or "Inspection" says little by itself, and other rows often have it too.
pub fn Part.is_short_cell(self) -> Bool { @fills_cell and repeats.is_short(@span) }

pub fn Compound.has_only_short_cells(self) -> Bool { @parts.all(piece => piece.is_short_cell()) }

pub fn Compound.has_part(self, wording: Prose, words: [Word]) -> Bool {
  @parts.any(piece => wording.words_in(piece.span) == words)
}

// `starts` is what `breaks.find` returns.
pub fn find(text: Str, scan: Scan, starts: [Size]) -> List<Compound> {
  var found = List<Compound>()
  if scan.word_count == 0 or not (text.has('|') or text.has(')') or text.has(']')) { return found }

  var start = 0
  for at in 0..=starts.size {
    end = starts.get(at) else scan.word_count
    is_row = starts_row(gap_before(text, scan, start))
    if is_row and at < starts.size and not gap_before(text, scan, end).has('\n') { continue }

    span = Span.new(start, end)
    start = end
    written = cut(text, scan.start(span.start), gap_end(text, scan, end))
    if not is_row and written.bytes.find_in(closers) is none { continue }

    cuts = find_cuts(text, scan, span, is_row)
    if is_row or not cuts.is_empty() { found.push(Compound.new(span, cuts)) }
  }

  found
}

fn starts_row(gap: Str) -> Bool {
  gap.cut_last('\n').1 is some(margin) and margin.trim_start().starts_with("|")
}

// A word that starts a part.
data Cut { word: Int, starts_cell: Bool }

fn Compound.new(span: Span, cuts: [Cut]) -> Compound {
  parts = List.filled_by(cuts.size + 1, at => {
    first = cuts.get(at - 1) else Cut { word: span.start, starts_cell: true }
    next = cuts.get(at) else Cut { word: span.end, starts_cell: true }
    Part {
      span: Span.new(first.word, next.word),
      fills_cell: first.starts_cell and next.starts_cell,
    }
  })

  Compound { span, parts }
}

// The outermost brackets that are open, if `depth` is above 0. The word `start` is the first
// inside.
type Aside { depth: Int = 0, start: Int = 0, has_sentence: Bool = false }

fn find_cuts(text: Str, scan: Scan, span: Span, is_row: Bool) -> List<Cut> {
  var cuts = List<Cut>(), aside = Aside {}
  for word in span.start + 1..=span.end {
    gap = gap_before(text, scan, word)
    if gap == " " { continue }

    var ends_aside = false
    for at, byte in gap.bytes {
      if word == span.end and byte is '(' | '[' | '\n' { break }
      if byte == '|' and is_row { aside.depth = 0 }
      if byte is '(' | '[' {
        if aside.depth == 0 { aside = Aside { start: word } }
        aside.depth += 1
      } else if byte is ')' | ']' and aside.depth > 0 {
        aside.depth -= 1
        if aside.depth > 0 { continue }
        if markers.has_stop(cut(gap, 0, at)) { aside.note_mark(cuts, word) }
        aside.close(edit cuts)
        ends_aside = ends_aside or aside.has_sentence
      }
    }

    if word == span.end { break }
    (starts_cell, is_marked) = (is_row and gap.has('|'), breaks.follows_mark(text, scan, word))
    if is_marked and aside.depth > 0 { aside.note_mark(cuts, word) }
    if starts_cell or is_marked or ends_aside { cuts.push(Cut { word, starts_cell }) }
  }

  cuts
}

// A mark after just a few words, as in "(see: Table 1)", doesn't show that there's a sentence.
fn Aside.note_mark(edit self, cuts: [Cut], word: Int) {
  start = max(cuts.last()?.word else @start, @start)
  if not repeats.is_short(Span.new(start, word)) { @has_sentence = true }
}

// An aside that has a sentence starts a part. Otherwise the marks inside it turn out not to count.
fn Aside.close(self, edit cuts: List<Cut>) {
  first_inside = cuts.partition_point(other => other.word <= @start)
  if not @has_sentence {
    cuts.truncate(first_inside)
  } else if cuts.get(first_inside - 1)?.word != @start {
    cuts.insert(first_inside, Cut { word: @start, starts_cell: false })
  }
}

// After the last word, this is the rest of the text.
fn gap_before(text: Str, scan: Scan, word: Int) -> Str {
  cut(text, if word == 0 { 0 } else { scan.end(word - 1) }, gap_end(text, scan, word))
}

fn gap_end(text: Str, scan: Scan, word: Int) -> Int {
  if word < scan.word_count { scan.start(word) } else { text.size }
}
