// Finds the parts of a compound, which is a row of a table.
//
// A compound is read whole at first, so that its short cells stay together. If it has been edited,
// edits.stet has it cut into its parts, since those may have gone different ways.
import ./align { Word }
import ./breaks
import ./prose { Prose, Span }
import ./repeats
import ./scanning { Scan, cut }

// The parts cover the compound's words, in order.
pub data Compound { span: Span, parts: List<Part> }

// A sentence of a compound, which `fills_cell` if it's the only one there.
pub data Part { span: Span, fills_cell: Bool }

// A cell such as "R1" or "Inspection" says little by itself, and other rows often have it too.
pub fn Part.is_short_cell(self) -> Bool { @fills_cell and repeats.is_short(@span) }

pub fn Compound.has_only_short_cells(self) -> Bool { @parts.all(piece => piece.is_short_cell()) }

pub fn Compound.has_part(self, wording: Prose, words: [Word]) -> Bool {
  @parts.any(piece => wording.words_in(piece.span) == words)
}

// `starts` is what `breaks.find` returns.
pub fn find(text: Str, scan: Scan, starts: [Size]) -> List<Compound> {
  var found = List<Compound>()
  if scan.word_count == 0 or not text.has('|') { return found }

  var start = 0
  for at in 0..=starts.size {
    end = starts.get(at) else scan.word_count
    is_row = starts_row(gap_before(text, scan, start))
    if is_row and at < starts.size and not gap_before(text, scan, end).has('\n') { continue }

    span = Span.new(start, end)
    if is_row { found.push(Compound.new(span, find_cuts(text, scan, span))) }
    start = end
  }

  found
}

fn starts_row(gap: Str) -> Bool {
  gap.cut_last('\n').1 is some(margin) and margin.trim_start().starts_with("|")
}

// A word that starts a part.
data Cut { word: Int, starts_cell: Bool }

fn Compound.new(span: Span, cuts: [Cut]) -> Compound {
  parts = List.filled_by(cuts.size + 1, at => {
    first = cuts.get(at - 1) else Cut { word: span.start, starts_cell: true }
    next = cuts.get(at) else Cut { word: span.end, starts_cell: true }
    Part {
      span: Span.new(first.word, next.word),
      fills_cell: first.starts_cell and next.starts_cell,
    }
  })

  Compound { span, parts }
}

// As in a paragraph, the marks inside an aside turn out not to count when it closes.
fn find_cuts(text: Str, scan: Scan, span: Span) -> List<Cut> {
  var cuts = List<Cut>(), depth = 0, before_aside: Size = 0
  for word in span.start + 1..=span.end {
    gap = gap_before(text, scan, word)
    if gap == " " { continue }

    closing = gap.bytes.find_in_or_end(ends_closers)
    for byte in gap.bytes[..closing] {
      if depth == 0 or byte is not ')' | ']' { continue }
      depth -= 1
      if depth == 0 { cuts.truncate(before_aside) }
    }

    if word == span.end { break }
    starts_cell = gap.has('|')
    if starts_cell or breaks.follows_mark(text, scan, word) { cuts.push(Cut { word, starts_cell }) }
    for byte in gap.bytes[closing..] {
      if depth == 0 { before_aside = cuts.size }
      if byte is '(' | '[' { depth += 1 }
      if byte is ')' | ']' and depth > 0 { depth -= 1 }
      if byte == '|' { depth = 0 }
    }
  }

  cuts
}

const ends_closers = ascii_set("([|\n")

// After the last word, this is the rest of the text.
fn gap_before(text: Str, scan: Scan, word: Int) -> Str {
  end = if word < scan.word_count { scan.start(word) } else { text.size }
  cut(text, if word == 0 { 0 } else { scan.end(word - 1) }, end)
}
