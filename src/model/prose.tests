// The plain version of how a clause is read, one character at a time. It finds the words
// (scanning.stet and vocabulary.stet), labels (markers.stet), sentences (breaks.stet), the parts of
// compounds (compounds.stet) and excerpts (prose.stet). Those files have the reasons for the rules.
// It doesn't find lead-ins, or cut compounds.
import unicode
import /src/compounds { Compound, Part }
import /src/prose { Span }

const max_sentence_words = 200

pub type Vocabulary { numbers: Map<Text, u32> }

pub fn Vocabulary.new() -> Vocabulary { Vocabulary { numbers: Map() } }

pub fn Vocabulary.word(edit self, spelling: Str) -> u32 {
  key = if spelling.is_ascii() {
    spelling.lower_ascii()
  } else {
    unicode.fold_full(unicode.nfkc(spelling)).replace("’", "'").replace("\u{ad}", "")
  }

  next = u32(@numbers.size)
  @numbers.get_or_insert(key, next)
}

data ByteSpan { start: Int, end: Int }

pub type Prose {
  pub words: List<u32> = [],
  pub sentences: List<Span> = [],
  text: Text,
  byte_spans: List<ByteSpan> = [],
}

pub fn Prose.new(text: Str, edit vocabulary: Vocabulary) -> Prose {
  all = Prose { text, byte_spans: find_words(text) }
  var prose = Prose { text, byte_spans: all.without_labels() }
  prose.words = prose.byte_spans.map(span => vocabulary.word(cut(text, span.start, span.end)))
  prose.sentences = prose.find_sentences()
  prose
}

pub fn Prose.excerpt(self, span: Span) -> Text {
  require span.length() > 0

  // Brackets are looked for as far as the next word or label on each side.
  (start, end) = (@byte_spans[span.start].start, @byte_spans[span.end - 1].end)
  all = find_words(@text)
  from = all.last_where(word => word.end <= start)?.end else 0
  to = all.first_where(word => word.start >= end)?.start else @text.size
  var shown = ByteSpan { start, end }
  for opened in from..end {
    if @text[opened] is not '(' | '[' | '{' { continue }
    var depth = 0
    for at in opened..to {
      depth += Int(@text[at] is '(' | '[' | '{') - Int(@text[at] is ')' | ']' | '}')
      if depth > 0 { continue }
      if at >= start {
        shown = ByteSpan { start: min(shown.start, opened), end: max(shown.end, at + 1) }
      }

      break
    }
  }

  unicode.words(cut(@text, shown.start, shown.end)).join(" ")
}

pub fn Prose.has_comma_before(self, at: Int) -> Bool { at > 0 and @gap_before(at).has(',') }

pub fn Prose.reads_the_same(self, other: Prose) -> Bool {
  @words == other.words and unicode.words(@text) == unicode.words(other.text)
}

fn Prose.find_sentences(self) -> List<Span> {
  var sentences = List<Span>(), start = 0
  in_aside = @find_asides()
  for end in 1..=@words.size {
    if end == @words.size
        or end - start == max_sentence_words
        or (@starts_sentence(end) and not in_aside[end]) {
      sentences.push(Span.new(start, end))
      start = end
    }
  }

  sentences
}

// Returns, for each word, whether it's in a pair of brackets that opened within a sentence.
fn Prose.find_asides(self) -> List<Bool> {
  var inside = List.filled(@words.size, false), open = List<Int>()
  for at in 1..=@words.size {
    gap = cut(@text, @byte_spans[at - 1].end, @byte_spans.get(at)?.start else @text.size)
    var is_due = at < @words.size and @starts_sentence(at), first_inside = at
    for byte in gap.bytes {
      if is_due and byte is '\n' | '(' | '[' {
        if @starts_block(at) { open.clear() }
        if open.is_empty() { break }
        (is_due, first_inside) = (false, at + 1)
      }

      if byte is '(' | '[' { open.push(first_inside) }
      if byte is ')' | ']' and open.pop() is some(first) { inside[first..first_inside].fill(true) }
    }
  }

  inside
}

fn Prose.starts_block(self, at: Int) -> Bool {
  (_, some(margin)) = @gap_before(at).cut('\n') else return false
  ends_title = not @text.bytes[..@byte_spans[at - 1].end].has('\n')
  has_stop = @gap_before(at).bytes.any(byte => ".?!".has(byte))
  ((ends_title or @follows_value(at)) and not starts_in_lower_case(@spelling(at)))
    or (has_stop and @follows_value(at))
    or margin.chars.any(
      char => is_word_char(char) or "\n-*+|•–—−·◦‣▪■●○\u{f0b7}".contains("{char}")
    )
}

fn Prose.starts_sentence(self, at: Int) -> Bool {
  gap = @gap_before(at)
  if gap == " " or not gap.chars.any(char => char.is_space()) { return false }
  if @starts_block(at) { return true }
  not @is_before_last_cell(at) and @follows_mark(at)
}

fn Prose.follows_mark(self, at: Int) -> Bool {
  gap = @gap_before(at)
  if not gap.chars.any(char => char.is_space()) { return false }
  if gap.has(';') or gap.has(':') { return true }
  if starts_in_lower_case(@spelling(at)) or @follows_abbreviation(at) { return false }
  gap.has('.') or gap.has('?') or gap.has('!')
}

fn Prose.line_of(self, at: Int) -> (Str, Str) {
  start = @byte_spans[at].start
  (cut(@text, 0, start).cut_last('\n').1 else "", cut(@text, start, @text.size).cut('\n').0)
}

fn Prose.is_before_last_cell(self, at: Int) -> Bool {
  (start, rest) = @line_of(at - 1)
  start.trim_start().starts_with("|")
    and not @gap_before(at).has('\n')
    and rest.split('|').list().count(cell => not cell.is_blank()) > 1
}

fn Prose.is_in_row(self, at: Int) -> Bool { @line_of(at).0.trim_start().starts_with("|") }

pub fn Prose.compounds(self) -> List<Compound> {
  var found = List<Compound>(), start = 0
  in_aside = @find_asides()
  for end in 1..=@words.size {
    if end < @words.size and (in_aside[end] or not @starts_sentence(end)) { continue }
    if end < @words.size and @is_in_row(start) and not @gap_before(end).has('\n') { continue }
    span = Span.new(start, end)
    parts = @parts_of(span)
    if @is_in_row(start) or parts.size > 1 { found.push(Compound { span, parts }) }
    start = end
  }

  found
}

fn Prose.parts_of(self, span: Span) -> List<Part> {
  asides = @outer_asides(span)
  var parts = List<Part>(), start = Int(span.start), starts_cell = true
  for end in span.start + 1..=span.end {
    ends_cell = end == span.end or (@is_in_row(span.start) and @gap_before(end).has('|'))
    is_edge = asides.any(
      ((aside, has_sentence)) => has_sentence and (end == aside.start or end == aside.end)
    )
    is_inside =
      asides.any(((aside, has_sentence)) => not has_sentence and aside.start < end < aside.end)
    if ends_cell or is_edge or (not is_inside and @follows_mark(end)) {
      parts.push(Part { span: Span.new(start, end), fills_cell: starts_cell and ends_cell })
      (start, starts_cell) = (end, ends_cell)
    }
  }

  parts
}

// Returns the words in each outermost pair of brackets that opens after the first of these words,
// and closes in the same cell, and whether they include a sentence.
fn Prose.outer_asides(self, span: Span) -> List<(Span, Bool)> {
  var asides = List<(Span, Bool)>(), open = List<Int>()
  for at in span.start + 1..=span.end {
    gap = cut(@text, @byte_spans[at - 1].end, @byte_spans.get(at)?.start else @text.size)
    var has_stop = false
    for byte in gap.bytes {
      if at == span.end and byte is '(' | '[' | '\n' { break }
      if byte is '.' | '?' | '!' { has_stop = true }
      if byte == '|' and @is_in_row(span.start) { open.clear() }
      if byte is '(' | '[' { open.push(at) }
      if byte is ')' | ']' and open.pop() is some(first) and open.is_empty() {
        asides.push((Span.new(first, at), @has_sentence(Span.new(first, at), has_stop)))
      }
    }
  }

  asides
}

// Whether a mark, or the stop at the end, follows four words that have none between them.
fn Prose.has_sentence(self, aside: Span, ends_at_stop: Bool) -> Bool {
  for end in aside.start + 4..=aside.end {
    is_marked = if end == aside.end { ends_at_stop } else { @follows_mark(end) }
    if is_marked and [1, 2, 3].all(back => not @follows_mark(end - back)) { return true }
  }

  false
}

// Whether a line has a colon, and is the first to be indented less than one that's under a colon.
fn Prose.follows_value(self, at: Int) -> Bool {
  if not @line_of(at).1.has(':') { return false }

  var least: Int? = none
  for other in reverse 0..at {
    if not @gap_before(other).has('\n') { continue }
    indent = @indent(other)
    if @gap_before(other).has(':') {
      return @indent(at) < indent and indent <= (least else indent)
    }

    least = min(least else indent, indent)
  }

  false
}

fn Prose.indent(self, at: Int) -> Int { @line_of(at).0.size - @line_of(at).0.trim_start().size }

fn Prose.follows_abbreviation(self, at: Int) -> Bool {
  if not @gap_before(at).starts_with(".") or @gap_before(at).has(')') { return false }

  var listed =
    "acc approx appx cf chap eq eqn eqs esp excl fig figs incl para sect subcl tbl viz vol vs"
  if @spelling(at).bytes.any(byte => byte.is_digit()) {
    listed.add(" app art ch cl max min no nos p pp rec ref refs rev sec secs std tab ver")
  }

  (word, start) = (@spelling(at - 1), @byte_spans[at - 1].start)
  is_dotted = word.size == 1
    and word[0].is_letter()
    and @text.get(start - 1) == '.'
    and @text.get(start - 2) is some(byte)
    and byte.is_letter()
  is_dotted or listed.words().has(word.lower_ascii())
}

fn Prose.spelling(self, at: Int) -> Str { cut(@text, @byte_spans[at].start, @byte_spans[at].end) }

type Labeling = no | doubtful | sure

fn Prose.without_labels(self) -> List<ByteSpan> {
  var found = List<Labeling>(), kept = List<ByteSpan>()
  for at in 0..@byte_spans.size {
    since = found.find_last_where(other => other is not :no).map(other => @byte_spans[other].end)
    found.push(@labeling(at, at == 0 or found[at - 1] is not :no, since else 0))
  }

  for at, span in @byte_spans {
    var is_label = found[at] is :sure
    for other in 0..found.size {
      if found[at] is not :doubtful or found[other] is :no or other == at { continue }
      can_confirm = @text[span.end] == '.' or (other < at and found[other] is :sure)
      if can_confirm and @are_siblings(min(at, other), max(at, other)) { is_label = true }
    }

    if not is_label { kept.push(span) }
  }

  kept
}

fn Prose.are_siblings(self, first: Int, second: Int) -> Bool {
  margins = [first, second].map(at => {
    ByteSpan { start, end } = @byte_spans[at]
    (@gap_before(at).cut_last('\n').1?.size, @text[start].is_digit(), @text[end])
  })

  lines = cut(@text, @byte_spans[first].start, @byte_spans[second].end).lines()
  margins[0] == margins[1] and not lines.any(line => line.is_blank())
}

// A word `opens` the text, or follows another that may be a label. The last of those ends at
// `since`.
fn Prose.labeling(self, at: Int, opens: Bool, since: Int) -> Labeling {
  ByteSpan { start, end } = @byte_spans[at]
  (word, gap, rest) = (cut(@text, start, end), @gap_before(at), cut(@text, end, @text.size))
  is_count = word.size == 1
    or (word.size <= 3 and word.to_u64() is not none)
    or ["ivx", "IVX"].any(numerals => word.bytes.all(byte => numerals.has(byte)))
  if word == "o" and rest.starts_with("  ") and gap.has('\n') { return :sure }
  if not is_count or rest.get(0) is not some(')' | '.') { return :no }

  next = @byte_spans.get(at + 1)
  after = cut(@text, end, next?.start else @text.size)
  is_spaced = after.chars.any(char => char.is_space())
  has_item = next is not none and is_spaced and not after.has('\n')
  is_lower = next is some(span) and is_spaced and @text[span.start] is 'a'..='z'
  is_apart = opens or gap.has(':') or gap.has(';') or gap.count("\n") > 1
  follows_stop = gap.bytes.any(byte => ".?!".has(byte))
  if rest.starts_with(")") {
    var open = 0
    for byte in @text.bytes[since..start] {
      if byte == '(' { open += 1 } else if byte == ')' and open > 0 { open -= 1 }
    }

    is_closing = open > 0 and not gap.ends_with("(")
    if gap.has('\n') {
      return if is_apart or not is_closing { :sure } else { :doubtful }
    }

    starts_sentence = opens or (gap.has(' ') and (is_apart or (follows_stop and not is_lower)))
    return if starts_sentence and has_item and not is_closing { :sure } else { :no }
  }

  if not gap.has('\n') or after.has('|') { return :no }
  if not has_item and not is_lower { return :no }
  follows_title = not cut(@text, 0, start - gap.size).has('\n')
  if is_apart or is_lower or follows_stop or follows_title { :sure } else { :doubtful }
}

fn Prose.gap_before(self, at: Int) -> Str {
  cut(@text, @byte_spans.get(at - 1)?.end else 0, @byte_spans[at].start)
}

fn starts_in_lower_case(text: Str) -> Bool {
  text.chars.first() is some(char) and unicode.is_lower(char)
}

fn cut(text: Str, start: Int, end: Int) -> Str {
  text.slice(start, end) else panic("words start and end between characters")
}

fn find_words(text: Str) -> List<ByteSpan> {
  var spans = List<ByteSpan>()
  for (start, char) in unicode.char_indices(text) {
    if not is_word_char(char) { continue }
    end = start + char.utf8_size()
    if spans.last() is some(last) and continues_word(text, last.end, start) {
      spans[spans.size - 1].end = end
    } else {
      spans.push(ByteSpan { start, end })
    }
  }

  spans
}

fn continues_word(text: Str, last_end: Int, start: Int) -> Bool {
  match cut(text, last_end, start) {
    "" | "'" | "’" | "\u{ad}" => true
    "." => text[start].is_digit()
    else => false
  }
}

fn is_word_char(char: Char) -> Bool {
  unicode.is_letter(char)
    or unicode.category(char) is :decimal_number | :letter_number | :other_number | :nonspacing_mark
      | :spacing_mark
}
