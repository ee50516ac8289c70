// The plain version of prose.stet, scanning.stet and vocabulary.stet, which have the reasons for
// these rules. It reads one character at a time.
import unicode
import /src/prose { Span }

const max_sentence_words = 200

pub type Vocabulary { numbers: Map<Text, u32> }

pub fn Vocabulary.new() -> Vocabulary { Vocabulary { numbers: Map() } }

pub fn Vocabulary.word(edit self, spelling: Str) -> u32 {
  key = if spelling.is_ascii() {
    spelling.lower_ascii()
  } else {
    unicode.fold_full(unicode.nfkc(spelling)).replace("’", "'").replace("\u{ad}", "")
  }

  next = u32(@numbers.size)
  @numbers.get_or_insert(key, next)
}

data ByteSpan { start: Int, end: Int }

pub type Prose {
  pub words: List<u32> = [],
  pub sentences: List<Span> = [],
  text: Text,
  byte_spans: List<ByteSpan> = [],
}

pub fn Prose.new(text: Str, edit vocabulary: Vocabulary) -> Prose {
  all = Prose { text, byte_spans: find_words(text) }
  var prose = Prose { text, byte_spans: all.without_labels() }
  prose.words = prose.byte_spans.map(span => vocabulary.word(cut(text, span.start, span.end)))
  prose.sentences = prose.find_sentences()
  prose
}

pub fn Prose.excerpt(self, span: Span) -> Text {
  require span.length() > 0

  written = cut(@text, @byte_spans[span.start].start, @byte_spans[span.end - 1].end)
  unicode.words(written).join(" ")
}

pub fn Prose.has_comma_before(self, at: Int) -> Bool { at > 0 and @gap_before(at).has(',') }

pub fn Prose.reads_the_same(self, other: Prose) -> Bool {
  @words == other.words and unicode.words(@text) == unicode.words(other.text)
}

fn Prose.find_sentences(self) -> List<Span> {
  var sentences = List<Span>(), start = 0
  for end in 1..=@words.size {
    if end == @words.size or end - start == max_sentence_words or @starts_sentence(end) {
      sentences.push(Span.new(start, end))
      start = end
    }
  }

  sentences
}

fn Prose.starts_sentence(self, at: Int) -> Bool {
  gap = @gap_before(at)
  if gap == " " or not gap.chars.any(char => char.is_space()) { return false }

  (_, next_line) = gap.cut('\n')
  starts_block = next_line is some(margin)
    and margin.chars.any(
      char => is_word_char(char) or "\n-*+|•–—−·◦‣▪■●○\u{f0b7}".contains("{char}")
    )
  if starts_block or gap.has(';') or gap.has(':') { return true }

  start = @byte_spans[at].start
  if starts_in_lower_case(cut(@text, start, @byte_spans[at].end)) { return false }

  ends_title = next_line is not none and not @text.bytes[..@byte_spans[at - 1].end].has('\n')
  ends_title or gap.has('.') or gap.has('?') or gap.has('!')
}

type Labeling = no | doubtful | sure

fn Prose.without_labels(self) -> List<ByteSpan> {
  var found = List<Labeling>(), kept = List<ByteSpan>()
  for at in 0..@byte_spans.size {
    found.push(@labeling(at, at == 0 or found[at - 1] is not :no))
  }

  for at, span in @byte_spans {
    has_sibling = found[at] is :doubtful
      and List.filled_by(found.size, other => other).any(other => {
        other != at and found[other] is not :no and @are_siblings(min(at, other), max(at, other))
      })

    if found[at] is not :sure and not has_sibling { kept.push(span) }
  }

  kept
}

fn Prose.are_siblings(self, first: Int, second: Int) -> Bool {
  margins = [first, second].map(at => {
    (@gap_before(at).cut_last('\n').1?.size, @text[@byte_spans[at].start].is_digit())
  })

  lines = cut(@text, @byte_spans[first].start, @byte_spans[second].end).lines()
  margins[0] == margins[1] and not lines.any(line => line.is_blank())
}

// A word `opens` the text, or follows another that may be a label.
fn Prose.labeling(self, at: Int, opens: Bool) -> Labeling {
  ByteSpan { start, end } = @byte_spans[at]
  (word, gap, rest) = (cut(@text, start, end), @gap_before(at), cut(@text, end, @text.size))
  is_count = word.size == 1
    or (word.size <= 3 and word.to_u64() is not none)
    or ["ivx", "IVX"].any(numerals => word.bytes.all(byte => numerals.has(byte)))
  if word == "o" and rest.starts_with("  ") and gap.has('\n') { return :sure }
  if not is_count or rest.get(0) is not some(')' | '.') { return :no }

  next = @byte_spans.get(at + 1)
  after = cut(@text, end, next?.start else @text.size)
  is_spaced = after.chars.any(char => char.is_space())
  has_item = next is not none and is_spaced and not after.has('\n')
  is_lower = next is some(span) and is_spaced and @text[span.start] is 'a'..='z'
  is_apart = opens or gap.has(':') or gap.has(';') or gap.count("\n") > 1
  follows_stop = gap.bytes.any(byte => ".?!".has(byte))
  if rest.starts_with(")") {
    bracketed = cut(@text, 0, start).cut_last('(').1 else ""
    is_closing = bracketed != "" and not bracketed.has(')')
    if gap.has('\n') {
      return if is_apart or not is_closing { :sure } else { :doubtful }
    }

    starts_sentence = opens or (gap.has(' ') and (is_apart or (follows_stop and not is_lower)))
    return if starts_sentence and has_item and not is_closing { :sure } else { :no }
  }

  if not gap.has('\n') or after.has('|') { return :no }
  if not has_item and not is_lower { return :no }
  follows_title = not cut(@text, 0, start - gap.size).has('\n')
  if is_apart or is_lower or follows_stop or follows_title { :sure } else { :doubtful }
}

fn Prose.gap_before(self, at: Int) -> Str {
  cut(@text, @byte_spans.get(at - 1)?.end else 0, @byte_spans[at].start)
}

fn starts_in_lower_case(text: Str) -> Bool {
  text.chars.first() is some(char) and unicode.is_lower(char)
}

fn cut(text: Str, start: Int, end: Int) -> Str {
  text.slice(start, end) else panic("words start and end between characters")
}

fn find_words(text: Str) -> List<ByteSpan> {
  var spans = List<ByteSpan>()
  for (start, char) in unicode.char_indices(text) {
    if not is_word_char(char) { continue }
    end = start + char.utf8_size()
    if spans.last() is some(last) and continues_word(text, last.end, start) {
      spans[spans.size - 1].end = end
    } else {
      spans.push(ByteSpan { start, end })
    }
  }

  spans
}

fn continues_word(text: Str, last_end: Int, start: Int) -> Bool {
  match cut(text, last_end, start) {
    "" | "'" | "’" | "\u{ad}" => true
    "." => text[start].is_digit()
    else => false
  }
}

fn is_word_char(char: Char) -> Bool {
  unicode.is_letter(char)
    or unicode.category(char) is :decimal_number | :letter_number | :other_number | :nonspacing_mark
      | :spacing_mark
}
