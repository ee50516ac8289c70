// The plain version of prose.stet, scanning.stet and vocabulary.stet, which have the reasons for
// these rules. It reads one character at a time.
import unicode
import /src/prose { Span }

const max_sentence_words = 200

pub type Vocabulary { numbers: Map<Text, u32> }

pub fn Vocabulary.new() -> Vocabulary { Vocabulary { numbers: Map() } }

pub fn Vocabulary.word(edit self, spelling: Str) -> u32 {
  key = if spelling.is_ascii() {
    spelling.lower_ascii()
  } else {
    unicode.fold_full(unicode.nfkc(spelling)).replace("’", "'").replace("\u{ad}", "")
  }

  next = u32(@numbers.size)
  @numbers.get_or_insert(key, next)
}

data ByteSpan { start: Int, end: Int }

pub type Prose {
  pub words: List<u32> = [],
  pub sentences: List<Span> = [],
  text: Text,
  byte_spans: List<ByteSpan> = [],
}

pub fn Prose.new(text: Str, edit vocabulary: Vocabulary) -> Prose {
  var prose = Prose { text, byte_spans: find_words(text) }
  prose.words = prose.byte_spans.map(span => vocabulary.word(cut(text, span.start, span.end)))
  prose.sentences = prose.find_sentences()
  prose
}

pub fn Prose.excerpt(self, span: Span) -> Text {
  require span.length() > 0

  written = cut(@text, @byte_spans[span.start].start, @byte_spans[span.end - 1].end)
  unicode.words(written).join(" ")
}

pub fn Prose.has_comma_before(self, at: Int) -> Bool { at > 0 and @gap_before(at).has(',') }

pub fn Prose.reads_the_same(self, other: Prose) -> Bool {
  @words == other.words and unicode.words(@text) == unicode.words(other.text)
}

fn Prose.find_sentences(self) -> List<Span> {
  var sentences = List<Span>(), start = 0
  for end in 1..=@words.size {
    if end == @words.size or end - start == max_sentence_words or @starts_sentence(end) {
      sentences.push(Span.new(start, end))
      start = end
    }
  }

  sentences
}

fn Prose.starts_sentence(self, at: Int) -> Bool {
  gap = @gap_before(at)
  if gap == " " or not gap.chars.any(char => char.is_space()) { return false }

  (_, next_line) = gap.cut('\n')
  starts_block = next_line is some(margin)
    and margin.chars.any(char => "\n-*+|•–—−·◦‣▪■●○\u{f0b7}".contains("{char}"))
  if starts_block or gap.has(';') or gap.has(':') { return true }

  start = @byte_spans[at].start
  if next_line is not none and @is_label(at) { return true }
  if starts_in_lower_case(cut(@text, start, @byte_spans[at].end)) { return false }

  ends_title = next_line is not none and not @text.bytes[..@byte_spans[at - 1].end].has('\n')
  ends_title or gap.has('.') or gap.has('?') or gap.has('!')
}

fn Prose.is_label(self, at: Int) -> Bool {
  ByteSpan { start, end } = @byte_spans[at]
  (word, rest) = (cut(@text, start, end), cut(@text, end, @text.size))
  if word == "o" and rest.starts_with("  ") { return true }

  is_count = word.size == 1
    or (word.size <= 3 and word.to_u64() is not none)
    or word.bytes.all(byte => "ivx".has(byte))
  if rest.starts_with(")") { return is_count }

  item = rest.strip_prefix(".") else return false
  if not is_count or item.trim_start() == item { return false }
  item.trim_start().get(0) is some('a'..='z') or @gap_before(at).bytes.any(byte => ".?!".has(byte))
}

fn Prose.gap_before(self, at: Int) -> Str {
  cut(@text, @byte_spans[at - 1].end, @byte_spans[at].start)
}

fn starts_in_lower_case(text: Str) -> Bool {
  text.chars.first() is some(char) and unicode.is_lower(char)
}

fn cut(text: Str, start: Int, end: Int) -> Str {
  text.slice(start, end) else panic("words start and end between characters")
}

fn find_words(text: Str) -> List<ByteSpan> {
  var spans = List<ByteSpan>()
  for (start, char) in unicode.char_indices(text) {
    if not is_word_char(char) { continue }
    end = start + char.utf8_size()
    if spans.last() is some(last) and continues_word(text, last.end, start) {
      spans[spans.size - 1].end = end
    } else {
      spans.push(ByteSpan { start, end })
    }
  }

  spans
}

fn continues_word(text: Str, last_end: Int, start: Int) -> Bool {
  match cut(text, last_end, start) {
    "" | "'" | "’" | "\u{ad}" => true
    "." => text[start].is_digit()
    else => false
  }
}

fn is_word_char(char: Char) -> Bool {
  unicode.is_letter(char)
    or unicode.category(char) is :decimal_number | :letter_number | :other_number | :nonspacing_mark
      | :spacing_mark
}
