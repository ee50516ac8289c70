// Cuts text into the words that are aligned, and groups those into sentences.
import unicode
import ./align { Word }

// Text without punctuation, such as a long table, is cut into sentences of this many words, so that
// its parts can be followed separately and their alignment tables stay small.
const max_sentence_words = 200

// The positions from `start` up to, but not including, `end`.
pub data Span { start: u32, end: u32 }

pub fn Span.new(start: Int, end: Int) -> Span { Span { start: u32(start), end: u32(end) } }
pub fn Span.length(self) -> Int { Int(@end) - @start }
pub fn Span.has(self, position: Int) -> Bool { @start <= position < @end }
pub fn Span.overlaps(self, other: Span) -> Bool { @start < other.end and other.start < @end }

// Numbers the words of every text that's to be compared.
pub type Vocabulary { numbers: Map<Text, Word> }

pub fn Vocabulary.new() -> Vocabulary { Vocabulary { numbers: Map() } }

// Ignores differences of case and typesetting, such as ligatures and curly apostrophes.
pub fn Vocabulary.word(edit self, spelling: Str) -> Word {
  key = if spelling.is_ascii() {
    spelling.lower_ascii()
  } else {
    unicode.fold_full(unicode.nfkc(spelling)).replace("’", "'").replace("\u{ad}", "")
  }

  next = Word(@numbers.size)
  @numbers.get_or_insert(key, next)
}

data ByteSpan { start: Int, end: Int }

pub type Prose {
  pub readonly words: List<Word> = [],
  pub readonly sentences: List<Span> = [],  // These cover all of the words, in order.
  text: Text,
  byte_spans: List<ByteSpan> = [],  // Where each word is in the text.
}

pub fn Prose.new(text: Str, edit vocabulary: Vocabulary) -> Prose {
  var prose = Prose { text, byte_spans: find_words(text) }
  prose.words = prose.byte_spans.map(span => vocabulary.word(cut(text, span.start, span.end)))
  prose.sentences = prose.find_sentences()
  prose
}

pub fn Prose.whole(self) -> Span { Span.new(0, @words.size) }
pub fn Prose.words_in(self, span: Span) -> [Word] { @words[span.start..span.end] }

// Returns these words as they were written, on one line.
pub fn Prose.excerpt(self, span: Span) -> Text {
  require span.length() > 0

  written = cut(@text, @byte_spans[span.start].start, @byte_spans[span.end - 1].end)
  unicode.words(written).join(" ")
}

// Widens a span to whole sentences.
pub fn Prose.sentences_around(self, span: Span) -> Span {
  first = @sentences.partition_point(sentence => sentence.end <= span.start)
  last = @sentences.partition_point(sentence => sentence.end < span.end)
  Span { start: @sentences[first].start, end: @sentences[last].end }
}

pub fn Prose.has_comma_before(self, at: Int) -> Bool { at > 0 and @gap_before(at).has(',') }

// Unlike an alignment, this notices case, punctuation and symbols. It only ignores spacing.
pub fn Prose.reads_the_same(self, other: Prose) -> Bool {
  @words == other.words and unicode.words(@text) == unicode.words(other.text)
}

fn Prose.find_sentences(self) -> List<Span> {
  var sentences = List<Span>(), start = 0
  for end in 1..=@words.size {
    if end == @words.size or end - start == max_sentence_words or @starts_sentence(end) {
      sentences.push(Span.new(start, end))
      start = end
    }
  }

  sentences
}

// A title, an item of a list and a part that follows a semicolon all count as sentences.
fn Prose.starts_sentence(self, at: Int) -> Bool {
  gap = @gap_before(at)
  if gap == " " or not gap.chars.any(char => char.is_space()) { return false }

  (_, next_line) = gap.cut('\n')
  starts_block =
    next_line is some(margin) and margin.chars.any(char => char is '\n' | '-' | '*' | '•' | '|')
  if starts_block or gap.has(';') or gap.has(':') { return true }

  start = @byte_spans[at].start
  if starts_in_lower_case(cut(@text, start, @byte_spans[at].end)) { return false }

  ends_title = next_line is not none and not @text.bytes[..@byte_spans[at - 1].end].has('\n')
  ends_title or gap.has('.') or gap.has('?') or gap.has('!')
}

fn Prose.gap_before(self, at: Int) -> Str {
  cut(@text, @byte_spans[at - 1].end, @byte_spans[at].start)
}

pub fn starts_in_lower_case(text: Str) -> Bool {
  text.chars.first() is some(char) and unicode.is_lower(char)
}

fn cut(text: Str, start: Int, end: Int) -> Str {
  text.slice(start, end) else panic("words start and end between characters")
}

// Returns the bytes of each word.
fn find_words(text: Str) -> List<ByteSpan> {
  var spans = List<ByteSpan>()
  for (start, char) in unicode.char_indices(text) {
    if not is_word_char(char) { continue }
    end = start + char.utf8_size()
    if spans.last() is some(last) and continues_word(text, last.end, start) {
      spans[spans.size - 1].end = end
    } else {
      spans.push(ByteSpan { start, end })
    }
  }

  spans
}

// "4.2.1" and "shan't" are single words, and so is one that has a soft hyphen.
fn continues_word(text: Str, last_end: Int, start: Int) -> Bool {
  match cut(text, last_end, start) {
    "" | "'" | "’" | "\u{ad}" => true
    "." => text[start].is_digit()
    else => false
  }
}

fn is_word_char(char: Char) -> Bool {
  unicode.is_letter(char)
    or unicode.category(char) is :decimal_number | :letter_number | :other_number | :nonspacing_mark
      | :spacing_mark
}
