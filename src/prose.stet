// Cuts text into the words that are aligned, and groups those into sentences.
import unicode
import ./align { Word }
import ./breaks
import ./compounds { Compound }
import ./lead_ins { LeadIn }
import ./markers
import ./scanning { Scan, cut }
import ./vocabulary { Vocabulary }

// Text without punctuation, such as a long table, is cut into sentences of this many words, so that
// its parts can be followed separately and their alignment tables stay small.
pub const max_sentence_words = 200

// The positions from `start` up to, but not including, `end`.
pub data Span { start: u32, end: u32 }

pub fn Span.new(start: Int, end: Int) -> Span { Span { start: u32(start), end: u32(end) } }
pub fn Span.length(self) -> Int { Int(@end) - @start }
pub fn Span.has(self, position: Int) -> Bool { @start <= position < @end }
pub fn Span.overlaps(self, other: Span) -> Bool { @start < other.end and other.start < @end }

pub fn Span.shared_length(self, other: Span) -> Int {
  max(Int(min(@end, other.end)) - max(@start, other.start), 0)
}

// A part of a file that many clauses share, from one byte up to another.
pub data Source { file: Frozen<Text>, start: Size, end: Size }

pub fn Source.of(take text: Text) -> Source {
  end = text.size
  Source { file: Frozen.of(text), start: 0, end }
}

fn Source.text(self) -> Str { cut(@file.value, @start, @end) }

// Where each word is in the text isn't kept, since it's seldom needed and quick to find again.
pub type Prose {
  pub readonly words: List<Word>,
  pub readonly sentences: List<Span>,

  // Each compound is in one of these lists, in order. All are whole until `cut_into_parts`.
  pub readonly whole_compounds: List<Compound> = [],
  pub readonly cut_compounds: List<Compound> = [],

  introductions: List<LeadIn> = [],  // For each sentence, up to the last that has any.
  labels: List<Size> = [],           // For each label, the position of the word after it.
  source: Source,
}
  // The sentences cover all of the words, in order.
  claim are_consecutive(@sentences) and @words.size <= end_of(@sentences, @sentences.size)

pub spec fn are_consecutive(sentences: [Span]) -> Bool {
  (every at, span in sentences {
    span.start == end_of(sentences, at) and span.start < span.end
  })
    and every later in 0..sentences.size {
      every earlier in 0..later { sentences[earlier].end <= sentences[later].start }
    }
}

// Where the first `count` sentences end.
pub spec fn end_of(sentences: [Span], count: Int) -> Int {
  if 0 < count <= sentences.size { sentences[count - 1].end } else { 0 }
}

// Returns prose that has no words until `read` is called.
pub fn Prose.unread(take source: Source) -> Prose { Prose { words: [], sentences: [], source } }

// `scan` is scratch space.
pub fn Prose.read(edit self, edit vocabulary: Vocabulary, edit scan: Scan) {
  starts = @scan_text(edit scan)
  @words = vocabulary.read(@source.text(), scan)
  (@sentences, @introductions) = divide(@source.text(), scan, starts, @words.size)
  @whole_compounds = compounds.find(@source.text(), scan, starts)
}

// Cuts the chosen compounds, so that each of their parts starts a sentence.
pub fn Prose.cut_into_parts(edit self, is_chosen: fn(Prose, Compound) -> Bool) {
  are_chosen = @whole_compounds.map(compound => is_chosen(self, compound))
  if not are_chosen.has(true) { return }

  all = @whole_compounds.take()
  for at, compound in take all {
    if are_chosen[at] { @cut_compounds.push(compound) } else { @whole_compounds.push(compound) }
  }

  // A scan is too large to keep for every clause, and few have a compound to cut.
  var scan = Scan.new()
  var starts = @scan_text(edit scan)
  for compound in @cut_compounds {
    for piece in compound.parts[1..] { starts.push(piece.span.start) }
  }

  starts.sort()
  starts.dedup()
  (@sentences, @introductions) = divide(@source.text(), scan, starts, @words.size)
}

// Fills a scan with the words that aren't labels, and returns those that start sentences.
fn Prose.scan_text(edit self, edit scan: Scan) -> List<Size> {
  text = @source.text()
  scan.read(text)
  @labels = markers.remove_labels(text, edit scan)

  // Each of those positions still counts the labels before it, which are no longer words.
  for earlier in 0..@labels.size { @labels[earlier] -= earlier }
  breaks.find(text, scan)
}

// Divides a text into sentences at these `starts`, and finds their lead-ins.
inline fn divide(
  text: Str,
  scan: Scan,
  starts: [Size],
  word_count: Size,
) -> (List<Span>, List<LeadIn>) {
  sentences = find_sentences(starts, word_count)
  introductions = lead_ins.find(text, scan, sentences)
  (sentences, introductions)
}

// Changes to the numbers of another vocabulary.
pub fn Prose.renumber(edit self, numbers: [Word]) {
  for edit word in @words { word = numbers[word] }
}

pub fn Prose.whole(self) -> Span { Span.new(0, @words.size) }
pub fn Prose.title(self) -> Span? { @uncut(try @sentences.first()) }
pub fn Prose.words_in(self, span: Span) -> [Word] { @words[span.start..span.end] }

// Returns these words as they were written, on one line.
pub fn Prose.excerpt(self, span: Span) -> Text {
  require span.length() > 0

  (first, last) = (@scanned_position(span.start), @scanned_position(span.end - 1))
  (start, end) = scanning.between_words(@source.text(), first, last)
  on_one_line(with_brackets(@source.text(), start, end))
}

// Returns a part of the text, with any pair of brackets that it's in or partly in, as long as that
// adds no words.
fn with_brackets(text: Str, start: Int, end: Int) -> Str {
  before =
    unicode.split_suffix_where(cut(text, 0, start), char => not scanning.is_word_char(char)).1
  after =
    unicode.split_prefix_where(cut(text, end, text.size), char => not scanning.is_word_char(char)).0
  var open = List<Int>(), first = start, last = end
  for at in start - before.size..end + after.size {
    if text[at] is '(' | '[' | '{' { open.push(at) }
    if text[at] is ')' | ']' | '}' and open.pop() is some(opened) and opened < end and start <= at {
      (first, last) = (min(first, opened), max(last, at + 1))
    }
  }

  cut(text, first, last)
}

// Returns a word's position if the labels are counted too.
fn Prose.scanned_position(self, word: Int) -> Size {
  word + @labels.partition_point(next => next <= word)
}

// Leaves one space between words, and none at the ends.
fn on_one_line(text: Str) -> Text {
  if not text.is_ascii() { return unicode.words(text).join(" ") }

  var line = List.filled(text.size, u8(0)), size: Size = 0, follows_space = true
  for byte in text.bytes {
    is_space = (byte == ' ') | (byte -% '\t' <= '\r' - '\t')
    line[size] = if is_space { ' ' } else { byte }
    size += Int(not (is_space & follows_space))
    follows_space = is_space
  }

  line.truncate(if follows_space { max(size - 1, 0) } else { size })
  line.into_text() else panic("it's ASCII")
}

// Widens a span to whole sentences.
pub fn Prose.sentences_around(self, span: Span) -> Span {
  claim every sentence in @sentences {
    if sentence.overlaps(span) {
      result.start <= sentence.start and sentence.end <= result.end
    }
  }

  claim result.start <= span.start and span.end <= result.end

  first = @sentences.partition_point(sentence => sentence.end <= span.start)
  last = @sentences.partition_point(sentence => sentence.end < span.end)
  Span { start: @sentences[first].start, end: @sentences[last].end }
}

// Returns the position of the sentence that has a word.
pub fn Prose.sentence_at(self, word: Int) -> Int {
  @sentences.partition_point(sentence => sentence.end <= word)
}

pub fn Prose.sentence_with(self, word: Int) -> Span { @sentences[@sentence_at(word)] }

// Returns the position of the cut compound that has a word.
pub fn Prose.cut_compound_at(self, word: Int) -> Int? {
  at = @cut_compounds.partition_point(compound => compound.span.end <= word)
  if @cut_compounds.get(at) is some(compound) and compound.span.has(word) { at } else { none }
}

pub fn Prose.cut_compound_around(self, span: Span) -> read Compound? {
  claim if result is some(found) {
    found.span.start <= span.start and span.end <= found.span.end
  }

  found =
    try @cut_compounds.get(@cut_compounds.partition_point(other => other.span.end <= span.start))
  if found.span.start <= span.start and span.end <= found.span.end { found } else { none }
}

// Whether a sentence is in a row that wasn't cut, but has several sentences even so.
pub fn Prose.is_in_intact_row(self, sentence: Span) -> Bool {
  at = @whole_compounds.partition_point(row => row.span.end <= sentence.start)
  @whole_compounds.get(at) is some(row)
    and row.span.overlaps(sentence)
    and @sentence_at(row.span.start) < @sentence_at(row.span.end - 1)
}

// Whether any sentence is read with others.
pub fn Prose.has_frames(self) -> Bool {
  not @introductions.is_empty() or not @cut_compounds.is_empty()
}

// Returns the cut compound that a sentence is a part of, or else the sentence.
pub fn Prose.uncut(self, sentence: Span) -> Span {
  @cut_compound_around(sentence)?.span else sentence
}

// Returns the sentences that introduce one, in order. One that ends a compound is read with it all.
pub fn Prose.lead_ins(self, sentence: Int) -> List<Span> {
  found = @introductions.get(sentence) else return []
  var spans = found.lists.map(at => @sentences[at])
  if found.line is some(at) { spans.push(@sentences[at]) }
  spans.map(span => if @uncut(span).end == span.end { @uncut(span) } else { span })
}

// Returns the sentence that directly follows this one's colon, unless that starts a list. One
// that's indented by itself isn't a list.
pub fn Prose.sentence_after_colon(self, sentence: Int) -> Span? {
  next = try @introductions.get(sentence + 1)
  is_alone = next.is_indented
    and @is_item_of(sentence, sentence + 1)
    and not @is_item_of(sentence, sentence + 2)
  if next.line == u32(sentence) or is_alone { @sentences[sentence + 1] } else { none }
}

// Returns the sentences of the list that this one introduces, except those that have a nearer
// lead-in.
pub fn Prose.items_of(self, sentence: Int) -> List<Span> {
  var items = List<Span>(), at = sentence + 1
  while @is_item_of(sentence, at) {
    if @lead_ins(at).last()?.end == @sentences[sentence].end { items.push(@sentences[at]) }
    at += 1
  }

  items
}

fn Prose.is_item_of(self, lead_in: Int, sentence: Int) -> Bool {
  @introductions.get(sentence) is some(found) and found.lists.has(u32(lead_in))
}

// Returns, for each word, whether there's a comma between it and the one before.
pub fn Prose.follows_comma(self) -> List<Bool> {
  scanned = scanning.follows_comma(@source.text(), @words.size + @labels.size)
  if @labels.is_empty() { return scanned }

  List.filled_by(@words.size, word => {
    word > 0 and scanned[@scanned_position(word - 1) + 1..@scanned_position(word) + 1].has(true)
  })
}

// Unlike an alignment, this notices case, punctuation and symbols. It only ignores spacing.
pub fn Prose.reads_the_same(self, other: Prose) -> Bool {
  if @words != other.words { return false }
  (text, other_text) = (@source.text(), other.source.text())
  text == other_text or on_one_line(text) == on_one_line(other_text)
}

// Each sentence but the last ends at one of `ends`.
fn find_sentences(ends: [Size], word_count: Size) -> List<Span> {
  claim are_consecutive(result) and word_count <= end_of(result, result.size)

  var sentences = List<Span>(), start: Size = 0
  sentences.reserve_exact(ends.size + 1)
  for at in 0..ends.size + 1 {
    invariant are_consecutive(sentences) and start == end_of(sentences, sentences.size)
    invariant at <= ends.size or word_count <= start

    end = ends.get(at) else word_count
    while start < end {
      invariant are_consecutive(sentences) and start == end_of(sentences, sentences.size)

      sentences.push(Span.new(start, min(start + max_sentence_words, end)))
      start = min(start + max_sentence_words, end)
    }
  }

  sentences
}

pub fn starts_in_lower_case(text: Str) -> Bool {
  text.chars.first() is some(char) and breaks.is_lower(char)
}
