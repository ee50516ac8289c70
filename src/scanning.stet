// Finds where the words of a text start and end, 64 bytes at a time.
import masks
import unicode

const block_bytes = 64

// What was found in the latest text. One is reused for many texts, to keep its memory.
pub type Scan {
  // Each word's first byte, and then the byte after its last. What follows them is spare room.
  edges: List<Size> = [],
  pub readonly word_count: Size = 0,

  // The words, apart from the first, that come after a line break or one of . ? ! ; :
  pub readonly after_marks: List<Size> = [],
}

pub fn Scan.of(text: Str) -> Scan {
  var scan = Scan {}
  scan.read(text)
  scan
}

pub fn Scan.new() -> Scan { Scan {} }
pub fn Scan.start(self, word: Int) -> Size { @edges[2 * word] }
pub fn Scan.end(self, word: Int) -> Size { @edges[2 * word + 1] }
pub fn Scan.all_edges(self) -> [Size] { @edges[..2 * @word_count] }

pub simd fn Scan.read(edit self, text: Str) {
  @after_marks.clear()
  var count: Size = 0, was_in_word: u64 = 0, last_marked: Size = 0

  // The last block is never full, so the last word always ends in it.
  for at in 0..=text.size by block_bytes {
    block = read_block(text, at, edit was_in_word)
    var edges = block.edges, marks = block.marks
    while marks != 0 {
      next_word = block.word_after(marks, count)
      if next_word != last_marked { @after_marks.push(next_word) }
      last_marked = next_word
      marks = masks.clear_first_set_bit(marks)
    }

    // Writing a fixed number of edges, whether or not there are so many, saves a missed branch.
    if @edges.size < count + block_bytes { @edges.grow_to(2 * count + 4 * block_bytes, 0) }
    edit room = @edges[count..count + block_bytes]
    count += edges.count_ones()
    for group in [(0, 24), (24, 32), (32, block_bytes)] {
      for k in group.0..group.1 {
        room[k] = at + edges.trailing_zeros()
        edges &= edges -% 1
      }

      if edges == 0 { break }
    }
  }

  @word_count = count / 2
  if @after_marks.last() == @word_count { _ = @after_marks.pop() }
}

// Forgets some words, which are in order, so that they count as part of the gaps between the rest.
pub fn Scan.remove(edit self, words: [Size]) {
  var kept: Size = 0
  for word in 0..@word_count {
    if words.get(word - kept) == word { continue }
    (@edges[2 * kept], @edges[2 * kept + 1]) = (@start(word), @end(word))
    kept += 1
  }

  @word_count = kept
  for edit word in @after_marks { word -= words.partition_point(other => other < word) }
  @after_marks.dedup()
  @after_marks.retain(word => 0 < word < kept)
}

// Returns where the word `first` starts, and where the word `last` ends.
pub simd fn between_words(text: Str, first: Size, last: Size) -> (Int, Int) {
  require first <= last

  var count: Size = 0, was_in_word: u64 = 0, start = 0
  for at in 0..=text.size by block_bytes {
    edges = read_block(text, at, edit was_in_word).edges
    next = count + edges.count_ones()
    if count <= 2 * first < next { start = at + nth_set_bit(edges, 2 * first - count) }
    if 2 * last + 1 < next {
      return (start, at + nth_set_bit(edges, 2 * last + 1 - count))
    }

    count = next
  }

  panic("the text has those words")
}

inline fn nth_set_bit(mask: u64, n: Int) -> Int {
  var rest = mask
  for _ in 0..n { rest = masks.clear_first_set_bit(rest) }
  masks.first_set_bit(rest)
}

// Returns, for each of a text's words, whether there's a comma between it and the one before.
pub simd fn follows_comma(text: Str, word_count: Size) -> List<Bool> {
  var follows = List.filled(word_count, false), count: Size = 0, was_in_word: u64 = 0
  for at in 0..=text.size by block_bytes {
    block = read_block(text, at, edit was_in_word)
    var commas = block.commas
    while commas != 0 {
      next_word = block.word_after(commas, count)
      if 0 < next_word < word_count { follows[next_word] = true }
      commas = masks.clear_first_set_bit(commas)
    }

    count += block.edges.count_ones()
  }

  follows
}

// A bit for each byte of a block. An edge is a word's first byte, or the byte after its last.
data Block { edges: u64, marks: u64, commas: u64 }

// Returns the word that follows the first byte of `mask`, which isn't in a word.
inline fn Block.word_after(self, mask: u64, earlier_edges: Size) -> Size {
  (earlier_edges + (@edges & (mask ^ (mask - 1))).count_ones()) / 2
}

// `was_in_word` is 1 if the byte before the block is part of a word.
inline fn read_block(text: Str, at: Size, edit was_in_word: u64) -> Block {
  kinds = if at + block_bytes < text.size {
    classify(text.bytes[at..at + block_bytes + 1])
  } else {
    var padded = [u8(0); block_bytes + 1]
    padded[..text.size - at].copy_from(text.bytes[at..])
    classify(padded)
  }

  var in_word = kinds.plain, doubtful = kinds.doubtful
  while doubtful != 0 {
    bit = masks.first_set_bit(doubtful)
    in_word |= u64(is_in_word(text, at + bit)) << bit
    doubtful = masks.clear_first_set_bit(doubtful)
  }

  edges = in_word ^ ((in_word <<% 1) | was_in_word)
  was_in_word = in_word >> 63
  Block { edges, marks: kinds.marks & ~in_word, commas: kinds.commas }
}

// `plain` has the ASCII letters and digits, and `doubtful` the other bytes that could be in a word.
data Kinds { plain: u64, doubtful: u64, marks: u64, commas: u64 }

// The block comes with the byte that follows it.
inline fn classify(block: [u8]) -> Kinds {
  require block.size == block_bytes + 1

  letters = masks.bitmask_x64(k => (block[k] | 0x20) -% 'a' < 26)
  digits = masks.bitmask_x64(k => block[k] -% '0' < 10)
  dots = masks.bitmask_x64(k => block[k] == '.')
  before_digits = (digits >> 1) | (u64(block[block_bytes].is_digit()) << 63)
  unusual = masks.bitmask_x64(k => (block[k] == '\'') | (block[k] >= 0x80))
  stops = masks.bitmask_x64(k => (block[k] == '\n') | (block[k] == '?') | (block[k] == '!'))
  colons = masks.bitmask_x64(k => (block[k] == ':') | (block[k] == ';'))
  Kinds {
    plain: letters | digits,
    doubtful: unusual | (dots & before_digits),
    marks: dots | stops | colons,
    commas: masks.bitmask_x64(k => block[k] == ','),
  }
}

// Decides about a doubtful byte. "4.2.1" and "shan't" are single words, and so is one that has a
// soft hyphen.
fn is_in_word(text: Str, at: Int) -> Bool {
  (start, char) = char_around(text, at)
  if char is not '.' | '\'' | '’' | '\u{ad}' { return is_word_char(char) }

  end = start + char.utf8_size()
  start > 0
    and end < text.size
    and is_word_char(char_around(text, start - 1).1)
    and is_word_char(char_around(text, end).1)
}

// Returns the character that a byte is part of, and where that starts.
pub fn char_around(text: Str, at: Int) -> (Int, Char) {
  if text[at] < 0x80 { return (at, Char(text[at])) }

  var start = at
  while text[start] & 0xc0 == 0x80 { start -= 1 }
  (char, _) = text.bytes.decode_char(start) else panic("a Str is valid UTF-8")
  (start, char)
}

pub fn is_word_char(char: Char) -> Bool {
  if Int(char) < 0x80 { return char is 'a'..='z' | 'A'..='Z' | '0'..='9' }
  unicode.is_letter(char)
    or unicode.category(char) is :decimal_number | :letter_number | :other_number | :nonspacing_mark
      | :spacing_mark
}

pub fn cut(text: Str, start: Int, end: Int) -> Str {
  text.slice(start, end) else panic("words start and end between characters")
}
