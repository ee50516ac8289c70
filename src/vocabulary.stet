// Numbers the words of the texts that are to be compared, in the order that they first appear.
import unicode
import ./align { Word, hidden_word }
import ./markers
import ./scanning { Scan, cut }

// Stands for any word that neither draft has. The numbers above it are the alignment's padding.
const unknown_word: Word = hidden_word - 2

// The bytes of a short word's standard form, followed by zeros.
data Key { low: u64, high: u64 }

const key_bytes = 16
const no_key = Key { low: 0, high: 0 }

// For each size of word, the bits of a key that it fills.
const key_masks: List<Key> = List.filled_by(key_bytes + 1, size => {
  Key { low: low_bytes(min(size, 8)), high: low_bytes(max(size - 8, 0)) }
})

fn low_bytes(count: Int) -> u64 {
  if count == 0 { 0 } else { u64.max_value() >> (64 - 8 * count) }
}

// `last_text` keeps a text from being counted twice in `texts`.
data Entry { key: Key, texts: u32 = 0, last_text: u32 = 0 }

pub type Vocabulary {
  entries: List<Entry> = [],  // One for each word.

  // A hash table of the words that have keys. Each slot has a word plus 1, or 0 if it's free.
  slots: List<u32> = List.filled(256, 0),
  long_words: Map<Text, Word> = Map(),

  // The spellings that were slow to look up, so that each is only standardized once.
  unusual: Map<Text, Word> = Map(),
  texts_read: u32 = 0,
}

pub fn Vocabulary.new() -> Vocabulary { Vocabulary {} }
pub fn Vocabulary.size(self) -> Size { @entries.size }

// How many of the texts that were read have this word.
pub fn Vocabulary.texts_with(self, word: Word) -> Int { @entries[word].texts }

// Returns the words of a text that `scan` has just read, and adds any that are new.
pub simd fn Vocabulary.read(edit self, text: Str, scan: Scan) -> List<Word> {
  claim result.size == scan.word_count

  @texts_read += 1
  (edges, this_text) = (scan.all_edges(), @texts_read)
  var words = List.filled(edges.size / 2, Word(0))
  for at in 0..words.size {
    (start, end) = (edges[2 * at], edges[2 * at + 1])
    words[at] = if ascii_key(text, start, end) is some(key) {
      @find_key(key) else @add_key(key)
    } else {
      @add_unusual(cut(text, start, end))
    }
  }

  // In the loop above, these stores would hold up the next word's lookup.
  for word in words {
    edit entry = @entries[word]
    entry.texts += u32(entry.last_text != this_text)
    entry.last_text = this_text
  }

  words
}

// Returns the words of a quote. Those that are unknown match nothing.
pub fn Vocabulary.look_up(self, quote: Str) -> List<Word> {
  // A quote may begin with its item's label, and one that's just a label can't be found.
  text = "\n{quote}"
  var scan = Scan.of(text)
  labels = markers.remove_labels(text, edit scan)
  if scan.word_count == 0 and not labels.is_empty() { return [unknown_word] }

  List.filled_by(scan.word_count, at => {
    (start, end) = (scan.start(at), scan.end(at))
    found = if ascii_key(text, start, end) is some(key) {
      @find_key(key)
    } else {
      @find(cut(text, start, end))
    }

    found else unknown_word
  })
}

pub fn Vocabulary.find(self, spelling: Str) -> Word? {
  standard = standard_form(spelling)
  if standard.size <= key_bytes { @find_key(key_of(standard)) } else { @long_words.get(standard) }
}

// Passes `visit` each short word that ends in a number, with the letters before that.
pub inline fn Vocabulary.each_numbered(self, visit: fn(Word, [u8])) {
  for at, entry in @entries {
    var bytes = [u8(0); key_bytes]
    bytes[..8].copy_from(entry.key.low.le_bytes())
    bytes[8..].copy_from(entry.key.high.le_bytes())
    spelling = bytes[..bytes.find_or_end(0)]
    last = spelling.find_last_where(byte => byte is not '0'..='9' | '.' | '\'') else continue
    if last + 1 < spelling.size { visit(Word(at), spelling[..last + 1]) }
  }
}

// Adds the words and counts of `other`, and returns the number here for each of its words.
pub fn Vocabulary.absorb(edit self, other: Vocabulary) -> List<Word> {
  var numbers = List.filled(other.entries.size, Word(0)), long_words_seen = 0
  long_words = other.long_words.keys()
  for at, entry in other.entries {
    if entry.key == no_key {
      numbers[at] = @add_long(long_words[long_words_seen])
      long_words_seen += 1
    } else {
      numbers[at] = @find_key(entry.key) else @add_key(entry.key)
    }

    @entries[numbers[at]].texts += entry.texts
  }

  numbers
}

// Ignores differences of case and typesetting, such as ligatures and curly apostrophes.
fn standard_form(spelling: Str) -> Text {
  if spelling.is_ascii() { return spelling.lower_ascii() }
  unicode.fold_full(unicode.nfkc(spelling)).replace("’", "'").replace("\u{ad}", "")
}

fn key_of(bytes: [u8]) -> Key {
  Key { low: bytes.load_le64_padded(), high: bytes[min(bytes.size, 8)..].load_le64_padded() }
}

// Returns none unless the word is short and all ASCII.
inline fn ascii_key(text: [u8], start: Size, end: Size) -> Key? {
  mask = try key_masks.get(end - start)
  raw = if start + key_bytes <= text.size {
    Key { low: text.load_le64(start), high: text.load_le64(start + 8) }
  } else {
    key_of(text[start..])
  }

  // This bit makes a letter lower case, and the digits, ' and . have it already.
  lower_case: u64 = 0x2020_2020_2020_2020
  key = Key { low: (raw.low | lower_case) & mask.low, high: (raw.high | lower_case) & mask.high }
  if (key.low | key.high) & 0x8080_8080_8080_8080 == 0 { key } else { none }
}

inline fn Vocabulary.first_slot(self, key: Key) -> Int {
  hash = (key.low *% 0x9e37_79b9_7f4a_7c15) +% (key.high *% 0xc2b2_ae3d_27d4_eb4f)
  Int(hash.mul_high(u64(@slots.size)))
}

inline fn Vocabulary.find_key(self, key: Key) -> Word? {
  var place = @first_slot(key)
  while @slots[place] != 0 {
    word = @slots[place] - 1
    found = @entries[word].key
    if (found.low ^ key.low) | (found.high ^ key.high) == 0 { return word }
    place = (place + 1) & (@slots.size - 1)
  }

  none
}

fn Vocabulary.add_key(edit self, key: Key) -> Word {
  word = Word(@entries.size)
  if 3 * @entries.size > @slots.size {
    @slots = List.filled(4 * @slots.size, 0)
    for at in 0..word {
      if @entries[at].key != no_key { @fill_slot(at) }
    }
  }

  @entries.push(Entry { key })
  @fill_slot(word)
  word
}

fn Vocabulary.fill_slot(edit self, word: Word) {
  var place = @first_slot(@entries[word].key)
  while @slots[place] != 0 { place = (place + 1) & (@slots.size - 1) }
  @slots[place] = word + 1
}

fn Vocabulary.add_unusual(edit self, spelling: Str) -> Word {
  if @unusual.get(spelling) is some(word) { return word }

  standard = standard_form(spelling)
  word = if standard.size > key_bytes {
    @add_long(standard)
  } else {
    @find_key(key_of(standard)) else @add_key(key_of(standard))
  }

  @unusual[spelling] = word
  word
}

fn Vocabulary.add_long(edit self, standard: Str) -> Word {
  next = Word(@entries.size)
  word = @long_words.get_or_insert(standard, next)
  if word == next { @entries.push(Entry { key: no_key }) }
  word
}
