// Recognizes keywords, which are the words that set a requirement's strength.
import ./align { Word }
import ./vocabulary { Vocabulary }

// The verbal forms of the ISO/IEC Directives and RFC 2119, and the words that negate them.
pub const spellings: List<Text> = [
  "shall", "must", "should", "may", "can", "will", "need", "required", "recommended", "optional",
  "mandatory", "permitted", "allowed", "prohibited", "forbidden", "not", "no", "never", "cannot",
  "shan't", "mustn't", "shouldn't", "can't", "won't", "needn't", "isn't", "aren't", "wasn't",
  "weren't", "don't", "doesn't", "didn't", "hasn't", "haven't", "hadn't", "couldn't", "wouldn't",
  "mightn't", "oughtn't", "neither", "nor", "none", "nothing", "nobody", "require", "requires",
  "recommend", "recommends", "optionally", "might", "normative", "informative",
]

// One of the `spellings`. It's the same keyword with a footnote's number as without.
pub type Keyword { position: u8 }

pub fn Keyword.spelling(self) -> Str { spellings[@position] }

// Says which words of a vocabulary are keywords. `codes` has an item for each word, which is 0 for
// an ordinary one, or else 1 more than its position in `spellings`.
pub type Keywords { codes: List<u8> }

pub fn Keywords.new(vocabulary: Vocabulary) -> Keywords {
  var codes = List.filled(vocabulary.size(), u8(0))
  for at, spelling in spellings {
    if vocabulary.find(spelling) is some(word) { codes[word] = u8(at + 1) }
  }

  // A footnote's number is part of the word that it follows, as in "shall¹" and "required.3".
  vocabulary.each_numbered((word, stem) => {
    if spellings.find_where(spelling => spelling.bytes == stem) is some(at) {
      codes[word] = u8(at + 1)
    }
  })

  Keywords { codes }
}

pub fn Keywords.has(self, word: Word) -> Bool { @codes[word] != 0 }

pub fn Keywords.get(self, word: Word) -> Keyword? {
  if @has(word) { Keyword { position: @codes[word] - 1 } } else { none }
}

// For claims: whether there's a word at this position, and it's a keyword.
pub spec fn Keywords.is_at(self, words: [Word], at: Int) -> Bool {
  0 <= at < words.size and words[at] < @codes.size and @codes[words[at]] != 0
}

pub fn Keywords.are_in(self, words: [Word]) -> Bool { words.any(word => @has(word)) }

// Whether these words are nothing but keywords, as "Not recommended" is.
pub fn Keywords.make_up(self, words: [Word]) -> Bool { words.all(word => @has(word)) }

// Returns the keywords among these words, in order.
pub fn Keywords.among(self, words: [Word]) -> List<Keyword> { words.filter_map(word => @get(word)) }

// Returns these words without the keywords.
pub fn Keywords.remove_from(self, words: [Word]) -> List<Word> {
  words.filter(word => not @has(word))
}
