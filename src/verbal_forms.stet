// Recognizes keywords, which are the words that set a requirement's strength.
import ./vocabulary { Vocabulary }

// The verbal forms of the ISO/IEC Directives and RFC 2119, and the words that negate them.
pub const spellings: List<Text> = [
  "shall", "must", "should", "may", "can", "will", "need", "required", "recommended", "optional",
  "mandatory", "permitted", "allowed", "prohibited", "forbidden", "not", "no", "never", "cannot",
  "shan't", "mustn't", "shouldn't", "can't", "won't", "needn't", "isn't", "aren't", "wasn't",
  "weren't", "don't", "doesn't", "didn't", "hasn't", "haven't", "hadn't", "couldn't", "wouldn't",
  "mightn't", "oughtn't", "neither", "nor", "none", "nothing", "nobody", "require", "requires",
  "recommend", "recommends", "optionally", "might", "normative", "informative",
]

// Returns, for each word, 1 more than its position in `spellings`, or 0 if it has none.
pub fn find_codes(vocabulary: Vocabulary) -> List<u8> {
  var codes = List.filled(vocabulary.size(), u8(0))
  for at, spelling in spellings {
    if vocabulary.find(spelling) is some(word) { codes[word] = u8(at + 1) }
  }

  // A footnote's number is part of the word that it follows, as in "shall¹" and "required.3".
  vocabulary.each_numbered((word, stem) => {
    if spellings.find_where(spelling => spelling.bytes == stem) is some(at) {
      codes[word] = u8(at + 1)
    }
  })

  codes
}
