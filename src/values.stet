// Recognizes a compound's values, which are the parts that set the strength of the rest.
//
// `codes` is what `verbal_forms.find_codes` returns.
import ./align { Word, hidden_word }
import ./compounds { Compound, Part }
import ./draft { Draft }
import ./prose { Prose, Span }
import ./verbal_forms { spellings }

// This allows for "Its use is required".
const max_words_before_keyword = 3

// Whether these are nothing but keywords, as in "Not recommended".
pub fn is_bare(wording: Prose, span: Span, codes: [u8]) -> Bool {
  wording.words_in(span).all(word => codes[word] != 0)
}

pub fn all(wording: Prose, compound: Compound, codes: [u8]) -> List<Span> {
  compound.parts.filter(piece => is_value(wording, piece, codes)).map(piece => piece.span)
}

// Returns each value with its clause's position.
pub fn in_draft(searched: Draft, codes: [u8]) -> List<(Int, Span)> {
  var found = List<(Int, Span)>()
  for position, clause in searched.clauses {
    for compound in clause.prose.compounds {
      for span in all(clause.prose, compound, codes) { found.push((position, span)) }
    }
  }

  found
}

// A value is bare, or is a cell such as "Required on every relay".
pub fn is_value(wording: Prose, piece: Part, codes: [u8]) -> Bool {
  if is_bare(wording, piece.span, codes) { return true }

  words = wording.words_in(piece.span)
  piece.fills_cell
    and words.first_items(max_words_before_keyword + 1).any(word => codes[word] != 0)
    and words.any(word => is_status(codes[word]))
    and words.all(word => {
      codes[word] == 0 or is_status(codes[word]) or spellings[codes[word] - 1] == "not"
    })
}

fn is_status(code: u8) -> Bool {
  code != 0
    and spellings[code - 1] is "required" | "recommended" | "optional" | "mandatory" | "permitted"
      | "allowed" | "prohibited" | "forbidden"
}

// A compound's name is its first part that isn't a value, if it has any such.
pub fn name_of(wording: Prose, compound: Compound, codes: [u8]) -> Part {
  compound.parts[compound.parts.find_where(piece => not is_value(wording, piece, codes)) else 0]
}

// Returns a compound's words, apart from the keywords in its values, with a mark after each part.
pub fn without_strength(wording: Prose, compound: Compound, codes: [u8]) -> List<Word> {
  var words = List<Word>()
  words.reserve_exact(compound.span.length() + compound.parts.size)
  for piece in compound.parts {
    sets_strength = is_value(wording, piece, codes)
    for word in wording.words_in(piece.span) {
      if not sets_strength or codes[word] == 0 { words.push(word) }
    }

    words.push(hidden_word)
  }

  words
}
