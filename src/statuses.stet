// Recognizes a compound's statuses, which are the parts that set the strength of the rest, such as
// a row's "Required". One that's nothing but keywords is bare.
import ./align { Word, hidden_word }
import ./compounds { Compound, Part }
import ./draft { Draft }
import ./keywords { Keyword, Keywords }
import ./prose { Prose, Span }

// This allows for "Its use is required".
const max_words_before_keyword = 3

pub fn all(wording: Prose, compound: Compound, keywords: Keywords) -> List<Span> {
  compound.parts.filter(piece => is_status(wording, piece, keywords)).map(piece => piece.span)
}

// Returns each status of a compound that was cut, with its clause's position.
pub fn in_draft(searched: Draft, keywords: Keywords) -> List<(Int, Span)> {
  var found = List<(Int, Span)>()
  for position, clause in searched.clauses {
    for compound in clause.prose.cut_compounds {
      for span in all(clause.prose, compound, keywords) { found.push((position, span)) }
    }
  }

  found
}

// Returns the new draft's statuses that an old one has the words of, apart from keywords. The
// others may just as well have been any old sentence.
pub fn surviving(old_draft: Draft, new_draft: Draft, keywords: Keywords) -> List<(Int, Span)> {
  wanted = Set.of(in_draft(old_draft, keywords).map(((from, span)) => {
    keywords.remove_from(old_draft.clauses[from].prose.words_in(span))
  }))

  in_draft(new_draft, keywords).filter(((to, span)) => {
    wanted.has(keywords.remove_from(new_draft.clauses[to].prose.words_in(span)))
  })
}

// A status is bare, or is a cell such as "Required on every relay".
pub fn is_status(wording: Prose, piece: Part, keywords: Keywords) -> Bool {
  words = wording.words_in(piece.span)
  if keywords.make_up(words) { return true }

  piece.fills_cell
    and keywords.are_in(words.first_items(max_words_before_keyword + 1))
    and words.any(word => keywords.get(word) is some(keyword) and names_a_status(keyword))
    and words.all(word => {
      keyword = keywords.get(word) else return true
      names_a_status(keyword) or keyword.spelling() == "not"
    })
}

fn names_a_status(keyword: Keyword) -> Bool {
  keyword.spelling() is "required" | "recommended" | "optional" | "mandatory" | "permitted"
    | "allowed" | "prohibited" | "forbidden"
}

// A compound's name is its first part that isn't a status, if it has any such.
pub fn name_of(wording: Prose, compound: Compound, keywords: Keywords) -> Part {
  compound.parts[compound.parts.find_where(piece => not is_status(wording, piece, keywords)) else 0]
}

// Returns a compound's words, apart from the keywords in its statuses, with a mark after each part.
pub fn without_strength(wording: Prose, compound: Compound, keywords: Keywords) -> List<Word> {
  var words = List<Word>()
  words.reserve_exact(compound.span.length() + compound.parts.size)
  for piece in compound.parts {
    sets_strength = is_status(wording, piece, keywords)
    for word in wording.words_in(piece.span) {
      if not sets_strength or not keywords.has(word) { words.push(word) }
    }

    words.push(hidden_word)
  }

  words
}
