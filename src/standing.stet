// Whether a clause is binding, going by its title and those above it.
import ./draft { Draft }
import ./verbal_forms { spellings }

pub type Standing = binding | optional | informative

// These have an item for each clause of the old draft, and of the new one.
pub data Standings { before: List<Standing>, after: List<Standing> }

// `codes` is what `verbal_forms.find_codes` returns.
pub fn Standings.new(old_draft: Draft, new_draft: Draft, codes: [u8]) -> Standings {
  Standings { before: find(old_draft, codes), after: find(new_draft, codes) }
}

fn find(titled: Draft, codes: [u8]) -> List<Standing> {
  var found = List<Standing>()
  for position, clause in titled.clauses {
    var standing = titled.parent(position).map(parent => found[parent]) else Standing.binding
    if clause.prose.title() is some(title) {
      for word in clause.prose.words_in(title) {
        if codes[word] != 0 {
          standing = with_keyword(standing, spellings[codes[word] - 1])
        }
      }
    }

    found.push(standing)
  }

  found
}

table with_keyword(standing: Standing, keyword: Str) -> Standing {
  _        | "informative" => :informative
  :binding | "optional"    => :optional
  _        | _             => standing
}
