// Whether a clause is binding, going by its title and those above it.
import ./draft { Draft }
import ./keywords { Keywords }

pub type Standing = binding | optional | informative

// These have an item for each clause of the old draft, and of the new one.
pub data Standings { before: List<Standing>, after: List<Standing> }

pub fn Standings.new(old_draft: Draft, new_draft: Draft, keywords: Keywords) -> Standings {
  Standings { before: find(old_draft, keywords), after: find(new_draft, keywords) }
}

fn find(titled: Draft, keywords: Keywords) -> List<Standing> {
  var found = List<Standing>()
  for position, clause in titled.clauses {
    var standing = titled.parent(position).map(parent => found[parent]) else Standing.binding
    if clause.prose.title() is some(title) {
      for keyword in keywords.among(clause.prose.words_in(title)) {
        standing = with_keyword(standing, keyword.spelling())
      }
    }

    found.push(standing)
  }

  found
}

table with_keyword(standing: Standing, keyword: Str) -> Standing {
  _        | "informative" => :informative
  :binding | "optional"    => :optional
  _        | _             => standing
}
