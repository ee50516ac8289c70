// Pairs each old compound that was cut with the new one that it became, and links their bare
// values.
//
// Many rows say just "Required", so only the rest of its row can say where such a value went.
import ./align { Alignment, Word }
import ./comparison { Comparison }
import ./compounds { Compound }
import ./matching { Link, Matcher, links_in }
import ./prose { Span }
import ./repeats
import ./tracking
import ./values

// A part that's in more of a clause's compounds than this is no help in finding one of them.
const max_lookalikes = 64

// `before` and `after` are positions among the two clauses' compounds.
pub data Pair { from: Int, before: Int, to: Int, after: Int }

// The pairs of each compound, by its clause and its position there. It only has several in a tie.
pub type Partners {
  by_old: Map<(Int, Int), List<Pair>> = Map(),
  by_new: Map<(Int, Int), List<Pair>> = Map(),
}

// How many parts two compounds share apart from keywords, the words in those, and how many parts
// they share exactly. Parts come first, so a row isn't drawn away by one long sentence that left
// it.
type Likeness = (Int, Int, Int)

// The most alike are paired first. Those that are equally alike only block each other if they're in
// the same two clauses, so a tie isn't settled by the order of the clauses.
pub fn Partners.new(compared: Comparison, links: [List<Link>]) -> Partners {
  var ranked = candidates(compared, links), found = Partners {}
  ranked.sort_with((a, b) => a.0 > b.0)
  for equals in ranked.chunks_by(candidate => candidate.0) {
    free = equals.map(candidate => candidate.1).filter(pair => {
      not found.by_old.has((pair.from, pair.before)) and not found.by_new.has((pair.to, pair.after))
    })

    for pair in free {
      if found.of_old(pair.from, pair.before).any(other => other.to == pair.to)
          or found.of_new(pair.to, pair.after).any(other => other.from == pair.from) {
        continue
      }

      found.by_old.get_or_insert((pair.from, pair.before), []).push(pair)
      found.by_new.get_or_insert((pair.to, pair.after), []).push(pair)
    }
  }

  found
}

pub fn Partners.of_old(self, from: Int, before: Int) -> List<Pair> {
  @by_old.get((from, before)) else []
}

pub fn Partners.of_new(self, to: Int, after: Int) -> List<Pair> { @by_new.get((to, after)) else [] }

// The links of repeated cells lead to any copy, so the compounds with its rarest part are tried
// too.
fn candidates(compared: Comparison, links: [List<Link>]) -> List<(Likeness, Pair)> {
  holders = find_holders(compared)
  var found = List<(Likeness, Pair)>()
  for from, clause in compared.old_draft.clauses {
    for before, compound in clause.prose.compounds {
      own = links_in(links[from], compound.span)
      for to in tracking.destinations(own) {
        target = compared.new_prose(to)
        var tried = own
          .filter(link => link.to == to)
          .filter_map(link => target.compound_at(link.new_stretch().start))
        lookalikes = compound.parts.filter_map(
          piece => holders.get((to, copy clause.prose.words_in(piece.span)))
        )
        if lookalikes.min_by(others => others.size) is some(rarest)
            and rarest.size <= max_lookalikes {
          tried.extend(rarest)
        }

        for after in Set.of(tried).keys().sorted() {
          pair = Pair { from, before, to, after }
          if likeness(compared, own, pair) is some(score) { found.push((score, pair)) }
        }
      }
    }
  }

  found
}

// Returns the compounds that have each part, by their new clause and the part's words.
fn find_holders(compared: Comparison) -> Map<(Int, List<Word>), List<Int>> {
  var holders = Map<(Int, List<Word>), List<Int>>()
  for to, clause in compared.new_draft.clauses {
    for after, compound in clause.prose.compounds {
      for piece in compound.parts {
        if values.is_bare(clause.prose, piece.span, compared.restatements.keyword_codes) {
          continue
        }

        holders.get_or_insert((to, copy clause.prose.words_in(piece.span)), []).push(after)
      }
    }
  }

  holders
}

// Returns none unless they share a name, or a third of the shorter one's words.
fn likeness(compared: Comparison, links: [Link], pair: Pair) -> Likeness? {
  (source, target) = (compared.old_prose(pair.from), compared.new_prose(pair.to))
  (was, now) = (source.compounds[pair.before], target.compounds[pair.after])
  codes = compared.restatements.keyword_codes
  var parts = 0, shared = 0, exact = 0
  for piece in was.parts {
    words = source.words_in(piece.span)
    is_kept = now.has_part(target, words)
    exact += Int(is_kept)
    if values.is_bare(source, piece.span, codes) { continue }

    count = if is_kept
        or now.parts.any(
          other => compared.restatements.restates(words, target.words_in(other.span))
        ) {
      words.size
    } else if repeats.is_short(piece.span) {
      0
    } else {
      links_in(links, piece.span)
        .filter(link => link.to == pair.to and now.span.has(link.new_stretch().start))
        .sum(link => link.found.pair_count())
    }

    parts += Int(count > 0)
    shared += count
  }

  is_namesake = source.words_in(values.name_of(source, was, codes).span)
    == target.words_in(values.name_of(target, now, codes).span)
  if is_namesake or 3 * shared >= min(was.span.length(), now.span.length()) {
    (parts, shared, exact)
  } else {
    none
  }
}

// Returns the links of an old clause's bare values. `matcher` has those of all other passages.
pub fn Partners.value_links(self, compared: Comparison, matcher: Matcher, from: Int) -> List<Link> {
  (source, codes) = (compared.old_prose(from), compared.restatements.keyword_codes)
  var found = List<Link>()
  for before, compound in source.compounds {
    (bare, pairs) = (values.bare_values(source, compound, codes), @of_old(from, before))
    for pair in pairs {
      target = compared.new_prose(pair.to)
      places = values.bare_values(target, target.compounds[pair.after], codes)
      found.append(link_in_order(compared, from, bare, pair.to, places))
    }

    if not pairs.is_empty() or bare.is_empty() { continue }

    // It may have been rewritten as ordinary text.
    own = telling_links(matcher.links[from], compound)
    for to in tracking.destinations(own) {
      places = keywords_near(compared, matcher, to, own)
      found.append(link_in_order(compared, from, bare, to, places))
    }
  }

  found
}

// Picks the links of a compound's sentences, leaving out its short cells.
pub fn telling_links(links: [Link], compound: Compound) -> List<Link> {
  compound.parts
    .filter(piece => not piece.is_short_cell())
    .flat_map(piece => copy links_in(links, piece.span))
}

// Returns the runs of unpaired keywords in and beside the sentences that these links lead to,
// apart from any in a compound.
fn keywords_near(compared: Comparison, matcher: Matcher, to: Int, links: [Link]) -> List<Span> {
  target = compared.new_prose(to)
  var near = Set<Span>(), runs = List<Span>()
  for link in links {
    if link.to != to { continue }
    at = target.sentence_at(link.new_stretch().start)
    near.extend(target.sentences[max(at - 1, 0)..min(at + 2, target.sentences.size)])
  }

  for sentence in near.keys().sorted_by(span => span.start) {
    if target.compound_at(sentence.start) is not none { continue }
    for at in sentence.start..sentence.end {
      if compared.restatements.keyword_codes[target.words[at]] == 0 or matcher.taken.has(to, at) {
        continue
      }

      if at > sentence.start and edit runs.last() is some(run) and run.end == at {
        run.end += 1
      } else {
        runs.push(Span.new(at, at + 1))
      }
    }
  }

  runs
}

// Keeping to their order means that values which trade columns aren't all linked.
fn link_in_order(
  compared: Comparison,
  from: Int,
  bare: [Span],
  to: Int,
  places: [Span],
) -> List<Link> {
  var found = List<Link>(), next: Size = 0
  for passage in bare {
    words = compared.old_prose(from).words_in(passage)
    next += places[next..].find_where(place => compared.new_prose(to).words_in(place) == words)
      else continue
    var aligned = Alignment.exact(places[next].start, words.size)
    aligned.shift(passage.start, 0)
    found.push(Link { passage, to: u32(to), sharers: 1, found: aligned })
    next += 1
  }

  found
}
