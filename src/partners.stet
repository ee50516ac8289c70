// Pairs each old compound that was cut with the new one that it became, and links their statuses.
//
// Many rows say just "Required", so only the rest of its row can say where such a status went.
import ./align { Alignment, Word }
import ./comparison { Comparison }
import ./compounds { Compound, Part }
import ./draft { Draft }
import ./matching { Link, Matcher, links_in }
import ./prose { Span }
import ./repeats
import ./restatements
import ./statuses
import ./tracking

// A part that's in more of a clause's compounds than this is no help in finding one of them.
const max_lookalikes = 64

// `before` and `after` are positions among the two clauses' compounds.
pub data Pair { from: Int, before: Int, to: Int, after: Int }

pub fn Pair.was(self, compared: Comparison) -> read Compound {
  from compared

  compared.old_prose(@from).cut_compounds[@before]
}

pub fn Pair.now(self, compared: Comparison) -> read Compound {
  from compared

  compared.new_prose(@to).cut_compounds[@after]
}

pub fn Pair.is_reached_by(self, compared: Comparison, link: Link) -> Bool {
  link.to == @to and @now(compared).span.has(link.new_stretch().start)
}

// The pairs of each compound, by its clause and its position there. It only has several in a tie.
pub type Partners {
  by_old: Map<(Int, Int), List<Pair>> = Map(),
  by_new: Map<(Int, Int), List<Pair>> = Map(),
}

// What two compounds share: parts that no other in the old clause has, parts that aren't statuses,
// words, and exact copies of parts. Parts come first, so that a row isn't drawn away by one long
// sentence that left it.
type Likeness = (Int, Int, Int, Int)

// The most alike are paired first. Those that are equally alike only block each other if they're in
// the same two clauses, so a tie isn't settled by the order of the clauses.
pub fn Partners.new(compared: Comparison, links: [List<Link>]) -> Partners {
  var ranked = candidates(compared, links), found = Partners {}
  ranked.sort_with((a, b) => a.0 > b.0)
  for equals in ranked.chunks_by(candidate => candidate.0) {
    free = equals.map(candidate => candidate.1).filter(pair => {
      not found.by_old.has((pair.from, pair.before)) and not found.by_new.has((pair.to, pair.after))
    })

    for pair in free {
      if found.of_old(pair.from, pair.before).any(other => other.to == pair.to)
          or found.of_new(pair.to, pair.after).any(other => other.from == pair.from) {
        continue
      }

      found.by_old.get_or_insert((pair.from, pair.before), []).push(pair)
      found.by_new.get_or_insert((pair.to, pair.after), []).push(pair)
    }
  }

  found
}

pub fn Partners.of_old(self, from: Int, before: Int) -> List<Pair> {
  @by_old.get((from, before)) else []
}

pub fn Partners.of_new(self, to: Int, after: Int) -> List<Pair> { @by_new.get((to, after)) else [] }

// The links of repeated cells lead to any copy, so the compounds with its rarest part are tried
// too.
fn candidates(compared: Comparison, links: [List<Link>]) -> List<(Likeness, Pair)> {
  (old_holders, holders) = (find_holders(compared.old_draft), find_holders(compared.new_draft))
  var found = List<(Likeness, Pair)>()
  for from, clause in compared.old_draft.clauses {
    for before, compound in clause.prose.cut_compounds {
      own = links_in(links[from], compound.span)
      naming = compound.parts.filter(
        piece => not statuses.is_status(clause.prose, piece, compared.keywords)
      )
      unique = naming.filter(
        piece => old_holders.get((from, copy clause.prose.words_in(piece.span)))?.size == 1
      )
      for to in tracking.destinations(own) {
        target = compared.new_prose(to)
        var tried = own
          .filter(link => link.to == to)
          .filter_map(link => target.cut_compound_at(link.new_stretch().start))
        lookalikes =
          naming.filter_map(piece => holders.get((to, copy clause.prose.words_in(piece.span))))
        if lookalikes.min_by(others => others.size) is some(rarest)
            and rarest.size <= max_lookalikes {
          tried.extend(rarest)
        }

        for after in Set.of(tried).keys().sorted() {
          pair = Pair { from, before, to, after }
          if likeness(compared, own, pair, unique) is some(score) { found.push((score, pair)) }
        }
      }
    }
  }

  found
}

// The compounds that have each part, by their clause and the part's words.
type Holders = Map<(Int, List<Word>), List<Int>>

fn find_holders(searched: Draft) -> Holders {
  var holders = Holders()
  for position, clause in searched.clauses {
    for at, compound in clause.prose.cut_compounds {
      for piece in compound.parts {
        holders.get_or_insert((position, copy clause.prose.words_in(piece.span)), []).push(at)
      }
    }
  }

  holders
}

// Returns none unless they share a name, or a third of the shorter one's words.
fn likeness(compared: Comparison, links: [Link], pair: Pair, unique: [Part]) -> Likeness? {
  (source, target) = (compared.old_prose(pair.from), compared.new_prose(pair.to))
  (was, now) = (pair.was(compared), pair.now(compared))
  keywords = compared.keywords
  var unique_parts = 0, parts = 0, shared = 0, exact = 0
  for piece in was.parts {
    words = source.words_in(piece.span)
    is_kept = now.has_part(target, words)
    exact += Int(is_kept)
    if keywords.make_up(source.words_in(piece.span)) { continue }

    count = if is_kept
        or now.parts.any(
          other => restatements.restates(compared.keywords, words, target.words_in(other.span))
        ) {
      words.size
    } else if repeats.is_short(piece.span) {
      0
    } else {
      links_in(links, piece.span)
        .filter(link => pair.is_reached_by(compared, link))
        .sum(link => link.found.pair_count())
    }

    unique_parts += Int(count > 0 and unique.has(piece))
    parts += Int(count > 0 and not statuses.is_status(source, piece, keywords))
    shared += count
  }

  is_namesake = source.words_in(statuses.name_of(source, was, keywords).span)
    == target.words_in(statuses.name_of(target, now, keywords).span)
  if is_namesake or 3 * shared >= min(was.span.length(), now.span.length()) {
    (unique_parts, parts, shared, exact)
  } else {
    none
  }
}

// Returns the links of an old clause's statuses. `matcher` has those of all other passages.
pub fn Partners.status_links(
  self,
  compared: Comparison,
  matcher: Matcher,
  from: Int,
) -> List<Link> {
  (source, keywords) = (compared.old_prose(from), compared.keywords)
  var found = List<Link>()
  for before, compound in source.cut_compounds {
    (passages, pairs) = (statuses.all(source, compound, keywords), @of_old(from, before))
    for pair in pairs {
      places = statuses.all(compared.new_prose(pair.to), pair.now(compared), keywords)
      kept = link_in_order(compared, from, passages, pair.to, places)
      found.extend(kept)
      for passage in passages {
        if places.size == passages.size
            and keywords.make_up(source.words_in(passage))
            and not kept.any(link => link.passage == passage)
            and link_with_neighbor(compared, matcher, pair, passage) is some(link) {
          found.push(link)
        }
      }
    }

    if not pairs.is_empty() or passages.is_empty() { continue }

    // It may have been rewritten as ordinary text.
    own = telling_links(matcher.links[from], compound)
    for to in tracking.destinations(own) {
      places = keywords_near(compared, matcher, to, own)
      bare = passages.filter(passage => keywords.make_up(source.words_in(passage)))
      found.append(link_in_order(compared, from, bare, to, places))
    }
  }

  found
}

// A status that was replaced has no words to pair. Like any replaced word, it goes with a passage
// around it, which here takes in the part beside it.
fn link_with_neighbor(compared: Comparison, matcher: Matcher, pair: Pair, status: Span) -> Link? {
  link = try links_in(matcher.links[pair.from], pair.was(compared).span).first_where(other => {
    (other.passage.end == status.start or other.passage.start == status.end)
      and pair.is_reached_by(compared, other)
  })

  passage = Span {
    start: min(link.passage.start, status.start),
    end: max(link.passage.end, status.end),
  }

  Link { ..link, passage }
}

// Picks the links of a compound's sentences, leaving out its short cells.
pub fn telling_links(links: [Link], compound: Compound) -> List<Link> {
  compound.parts
    .filter(piece => not piece.is_short_cell())
    .flat_map(piece => copy links_in(links, piece.span))
}

// Returns the runs of unpaired keywords in and beside the sentences that these links lead to,
// apart from any in a compound.
fn keywords_near(compared: Comparison, matcher: Matcher, to: Int, links: [Link]) -> List<Span> {
  target = compared.new_prose(to)
  var near = Set<Span>(), runs = List<Span>()
  for link in links {
    if link.to != to { continue }
    at = target.sentence_at(link.new_stretch().start)
    near.extend(target.sentences[max(at - 1, 0)..min(at + 2, target.sentences.size)])
  }

  for sentence in near.keys().sorted_by(span => span.start) {
    if target.cut_compound_at(sentence.start) is not none { continue }
    for at in sentence.start..sentence.end {
      if not compared.keywords.has(target.words[at]) or matcher.paired().has(to, at) { continue }

      if at > sentence.start and edit runs.last() is some(run) and run.end == at {
        run.end += 1
      } else {
        runs.push(Span.new(at, at + 1))
      }
    }
  }

  runs
}

// Links each status to the next of the `places` that it matches.
fn link_in_order(
  compared: Comparison,
  from: Int,
  passages: [Span],
  to: Int,
  places: [Span],
) -> List<Link> {
  (source, target) = (compared.old_prose(from), compared.new_prose(to))
  var found = List<Link>(), next: Size = 0
  for passage in passages {
    for at in next..places.size {
      var aligned =
        match_status(compared, source.words_in(passage), target.words_in(places[at])) else continue
      aligned.shift(passage.start, places[at].start)
      found.push(Link { passage, to: u32(to), sharers: 1, found: aligned })
      next = at + 1
      break
    }
  }

  found
}

// A status matches its copy, its restatement, or its own keywords with or without other words.
fn match_status(compared: Comparison, was: [Word], now: [Word]) -> Alignment? {
  keywords = compared.keywords
  if was == now
      or was == now.filter(word => keywords.has(word))
      or now == was.filter(word => keywords.has(word)) {
    return align.best_stretch(was, now, 1)
  }

  restatements.pair(compared.keywords, was, now, _ => true)
}
