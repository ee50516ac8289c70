// Follows each sentence of the old draft into the new one. This module proposes where a sentence
// may have gone, and matching.stet decides. rounds.stet says in what order.
part rounds

import parallel
import ./align { Word, perfect_score }
import ./batches
import ./close_matches
import ./comparison { Comparison }
import ./compounds { Compound }
import ./matching { Candidate, Link, Matcher, Proposal, Standard, strict }
import ./partners { Pair, Partners }
import ./prose { Span, max_sentence_words }
import ./repeats
import ./scoring { is_copy_at }
import ./searches { StockFindings }
import ./sieve { Sieve }
import ./spares { Spares }
import ./statuses
import ./word_set { WordSet }

// Stock phrases are common, so a part of a sentence has to be longer to be followed by itself.
const min_phrase_words = 6

pub type Tracking {
  pub readonly compared: Comparison,

  // Where the words of each old clause went, in the order that `Matcher.links` describes.
  pub readonly links: List<List<Link>>,

  // The new draft's words that some link has paired.
  pub readonly paired: WordSet,
  pub readonly partners: Partners,
}

// What the warnings take for granted: that the links are in order and start in their clauses'
// words, that their runs are within their stretches, and that a link pairs each word in `paired`.
pub spec fn Tracking.is_consistent(self) -> Bool {
  (old_clauses, new_clauses) = (@compared.old_draft.clauses, @compared.new_draft.clauses)
  @links.size == old_clauses.size
    and (every from, links in @links {
      are_in_order(links) and every link in links {
        link.passage.start < old_clauses[from].prose.words.size and link.is_within_stretch()
      }
    })
    and every to, clause in new_clauses {
      every span in clause.prose.sentences {
        every at in span.start..span.end { not @paired.includes(to, at) or @pairs_new_word(to, at) }
      }
    }
}

pub spec fn are_in_order(links: [Link]) -> Bool {
  every later in 0..links.size {
    every earlier in 0..later { links[earlier].passage.start <= links[later].passage.start }
  }
}

pub spec fn Tracking.pairs_new_word(self, to: Int, at: Int) -> Bool {
  any links in @links {
    any link in links { link.to == to and link.has_new_pair(at) }
  }
}

spec fn Tracking.pairs_equal_words(self, from: Int, link: Link) -> Bool {
  every run in [link.found.first] + link.found.later {
    words = @compared.old_words(from, link.passage)
    at = run.query - link.passage.start
    0 <= at <= words.size - run.length
      and is_copy_at(words[at..at + run.length], @compared.new_words(link.to), run.target)
  }
}

pub fn Tracking.new(take compared: Comparison) -> Tracking {
  tested claim result.is_consistent()
  tested claim every from, links in result.links {
    every link in links { result.pairs_equal_words(from, link) }
  }

  (matcher, found) = run_rounds(compared)
  paired = copy matcher.paired()
  Tracking { compared, links: matcher.links, paired, partners: found }
}

// Returns the pairs of any compound that these words of an old clause are in.
pub fn Tracking.pairs_around_old(self, from: Int, span: Span) -> List<Pair> {
  @partners.of_old(from, @compared.old_prose(from).cut_compound_at(span.start) else return [])
}

pub fn Tracking.pairs_around_new(self, to: Int, span: Span) -> List<Pair> {
  @partners.of_new(to, @compared.new_prose(to).cut_compound_at(span.start) else return [])
}

// Whether any of an old compound went anywhere. Its short cells don't count, since other rows often
// have them too.
pub fn Tracking.has_surviving_text(self, from: Int, compound: Compound) -> Bool {
  not partners.telling_links(@links[from], compound).is_empty()
}

// Whether any of a new compound, apart from its short cells, came from the old draft.
pub fn Tracking.has_old_text(self, to: Int, compound: Compound) -> Bool {
  compound.parts.any(piece => not piece.is_short_cell() and @paired.has_any(to, piece.span))
}

// Returns the links of each passage of an old clause that has any.
pub fn Tracking.trails(self, from: Int) -> List<[Link]> {
  @links[from].chunks_by(link => link.passage)
}

// A clause that survives word for word keeps its words, whatever other clauses have in common with
// it. But if there are fewer copies of it than before, some may have been reworded.
fn unchanged_clauses(compared: Comparison, matcher: Matcher, from: Int) -> List<Proposal> {
  (copies, old_copies) = compared.repeats.copies(from)
  if copies.size < old_copies { return [] }

  compared.old_prose(from).sentences.filter_map(sentence => {
    score = u32(perfect_score(sentence.length()))
    candidates = copies.map(to => Candidate { to, score, context: 0 })
    matcher.propose(compared, from, sentence, strict(sentence), candidates)
  })
}

// A compound's parts may all be too short or too common to link two clauses. So any of those that
// are lost are looked for where the whole compound matches best.
fn parts_of_moved_compounds(compared: Comparison, matcher: Matcher, from: Int) -> List<Proposal> {
  source = compared.old_prose(from)
  var proposals = List<Proposal>()
  for compound in source.cut_compounds {
    if compound.span.length() > max_sentence_words { continue }
    lost = compound.parts.map(piece => piece.span).filter(span => {
      wording = compared.repeats.wording(from, source.sentence_at(span.start))
      (repeats.is_short(span) or compared.repeats.is_stock(wording))
        and matcher.trail(from, span).is_empty()
        and not matcher.holds_back(compared, from, span)
    })

    if lost.is_empty() { continue }
    hits = compared.hits(from, compound.span, strict(compound.span).min_score)
    best = hits.map(hit => hit.score).max() else continue
    contexts = find_contexts(matcher.links[from])
    for passage in lost {
      score = u32(perfect_score(passage.length()))
      candidates = hits
        .filter(hit => hit.score == best)
        .map(hit => Candidate { to: hit.to, score, context: best + (contexts.get(hit.to) else 0) })
      if matcher.propose(compared, from, passage, strict(passage), candidates) is some(proposal) {
        proposals.push(proposal)
      }
    }
  }

  proposals
}

// Looks for each lost sentence where the rest of its clause went, and settles for a third of a
// perfect score.
fn rewordings(compared: Comparison, matcher: Matcher, from: Int) -> List<Proposal> {
  lost =
    compared.old_prose(from).sentences.filter(sentence => matcher.trail(from, sentence).is_empty())
  if lost.is_empty() { return [] }

  contexts = find_contexts(matcher.links[from])
  lost.filter_map(passage => {
    score = u32(perfect_score(passage.length()))
    standard = Standard { min_score: score.ceil_div(3), must_be_distinctive: false }
    candidates = contexts.map((to, context) => Candidate { to, score, context })
    matcher.propose(compared, from, passage, standard, candidates)
  })
}

// A sieve of just the new words that are still free, and the clauses that it has, by their
// positions in it. Leaving words out of a clause can only raise what the others score.
data Leftovers { sieve: Sieve, clauses: List<u32> }

fn Leftovers.new(compared: Comparison, hidden: WordSet) -> Leftovers {
  min_score = strict(Span.new(0, min_phrase_words)).min_score
  free = batches
    .map(compared.new_draft.clauses.size, (start, end) => {
      var found = List<(u32, List<Word>)>()
      for to in start..end {
        wording = compared.new_prose(to)
        free_count = wording.words.size - hidden.count(to, wording.whole())
        if perfect_score(free_count) >= min_score {
          found.push((u32(to), hidden.free_words(to, wording.words)))
        }
      }

      found
    })
    .flatten()

  Leftovers { sieve: Sieve.new(free.size, at => free[at].1), clauses: free.map(clause => clause.0) }
}

// Looks everywhere for the parts of sentences that are still lost, as when one was cut in two.
fn moved_phrases(
  compared: Comparison,
  matcher: Matcher,
  leftovers: Leftovers,
  from: Int,
) -> List<Proposal> {
  lost = lost_phrases(compared, matcher, from)
  if lost.is_empty() { return [] }

  contexts = find_contexts(matcher.links[from])
  lost.filter_map(passage => {
    query = compared.old_prose(from).words_in(passage)
    candidates = leftovers.sieve.prospects(query, strict(passage).min_score).map(prospect => {
      to = leftovers.clauses[prospect.to]
      Candidate { to, score: prospect.bound, context: contexts.get(to) else 0 }
    })

    matcher.propose(compared, from, passage, strict(passage), candidates)
  })
}

// Returns what the words of an old clause that are paired in each new clause are worth.
fn find_contexts(links: [Link]) -> Map<u32, u32> {
  var contexts = Map<u32, u32>()
  for link in links {
    contexts.get_or_insert(link.to, 0) += u32(perfect_score(link.found.pair_count()))
  }

  contexts
}

// Returns the runs of unpaired words, cut at commas and at the ends of sentences. Stock sentences
// are left out, since they would turn up in a brand new clause too.
fn lost_phrases(compared: Comparison, matcher: Matcher, from: Int) -> List<Span> {
  source = compared.old_prose(from)
  var phrases = List<Span>(), follows_comma = List<Bool>()
  for at, sentence in source.sentences {
    trail = matcher.trail(from, sentence)
    most_unpaired = sentence.length() - (trail.first()?.found.pair_count() else 0)
    if most_unpaired < min_phrase_words
        or compared.repeats.is_stock(compared.repeats.wording(from, at)) {
      continue
    }

    if follows_comma.is_empty() { follows_comma = source.follows_comma() }
    var is_paired = List.filled(sentence.length(), false), start = sentence.start
    for link in trail {
      link.found.each_run(run => is_paired[run.query - sentence.start..][..run.length].fill(true))
    }

    for end in sentence.start + 1..=sentence.end {
      if is_paired[start - sentence.start] {
        start = end
      } else if end == sentence.end or is_paired[end - sentence.start] or follows_comma[end] {
        if end - start >= min_phrase_words { phrases.push(Span { start, end }) }
        start = end
      }
    }
  }

  phrases
}

// Returns the new clauses that these links lead to, in order.
pub fn destinations(links: [Link]) -> List<Int> {
  claim every link in links { result.has(link.to) }
  claim every to in result {
    any link in links { link.to == to }
  }

  claim rises(result)

  var found = links.map(link => Int(link.to))
  found.sort()
  found.dedup()
  found
}

pub spec fn rises(clauses: [Int]) -> Bool {
  every later in 0..clauses.size {
    every earlier in 0..later { clauses[earlier] < clauses[later] }
  }
}
