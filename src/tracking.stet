// Follows each sentence of the old draft into the new one. This module proposes where a sentence
// may have gone, and matching.stet decides.
import parallel
import ./align { Word, perfect_score }
import ./comparison { Comparison, Hit }
import ./draft { Draft }
import ./matching { Candidate, Link, Matcher, Proposal, Standard }
import ./prose { Prose, Span }
import ./taken { Taken }

// A shorter sentence, such as the title "General", could match almost anywhere.
const min_sentence_words = 4

// Stock phrases are common, so a part of a sentence has to be longer to be followed by itself.
const min_phrase_words = 6

pub type Tracking {
  pub readonly compared: Comparison,

  // Where the words of each old clause went, in the order that `Matcher.links` describes.
  pub readonly links: List<List<Link>>,

  // The new draft's words that some link has paired.
  pub readonly paired: Taken,
}

// Each round of the search only gets the words that the surer rounds before it left over.
pub fn Tracking.new(take compared: Comparison) -> Tracking {
  count = compared.old_draft.clauses.size
  index = SentenceIndex.new(compared)
  var matcher = Matcher.new(compared)

  unchanged = parallel.filled_by(count, from => unchanged_clauses(compared, matcher, from))
  matcher.settle(compared, unchanged)

  close = parallel.filled_by(count, from => close_matches(compared, index, matcher, from))
  matcher.settle(compared, close)

  loose = parallel.filled_by(count, from => rewordings(compared, matcher, from))
  matcher.settle(compared, loose)

  parts = parallel.filled_by(count, from => moved_phrases(compared, index, matcher, from))
  matcher.settle(compared, parts)

  Tracking { compared, links: matcher.links, paired: matcher.taken }
}

// Returns the links of each passage of an old clause that has any.
pub fn Tracking.trails(self, from: Int) -> List<[Link]> {
  @links[from].chunks_by(link => link.passage)
}

// A clause that survives word for word keeps its words, whatever other clauses have in common with
// it. But if there are fewer copies of it than before, some may have been reworded.
fn unchanged_clauses(compared: Comparison, matcher: Matcher, from: Int) -> List<Proposal> {
  source = compared.old_prose(from)
  copies = compared.new_draft.find_copies(source)
  if copies.size < compared.old_draft.find_copies(source).size { return [] }

  source.sentences.filter_map(sentence => {
    score = u32(perfect_score(sentence.length()))
    candidates = copies.map(to => Candidate { to: u32(to), score, context: 0 })
    matcher.propose(compared, from, sentence, strict(sentence), candidates)
  })
}

// A match that could be anywhere in the new draft needs 60% of a perfect score.
fn strict(passage: Span) -> Standard {
  min_score = (3 * perfect_score(passage.length())).ceil_div(5)
  Standard { min_score: u32(min_score), must_be_distinctive: true }
}

data Search { sentence: Span, hits: List<Hit>, best: Int? }

fn Search.new(sentence: Span, take hits: List<Hit>) -> Search {
  Search { sentence, best: hits.map(hit => hit.score).max(), hits }
}

// Adds the sentence's score to each new clause in which it matches best.
fn Search.credit(self, edit totals: [Int]) {
  for hit in @hits {
    if hit.score == @best { totals[hit.to] += hit.score }
  }
}

fn close_matches(
  compared: Comparison,
  index: SentenceIndex,
  matcher: Matcher,
  from: Int,
) -> List<Proposal> {
  source = compared.old_prose(from)
  if source.sentences.all(sentence => matcher.is_settled(from, sentence)) { return [] }

  var searches = List<Search>(), totals = List.filled(compared.new_draft.clauses.size, 0)
  for sentence in source.sentences.filter(sentence => not is_short(sentence)) {
    search = Search.new(sentence, compared.hits(from, sentence, strict(sentence).min_score))
    search.credit(edit totals)
    searches.push(search)
  }

  // A short sentence has to be repeated exactly, in a clause that's related in some other way.
  alike = compared.hits(from, source.whole(), strict(source.whole()).min_score).map(hit => hit.to)
  for sentence in source.sentences.filter(is_short) {
    words = source.words_in(sentence)
    is_unique_title = sentence.start == 0 and index.is_unique_title(compared, words)
    related = index.new_clauses_with(words)
      .filter(to => { is_unique_title or totals[to] > 0 or alike.has(to) })

    search = Search.new(sentence, related.map(to => Hit { to, score: perfect_score(words.size) }))
    search.credit(edit totals)
    searches.push(search)
  }

  relatives = find_relatives(compared, index, from, searches)
  searches.filter_map(search => {
    candidates = search.hits.filter(hit => relatives.has(hit.to)).map(hit => {
      rest = totals[hit.to] - (if hit.score == search.best { hit.score } else { 0 })
      Candidate { to: u32(hit.to), score: u32(hit.score), context: u32(rest) }
    })

    matcher.propose(compared, from, search.sentence, strict(search.sentence), candidates)
  })
}

// A stock sentence, which several old clauses have, would turn up in a brand new clause too. So
// such sentences only relate two clauses by themselves if they make up half of the shorter one.
fn find_relatives(
  compared: Comparison,
  index: SentenceIndex,
  from: Int,
  searches: [Search],
) -> Set<Int> {
  source = compared.old_prose(from)
  var relatives = Set<Int>(), totals = List.filled(compared.new_draft.clauses.size, 0)
  for search in searches {
    is_stock = index.is_stock(source.words_in(search.sentence))
    for hit in search.hits {
      totals[hit.to] += hit.score
      shorter = min(source.words.size, compared.new_prose(hit.to).words.size)
      if not is_stock or 2 * totals[hit.to] >= perfect_score(shorter) { _ = relatives.add(hit.to) }
    }
  }

  relatives
}

// Looks for each lost sentence where the rest of its clause went, and settles for a third of a
// perfect score.
fn rewordings(compared: Comparison, matcher: Matcher, from: Int) -> List<Proposal> {
  links = matcher.links[from]
  compared.old_prose(from).sentences.filter_map(passage => {
    if not matcher.trail(from, passage).is_empty() { return none }
    perfect = perfect_score(passage.length())
    standard = Standard { min_score: u32(perfect.ceil_div(3)), must_be_distinctive: false }
    candidates = destinations(links).map(to => {
      Candidate { to: u32(to), score: u32(perfect), context: context(links, to) }
    })

    matcher.propose(compared, from, passage, standard, candidates)
  })
}

// Looks everywhere for the parts of sentences that are still lost, as when one was cut in two.
fn moved_phrases(
  compared: Comparison,
  index: SentenceIndex,
  matcher: Matcher,
  from: Int,
) -> List<Proposal> {
  links = matcher.links[from]
  lost_phrases(compared.old_prose(from), index, links).filter_map(passage => {
    candidates = compared.prospects(from, passage, strict(passage).min_score).map(prospect => {
      Candidate { to: prospect.to, score: prospect.bound, context: context(links, prospect.to) }
    })

    matcher.propose(compared, from, passage, strict(passage), candidates)
  })
}

// Returns what the words that went to a new clause are worth.
fn context(links: [Link], to: Int) -> u32 {
  u32(perfect_score(links.sum(link => if link.to == to { link.found.pair_count() } else { 0 })))
}

// Returns the runs of unpaired words, cut at commas and at the ends of sentences. Stock sentences
// are left out, for the reason that `find_relatives` gives.
fn lost_phrases(source: Prose, index: SentenceIndex, links: [Link]) -> List<Span> {
  var is_paired = List.filled(source.words.size, false), phrases = List<Span>()
  for link in links {
    link.found.each_run(run => is_paired[run.query..run.query + run.length].fill(true))
  }

  for sentence in source.sentences {
    if index.is_stock(source.words_in(sentence)) { continue }
    var start = sentence.start
    for end in sentence.start + 1..=sentence.end {
      if is_paired[start] {
        start = end
      } else if end == sentence.end or is_paired[end] or source.has_comma_before(end) {
        if end - start >= min_phrase_words { phrases.push(Span { start, end }) }
        start = end
      }
    }
  }

  phrases
}

// Returns the new clauses that these links lead to, in order.
pub fn destinations(links: [Link]) -> List<Int> {
  var found = links.map(link => Int(link.to))
  found.sort()
  found.dedup()
  found
}

pub fn is_short(sentence: Span) -> Bool { sentence.length() < min_sentence_words }

// The clauses of each draft that have each sentence.
type SentenceIndex { in_old: Map<List<Word>, List<Int>>, in_new: Map<List<Word>, List<Int>> }

fn SentenceIndex.new(compared: Comparison) -> SentenceIndex {
  SentenceIndex {
    in_old: index_sentences(compared.old_draft),
    in_new: index_sentences(compared.new_draft),
  }
}

fn index_sentences(indexed: Draft) -> Map<List<Word>, List<Int>> {
  var clauses = Map<List<Word>, List<Int>>()
  for position, clause in indexed.clauses {
    for sentence in clause.prose.sentences {
      edit positions = clauses.get_or_insert(clause.prose.words_in(sentence), [])
      if positions.last() != position { positions.push(position) }
    }
  }

  clauses
}

fn SentenceIndex.new_clauses_with(self, words: [Word]) -> List<Int> { @in_new.get(words) else [] }

fn SentenceIndex.is_stock(self, words: [Word]) -> Bool {
  @in_old.get(words) is some(clauses) and clauses.size > 1
}

// Whether just one clause of each draft has this sentence, and the new clause begins with it.
fn SentenceIndex.is_unique_title(self, compared: Comparison, words: [Word]) -> Bool {
  [to] = @new_clauses_with(words) else return false
  not @is_stock(words) and compared.new_prose(to).words.first_items(words.size) == words
}
