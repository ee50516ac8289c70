// The plain version of tracking.stet and rounds.stet, which have the reasons for these rules. It
// leaves out the two rounds for the parts and the statuses of compounds.
import /src/prose { Span }
import ./align { perfect_score }
import ./comparison { Clause, Comparison, Hit }
import ./matching { Matcher, Proposal, Standard, Trail }

const min_sentence_words = 4

const min_phrase_words = 6

pub fn track(compared: Comparison) -> List<List<Trail>> {
  count = compared.before.size
  index = SentenceIndex.new(compared)
  var matcher = Matcher.new(compared)

  matcher.settle(compared, propose_for_all(count, from => unchanged_clauses(compared, from)))

  close = propose_for_all(count, from => close_matches(compared, index, from))
  matcher.settle(compared, close)

  loose = propose_for_all(count, from => rewordings(compared, from, matcher.trails[from]))
  matcher.settle(compared, loose)

  loop {
    before = copy matcher.trails
    matcher.hide_all_but_spares(compared)
    matcher.settle(compared, close)
    if matcher.trails == before { break }

    beside = propose_for_all(count, from => {
      if matcher.trails[from] == before[from] {
        []
      } else {
        rewordings(compared, from, matcher.trails[from])
      }
    })

    matcher.settle(compared, beside)
  }

  matcher.hide_just_paired()

  parts = propose_for_all(count, from => moved_phrases(compared, index, from, matcher.trails[from]))
  matcher.settle(compared, parts)

  matcher.trails
}

fn propose_for_all(clause_count: Size, propose: fn(Int) -> List<Proposal>) -> List<Proposal> {
  List.filled_by(clause_count, propose).flatten()
}

fn unchanged_clauses(compared: Comparison, from: Int) -> List<Proposal> {
  source = compared.before[from]
  copies = List
    .filled_by(compared.after.size, to => to)
    .filter(to => compared.after[to].words == source.words)
  if copies.size < compared.before.count(other => other.words == source.words) { return [] }

  source.sentences.map(sentence => {
    hits = copies.map(to => Hit { to, score: perfect_score(sentence.length()) })
    Proposal.new(from, sentence, strict(sentence), hits, _ => 0)
  })
}

fn strict(passage: Span) -> Standard {
  min_score = (3 * perfect_score(passage.length())).ceil_div(5)
  Standard { min_score, must_be_distinctive: true }
}

data Search { sentence: Span, hits: List<Hit>, best: Int? }

fn Search.new(sentence: Span, take hits: List<Hit>) -> Search {
  Search { sentence, best: hits.map(hit => hit.score).max(), hits }
}

fn Search.credit(self, edit totals: [Int]) {
  for hit in @hits {
    if hit.score == @best { totals[hit.to] += hit.score }
  }
}

fn close_matches(compared: Comparison, index: SentenceIndex, from: Int) -> List<Proposal> {
  source = compared.before[from]
  var searches = List<Search>(), totals = List.filled(compared.after.size, 0)
  for sentence in source.sentences.filter(sentence => not is_short(sentence)) {
    search = Search.new(sentence, compared.hits(from, sentence, strict(sentence).min_score))
    search.credit(edit totals)
    searches.push(search)
  }

  for sentence in source.sentences.filter(is_short) {
    words = source.words_in(sentence)
    is_unique_title = sentence.start == 0 and index.is_unique_title(compared, words)
    related = index.new_clauses_with(words).filter(to => {
      is_title_only = source.has_subclauses and source.words == words
      if is_title_only {
        return compared.after[to].words.first_items(words.size) == words
      }

      is_unique_title
        or totals[to] > 0
        or compared.score(from, to) >= strict(source.whole()).min_score
    })

    search = Search.new(sentence, related.map(to => Hit { to, score: perfect_score(words.size) }))
    search.credit(edit totals)
    searches.push(search)
  }

  relatives = find_relatives(compared, index, from, searches)
  searches.map(search => {
    hits = search.hits.filter(hit => relatives.has(hit.to))
    standard = Standard { ..strict(search.sentence), best: search.best else 0 }
    Proposal.new(from, search.sentence, standard, hits, hit => {
      totals[hit.to] - (if hit.score == search.best { hit.score } else { 0 })
    })
  })
}

fn find_relatives(
  compared: Comparison,
  index: SentenceIndex,
  from: Int,
  searches: [Search],
) -> Set<Int> {
  source = compared.before[from]
  var relatives = Set<Int>(), totals = List.filled(compared.after.size, 0)
  for search in searches {
    is_stock = index.is_stock(source.words_in(search.sentence))
    for hit in search.hits {
      totals[hit.to] += hit.score
      shorter = min(source.words.size, compared.after[hit.to].words.size)
      if not is_stock or 2 * totals[hit.to] >= perfect_score(shorter) { _ = relatives.add(hit.to) }
    }
  }

  relatives
}

fn rewordings(compared: Comparison, from: Int, trails: [Trail]) -> List<Proposal> {
  carried = words_carried(trails)
  var proposals = List<Proposal>()
  for passage in compared.before[from].sentences {
    if trails.any(trail => trail.passage == passage) { continue }
    min_score = perfect_score(passage.length()).ceil_div(3)
    standard = Standard { min_score, must_be_distinctive: false }
    hits = compared.hits(from, passage, min_score).filter(hit => carried.has(hit.to))
    proposals.push(Proposal.new(from, passage, standard, hits, hit => context(carried, hit)))
  }

  proposals
}

fn moved_phrases(
  compared: Comparison,
  index: SentenceIndex,
  from: Int,
  trails: [Trail],
) -> List<Proposal> {
  carried = words_carried(trails)
  lost_phrases(compared.before[from], index, trails).map(passage => {
    hits = compared.hits(from, passage, strict(passage).min_score)
    Proposal.new(from, passage, strict(passage), hits, hit => context(carried, hit))
  })
}

fn context(carried: Map<Int, Int>, hit: Hit) -> Int { perfect_score(carried.get(hit.to) else 0) }

fn lost_phrases(source: Clause, index: SentenceIndex, trails: [Trail]) -> List<Span> {
  var is_paired = List.filled(source.words.size, false), phrases = List<Span>()
  for trail in trails {
    for link in trail.links {
      for pair in link.pairs { is_paired[pair.query] = true }
    }
  }

  for sentence in source.sentences {
    if index.is_stock(source.words_in(sentence)) { continue }
    var start = sentence.start
    for end in sentence.start + 1..=sentence.end {
      if is_paired[start] {
        start = end
      } else if end == sentence.end or is_paired[end] or source.follows_comma[end] {
        if end - start >= min_phrase_words { phrases.push(Span { start, end }) }
        start = end
      }
    }
  }

  phrases
}

fn words_carried(trails: [Trail]) -> Map<Int, Int> {
  var carried = Map<Int, Int>()
  for trail in trails {
    for link in trail.links { carried.get_or_insert(link.to, 0) += link.pairs.size }
  }

  carried
}

fn is_short(sentence: Span) -> Bool { sentence.length() < min_sentence_words }

type SentenceIndex { in_old: Map<List<Int>, List<Int>>, in_new: Map<List<Int>, List<Int>> }

fn SentenceIndex.new(compared: Comparison) -> SentenceIndex {
  SentenceIndex {
    in_old: index_sentences(compared.before),
    in_new: index_sentences(compared.after),
  }
}

fn index_sentences(indexed: [Clause]) -> Map<List<Int>, List<Int>> {
  var clauses = Map<List<Int>, List<Int>>()
  for position, clause in indexed {
    for sentence in clause.sentences {
      edit positions = clauses.get_or_insert(clause.words_in(sentence), [])
      if positions.last() != position { positions.push(position) }
    }
  }

  clauses
}

fn SentenceIndex.new_clauses_with(self, words: [Int]) -> List<Int> { @in_new.get(words) else [] }

fn SentenceIndex.is_stock(self, words: [Int]) -> Bool {
  @in_old.get(words) is some(clauses) and clauses.size > 1
}

fn SentenceIndex.is_unique_title(self, compared: Comparison, words: [Int]) -> Bool {
  [to] = @new_clauses_with(words) else return false
  not @is_stock(words) and compared.after[to].words.first_items(words.size) == words
}
