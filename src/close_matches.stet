// The main round of the search, which looks for each old sentence in the whole new draft.
import parallel
import ./align { perfect_score }
import ./batches
import ./comparison { Comparison, Hit, Match }
import ./matching { Candidate, Matcher, Proposal, strict }
import ./prose { Span }
import ./repeats { Wording, is_short }

// Returns a list for each old clause.
pub fn propose(compared: Comparison, matcher: Matcher) -> List<List<Proposal>> {
  count = compared.old_draft.clauses.size
  stock_hits = find_stock_hits(compared)
  var proposals = List.filled_by(count, _ => List<Proposal>())
  proposals.parallel_chunks(batches.size_for(count), (first, edit batch) => {
    var searcher = Searcher { ties: List.filled(compared.new_draft.clauses.size, Tie {}) }
    for at in 0..batch.size {
      batch[at] = searcher.propose(compared, stock_hits, matcher, first + at)
    }
  })

  proposals
}

// A stock sentence is only looked for once, however many clauses have it.
fn find_stock_hits(compared: Comparison) -> Map<Wording, List<Hit>> {
  found = parallel.map(compared.repeats.long_stock_sentences(), ((wording, from, sentence)) => {
    (wording, compared.hits(from, sentence, strict(sentence).min_score))
  })

  Map.of_pairs(found)
}

// What ties the old clause to one new clause. `total` adds up the scores of the sentences that
// match best there, and `stock_total` those of the stock sentences that match there at all.
data Tie { total: u32 = 0, stock_total: u32 = 0, is_relative: Bool = false }

// A sentence's part of `Searcher.hits` runs from `start` to `end`. From `unchecked` on, they're
// only prospects, whose bounds are below `best`. `leader` is one of the best hits, if it was
// aligned.
data Search {
  sentence: Span,
  is_stock: Bool,
  start: Size,
  unchecked: Size,
  end: Size,
  best: u32,
  leader: Match? = none,
}

// `ties` has an item for each new clause. Everything is cleared again after each old clause.
type Searcher { ties: List<Tie>, searches: List<Search> = [], hits: List<Hit> = [] }

fn Searcher.propose(
  edit self,
  compared: Comparison,
  stock_hits: Map<Wording, List<Hit>>,
  matcher: Matcher,
  from: Int,
) -> List<Proposal> {
  sentences = compared.old_prose(from).sentences
  if sentences.all(sentence => matcher.is_settled(from, sentence)) { return [] }

  for at, sentence in sentences {
    if is_short(sentence) { continue }
    wording = compared.repeats.wording(from, at)
    if compared.repeats.is_stock(wording) {
      start = @hits.size
      @hits.extend(stock_hits.get(wording) else panic("every stock sentence was looked for"))
      @add_checked(sentence, true, start)
    } else {
      @search_everywhere(compared, from, sentence)
    }
  }

  @search_for_short_sentences(compared, from)
  @find_relatives(compared, from)

  var proposals = List<Proposal>()
  proposals.reserve(@searches.size)
  for edit search in @searches {
    var candidates = List<Candidate>()
    for hit in @hits[search.start..search.end] {
      tie = @ties[hit.to]
      if not tie.is_relative { continue }
      context = tie.total - (if hit.score == search.best { hit.score } else { 0 })
      candidates.push(Candidate { to: hit.to, score: hit.score, context })
    }

    (sentence, known) = (search.sentence, search.leader.take())
    if matcher.propose(compared, from, sentence, strict(sentence), candidates, known)
        is some(proposal) {
      proposals.push(proposal)
    }
  }

  for hit in @hits { @ties[hit.to] = Tie {} }
  @hits.clear()
  @searches.clear()
  proposals
}

// Aligns the sentence with its most promising prospects, until the rest can't equal the best.
fn Searcher.search_everywhere(edit self, compared: Comparison, from: Int, sentence: Span) {
  min_score = strict(sentence).min_score
  var prospects = compared.prospects(from, sentence, min_score)
  prospects.sort_by(prospect => -Int(prospect.bound))

  start = @hits.size
  var search = Search { sentence, is_stock: false, start, unchecked: start, end: start, best: 0 }
  for prospect in prospects {
    if prospect.bound < search.best {
      @hits.push(Hit { to: prospect.to, score: prospect.bound })
    } else if compared.locate(from, sentence, prospect.to, min_score) is some(located) {
      @hits.push(Hit { to: prospect.to, score: located.found.score })
      search.unchecked = @hits.size
      if located.found.score > search.best {
        search.best = located.found.score
        search.leader = located
      }
    }
  }

  search.end = @hits.size
  @add(search)
}

// A short sentence has to be repeated exactly, in a clause that's related in some other way.
fn Searcher.search_for_short_sentences(edit self, compared: Comparison, from: Int) {
  source = compared.old_prose(from)
  min_score = strict(source.whole()).min_score
  var alike: List<Hit>? = none
  for at, sentence in source.sentences {
    if not is_short(sentence) { continue }
    wording = compared.repeats.wording(from, at)
    (holders, is_stock) =
      (compared.repeats.new_clauses_with(wording), compared.repeats.is_stock(wording))
    (start, score) = (@hits.size, u32(perfect_score(sentence.length())))
    for to in holders {
      // Just one clause of each draft has this sentence, and both begin with it.
      is_unique_title = holders.size == 1
        and not is_stock
        and sentence.start == 0
        and compared.new_prose(to).words.first_items(sentence.length()) == source.words_in(sentence)
      if not (@ties[to].total > 0 or is_unique_title or score >= min_score) {
        if alike is none { alike = compared.hits(from, source.whole(), min_score) }
        if not (alike is some(hits) and hits.any(hit => hit.to == to)) { continue }
      }

      @hits.push(Hit { to, score })
    }

    @add_checked(sentence, is_stock, start)
  }
}

// Adds a search whose hits, from `start` on, all have their true scores.
fn Searcher.add_checked(edit self, sentence: Span, is_stock: Bool, start: Size) {
  var best: u32 = 0
  for hit in @hits[start..] { best = max(best, hit.score) }
  @add(Search { sentence, is_stock, start, unchecked: @hits.size, end: @hits.size, best })
}

fn Searcher.add(edit self, take search: Search) {
  for hit in @hits[search.start..search.unchecked] {
    edit tie = @ties[hit.to]
    if hit.score == search.best { tie.total += hit.score }
    if search.is_stock { tie.stock_total += hit.score } else { tie.is_relative = true }
  }

  @searches.push(search)
}

// A stock sentence, which several old clauses have, would turn up in a brand new clause too. So
// such sentences only relate two clauses by themselves if they make up half of the shorter one.
fn Searcher.find_relatives(edit self, compared: Comparison, from: Int) {
  size = compared.old_prose(from).words.size
  for search in @searches {
    if not search.is_stock { continue }
    for hit in @hits[search.start..search.end] {
      edit tie = @ties[hit.to]
      shorter = min(size, compared.new_prose(hit.to).words.size)
      if 2 * Int(tie.stock_total) >= perfect_score(shorter) { tie.is_relative = true }
    }
  }

  // A prospect only has to be checked here if it would let a stock sentence in. Otherwise it can
  // pass for a hit, since the matcher drops it if it isn't one.
  for search in @searches {
    for hit in @hits[search.unchecked..search.end] {
      edit tie = @ties[hit.to]
      tie.is_relative = tie.is_relative
        or tie.stock_total == 0
        or compared.locate(from, search.sentence, hit.to, strict(search.sentence).min_score)
          is not none
    }
  }
}
