// Finds where in the new draft each sentence of an old clause matches best. Short sentences are
// left out, since they only count where something else does.
import parallel
import ./align { perfect_score }
import ./comparison { Comparison, Hit, Match }
import ./matching { strict }
import ./prose { Span }
import ./repeats { Wording, is_short }

// The first `checked` hits have their true scores, and include all that have the `best`. The rest
// are only prospects, with bounds that are below it. If the sentence was found word for word, those
// may not have been looked for, and then it `is_partial`.
pub data Findings {
  hits: List<Hit> = [],
  checked: Size = 0,
  best: u32 = 0,
  is_partial: Bool = false,
}

// A stock sentence is only looked for once, however many clauses have it. Its hits are all checked,
// and in the order of the new draft.
pub type StockFindings { by_wording: Map<Wording, Findings> }

pub fn StockFindings.new(compared: Comparison) -> StockFindings {
  found = parallel.map(compared.repeats.long_stock_sentences(), ((wording, from, sentence)) => {
    (wording, Findings.of(compared.hits(from, sentence, strict(sentence).min_score)))
  })

  StockFindings { by_wording: Map.of_pairs(found) }
}

fn Findings.of(take hits: List<Hit>) -> Findings {
  (checked, best) = (hits.size, hits.max_by(hit => hit.score)?.score else 0)
  Findings { hits, checked, best }
}

// A sentence that isn't `stock` has its `own` findings, and `leader` is one of their best hits.
pub data Search { sentence: Span, stock: read Findings?, own: Findings, leader: Match? = none }

pub fn Search.findings(self) -> read Findings { @stock else @own }

pub fn for_clause(compared: Comparison, stock: StockFindings, from: Int) -> List<Search> {
  from stock

  sentences = compared.old_prose(from).sentences
  var searches = List<Search>()
  searches.reserve_exact(sentences.size)
  for at, sentence in sentences {
    if is_short(sentence) { continue }
    wording = compared.repeats.wording(from, at)
    if compared.repeats.is_stock(wording) {
      findings = stock.by_wording.get(wording) else panic("every stock sentence was looked for")
      searches.push(Search { sentence, stock: findings, own: Findings {} })
      continue
    }

    // Most sentences survive word for word, and the sieve is much quicker at finding those.
    var search = Search { sentence, stock: none, own: Findings {} }
    search.find_best(compared, from, perfect_score(sentence.length()))
    search.own.is_partial = search.own.best > 0
    if not search.own.is_partial { search.find_best(compared, from, strict(sentence).min_score) }
    searches.push(search)
  }

  searches
}

// Aligns the sentence with its most promising prospects, until the rest can't equal the best.
fn Search.find_best(edit self, compared: Comparison, from: Int, min_score: Int) {
  var prospects = compared.prospects(from, @sentence, min_score)
  prospects.sort_with((a, b) => a.bound > b.bound)
  for at, prospect in prospects {
    if prospect.bound < @own.best {
      @own.hits.push(Hit { to: prospect.to, score: prospect.bound })
      continue
    }

    if at > 0 { compared.prefetch(prospects[at..]) }
    if compared.check(from, @sentence, prospect, min_score) is some(located) {
      @own.hits.push(Hit { to: prospect.to, score: located.found.score })
      @own.checked = @own.hits.size
      if located.found.score > @own.best {
        @own.best = located.found.score
        @leader = located
      }
    }
  }
}

// Returns the prospects that aren't among the checked hits, even if they have to be looked for now.
pub fn Search.unchecked(self, compared: Comparison, from: Int) -> List<Hit> {
  if not @own.is_partial { return copy @own.hits[@own.checked..] }

  exact = Set.of(@own.hits.map(hit => hit.to))
  compared.prospects(from, @sentence, strict(@sentence).min_score).filter_map(prospect => {
    if exact.has(prospect.to) {
      none
    } else {
      Hit { to: prospect.to, score: min(prospect.bound, @own.best - 1) }
    }
  })
}
