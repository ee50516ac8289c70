// Finds where in the new draft each sentence of an old clause matches best. Short sentences are
// left out, since they only count where something else does.
part proofs/searches

import parallel
import ./align { perfect_score }
import ./comparison { Comparison, Hit, Match }
import ./matching { strict }
import ./prose { Span }
import ./repeats { Wording, is_short }
import ./restatements

// The first `checked` hits have their true scores, and include all that have the `best`. The rest
// are only prospects, with bounds that are below it. If the sentence was found word for word, those
// may not have been looked for, and then it `is_partial`. Once restatements are added, a clause
// that has one counts as scoring at least what that does.
pub data Findings {
  hits: List<Hit> = [],
  checked: Size = 0,
  best: u32 = 0,
  is_partial: Bool = false,
}

// Whether these have the best score of any new clause, if it's high enough, and every clause that
// ties for it among the checked hits.
pub spec fn Findings.has_the_best(
  self,
  compared: Comparison,
  from: Int,
  sentence: Span,
  restated: [Hit],
  min_score: Int,
) -> Bool {
  @checked <= @hits.size
    and (every at in 0..@checked {
      min_score <= @hits[at].score
        and @hits[at].score == counted_score(compared, from, sentence, restated, @hits[at].to)
    })
    and (@best == 0 and @hits.is_empty() or any at in 0..@checked { @hits[at].score == @best })
    and every to in 0..compared.new_draft.clauses.size {
      score = counted_score(compared, from, sentence, restated, to)
      score < max(min_score, @best)
        or score == @best and any at in 0..@checked { @hits[at].to == to }
    }
}

// A sentence's plain score, except that it's at most a point short of perfect where it's
// `restated`.
spec fn counted_score(
  compared: Comparison,
  from: Int,
  sentence: Span,
  restated: [Hit],
  to: Int,
) -> Int {
  score = compared.true_score(from, sentence, to)
  if any hit in restated { hit.to == to } { max(score, 2 * sentence.length() - 1) } else { score }
}

// Whether every new clause that reaches the score is among these hits, with that score or more.
pub spec fn has_every_hit(
  hits: [Hit],
  compared: Comparison,
  from: Int,
  sentence: Span,
  min_score: Int,
) -> Bool {
  every to in 0..compared.new_draft.clauses.size {
    score = compared.true_score(from, sentence, to)
    score < min_score or any hit in hits { hit.to == to and hit.score >= score }
  }
}

// A stock sentence is only looked for once, however many clauses have it. Its hits are all checked,
// and in the order of the new draft.
pub type StockFindings { by_wording: Map<Wording, Findings> }

pub fn StockFindings.new(compared: Comparison) -> StockFindings {
  found = parallel.map(compared.repeats.long_stock_sentences(), ((wording, from, sentence)) => {
    hits = compared.hits(from, sentence, strict(sentence).min_score)
    (wording, Findings.of(hits + restated_hits(compared, from, sentence)))
  })

  StockFindings { by_wording: Map.of_pairs(found) }
}

fn restated_hits(compared: Comparison, from: Int, sentence: Span) -> List<Hit> {
  claim every hit in result { hit.score == 2 * sentence.length() - 1 }

  compared.restatements.clauses_with(
    compared.new_draft,
    compared.keywords,
    compared.old_prose(from).words_in(sentence),
  ).map(to => Hit { to, score: restatements.score(sentence.length()) })
}

// Keeps each clause's best hit.
fn Findings.of(take hits: List<Hit>) -> Findings {
  claim result.checked == result.hits.size and not result.is_partial
  claim are_best_of(result.hits, result.best, old hits)

  hits.sort_by(hit => (hit.to, -Int(hit.score)))
  hits.dedup_by(hit => hit.to)
  (checked, best) = (hits.size, hits.max_by(hit => hit.score)?.score else 0)
  Findings { hits, checked, best }
}

// A sentence that isn't `stock` has its `own` findings, and `leader` is one of their best hits.
pub data Search { sentence: Span, stock: read Findings?, own: Findings, leader: Match? = none }

pub fn Search.findings(self) -> read Findings { @stock else @own }

// 60% of a perfect score.
spec fn strict_score(sentence: Span) -> Int { (6 * sentence.length()).ceil_div(5) }

// Whether a sentence's own findings are as `Findings` describes, with these restatements added.
pub spec fn Search.is_right(self, compared: Comparison, from: Int, restated: [Hit]) -> Bool {
  opaque

  min_score = if @own.is_partial { 2 * @sentence.length() } else { strict_score(@sentence) }

  @own.has_the_best(compared, from, @sentence, restated, min_score)
    and has_every_hit(@own.hits, compared, from, @sentence, min_score)
    and (not @own.is_partial or @own.best > 0)
}

pub fn for_clause(compared: Comparison, stock: StockFindings, from: Int) -> List<Search> {
  from stock

  // Skipping tables never loses a sentence's best clause, or one that ties with it.
  claim every search in result {
    search.stock is not none
      or search.is_right(compared, from, restated_hits(compared, from, search.sentence))
  }

  var searches = by_plain_score(compared, stock, from)
  for edit search in searches {
    if search.stock is none { search.add_restatements(compared, from) }
  }

  searches
}

// A clause that restates the sentence becomes a checked hit, with at least a restatement's score.
fn Search.add_restatements(edit self, compared: Comparison, from: Int) {
  proved require @is_right(compared, from, []) and not is_short(@sentence)
  claim @sentence == old @sentence
  claim @is_right(compared, from, restated_hits(compared, from, @sentence))

  restated = restated_hits(compared, from, @sentence)
  if restated.is_empty() { return }

  clauses = Set.of(restated.map(hit => hit.to))
  unchecked = @unchecked(compared, from)
  spec plain = self
  spec added = restated
  @own = Findings.of(restated + @own.hits[..@own.checked])
  @own.hits.extend(unchecked.filter(hit => not clauses.has(hit.to)))
  @leader = none
  proof restatements_lose_nothing(plain, self, compared, from, added, unchecked)
}

fn by_plain_score(compared: Comparison, stock: StockFindings, from: Int) -> List<Search> {
  from stock

  claim every search in result {
    search.stock is not none or search.is_right(compared, from, [])
  }

  claim every search in result { not is_short(search.sentence) }

  sentences = compared.old_prose(from).sentences
  var searches = List<Search>()
  searches.reserve_exact(sentences.size)
  for at, sentence in sentences {
    if is_short(sentence) { continue }
    wording = compared.repeats.wording(from, at)
    if compared.repeats.is_stock(wording) {
      findings = stock.by_wording.get(wording) else panic("every stock sentence was looked for")
      searches.push(Search { sentence, stock: findings, own: Findings {} })
      continue
    }

    // Most sentences survive word for word, and the sieve is much quicker at finding those.
    var search = Search { sentence, stock: none, own: Findings {} }
    search.find_best(compared, from, perfect_score(sentence.length()))
    search.own.is_partial = search.own.best > 0
    if not search.own.is_partial { search.find_best(compared, from, strict(sentence).min_score) }
    searches.push(search)
  }

  searches
}

// Aligns the sentence with its most promising prospects, until the rest can't equal the best.
fn Search.find_best(edit self, compared: Comparison, from: Int, min_score: Int) {
  proved require min_score > 0 and @own.hits.is_empty() and @own.checked == 0 and @own.best == 0
  claim @sentence == old @sentence and @own.is_partial == old @own.is_partial
  claim @own.has_the_best(compared, from, @sentence, [], min_score)
  claim has_every_hit(@own.hits, compared, from, @sentence, min_score)

  var prospects = compared.prospects(from, @sentence, min_score)
  prospects.sort_with((a, b) => a.bound > b.bound)
  prove every to in 0..compared.new_draft.clauses.size {
    compared.true_score(from, @sentence, to) < min_score
      or any prospect in prospects { prospect.to == to }
  }

  for at, prospect in prospects {
    invariant @own.checked == @own.hits.size
      or @own.checked < @own.hits.size and at > 0 and prospects[at - 1].bound < @own.best

    invariant @own.best == 0 and @own.hits.is_empty()
      or any n in 0..@own.checked { @own.hits[n].score == @own.best }
    invariant every done in 0..at {
      score = compared.true_score(from, @sentence, prospects[done].to)
      score < min_score
        or score <= @own.best and any n in 0..@own.hits.size {
          @own.hits[n].to == prospects[done].to
            and @own.hits[n].score >= score
            and (score < @own.best or n < @own.checked)
        }
    }

    if prospect.bound < @own.best {
      @own.hits.push(Hit { to: prospect.to, score: prospect.bound })
      continue
    }

    if at > 0 { compared.prefetch(prospects[at..]) }
    if compared.check(from, @sentence, prospect, min_score) is some(located) {
      @own.hits.push(Hit { to: prospect.to, score: located.found.score })
      @own.checked = @own.hits.size
      if located.found.score > @own.best {
        @own.best = located.found.score
        @leader = located
      }
    }
  }
}

// Returns the prospects that aren't among the checked hits, even if they have to be looked for now.
pub fn Search.unchecked(self, compared: Comparison, from: Int) -> List<Hit> {
  claim if @is_right(compared, from, []) {
    has_every_hit(
      @own.hits[..@own.checked] + result,
      compared,
      from,
      @sentence,
      strict_score(@sentence),
    )
  }

  checked = @own.hits[..@own.checked]
  if not @own.is_partial { return copy @own.hits[@own.checked..] }

  exact = Set.of(checked.map(hit => hit.to))
  prospects = compared.prospects(from, @sentence, strict(@sentence).min_score)
  rest = prospects.filter_map(prospect => {
    if exact.has(prospect.to) {
      none
    } else {
      Hit { to: prospect.to, score: min(prospect.bound, @own.best - 1) }
    }
  })

  prove every prospect in prospects {
    score = compared.true_score(from, @sentence, prospect.to)
    if @is_right(compared, from, [])
        and prospect.to < compared.new_draft.clauses.size
        and score >= strict_score(@sentence) {
      (any hit in checked { hit.to == prospect.to and hit.score >= score })
        or any hit in rest { hit.to == prospect.to and hit.score >= score }
    }
  } by {
    cases exact.has(prospect.to)
  }

  rest
}
