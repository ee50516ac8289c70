// Lists the candidates that close_matches.stet leaves out until they're needed. Those are in the
// far clauses, where none of an old clause's own sentences matches best.
import ./align { perfect_score }
import ./comparison { Comparison, Hit }
import ./matching { Candidate, strict }
import ./prose { Span }
import ./repeats { is_short }
import ./searches { Findings, Search }

// What ties the old clause to one new clause. `total` adds up the scores of the sentences that
// match best there, and `stock_total` those of the stock sentences that match there at all.
data Tie { total: u32 = 0, stock_total: u32 = 0, is_relative: Bool = false, is_near: Bool = false }

// A tie for each new clause. One is reused for many old clauses, and is blank in between.
pub type Ties { all: List<Tie> = [] }

pub fn Ties.new() -> Ties { Ties {} }

// Returns the far candidates of each of an old clause's sentences.
pub fn Ties.candidates(
  edit self,
  compared: Comparison,
  from: Int,
  searches: [Search],
) -> Map<Span, List<Candidate>> {
  @all.grow_to(compared.new_draft.clauses.size, Tie {})
  for search in searches {
    findings = search.findings()
    @add(findings.hits[..findings.checked], findings.best, search.stock is not none)
    for hit in search.own.hits {
      if hit.score == search.own.best { @all[hit.to].is_near = true }
    }
  }

  short = @add_short_sentences(compared, from)
  unchecked = searches.map(search => search.unchecked(compared, from))
  for at, search in searches {
    @add_unchecked(compared, from, search.sentence, unchecked[at])
  }

  var found = Map<Span, List<Candidate>>()
  for at, search in searches {
    findings = search.findings()
    found[search.sentence] = @choose(
      compared,
      from,
      findings.hits[..findings.checked],
      findings.best,
    ) + @choose(compared, from, unchecked[at], findings.best)
  }

  for (sentence, hits) in short {
    found[sentence] = @choose(compared, from, hits, u32(perfect_score(sentence.length())))
  }

  for search in searches { @erase(search.findings().hits) }
  for hits in unchecked { @erase(hits) }
  for (_, hits) in short { @erase(hits) }
  found
}

fn Ties.add(edit self, hits: [Hit], best: u32, is_stock: Bool) {
  for hit in hits {
    edit tie = @all[hit.to]
    if hit.score == best { tie.total += hit.score }
    if is_stock { tie.stock_total += hit.score } else { tie.is_relative = true }
  }
}

fn Ties.erase(edit self, hits: [Hit]) {
  for hit in hits { @all[hit.to] = Tie {} }
}

// A short sentence has to be repeated exactly, in a clause that's related in some other way.
fn Ties.add_short_sentences(edit self, compared: Comparison, from: Int) -> List<(Span, List<Hit>)> {
  source = compared.old_prose(from)
  min_score = strict(source.whole()).min_score
  is_title_only = compared.old_draft.is_title_only(from)
  var found = List<(Span, List<Hit>)>(), prospects: List<u32>? = none, is_alike = Map<u32, Bool>()
  for at, sentence in source.sentences {
    if not is_short(sentence) { continue }
    wording = compared.repeats.wording(from, at)
    (holders, is_stock) =
      (compared.repeats.new_clauses_with(wording), compared.repeats.is_stock(wording))
    score = u32(perfect_score(sentence.length()))
    var hits = List<Hit>()
    for to in holders {
      is_title_of_both =
        sentence.start == 0 and compared.new_prose(to).words.starts_with(source.words_in(sentence))
      if is_title_only and not is_title_of_both { continue }

      is_unique_title = is_title_of_both and holders.size == 1 and not is_stock
      if not (@all[to].total > 0 or is_unique_title or score >= min_score) {
        if prospects is none {
          prospects =
            compared.prospects(from, source.whole(), min_score).map(prospect => prospect.to)
        }

        if not (prospects is some(possible) and is_among(to, possible)) { continue }
        if not is_alike.get_or_insert_by(to, () => compared.score(from, to) >= min_score) {
          continue
        }
      }

      hits.push(Hit { to, score })
    }

    @add(hits, score, is_stock)
    found.push((sentence, hits))
  }

  found
}

// The clauses have to be in order.
pub fn is_among(to: u32, clauses: [u32]) -> Bool {
  clauses.get(clauses.partition_point(other => other < to)) == to
}

// A prospect only has to be checked here if it would let a stock sentence in. Otherwise it can pass
// for a hit, since the matcher drops it if it isn't one.
fn Ties.add_unchecked(
  edit self,
  compared: Comparison,
  from: Int,
  sentence: Span,
  prospects: [Hit],
) {
  for prospect in prospects {
    edit tie = @all[prospect.to]
    tie.is_relative = tie.is_relative
      or tie.stock_total == 0
      or compared.locate(from, sentence, prospect.to, strict(sentence).min_score) is not none
  }
}

// A stock sentence, which several old clauses have, would turn up in a brand new clause too. So
// such sentences only relate two clauses by themselves if they make up half of the shorter one.
fn Ties.choose(self, compared: Comparison, from: Int, hits: [Hit], best: u32) -> List<Candidate> {
  size = compared.old_prose(from).words.size
  hits.filter_map(hit => {
    tie = @all[hit.to]
    is_relative = tie.is_relative
      or 2 * Int(tie.stock_total) >= perfect_score(min(size, compared.new_prose(hit.to).words.size))
    if tie.is_near or not is_relative { none } else { Candidate.of(hit, best, tie.total) }
  })
}
