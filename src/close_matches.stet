// The main round of the search, which looks for each old sentence in the whole new draft.
//
// A sentence nearly always ends up in a near clause, which is one where some sentence of its clause
// matches best, not counting stock and short ones. So only those candidates are listed at first,
// with a rank that the others can't beat. far_matches.stet lists the others if the turns reach it.
import ./align { perfect_score }
import ./batches
import ./comparison { Comparison, Hit, Match }
import ./far_matches { Ties }
import ./matching { Candidate, Candidates, Matcher, Proposal, Standard, strict }
import ./prose { Span }
import ./repeats { is_short }
import ./searches { Search, StockFindings }

// With more near clauses than this, it's cheaper to look for a sentence's prospects than to list
// every one of them as a candidate.
const max_guesses = 8

type FarCandidates = Map<Span, List<Candidate>>

// `is_wanted` says which old clauses to search for.
pub fn settle(
  compared: Comparison,
  stock: StockFindings,
  edit matcher: Matcher,
  is_wanted: [Bool],
) {
  count = compared.old_draft.clauses.size
  var proposals = List.filled_by(count, _ => List<Proposal>())
  proposals.parallel_chunks(batches.size_for(count), (first, edit batch) => {
    var ties = Ties.new()
    for at in 0..batch.size {
      if is_wanted[first + at] {
        batch[at] = propose(compared, stock, matcher, first + at, edit ties)
      }
    }
  })

  var ties = Ties.new(), far = Map<Int, FarCandidates>()
  matcher.settle_with(compared, edit proposals, (from, sentence) => {
    edit of_clause = far.get_or_insert_by(from, () => {
      ties.candidates(compared, from, searches.for_clause(compared, stock, from))
    })

    of_clause.swap_remove(sentence) else panic("a sentence's far candidates are asked for once")
  })
}

fn propose(
  compared: Comparison,
  stock: StockFindings,
  matcher: Matcher,
  from: Int,
  edit ties: Ties,
) -> List<Proposal> {
  sentences = compared.old_prose(from).sentences
  if sentences.all(sentence => matcher.is_settled(from, sentence)) { return [] }

  var long = searches.for_clause(compared, stock, from)
  short = find_short_sentences(compared, from)
  totals = Totals.new(long, short)

  var proposals = List<Proposal>(), far: FarCandidates? = none
  proposals.reserve_exact(sentences.size)
  for at in 0..long.size + short.size {
    var known: Match? = none
    (sentence, candidates) = if at < long.size {
      known = long[at].leader.take()
      (long[at].sentence, totals.candidates_for_long(compared, from, long[at]))
    } else {
      (short[at - long.size].sentence, totals.candidates_for_short(short[at - long.size]))
    }

    best = if at < long.size { long[at].findings().best } else { short[at - long.size].score }
    proposal = matcher.propose_with(
      compared,
      from,
      sentence,
      Standard { ..strict(sentence), best },
      candidates,
      known,
      () => {
        if far is none { far = ties.candidates(compared, from, long) }
        if edit far is some(of_clause) and of_clause.swap_remove(sentence) is some(found) {
          return found
        }

        panic("a sentence's far candidates are asked for once")
      },
    )

    if take proposal is some(made) { proposals.push(made) }
  }

  proposals
}

// `holders` are the new clauses that have the sentence, in order.
data Short { sentence: Span, score: u32, holders: [u32] }

fn find_short_sentences(compared: Comparison, from: Int) -> List<Short> {
  var found = List<Short>()
  for at, sentence in compared.old_prose(from).sentences {
    if not is_short(sentence) { continue }
    holders = compared.repeats.new_clauses_with(compared.repeats.wording(from, at))
    found.push(Short { sentence, score: u32(perfect_score(sentence.length())), holders })
  }

  found
}

fn Short.is_in(self, to: u32) -> Bool { far_matches.is_among(to, @holders) }

// A total adds up the scores of the sentences that match best in a new clause. `near` has those of
// the near clauses, in order, and no other clause's is above `far_limit`.
type Totals { near: List<Near>, far_limit: u32 }

data Near { to: u32, total: u32 }

fn Totals.new(long: [Search], short: [Short]) -> Totals {
  var near = List<Near>(), far_limit: u32 = 0
  for search in long {
    for hit in search.own.hits[..search.own.checked] {
      if hit.score < search.own.best { continue }
      if near.last()?.to == hit.to {
        near[near.size - 1].total += hit.score
      } else {
        near.push(Near { to: hit.to, total: hit.score })
      }
    }
  }

  combine(edit near)
  for search in long {
    findings = search.stock else continue
    far_limit += findings.best
    for edit clause in near {
      if hit_in(findings.hits, clause.to)?.score == findings.best { clause.total += findings.best }
    }
  }

  for sentence in short {
    var near_holders = 0
    for edit clause in near {
      if not sentence.is_in(clause.to) { continue }
      clause.total += sentence.score
      near_holders += 1
    }

    if near_holders < sentence.holders.size { far_limit += sentence.score }
  }

  Totals { near, far_limit }
}

// Leaves one item for each clause, in order.
fn combine(edit near: List<Near>) {
  near.sort_with((a, b) => a.to < b.to)
  for at in reverse 1..near.size {
    if near[at - 1].to == near[at].to { near[at - 1].total += near[at].total }
  }

  near.dedup_by(clause => clause.to)
}

// The hits have to be in order.
fn hit_in(hits: [Hit], to: u32) -> Hit? {
  hit = try hits.get(hits.partition_point(other => other.to < to))
  if hit.to == to { hit } else { none }
}

fn Totals.candidates_for_long(self, compared: Comparison, from: Int, search: Search) -> Candidates {
  findings = search.findings()
  best = findings.best
  if search.stock is not none {
    listed = @near.filter_map(
      clause => Candidate.of(try hit_in(findings.hits, clause.to), best, clause.total)
    )
    if listed.size == findings.hits.size { return Candidates.all(listed) }
    return Candidates.with_more(listed, best, @far_limit - best)
  }

  // Wherever it isn't word for word, it may have come close. Its hits are in order, as they all
  // tie.
  if findings.is_partial and @near.size <= max_guesses {
    listed = @near.map(clause => {
      hit = hit_in(findings.hits, clause.to) else Hit { to: clause.to, score: best - 1 }
      Candidate.of(hit, best, clause.total)
    })

    return Candidates.with_more(listed, best - 1, @far_limit)
  }

  var listed = List<Candidate>(), best_far: u32 = 0
  for hit in search.unchecked(compared, from) + findings.hits[..findings.checked] {
    if @near.get(@near.partition_point(clause => clause.to < hit.to)) is some(clause)
        and clause.to == hit.to {
      listed.push(Candidate.of(hit, best, clause.total))
    } else {
      best_far = max(best_far, hit.score)
    }
  }

  if best_far == 0 {
    Candidates.all(listed)
  } else {
    Candidates.with_more(listed, best_far, @far_limit)
  }
}

fn Totals.candidates_for_short(self, short: Short) -> Candidates {
  listed = @near.filter_map(clause => {
    if short.is_in(clause.to) {
      Candidate { to: clause.to, score: short.score, context: clause.total - short.score }
    } else {
      none
    }
  })

  if listed.size == short.holders.size { return Candidates.all(listed) }
  Candidates.with_more(listed, short.score, @far_limit - short.score)
}
