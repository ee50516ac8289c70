// Finds the words that a comment is about, and where they went.
import ./align { Word }
import ./comments { Comment }
import ./comparison { Comparison }
import ./matching { Link }
import ./prose { Prose, Span }
import ./repeats
import ./tracking { Tracking }
import ./verdict

pub table Reason  | message: Str {
  unknown_clause  | "the old draft has no such clause"
  empty_clause    | "the clause has no words to follow"
  clause_vanished | "the clause's words weren't found in the new draft"
  quote_vanished  | "the quoted words weren't found in the new draft"
  by_choice       | "the editor chose none of the candidates"
}

pub type Quote = absent | found | not_found

// The old words that a comment is about: each place that its quote appears, or the whole clause.
pub data Anchor { from: Int, spans: List<Span>, quote: Quote }

pub type Placement =
  | orphaned(Reason)
  | sure(anchor: Anchor, to: Int)
  | undecided(anchor: Anchor, candidates: List<Int>)

pub fn place(tracked: Tracking, comment: Comment) -> Placement {
  compared = tracked.compared
  from = compared.old_draft.find(comment.clause) else return :orphaned(:unknown_clause)
  source = compared.old_prose(from)
  if source.words.is_empty() { return :orphaned(:empty_clause) }

  anchor = Anchor.new(from, source, compared.vocabulary.look_up(comment.quote))
  reached = tracking.destinations(tracked.links[from])
  tallies = anchor.spans.map(span => tally(tracked, from, span, reached))
  match verdict.decide(tallies, reached.size) {
    :sure(at) => :sure(anchor, reached[at])
    :undecided(candidates) => :undecided(anchor, candidates.map(at => reached[at]))
    :gone => {
      copies = Set.of(anchor.spans.flat_map(span => exact_copies(compared, from, span)))
      if not copies.is_empty() { return :undecided(anchor, copies.keys().sorted()) }
      :orphaned(if anchor.quote is :found { :quote_vanished } else { :clause_vanished })
    }
  }
}

// Reviewers misquote, so half of a perfect score is enough.
fn Anchor.new(from: Int, source: Prose, quote: [Word]) -> Anchor {
  if quote.is_empty() {
    return Anchor { from, spans: [source.whole()], quote: :absent }
  }

  stretches = align.best_stretches(quote, source.words, align.perfect_score(quote.size) / 2)
  if stretches.is_empty() {
    return Anchor { from, spans: [source.whole()], quote: :not_found }
  }

  Anchor { from, spans: stretches.map(found => found.target_stretch()), quote: :found }
}

pub fn Anchor.overlaps(self, other: Span) -> Bool { @spans.any(span => span.overlaps(other)) }

// Counts how many of these words went to each of `clauses`, which are in order. A word that was
// itself replaced goes with the passage around it.
pub fn tally(tracked: Tracking, from: Int, span: Span, clauses: [Int]) -> List<Int> {
  var counts = List.filled(clauses.size, 0), outer = tracked.links[from][..0]
  for trail in tracked.trails(from) {
    passage = trail[0].passage
    shared = span.shared_length(passage)

    // A phrase's trail comes after its sentence's, and overrides it.
    if outer.first() is some(link) and link.passage.overlaps(passage) {
      credit(edit counts, clauses, outer, -shared)
    } else {
      outer = trail
    }

    credit(edit counts, clauses, trail, shared)
  }

  counts
}

fn credit(edit counts: [Int], clauses: [Int], trail: [Link], word_count: Int) {
  for link in trail {
    at = clauses.partition_point(to => to < link.to)
    if clauses.get(at) == Int(link.to) { counts[at] += word_count }
  }
}

// Returns the new clauses that have these sentences word for word, having got them from other old
// clauses. Only the editor knows whether this copy was deleted or folded into one of those.
fn exact_copies(compared: Comparison, from: Int, span: Span) -> List<Int> {
  sentences = compared.old_prose(from).sentences
    .filter(sentence => sentence.overlaps(span) and not repeats.is_short(sentence))
  var counts = Map<Int, Int>()
  for sentence in sentences {
    for hit in compared.hits(from, sentence, align.perfect_score(sentence.length())) {
      counts.increment(hit.to)
    }
  }

  counts.keys().filter(to => counts.get(to) == sentences.size)
}
