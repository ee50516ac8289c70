// Finds the words that a comment is about, and where they went.
part proofs/placement

import ./align { Word }
import ./comments { Comment }
import ./comparison { Comparison }
import ./homes { Homes }
import ./matching { Link }
import ./prose { Prose, Span }
import ./quotes
import ./repeats
import ./tracking { Tracking }
import ./verdict

pub table Reason  | message: Str {
  unknown_clause  | "the old draft has no such clause"
  empty_clause    | "the clause has no words to follow"
  clause_vanished | "the clause's words weren't found in the new draft"
  quote_vanished  | "the quoted words weren't found in the new draft"
  by_choice       | "the editor chose none of the candidates"
}

pub type Quote = absent | found | not_found

// The old words that a comment is about: each place that its quote appears, or the whole clause.
pub data Anchor { from: Int, spans: List<Span>, quote: Quote } where spans.size > 0

// What a comment is about. Its one anchor is in the clause that it cites, unless its quote is in a
// subclause, and then there's one for each that matches best.
pub data Subject { cited: Int, anchors: List<Anchor> }

// Where a comment goes, whatever it's about.
pub type Outcome = orphaned(Reason) | sure(to: Int) | undecided(candidates: List<Int>)

// How a comment fares on one of the clauses that it cites.
pub data Placement { subject: Subject, outcome: Outcome }

pub fn Outcome.home(self) -> Int? {
  if self is :sure(to) { to } else { none }
}

// Returns the clause that the comment goes to, or those that it's offered.
pub fn Outcome.destinations(self) -> List<Int> {
  match self {
    :orphaned(_) => []
    :sure(to) => [to]
    :undecided(candidates) => candidates
  }
}

// Returns a placement for each clause that a comment cites, or none if any of them is unknown.
pub fn place(tracked: Tracking, old_homes: Homes, comment: Comment) -> List<Placement> {
  // Each clause is followed as if the comment cited it alone, with the same quote.
  spec all_cited = tracked.compared.old_draft.find_all(comment.clause)
  claim result.size == all_cited.size and cite_once(result)
  claim every at, cited in all_cited {
    result[at] == place_clause(tracked, old_homes, cited, comment.quote)
  }

  tracked.compared.old_draft.find_all(comment.clause)
    .map(cited => place_clause(tracked, old_homes, cited, comment.quote))
}

fn place_clause(tracked: Tracking, old_homes: Homes, cited: Int, quote: Str) -> Placement {
  claim result.subject == Subject.new(tracked.compared, cited, quote)

  // A comment goes where its quote went, or else with its section.
  claim result.outcome
    == if result.subject.is_whole_section() {
      old_homes.outcomes[cited]
    } else {
      reconcile(result.subject.anchors.map(anchor => outcome_of(tracked, anchor)))
    }

  subject = Subject.new(tracked.compared, cited, quote)
  outcome = if subject.is_whole_section() {
    old_homes.outcomes[cited]
  } else {
    reconcile(subject.anchors.map(anchor => outcome_of(tracked, anchor)))
  }

  Placement { subject, outcome }
}

// Whether a comment with these placements is waiting for the editor.
pub fn is_waiting(placements: [Placement]) -> Bool {
  placements.any(placed => placed.outcome is :undecided(_))
}

pub fn is_relocated(placements: [Placement]) -> Bool {
  not is_waiting(placements) and placements.any(placed => placed.outcome is :sure(_))
}

// Whether no two of a comment's placements are for the same clause.
pub spec fn cite_once(placements: [Placement]) -> Bool {
  every later in 0..placements.size {
    every earlier in 0..later {
      placements[earlier].subject.cited != placements[later].subject.cited
    }
  }
}

pub fn Subject.is_whole_section(self) -> Bool { @anchors.all(anchor => anchor.quote is not :found) }

fn Subject.new(compared: Comparison, cited: Int, quote: Str) -> Subject {
  spec best = quotes.best_subclauses(compared, cited, compared.vocabulary.look_up(quote))
  claim result.cited == cited and result.anchors.size > 0
  claim result.anchors.map(anchor => anchor.from) == if best.is_empty() { [cited] } else { best }

  words = compared.vocabulary.look_up(quote)
  var sources = quotes.best_subclauses(compared, cited, words)
  if sources.is_empty() { sources.push(cited) }
  Subject { cited, anchors: sources.map(from => Anchor.new(from, compared.old_prose(from), words)) }
}

// Returns where a comment goes if its quote is in several clauses, which have these outcomes.
fn reconcile(outcomes: [Outcome]) -> Outcome {
  proved require outcomes.size > 0

  // Unless they all fare alike, the editor is asked, and is offered every destination.
  claim (every outcome in outcomes { outcome == result })
    or (result is :undecided(candidates) and every outcome in outcomes {
      every to in outcome.destinations() { candidates.has(to) }
    })

  claim if every outcome in outcomes { outcome == outcomes[0] } { result == outcomes[0] }

  if outcomes.all(outcome => outcome == outcomes[0]) { return outcomes[0] }
  Outcome.ask(outcomes.flat_map(outcome => outcome.destinations()))
}

// Offers each of the clauses once, in order.
pub fn Outcome.ask(take clauses: List<Int>) -> Outcome {
  claim result is :undecided(candidates)
    and (every to in old clauses { candidates.has(to) })
    and every to in candidates { (old clauses).has(to) }

  clauses.sort()
  clauses.dedup()
  :undecided(clauses)
}

// Returns where a comment on these words goes.
pub fn outcome_of(tracked: Tracking, anchor: Anchor) -> Outcome {
  // Unless the clause is empty, that's decided by where those words went.
  claim if tracked.compared.old_prose(anchor.from).words.is_empty() {
    result == :orphaned(:empty_clause)
  } else {
    (copies, old_copies) = tracked.compared.repeats.copies(anchor.from)
    if old_copies < 2 or old_copies <= copies.size {
      is_right_place(tracked, anchor, result)
    } else {
      is_left_to_editor(tracked, anchor, result)
    }
  }

  // If fewer copies of its clause remain, it never moves by itself, and is offered all of those.
  claim if not tracked.compared.old_prose(anchor.from).words.is_empty() {
    (copies, old_copies) = tracked.compared.repeats.copies(anchor.from)
    old_copies < 2 or old_copies <= copies.size or match result {
      :sure(_) => false
      :undecided(candidates) => every to in copies { candidates.has(to) }
      :orphaned(_) => copies.is_empty()
    }
  }

  if tracked.compared.old_prose(anchor.from).words.is_empty() { return :orphaned(:empty_clause) }

  (copies, old_copies) = tracked.compared.repeats.copies(anchor.from)
  if old_copies > 1 and copies.size < old_copies {
    leave_to_editor(tracked, anchor, copies)
  } else {
    follow(tracked, anchor)
  }
}

// If clauses had the same words and fewer `copies` remain, the words can't say which of them went.
fn leave_to_editor(tracked: Tracking, anchor: Anchor, copies: [u32]) -> Outcome {
  claim is_left_to_editor(tracked, anchor, result)
  claim result is not :sure(_)
  claim every to in copies { result is :undecided(candidates) and candidates.has(to) }

  placed = follow(tracked, anchor)
  var candidates = copies.map(to => Int(to))
  match placed {
    :sure(to) => candidates.push(to)
    :undecided(leaders) => candidates.extend(leaders)
    :orphaned(_) => if copies.is_empty() { return placed }
  }

  candidates.sort()
  candidates.dedup()
  proof leaders_are_offered(tracked, anchor, placed, candidates)
  :undecided(candidates)
}

// Whether the editor is offered every clause that leads, unless none of the words went anywhere.
spec fn is_left_to_editor(tracked: Tracking, anchor: Anchor, placed: Outcome) -> Bool {
  opaque

  trails = trails_of(tracked, anchor.from)
  match placed {
    :sure(_) => false
    :undecided(candidates) => every span in anchor.spans {
      every to: u32 { candidates.has(to) or not leads(trails, span, to) }
    }
    :orphaned(_) => is_right_place(tracked, anchor, placed)
  }
}

// Whether a placement obeys the rule, given where the links say that the anchor's words went.
spec fn is_right_place(tracked: Tracking, anchor: Anchor, placed: Outcome) -> Bool {
  opaque

  trails = trails_of(tracked, anchor.from)
  match placed {
    // A comment only moves by itself to a clause that got more of its words than any other did.
    :sure(to) => anchor.has_winner(trails, to)

    // The editor is only asked if there's no such clause, and is offered every one that leads.
    :undecided(candidates) => every to: u32 { anchor.is_open(trails, candidates, to) }

    // It's only given up if none of its words went anywhere.
    :orphaned(_) => every span in anchor.spans {
      every to: u32 { words_to(trails, span, to) == 0 }
    }
  }
}

spec fn trails_of(tracked: Tracking, from: Int) -> List<[Link]> {
  if 0 <= from < tracked.links.size {
    tracked.links[from].chunks_by(link => link.passage)
  } else {
    []
  }
}

// Whether a clause got more words than any other did, at each place that the quote appears.
spec fn Anchor.has_winner(self, trails: [[Link]], to: Int) -> Bool {
  every span in @spans {
    words_to(trails, span, to) > 0 and every other: u32 {
      other == to or words_to(trails, span, other) < words_to(trails, span, to)
    }
  }
}

// Whether a clause isn't a clear winner, and is a candidate if it leads anywhere.
spec fn Anchor.is_open(self, trails: [[Link]], candidates: [Int], to: Int) -> Bool {
  not @has_winner(trails, to)
    and (candidates.has(to) or every span in @spans { not leads(trails, span, to) })
}

spec fn leads(trails: [[Link]], span: Span, to: Int) -> Bool {
  words_to(trails, span, to) > 0
    and every other: u32 { words_to(trails, span, other) <= words_to(trails, span, to) }
}

// How many of these words went to a clause. A word goes with the last passage that has it.
spec fn words_to(trails: [[Link]], span: Span, to: Int) -> Int {
  opaque

  range_list(span.start, span.end).count(at => reaches(trails, owner(trails, trails.size, at), to))
}

// The last of the first `count` trails whose passage has a word, or -1 if there's none.
spec fn owner(trails: [[Link]], count: Int, at: Int) -> Int {
  claim -1 <= result < max(count, 0)

  if count <= 0 { return -1 }
  has_word = count <= trails.size
    and trails[count - 1].size > 0
    and trails[count - 1][0].passage.start <= at < trails[count - 1][0].passage.end
  if has_word { count - 1 } else { owner(trails, count - 1, at) }
}

spec fn reaches(trails: [[Link]], trail: Int, to: Int) -> Bool {
  opaque

  0 <= trail < trails.size and any link in trails[trail] { link.to == to }
}

fn follow(tracked: Tracking, anchor: Anchor) -> Outcome {
  claim is_right_place(tracked, anchor, result) by {
    unfold is_right_place(tracked, anchor, result)
  }

  claim if result is :sure(to) { 0 <= to <= u32.max_value() }

  reached = tracking.destinations(tracked.links[anchor.from])
  tallies = anchor.spans.map(span => tally(tracked, anchor.from, span, reached))
  spec trails = trails_of(tracked, anchor.from)
  proof only_destinations_get_words(tracked.links[anchor.from], reached, anchor.spans)
  prove are_tallies(tallies, trails, anchor.spans, reached)
  decided = verdict.decide(tallies, reached.size)
  proof verdicts_are_about_words(tallies, trails, anchor, reached)
  match decided {
    :sure(at) => :sure(reached[at])
    :undecided(candidates) => {
      offered = candidates.map(at => reached[at])
      prove every n, at in candidates { offered[n] == reached[at] }
      prove every to: u32 { anchor.is_open(trails, offered, to) } by {
        prove anchor.spans.size > 0 and tallies.size > 0
        if reached.find(to) is some(at) {
          prove not anchor.has_winner(trails, to)
          prove candidates.has(at) or every n, span in anchor.spans {
            not verdict.leads(tallies[n], at) and not leads(trails, span, to)
          }
        } else {
          prove every span in anchor.spans { words_to(trails, span, to) == 0 }
          prove words_to(trails, anchor.spans[0], to) == 0
        }
      }

      :undecided(offered)
    }
    :gone => {
      copies =
        Set.of(anchor.spans.flat_map(span => exact_copies(tracked.compared, anchor.from, span)))
      if not copies.is_empty() { return :undecided(copies.keys().sorted()) }
      :orphaned(if anchor.quote is :found { :quote_vanished } else { :clause_vanished })
    }
  }
}

// Reviewers misquote, so half of a perfect score is enough.
fn Anchor.new(from: Int, source: Prose, quote: [Word]) -> Anchor {
  claim result.from == from

  if quote.is_empty() {
    return Anchor { from, spans: [source.whole()], quote: :absent }
  }

  stretches = align.best_stretches(quote, source.words, align.perfect_score(quote.size) / 2)
  if stretches.is_empty() {
    return Anchor { from, spans: [source.whole()], quote: :not_found }
  }

  Anchor { from, spans: stretches.map(found => found.target_stretch()), quote: :found }
}

pub fn Anchor.overlaps(self, other: Span) -> Bool { @spans.any(span => span.overlaps(other)) }

// Counts how many of these words went to each of `clauses`, which are in order. A word that was
// itself replaced goes with the passage around it.
pub fn tally(tracked: Tracking, from: Int, span: Span, clauses: [Int]) -> List<Int> {
  proved require tracking.rises(clauses)
  claim result.size == clauses.size
  claim every at, to in clauses { result[at] == words_to(trails_of(tracked, from), span, to) }

  trails = tracked.trails(from)
  owners = find_owners(trails, span)
  var owned = List.filled(trails.size, 0), counts = List.filled(clauses.size, 0)
  for done, trail in owners {
    invariant owned.size == trails.size
      and every n in 0..trails.size { owned[n] == owners[..done].count_of(n) }

    if trail >= 0 { owned[trail] += 1 }
  }

  for done, word_count in owned {
    invariant every at, to in clauses { counts[at] == words_before(trails, owners, done, to) }

    if word_count > 0 { credit(edit counts, clauses, trails[done], word_count) }
    prove every to in clauses {
      words_before(trails, owners, done + 1, to)
        == words_before(trails, owners, done, to)
          + if trails[done].any(link => link.to == to) { word_count } else { 0 }
    } by {
      one_more_trail(trails, owners, done, to)
    }
  }

  prove every to in clauses {
    words_before(trails, owners, trails.size, to) == words_to(trails, span, to)
  } by {
    all_trails_count(trails, span, owners, to)
  }

  counts
}

// Returns the position of the trail that each word goes with, or -1 if it has none.
fn find_owners(trails: [[Link]], span: Span) -> List<Int> {
  claim result.size == span.end - span.start
  claim every at, found in result { found == owner(trails, trails.size, span.start + at) }

  var owners = List.filled(span.length(), -1)
  for done, trail in trails {
    // A phrase's trail comes after its sentence's, and overrides it.
    (start, end) = (max(trail[0].passage.start, span.start), min(trail[0].passage.end, span.end))
    if start < end { owners[start - span.start..end - span.start].fill(done) }
  }

  owners
}

fn credit(edit counts: [Int], clauses: [Int], trail: [Link], word_count: Int) {
  proved require tracking.rises(clauses) and counts.size == clauses.size
  claim every at, to in clauses {
    counts[at] == (old counts)[at] + if trail.any(link => link.to == to) { word_count } else { 0 }
  }

  reached = tracking.destinations(trail)
  for done, to in reached {
    invariant every at, other in clauses {
      counts[at] == (old counts)[at] + if reached[..done].has(other) { word_count } else { 0 }
    }

    at = clauses.partition_point(other => other < to)
    if clauses.get(at) == to { counts[at] += word_count }
  }
}

// Returns the new clauses that have these sentences word for word, having got them from other old
// clauses. Only the editor knows whether this copy was deleted or folded into one of those.
fn exact_copies(compared: Comparison, from: Int, span: Span) -> List<Int> {
  sentences = compared.old_prose(from).sentences
    .filter(sentence => sentence.overlaps(span) and not repeats.is_short(sentence))
  var counts = Map<Int, Int>()
  for sentence in sentences {
    hits = compared.hits(from, sentence, align.perfect_score(sentence.length()))
    if hits.is_empty() { return [] }
    for hit in hits { counts.increment(hit.to) }
  }

  counts.keys().filter(to => counts.get(to) == sentences.size)
}
