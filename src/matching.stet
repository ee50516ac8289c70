// Decides between passages that compete for the same words of the new draft.
//
// The best candidates go first, and the words that they pair are then hidden from worse ones. That
// keeps a deleted clause from being matched to a similar clause that was there all along. Equally
// good candidates never block each other, so a tie isn't settled by the order of the clauses.
//
// The turns have to be taken in order, but two facts let most of the aligning be done in advance,
// on every core. Hiding words never raises a score, and it doesn't change an alignment that pairs
// none of them.
part turns

import parallel
import ./align { Alignment, Word, perfect_score }
import ./comparison { Comparison, Hit, Match }
import ./prose { Span }
import ./restatements
import ./statuses
import ./word_set { Footprint, WordSet, no_footprint }

// A sentence stays with the rest of its clause despite two replaced words, which cost 3 points
// each, even if there's an exact copy of it elsewhere.
const max_context_bonus = 7

// A new clause that a passage may have gone to. `context` is how much the rest of the old clause
// scores there. `score` may be too high, which costs time but doesn't change the outcome.
// The fields are narrow because a draft that's written from a template has millions of these.
pub data Candidate { to: u32, score: u32, context: u32 }

// `total` is what the whole old clause scores there, which counts a hit if it's its passage's
// `best`.
pub fn Candidate.of(hit: Hit, best: u32, total: u32) -> Candidate {
  Candidate {
    to: hit.to,
    score: hit.score,
    context: if hit.score == best { total - best } else { total },
  }
}

// A passage's remaining candidates. Some may not be listed yet, and none of those outranks
// `unlisted`.
pub type Candidates { listed: Heap<Candidate>, unlisted: Rank }

type Rank = Int
const no_rank = -1

pub fn Candidates.all(take listed: List<Candidate>) -> Candidates {
  Candidates { listed: Heap.of(listed, outranks), unlisted: no_rank }
}

// The others have at most this score and this context.
pub fn Candidates.with_more(take listed: List<Candidate>, score: u32, context: u32) -> Candidates {
  Candidates { listed: Heap.of(listed, outranks), unlisted: rank(score, context) }
}

fn Candidates.best_rank(self) -> Rank { max(@listed.peek()?.rank() else no_rank, @unlisted) }

fn Candidates.needs_unlisted(self) -> Bool { @unlisted != no_rank and @best_rank() == @unlisted }

fn Candidates.add_unlisted(edit self, more: [Candidate]) {
  for candidate in more { @listed.push(candidate, outranks) }
  @unlisted = no_rank
}

// What a match needs in order to be believed. One that scores less than the passage's `best` only
// leads because of the rest of its clause, so it mustn't use the words that speak for it.
pub data Standard { min_score: u32, must_be_distinctive: Bool, best: u32 = 0 }

// A match that could be anywhere in the new draft needs 60% of a perfect score.
pub fn strict(passage: Span) -> Standard {
  min_score = (3 * perfect_score(passage.length())).ceil_div(5)
  Standard { min_score: u32(min_score), must_be_distinctive: true }
}

// A passage that was found in a new clause. The runs are positions in the two whole clauses, and
// `sharers` counts the links to the very same stretch.
pub data Link { passage: Span, to: u32, sharers: u32, found: Alignment }

// A link always pairs at least one word.
claim every link: Link { link.found.first.length > 0 }

pub fn Link.old_stretch(self) -> Span { @found.query_stretch() }
pub fn Link.new_stretch(self) -> Span { @found.target_stretch() }

pub fn Link.pairs_old_word(self, at: Int) -> Bool {
  claim result == @has_old_pair(at)

  @found.any_run(run => run.in_query().has(at))
}

pub fn Link.pairs_new_word(self, at: Int) -> Bool {
  claim result == @has_new_pair(at)

  @found.any_run(run => run.in_target().has(at))
}

// The same for claims, whose sums can't overflow.
pub spec fn Link.has_old_pair(self, at: Int) -> Bool {
  @found.first.query <= at < @found.first.query + @found.first.length
    or any run in @found.later { run.query <= at < run.query + run.length }
}

pub spec fn Link.has_new_pair(self, at: Int) -> Bool {
  @found.first.target <= at < @found.first.target + @found.first.length
    or any run in @found.later { run.target <= at < run.target + run.length }
}

pub spec fn Link.spans_old(self, at: Int) -> Bool {
  last = @found.later.last() else @found.first
  @found.first.query <= at < last.query + last.length
}

// Whether the link's new stretch overlaps the words from `start` up to `end`.
pub spec fn Link.touches_new(self, start: Int, end: Int) -> Bool {
  last = @found.later.last() else @found.first
  @found.first.target < end and start < last.target + last.length
}

pub spec fn Link.is_within_stretch(self) -> Bool {
  last = @found.later.last() else @found.first
  every run in [@found.first] + @found.later {
    @found.first.target <= run.target and run.target + run.length <= last.target + last.length
  }
}

// Picks a sentence's links from those of its clause.
pub fn links_in(links: [Link], sentence: Span) -> [Link] {
  later = links[links.partition_point(link => link.passage.start < sentence.start)..]
  later[..later.partition_point(link => link.passage.start < sentence.end)]
}

// Whether any of a clause's links takes this sentence to these words of a new clause.
pub fn went_to(links: [Link], sentence: Span, to: Int, words: Span) -> Bool {
  links_in(links, sentence).any(link => link.to == to and link.new_stretch().overlaps(words))
}

// When copies of a sentence all match one stretch, some of them may really have been reworded, and
// there's no telling which. So each stays open until it has as many links as there are copies.
data Progress { links: u32 = 0, most_sharers: u32 = 1 }

fn Progress.is_settled(self) -> Bool { @links >= @most_sharers }

fn Progress.add(edit self, sharers: u32) {
  @links += 1
  @most_sharers = max(@most_sharers, sharers)
}

// A passage, such as a sentence, and the new clauses that it may have gone to. `prepared` is the
// best candidate's alignment from before any turn, and `is_believed` says if that met the standard.
// That candidate is the `leader`, and isn't among the `others`.
pub type Proposal {
  passage: Span,
  standard: Standard,
  progress: Progress,
  leader: Candidate,
  is_believed: Bool,
  is_queued: Bool = true,
  prepared: Alignment?,
  others: Candidates,
}

pub type Matcher {
  // Each old clause's links, in the order of their passages, with a sentence before its phrases.
  pub readonly links: List<List<Link>>,

  // The new draft's words that no search may use: those that a link pairs, and any that are
  // withheld.
  pub readonly hidden: WordSet,
  stage: Stage,
}

// A status belongs to its row, so it has to wait until the rows are paired. Until then the old
// draft's aren't searched for, and these of the new draft are withheld for them.
type Stage = withholding(List<(Int, Span)>) | released

pub fn Matcher.new(compared: Comparison) -> Matcher {
  links = List.filled_by(compared.old_draft.clauses.size, _ => List<Link>())
  withheld = statuses.surviving(compared.old_draft, compared.new_draft, compared.keywords)
  var hidden = WordSet.new(compared.new_draft)
  for (to, span) in withheld { hidden.add_span(to, span) }
  Matcher { links, hidden, stage: :withholding(withheld) }
}

pub fn Matcher.release_statuses(edit self) {
  :withholding(withheld) = replace(edit @stage, Stage.released) else return
  for (to, span) in withheld { @hidden.remove_span(to, span) }
}

// Returns the new draft's words that a link pairs.
pub fn Matcher.paired(self) -> read WordSet {
  if @stage is not :released { panic("the statuses are released first") }
  @hidden
}

// Whether a passage is a status that mustn't be searched for. A bare one never is, even once the
// others are released, since it could match anywhere.
pub fn Matcher.holds_back(self, compared: Comparison, from: Int, passage: Span) -> Bool {
  (source, keywords) = (compared.old_prose(from), compared.keywords)
  compound = source.cut_compound_around(passage) else return false
  statuses.all(source, compound, keywords).has(passage)
    and (@stage is :withholding(_) or keywords.make_up(source.words_in(passage)))
}

// Hides just these words until `restore` is called, and returns those that were hidden before.
pub fn Matcher.hide_only(edit self, take words: WordSet) -> WordSet { replace(edit @hidden, words) }

// `has_gained` says which old clauses have more links than when `hide_only` returned those words.
pub fn Matcher.restore(edit self, take earlier: WordSet, has_gained: [Bool]) {
  @hidden = earlier
  for from, links in @links {
    if not has_gained[from] { continue }
    for link in links { _ = @hidden.add(link.to, link.found) }
  }
}

// Adds links that needed no turn.
pub fn Matcher.add_links(edit self, from: Int, take more: List<Link>) {
  if more.is_empty() { return }

  for link in more { _ = @hidden.add(link.to, link.found) }
  @links[from].append(more)
  @links[from].sort_with((a, b) => order(a.passage) < order(b.passage))
}

// Returns where a passage went. If it has several links, only the editor can choose between them.
pub fn Matcher.trail(self, from: Int, passage: Span) -> [Link] {
  from self

  links = @links[from]
  start = links.partition_point(link => order(link.passage) < order(passage))
  links[start..].first_items(links[start..].partition_point(link => link.passage == passage))
}

fn order(passage: Span) -> (Int, Int) { (passage.start, -passage.length()) }

fn Matcher.progress(self, from: Int, passage: Span) -> Progress {
  var progress = Progress {}
  for link in @trail(from, passage) { progress.add(link.sharers) }
  progress
}

pub fn Matcher.is_settled(self, from: Int, passage: Span) -> Bool {
  @progress(from, passage).is_settled()
}

// Returns none if the passage can't get another link.
pub fn Matcher.propose(
  self,
  compared: Comparison,
  from: Int,
  passage: Span,
  standard: Standard,
  take candidates: List<Candidate>,
) -> Proposal? {
  @propose_with(compared, from, passage, standard, Candidates.all(candidates), none, () => [])
}

// The same, where `list_rest` returns the unlisted candidates. `known` saves aligning the passage
// with that clause again, and has to be its best match there while all words are free.
pub fn Matcher.propose_with(
  self,
  compared: Comparison,
  from: Int,
  passage: Span,
  standard: Standard,
  take others: Candidates,
  take known: Match?,
  list_rest: fn() -> List<Candidate>,
) -> Proposal? {
  progress = @progress(from, passage)
  if progress.is_settled() or @holds_back(compared, from, passage) { return none }

  loop {
    if others.needs_unlisted() { others.add_unlisted(list_rest()) }
    leader = try others.listed.pop(outranks)
    if not (known is some(had) and had.to == leader.to and not @hidden.blocks(had.to, had.found)) {
      located = @align_with_free_words(compared, from, passage, leader.to, standard) else continue
      known = located
    }

    score = try known?.found.score
    if score < leader.score {
      others.listed.push(Candidate { ..leader, score }, outranks)
      continue
    }

    Match { found, .. } = try take known
    is_believed = standard.believes(compared, from, passage, leader.to, found)

    // A doubtful leader often loses, and it's better to look for the rest here than during a turn.
    is_doubtful = not is_believed or 4 * Int(score) < 3 * perfect_score(passage.length())
    if is_doubtful and others.unlisted != no_rank { others.add_unlisted(list_rest()) }
    if others.listed.is_empty() { others.listed = Heap() }  // This frees its memory.
    return Proposal { passage, standard, progress, leader, is_believed, prepared: found, others }
  }
}

fn Standard.believes(
  self,
  compared: Comparison,
  from: Int,
  passage: Span,
  to: u32,
  found: Alignment,
) -> Bool {
  if @must_be_distinctive and not compared.is_distinctive(from, passage, found) { return false }
  found.score >= @best or not compared.suits_a_neighbor(from, passage, to, found.target_stretch())
}

// Orders by the score with a limited bonus for the context, then with all of it, and then alone.
// A passage has at most 200 words, so its score fits in 10 bits.
fn rank(score: u32, context: u32) -> Rank {
  require score < 1 << 10

  total = Int(score) + context
  (min(total, score + max_context_bonus) << 44) | (total << 10) | score
}

fn Candidate.rank(self) -> Rank { rank(@score, @context) }

fn outranks(a: Candidate, b: Candidate) -> Bool { a.rank() > b.rank() }

fn Matcher.align_with_free_words(
  self,
  compared: Comparison,
  from: Int,
  passage: Span,
  to: u32,
  standard: Standard,
) -> Match? {
  located = @best_free_stretch(compared, from, passage, to, standard)
  if located is some(best) and best.found.score > restatements.score(passage.length()) {
    return located
  }

  @free_restatement(compared, from, passage, to) else located
}

// Only a whole sentence can be restated.
fn Matcher.free_restatement(
  self,
  compared: Comparison,
  from: Int,
  passage: Span,
  to: u32,
) -> Match? {
  (source, target) = (compared.old_prose(from), compared.new_prose(to))
  if source.sentences_around(passage) != passage { return none }

  for sentence in target.sentences {
    var found = restatements.pair(
      compared.keywords,
      source.words_in(passage),
      target.words_in(sentence),
      at => not @hidden.has(to, sentence.start + at),
    ) else continue
    found.shift(passage.start, sentence.start)
    return Match { to, found }
  }

  none
}

fn Matcher.best_free_stretch(
  self,
  compared: Comparison,
  from: Int,
  passage: Span,
  to: u32,
  standard: Standard,
) -> Match? {
  wording = compared.new_prose(to)
  hidden_count = @hidden.count(to, wording.whole())
  if hidden_count == 0 {
    return compared.locate(from, passage, to, standard.min_score)
  }

  if perfect_score(wording.words.size - hidden_count) < standard.min_score { return none }

  part = @hidden.free_part(to, wording.whole())
  visible = @hidden.hide(to, wording.words, part)
  compared.locate_in(from, passage, to, visible, part.start, standard.min_score)
}
