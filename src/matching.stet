// Decides between passages that compete for the same words of the new draft.
//
// The best candidates go first, and the words that they pair are then hidden from worse ones. That
// keeps a deleted clause from being matched to a similar clause that was there all along. Equally
// good candidates never block each other, so a tie isn't settled by the order of the clauses.
//
// The turns have to be taken in order, but two facts let most of the aligning be done in advance,
// on every core. Hiding words never raises a score, and it doesn't change an alignment that pairs
// none of them.
import parallel
import ./align { Alignment, perfect_score }
import ./comparison { Comparison, Match }
import ./prose { Span }
import ./taken { Taken }

// A sentence stays with the rest of its clause despite two replaced words, which cost 3 points
// each, even if there's an exact copy of it elsewhere.
const max_context_bonus = 7

// A new clause that a passage may have gone to. `context` is how much the rest of the old clause
// scores there. `score` may be too high, which costs time but doesn't change the outcome.
// The fields are narrow because a draft that's written from a template has millions of these.
pub data Candidate { to: u32, score: u32, context: u32 }

// What a match needs in order to be believed.
pub data Standard { min_score: u32, must_be_distinctive: Bool }

// A match that could be anywhere in the new draft needs 60% of a perfect score.
pub fn strict(passage: Span) -> Standard {
  min_score = (3 * perfect_score(passage.length())).ceil_div(5)
  Standard { min_score: u32(min_score), must_be_distinctive: true }
}

// A passage that was found in a new clause. The runs are positions in the two whole clauses, and
// `sharers` counts the links to the very same stretch.
pub data Link { passage: Span, to: u32, sharers: u32, found: Alignment }

pub fn Link.old_stretch(self) -> Span { @found.query_stretch() }
pub fn Link.new_stretch(self) -> Span { @found.target_stretch() }
pub fn Link.pairs_old_word(self, at: Int) -> Bool { @found.any_run(run => run.in_query().has(at)) }
pub fn Link.pairs_new_word(self, at: Int) -> Bool { @found.any_run(run => run.in_target().has(at)) }

// When copies of a sentence all match one stretch, some of them may really have been reworded, and
// there's no telling which. So each stays open until it has as many links as there are copies.
data Progress { links: u32 = 0, most_sharers: u32 = 1 }

fn Progress.is_settled(self) -> Bool { @links >= @most_sharers }

fn Progress.add(edit self, sharers: u32) {
  @links += 1
  @most_sharers = max(@most_sharers, sharers)
}

// A passage, such as a sentence, and the new clauses that it may have gone to. `prepared` is the
// leader's alignment as it was before any turn, and `is_believed` says if that met the standard.
pub type Proposal {
  passage: Span,
  standard: Standard,
  progress: Progress,
  leader: Candidate,
  is_believed: Bool,
  prepared: Alignment?,
  others: Heap<Candidate>,
}

pub type Matcher {
  // Each old clause's links, in the order of their passages, with a sentence before its phrases.
  pub readonly links: List<List<Link>>,
  pub readonly taken: Taken,
}

pub fn Matcher.new(compared: Comparison) -> Matcher {
  links = parallel.map(compared.old_draft.clauses, clause => {
    var of_clause = List<Link>()
    of_clause.reserve(clause.prose.sentences.size)
    of_clause
  })

  Matcher { links, taken: Taken.new(compared.new_draft) }
}

// Returns where a passage went. If it has several links, only the editor can choose between them.
pub fn Matcher.trail(self, from: Int, passage: Span) -> [Link] {
  from self

  links = @links[from]
  start = links.partition_point(link => order(link.passage) < order(passage))
  links[start..].first_items(links[start..].partition_point(link => link.passage == passage))
}

fn order(passage: Span) -> (Int, Int) { (passage.start, -passage.length()) }

fn Matcher.progress(self, from: Int, passage: Span) -> Progress {
  var progress = Progress {}
  for link in @trail(from, passage) { progress.add(link.sharers) }
  progress
}

pub fn Matcher.is_settled(self, from: Int, passage: Span) -> Bool {
  @progress(from, passage).is_settled()
}

// Returns none if the passage can't get another link. `known` saves aligning it with that clause
// again, and has to be what `Comparison.locate` returned.
pub fn Matcher.propose(
  self,
  compared: Comparison,
  from: Int,
  passage: Span,
  standard: Standard,
  take candidates: List<Candidate>,
  take known: Match? = none,
) -> Proposal? {
  if candidates.is_empty() { return none }
  progress = @progress(from, passage)
  if progress.is_settled() { return none }

  var others = Heap.of(candidates, outranks)
  while others.pop(outranks) is some(leader) {
    if not (known is some(had) and had.to == leader.to and not @taken.blocks(had.to, had.found)) {
      known = @align_with_free_words(compared, from, passage, leader.to, standard)
    }

    score = known?.found.score else continue
    if score < leader.score {
      others.push(Candidate { ..leader, score }, outranks)
      continue
    }

    Match { found, .. } = try take known
    return Proposal {
      passage,
      standard,
      progress,
      leader,
      is_believed: standard.believes(compared, from, passage, found),
      prepared: found,
      others: if others.is_empty() { Heap<Candidate>() } else { others },
    }
  }

  none
}

fn Standard.believes(
  self,
  compared: Comparison,
  from: Int,
  passage: Span,
  found: Alignment,
) -> Bool {
  not @must_be_distinctive or compared.is_distinctive(from, passage, found)
}

// Orders by the score with a limited bonus for the context, then with all of it, and then alone.
// A passage has at most 200 words, so its score fits in 10 bits.
fn Candidate.rank(self) -> Int {
  require @score < 1 << 10

  (score, context) = (Int(@score), Int(@context))
  ((score + min(context, max_context_bonus)) << 44) | ((score + context) << 10) | score
}

fn outranks(a: Candidate, b: Candidate) -> Bool { a.rank() > b.rank() }

// A proposal that's waiting for its leader's turn. `at` is its position among its clause's.
data Queued { rank: Int, from: u32, at: u32 }

fn goes_first(a: Queued, b: Queued) -> Bool { (b.rank, a.from, a.at) < (a.rank, b.from, b.at) }

// The first leaders are sorted once, from `next` on, and a heap has the few that replace them.
type Queue { sorted: List<Queued>, next: Size = 0, later: Heap<Queued> = Heap() }

fn Queue.new(proposals: [List<Proposal>]) -> Queue {
  var sorted = List<Queued>()
  sorted.reserve(proposals.sum(of_clause => of_clause.size))
  for from, of_clause in proposals {
    for at, proposal in of_clause {
      sorted.push(Queued { rank: proposal.leader.rank(), from: u32(from), at: u32(at) })
    }
  }

  sorted.sort_by_int(queued => -queued.rank)
  Queue { sorted }
}

fn Queue.pop(edit self) -> Queued? {
  first = @sorted.get(@next) else return @later.pop(goes_first)
  if @later.peek() is some(other) and goes_first(other, first) { return @later.pop(goes_first) }
  @next += 1
  first
}

// Candidates of equal rank share a turn, and their words are only taken when it ends. But a
// sentence that a clause repeats has to find a new copy each time. So while the old clause `from`
// goes on looking, its own links, which are the `held` part of `linked`, have their words taken.
type Turn { rank: Int = -1, linked: List<Linked> = [], from: u32 = 0, held: Span = Span.new(0, 0) }

// A link and its proposal, by their positions among their clause's.
data Linked { from: u32, proposal: u32, link: u32 }

// Links each passage to its best candidates. Words that an earlier call paired stay hidden.
// `proposals` has a list for each old clause.
pub fn Matcher.settle(edit self, compared: Comparison, take proposals: List<List<Proposal>>) {
  var queue = Queue.new(proposals), turn = Turn {}
  while queue.pop() is some(queued) {
    if queue.sorted.get(queue.next + 8) is some(soon) { proposals[soon.from].prefetch(soon.at) }
    if queued.rank != turn.rank {
      @end_turn(edit turn, edit proposals)
      turn.rank = queued.rank
    }

    edit proposal = proposals[queued.from][queued.at]
    if proposal.progress.is_settled() { continue }
    @hold_own_links(edit turn, queued.from)
    if @try_leader(compared, queued.from, edit proposal) is some(link) {
      edit links = @links[queued.from]
      turn.linked.push(Linked { from: queued.from, proposal: queued.at, link: u32(links.size) })
      links.push(link)
    }

    proposal.leader = proposal.others.pop(outranks) else continue
    queue.later.push(Queued { ..queued, rank: proposal.leader.rank() }, goes_first)
  }

  @end_turn(edit turn, edit proposals)
  @links.parallel_each((_, edit links) => links.sort_by(link => order(link.passage)))
}

// Returns the link to a proposal's leader, if it earns one. If other passages have taken some of
// its words, it goes back among the others with what it scores now.
fn Matcher.try_leader(self, compared: Comparison, from: Int, edit proposal: Proposal) -> Link? {
  (passage, standard, leader) = (proposal.passage, proposal.standard, proposal.leader)
  if proposal.prepared.take() is some(found) and not @taken.blocks(leader.to, found) {
    if not proposal.is_believed { return none }
    return Link { passage, to: leader.to, sharers: 1, found }
  }

  Match { to, found } = try @align_with_free_words(compared, from, passage, leader.to, standard)
  if found.score < leader.score {
    proposal.others.push(Candidate { ..leader, score: found.score }, outranks)
    return none
  }

  if not standard.believes(compared, from, passage, found) { return none }
  Link { passage, to, sharers: 1, found }
}

fn Matcher.align_with_free_words(
  self,
  compared: Comparison,
  from: Int,
  passage: Span,
  to: u32,
  standard: Standard,
) -> Match? {
  wording = compared.new_prose(to)
  hidden = @taken.count(to, wording.whole())
  if hidden == 0 {
    return compared.locate(from, passage, to, standard.min_score)
  }

  if perfect_score(wording.words.size - hidden) < standard.min_score { return none }

  part = @taken.free_part(to, wording.whole())
  visible = @taken.hide(to, wording.words, part)
  compared.locate_in(from, passage, to, visible, part.start, standard.min_score)
}

fn Matcher.hold_own_links(edit self, edit turn: Turn, from: u32) {
  if from != turn.from {
    @release(turn)
    (turn.from, turn.held) = (from, Span.new(turn.linked.size, turn.linked.size))
  }

  for linked in turn.linked[turn.held.end..] {
    link = @links[from][linked.link]
    _ = @taken.add(link.to, link.found)
  }

  turn.held = Span.new(turn.held.start, turn.linked.size)
}

fn Matcher.release(edit self, turn: Turn) {
  for linked in turn.linked[turn.held.start..turn.held.end] {
    link = @links[linked.from][linked.link]
    @taken.remove(link.to, link.found)
  }
}

fn Matcher.end_turn(edit self, edit turn: Turn, edit proposals: [List<Proposal>]) {
  @release(turn)
  var has_overlap = false
  for linked in turn.linked {
    link = @links[linked.from][linked.link]
    if not @taken.add(link.to, link.found) { has_overlap = true }
    proposals[linked.from][linked.proposal].progress.add(1)
  }

  if has_overlap { @count_sharers(turn.linked, edit proposals) }
  turn.linked.clear()
  turn.held = Span.new(0, 0)
}

// Only links of one turn can share a stretch, since later ones find its words hidden.
fn Matcher.count_sharers(edit self, all_linked: [Linked], edit proposals: [List<Proposal>]) {
  var counts = Map<(u32, Span), u32>()
  for linked in all_linked {
    link = @links[linked.from][linked.link]
    counts.get_or_insert((link.to, link.new_stretch()), 0) += 1
  }

  for linked in all_linked {
    edit link = @links[linked.from][linked.link]
    link.sharers = counts.get((link.to, link.new_stretch())) else panic("every link was counted")
    edit progress = proposals[linked.from][linked.proposal].progress
    progress.most_sharers = max(progress.most_sharers, link.sharers)
  }
}
