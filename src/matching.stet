// Decides between passages that compete for the same words of the new draft.
//
// The best candidates go first, and the words that they pair are then hidden from worse ones. That
// keeps a deleted clause from being matched to a similar clause that was there all along. Equally
// good candidates never block each other, so a tie isn't settled by the order of the clauses.
//
// The turns have to be taken in order, but two facts let most of the aligning be done in advance,
// on every core. Hiding words never raises a score, and it doesn't change an alignment that pairs
// none of them.
import parallel
import ./align { Alignment, perfect_score }
import ./comparison { Comparison, Hit, Match }
import ./prose { Span }
import ./taken { Footprint, Taken, no_footprint }

// A sentence stays with the rest of its clause despite two replaced words, which cost 3 points
// each, even if there's an exact copy of it elsewhere.
const max_context_bonus = 7

// A new clause that a passage may have gone to. `context` is how much the rest of the old clause
// scores there. `score` may be too high, which costs time but doesn't change the outcome.
// The fields are narrow because a draft that's written from a template has millions of these.
pub data Candidate { to: u32, score: u32, context: u32 }

// `total` is what the whole old clause scores there, which counts a hit if it's its passage's
// `best`.
pub fn Candidate.of(hit: Hit, best: u32, total: u32) -> Candidate {
  Candidate {
    to: hit.to,
    score: hit.score,
    context: if hit.score == best { total - best } else { total },
  }
}

// A passage's remaining candidates. Some may not be listed yet, and none of those outranks
// `unlisted`.
pub type Candidates { listed: Heap<Candidate>, unlisted: Rank }

type Rank = Int
const no_rank = -1

pub fn Candidates.all(take listed: List<Candidate>) -> Candidates {
  Candidates { listed: Heap.of(listed, outranks), unlisted: no_rank }
}

// The others have at most this score and this context.
pub fn Candidates.with_more(take listed: List<Candidate>, score: u32, context: u32) -> Candidates {
  Candidates { listed: Heap.of(listed, outranks), unlisted: rank(score, context) }
}

fn Candidates.best_rank(self) -> Rank { max(@listed.peek()?.rank() else no_rank, @unlisted) }

fn Candidates.needs_unlisted(self) -> Bool { @unlisted != no_rank and @best_rank() == @unlisted }

fn Candidates.add_unlisted(edit self, more: [Candidate]) {
  for candidate in more { @listed.push(candidate, outranks) }
  @unlisted = no_rank
}

// What a match needs in order to be believed.
pub data Standard { min_score: u32, must_be_distinctive: Bool }

// A match that could be anywhere in the new draft needs 60% of a perfect score.
pub fn strict(passage: Span) -> Standard {
  min_score = (3 * perfect_score(passage.length())).ceil_div(5)
  Standard { min_score: u32(min_score), must_be_distinctive: true }
}

// A passage that was found in a new clause. The runs are positions in the two whole clauses, and
// `sharers` counts the links to the very same stretch.
pub data Link { passage: Span, to: u32, sharers: u32, found: Alignment }

pub fn Link.old_stretch(self) -> Span { @found.query_stretch() }
pub fn Link.new_stretch(self) -> Span { @found.target_stretch() }
pub fn Link.pairs_old_word(self, at: Int) -> Bool { @found.any_run(run => run.in_query().has(at)) }
pub fn Link.pairs_new_word(self, at: Int) -> Bool { @found.any_run(run => run.in_target().has(at)) }

// When copies of a sentence all match one stretch, some of them may really have been reworded, and
// there's no telling which. So each stays open until it has as many links as there are copies.
data Progress { links: u32 = 0, most_sharers: u32 = 1 }

fn Progress.is_settled(self) -> Bool { @links >= @most_sharers }

fn Progress.add(edit self, sharers: u32) {
  @links += 1
  @most_sharers = max(@most_sharers, sharers)
}

// A passage, such as a sentence, and the new clauses that it may have gone to. `prepared` is the
// best candidate's alignment from before any turn, and `is_believed` says if that met the standard.
// That candidate is the `leader`, and isn't among the `others`.
pub type Proposal {
  passage: Span,
  standard: Standard,
  progress: Progress,
  leader: Candidate,
  is_believed: Bool,
  is_queued: Bool = true,
  prepared: Alignment?,
  others: Candidates,
}

pub type Matcher {
  // Each old clause's links, in the order of their passages, with a sentence before its phrases.
  pub readonly links: List<List<Link>>,
  pub readonly taken: Taken,
}

pub fn Matcher.new(compared: Comparison) -> Matcher {
  links = List.filled_by(compared.old_draft.clauses.size, _ => List<Link>())
  Matcher { links, taken: Taken.new(compared.new_draft) }
}

// Returns where a passage went. If it has several links, only the editor can choose between them.
pub fn Matcher.trail(self, from: Int, passage: Span) -> [Link] {
  from self

  links = @links[from]
  start = links.partition_point(link => order(link.passage) < order(passage))
  links[start..].first_items(links[start..].partition_point(link => link.passage == passage))
}

fn order(passage: Span) -> (Int, Int) { (passage.start, -passage.length()) }

fn Matcher.progress(self, from: Int, passage: Span) -> Progress {
  var progress = Progress {}
  for link in @trail(from, passage) { progress.add(link.sharers) }
  progress
}

pub fn Matcher.is_settled(self, from: Int, passage: Span) -> Bool {
  @progress(from, passage).is_settled()
}

// Returns none if the passage can't get another link.
pub fn Matcher.propose(
  self,
  compared: Comparison,
  from: Int,
  passage: Span,
  standard: Standard,
  take candidates: List<Candidate>,
) -> Proposal? {
  @propose_with(compared, from, passage, standard, Candidates.all(candidates), none, () => [])
}

// The same, where `list_rest` returns the unlisted candidates. `known` saves aligning the passage
// with that clause again, and has to be what `Comparison.locate` returned.
pub fn Matcher.propose_with(
  self,
  compared: Comparison,
  from: Int,
  passage: Span,
  standard: Standard,
  take others: Candidates,
  take known: Match?,
  list_rest: fn() -> List<Candidate>,
) -> Proposal? {
  progress = @progress(from, passage)
  if progress.is_settled() { return none }

  loop {
    if others.needs_unlisted() { others.add_unlisted(list_rest()) }
    leader = try others.listed.pop(outranks)
    if not (known is some(had) and had.to == leader.to and not @taken.blocks(had.to, had.found)) {
      located = @align_with_free_words(compared, from, passage, leader.to, standard) else continue
      known = located
    }

    score = try known?.found.score
    if score < leader.score {
      others.listed.push(Candidate { ..leader, score }, outranks)
      continue
    }

    Match { found, .. } = try take known
    is_believed = standard.believes(compared, from, passage, found)

    // A doubtful leader often loses, and it's better to look for the rest here than during a turn.
    is_doubtful = not is_believed or 4 * Int(score) < 3 * perfect_score(passage.length())
    if is_doubtful and others.unlisted != no_rank { others.add_unlisted(list_rest()) }
    if others.listed.is_empty() { others.listed = Heap() }  // This frees its memory.
    return Proposal { passage, standard, progress, leader, is_believed, prepared: found, others }
  }
}

fn Standard.believes(
  self,
  compared: Comparison,
  from: Int,
  passage: Span,
  found: Alignment,
) -> Bool {
  not @must_be_distinctive or compared.is_distinctive(from, passage, found)
}

// Orders by the score with a limited bonus for the context, then with all of it, and then alone.
// A passage has at most 200 words, so its score fits in 10 bits.
fn rank(score: u32, context: u32) -> Rank {
  require score < 1 << 10

  total = Int(score) + context
  (min(total, score + max_context_bonus) << 44) | (total << 10) | score
}

fn Candidate.rank(self) -> Rank { rank(@score, @context) }

fn outranks(a: Candidate, b: Candidate) -> Bool { a.rank() > b.rank() }

// A proposal that's waiting for its best candidate's turn. `at` is its position among its clause's.
//
// Most proposals are settled by their leaders alone, as long as no other link wants the same words.
// Those have the leader's `footprint` here, so that its turn needn't touch the proposal at all, and
// the link is only made afterward.
data Queued { rank: Rank, from: u32, at: u32, footprint: Footprint = no_footprint }

fn Proposal.needs_only_leader(self) -> Bool {
  @is_believed and @progress.links == 0 and @others.best_rank() < @leader.rank()
}

// Returns the link to the leader, unless that has been tried already.
fn Proposal.take_leader(edit self) -> Link? {
  Link { passage: @passage, to: @leader.to, sharers: 1, found: try @prepared.take() }
}

fn goes_first(a: Queued, b: Queued) -> Bool { (b.rank, a.from, a.at) < (a.rank, b.from, b.at) }

// The first leaders are sorted once, from `next` on, and a heap has the few that replace them.
type Queue { sorted: List<Queued>, next: Size = 0, later: Heap<Queued> = Heap() }

fn Queue.new(proposals: [List<Proposal>], taken: Taken) -> Queue {
  var bounds: List<Int> = [0]
  for of_clause in proposals { bounds.push(bounds[bounds.size - 1] + of_clause.size) }

  var sorted = List.filled(bounds[proposals.size], Queued { rank: 0, from: 0, at: 0 })
  parallel.parts(edit sorted, bounds, (from, edit part) => {
    for at, proposal in proposals[from] {
      part[at] = Queued { rank: proposal.leader.rank(), from: u32(from), at: u32(at) }
      if proposal.needs_only_leader() and proposal.prepared is some(found) {
        part[at].footprint = taken.footprint(proposal.leader.to, found)
      }
    }
  })

  parallel.sort_by_int(edit sorted, queued => -queued.rank)
  Queue { sorted }
}

fn Queue.next_rank(self) -> Rank {
  max(@sorted.get(@next)?.rank else no_rank, @later.peek()?.rank else no_rank)
}

fn Queue.put_back(edit self, edit proposal: Proposal, from: u32, at: u32) {
  best = proposal.others.best_rank()
  if best == no_rank or proposal.is_queued { return }
  @later.push(Queued { rank: best, from, at }, goes_first)
  proposal.is_queued = true
}

fn Queue.pop(edit self) -> Queued? {
  first = @sorted.get(@next) else return @later.pop(goes_first)
  if @later.peek() is some(other) and goes_first(other, first) { return @later.pop(goes_first) }
  @next += 1
  first
}

// Candidates of equal rank share a turn, and their words are only taken when it ends. But a
// sentence that a clause repeats has to find a new copy each time. So while the old clause `from`
// goes on looking, its own links, which are the `held` part of `linked`, have their words taken.
type Turn {
  rank: Rank = no_rank,
  linked: List<Linked> = [],
  unopposed: List<Queued> = [],  // Leaders that won by their footprints, and have no links yet.
  from: u32 = 0,
  held: Span = Span.new(0, 0),
}

// A link and its proposal, by their positions among their clause's.
data Linked { from: u32, proposal: u32, link: u32 }

// Links each passage to its best candidates. Words that an earlier call paired stay hidden.
// `proposals` has a list for each old clause.
pub fn Matcher.settle(edit self, compared: Comparison, take proposals: List<List<Proposal>>) {
  @settle_with(compared, edit proposals, (_, _) => [])
}

// The same, where `list_rest` returns the unlisted candidates for an old clause's passage. This
// uses the proposals up.
pub fn Matcher.settle_with(
  edit self,
  compared: Comparison,
  edit proposals: [List<Proposal>],
  list_rest: fn(Int, Span) -> List<Candidate>,
) {
  var queue = Queue.new(proposals, @taken), turn = Turn {}
  loop {
    if queue.next_rank() != turn.rank { @end_turn(edit turn, edit proposals, edit queue) }
    queued = queue.pop() else break
    (from, at) = (queued.from, queued.at)
    turn.rank = queued.rank
    @hold_own_links(edit turn, from, edit proposals)
    if queued.footprint.exists() and not @taken.blocks_footprint(queued.footprint) {
      turn.unopposed.push(queued)
      continue
    }

    edit proposal = proposals[from][at]
    proposal.is_queued = false
    if proposal.progress.is_settled() { continue }

    if proposal.prepared is none and proposal.others.needs_unlisted() {
      proposal.others.add_unlisted(list_rest(from, proposal.passage))
    } else if @try_best(compared, from, edit proposal) is some(link) {
      @add_link(edit turn, queued, link)

      // It will probably be settled when the turn ends, and then needn't be queued again.
      if proposal.others.best_rank() < turn.rank { continue }
    }

    queue.put_back(edit proposal, from, at)
  }

  edit all_links = @links[..]
  parallel.each_index(proposals.size, from => {
    if proposals[from].is_empty() { return }
    edit links = all_links[from]
    var of_clause = proposals[from].take()
    links.reserve_exact(of_clause.count(proposal => proposal.prepared is not none))
    for edit proposal in of_clause {
      if proposal.take_leader() is some(link) { links.push(link) }
    }

    links.sort_with((a, b) => order(a.passage) < order(b.passage))
  })
}

fn Matcher.add_link(edit self, edit turn: Turn, queued: Queued, take link: Link) {
  edit links = @links[queued.from]
  turn.linked.push(Linked { from: queued.from, proposal: queued.at, link: u32(links.size) })
  links.push(link)
}

// Makes the link now for the latest of the turn's unopposed leaders.
fn Matcher.link_unopposed(edit self, edit turn: Turn, edit proposals: [List<Proposal>]) {
  queued = turn.unopposed.pop() else return
  edit proposal = proposals[queued.from][queued.at]
  proposal.is_queued = false
  @add_link(
    edit turn,
    queued,
    proposal.take_leader() else panic("an unopposed leader is untouched"),
  )
}

// Returns the link to a proposal's best candidate, if it earns one. If other passages have taken
// some of its words, it goes back among the others with what it scores now.
fn Matcher.try_best(self, compared: Comparison, from: Int, edit proposal: Proposal) -> Link? {
  (passage, standard) = (proposal.passage, proposal.standard)
  var best = proposal.leader
  if proposal.take_leader() is some(link) {
    if not @taken.blocks(link.to, link.found) {
      return if proposal.is_believed { link } else { none }
    }
  } else {
    best = proposal.others.listed.pop(outranks) else panic("it was queued for a candidate")
  }

  Match { to, found } = try @align_with_free_words(compared, from, passage, best.to, standard)
  if found.score < best.score {
    proposal.others.listed.push(Candidate { ..best, score: found.score }, outranks)
    return none
  }

  if not standard.believes(compared, from, passage, found) { return none }
  Link { passage, to, sharers: 1, found }
}

fn Matcher.align_with_free_words(
  self,
  compared: Comparison,
  from: Int,
  passage: Span,
  to: u32,
  standard: Standard,
) -> Match? {
  wording = compared.new_prose(to)
  hidden = @taken.count(to, wording.whole())
  if hidden == 0 {
    return compared.locate(from, passage, to, standard.min_score)
  }

  if perfect_score(wording.words.size - hidden) < standard.min_score { return none }

  part = @taken.free_part(to, wording.whole())
  visible = @taken.hide(to, wording.words, part)
  compared.locate_in(from, passage, to, visible, part.start, standard.min_score)
}

fn Matcher.hold_own_links(edit self, edit turn: Turn, from: u32, edit proposals: [List<Proposal>]) {
  if from != turn.from {
    @release(turn)
    (turn.from, turn.held) = (from, Span.new(turn.linked.size, turn.linked.size))
  }

  if turn.unopposed.last()?.from == from { @link_unopposed(edit turn, edit proposals) }
  for linked in turn.linked[turn.held.end..] {
    link = @links[from][linked.link]
    _ = @taken.add(link.to, link.found)
  }

  turn.held = Span.new(turn.held.start, turn.linked.size)
}

fn Matcher.release(edit self, turn: Turn) {
  for linked in turn.linked[turn.held.start..turn.held.end] {
    link = @links[linked.from][linked.link]
    @taken.remove(link.to, link.found)
  }
}

fn Matcher.end_turn(
  edit self,
  edit turn: Turn,
  edit proposals: [List<Proposal>],
  edit queue: Queue,
) {
  @release(turn)
  var has_overlap = false
  for queued in turn.unopposed {
    if not @taken.add_footprint(queued.footprint) { has_overlap = true }
  }

  for linked in turn.linked {
    link = @links[linked.from][linked.link]
    if not @taken.add(link.to, link.found) { has_overlap = true }
  }

  if has_overlap {
    while not turn.unopposed.is_empty() { @link_unopposed(edit turn, edit proposals) }
    @count_sharers(turn.linked)
  }

  for linked in turn.linked {
    proposals[linked.from][linked.proposal].progress.add(@links[linked.from][linked.link].sharers)
  }

  for linked in turn.linked {
    edit proposal = proposals[linked.from][linked.proposal]
    if not proposal.progress.is_settled() {
      queue.put_back(edit proposal, linked.from, linked.proposal)
    }
  }

  turn.unopposed.clear()
  turn.linked.clear()
  turn.held = Span.new(0, 0)
}

// Only links of one turn can share a stretch, since later ones find its words hidden.
fn Matcher.count_sharers(edit self, all_linked: [Linked]) {
  var counts = Map<(u32, Span), u32>()
  for linked in all_linked {
    link = @links[linked.from][linked.link]
    counts.get_or_insert((link.to, link.new_stretch()), 0) += 1
  }

  for linked in all_linked {
    edit link = @links[linked.from][linked.link]
    link.sharers = counts.get((link.to, link.new_stretch())) else panic("every link was counted")
  }
}
