// Gives the proposals their turns, from the highest rank down. This runs on one core.
part of matching

// A proposal that's waiting for its best candidate's turn. `at` is its position among its clause's.
//
// Most proposals are settled by their leaders alone, as long as no other link wants the same words.
// Those have the leader's `footprint` here, so that its turn needn't touch the proposal at all, and
// the link is only made afterward.
data Queued { rank: Rank, from: u32, at: u32, footprint: Footprint = no_footprint }

fn Proposal.needs_only_leader(self) -> Bool {
  @is_believed and @progress.links == 0 and @others.best_rank() < @leader.rank()
}

// Returns the link to the leader, unless that has been tried already.
fn Proposal.take_leader(edit self) -> Link? {
  Link { passage: @passage, to: @leader.to, sharers: 1, found: try @prepared.take() }
}

fn goes_first(a: Queued, b: Queued) -> Bool { (b.rank, a.from, a.at) < (a.rank, b.from, b.at) }

// The first leaders are sorted once, from `next` on, and a heap has the few that replace them.
type Queue { sorted: List<Queued>, next: Size = 0, later: Heap<Queued> = Heap() }

fn Queue.new(proposals: [List<Proposal>], hidden: WordSet) -> Queue {
  var bounds: List<Int> = [0]
  for of_clause in proposals { bounds.push(bounds[bounds.size - 1] + of_clause.size) }

  var sorted = List.filled(bounds[proposals.size], Queued { rank: 0, from: 0, at: 0 })
  parallel.parts(edit sorted, bounds, (from, edit part) => {
    for at, proposal in proposals[from] {
      part[at] = Queued { rank: proposal.leader.rank(), from: u32(from), at: u32(at) }
      if proposal.needs_only_leader() and proposal.prepared is some(found) {
        part[at].footprint = hidden.footprint(proposal.leader.to, found)
      }
    }
  })

  parallel.sort_by_int(edit sorted, queued => -queued.rank)
  Queue { sorted }
}

fn Queue.next_rank(self) -> Rank {
  max(@sorted.get(@next)?.rank else no_rank, @later.peek()?.rank else no_rank)
}

fn Queue.put_back(edit self, edit proposal: Proposal, from: u32, at: u32) {
  best = proposal.others.best_rank()
  if best == no_rank or proposal.is_queued { return }
  @later.push(Queued { rank: best, from, at }, goes_first)
  proposal.is_queued = true
}

fn Queue.pop(edit self) -> Queued? {
  first = @sorted.get(@next) else return @later.pop(goes_first)
  if @later.peek() is some(other) and goes_first(other, first) { return @later.pop(goes_first) }
  @next += 1
  first
}

// Candidates of equal rank share a turn, and their words are only hidden when it ends. But a
// sentence that a clause repeats has to find a new copy each time. So while the old clause `from`
// goes on looking, its own links, which are the `held` part of `linked`, have their words hidden.
type Turn {
  rank: Rank = no_rank,
  linked: List<Linked> = [],
  unopposed: List<Queued> = [],  // Leaders that won by their footprints, and have no links yet.
  from: u32 = 0,
  held: Span = Span.new(0, 0),
}

// A link and its proposal, by their positions among their clause's.
data Linked { from: u32, proposal: u32, link: u32 }

// Links each passage to its best candidates. Words that an earlier call paired stay hidden.
// `proposals` has a list for each old clause.
pub fn Matcher.settle(edit self, compared: Comparison, take proposals: List<List<Proposal>>) {
  @settle_with(compared, edit proposals, (_, _) => [])
}

// The same, where `list_rest` returns the unlisted candidates for an old clause's passage. This
// uses the proposals up.
pub fn Matcher.settle_with(
  edit self,
  compared: Comparison,
  edit proposals: [List<Proposal>],
  list_rest: fn(Int, Span) -> List<Candidate>,
) {
  var queue = Queue.new(proposals, @hidden), turn = Turn {}
  loop {
    if queue.next_rank() != turn.rank { @end_turn(edit turn, edit proposals, edit queue) }
    queued = queue.pop() else break
    (from, at) = (queued.from, queued.at)
    turn.rank = queued.rank
    @hold_own_links(edit turn, from, edit proposals)
    if queued.footprint.exists() and not @hidden.blocks_footprint(queued.footprint) {
      turn.unopposed.push(queued)
      continue
    }

    edit proposal = proposals[from][at]
    proposal.is_queued = false
    if proposal.progress.is_settled() { continue }

    if proposal.prepared is none and proposal.others.needs_unlisted() {
      proposal.others.add_unlisted(list_rest(from, proposal.passage))
    } else if @try_best(compared, from, edit proposal) is some(link) {
      @add_link(edit turn, queued, link)

      // It will probably be settled when the turn ends, and then needn't be queued again.
      if proposal.others.best_rank() < turn.rank { continue }
    }

    queue.put_back(edit proposal, from, at)
  }

  edit all_links = @links[..]
  parallel.each_index(proposals.size, from => {
    if proposals[from].is_empty() { return }
    edit links = all_links[from]
    var of_clause = proposals[from].take()
    links.reserve_exact(of_clause.count(proposal => proposal.prepared is not none))
    for edit proposal in of_clause {
      if proposal.take_leader() is some(link) { links.push(link) }
    }

    links.sort_with((a, b) => order(a.passage) < order(b.passage))
  })
}

fn Matcher.add_link(edit self, edit turn: Turn, queued: Queued, take link: Link) {
  edit links = @links[queued.from]
  turn.linked.push(Linked { from: queued.from, proposal: queued.at, link: u32(links.size) })
  links.push(link)
}

// Makes the link now for the latest of the turn's unopposed leaders.
fn Matcher.link_unopposed(edit self, edit turn: Turn, edit proposals: [List<Proposal>]) {
  queued = turn.unopposed.pop() else return
  edit proposal = proposals[queued.from][queued.at]
  proposal.is_queued = false
  @add_link(
    edit turn,
    queued,
    proposal.take_leader() else panic("an unopposed leader is untouched"),
  )
}

// Returns the link to a proposal's best candidate, if it earns one. If other passages have taken
// some of its words, it goes back among the others with what it scores now.
fn Matcher.try_best(self, compared: Comparison, from: Int, edit proposal: Proposal) -> Link? {
  (passage, standard) = (proposal.passage, proposal.standard)
  var best = proposal.leader
  if proposal.take_leader() is some(link) {
    if not @hidden.blocks(link.to, link.found) {
      return if proposal.is_believed { link } else { none }
    }
  } else {
    best = proposal.others.listed.pop(outranks) else panic("it was queued for a candidate")
  }

  Match { to, found } = try @align_with_free_words(compared, from, passage, best.to, standard)
  if found.score < best.score {
    proposal.others.listed.push(Candidate { ..best, score: found.score }, outranks)
    return none
  }

  if not standard.believes(compared, from, passage, to, found) { return none }
  Link { passage, to, sharers: 1, found }
}

fn Matcher.hold_own_links(edit self, edit turn: Turn, from: u32, edit proposals: [List<Proposal>]) {
  if from != turn.from {
    @release(turn)
    (turn.from, turn.held) = (from, Span.new(turn.linked.size, turn.linked.size))
  }

  if turn.unopposed.last()?.from == from { @link_unopposed(edit turn, edit proposals) }
  for linked in turn.linked[turn.held.end..] {
    link = @links[from][linked.link]
    _ = @hidden.add(link.to, link.found)
  }

  turn.held = Span.new(turn.held.start, turn.linked.size)
}

fn Matcher.release(edit self, turn: Turn) {
  for linked in turn.linked[turn.held.start..turn.held.end] {
    link = @links[linked.from][linked.link]
    @hidden.remove(link.to, link.found)
  }
}

fn Matcher.end_turn(
  edit self,
  edit turn: Turn,
  edit proposals: [List<Proposal>],
  edit queue: Queue,
) {
  @release(turn)
  var has_overlap = false
  for queued in turn.unopposed {
    if not @hidden.add_footprint(queued.footprint) { has_overlap = true }
  }

  for linked in turn.linked {
    link = @links[linked.from][linked.link]
    if not @hidden.add(link.to, link.found) { has_overlap = true }
  }

  if has_overlap {
    while not turn.unopposed.is_empty() { @link_unopposed(edit turn, edit proposals) }
    @count_sharers(turn.linked)
  }

  for linked in turn.linked {
    proposals[linked.from][linked.proposal].progress.add(@links[linked.from][linked.link].sharers)
  }

  for linked in turn.linked {
    edit proposal = proposals[linked.from][linked.proposal]
    if not proposal.progress.is_settled() {
      queue.put_back(edit proposal, linked.from, linked.proposal)
    }
  }

  turn.unopposed.clear()
  turn.linked.clear()
  turn.held = Span.new(0, 0)
}

// Only links of one turn can share a stretch, since later ones find its words hidden.
fn Matcher.count_sharers(edit self, all_linked: [Linked]) {
  var counts = Map<(u32, Span), u32>()
  for linked in all_linked {
    link = @links[linked.from][linked.link]
    counts.get_or_insert((link.to, link.new_stretch()), 0) += 1
  }

  for linked in all_linked {
    edit link = @links[linked.from][linked.link]
    link.sharers = counts.get((link.to, link.new_stretch())) else panic("every link was counted")
  }
}
