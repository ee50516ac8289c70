// The plain version of matching.stet, which has the reasons for these rules.
import /src/prose { Span }
import ./align { Alignment, Pair, hidden_word }
import ./comparison { Comparison, Hit }

const max_context_bonus = 7

pub type Proposal { from: Int, passage: Span, standard: Standard, candidates: List<Candidate> }

data Candidate { to: Int, score: Int, context: Int }

pub fn Proposal.new(
  from: Int,
  passage: Span,
  standard: Standard,
  hits: [Hit],
  context: fn(Hit) -> Int,
) -> Proposal {
  var candidates = hits.map(hit => {
    Candidate { to: hit.to, score: hit.score, context: context(hit) }
  })

  candidates.sort_by(candidate => candidate.rank())
  Proposal { from, passage, standard, candidates }
}

pub data Standard { min_score: Int, must_be_distinctive: Bool, best: Int = 0 }

pub data Link { from: Int, passage: Span, to: Int, pairs: List<Pair>, turn: Int }
  where pairs.size > 0

pub fn Link.old_stretch(self) -> Span {
  Span.new(@pairs[0].query, @pairs[@pairs.size - 1].query + 1)
}

pub fn Link.new_stretch(self) -> Span {
  Span.new(@pairs[0].target, @pairs[@pairs.size - 1].target + 1)
}

pub data Trail { passage: Span, links: List<Link> }

data Taker { turn: Int, from: Int }

pub type Matcher {
  pub readonly trails: List<List<Trail>>,
  takers: List<List<Taker?>>,                   // For each word of each new clause.
  last_turns: Map<(Int, Span), Int> = Map(),    // When each passage was last linked.
  sharers: Map<(Int, Int, Span), Int> = Map(),  // How many went to a new stretch in one turn.
  turn: Int = 0,
}

pub fn Matcher.new(compared: Comparison) -> Matcher {
  nobody: Taker? = none
  Matcher {
    trails: List.filled(compared.before.size, List<Trail>()),
    takers: compared.after.map(clause => List.filled(clause.words.size, nobody)),
  }
}

fn Matcher.all_links(self) -> List<Link> { @trails.flatten().flat_map(trail => trail.links) }

pub fn Matcher.hide_just_paired(edit self) {
  for edit slots in @takers { slots.fill(none) }
  for link in @all_links() { @take_words(link) }
}

// A passage has spare copies if it went to more places than there are passages at any of them.
pub fn Matcher.hide_all_but_spares(edit self, compared: Comparison) {
  all = @all_links()
  trails = @trails.flatten()
  are_spare = trails.map(trail => trail.links.all(link => {
    sentence = compared.after[link.to].sentences.first_where(span => span.has(link.pairs[0].target))
      else panic("every word is in a sentence")
    all.count(other => other.to == link.to and sentence.has(other.pairs[0].target))
      < trail.links.size
  }))

  for edit slots in @takers { slots.fill(Taker { turn: @turn, from: -1 }) }
  for at, trail in trails {
    for link in trail.links {
      for span in compared.after[link.to].sentences {
        if are_spare[at] and span.overlaps(link.new_stretch()) {
          @takers[link.to][span.start..span.end].fill(none)
        }
      }
    }
  }

  for at, trail in trails {
    for link in trail.links {
      if not are_spare[at] { @take_words(link) }
    }
  }
}

fn Matcher.take_words(edit self, link: Link) {
  for pair in link.pairs {
    @takers[link.to][pair.target] = Taker { turn: link.turn, from: link.from }
  }
}

data Queued { proposal: Int, candidate: Candidate }

pub fn Matcher.settle(edit self, compared: Comparison, take proposals: List<Proposal>) {
  var queue = Heap<Queued>(), last_rank: (Int, Int, Int)? = none
  for at in 0..proposals.size { queue_next(edit queue, edit proposals, at) }
  while queue.pop(goes_first) is some(Queued { proposal: at, candidate }) {
    if last_rank != candidate.rank() { @turn += 1 }
    last_rank = candidate.rank()
    Proposal { from, passage, standard, .. } = proposals[at]
    if @is_settled(from, passage) { continue }
    queue_next(edit queue, edit proposals, at)

    found = @align_with_free_words(compared, from, passage, candidate.to)
    if found.score < standard.min_score { continue }
    if found.score < candidate.score {
      demoted = Candidate { ..candidate, score: found.score }
      queue.push(Queued { proposal: at, candidate: demoted }, goes_first)
      continue
    }

    link = Link { from, passage, to: candidate.to, pairs: found.pairs, turn: @turn }
    if standard.must_be_distinctive and not compared.is_distinctive(from, passage, found) {
      continue
    }

    if found.score >= standard.best
        or not compared.suits_a_neighbor(from, passage, link.to, link.new_stretch()) {
      @record(link)
    }
  }
}

fn queue_next(edit queue: Heap<Queued>, edit proposals: [Proposal], at: Int) {
  candidate = proposals[at].candidates.pop() else return
  queue.push(Queued { proposal: at, candidate }, goes_first)
}

fn Candidate.rank(self) -> (Int, Int, Int) {
  (@score + min(@context, max_context_bonus), @score + @context, @score)
}

fn goes_first(a: Queued, b: Queued) -> Bool {
  (first, second) = (a.candidate.rank(), b.candidate.rank())
  if first != second { first > second } else { a.proposal < b.proposal }
}

fn Matcher.is_settled(self, from: Int, passage: Span) -> Bool {
  last_turn = @last_turns.get((from, passage)) else return false
  if last_turn == @turn { return false }

  trail = @trails[from].first_where(each_trail => each_trail.passage == passage)
    else panic("a passage that was linked has a trail")
  trail.links.all(link => {
    copies =
      @sharers.get((link.turn, link.to, link.new_stretch())) else panic("every link was counted")
    trail.links.size >= copies
  })
}

fn Matcher.align_with_free_words(
  self,
  compared: Comparison,
  from: Int,
  passage: Span,
  to: Int,
) -> Alignment {
  wording = compared.after[to]
  var target = copy wording.words
  for at, slot in @takers[to] {
    if slot is some(taker) and (taker.turn < @turn or taker.from == from) {
      target[at] = hidden_word
    }
  }

  query = compared.before[from].words_in(passage)

  window = wording.sentences.first_where(span => target[span.start..span.end] == query)
    else wording.whole()
  var found = align.best_stretch(query, target[window.start..window.end])
  for edit pair in found.pairs {
    pair = Pair { query: passage.start + pair.query, target: window.start + pair.target }
  }

  if found.score == align.perfect_score(query.size) { return found }
  compared.restatement(from, passage, to, target) else found
}

fn Matcher.record(edit self, take link: Link) {
  @take_words(link)
  @last_turns[(link.from, link.passage)] = @turn
  @sharers.increment((link.turn, link.to, link.new_stretch()))

  edit trails = @trails[link.from]
  if trails.find_where(trail => trail.passage == link.passage) is some(at) {
    trails[at].links.push(link)
  } else {
    trails.push(Trail { passage: link.passage, links: [link] })
  }
}
