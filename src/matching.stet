// Decides between passages that compete for the same words of the new draft.
//
// The best candidates go first, and the words that they pair are then hidden from worse ones. That
// keeps a deleted clause from being matched to a similar clause that was there all along. Equally
// good candidates never block each other, so a tie isn't settled by the order of the clauses.
import ./align { Alignment, hidden_word }
import ./comparison { Comparison, Hit }
import ./prose { Span }

// A sentence stays with the rest of its clause despite two replaced words, which cost 3 points
// each, even if there's an exact copy of it elsewhere.
const max_context_bonus = 7

// A passage, such as a sentence, and the new clauses that it may have gone to, with the best last.
pub type Proposal { from: Int, passage: Span, standard: Standard, candidates: List<Candidate> }

// The fields are narrow because a draft that's written from a template has millions of these.
// `context` is how much the rest of the old clause scores in this new clause.
data Candidate { to: u32, score: u32, context: u32 }

pub fn Proposal.new(
  from: Int,
  passage: Span,
  standard: Standard,
  hits: [Hit],
  context: fn(Hit) -> Int,
) -> Proposal {
  var candidates = hits.map(hit => {
    Candidate { to: u32(hit.to), score: u32(hit.score), context: u32(context(hit)) }
  })

  candidates.sort_by(candidate => candidate.rank())
  Proposal { from, passage, standard, candidates }
}

// What a match needs in order to be believed.
pub data Standard { min_score: Int, must_be_distinctive: Bool }

// A passage that was found in a new clause. The runs are positions in the two whole clauses.
pub data Link { from: Int, passage: Span, to: Int, found: Alignment }

pub fn Link.old_stretch(self) -> Span { @found.query_stretch() }
pub fn Link.new_stretch(self) -> Span { @found.target_stretch() }

// Where a passage went. If it has several links, only the editor can choose between them.
pub data Trail { passage: Span, links: List<Link> }

// Candidates of equal rank share a turn.
data Taker { turn: Int, from: Int }

pub type Matcher {
  // For each old clause, in the order that they were found.
  pub readonly trails: List<List<Trail>>,
  takers: List<List<Taker?>>,                 // For each word of each new clause.
  last_turns: Map<(Int, Span), Int> = Map(),  // When each passage was last linked.
  sharers: Map<(Int, Span), Int> = Map(),     // How many passages went to each new stretch.
  turn: Int = 0,
}

pub fn Matcher.new(compared: Comparison) -> Matcher {
  nobody: Taker? = none
  Matcher {
    trails: List.filled(compared.old_draft.clauses.size, List<Trail>()),
    takers: compared.new_draft.word_table(nobody),
  }
}

// `proposal` is a position in the list that's being settled.
data Queued { proposal: Int, candidate: Candidate }

// Links each passage to its best candidates. Words that an earlier call paired stay hidden.
// An old clause's proposals have to be next to each other, since a word has only its latest taker.
pub fn Matcher.settle(edit self, compared: Comparison, take proposals: List<Proposal>) {
  var queue = Heap<Queued>(), last_rank: (Int, Int, Int)? = none
  for at in 0..proposals.size { queue_next(edit queue, edit proposals, at) }
  while queue.pop(goes_first) is some(Queued { proposal: at, candidate }) {
    if last_rank != candidate.rank() { @turn += 1 }
    last_rank = candidate.rank()
    Proposal { from, passage, standard, .. } = proposals[at]
    if @is_settled(from, passage) { continue }
    queue_next(edit queue, edit proposals, at)

    found = @align_with_free_words(compared, from, passage, candidate.to, standard.min_score)
      else continue
    if found.score < candidate.score {
      demoted = Candidate { ..candidate, score: found.score }
      queue.push(Queued { proposal: at, candidate: demoted }, goes_first)
    } else if not standard.must_be_distinctive or compared.is_distinctive(from, passage, found) {
      @record(Link { from, passage, to: candidate.to, found })
    }
  }
}

fn queue_next(edit queue: Heap<Queued>, edit proposals: [Proposal], at: Int) {
  candidate = proposals[at].candidates.pop() else return
  queue.push(Queued { proposal: at, candidate }, goes_first)
}

fn Candidate.rank(self) -> (Int, Int, Int) {
  (score, context) = (Int(@score), Int(@context))
  (score + min(context, max_context_bonus), score + context, score)
}

fn goes_first(a: Queued, b: Queued) -> Bool {
  (first, second) = (a.candidate.rank(), b.candidate.rank())
  if first != second { first > second } else { a.proposal < b.proposal }
}

// When copies of a sentence all match one stretch, some of them may really have been reworded, and
// there's no telling which. So each stays open until it has as many links as there are copies.
fn Matcher.is_settled(self, from: Int, passage: Span) -> Bool {
  last_turn = @last_turns.get((from, passage)) else return false
  if last_turn == @turn { return false }

  trail = @trails[from].first_where(each_trail => each_trail.passage == passage)
    else panic("a passage that was linked has a trail")
  trail.links.all(link => {
    copies = @sharers.get((link.to, link.new_stretch())) else panic("every link was counted")
    trail.links.size >= copies
  })
}

fn Matcher.align_with_free_words(
  self,
  compared: Comparison,
  from: Int,
  passage: Span,
  to: Int,
  min_score: Int,
) -> Alignment? {
  wording = compared.new_prose(to)
  var target = copy wording.words
  for at, slot in @takers[to] {
    // A sentence that a clause repeats has to find a new copy each time.
    if slot is some(taker) and (taker.turn < @turn or taker.from == from) {
      target[at] = hidden_word
    }
  }

  query = compared.old_prose(from).words_in(passage)

  // The same words could also run across two other sentences, which would then lose them.
  window = wording.sentences.first_where(span => target[span.start..span.end] == query)
    else wording.whole()
  var found = try align.best_stretch(query, target[window.start..window.end], min_score)
  found.shift(u32(passage.start), u32(window.start))
  found
}

fn Matcher.record(edit self, take link: Link) {
  taker = Taker { turn: @turn, from: link.from }
  link.found.each_run(run => @takers[link.to][run.target..run.target + run.length].fill(taker))

  @last_turns[(link.from, link.passage)] = @turn
  @sharers.increment((link.to, link.new_stretch()))

  edit trails = @trails[link.from]
  if trails.find_where(trail => trail.passage == link.passage) is some(at) {
    trails[at].links.push(link)
  } else {
    trails.push(Trail { passage: link.passage, links: [link] })
  }
}
