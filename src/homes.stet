// Decides where a comment on a whole section goes, from its clause's own words and from where its
// subclauses went. If it moves by itself, that new clause is the old one's home.
import parallel
import ./align { Word }
import ./comparison { Comparison }
import ./draft { Draft }
import ./placement { Anchor, Outcome }
import ./tracking { Tracking }

// These have an item for each old clause. The editor's choices never change them.
pub type Homes { pub readonly outcomes: List<Outcome>, own_outcomes: List<Outcome> }

pub fn Homes.new(tracked: Tracking) -> Homes {
  spec compared = tracked.compared

  claim result.outcomes.size == compared.old_draft.clauses.size

  // Every clause obeys the rules, given where its own words lead and how its subclauses fare.
  claim every from, outcome in result.outcomes {
    obeys_rules(
      compared.new_draft,
      own_outcome(tracked, from),
      outcomes_at(result.outcomes, compared.old_draft.subclauses(from)),
      outcome,
    )
  }

  (old_draft, new_draft) = (tracked.compared.old_draft, tracked.compared.new_draft)
  own_outcomes = parallel.filled_by(old_draft.clauses.size, from => own_outcome(tracked, from))
  (old_repeats, new_repeats) =
    parallel.both_complete(() => repeated_titles(old_draft), () => repeated_titles(new_draft))

  // Subclauses come after their parent, so they're decided first.
  var outcomes = own_outcomes
  for from in reverse 0..own_outcomes.size {
    invariant every done in from..outcomes.size {
      obeys_rules(
        new_draft,
        own_outcomes[done],
        outcomes_at(outcomes, old_draft.subclauses(done)),
        outcomes[done],
      )
    }

    spec before = outcomes
    below = old_draft.subclauses(from).map(at => outcomes[at])
    words = old_draft.clauses[from].prose.words
    is_repeated_title =
      old_draft.is_title_only(from) and (old_repeats.has(words) or new_repeats.has(words))
    outcomes[from] = for_parent(new_draft, own_outcomes[from], is_repeated_title, below)
    prove every done in from..outcomes.size {
      outcomes_at(outcomes, old_draft.subclauses(done))
        == outcomes_at(before, old_draft.subclauses(done))
    }
  }

  Homes { outcomes, own_outcomes }
}

// Whether an old clause has a home that its own words don't lead to.
pub fn Homes.is_placed_by_subclauses(self, from: Int) -> Bool {
  @outcomes[from] is :sure(to) and not @own_outcomes[from].destinations().has(to)
}

// Returns the home of a textless parent, which is one that's just a title, or lost all its own
// words. That home stands for the clause in the table, in place of its links.
pub fn Homes.of_textless_parent(self, tracked: Tracking, from: Int) -> Int? {
  old_draft = tracked.compared.old_draft
  if old_draft.is_title_only(from) or tracked.links[from].is_empty() {
    @outcomes[from].home()
  } else {
    none
  }
}

// Returns an old clause's direct subclauses that vanished, or have their homes outside a section.
pub fn Homes.left_out(self, compared: Comparison, from: Int, section: Int) -> List<Int> {
  compared.old_draft.subclauses(from).filter(below => match @outcomes[below] {
    :orphaned(_) => true
    :sure(home) => not compared.new_draft.holds(section, home)
    :undecided(_) => false
  })
}

spec fn outcomes_at(outcomes: [Outcome], positions: [Int]) -> List<Outcome> {
  positions.map(at => outcomes.get(at) else Outcome.orphaned(:unknown_clause))
}

// `own` is where a clause's own words lead, and `below` has its direct subclauses' outcomes.
spec fn obeys_rules(new_draft: Draft, own: Outcome, below: [Outcome], decided: Outcome) -> Bool {
  opaque

  if every outcome in below { outcome is not :sure(_) } {
    // With no homes to count, its own words decide, unless only its subclauses have candidates.
    if own is :orphaned(_)
        and any outcome in below { outcome is :undecided(offered) and offered.size > 0 } {
      decided is :undecided(_)
    } else {
      decided == own
    }
  } else {
    match decided {
      // It only moves by itself to a section with at least half of the homes, and only if its own
      // words lead to no other such section.
      :sure(to) => holds_half(new_draft, to, below) and every other in own.destinations() {
        other == to or not holds_half(new_draft, other, below)
      }
      :undecided(candidates) => every other in own.destinations() {
        candidates.has(other) or not holds_half(new_draft, other, below)
      }
      :orphaned(_) => false
    }
  }
}

spec fn holds_half(new_draft: Draft, section: Int, below: [Outcome]) -> Bool {
  2 * below.count(outcome => outcome is :sure(home) and new_draft.holds(section, home))
    >= below.count(outcome => outcome is :sure(_))
}

fn own_outcome(tracked: Tracking, from: Int) -> Outcome {
  whole = tracked.compared.old_prose(from).whole()
  placement.outcome_of(tracked, Anchor { from, spans: [whole], quote: :absent })
}

fn repeated_titles(titled: Draft) -> Set<List<Word>> {
  var seen = Set<[Word]>(), repeated = Set<List<Word>>()
  for clause in titled.clauses {
    title = clause.prose.words_in(clause.prose.title() else continue)
    if not seen.add(title) { repeated.add(title) }
  }

  repeated
}

fn for_parent(
  new_draft: Draft,
  own: Outcome,
  is_repeated_title: Bool,
  below: [Outcome],
) -> Outcome {
  claim obeys_rules(new_draft, own, below, result) by {
    unfold obeys_rules(new_draft, own, below, result)
  }

  // Subclauses only overrule its own words if those vanished, or are a repeated title.
  claim if result is :sure(to) {
    own.destinations().has(to) or own is :orphaned(_) or is_repeated_title
  }

  homes = below.filter_map(outcome => outcome.home())
  prove homes.size == below.count(outcome => outcome is :sure(_))
  prove every to: Int {
    homes.count(home => new_draft.holds(to, home))
      == below.count(outcome => outcome is :sure(home) and new_draft.holds(to, home))
  }

  if homes.is_empty() {
    if own is not :orphaned(_) { return own }
    offered = below.flat_map(outcome => outcome.destinations())
    return if offered.is_empty() { own } else { Outcome.ask(offered) }
  }

  kept = own.destinations().filter(to => 2 * count_held(new_draft, to, homes) >= homes.size)
  if kept is [to] { return :sure(to) }
  if not kept.is_empty() { return :undecided(kept) }

  section = smallest_section(new_draft, homes) else return Outcome.ask(own.destinations() + homes)
  if own is :orphaned(_) or is_repeated_title { return :sure(section) }
  Outcome.ask(own.destinations() + [section])
}

fn count_held(new_draft: Draft, section: Int, homes: [Int]) -> Int {
  homes.count(home => new_draft.holds(section, home))
}

// Returns the smallest section that holds more than half of the homes. A section's clauses follow
// each other, so any such section holds the middle one.
fn smallest_section(new_draft: Draft, homes: [Int]) -> Int? {
  claim if result is some(found) { 2 * count_held(new_draft, found, homes) > homes.size }

  var section = homes.sorted()[homes.size / 2]
  while 2 * count_held(new_draft, section, homes) <= homes.size {
    section = try new_draft.parent(section)
  }

  section
}
