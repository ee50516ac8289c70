// The plain version of the rules for sections, written from their description. It knows a clause
// by its number as text, and tries every clause wherever one is wanted.
import /src/align { Word }
import /src/draft { Draft }
import /src/placement { Anchor, Outcome }
import /src/plain { plain_score }
import /src/tracking { Tracking }

fn positions(of: Draft) -> List<Int> { List.filled_by(of.clauses.size, at => at) }

pub fn is_in_section(of: Draft, section: Int, at: Int) -> Bool {
  "{of.number(at)}.".starts_with("{of.number(section)}.")
}

fn below(of: Draft, section: Int) -> List<Int> {
  positions(of).filter(at => at != section and is_in_section(of, section, at))
}

pub fn directly_below(of: Draft, section: Int) -> List<Int> {
  all = below(of, section)
  all.filter(at => not all.any(other => other != at and is_in_section(of, other, at)))
}

fn title(of: Draft, at: Int) -> List<Word> {
  wording = of.clauses[at].prose
  copy wording.words[..wording.sentences.first()?.end else 0]
}

pub fn is_just_a_title(of: Draft, at: Int) -> Bool { title(of, at) == of.clauses[at].prose.words }

pub fn best_subclauses(of: Draft, cited: Int, quote: [Word]) -> List<Int> {
  scores = of.clauses.map(clause => plain_score(quote, clause.prose.words))
  better = below(of, cited).filter(at => scores[at] > scores[cited] and scores[at] > quote.size)
  better.filter(at => better.all(other => scores[other] <= scores[at]))
}

fn ask(tracked: Tracking, offered: [Int]) -> Outcome {
  :undecided(positions(tracked.compared.new_draft).filter(to => offered.has(to)))
}

// Returns where a comment with no quote goes.
pub fn outcome(tracked: Tracking, from: Int) -> Outcome {
  (before, after) = (tracked.compared.old_draft, tracked.compared.new_draft)
  whole = before.clauses[from].prose.whole()
  own = placement.outcome_of(tracked, Anchor { from, spans: [whole], quote: :absent })
  var homes = List<Int>(), candidates = List<Int>()
  for at in directly_below(before, from) {
    match outcome(tracked, at) {
      :sure(to) => homes.push(to)
      :undecided(offered) => candidates.extend(offered)
      :orphaned(_) => {}
    }
  }

  if homes.is_empty() {
    return if own is :orphaned(_) and candidates.size > 0 { ask(tracked, candidates) } else { own }
  }

  held = positions(after).map(to => homes.count(home => is_in_section(after, to, home)))
  kept = own.destinations().filter(to => held[to] >= homes.size - held[to])
  if kept.size == 1 { return :sure(kept[0]) }
  if kept.size > 1 { return ask(tracked, kept) }

  smallest = positions(after)
    .filter(to => held[to] > homes.size - held[to])
    .min_by(to => below(after, to).size)
  section = smallest else return ask(tracked, own.destinations() + homes)
  is_repeated =
    [before, after].any(of => positions(of).count(at => title(of, at) == title(before, from)) > 1)
  if own is :orphaned(_) or (is_just_a_title(before, from) and is_repeated) {
    :sure(section)
  } else {
    ask(tracked, own.destinations() + [section])
  }
}

pub fn standing(of: Draft, at: Int) -> Text {
  titles = positions(of).filter(above => is_in_section(of, above, at)).filter_map(above => {
    wording = of.clauses[above].prose
    wording.excerpt(try wording.sentences.first()).lower_ascii()
  })

  for word in ["informative", "optional"] {
    if titles.any(written => written.contains(word)) { return word }
  }

  "binding"
}
