// Explains each comment's placement to the editor.
import parallel
import ./align
import ./comments { Fate }
import ./draft
import ./homes { Homes }
import ./keyword_warnings { Warning }
import ./placement { Anchor, Placement, Reason, Subject }
import ./tracking { Tracking }

pub fn fates(
  tracked: Tracking,
  old_homes: Homes,
  warnings: [Warning],
  placements: [List<Placement>],
) -> List<Fate> {
  claim result.size == placements.size
  claim every at, placed in placements { result[at] == fate(tracked, old_homes, warnings, placed) }

  parallel.map(placements, placed => fate(tracked, old_homes, warnings, placed))
}

fn fate(tracked: Tracking, old_homes: Homes, warnings: [Warning], placements: [Placement]) -> Fate {
  // A comment that's waiting for the editor is never relocated. Any other is, unless none of its
  // clauses went anywhere.
  claim (result is :relocated(_, _))
    == ((every placed in placements { placed.outcome is not :undecided(_) })
      and any placed in placements { placed.outcome is :sure(_) })

  // It gets the numbers of the very clauses that it was placed in.
  claim if result is :relocated(clause, _) {
    clause == tracked.compared.new_draft.numbers(new_clauses(placements))
  }

  claim if placements is [only] and only.outcome is :sure(to) and result is :relocated(clause, _) {
    clause == tracked.compared.new_draft.number(to)
  }

  if placements.is_empty() { return :orphaned(Reason.unknown_clause.message) }

  (old_draft, new_draft) = (tracked.compared.old_draft, tracked.compared.new_draft)
  is_relocated = placement.is_relocated(placements)
  var all_notes = List<Text>()
  for placed in placements {
    found: List<Text> = match placed.outcome {
      :orphaned(reason) => [reason.message]
      :undecided(candidates) => ["awaiting a choice of {new_draft.numbers(candidates)}"]
      :sure(to) if is_relocated => notes(tracked, old_homes, warnings, placed.subject, to)
      :sure(_) => []
    }

    prefix = if placements.size > 1 { "old {old_draft.number(placed.subject.cited)}: " } else { "" }
    for text in found { all_notes.push(prefix + text) }
  }

  note = all_notes.join("; ")
  if is_relocated {
    :relocated(new_draft.numbers(new_clauses(placements)), note)
  } else {
    :orphaned(note)
  }
}

fn new_clauses(placements: [Placement]) -> List<Int> {
  // A list gets just the clauses that its placements have, each once.
  claim every to in result {
    any placed in placements { placed.outcome == :sure(to) }
  }

  claim every placed in placements {
    if placed.outcome is :sure(to) { result.has(to) }
  }

  claim result.all_distinct(to => to)

  draft.distinct(placements.filter_map(placed => placed.outcome.home()))
}

fn notes(
  tracked: Tracking,
  old_homes: Homes,
  warnings: [Warning],
  subject: Subject,
  to: Int,
) -> List<Text> {
  (old_draft, new_draft) = (tracked.compared.old_draft, tracked.compared.new_draft)
  is_by_subclauses = subject.is_whole_section() and old_homes.is_placed_by_subclauses(subject.cited)
  var found = Set<Text>()
  if is_by_subclauses { found.add("placed by its subclauses") }

  // A title that gave way to its subclauses isn't missed.
  misses_words = not (is_by_subclauses and old_draft.is_title_only(subject.cited))
  for anchor in subject.anchors {
    if anchor.from != subject.cited {
      // If the quote is in several subclauses, the editor's choice may rule some out.
      if not placement.outcome_of(tracked, anchor).destinations().has(to) { continue }
      found.add("the quote is in old {old_draft.number(anchor.from)}")
    }

    found.extend(cautions(tracked, warnings, anchor, to, misses_words))
  }

  if subject.is_whole_section() {
    for below in old_homes.left_out(tracked.compared, subject.cited, to) {
      found.add("doesn't include old {old_draft.number(below)}")
    }
  }

  if new_draft.skips_to(to) {
    found.add("the numbering skips to {new_draft.number(to)}: check that it's a clause")
  }

  found.keys()
}

// Returns the reasons to take a second look at a relocated comment.
fn cautions(
  tracked: Tracking,
  warnings: [Warning],
  anchor: Anchor,
  to: Int,
  misses_words: Bool,
) -> List<Text> {
  compared = tracked.compared
  var found = List<Text>()
  if anchor.quote is :not_found { found.push("the quote isn't in the old clause") }

  is_intact = anchor.spans.all(span => {
    words = compared.old_prose(anchor.from).words_in(span)
    align.find_exact(words, compared.new_prose(to).words) is not none
  })

  if not is_intact {
    if anchor.quote is :found { found.push("the quoted words changed") }
    if misses_words and missing_words(tracked, anchor, to) is some(caution) { found.push(caution) }
  }

  if keyword_warnings.about(warnings, anchor.from, to)
      .any(warning => concerns(warning, anchor, to)) {
    found.push("a word like shall or may changed: see warnings.txt")
  }

  (was, now) = (compared.standings.before[anchor.from], compared.standings.after[to])
  if was != now { found.push("was {was.name}, now {now.name}") }

  found
}

fn missing_words(tracked: Tracking, anchor: Anchor, to: Int) -> Text? {
  elsewhere = tracked.trails(anchor.from)
    .filter(trail => anchor.overlaps(trail[0].passage) and trail.all(link => link.to != to))
  if not elsewhere.is_empty() {
    others = tracking.destinations(elsewhere.flat_map(trail => copy trail))
    return "some of its words went to {tracked.compared.new_draft.numbers(others)}"
  }

  is_mostly_gone = anchor.spans.all(span => {
    2 * placement.tally(tracked, anchor.from, span, [to])[0] < span.length()
  })

  if is_mostly_gone { "most of its words are gone" } else { none }
}

fn concerns(warning: Warning, anchor: Anchor, to: Int) -> Bool {
  match warning {
    :changed(before, after) =>
      before.clause == anchor.from and after.clause == to and anchor.overlaps(before.span)

    // A comment may quote just the value, which comes after its name.
    :reframed(before, after) => before.place.clause == anchor.from
      and after.place.clause == to
      and before.parts.any(part => part.start >= before.place.span.start and anchor.overlaps(part))

    // The comment stays with its sentence, even if the word went to another clause.
    :transferred(before, _) => concerns(:removed(before.place), anchor, to)
    :removed(before) => before.clause == anchor.from and anchor.overlaps(before.span)
    :added(after) => after.clause == to and anchor.quote is not :found
  }
}
