// The rounds of the search. Each only gets the words that the rounds before it left over, so the
// surest evidence goes first.
part of tracking

type Rounds { compared: read Comparison, stock: StockFindings, matcher: Matcher }

fn run_rounds(compared: Comparison) -> (Matcher, Partners) {
  everywhere = List.filled(compared.old_draft.clauses.size, true)
  var rounds = Rounds {
    compared,
    stock: StockFindings.new(compared),
    matcher: Matcher.new(compared),
  }

  // 1. Clauses that survive word for word, so that no lookalike can take their words.
  rounds.settle((matcher, from) => unchanged_clauses(compared, matcher, from))

  // 2. Sentences that match closely enough to be believed anywhere.
  rounds.match_closely(everywhere)

  // 3. Short and repeated parts of compounds. These need exact or close copies, so they come before
  // the loose matches, and they show that round where a row went.
  rounds.settle((matcher, from) => parts_of_moved_compounds(compared, matcher, from))

  // 4. Reworded sentences, which are only believed where the rounds above took their clause.
  rounds.match_loosely(everywhere)

  // 5. Sentences that were edited to agree with another. It's only known which copies are spare
  // once every sentence has had its chance.
  while Spares.find(compared, rounds.matcher) is some(spares) {
    if not rounds.match_among(spares) { break }
  }

  // 6. Phrases that left their sentences. Any earlier, they could take a whole sentence's words.
  leftovers = Leftovers.new(compared, rounds.matcher.hidden)
  rounds.settle((matcher, from) => moved_phrases(compared, matcher, leftovers, from))

  // 7. Statuses. They go with their compounds, and it takes all of the other links to pair those.
  found = Partners.new(compared, rounds.matcher.links)
  rounds.match_statuses(found)

  (take rounds.matcher, found)
}

// Settles what `propose` returns for each old clause.
fn Rounds.settle(edit self, propose: fn(Matcher, Int) -> List<Proposal>) {
  proposals = parallel.filled_by(@matcher.links.size, from => propose(@matcher, from))
  @matcher.settle(@compared, proposals)
}

// Here and below, `is_wanted` says which old clauses to search for.
fn Rounds.match_closely(edit self, is_wanted: [Bool]) {
  close_matches.settle(@compared, @stock, edit @matcher, is_wanted)
}

fn Rounds.match_loosely(edit self, is_wanted: [Bool]) {
  compared = @compared
  @settle((matcher, from) => if is_wanted[from] { rewordings(compared, matcher, from) } else { [] })
}

// Looks for the sentences that are still open among spare copies, and returns whether any was
// found. A loose match only counts there if its clause has a close one too.
fn Rounds.match_among(edit self, spares: Spares) -> Bool {
  counts = @matcher.links.map(links => links.size)
  is_wanted = parallel.filled_by(counts.size, from => spares.could_suit(@compared, @matcher, from))
  earlier = @matcher.hide_only(spares.hidden)
  @match_closely(is_wanted)

  has_gained = List.filled_by(counts.size, from => @matcher.links[from].size > counts[from])
  @match_loosely(has_gained)
  @matcher.restore(earlier, has_gained)
  has_gained.has(true)
}

// Links the statuses that stayed in their compounds. Any other that isn't bare may be an ordinary
// sentence that left its row, and is searched for like one.
fn Rounds.match_statuses(edit self, found: Partners) {
  @matcher.release_statuses()
  count = @matcher.links.size
  stayed = parallel.filled_by(count, from => found.status_links(@compared, @matcher, from))
  for from, links in take stayed { @matcher.add_links(from, links) }

  var is_wanted = List.filled(count, false)
  for (from, span) in statuses.in_draft(@compared.old_draft, @compared.keywords) {
    is_bare = @compared.keywords.make_up(@compared.old_prose(from).words_in(span))
    if not is_bare and not @matcher.is_settled(from, span) { is_wanted[from] = true }
  }

  if not is_wanted.has(true) { return }

  @match_closely(is_wanted)
  @match_loosely(is_wanted)
}
