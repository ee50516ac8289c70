// Compares passages of the old draft with every clause of the new one.
//
// Here and in the modules that build on this one, `from` is a clause's position in the old draft,
// and `to` is a clause's position in the new draft.
import ./align { Alignment, Word }
import ./draft { Draft }
import ./prose { Prose, Span }
import ./sieve { Sieve }

pub type Comparison {
  pub readonly old_draft: Draft,
  pub readonly new_draft: Draft,
  sieve: Sieve,
  clauses_with_word: Map<Word, Int>,
}

// A new clause that has words like those that were looked for.
pub data Hit { to: Int, score: Int }

pub fn Comparison.new(take old_draft: Draft, take new_draft: Draft) -> Comparison {
  sifter = Sieve.new(new_draft.clauses.size, to => new_draft.clauses[to].prose.words)

  var clauses_with_word = Map<Word, Int>()
  count_clauses(old_draft, edit clauses_with_word)
  count_clauses(new_draft, edit clauses_with_word)
  Comparison { old_draft, new_draft, sieve: sifter, clauses_with_word }
}

fn count_clauses(counted: Draft, edit clauses_with_word: Map<Word, Int>) {
  for clause in counted.clauses {
    for word in Set.of(clause.prose.words) { clauses_with_word.increment(word) }
  }
}

pub fn Comparison.old_prose(self, from: Int) -> read Prose { @old_draft.clauses[from].prose }
pub fn Comparison.new_prose(self, to: Int) -> read Prose { @new_draft.clauses[to].prose }

pub fn Comparison.score(self, from: Int, to: Int) -> Int {
  align.best_score(@old_prose(from).words, @new_prose(to).words)
}

// Returns each new clause in which a passage of an old clause scores at least `min_score`.
pub fn Comparison.hits(self, from: Int, passage: Span, min_score: Int) -> List<Hit> {
  prospects = @sieve.prospects(@old_prose(from).words_in(passage), min_score)
  @hits_among(from, passage, min_score, prospects.map(prospect => Int(prospect.to)))
}

pub fn Comparison.hits_among(
  self,
  from: Int,
  passage: Span,
  min_score: Int,
  clauses: [Int],
) -> List<Hit> {
  var hits = List<Hit>()
  for to in clauses {
    score = align.best_score(@old_prose(from).words_in(passage), @new_prose(to).words)
    if score >= min_score { hits.push(Hit { to, score }) }
  }

  hits
}

// Whether the paired words carry most of the passage's meaning, judged by how rare they are.
// Unrelated requirements can score well just by sharing "The device shall support".
pub fn Comparison.is_distinctive(self, from: Int, passage: Span, found: Alignment) -> Bool {
  source = @old_prose(from)
  var paired = 0
  found.each_run(run => {
    paired += source.words_in(run.in_query()).sum(word => @rarity(word))
  })

  2 * paired > source.words_in(passage).sum(word => @rarity(word))
}

// This is 1 for a word that's in most clauses, and 1 more each time that the share halves.
fn Comparison.rarity(self, word: Word) -> Int {
  count = @clauses_with_word.get(word) else panic("every word of the drafts was counted")
  ((@old_draft.clauses.size + @new_draft.clauses.size) / count).bit_width()
}
