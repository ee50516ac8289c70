// Compares passages of the old draft with every clause of the new one.
//
// Here and in the modules that build on this one, `from` is a clause's position in the old draft,
// and `to` is a clause's position in the new draft.
import parallel
import ./align { Alignment, Word, perfect_score }
import ./draft { Draft }
import ./edits
import ./keywords { Keywords }
import ./outline { Outline }
import ./prose { Prose, Span }
import ./repeats { Repeats }
import ./restatements { Restatements }
import ./scoring { true_score }
import ./sieve { Prospect, Sieve }
import ./standing { Standings }
import ./vocabulary { Vocabulary }

pub type Comparison {
  pub readonly old_draft: Draft,
  pub readonly new_draft: Draft,
  pub readonly vocabulary: Vocabulary,
  pub readonly keywords: Keywords,
  pub readonly repeats: Repeats,
  pub readonly restatements: Restatements,
  pub readonly standings: Standings,
  sieve: Sieve,
  old_sieve: Sieve,    // For finding quotes.
  rarities: List<u8>,  // For each word.
}
  claim @sieve.clauses.size == @new_draft.clauses.size
  claim every to, clause in @new_draft.clauses { @sieve.clauses[to] == clause.prose.words }
  claim @old_sieve.clauses.size == @old_draft.clauses.size
  claim every from, clause in @old_draft.clauses { @old_sieve.clauses[from] == clause.prose.words }

// A new clause that has words like those that were looked for.
pub data Hit { to: u32, score: u32 }

// An alignment with a new clause. Its runs are positions in the two whole clauses.
pub data Match { to: u32, found: Alignment }

// Whether there's a match just if `score` is high enough, and it has that score.
pub spec fn is_match_with(located: Match?, to: u32, score: Int, min_score: Int) -> Bool {
  if located is some(found) {
    min_score <= score and found.to == to and found.found.score == score
  } else {
    score < min_score
  }
}

// `core_count` only affects the speed.
pub fn Comparison.new(take before: Outline, take after: Outline, core_count: Size) -> Comparison {
  var (old_draft, new_draft, vocabulary) = draft.read_both(before, after, max(core_count / 2, 1))
  keywords = Keywords.new(vocabulary)
  edits.cut_compounds(edit old_draft, edit new_draft, keywords)
  ((repeated, (standings, old_sieve)), (sifter, restated)) = parallel.both_complete(
    () => parallel.both_complete(
      () => Repeats.new(old_draft, new_draft),
      () => (
        Standings.new(old_draft, new_draft, keywords),
        Sieve.new(old_draft.clauses.size, from => old_draft.clauses[from].prose.words),
      ),
    ),
    () => (
      Sieve.new(new_draft.clauses.size, to => new_draft.clauses[to].prose.words),
      Restatements.new(new_draft, keywords),
    ),
  )

  clause_count = old_draft.clauses.size + new_draft.clauses.size
  rarities = List.filled_by(
    vocabulary.size(),
    word => rarity(vocabulary.texts_with(Word(word)), clause_count),
  )
  Comparison {
    old_draft,
    new_draft,
    vocabulary,
    keywords,
    repeats: repeated,
    restatements: restated,
    standings,
    sieve: sifter,
    old_sieve,
    rarities,
  }
}

// This is 1 for a word that's in most clauses, and 1 more each time that the share halves.
fn rarity(clauses_with_word: Int, clause_count: Int) -> u8 {
  u8((clause_count / clauses_with_word).bit_width())
}

pub fn Comparison.old_prose(self, from: Int) -> read Prose { @old_draft.clauses[from].prose }
pub fn Comparison.new_prose(self, to: Int) -> read Prose { @new_draft.clauses[to].prose }

// A new clause's words, or none of them if there's no such clause.
pub spec fn Comparison.new_words(self, to: Int) -> [Word] {
  if 0 <= to < @new_draft.clauses.size { @new_draft.clauses[to].prose.words } else { [] }
}

pub spec fn Comparison.old_words(self, from: Int, passage: Span) -> [Word] {
  if from < 0 or from >= @old_draft.clauses.size { return [] }
  words = @old_draft.clauses[from].prose.words
  if passage.start <= passage.end <= words.size { words[passage.start..passage.end] } else { [] }
}

// What a passage of an old clause scores in a new clause, if the whole plain table is filled.
pub spec fn Comparison.true_score(self, from: Int, passage: Span, to: Int) -> Int {
  true_score(@old_words(from, passage), @new_words(to))
}

pub spec fn Comparison.is_sound(
  self,
  from: Int,
  passage: Span,
  prospect: Prospect,
  min_score: Int,
) -> Bool {
  opaque

  claim if result {
    @true_score(from, passage, prospect.to) <= max(prospect.bound, min_score - 1)
  } by {
    unfold prospect.is_sound(@old_words(from, passage), @new_words(prospect.to), min_score)
  }

  prospect.is_sound(@old_words(from, passage), @new_words(prospect.to), min_score)
}

pub fn Comparison.score(self, from: Int, to: Int) -> Int {
  claim result
    == true_score(@old_draft.clauses[from].prose.words, @new_draft.clauses[to].prose.words)

  align.best_score(@old_prose(from).words, @new_prose(to).words)
}

// Returns the new clauses in which a passage of an old clause might score at least `min_score`.
pub fn Comparison.prospects(self, from: Int, passage: Span, min_score: Int) -> List<Prospect> {
  claim sieve.are_in_order(result)
  claim every prospect in result { @is_sound(from, passage, prospect, min_score) }

  claim every to in 0..@new_draft.clauses.size {
    @true_score(from, passage, to) < min_score or any prospect in result { prospect.to == to }
  }

  @sieve.prospects(@old_prose(from).words_in(passage), min_score)
}

// Returns those in which it does.
pub fn Comparison.hits(self, from: Int, passage: Span, min_score: Int) -> List<Hit> {
  require min_score > 0

  // The hits are just those that filling every table would give.
  claim every hit in result {
    min_score <= hit.score and hit.score == @true_score(from, passage, hit.to)
  }

  claim every to in 0..@new_draft.clauses.size {
    @true_score(from, passage, to) < min_score or any hit in result { hit.to == to }
  }

  claim every later in 0..result.size {
    every earlier in 0..later { result[earlier].to < result[later].to }
  }

  (query, prospects) = (@old_prose(from).words_in(passage), @prospects(from, passage, min_score))
  var found = List<Hit>()
  for at, prospect in prospects {
    invariant every hit in found { at > 0 and hit.to <= prospects[at - 1].to }

    @prefetch(prospects[at..])
    words = @words_within(prospect)
    proof within_keeps_score(self, from, passage, prospect, min_score)
    score = align.score_at_least(query, words, min_score) else continue
    found.push(Hit { to: prospect.to, score: u32(score) })
  }

  found
}

// What a quote scores in an old clause, if the whole plain table is filled.
pub spec fn Comparison.quote_score(self, quote: [Word], from: Int) -> Int {
  if 0 <= from < @old_draft.clauses.size {
    true_score(quote, @old_draft.clauses[from].prose.words)
  } else {
    0
  }
}

// Returns the old clauses in which a quote might score at least `min_score`.
pub fn Comparison.quote_prospects(self, quote: [Word], min_score: Int) -> List<Prospect> {
  claim every prospect in result {
    @quote_score(quote, prospect.to) <= max(prospect.bound, min_score - 1)
  }

  claim every from in 0..@old_draft.clauses.size {
    @quote_score(quote, from) < min_score or any prospect in result { prospect.to == from }
  }

  @old_sieve.prospects(quote, min_score)
}

fn Comparison.words_within(self, prospect: Prospect) -> [Word] {
  claim result == part_within(@new_words(prospect.to), prospect.within)

  @new_prose(prospect.to).words[prospect.within.start..].first_items(prospect.within.length())
}

spec fn part_within(words: [Word], span: Span) -> [Word] {
  start = min(span.start, words.size)
  words[start..max(min(span.end, words.size), start)]
}

proof fn within_keeps_score(
  compared: Comparison,
  from: Int,
  passage: Span,
  prospect: Prospect,
  min_score: Int,
) {
  require min_score > 0, compared.is_sound(from, passage, prospect, min_score)

  spec whole = compared.true_score(from, passage, prospect.to)
  spec part = true_score(
    compared.old_words(from, passage),
    part_within(compared.new_words(prospect.to), prospect.within),
  )
  claim part <= whole <= max(part, min_score - 1)

  (query, words) = (compared.old_words(from, passage), compared.new_words(prospect.to))
  scoring.part_keeps_score(
    query,
    words,
    min_score,
    min(prospect.within.start, words.size),
    min(prospect.within.end, words.size),
  )
}

// Starts loading the clauses that come after the first of these prospects.
pub inline fn Comparison.prefetch(self, prospects: [Prospect]) {
  if prospects.get(2) is some(later) { @new_draft.clauses.prefetch(later.to) }
  if prospects.get(1) is some(next) { prefetch_words(@words_within(next)) }
}

inline fn prefetch_words(words: [Word]) {
  for at in 0..144 by 16 { words.prefetch(at) }
}

// Starts loading an old clause and a new one.
pub inline fn Comparison.prefetch_pair(self, from: Int, to: Int) {
  prefetch_words(@old_prose(from).words)
  prefetch_words(@new_prose(to).words)
  @new_draft.clauses[to].number.prefetch()
}

// Like `locate`, for a prospect that was found with the same `min_score`.
pub fn Comparison.check(
  self,
  from: Int,
  passage: Span,
  prospect: Prospect,
  min_score: Int,
) -> Match? {
  require min_score > 0
  proved require @is_sound(from, passage, prospect, min_score)
  claim is_match_with(result, prospect.to, @true_score(from, passage, prospect.to), min_score)

  (words, start) = (@words_within(prospect), prospect.within.start)
  proof within_keeps_score(self, from, passage, prospect, min_score)
  if prospect.bound == perfect_score(passage.length()) {
    return @locate_in(from, passage, prospect.to, words, start, min_score)
  }

  var found = try align.best_inexact_stretch(@old_prose(from).words_in(passage), words, min_score)
  found.shift(passage.start, start)
  Match { to: prospect.to, found }
}

// Aligns a passage of an old clause with a new clause, if they score at least `min_score`.
pub fn Comparison.locate(self, from: Int, passage: Span, to: u32, min_score: Int) -> Match? {
  claim is_match_with(result, to, @true_score(from, passage, to), min_score)

  @locate_in(from, passage, to, @new_prose(to).words, 0, min_score)
}

// The same, where `visible` is a part of the new clause that begins at `start`, and may have some
// of its words hidden.
pub fn Comparison.locate_in(
  self,
  from: Int,
  passage: Span,
  to: u32,
  visible: [Word],
  start: u32,
  min_score: Int,
) -> Match? {
  require min_score <= perfect_score(passage.length())
  claim is_match_with(result, to, true_score(@old_words(from, passage), visible), min_score)

  query = @old_prose(from).words_in(passage)

  // The same words could also run across two other sentences, which would then lose them.
  for sentence in @new_prose(to).sentences {
    at = Int(sentence.start) - start
    if sentence.length() == query.size and visible.slice(at, at + query.size) == query {
      proof scoring.copy_is_perfect(query, visible, at)
      var found = Alignment.exact(sentence.start, query.size)
      found.shift(passage.start, 0)
      return Match { to, found }
    }
  }

  var found = try align.best_stretch(query, visible, min_score)
  found.shift(passage.start, start)
  Match { to, found }
}

// Whether the paired words carry most of the passage's meaning, judged by how rare they are.
// Unrelated requirements can score well just by sharing "The device shall support".
pub fn Comparison.is_distinctive(self, from: Int, passage: Span, found: Alignment) -> Bool {
  if found.score >= restatements.score(passage.length()) { return true }

  source = @old_prose(from)
  var paired = 0
  found.each_run(run => {
    paired += source.words_in(run.in_query()).sum(word => Int(@rarities[word]))
  })

  2 * paired > source.words_in(passage).sum(word => Int(@rarities[word]))
}

// Whether another sentence of the old clause matches this stretch of a new one at least as well.
pub fn Comparison.suits_a_neighbor(
  self,
  from: Int,
  sentence: Span,
  to: Int,
  stretch: Span,
) -> Bool {
  (source, target) = (@old_prose(from), @new_prose(to))
  around = target.sentences_around(stretch)
  score = align.best_score(source.words_in(sentence), target.words_in(around))
  source.sentences.any(other => {
    if source.words_in(other) == source.words_in(sentence) { return false }
    var found =
      align.best_stretch(source.words_in(other), target.words_in(around), score) else return false
    found.shift(0, around.start)
    found.target_stretch().overlaps(stretch)
  })
}
