// The plain version of comparison.stet, which fills the whole table for every pair.
import /src/draft { Draft }
import /src/prose { Span }
import ./align { Alignment, Pair }

pub data Clause {
  words: List<Int>,
  sentences: List<Span>,
  follows_comma: List<Bool>,
  has_subclauses: Bool,
}

pub fn Clause.whole(self) -> Span { Span.new(0, @words.size) }
pub fn Clause.words_in(self, span: Span) -> [Int] { @words[span.start..span.end] }

pub data Comparison { before: List<Clause>, after: List<Clause>, keywords: List<Int> }

pub data Hit { to: Int, score: Int }

pub fn Comparison.new(old_draft: Draft, new_draft: Draft, keywords: [Int]) -> Comparison {
  Comparison { before: clauses_of(old_draft), after: clauses_of(new_draft), keywords }
}

fn clauses_of(parsed: Draft) -> List<Clause> {
  parsed.clauses.map(clause => Clause {
    words: clause.prose.words.map(word => Int(word)),
    sentences: clause.prose.sentences,
    follows_comma: clause.prose.follows_comma(),
    has_subclauses: parsed.clauses.count(other => clause.number.contains(other.number)) > 1,
  })
}

pub fn Comparison.score(self, from: Int, to: Int) -> Int {
  align.best_stretch(@before[from].words, @after[to].words).score
}

pub fn Comparison.hits(self, from: Int, passage: Span, min_score: Int) -> List<Hit> {
  query = @before[from].words_in(passage)
  List
    .filled_by(@after.size, to => {
      words = @after[to].words
      restated = @restatement(from, passage, to, words)?.score else 0
      Hit { to, score: max(align.best_stretch(query, words).score, restated) }
    })
    .filter(hit => hit.score >= min_score)
}

// Aligns a sentence with the first in a new clause that only has other keywords. `visible` is that
// clause's words, some of which may be hidden.
pub fn Comparison.restatement(
  self,
  from: Int,
  passage: Span,
  to: Int,
  visible: [Int],
) -> Alignment? {
  (source, target) = (@before[from], @after[to])
  rest = @without_keywords(source.words_in(passage))
  if not source.sentences.has(passage) or not (0 < rest.size < passage.length()) { return none }

  sentence = try target.sentences.first_where(span => {
    words = target.words_in(span)
    words != source.words_in(passage)
      and words != rest
      and @without_keywords(words) == rest
      and visible[span.start..span.end].count(word => rest.has(word)) == rest.size
  })

  var pairs = List<Pair>(), next = Int(sentence.start)
  for at in passage.start..passage.end {
    word = source.words[at]
    while rest.has(word) and visible[next] != word { next += 1 }
    if next < sentence.end and visible[next] == word {
      pairs.push(Pair { query: at, target: next })
      next += 1
    }
  }

  Alignment { score: align.perfect_score(passage.length()) - 1, pairs }
}

fn Comparison.without_keywords(self, words: [Int]) -> List<Int> {
  words.filter(word => not @keywords.has(word))
}

pub fn Comparison.is_distinctive(self, from: Int, passage: Span, found: Alignment) -> Bool {
  if found.score >= align.perfect_score(passage.length()) - 1 { return true }

  source = @before[from]
  paired = found.pairs.sum(pair => @rarity(source.words[pair.query]))
  2 * paired > source.words_in(passage).sum(word => @rarity(word))
}

fn Comparison.rarity(self, word: Int) -> Int {
  count =
    @before.count(clause => clause.words.has(word)) + @after.count(clause => clause.words.has(word))
  ((@before.size + @after.size) / count).bit_width()
}

pub fn Comparison.suits_a_neighbor(
  self,
  from: Int,
  sentence: Span,
  to: Int,
  stretch: Span,
) -> Bool {
  (source, target) = (@before[from], @after[to])
  var visible = List.filled(target.words.size, align.hidden_word)
  for span in target.sentences.filter(touched => touched.overlaps(stretch)) {
    for at in span.start..span.end { visible[at] = target.words[at] }
  }

  score = align.best_stretch(source.words_in(sentence), visible).score
  source.sentences.any(other => {
    found = align.best_stretch(source.words_in(other), visible)
    source.words_in(other) != source.words_in(sentence)
      and found.score >= score
      and found.pairs[0].target < stretch.end
      and found.pairs[found.pairs.size - 1].target >= stretch.start
  })
}
