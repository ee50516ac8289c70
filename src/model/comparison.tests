// The plain version of comparison.stet, which fills the whole table for every pair.
import /src/draft { Draft }
import /src/prose { Span }
import ./align { Pair }

pub data Clause { words: List<Int>, sentences: List<Span>, follows_comma: List<Bool> }

pub fn Clause.whole(self) -> Span { Span.new(0, @words.size) }
pub fn Clause.words_in(self, span: Span) -> [Int] { @words[span.start..span.end] }

pub data Comparison { before: List<Clause>, after: List<Clause> }

pub data Hit { to: Int, score: Int }

pub fn Comparison.new(old_draft: Draft, new_draft: Draft) -> Comparison {
  Comparison { before: clauses_of(old_draft), after: clauses_of(new_draft) }
}

fn clauses_of(parsed: Draft) -> List<Clause> {
  parsed.clauses.map(clause => Clause {
    words: clause.prose.words.map(word => Int(word)),
    sentences: clause.prose.sentences,
    follows_comma: clause.prose.follows_comma(),
  })
}

pub fn Comparison.score(self, from: Int, to: Int) -> Int {
  align.best_stretch(@before[from].words, @after[to].words).score
}

pub fn Comparison.hits(self, from: Int, passage: Span, min_score: Int) -> List<Hit> {
  query = @before[from].words_in(passage)
  List
    .filled_by(@after.size, to => Hit {
      to,
      score: align.best_stretch(query, @after[to].words).score,
    })
    .filter(hit => hit.score >= min_score)
}

pub fn Comparison.is_distinctive(self, from: Int, passage: Span, pairs: [Pair]) -> Bool {
  source = @before[from]
  paired = pairs.sum(pair => @rarity(source.words[pair.query]))
  2 * paired > source.words_in(passage).sum(word => @rarity(word))
}

fn Comparison.rarity(self, word: Int) -> Int {
  count =
    @before.count(clause => clause.words.has(word)) + @after.count(clause => clause.words.has(word))
  ((@before.size + @after.size) / count).bit_width()
}
