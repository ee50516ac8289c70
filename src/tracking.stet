// Follows each sentence of the old draft into the new one. This module proposes where a sentence
// may have gone, and matching.stet decides.
import parallel
import ./align { Word, perfect_score }
import ./comparison { Comparison, Hit }
import ./draft { Draft }
import ./matching { Candidate, Matcher, Standard, Trail }
import ./prose { Span }

// A shorter sentence, such as the title "General", could match almost anywhere.
const min_sentence_words = 4

// Where the words of each old clause went.
pub type Tracking { pub readonly compared: Comparison, pub readonly trails: List<List<Trail>> }

pub fn Tracking.new(take compared: Comparison) -> Tracking {
  count = compared.old_draft.clauses.size
  short = ShortSentences.new(compared)
  var matcher = Matcher.new(compared)

  close = parallel.filled_by(count, from => close_matches(compared, short, from))
  matcher.settle(compared, close.join([]))

  Tracking { compared, trails: matcher.trails }
}

// A match that could be anywhere in the new draft needs 60% of a perfect score.
fn strict(passage: Span) -> Standard {
  min_score = (3 * perfect_score(passage.length())).ceil_div(5)
  Standard { min_score, must_be_distinctive: true }
}

data Search { sentence: Span, hits: List<Hit>, best: Int? }

fn Search.new(sentence: Span, take hits: List<Hit>) -> Search {
  Search { sentence, best: hits.map(hit => hit.score).max(), hits }
}

// Adds the sentence's score to each new clause in which it matches best.
fn Search.credit(self, edit totals: [Int]) {
  for hit in @hits {
    if hit.score == @best { totals[hit.to] += hit.score }
  }
}

fn close_matches(compared: Comparison, short: ShortSentences, from: Int) -> List<Candidate> {
  source = compared.old_prose(from)
  var searches = List<Search>(), totals = List.filled(compared.new_draft.clauses.size, 0)
  for sentence in source.sentences.filter(sentence => not is_short(sentence)) {
    search = Search.new(sentence, compared.hits(from, sentence, strict(sentence).min_score))
    search.credit(edit totals)
    searches.push(search)
  }

  // A short sentence has to be repeated exactly, in a clause that's related in some other way.
  for sentence in source.sentences.filter(is_short) {
    words = source.words_in(sentence)
    is_unique_title = sentence.start == 0 and short.is_unique_title(compared, words)
    related = short.new_clauses_with(words).filter(to => {
      is_unique_title
        or totals[to] > 0
        or compared.score(from, to) >= strict(source.whole()).min_score
    })

    search = Search.new(sentence, related.map(to => Hit { to, score: perfect_score(words.size) }))
    search.credit(edit totals)
    searches.push(search)
  }

  searches.flat_map(search => search.hits.map(hit => Candidate {
    from,
    passage: search.sentence,
    to: hit.to,
    score: hit.score,
    context: totals[hit.to] - (if hit.score == search.best { hit.score } else { 0 }),
    standard: strict(search.sentence),
  }))
}

fn is_short(sentence: Span) -> Bool { sentence.length() < min_sentence_words }

// The clauses of each draft that have each short sentence.
type ShortSentences { in_old: Map<List<Word>, List<Int>>, in_new: Map<List<Word>, List<Int>> }

fn ShortSentences.new(compared: Comparison) -> ShortSentences {
  ShortSentences {
    in_old: index_short(compared.old_draft),
    in_new: index_short(compared.new_draft),
  }
}

fn index_short(indexed: Draft) -> Map<List<Word>, List<Int>> {
  var clauses = Map<List<Word>, List<Int>>()
  for position, clause in indexed.clauses {
    for sentence in clause.prose.sentences.filter(is_short) {
      edit positions = clauses.get_or_insert(clause.prose.words_in(sentence), [])
      if positions.last() != position { positions.push(position) }
    }
  }

  clauses
}

fn ShortSentences.new_clauses_with(self, words: [Word]) -> List<Int> { @in_new.get(words) else [] }

// Whether just one clause of each draft has this sentence, and the new clause begins with it.
fn ShortSentences.is_unique_title(self, compared: Comparison, words: [Word]) -> Bool {
  [to] = @new_clauses_with(words) else return false
  @in_old.get(words)?.size == 1 and compared.new_prose(to).words.first_items(words.size) == words
}
