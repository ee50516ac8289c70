// Finds the spare copies in the new draft. A passage that ties between several copies takes the
// words of them all, though it may have become just one. Any of the others could be a sentence that
// was edited to agree with it.
import parallel
import ./align { perfect_score }
import ./comparison { Comparison }
import ./matching { Link, Matcher, strict }
import ./tracking
import ./word_set { WordSet }

// `hidden` has all of the new draft but the spare copies. `has_word` says, for each word of the
// vocabulary, whether those might have it.
pub type Spares { pub readonly hidden: WordSet, has_word: List<Bool> }

// Copies are spare if a passage went to more of them than there are passages that went to any one.
pub fn Spares.find(compared: Comparison, matcher: Matcher) -> Spares? {
  trails = trails_near_ties(compared, matcher)
  var claims = Map<(u32, Int), Int>()
  for trail in trails {
    for link in trail { claims.increment(new_sentence(compared, link)) }
  }

  var spare = List<[Link]>(), firm = List<[Link]>()
  for trail in trails {
    is_spare = is_open_tie(trail) and trail.all(link => {
      claims.get(new_sentence(compared, link)) is some(count) and count < trail.size
    })

    if is_spare { spare.push(trail) } else { firm.push(trail) }
  }

  if spare.is_empty() { return none }

  var hidden = WordSet.all(compared.new_draft)
  var has_word = List.filled(compared.vocabulary.size(), false)
  for trail in spare {
    for link in trail {
      wording = compared.new_prose(link.to)
      around = wording.sentences_around(link.new_stretch())
      hidden.remove_span(link.to, around)
      for word in wording.words_in(around) { has_word[word] = true }
    }
  }

  for trail in firm {
    for link in trail { _ = hidden.add(link.to, link.found) }
  }

  Spares { hidden, has_word }
}

// Returns the links of each passage, in the old clauses that went to one that may have a spare
// copy.
fn trails_near_ties(compared: Comparison, matcher: Matcher) -> List<[Link]> {
  all = matcher.links[..]
  tied = parallel.map(all, links => {
    links
      .chunks_by(link => link.passage)
      .filter(is_open_tie)
      .flat_map(trail => tracking.destinations(trail))
  })

  var may_have_spare = List.filled(compared.new_draft.clauses.size, false)
  for to in tied.flatten() { may_have_spare[to] = true }

  is_near = parallel.map(all, links => links.any(link => may_have_spare[link.to]))
  var trails = List<[Link]>()
  for from in 0..all.size {
    if is_near[from] { trails.append(all[from].chunks_by(link => link.passage)) }
  }

  trails
}

// Whether a passage went to more places than there were passages with just as good a claim to them.
fn is_open_tie(trail: [Link]) -> Bool { trail.all(link => link.sharers < trail.size) }

fn new_sentence(compared: Comparison, link: Link) -> (u32, Int) {
  (link.to, compared.new_prose(link.to).sentence_at(link.new_stretch().start))
}

// Whether an old clause has an open sentence with enough of the copies' words to match one. Its
// keywords count too, since a restatement needn't have those.
pub fn Spares.could_suit(self, compared: Comparison, matcher: Matcher, from: Int) -> Bool {
  source = compared.old_prose(from)
  source.sentences.any(sentence => {
    if matcher.is_settled(from, sentence) { return false }
    shared = source.words_in(sentence).count(word => @has_word[word] or compared.keywords.has(word))
    perfect_score(shared) >= strict(sentence).min_score
  })
}
