// The plain version of counterparts.stet and transfers.stet in src/warnings/, which have the
// reasons for these rules. It only knows a sentence's own keywords, so it leaves out lead-ins,
// values and compounds, and with them framing.stet, regrading.stet and joining.stet. Nor does it
// write the warnings out. Those files' own tests cover them, with drafts whose right answers are
// known.
import /src/keyword_warnings { Framed, Place, Warning }
import /src/prose { Span }
import ./comparison { Clause, Comparison }
import ./matching { Link }
import ./tracking

pub fn warnings(compared: Comparison) -> List<Warning> {
  watched = compared.keywords
  links = tracking.track(compared)
    .flat_map(trails => trails.flat_map(trail => trail.links))
    .sorted_by(link => (link.from, link.passage.start, link.to))
  paired = Paired.new(compared, links)

  var found = Set<Warning>()
  for from, clause in compared.before {
    of_clause = links.filter(link => link.from == from)
    found.extend(of_clause.filter_map(link => change_in(compared, watched, paired, link)))
    for span in clause.sentences {
      for to in Set.of(of_clause.map(link => link.to)).keys().sorted() {
        for sentence in compared.after[to].sentences {
          (before, after) = (Place { clause: from, span }, Place { clause: to, span: sentence })
          is_shown = found.any(warning => {
            warning is :changed(was, now)
              and was == before
              and now.clause == to
              and now.span.has(sentence.start)
          })

          if is_shown or not is_transfer(compared, paired, of_clause, before, after) { continue }
          _ = found.add(
            :transferred(
              Framed { place: before, parts: [span] },
              Framed { place: after, parts: [sentence] },
            )
          )
        }
      }
    }
  }

  for place in sentences_in(compared.before, watched) {
    passages = paired.old_words[place.clause][place.span.start..place.span.end]
    if passages.all(passage => passage is none) { _ = found.add(:removed(place)) }
  }

  for place in sentences_in(compared.after, watched) {
    are_paired = paired.new_words[place.clause][place.span.start..place.span.end]
    if not are_paired.has(true) { _ = found.add(:added(place)) }
  }

  found.keys()
}

data Paired { old_words: List<List<Span?>>, new_words: List<List<Bool>> }

fn Paired.new(compared: Comparison, links: [Link]) -> Paired {
  unpaired: Span? = none
  var paired = Paired {
    old_words: compared.before.map(clause => List.filled(clause.words.size, unpaired)),
    new_words: compared.after.map(clause => List.filled(clause.words.size, false)),
  }

  for link in links {
    for pair in link.pairs {
      paired.old_words[link.from][pair.query] = link.passage
      paired.new_words[link.to][pair.target] = true
    }
  }

  paired
}

fn change_in(compared: Comparison, watched: [Int], paired: Paired, link: Link) -> Warning? {
  (source, target) = (compared.before[link.from], compared.after[link.to])
  before = sentences_around(source, link.old_stretch())
  after = sentences_around(target, link.new_stretch())

  none_lost = positions(source, before, watched).all(at => {
    is_elsewhere = paired.old_words[link.from][at] is some(passage) and passage != link.passage
    link.pairs.any(pair => pair.query == at) or (is_elsewhere and not link.old_stretch().has(at))
  })

  none_gained = positions(target, after, watched).all(at => {
    is_elsewhere = paired.new_words[link.to][at]
    link.pairs.any(pair => pair.target == at) or (is_elsewhere and not link.new_stretch().has(at))
  })

  if none_lost and none_gained { return none }
  :changed(Place { clause: link.from, span: before }, Place { clause: link.to, span: after })
}

// Whether a word has left one surviving sentence for another that has other keywords.
fn is_transfer(
  compared: Comparison,
  paired: Paired,
  links: [Link],
  before: Place,
  after: Place,
) -> Bool {
  (source, target) = (compared.before[before.clause], compared.after[after.clause])
  strengths = [source.words_in(before.span), target.words_in(after.span)].map(words => {
    words.filter(word => compared.keywords.has(word)).chunks_by(word => word).map(run => run[0])
  })

  own = links.filter(link => before.span.has(link.passage.start))
  from_others = positions(target, after.span, target.words)
    .filter(at => {
      paired.new_words[after.clause][at]
        and not own.any(
          link => link.to == after.clause and link.pairs.any(pair => pair.target == at)
        )
    })
    .map(at => target.words[at])
  if strengths[0] == strengths[1] or from_others.is_empty() { return false }

  source.words_in(before.span).any(word => {
    has_left = own.any(link => {
      clause = compared.after[link.to]
      clause.sentences.any(
        span => span.overlaps(link.new_stretch()) and not clause.words_in(span).has(word)
      )
    })

    has_left
      and target.words_in(after.span).has(word)
      and not from_others.has(word)
      and not compared.keywords.has(word)
      and source.words.count(other => other == word) == 1
      and target.words.count(other => other == word) == 1
  })
}

fn sentences_around(clause: Clause, span: Span) -> Span {
  touched = clause.sentences.filter(sentence => sentence.overlaps(span))
  Span { start: touched[0].start, end: touched[touched.size - 1].end }
}

fn positions(clause: Clause, span: Span, watched: [Int]) -> List<Int> {
  List.filled_by(span.length(), at => span.start + at).filter(at => watched.has(clause.words[at]))
}

fn sentences_in(clauses: [Clause], watched: [Int]) -> List<Place> {
  var places = List<Place>()
  for position, clause in clauses {
    for span in clause.sentences {
      if not positions(clause, span, watched).is_empty() {
        places.push(Place { clause: position, span })
      }
    }
  }

  places
}
