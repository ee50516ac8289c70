// Finds the words that leave their sentence for one with other keywords, as when "TLS" moves from
// what a device shall support to what it may. Both sentences survive, and may keep their keywords.
import /src/align { Word }
import /src/comparison { Comparison }
import /src/keyword_warnings { Framed, Place, Warning }
import /src/matching { Link, links_in }
import /src/prose { Prose, Span }
import /src/tracking { Tracking }
import ./excerpts
import ./reading { Reading }

// Returns a warning for each such pair of sentences, unless one of the `known` ones shows both.
pub fn find(tracked: Tracking, from: Int, known: [Warning]) -> List<Warning> {
  source = reading.of_old(tracked.compared, from)
  reached = tracking.destinations(tracked.links[from])
  var found = List<Warning>()
  for span in source.wording.sentences {
    links = links_in(tracked.links[from], span)
    departed = departed_words(tracked.compared, source.wording, span, links)
    if departed.is_empty() { continue }

    before = framed(source, Place { clause: from, span })
    for to in reached {
      target = reading.of_new(tracked.compared, to)
      var arrivals = List<Span>()
      for at in departed {
        sentence = arrival(tracked, links, source.wording.words[at], to) else continue
        _ = arrivals.push_unique(sentence)
      }

      for sentence in arrivals.sorted_by(other => other.start) {
        after = framed(target, Place { clause: to, span: sentence })
        if source.strength(before.parts) != target.strength(after.parts)
            and not known.any(warning => shows_both(warning, before.place, after.place)) {
          found.push(:transferred(before, after))
        }
      }
    }
  }

  found
}

fn framed(clause: Reading, place: Place) -> Framed {
  Framed { place, parts: excerpts.for_transfer(clause, place.span) }
}

// Returns the positions of the words that are in a clause just once, and aren't in some new
// sentence that theirs became. `links` are those of the sentence. A keyword has a warning of its
// own.
fn departed_words(compared: Comparison, source: Prose, sentence: Span, links: [Link]) -> List<Int> {
  var missing = List<Int>()
  for link in links {
    (target, stretch) = (compared.new_prose(link.to), link.new_stretch())
    (first, last) = (target.sentence_at(stretch.start), target.sentence_at(stretch.end - 1))
    if first == last and link.found.pair_count() == sentence.length() { continue }

    for successor in target.sentences[first..last + 1] {
      for at in sentence.start..sentence.end {
        if not target.words_in(successor).has(source.words[at]) { _ = missing.push_unique(at) }
      }
    }
  }

  missing.retain(
    at => not compared.keywords.has(source.words[at]) and only_place(source, source.words[at]) == at
  )
  missing
}

// Returns the sentence of a new clause that has gained a word, if it or its compound survives from
// some other old sentence than the one with these `links`.
fn arrival(tracked: Tracking, links: [Link], word: Word, to: Int) -> Span? {
  target = tracked.compared.new_prose(to)
  at = try only_place(target, word)
  if is_from_elsewhere(tracked, links, to, at) { return none }

  sentence = target.sentence_with(at)
  whole = target.uncut(sentence)
  for other in whole.start..whole.end {
    if is_from_elsewhere(tracked, links, to, other) { return sentence }
  }

  none
}

// Whether a new word is paired, but not by any of these links.
fn is_from_elsewhere(tracked: Tracking, links: [Link], to: Int, at: Int) -> Bool {
  tracked.paired.has(to, at) and not links.any(link => link.to == to and link.pairs_new_word(at))
}

// Returns a word's position, if the clause has it exactly once.
fn only_place(wording: Prose, word: Word) -> Int? {
  at = try wording.words.find(word)
  if wording.words[at + 1..].has(word) { none } else { at }
}

fn shows_both(warning: Warning, before: Place, after: Place) -> Bool {
  match warning {
    :changed(was, now) =>
      was.holds(before) and now.clause == after.clause and now.span.overlaps(after.span)
    :reframed(was, now) | :transferred(was, now) => was.place == before and now.place == after
    :removed(_) | :added(_) => false
  }
}
