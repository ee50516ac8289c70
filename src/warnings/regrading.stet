// Finds the compounds, among those that were cut into their parts, whose strength has changed. Each
// keyword may have a counterpart even so, as when two rows trade their statuses.
import /src/align { Word }
import /src/comparison { Comparison }
import /src/compounds { Compound }
import /src/keyword_warnings { Place, Warning }
import /src/matching { Link, links_in }
import /src/partners { Pair }
import /src/prose { Prose, Span }
import /src/repeats
import /src/restatements
import /src/statuses
import /src/tracking { Tracking }
import ./reading { Reading }

// Returns the changes to an old clause's compounds, each of which shows one whole.
pub fn find(tracked: Tracking, from: Int) -> List<Warning> {
  var found = List<Warning>()
  for before in 0..tracked.compared.old_prose(from).cut_compounds.size {
    for pair in tracked.partners.of_old(from, before) {
      if is_regraded(tracked.compared, pair) or has_traded_restatement(tracked, pair) {
        found.push(change_of(tracked.compared, pair))
      }
    }

    found.append(renamings(tracked, from, before))
  }

  found
}

pub fn change_of(compared: Comparison, pair: Pair) -> Warning {
  :changed(
    Place { clause: pair.from, span: pair.was(compared).span },
    Place { clause: pair.to, span: pair.now(compared).span },
  )
}

// Whether a compound's statuses have other keywords now.
pub fn is_regraded(compared: Comparison, pair: Pair) -> Bool {
  (source, target) = (reading.of_old(compared, pair.from), reading.of_new(compared, pair.to))
  was = statuses.all(source.wording, pair.was(compared), compared.keywords)
  now = statuses.all(target.wording, pair.now(compared), compared.keywords)
  if was.size == now.size {
    return was.map(span => source.keywords_in([span]))
      != now.map(span => target.keywords_in([span]))
  }

  was.any(span => is_missing(source, span, target.wording, pair.now(compared)))
    or now.any(span => is_missing(target, span, source.wording, pair.was(compared)))
}

// Whether another compound lacks a status. One such as "Logging is optional in test mode" doesn't
// count, since it's free to move like any sentence.
fn is_missing(clause: Reading, status: Span, other_wording: Prose, other: Compound) -> Bool {
  words = clause.wording.words_in(status)
  (clause.keywords.has(words[0]) or repeats.is_short(status))
    and not other.has_part(other_wording, words)
}

// Whether a sentence has other keywords in its own compound, but was followed to some other copy.
fn has_traded_restatement(tracked: Tracking, pair: Pair) -> Bool {
  compared = tracked.compared
  (source, target) = (compared.old_prose(pair.from), compared.new_prose(pair.to))
  (was, now) = (pair.was(compared), pair.now(compared))
  was.parts.any(piece => {
    words = source.words_in(piece.span)
    not now.has_part(target, words) and now.parts.any(other => {
      restatements.restates(compared.keywords, words, target.words_in(other.span))
        and not was.has_part(source, target.words_in(other.span))
        and not matching.went_to(tracked.links[pair.from], piece.span, pair.to, other.span)
    })
  })
}

// Warns where a short name has left its sentences, for others with another strength. One with a
// digit may just be a row's number, so for that only the statuses count.
fn renamings(tracked: Tracking, from: Int, before: Int) -> List<Warning> {
  (compared, source) = (tracked.compared, tracked.compared.old_prose(from))
  was = source.cut_compounds[before]
  name = statuses.name_of(source, was, compared.keywords)
  own = partners.telling_links(tracked.links[from], was)
  words = source.words_in(name.span)
  if not name.is_short_cell()
      or own.is_empty()
      or own.any(link => holder_of(compared, link, words) is not none) {
    return []
  }

  links_in(tracked.links[from], name.span).filter_map(link => {
    pair = Pair { from, before, to: link.to, after: try holder_of(compared, link, words) }
    is_changed = tracked.has_old_text(link.to, pair.now(compared))
      and (is_regraded(compared, pair)
        or (has_other_strength(compared, pair)
          and not source.excerpt(name.span).bytes.any(byte => byte.is_digit())))
    if is_changed { change_of(compared, pair) } else { none }
  })
}

fn has_other_strength(compared: Comparison, pair: Pair) -> Bool {
  reading.of_old(compared, pair.from).strength([pair.was(compared).span])
    != reading.of_new(compared, pair.to).strength([pair.now(compared).span])
}

// Returns the compound that a link leads to, if these words are one of its parts.
fn holder_of(compared: Comparison, link: Link, words: [Word]) -> Int? {
  target = compared.new_prose(link.to)
  at = try target.cut_compound_at(link.new_stretch().start)
  if target.cut_compounds[at].has_part(target, words) { at } else { none }
}
