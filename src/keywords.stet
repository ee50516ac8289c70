// Warns where words that set a requirement's strength, such as "shall" and "may", have changed.
import ./align { Word }
import ./comparison { Comparison }
import ./draft { Draft }
import ./matching { Link }
import ./prose { Span }
import ./tracking { Tracking }

// The verbal forms of the ISO/IEC Directives and RFC 2119, and the words that negate them.
const spellings: List<Text> = [
  "shall", "must", "should", "may", "can", "will", "need", "required", "recommended", "optional",
  "mandatory", "permitted", "allowed", "prohibited", "forbidden", "not", "no", "never", "cannot",
  "shan't", "mustn't", "shouldn't", "can't", "won't", "needn't",
]

pub type Keywords { names: Map<Word, Text> }

// One or more whole sentences of a clause.
pub data Place { clause: Int, span: Span }

pub type Warning = changed(before: Place, after: Place) | removed(Place) | added(Place)

pub fn Keywords.new(compared: Comparison) -> Keywords {
  used = spellings.filter_map(spelling => (try compared.vocabulary.find(spelling), spelling))
  Keywords { names: Map.of_pairs(used) }
}

// Returns a warning for every keyword that has no counterpart in the other draft. Changed sentences
// come first, since those are the easiest to overlook.
pub fn Keywords.warnings(self, tracked: Tracking) -> List<Warning> {
  compared = tracked.compared
  paired = Paired.new(compared, tracked.links)

  var found = Set<Warning>()
  for from, links in tracked.links {
    for link in links.sorted_by(link => (link.passage.start, link.to)) {
      if @change_in(compared, paired, from, link) is some(warning) { _ = found.add(warning) }
    }
  }

  for place in @sentences_in(compared.old_draft) {
    passages = paired.old_words[place.clause][place.span.start..place.span.end]
    if passages.all(passage => passage is none) { _ = found.add(:removed(place)) }
  }

  for place in @sentences_in(compared.new_draft) {
    are_paired = paired.new_words[place.clause][place.span.start..place.span.end]
    if not are_paired.has(true) { _ = found.add(:added(place)) }
  }

  found.keys()
}

// The passage that paired each old word, if any did, and whether each new word was paired.
data Paired { old_words: List<List<Span?>>, new_words: List<List<Bool>> }

fn Paired.new(compared: Comparison, all_links: [List<Link>]) -> Paired {
  unpaired: Span? = none
  var paired = Paired {
    old_words: compared.old_draft.word_table(unpaired),
    new_words: compared.new_draft.word_table(false),
  }

  for from, links in all_links {
    for link in links {
      link.found.each_run(run => {
        paired.old_words[from][run.query..run.query + run.length].fill(link.passage)
        paired.new_words[link.to][run.target..run.target + run.length].fill(true)
      })
    }
  }

  paired
}

// Where sentences were cut or joined, a keyword beyond the link's stretch may belong to another
// passage, and that isn't a change.
fn Keywords.change_in(
  self,
  compared: Comparison,
  paired: Paired,
  from: Int,
  link: Link,
) -> Warning? {
  (source, target) = (compared.old_prose(from), compared.new_prose(link.to))
  before = source.sentences_around(link.old_stretch())
  after = target.sentences_around(link.new_stretch())

  none_lost = @positions(source.words, before).all(at => {
    is_elsewhere = paired.old_words[from][at] is some(passage) and passage != link.passage
    link.found.any_run(run => run.in_query().has(at))
      or (is_elsewhere and not link.old_stretch().has(at))
  })

  none_gained = @positions(target.words, after).all(at => {
    is_elsewhere = paired.new_words[link.to][at]
    link.found.any_run(run => run.in_target().has(at))
      or (is_elsewhere and not link.new_stretch().has(at))
  })

  if none_lost and none_gained { return none }
  :changed(Place { clause: from, span: before }, Place { clause: link.to, span: after })
}

fn Keywords.positions(self, words: [Word], span: Span) -> List<Int> {
  List.filled_by(span.length(), at => span.start + at).filter(at => @names.has(words[at]))
}

// Returns the sentences that have a keyword.
fn Keywords.sentences_in(self, searched: Draft) -> List<Place> {
  var places = List<Place>()
  for position, clause in searched.clauses {
    for span in clause.prose.sentences {
      if clause.prose.words_in(span).any(word => @names.has(word)) {
        places.push(Place { clause: position, span })
      }
    }
  }

  places
}

pub fn Keywords.report(self, compared: Comparison, warnings: [Warning]) -> Text {
  paragraphs = warnings.map(warning => match warning {
    :changed(before, after) => {
      (was, now) = (@cite(compared.old_draft, before), @cite(compared.new_draft, after))
      change = if was.keywords == now.keywords {
        "the words around {now.keywords}"
      } else {
        "{was.keywords} -> {now.keywords}"
      }

      "Changed: {change} (old {was.number}, new {now.number})\n"
        + "  old: {was.text}\n  new: {now.text}\n"
    }
    :removed(before) => {
      was = @cite(compared.old_draft, before)
      "Removed: {was.keywords} (old {was.number})\n  old: {was.text}\n"
    }
    :added(after) => {
      now = @cite(compared.new_draft, after)
      "Added: {now.keywords} (new {now.number})\n  new: {now.text}\n"
    }
  })

  paragraphs.join("\n")
}

data Citation { number: Text, keywords: Text, text: Text }

fn Keywords.cite(self, cited: Draft, place: Place) -> Citation {
  wording = cited.clauses[place.clause].prose
  names = wording.words_in(place.span).filter_map(word => @names.get(word))
  Citation {
    number: cited.number(place.clause),
    keywords: if names.is_empty() { "(none)" } else { names.join(" ") },
    text: wording.excerpt(place.span),
  }
}
