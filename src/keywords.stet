// Warns where words that set a requirement's strength, such as "shall" and "may", have changed.
import ./batches
import ./comparison { Comparison }
import ./draft { Draft }
import ./matching { Link }
import ./prose { Prose, Span }
import ./tracking { Tracking }

// The verbal forms of the ISO/IEC Directives and RFC 2119, and the words that negate them.
const spellings: List<Text> = [
  "shall", "must", "should", "may", "can", "will", "need", "required", "recommended", "optional",
  "mandatory", "permitted", "allowed", "prohibited", "forbidden", "not", "no", "never", "cannot",
  "shan't", "mustn't", "shouldn't", "can't", "won't", "needn't",
]

// For each word of the vocabulary, 1 more than its position in `spellings`, or 0 if it has none.
pub type Keywords { codes: List<u8> }

// One or more whole sentences of a clause.
pub data Place { clause: Int, span: Span }

pub type Warning = changed(before: Place, after: Place) | removed(Place) | added(Place)

pub fn Keywords.new(compared: Comparison) -> Keywords {
  var codes = List.filled(compared.vocabulary.size(), u8(0))
  for at, spelling in spellings {
    if compared.vocabulary.find(spelling) is some(word) { codes[word] = u8(at + 1) }
  }

  Keywords { codes }
}

// Returns a warning for every keyword that has no counterpart in the other draft. Changed sentences
// come first, since those are the easiest to overlook. Each kind is in the order of its clauses.
pub fn Keywords.warnings(self, tracked: Tracking) -> List<Warning> {
  old_count = tracked.compared.old_draft.clauses.size
  by_batch = batches.map(old_count + tracked.compared.new_draft.clauses.size, (start, end) => {
    var found = List<Warning>()
    for at in start..end {
      if at < old_count {
        @check_old(tracked, at, edit found)
      } else {
        @check_new(tracked, at - old_count, edit found)
      }
    }

    found
  })

  by_batch.flatten().sorted_by(order)
}

fn order(warning: Warning) -> (Int, Int) {
  match warning {
    :changed(before, _) => (0, before.clause)
    :removed(before) => (1, before.clause)
    :added(after) => (2, after.clause)
  }
}

// Picks, from all of the warnings, the changes and removals in an old clause, and the additions to
// a new one.
pub fn warnings_about(warnings: [Warning], from: Int, to: Int) -> List<Warning> {
  var found = List<Warning>()
  for key in [(0, from), (1, from), (2, to)] {
    rest = warnings[warnings.partition_point(warning => order(warning) < key)..]
    found.extend(rest[..rest.partition_point(warning => order(warning) == key)])
  }

  found
}

fn Keywords.check_old(self, tracked: Tracking, from: Int, edit found: List<Warning>) {
  source = tracked.compared.old_prose(from)
  var later = tracked.links[from][..]
  prefetch_destinations(tracked, from)
  for span in source.sentences {
    links = later[..later.find_where(link => link.passage.start >= span.end) else later.size]
    later = later[links.size..]
    before = Place { clause: from, span }
    if links.is_empty() and @are_in(source, span) { found.push(:removed(before)) }

    var changes = List<(u32, Place)>()
    for link in links {
      if @change_in(tracked, before, links, link) is some(after) {
        changes.push((link.passage.start, after))
      }
    }

    if changes.is_empty() { continue }
    changes.sort_by(((start, after)) => (start, after.clause))
    for after in Set.of(changes.map(change => change.1)) { found.push(:changed(before, after)) }
  }
}

// Starts loading what the next few old clauses will need, each a step further than the last.
fn prefetch_destinations(tracked: Tracking, from: Int) {
  clauses = tracked.compared.new_draft.clauses
  if tracked.links.get(from + 3) is some(links) {
    for at in 0..links.size { links.prefetch(at) }
  }

  if tracked.links.get(from + 2) is some(links) {
    for link in links { clauses.prefetch(link.to) }
  }

  if tracked.links.get(from + 1) is some(links) {
    for link in links { clauses[link.to].prose.sentences.prefetch(0) }
  }
}

fn Keywords.check_new(self, tracked: Tracking, to: Int, edit found: List<Warning>) {
  target = tracked.compared.new_prose(to)
  for span in target.sentences {
    if tracked.paired.count(to, span) == 0 and @are_in(target, span) {
      found.push(:added(Place { clause: to, span }))
    }
  }
}

fn Keywords.are_in(self, wording: Prose, span: Span) -> Bool {
  wording.words_in(span).any(word => @codes[word] != 0)
}

// Returns the sentences that `link` leads to, if their keywords differ. It's one of `links`, which
// are all those of the sentence `before`. Where sentences were cut or joined, a keyword beyond the
// link's stretch may belong to another passage, and that isn't a change.
fn Keywords.change_in(self, tracked: Tracking, before: Place, links: [Link], link: Link) -> Place? {
  (source, target) =
    (tracked.compared.old_prose(before.clause), tracked.compared.new_prose(link.to))
  after = Place { clause: link.to, span: target.sentences_around(link.new_stretch()) }
  if link.found.first.in_query() == before.span and link.found.first.in_target() == after.span {
    return none
  }

  for at in before.span.start..before.span.end {
    if @codes[source.words[at]] == 0 or link.pairs_old_word(at) { continue }
    is_elsewhere = not link.old_stretch().has(at)
      and links.any(other => other.passage != link.passage and other.pairs_old_word(at))
    if not is_elsewhere { return after }
  }

  for at in after.span.start..after.span.end {
    if @codes[target.words[at]] == 0 or link.pairs_new_word(at) { continue }
    is_elsewhere = not link.new_stretch().has(at) and tracked.paired.has(link.to, at)
    if not is_elsewhere { return after }
  }

  none
}

// Returns the text in pieces.
pub fn Keywords.report(self, compared: Comparison, warnings: [Warning]) -> List<Text> {
  batches.map(warnings.size, (start, end) => {
    var text = Text()
    for at in start..end {
      if at > 0 { text.push('\n') }
      @describe(compared, warnings[at], edit text)
    }

    text
  })
}

fn Keywords.describe(self, compared: Comparison, warning: Warning, edit text: Text) {
  match warning {
    :changed(before, after) => {
      (was, now) = (@cite(compared.old_draft, before), @cite(compared.new_draft, after))
      change = if was.keywords == now.keywords {
        "the words around {now.keywords}"
      } else {
        "{was.keywords} -> {now.keywords}"
      }

      text.add("Changed: {change} (old {was.number}, new {now.number})\n")
      text.add("  old: {was.text}\n  new: {now.text}\n")
    }
    :removed(before) => {
      was = @cite(compared.old_draft, before)
      text.add("Removed: {was.keywords} (old {was.number})\n  old: {was.text}\n")
    }
    :added(after) => {
      now = @cite(compared.new_draft, after)
      text.add("Added: {now.keywords} (new {now.number})\n  new: {now.text}\n")
    }
  }
}

data Citation { number: Text, keywords: Text, text: Text }

fn Keywords.cite(self, cited: Draft, place: Place) -> Citation {
  wording = cited.clauses[place.clause].prose
  var names = Text()
  for word in wording.words_in(place.span) {
    if @codes[word] == 0 { continue }
    if not names.is_empty() { names.push(' ') }
    names.add(spellings[@codes[word] - 1])
  }

  Citation {
    number: cited.number(place.clause),
    keywords: if names.is_empty() { "(none)" } else { names },
    text: wording.excerpt(place.span),
  }
}
