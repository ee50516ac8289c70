// Finds the sentences that introduce others with a colon, as "The station shall:" does a list.
import ./markers
import ./prose { Span }
import ./scanning { Scan, cut }

// The positions of the sentences that introduce a sentence. `list` introduces the list that it's
// in, and `line` introduces just what follows, as "Logging" does in "Logging: required".
pub data LeadIn { list: u32? = none, line: u32? = none }

// Returns an item for each sentence, or nothing if the text has no colon.
pub fn find(text: Str, scan: Scan, sentences: [Span]) -> List<LeadIn> {
  var found = List<LeadIn>(), open = LeadIn {}
  if not text.has(':') { return found }

  for at, sentence in sentences {
    if at > 0 {
      gap = cut(text, scan.end(sentence.start - 1), scan.start(sentence.start))
      open = open.after(gap, is_label(text, scan, sentence.start), u32(at - 1))
    }

    found.push(open)
  }

  found
}

// Returns the lead-in of the sentence that comes after the `previous` one and a gap.
fn LeadIn.after(self, gap: Str, starts_with_label: Bool, previous: u32) -> LeadIn {
  // The lines of a list have bullets or labels, or are indented.
  is_at_margin = gap.ends_with("\n") and not starts_with_label
  is_list_line = gap.has('\n') and not is_at_margin
  if gap.has(':') and is_list_line { return LeadIn { list: previous } }

  list = if is_at_margin { none } else { @list }
  ends_line = gap.has('.')
    or gap.has('?')
    or gap.has('!')
    or gap.count("\n") > 1
    or (is_list_line and list is not none)
  line = if gap.has(':') { some(previous) } else if ends_line { none } else { @line }
  LeadIn { list, line }
}

// Whether a word labels an item, as in "b)" and "2.".
fn is_label(text: Str, scan: Scan, word: Int) -> Bool {
  next = text.get(scan.end(word))
  markers.label(text, scan.start(word), scan.end(word)) is not none
    or (next == '.' and text[scan.start(word)].is_digit())
}
