// Finds the sentences that introduce others, as "The station shall:" does a list.
import ./markers { Label }
import ./prose { Span }
import ./scanning { Scan, cut }

// The positions of the sentences that introduce a sentence. `lists` introduce the lists that it's
// in, outermost first. `line` introduces just what follows, as in "Logging: required".
// If the innermost list has no bullets or labels, the sentence just `is_indented`.
pub data LeadIn { lists: List<u32> = [], line: u32? = none, is_indented: Bool = false }

const openers = ascii_set("([")

// How a line starts. The items of one list all start alike.
data Margin { indent: Int, marker: Marker }

type Marker = plain | bullet(Char) | label(Label)

data OpenList { lead_in: u32?, margin: Margin }

// `last_letter` is the latest label that was a letter.
type Reader { lists: List<OpenList> = [], line: u32? = none, last_letter: u8 = 0 }

// Returns an item for each sentence, as far as the last one that has a lead-in.
pub fn find(text: Str, scan: Scan, sentences: [Span]) -> List<LeadIn> {
  var found = List<LeadIn>(), reader = Reader {}
  for at, sentence in sentences {
    word = sentence.start
    gap = cut(text, if at == 0 { 0 } else { scan.end(word - 1) }, scan.start(word))
    margin = reader.read_margin(gap)
    reader.pass(gap, margin, u32.of(at - 1))

    lists = reader.lists.filter_map(list => list.lead_in)
    if lists.is_empty() and reader.line is none { continue }

    found.grow_to(at, LeadIn {})
    is_indented = reader.lists.last()?.margin.marker is some(:plain)
    found.push(LeadIn { lists, line: reader.line, is_indented })
  }

  found
}

// Returns the margin of the sentence after a gap, if that starts a line.
fn Reader.read_margin(edit self, gap: Str) -> Margin? {
  (earlier, some(last)) = gap.cut_last('\n') else return none

  // A label may have a line to itself.
  above = earlier.cut_last('\n').1 else ""
  line = if last.is_blank() and markers.find_label(above) is not none { above } else { last }
  (start, end) = markers.find_label(line) else return Margin.of(line, none)

  // After "h)", the label "i)" is the next letter, and not the start of a list of numerals.
  lettered = Margin.of(cut(line, 0, start), Label.letter)
  is_next_letter = Int(line[start]) - @last_letter == 1
    and end == start + 1
    and not gap.has(':')
    and @lists.any(list => list.margin == lettered)
  label = if is_next_letter { Label.letter } else { markers.label(line, start, end) }
  if label is some(:letter) { @last_letter = line[start] }
  Margin.of(cut(line, 0, start), label)
}

// `start` is the line up to its `label`, or else its first word.
fn Margin.of(start: Str, label: Label?) -> Margin {
  marks = start.trim_start()
  indent = start.size - marks.size

  // In Markdown, stars right before a word are emphasis.
  is_emphasis = marks.trim_chars("*").is_empty()
  if marks.chars.first() is some(char) and markers.is_bullet(char) and not is_emphasis {
    return Margin { indent, marker: :bullet(char) }
  }

  if label is some(kind) { return Margin { indent, marker: :label(kind) } }
  Margin { indent: start.trim_end_chars(openers).size, marker: :plain }
}

// Moves over the gap after any `previous` sentence. The next has a `margin` if it starts a line.
fn Reader.pass(edit self, gap: Str, margin: Margin?, previous: u32?) {
  if margin is some(next) {
    sibling = @lists.find_where(list => list.margin == next)
    if @opens_list(gap, next) {
      @lists.truncate(sibling else @lists.size)
      @lists.push(OpenList { lead_in: previous, margin: next })
      @line = none
      return
    }

    if sibling is some(depth) { @lists.truncate(depth + 1) }
    @lists.retain(list => not next.ends_list(list.margin))
    if not @lists.is_empty() or gap.count("\n") > 1 { @line = none }
  }

  if gap.has(':') {
    @line = previous
  } else if markers.has_stop(gap) or gap.has('|') {
    @line = none
  }
}

// Without a colon, it takes a bullet or a label that can't belong to any open list.
fn Reader.opens_list(self, gap: Str, next: Margin) -> Bool {
  if gap.has(':') { return next.indent > 0 or next.marker is not :plain }

  next.marker is not :plain and @lists.all(list => {
    if list.margin.indent != next.indent { return list.margin.indent < next.indent }
    list.margin.marker != next.marker
  })
}

// A paragraph has to be indented past a list's markers to be a part of it.
fn Margin.ends_list(self, items: Margin) -> Bool {
  @marker is :plain and @indent < items.indent + Int(items.marker is not :plain)
}
