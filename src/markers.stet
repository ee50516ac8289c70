// Recognizes the bullets and labels that start the items of a list.
//
// A label isn't a word, any more than a bullet is, so that relabeling a list changes nothing. Once
// they're removed from a scan, labels are the only letters and digits between its words.
import ./scanning { Scan, cut }

const label_bytes = ascii_set_where(c => c is 'a'..='z' | 'A'..='Z' | '0'..='9')

pub type Label = digits | letter | capital | roman

// The last of these is what Word's bullet becomes in plain text.
pub fn is_bullet(char: Char) -> Bool {
  char is '-' | '*' | '+' | '|' | '•' | '–' | '—' | '−' | '·' | '◦' | '‣' | '▪' | '■' | '●' | '○'
    | '\u{f0b7}'
}

// Whether a character between two words is a bullet or a part of a label.
pub fn is_marker(char: Char) -> Bool {
  is_bullet(char) or char is 'a'..='z' | 'A'..='Z' | '0'..='9'
}

// Says whether the word from `start` to `end` is written like a label, such as "b)", "(iv)" or
// "b.".
pub fn label(text: Str, start: Int, end: Int) -> Label? {
  if text.get(end) is not some(')' | '.') {
    // An RFC uses this letter as a bullet.
    return if text.bytes[start..].starts_with("o  ") { :letter } else { none }
  }

  word = text.bytes[start..end]
  if word.size <= 3 and word.all(byte => byte.is_digit()) {
    :digits
  } else if word.all(byte => byte is 'i' | 'v' | 'x') {
    :roman
  } else if word.size == 1 or word.all(byte => byte is 'I' | 'V' | 'X') {
    if word[0] is 'a'..='z' { :letter } else { :capital }
  } else {
    none
  }
}

// Takes the labels out of a scan of `text`, and returns the positions that they had, in order.
pub fn remove_labels(text: Str, edit scan: Scan) -> List<Size> {
  var found = List<Candidate>()
  if scan.word_count > 0 { add_candidates(text, scan, 0, edit found) }
  for word in scan.after_marks { add_candidates(text, scan, word, edit found) }
  if found.is_empty() { return [] }

  confirm_siblings(text, scan, edit found)
  labels = found.filter(candidate => candidate.is_sure).map(candidate => candidate.word)
  scan.remove(labels)
  labels
}

// A word that may be a label. One that starts a line has an `indent`.
data Candidate { word: Size, is_sure: Bool, indent: Int? = none }

// A label can be followed by another, as in "a) 1) Log it".
inline fn add_candidates(text: Str, scan: Scan, first: Size, edit found: List<Candidate>) {
  var word = first
  while word < scan.word_count and label(text, scan.start(word), scan.end(word)) is not none {
    if found.last() is some(last) and last.word >= word { return }
    since = found.last().map(last => scan.end(last.word)) else 0
    found.push(Candidate.of(text, scan, word, word == 0 or word > first, since) else return)
    word += 1
  }
}

// The word is written like a label, and follows a mark unless it `opens` the text or an item. It
// can't close a bracket from before the byte `since`.
fn Candidate.of(text: Str, scan: Scan, word: Size, opens: Bool, since: Size) -> Candidate? {
  (start, end, is_last) = (scan.start(word), scan.end(word), word + 1 == scan.word_count)
  before = cut(text, if word == 0 { 0 } else { scan.end(word - 1) }, start)
  after = cut(text, end, if is_last { text.size } else { scan.start(word + 1) })
  has_space = not is_last and after.chars.any(char => char.is_space())
  has_item = has_space and not after.has('\n')
  has_lower_item = has_space and text[end + after.size] is 'a'..='z'
  is_apart = opens or before.has(':') or before.has(';')

  (_, some(margin)) = before.cut_last('\n') else {
    starts_sentence = opens or (before.has(' ') and (is_apart or not has_lower_item))
    is_label = after[0] == ')'
      and has_item
      and starts_sentence
      and not is_in_brackets(cut(text, since, start))
    return if is_label { Candidate { word, is_sure: true } } else { none }
  }

  // Before a bar, "A." is a cell of a table.
  if after[0] == '.' and (after.has('|') or not (has_item or has_lower_item)) { return none }

  // Otherwise the line may just be the end of a wrapped sentence.
  is_sure = is_apart or before.count("\n") > 1 or match after[0] {
    '.' => has_lower_item or has_stop(before) or not text.bytes[..start - before.size].has('\n')
    ')' => not is_in_brackets(cut(text, since, start))
    else => true
  }

  Candidate { word, is_sure, indent: margin.size }
}

// Whether this text leaves a bracket open, as "(see Table " does. One at its very end is a label's.
fn is_in_brackets(text: Str) -> Bool {
  var depth = 0
  for byte in reverse text.bytes {
    depth += Int(byte == ')') - Int(byte == '(')
    if depth < 0 { return text.bytes.last() != '(' }
  }

  false
}

// Two lines of one paragraph that start alike are both items, unless the first closes a bracket.
fn confirm_siblings(text: Str, scan: Scan, edit found: [Candidate]) {
  var latest = Map<(Int, Bool, u8), Int>()
  for at in 0..found.size {
    (start, mark) = (scan.start(found[at].word), text[scan.end(found[at].word)])
    margin = (found[at].indent else continue, text[start].is_digit(), mark)
    if latest.get(margin) is some(sibling)
        and (found[sibling].is_sure or mark == '.')
        and not has_blank_line(cut(text, scan.start(found[sibling].word), start + 1)) {
      (found[sibling].is_sure, found[at].is_sure) = (true, true)
    }

    latest[margin] = at
  }
}

fn has_blank_line(text: Str) -> Bool { text.split('\n').any(line => line.is_blank()) }

pub fn has_stop(gap: Str) -> Bool { gap.has('.') or gap.has('?') or gap.has('!') }

// Returns where the first label in a gap between words starts and ends.
pub fn find_label(gap: Str) -> (Int, Int)? {
  start = try gap.bytes.find_in(label_bytes)
  (start, gap.bytes.skip(start, label_bytes))
}
