// Recognizes the bullets and labels that start the items of a list.
import ./scanning { cut }

pub type Label = digits | letter | capital | roman

// The last of these is what Word's bullet becomes in plain text.
pub fn is_bullet(char: Char) -> Bool {
  char is '-' | '*' | '+' | '|' | '•' | '–' | '—' | '−' | '·' | '◦' | '‣' | '▪' | '■' | '●' | '○'
    | '\u{f0b7}'
}

// Says whether the word from `start` to `end`, which is the first on its line, could be a label
// such as "b)", "(iv)" or "b.".
pub fn label(text: Str, start: Int, end: Int) -> Label? {
  if text.get(end) is not some(')' | '.') {
    // An RFC uses this letter as a bullet.
    return if text.bytes[start..].starts_with("o  ") { :letter } else { none }
  }

  word = text.bytes[start..end]
  if word.size <= 3 and word.all(byte => byte.is_digit()) {
    :digits
  } else if word.all(byte => byte is 'i' | 'v' | 'x') {
    :roman
  } else if word.size == 1 {
    if word[0] is 'a'..='z' { :letter } else { :capital }
  } else {
    none
  }
}

// Whether that word is surely a label. With a stop, it may just be the end of a wrapped sentence,
// unless the line before has ended that.
pub fn starts_item(text: Str, start: Int, end: Int, follows_stop: Bool) -> Bool {
  if label(text, start, end) is none { return false }
  if text[end] != '.' { return true }

  rest = cut(text, end + 1, text.size)
  item = rest.trim_start()
  item.size < rest.size and (follows_stop or item.get(0) is some('a'..='z'))
}
