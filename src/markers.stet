// Recognizes the bullets and labels that start the items of a list.
import ./scanning { cut }

pub type Label = digits | letter | capital | roman

// The last of these is what Word's bullet becomes in plain text.
pub fn is_bullet(char: Char) -> Bool {
  char is '-' | '*' | '+' | '|' | '•' | '–' | '—' | '−' | '·' | '◦' | '‣' | '▪' | '■' | '●' | '○'
    | '\u{f0b7}'
}

// Says whether the word from `start` to `end`, which is the first on its line, is a label such as
// "b)", "(iv)" or "b.".
pub fn label(text: Str, start: Int, end: Int) -> Label? {
  if text.get(end) is not some(')' | '.') {
    // An RFC uses this letter as a bullet.
    return if text.bytes[start..].starts_with("o  ") { :letter } else { none }
  }

  word = text.bytes[start..end]
  kind: Label = if word.size <= 3 and word.all(byte => byte.is_digit()) {
    :digits
  } else if word.all(byte => byte is 'i' | 'v' | 'x') {
    :roman
  } else if word.size == 1 {
    if word[0] is 'a'..='z' { :letter } else { :capital }
  } else {
    return none
  }

  if text[end] == ')' { return kind }

  // A number or a capital before a stop may just be the end of a wrapped sentence.
  rest = cut(text, end + 1, text.size)
  is_spaced = rest.get(0) is some(byte) and byte.is_space()
  is_clear = kind is :letter | :roman or rest.trim_start().get(0) is some('a'..='z')
  if is_spaced and is_clear { kind } else { none }
}
