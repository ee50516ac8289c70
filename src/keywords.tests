// Which words count as keywords, going by whether a change to one gets a warning.
import ./samples { keys }
import ./steps { headlines }

test "each of the verbal forms and negations is watched" {
  word = each(
    "shall",
    "must",
    "should",
    "may",
    "can",
    "will",
    "need",
    "required",
    "recommended",
    "optional",
    "mandatory",
    "permitted",
    "allowed",
    "prohibited",
    "forbidden",
    "not",
    "no",
    "never",
    "cannot",
    "shan't",
    "mustn't",
    "shouldn't",
    "can't",
    "won't",
    "needn't",
  )
  expect headlines([keys.replace("shall", word)], [keys.replace("shall", "does")])
    == ["Changed: {word} -> (none) (old 1, new 1)"]
}

test "a change between any two of the other words for a strength is reported" {
  forms =
    "normative informative require requires recommend recommends optionally might".words().list()
  (was, now) = (forms[each(0..forms.size)], forms[each(0..forms.size)])
  expected: List<Text> = if was == now { [] } else { ["Changed: {was} -> {now} (old 1, new 1)"] }
  expect headlines([keys.replace("shall", was)], [keys.replace("shall", now)]) == expected
}

expect headlines([keys.replace("shall", "has to")], [keys.replace("shall", "does")]) == []

test "negating a requirement is reported, whichever word does it" {
  verbs = "is are was were do does did has have had could would might ought must need should"
  negations =
    verbs.words().map(verb => "{verb}n’t") + ["neither", "nor", "none", "nothing", "nobody"]
  negation = negations[each(0..negations.size)]
  expect headlines([keys], [keys.replace("Each", negation)])
    == ["Changed: shall -> {negation.replace("’", "'")} shall (old 1, new 1)"]
}

test "markup or a footnote's number doesn't hide a keyword" {
  marked = each("_X_", "**X**", "‘X’", "<b>X</b>", "X[1]", "X¹", "X¹²", "X7")
  before = keys.replace("shall", marked.replace("X", "shall"))
  expect headlines([before], [before.replace("shall", "may")])
    == ["Changed: shall -> may (old 1, new 1)"]
  expect headlines([before], [before]) == []
}

test "a contracted negation is reported, and so is a keyword before a stop and a footnote" {
  before = "On wired links, encryption of the payload is required"
  expect headlines([before], [before.replace(" is ", " isn't ")])
    == ["Changed: required -> isn't required (old 1, new 1)"]
  expect headlines(["{before}.3"], ["{before.replace("required", "optional")}.3"])
    == ["Changed: required -> optional (old 1, new 1)"]
}

test "no punctuation before a footnote's number hides a keyword" {
  mark = Char(u8(each(32..127)))
  if mark is 'a'..='z' | 'A'..='Z' { return }

  before = "Encryption of the payload is recommended{mark}{each("3", "¹²", "4.1")}"
  expect headlines([before], [before.replace("recommended", "optional")])
    == ["Changed: recommended -> optional (old 1, new 1)"]
}
