fn vocabulary_of(texts: [Text]) -> Vocabulary {
  var vocabulary = Vocabulary.new()
  for text in texts { _ = vocabulary.read(text, Scan.of(text)) }
  vocabulary
}

test "a word keeps its number as the table grows" {
  text = List
    .filled_by(400, n => if n % 9 == 0 { "MoreThanSixteenLetters{n}" } else { "w{n}" })
    .join(" ")
  expect vocabulary_of([text]).look_up(text.upper_ascii()) == List.filled_by(400, n => Word(n))
}

test "an unknown word equals no word of the drafts" {
  expect vocabulary_of(["ﬁeld"]).look_up("Field é MoreThanSixteenLetters")
    == [0, unknown_word, unknown_word]
}

test "absorbing a vocabulary is like reading its texts" {
  (first, second) =
    ("the the Internationalization é", "Interoperabilities the internationalization new")
  var merged = vocabulary_of([first])
  expect merged.absorb(vocabulary_of([second, "new"])) == [3, 0, 1, 4]
  expect merged.look_up(second) == [3, 0, 1, 4]
  expect List.filled_by(merged.size(), word => merged.texts_with(Word(word))) == [2, 2, 1, 1, 2]
}
