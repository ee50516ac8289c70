fn parse(text: Str) -> Prose {
  var vocabulary = Vocabulary.new()
  Prose.new(text, edit vocabulary)
}

fn sentences_of(text: Str) -> List<Text> {
  prose = parse(text)
  prose.sentences.map(sentence => prose.excerpt(sentence))
}

test "words ignore case, punctuation and typesetting" {
  expect parse("Shall, SHALL (shall) may").words == [0, 0, 0, 1]
  expect parse("ﬁeld field shan’t shan't É e\u{301}").words == [0, 0, 1, 1, 2, 2]
  expect parse("op\u{ad}tional optional").words == [0, 0]
  expect parse("See 4.2.1. See 4.2").words == [0, 1, 0, 2]
}

test "titles, paragraphs and list items are sentences, and wrapped lines aren't" {
  expect sentences_of("Keys\nA key, e.g. this one, is\nSecret. It expires")
    == ["Keys", "A key, e.g. this one, is Secret", "It expires"]
  expect sentences_of("It has:\n- a name\n- a size; a date\n\nand more")
    == ["It has", "a name", "a size", "a date", "and more"]
  expect sentences_of(" ... ") == []
  expect parse("a ".repeat(450)).sentences.map(sentence => sentence.length()) == [200, 200, 50]
}

expect parse("at most\n  5 ms").reads_the_same(parse("at most 5 ms\n"))
expect not parse("t < 5 ms").reads_the_same(parse("t > 5 ms"))

test "the sentences of any text cover each word once" (parts: List<Text>) {
  prose = parse(parts.join(each(". ", "\n", "")))
  var covered = 0
  for sentence in prose.sentences {
    expect sentence.start == covered and prose.excerpt(sentence).size > 0
    expect prose.sentences_around(Span { start: sentence.end - 1, end: sentence.end }) == sentence
    covered = sentence.end
  }

  expect covered == prose.words.size
}
