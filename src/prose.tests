import random
import ./model/prose as plain
import ./samples { alternatives, pick }

fn parse(text: Str) -> Prose {
  var vocabulary = Vocabulary.new(), scan = Scan.new()
  var parsed = Prose.unread(Source.of(text))
  parsed.read(edit vocabulary, edit scan)
  parsed
}

fn sentences_of(text: Str) -> List<Text> {
  prose = parse(text)
  prose.sentences.map(sentence => prose.excerpt(sentence))
}

test "words ignore case, punctuation and typesetting" {
  expect parse("Shall, SHALL (shall) may").words == [0, 0, 0, 1]
  expect parse("ﬁeld field shan’t shan't É e\u{301}").words == [0, 0, 1, 1, 2, 2]
  expect parse("op\u{ad}tional optional").words == [0, 0]
  expect parse("See 4.2.1. See 4.2").words == [0, 1, 0, 2]
}

test "titles, paragraphs and list items are sentences, and wrapped lines aren't" {
  expect sentences_of("Keys\nA key, e.g. this one, is\nSecret. It expires")
    == ["Keys", "A key, e.g. this one, is Secret", "It expires"]
  expect sentences_of("It has:\n- a name\n- a size; a date\n\nand more")
    == ["It has", "a name", "a size", "a date", "and more"]
  expect sentences_of("It has:\na) a name\n(b) a size (in\nbits)")
    == ["It has", "a name", "a size (in bits)"]
  expect sentences_of(" ... ") == []
  expect parse("a ".repeat(450)).sentences.map(sentence => sentence.length()) == [200, 200, 50]
}

test "a sentence goes on after an abbreviation, and through an aside that's closed" {
  expect sentences_of("See Fig. 3 or e.g. No. 4 (or: Table 1) first. Say no. Wait")
    == ["See Fig. 3 or e.g. No. 4 (or: Table 1) first", "Say no", "Wait"]
  expect sentences_of("Rest. (It is late. Very.) Wake (or not. Stay\n\nIn bed) here")
    == ["Rest", "It is late", "Very", "Wake (or not", "Stay", "In bed) here"]
}

fn parts_of(text: Str) -> List<Text> {
  var prose = parse(text)
  prose.cut_into_parts((_, _) => true)
  prose.sentences.map(sentence => prose.excerpt(sentence))
}

test "a row only has several sentences in its last cell, and an indented value needs no stop" {
  expect sentences_of("T\n| Keys. Old | Kept: all. | One. Two. |\nLogs:\n  Some\nPower: low")
    == ["T", "Keys. Old | Kept: all. | One", "Two", "Logs", "Some", "Power", "low"]
  expect sentences_of("T\n|Keys|... Required|") == ["T", "Keys|... Required"]
}

test "a row that's cut has the sentences of each cell" {
  expect parts_of("T\n| Keys. Old | Kept: all. | One. Two. |\nLogs")
    == ["T", "Keys", "Old", "Kept", "all", "One", "Two", "Logs"]
  expect parts_of("T\n|R1|See Fig. 3 (or: Table 1). Rest|a (b|c) d|")
    == ["T", "R1", "See Fig. 3 (or: Table 1)", "Rest", "a (b", "c) d"]
}

test "brackets are only cut if a mark in them follows four words or more" {
  expect parts_of("Keys (see: Table 1) and logs (e.g. all of the old ones) expire")
    == ["Keys (see: Table 1) and logs (e.g. all of the old ones) expire"]
  expect parts_of("Keys (they are all new; ask) and logs [They are kept here.] expire")
    == ["Keys", "they are all new", "ask", "and logs", "[They are kept here.]", "expire"]
}

test "a wrapped line that closes a bracket only starts an item in a list like it" {
  expect sentences_of("T\nSee (Table\n2) or (Table\n3) here")
    == ["T", "See (Table 2) or (Table 3) here"]
  expect sentences_of("T\n1) Keys (old\n2) Logs") == ["T", "Keys (old", "Logs"]
}

test "a label isn't a word, but a number that ends a sentence or a bracket is" {
  expect sentences_of(
    each(
      "T\nIt has\n 1. Keys\n 2. Logs",
      "T\nIt has:\na)\nKeys\nb) 1) Logs",
      "T\nIt has: a) Keys; (b) Logs",
    )
  ) == ["T", "It has", "Keys", "Logs"]
  expect sentences_of("T\nIt is under\n5. Keys\n\nIt is over\n6. Logs")
    == ["T", "It is under 5", "Keys", "It is over 6", "Logs"]
  expect sentences_of("T\nIt has (as in (1) or Table\n3) keys")
    == ["T", "It has (as in (1) or Table 3) keys"]
}

expect parse("at most\n  5 ms").reads_the_same(parse("at most 5 ms\n"))
expect not parse("t < 5 ms").reads_the_same(parse("t > 5 ms"))

test "the sentences of any text cover each word once" (parts: List<Text>) {
  prose = parse(parts.join(each(". ", "\n", "")))
  var covered = 0
  for sentence in prose.sentences {
    expect sentence.start == covered and prose.excerpt(sentence).size > 0
    expect prose.sentences_around(Span.new(sentence.end - 1, sentence.end)) == sentence
    covered = sentence.end
  }

  expect covered == prose.words.size
}

fn expect_plain_prose(text: Str) {
  var plain_vocabulary = plain.Vocabulary.new()
  (fast, model) = (parse(text), plain.Prose.new(text, edit plain_vocabulary))
  expect fast.words == model.words and fast.sentences == model.sentences
  expect fast.whole_compounds == model.compounds()
  expect fast.follows_comma() == List.filled_by(model.words.size, at => model.has_comma_before(at))
  for sentence in model.sentences.first_items(5) {
    expect fast.excerpt(sentence) == model.excerpt(sentence)
  }

  for other in [text.replace(" ", "\n\u{b}") + " ", text.replace(", ", ",")] {
    var other_vocabulary = plain.Vocabulary.new()
    expect fast.reads_the_same(parse(other))
      == model.reads_the_same(plain.Prose.new(other, edit other_vocabulary))
  }
}

// Tries a text that's made at random from these pieces.
fn expect_plain_jumble(seed: Int, pieces: Str) {
  var rng = random.new(seed)
  expect_plain_prose(List.filled_by(rng.below(60), _ => pick(edit rng, pieces)).join(""))
}

test "any text is read as the plain version reads it" (text: Text) { expect_plain_prose(text) }

test "awkward text is read as the plain version reads it" (seed: u32) {
  pieces = alternatives(
    " ~ ~ ~. ~.~a~Z~7~word~Sixteen16Letters~'~,~;~:~?~!~\n~\r\n~-~*~|~\t~\u{1c}~@~`~[~/~"
      + "é~É~e\u{301}~ﬁ~½~’~\u{ad}~\u{a0}~•~—~𝐀"
  )

  var rng = random.new(seed)
  (count, variety) = (rng.below(300), [10, 27, pieces.size][seed % 3])
  expect_plain_prose(List.filled_by(count, _ => pieces[rng.below(variety)]).join(""))
}

test "labeled items are read as the plain version reads them" (picks: List<u8>) {
  pieces: List<Text> = ["b", "é", "2", "\n", "(", ")", " ", ".", "i", "o ", "B", ". ", "—"]
  expect_plain_prose(picks.map(pick => pieces[Int(pick) % pieces.size]).join(""))
}

test "lists and wrapped lines are read as the plain version reads them" (seed: u32) {
  expect_plain_jumble(
    seed,
    "\n~\n~\n ~ ~: ~; ~, ~. ~(~| ~2. ~3.~b) ~(c) ~II) ~o  ~Word~word~ Word~ word",
  )
}

test "brackets and abbreviations are read as the plain version reads them" (seed: u32) {
  expect_plain_jumble(seed, " ~ ~.~. ~: ~(~ (~)~) ~[~]~\n~\n- ~Word~word~ Fig~ no~ e.g~3~b")
}

test "sentences in brackets are read as the plain version reads them" (seed: u32) {
  expect_plain_jumble(seed, " Two words~ three more words~ Word~.~;~ (~(~)~.)~]~\n~\n| ~ |~ Fig")
}

test "rows and indented values are read as the plain version reads them" (seed: u32) {
  expect_plain_jumble(seed, "\n~\n  ~\n    ~:\n  ~\n| ~ | ~ |~. ~: ~Word~Word~ Word~ word~ (~)~b) ")
}

test "words that meet the end of a block are read as the plain version reads them" {
  expect_plain_prose(
    "a ".repeat(32).first_bytes(each(58..65)) + each("", "b", "4.2", "it’s", "é.", ". B")
  )
}

test "a sentence is shown with all of its own brackets, and no others" (seed: u32) {
  var rng = random.new(seed)
  written = List.filled_by(1 + rng.below(3), _ => {
    var parts = List.filled_by(1 + rng.below(4), at => "W{at}")
    for _ in 0..rng.below(4) {
      (first, pair) = (rng.below(parts.size), ["(@)", "[@]", "(“@”)", "( @ )"][rng.below(4)])
      inside = parts.split_off(first)
      count = 1 + rng.below(inside.size)
      parts.push(pair.replace("@", inside[..count].join(" ")))
      parts.extend(inside[count..])
    }

    parts.join(" ")
  })

  expect sentences_of(written.join(each(". ", ";\n", "\n\n", ".\n(a) ", ".\nb) "))) == written
}
