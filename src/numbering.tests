fn number(text: Str) -> ClauseNumber { ClauseNumber.from_citation(text) else panic("it's valid") }

test "a citation is read in its usual spellings" {
  expect "{number(each("4.10", " 4.10. ", "§4.10", "§ 4.10", "Clause 4.10"))}" == "4.10"
  expect "{number("Annex B")} {number("B.3a")}" == "B B.3a"
  expect ClauseNumber.from_citation(each("", "General", "4..2", "4.2, 4.3", "4.é", "-1")) is none
}

expect ["2", "4.2", "4.2.1", "4.2a", "4.10", "10", "A", "A.1", "B"].map(n => number(n)).is_sorted()

test "a number directly follows its parent, or the end of the clause before it" {
  expect number(each("4.2.1", "4.2a", "4.3", "5", "A")).directly_follows(number("4.2"))
  expect not number(each("4", "4.2", "4.4", "5.1", "4.2.1.1", "A.1"))
    .directly_follows(number("4.2"))
}

test "a number that's written out cites the same clause" (annex: u8?, levels: List<(u64, u8?)>) {
  initial = annex.map(n => "{Char('A' + n % 26)}") else ""
  name = [initial, initial + initial, numerals[levels.size % numerals.size]][each(0..3)]
  var written = ClauseNumber { annex: name, levels: [] }
  written.levels.push(Level { count: 4, letter: no_letter })
  for (count, letter) in levels {
    written.levels.push(Level { count, letter: letter.map(n => 'a' + n % 26) else no_letter })
  }

  expect ClauseNumber.from_citation("{written}") == written
}

test "only a number that starts with a name can be cited as an annex" (levels: List<u8>) {
  label = each("Annex ", "APPENDIX\t", "§ annex ", "Appendix\u{a0}")
  digits = ([1] + levels).map(level => "{level}").join(".") + each("", ".")
  expect ClauseNumber.from_citation(label + digits) is none
  expect ClauseNumber.from_citation("{label}B.{digits}") == number("B.{digits}")
}
