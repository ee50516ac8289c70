import ./samples { compare }

test "the bits agree with a list of flags" (changes: List<(Bool, u8, u8)>) {
  parsed = compare(["a ".repeat(70), "a ".repeat(200), "a"], ["a"]).old_draft
  clause = parsed.clauses[1].prose
  var set = WordSet.new(parsed), flags = List.filled(200, false)
  for (is_added, a, b) in changes {
    start = Int(a) % 200
    length = 1 + Int(b) % (200 - start)
    found = Alignment.exact(start, length)
    is_blocked = flags[start..start + length].has(true)
    expect set.blocks(1, found) == is_blocked
    footprint = set.footprint(1, found)
    expect footprint.exists() == (length <= 64)
    if is_added and footprint.exists() and a % 2 == 0 {
      expect set.blocks_footprint(footprint) == is_blocked
      expect set.add_footprint(footprint) != is_blocked
    } else if is_added {
      expect set.add(1, found) != is_blocked
    } else {
      set.remove(1, found)
    }

    flags[start..start + length].fill(is_added)
  }

  expect List.filled_by(200, at => set.has(1, at)) == flags
  expect set.count(1, clause.whole()) == flags.count(flag => flag)
  expect set.count(0, Span.new(0, 70)) == 0 and not set.has(2, 0)
  expect set.free_words(1, List.filled_by(200, at => Word(at)))
    == List.filled_by(200, at => Word(at)).filter(at => not flags[at])

  part = set.free_part(1, clause.whole())
  expect part
    == Span.new(flags.find(false) else 0, (flags.find_last_where(flag => not flag) else -1) + 1)
  expect set.hide(1, clause.words, part).map(word => word == hidden_word)
    == flags[part.start..part.end]
}

test "a span is added and removed whole, and nothing else is" (a: u8, b: u8) {
  parsed = compare(["a ".repeat(70), "a ".repeat(200)], ["a"]).old_draft
  start = Int(a) % 200
  span = Span.new(start, start + Int(b) % (201 - start))
  var only = WordSet.new(parsed), others = WordSet.all(parsed)
  only.add_span(1, span)
  others.remove_span(1, span)
  for at in 0..200 {
    expect only.has(1, at) == span.has(at) and others.has(1, at) != span.has(at)
  }

  expect only.count(0, Span.new(0, 70)) == 0 and others.count(0, Span.new(0, 70)) == 70
}
