import ./samples { compare }

test "the bits agree with a list of flags" (changes: List<(Bool, u8, u8)>) {
  parsed = compare(["a ".repeat(70), "a ".repeat(200), "a"], ["a"]).old_draft
  clause = parsed.clauses[1].prose
  var taken = Taken.new(parsed), flags = List.filled(200, false)
  for (is_added, a, b) in changes {
    start = Int(a) % 200
    length = 1 + Int(b) % (200 - start)
    found = Alignment.exact(start, length)
    is_blocked = flags[start..start + length].has(true)
    expect taken.blocks(1, found) == is_blocked
    footprint = taken.footprint(1, found)
    expect footprint.exists() == (length <= 64)
    if is_added and footprint.exists() and a % 2 == 0 {
      expect taken.blocks_footprint(footprint) == is_blocked
      expect taken.add_footprint(footprint) != is_blocked
    } else if is_added {
      expect taken.add(1, found) != is_blocked
    } else {
      taken.remove(1, found)
    }

    flags[start..start + length].fill(is_added)
  }

  expect List.filled_by(200, at => taken.has(1, at)) == flags
  expect taken.count(1, clause.whole()) == flags.count(flag => flag)
  expect taken.count(0, Span.new(0, 70)) == 0 and not taken.has(2, 0)
  expect taken.free_words(1, List.filled_by(200, at => Word(at)))
    == List.filled_by(200, at => Word(at)).filter(at => not flags[at])

  part = taken.free_part(1, clause.whole())
  expect part
    == Span.new(flags.find(false) else 0, (flags.find_last_where(flag => not flag) else -1) + 1)
  expect taken.hide(1, clause.words, part).map(word => word == hidden_word)
    == flags[part.start..part.end]
}
