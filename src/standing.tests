import ./samples { compare, keys }

// Lists the first letter of each clause's standing.
fn standings(text: Str) -> Text {
  samples.compare_texts(text, "1").standings.before.map(found => found.name.first_bytes(1)).join("")
}

test "a clause has the standing of its title, or of one above it" {
  outlined = "1 Rules | 2 Optional parts | 2.1 Keys | 2.1.1 Notes (informative) "
    + "| 2.1.1.1 Optional steps | 2.1.1a Logs | 2.2 Mandatory | 3 | 3.1 Optional | 3.1a Rest"
  expect standings(samples.outline_text(outlined)) == "booiioobob"
}

test "a title is the first sentence, wherever that starts" {
  heading = each(
    "Annex B (informative) Advice",
    "Annex B\n(informative)\n\nAdvice",
    "Annex B\n\n(INFORMATIVE)",
    "Annex B: Optional advice (informative¹)",
    "# Annex B — *Informative*",
  )
  mark = if heading.starts_with("#") { "# " } else { "" }
  expect standings("{heading}\n\nB.1 Keys\n\n{mark}Annex C Logs") == "iib"
}

test "no other word sets a standing, and nor does one after the title" {
  expect standings(
    each(
      "1 Keys\nThis is optional.",
      "1 Keys. This is informative.",
      "1 Recommended options",
      "1 Information that's optionally sent",
    )
  ) == "b"
}

test "a title keeps its standing though the sentences in its brackets are edited" {
  before = "Advice (This annex is informative. It has some tips.)\n{keys}"
  compared = compare([before], [before.replace("some", "many")])
  expect compared.standings.before == [:informative] and compared.standings.after == [:informative]
}
