import random
import ./model/sections as plain_sections
import ./samples

test "a quote's subclauses are those that the plain version finds" (seed: u32) {
  var rng = random.new(seed)
  compared = samples.random_sections(seed)
  for clause in compared.old_draft.clauses {
    words = clause.prose.words
    var quote = copy words[rng.below(words.size + 1)..].first_items(1 + rng.below(8))
    for edit word in quote {
      if rng.below(6) == 0 { word = words[rng.below(words.size)] }
    }

    for cited in 0..compared.old_draft.clauses.size {
      expect best_subclauses(compared, cited, quote)
        == plain_sections.best_subclauses(compared.old_draft, cited, quote)
    }
  }
}
