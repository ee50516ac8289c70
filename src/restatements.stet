// Finds restatements, which are sentences that differ from an old one only in their keywords.
//
// The plain score can't be trusted with these. A replaced word costs less at the end of a sentence
// than in its middle, so "It shall support IPv4" scores more against "It shall support IPv6" than
// against "It may support IPv4".
import parallel
import ./align { Alignment, Run, Word, perfect_score }
import ./batches
import ./draft { Draft }
import ./keywords { Keywords }
import ./prose { Span }

// Only an exact copy beats a restatement.
pub fn score(word_count: Int) -> u32 { u32(perfect_score(word_count) - 1) }

// `entries` has each new sentence that has a `skeleton_hash`, in the order of those.
pub type Restatements { entries: List<Entry> }

data Entry { hash: u32, to: u32, sentence: Span }

pub fn Restatements.new(new_draft: Draft, keywords: Keywords) -> Restatements {
  var entries = batches
    .map(new_draft.clauses.size, (start, end) => {
      var found = List<Entry>()
      for to in start..end {
        wording = new_draft.clauses[to].prose
        for sentence in wording.sentences {
          hash = skeleton_hash(keywords, wording.words_in(sentence)) else continue
          found.push(Entry { hash, to: u32(to), sentence })
        }
      }

      found
    })
    .flatten()

  parallel.sort_by_int(edit entries, entry => Int(entry.hash))
  Restatements { entries }
}

// Hashes the words that aren't keywords. Returns none unless there are words of both kinds.
fn skeleton_hash(keywords: Keywords, words: [Word]) -> u32? {
  var hash: u32 = 0, count = 0
  for word in words {
    if keywords.has(word) { continue }
    hash = (hash +% word +% 1) *% 0x9e37_79b1
    count += 1
  }

  if 0 < count < words.size { hash } else { none }
}

// Returns, in order, the new clauses that have a restatement of a sentence.
pub fn Restatements.clauses_with(
  self,
  new_draft: Draft,
  keywords: Keywords,
  sentence: [Word],
) -> List<u32> {
  hash = skeleton_hash(keywords, sentence) else return []
  var found = List<u32>()
  for entry in @entries[@entries.partition_point(other => other.hash < hash)..] {
    if entry.hash != hash { break }
    words = new_draft.clauses[entry.to].prose.words_in(entry.sentence)
    if restates(keywords, sentence, words) { found.push(entry.to) }
  }

  found.dedup()
  found
}

pub fn restates(keywords: Keywords, query: [Word], target: [Word]) -> Bool {
  pair(keywords, query, target, _ => true) is not none
}

// Pairs the words of two sentences if the second restates the first. `is_free` takes a position in
// `target`, and has to accept all of its words but the keywords.
pub fn pair(
  keywords: Keywords,
  query: [Word],
  target: [Word],
  is_free: fn(Int) -> Bool,
) -> Alignment? {
  var runs = List<Run>(), row: u32 = 0, column: u32 = 0
  while row < query.size or column < target.size {
    if query.get(row) == target.get(column) and is_free(column) {
      if edit runs.last() is some(run)
          and run.in_query().end == row
          and run.in_target().end == column {
        run.length += 1
      } else {
        runs.push(Run { query: row, target: column, length: 1 })
      }

      row += 1
      column += 1
    } else if row < query.size and keywords.has(query[row]) {
      row += 1
    } else if column < target.size and keywords.has(target[column]) {
      column += 1
    } else {
      return none
    }
  }

  if query == target
      or not has_both_kinds(keywords, query)
      or not has_both_kinds(keywords, target) {
    return none
  }

  first = runs.remove(0)
  Alignment { score: score(query.size), first, later: runs }
}

fn has_both_kinds(keywords: Keywords, words: [Word]) -> Bool {
  skeleton_hash(keywords, words) is not none
}
