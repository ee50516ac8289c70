// Finds the clauses and the sentences that appear word for word in several places.
import parallel
import ./align { Word }
import ./batches
import ./draft { Draft }
import ./prose { Span }

// A shorter sentence, such as the title "General", could match almost anywhere.
const min_sentence_words = 4

pub fn is_short(sentence: Span) -> Bool { sentence.length() < min_sentence_words }

// `first_sentences` has the item of `sentences` at which each old clause begins.
pub type Repeats { clauses: Groups, sentences: Groups, first_sentences: List<Size> }

// The same for all equal sentences.
pub type Wording = u32

pub fn Repeats.new(old_draft: Draft, new_draft: Draft) -> Repeats {
  ((sentences, first_sentences), clauses) = parallel.both_complete(
    () => group_sentences(old_draft, new_draft),
    () => group_clauses(old_draft, new_draft),
  )

  Repeats { clauses, sentences, first_sentences }
}

fn group_clauses(old_draft: Draft, new_draft: Draft) -> Groups {
  var items = List<Item>()
  for holder in 0..new_draft.clauses.size + old_draft.clauses.size {
    span = Span.new(0, words_of(old_draft, new_draft, holder).size)
    items.push(Item { holder: u32(holder), span })
  }

  Groups.new(old_draft, new_draft, items)
}

// The new draft's longer sentences are left out, since the sieve finds those.
fn group_sentences(old_draft: Draft, new_draft: Draft) -> (Groups, List<Size>) {
  var items = List<Item>(), first_sentences = List<Size>()
  for to, clause in new_draft.clauses {
    for span in clause.prose.sentences {
      if is_short(span) { items.push(Item { holder: u32(to), span }) }
    }
  }

  items.reserve(old_draft.clauses.sum(clause => clause.prose.sentences.size))
  for from, clause in old_draft.clauses {
    first_sentences.push(items.size)
    holder = u32(new_draft.clauses.size + from)
    for span in clause.prose.sentences { items.push(Item { holder, span }) }
  }

  (Groups.new(old_draft, new_draft, items), first_sentences)
}

// Returns the new clauses that have exactly an old clause's words, and how many old clauses do.
pub fn Repeats.copies(self, from: Int) -> ([u32], Int) {
  group = @clauses.items[@clauses.new_count + from].group
  (@clauses.new_holders(group), @clauses.items[group].old_holders)
}

// `sentence` is a position among the old clause's sentences.
pub fn Repeats.wording(self, from: Int, sentence: Int) -> Wording {
  @sentences.items[@first_sentences[from] + sentence].group
}

// A stock sentence is one that several old clauses have.
pub fn Repeats.is_stock(self, wording: Wording) -> Bool {
  @sentences.items[wording].old_holders > 1
}

// Returns each stock sentence that isn't short, with the first old clause that has it, and where.
pub fn Repeats.long_stock_sentences(self) -> List<(Wording, Int, Span)> {
  var found = List<(Wording, Int, Span)>()
  for at, item in @sentences.items {
    if item.old_holders > 1 and not is_short(item.span) {
      found.push((u32(at), item.holder - @sentences.new_count, item.span))
    }
  }

  found
}

// Returns, in order, the new clauses that have a short sentence.
pub fn Repeats.new_clauses_with(self, wording: Wording) -> [u32] { @sentences.new_holders(wording) }

// A holder is a clause of either draft. The new draft's are numbered first.
fn words_of(old_draft: Draft, new_draft: Draft, holder: Int) -> [Word] {
  from = holder - new_draft.clauses.size
  if from < 0 { new_draft.clauses[holder].prose.words } else { old_draft.clauses[from].prose.words }
}

// Passages, sorted into groups of equal ones. The new clauses that hold a group are the part of
// `holders` from its item of `starts` to the next.
type Groups { items: List<Item>, new_count: Size, holders: List<u32>, starts: List<u32> }

// A group is named by its first item, and that's the one that counts its old holders.
data Item { holder: u32, span: Span, group: u32 = 0, old_holders: u32 = 0 }

// The items have to be in the order of their holders.
fn Groups.new(old_draft: Draft, new_draft: Draft, take items: List<Item>) -> Groups {
  hashes = hash_all(old_draft, new_draft, items)

  // A hash table of groups. A slot has 1 more than the latest item of a group, or 0 if it's free.
  var slots = List.filled(2 * items.size + 1, u32(0)), held = List<(u32, u32)>()
  for at, hash in hashes {
    if hashes.get(at + 8) is some(later) { slots.prefetch((Int(later) * slots.size) >> 32) }
    item = items[at]
    var place = (Int(hash) * slots.size) >> 32, last = Int(slots[place]) - 1
    while last >= 0 {
      if hashes[last] == hash
          and items[last].words(old_draft, new_draft) == item.words(old_draft, new_draft) {
        break
      }

      place = if place + 1 == slots.size { 0 } else { place + 1 }
      last = Int(slots[place]) - 1
    }

    group = if last < 0 { u32(at) } else { items[last].group }
    items[at].group = group
    if last >= 0 and items[last].holder == item.holder { continue }

    slots[place] = u32(at + 1)
    if item.holder < new_draft.clauses.size {
      held.push((group, item.holder))
    } else {
      items[group].old_holders += 1
    }
  }

  // A counting sort by group. The new draft's items come first, so their groups are the lowest.
  var starts =
    List.filled(items.partition_point(item => item.holder < new_draft.clauses.size) + 1, u32(0))
  for (group, _) in held { starts[group] += 1 }
  for group in 1..starts.size { starts[group] += starts[group - 1] }
  var holders = List.filled(held.size, u32(0))
  for (group, holder) in reverse held {
    starts[group] -= 1
    holders[starts[group]] = holder
  }

  Groups { items, new_count: new_draft.clauses.size, holders, starts }
}

fn Item.words(self, old_draft: Draft, new_draft: Draft) -> [Word] {
  from old_draft, new_draft

  words_of(old_draft, new_draft, @holder)[@span.start..@span.end]
}

fn hash_all(old_draft: Draft, new_draft: Draft, items: [Item]) -> List<u32> {
  var hashes = List.filled(items.size, u32(0))
  hashes.parallel_chunks(batches.size_for(items.size), (first, edit batch) => {
    hash_each(old_draft, new_draft, items[first..first + batch.size], edit batch)
  })

  hashes
}

simd fn hash_each(old_draft: Draft, new_draft: Draft, items: [Item], edit hashes: [u32]) {
  for at, item in items {
    var sum: u32 = 0
    for position, word in item.words(old_draft, new_draft) {
      mixed = (word +% (u32.wrap(position + 1) <<% 17)) *% 0x9e37_79b1
      sum = sum +% (mixed ^ (mixed >> 15))
    }

    hashes[at] = sum *% 0x85eb_ca6b
  }
}

fn Groups.new_holders(self, group: u32) -> [u32] {
  end = @starts.get(group + 1) else return @holders[..0]
  @holders[@starts[group]..end]
}
