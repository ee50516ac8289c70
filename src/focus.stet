// Narrows a target to the part that an alignment with a high enough score could lie in.
//
// If the order of the query's words is ignored, each word of the target earns a match if the query
// has it, and costs an edit if not. A running total of that, which stops at 0, is at least as high
// as any cell in the word's column. So where it's 0 the table starts afresh, and nothing before
// that can affect what follows.
part proofs/focus

import masks
import ./align { Word, edit_cost, match_score }
import ./prose { Span }
import ./scoring { cell, keeps_good_cells, true_score }

const lanes = 32

// A longer query has so many of any target's words that there's nothing to gain.
const max_query_words = 64

// Returns none if no alignment can reach the score.
pub simd fn narrow(query: [Word], target: [Word], min_score: Int) -> Span? {
  require min_score > 0
  claim if result is some(part) {
    keeps_good_cells(query, target, min_score, part.start, part.end)
  } else {
    true_score(query, target) < min_score
  }

  if query.size > max_query_words or target.size < lanes { return Span.new(0, target.size) }

  // Only 16 bits of a word are compared. A false match can only make the part wider.
  var wanted = [u16(0); max_query_words]
  for at, word in query { wanted[at] = u16.wrap(word) }

  // `rise` is where the total last left 0.
  var total = 0, previous = -1, rise = 0, start = target.size, end = 0, block = 0
  while block < target.size {
    // The total is up to date as far as the last shared word, and the part has every high point.
    invariant is_progress(query, target, min_score, total, previous, rise, start, end)
    invariant previous < block
    invariant every at in previous + 1..min(block, target.size) { not is_shared(query, target[at]) }

    var found = shared_from(wanted[..query.size], target, block, proof_only(query))
    while found != 0 {
      invariant is_progress(query, target, min_score, total, previous, rise, start, end)
      invariant every k in 0..64 {
        has_bit(found, k)
          == (k < lanes
            and previous < block + k < target.size
            and is_shared(query, target[block + k]))
      }

      at = block + masks.first_set_bit(found)

      proof total_falls(query, target, previous + 1, at)
      proof unfold running_total(query, target, at + 1)

      found = masks.clear_first_set_bit(found)
      before = total - edit_cost * (at - previous - 1)
      rise = if before > 0 { rise } else { at }
      (total, previous) = (max(before, 0) + match_score, at)
      if total >= min_score { (start, end) = (min(start, rise), at + 1) }
    }

    block += lanes
  }

  proof good_cells_are_kept(query, target, min_score, start, end)
  if start < end { Span.new(start, end) } else { none }
}

// Returns a bit for each word of a block, which is set if the query has it.
inline fn shared_from(wanted: [u16], target: [Word], block: Int, query: ProofOnly<[Word]>) -> u64 {
  proved require 0 <= block < target.size and target.size >= lanes
  proved require wanted.size == query.size
    and every at in 0..query.size { wanted[at] == u16.wrap(query[at]) }
  claim every k in 0..64 {
    has_bit(result, k)
      == (k < lanes and block + k < target.size and is_shared(query, target[block + k]))
  }

  // The last block overlaps the one before, in place of running past the end.
  first = min(block, target.size - lanes)
  found = u64(shared_words(wanted, target[first..first + lanes]))

  found >> (block - first)
}

inline fn shared_words(wanted: [u16], block: [Word]) -> u32 {
  require block.size == lanes
  claim every k in 0..64 {
    has_bit(result, k) == (k < lanes and wanted.has(u16.wrap(block[k])))
  }

  var words = [u16(0); lanes], nearest = [u16.max_value(); lanes]
  for k in 0..lanes { words[k] = u16.wrap(block[k]) }
  for at, word in wanted {
    invariant every k in 0..lanes { (nearest[k] == 0) == wanted[..at].has(words[k]) }

    for k in 0..lanes { nearest[k] = min(nearest[k], words[k] ^ word) }
  }

  masks.bitmask_x32(k => nearest[k] == 0)
}
