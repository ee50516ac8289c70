// Narrows a target to the part that an alignment with a high enough score could lie in.
//
// If the order of the query's words is ignored, each word of the target earns a match if the query
// has it, and costs an edit if not. A running total of that, which stops at 0, is at least as high
// as any cell in the word's column. So where it's 0 the table starts afresh, and nothing before
// that can affect what follows.
import masks
import ./align { Word, edit_cost, match_score }
import ./prose { Span }

const lanes = 32

// A longer query has so many of any target's words that there's nothing to gain.
const max_query_words = 64

// Returns none if no alignment can reach the score.
pub simd fn narrow(query: [Word], target: [Word], min_score: Int) -> Span? {
  if query.size > max_query_words or target.size < lanes { return Span.new(0, target.size) }

  // Only 16 bits of a word are compared. A false match can only make the part wider.
  var wanted = [u16(0); max_query_words]
  for at, word in query { wanted[at] = u16.wrap(word) }

  // `rise` is where the total last left 0.
  var total = 0, previous = -1, rise = 0, start = target.size, end = 0
  for block in 0..target.size by lanes {
    // The last block overlaps the one before, in place of running past the end.
    first = min(block, target.size - lanes)
    var found =
      u64(shared_words(wanted[..query.size], target[first..first + lanes])) >> (block - first)
    while found != 0 {
      at = block + masks.first_set_bit(found)
      found = masks.clear_first_set_bit(found)
      before = total - edit_cost * (at - previous - 1)
      rise = if before > 0 { rise } else { at }
      (total, previous) = (max(before, 0) + match_score, at)
      if total >= min_score { (start, end) = (min(start, rise), at + 1) }
    }
  }

  if start < end { Span.new(start, end) } else { none }
}

inline fn shared_words(wanted: [u16], block: [Word]) -> u32 {
  require block.size == lanes

  var words = [u16(0); lanes], nearest = [u16.max_value(); lanes]
  for k in 0..lanes { words[k] = u16.wrap(block[k]) }
  for word in wanted {
    for k in 0..lanes { nearest[k] = min(nearest[k], words[k] ^ word) }
  }

  masks.bitmask_x32(k => nearest[k] == 0)
}
