// Adds up a count for each window of a block, all at once, with a vector for each bit of them.
part of sieve

// A count for each window of a block. `bits[n]` has bit n of every count.
data Counts { bits: [Bits; count_bits], overflowed: Bits }

inline fn Counts.all(start: Int) -> Counts {
  proved require 0 <= start < 1 << count_bits
  claim every at in 0..block_windows { result.of(at) == start }

  var bits = [no_bits; count_bits]
  for n in 0..count_bits { bits[n] = same_bits((start >> n) & 1) }
  counts = Counts { bits, overflowed: same_bits(0) }
  prove every at in 0..block_windows { counts.of(at) == start }
  counts
}

inline fn Counts.plus(self, a: Bits, b: Bits, c: Bits, d: Bits) -> Counts {
  claim every at in 0..block_windows {
    sum = @of(at) + bit(a, at) + bit(b, at) + bit(c, at) + bit(d, at)
    sum >= 2 << count_bits or result.of(at) == sum
  }

  (partial, first_carry) = add(@bits[0], a, b)
  (ones, second_carry) = add(partial, c, d)
  (twos, to_fours) = add(@bits[1], first_carry, second_carry)
  (fours, to_eights) = add(@bits[2], to_fours, same_bits(0))
  (eights, to_sixteens) = add(@bits[3], to_eights, same_bits(0))
  (sixteens, to_top) = add(@bits[4], to_sixteens, same_bits(0))
  (top, overflow) = add(@bits[5], to_top, same_bits(0))
  Counts {
    bits: [ones, twos, fours, eights, sixteens, top],
    overflowed: add(@overflowed, overflow, same_bits(0)).0,
  }
}

inline fn same_bits(value: Int) -> Bits {
  proved require 0 <= value <= 1
  claim every at in 0..block_windows { bit(result, at) == value }

  [u64(0) -% u64(value); lanes]
}

inline fn is_empty(bits: Bits) -> Bool {
  claim every at in 0..block_windows { not result or bit(bits, at) == 0 }

  var any_set: u64 = 0
  for k in 0..lanes { any_set |= bits[k] }
  any_set == 0
}

inline fn all_of(a: Bits, b: Bits, c: Bits) -> Bits {
  claim every at in 0..block_windows {
    bit(result, at) == min(bit(a, at), min(bit(b, at), bit(c, at)))
  } by {
    bit_of_all(a, b, c, result, at)
  }

  var all = a
  for k in 0..lanes { all[k] = a[k] & b[k] & c[k] }
  all
}

// Adds three bits in each position, and returns the sums and the carries.
inline fn add(a: Bits, b: Bits, c: Bits) -> (Bits, Bits) {
  claim every at in 0..block_windows {
    bit(result.0, at) + 2 * bit(result.1, at) == bit(a, at) + bit(b, at) + bit(c, at)
  } by {
    bit_of_sum(a, b, c, result.0, result.1, at)
  }

  var sum = a, carry = a
  for k in 0..lanes {
    sum[k] = a[k] ^ b[k] ^ c[k]
    carry[k] = (a[k] & b[k]) | ((a[k] ^ b[k]) & c[k])
  }

  (sum, carry)
}

inline fn nonzero_lanes(bits: Bits) -> u64 {
  claim every k in 0..64 { has_bit(result, k) == (k < lanes and bits[k] != 0) }

  var filled: u64 = 0
  for k in 0..lanes {
    invariant every n in 0..64 { has_bit(filled, n) == (n < k and bits[n] != 0) }

    filled |= if bits[k] != 0 { u64(1) <<% k } else { 0 }
  }

  filled
}

inline fn count_at(counts: [Bits; count_bits], lane: Int, position: Int) -> u32 {
  proved require 0 <= lane < lanes and 0 <= position < 64
  claim result == value(counts, 64 * lane + position)

  var total: u32 = 0
  for n in 0..count_bits { total += u32((counts[n][lane] >> position) & 1) << n }
  total
}
