// A set of a draft's words, with a bit for each. Those that aren't in it are called free.
import ./align { Alignment, Word, hidden_word }
import ./draft { Draft }
import ./prose { Span }

// `starts` has the bit at which each clause begins. `bits` has a spare item at its end.
pub type WordSet { bits: List<u64>, starts: List<Size> }

pub fn WordSet.new(of: Draft) -> WordSet {
  var total: Size = 0, starts = List<Size>()
  for clause in of.clauses {
    starts.push(total)
    total += clause.prose.words.size
  }

  WordSet { bits: List.filled(total.ceil_div(64) + 1, u64(0)), starts }
}

pub fn WordSet.all(of: Draft) -> WordSet {
  var full = WordSet.new(of)
  full.bits.fill(u64.max_value())
  full
}

// Passes `visit` each item of `bits` that a span covers, with a mask of the span's part in it.
inline fn each_mask(clause_start: Size, span: Span, visit: fn(Size, u64)) {
  var at: Size = clause_start + span.start
  end = clause_start + span.end
  while at < end {
    count = min(end - at, 64 - at % 64)
    visit(at / 64, (u64.max_value() >> (64 - count)) << (at % 64))
    at += count
  }
}

pub fn WordSet.count(self, clause: Int, span: Span) -> Int {
  var count = 0
  each_mask(@starts[clause], span, (at, mask) => { count += (@bits[at] & mask).count_ones() })
  count
}

// Whether any of these words is in the set.
pub fn WordSet.has_any(self, clause: Int, span: Span) -> Bool {
  claim result == any at in span.start..span.end { @includes(clause, at) }

  for at in span.start..span.end {
    if @has(clause, at) { return true }
  }

  false
}

pub spec fn WordSet.includes(self, clause: Int, position: Int) -> Bool {
  opaque

  if clause < 0 or clause >= @starts.size { return false }
  at = @starts[clause] + position
  0 <= at < 64 * @bits.size and has_bit(@bits[at / 64], at % 64)
}

pub fn WordSet.has(self, clause: Int, position: Int) -> Bool {
  claim result == @includes(clause, position)

  at = @starts[clause] + position
  (@bits[at / 64] >> (at % 64)) & 1 == 1
}

// Whether any of the target's words that an alignment pairs are in the set.
pub fn WordSet.blocks(self, clause: Int, found: Alignment) -> Bool {
  var blocked: u64 = 0
  found.each_run(run => {
    each_mask(@starts[clause], run.in_target(), (at, mask) => { blocked |= @bits[at] & mask })
  })

  blocked != 0
}

// Returns false if any of the words were in the set already.
pub fn WordSet.add(edit self, clause: Int, found: Alignment) -> Bool {
  var overlap: u64 = 0
  found.each_run(run => each_mask(@starts[clause], run.in_target(), (at, mask) => {
    overlap |= @bits[at] & mask
    @bits[at] |= mask
  }))

  overlap == 0
}

pub fn WordSet.remove(edit self, clause: Int, found: Alignment) {
  found.each_run(run => @remove_span(clause, run.in_target()))
}

pub fn WordSet.add_span(edit self, clause: Int, span: Span) {
  each_mask(@starts[clause], span, (at, mask) => { @bits[at] |= mask })
}

pub inline fn WordSet.remove_span(edit self, clause: Int, span: Span) {
  each_mask(@starts[clause], span, (at, mask) => { @bits[at] &= ~mask })
}

// The target's words that a short alignment pairs. Bit 0 of `mask` is the draft's word `start`.
pub type Footprint { start: Size, mask: u64 }

pub const no_footprint = Footprint { start: 0, mask: 0 }

pub fn Footprint.exists(self) -> Bool { @mask != 0 }

// Returns `no_footprint` if the alignment is too long to have one.
pub fn WordSet.footprint(self, clause: Int, found: Alignment) -> Footprint {
  stretch = found.target_stretch()
  if stretch.length() > 64 { return no_footprint }

  var mask: u64 = 0
  found.each_run(run => {
    mask |= (u64.max_value() >> (64 - run.length)) << (run.target - stretch.start)
  })

  Footprint { start: @starts[clause] + stretch.start, mask }
}

// Returns the first item of `bits` that it covers, and its masks for that one and the next.
inline fn Footprint.masks(self) -> (Size, u64, u64) {
  shift = @start % 64
  (@start / 64, @mask <<% shift, (@mask >> 1) >> (63 - shift))
}

pub fn WordSet.blocks_footprint(self, footprint: Footprint) -> Bool {
  (at, low, high) = footprint.masks()
  (@bits[at] & low) | (@bits[at + 1] & high) != 0
}

// Returns false if any of the words were in the set already.
pub fn WordSet.add_footprint(edit self, footprint: Footprint) -> Bool {
  was_blocked = @blocks_footprint(footprint)
  (at, low, high) = footprint.masks()
  @bits[at] |= low
  @bits[at + 1] |= high
  not was_blocked
}

// Returns the smallest span that has all of the free words of `whole`.
pub fn WordSet.free_part(self, clause: Int, whole: Span) -> Span {
  var start = Int(whole.end), end = Int(whole.start)
  clause_start = @starts[clause]
  each_mask(clause_start, whole, (at, mask) => {
    free = ~@bits[at] & mask
    if free != 0 {
      start = min(start, 64 * at + free.trailing_zeros() - clause_start)
      end = 64 * at + free.bit_width() - clause_start
    }
  })

  Span.new(min(start, end), end)
}

// Returns a part of a clause's words, with those in the set replaced by `hidden_word`.
pub fn WordSet.hide(self, clause: Int, words: [Word], part: Span) -> List<Word> {
  var visible = copy words[part.start..part.end]
  first = @starts[clause] + part.start
  each_mask(@starts[clause], part, (at, mask) => {
    var remaining = @bits[at] & mask
    while remaining != 0 {
      visible[64 * at + remaining.trailing_zeros() - first] = hidden_word
      remaining &= remaining - 1
    }
  })

  visible
}

// Returns a clause's words without those in the set.
pub fn WordSet.free_words(self, clause: Int, words: [Word]) -> List<Word> {
  var free = List<Word>()
  each_mask(@starts[clause], Span.new(0, words.size), (at, mask) => {
    var remaining = ~@bits[at] & mask
    while remaining != 0 {
      free.push(words[64 * at + remaining.trailing_zeros() - @starts[clause]])
      remaining &= remaining - 1
    }
  })

  free
}
