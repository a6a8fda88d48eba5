// Where each item's record is, in a little over two bytes an item.
//
// A lookup can't fetch its record until it has read this, so it matters that this stays in a cache.

// The index holds the low 16 bits of each record's start, and then of the last one's end. Each
// group of 2^group_bits of those has a base, which is less than 2^16 before all of them.
pub type Index {
  lows: List<u16>,
  bases: List<Size>,
  group_bits: GroupBits,
  // The numbers that it stands for.
  pub readonly starts: ProofOnly<List<Size>>,
} where lows.size > 0
  claim @starts.size == @lows.size and @bases.size == ((@lows.size - 1) >> @group_bits) + 1
  claim every later in 0..@starts.size {
    every item in 0..later { @starts[item] <= @starts[later] }
  }
  claim every item, start in @starts { @lows[item] == start % 65_536 }
  claim every item, start in @starts { 0 <= start - @bases[item >> @group_bits] < 65_536 }

type GroupBits = Int where 0 <= it <= 7

// An index of no records, the first of which will begin at `start`.
pub fn Index.new(start: Size) -> Index {
  claim result.starts == [start]

  Index { lows: [u16.wrap(start)], bases: [start], group_bits: 7, starts: proof_only([start]) }
}

pub inline fn Index.count(self) -> Size {
  claim result + 1 == @starts.size

  @lows.size - 1
}

// Where an item's record starts. One past the last item, it's where the records end.
pub inline fn Index.start(self, item: Size) -> Size {
  proved require item < @starts.size

  claim never panics
  claim result == @starts[item]

  base = @bases[item >> @group_bits]
  base + Int(@lows[item] -% u16.wrap(base))
}

// The size of an item's record, modulo 2^16.
pub inline fn Index.size_hint(self, item: Size) -> u16 {
  proved require item + 1 < @starts.size

  claim never panics

  @lows[item + 1] -% @lows[item]
}

pub inline fn Index.prefetch(self, item: Int) { @lows.prefetch(item) }

// Adds a record that ends at `end`.
pub fn Index.push(edit self, end: Size) {
  proved require end >= @starts[@starts.size - 1]

  claim @starts == old @starts + [end]

  next = @lows.size
  while next >> @group_bits < @bases.size and end - @bases[@bases.size - 1] > u16.max_value() {
    decreases @group_bits

    @halve_groups()
  }

  if next >> @group_bits == @bases.size { @bases.push(end) }
  @lows.push(u16.wrap(end))
  @starts = proof_only(@starts + [end])
}

inline fn Index.halve_groups(edit self) {
  proved require @group_bits > 0

  claim never panics
  claim @starts == old @starts and @group_bits == old @group_bits - 1

  group_bits: GroupBits = @group_bits - 1
  @bases = List.filled_by((@count() >> group_bits) + 1, group => @start(group << group_bits))
  @group_bits = group_bits
}
