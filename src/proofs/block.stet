// Which blocks are catalogs, and what their items hold.

part of cheapest

// The block's format, as claims state it. `starts` has where each record starts, and then where the
// last one ends.

// The checksum matches all that comes before it.
pub spec fn is_sealed(block: [u8]) -> Bool {
  end = block.size - checksum_size
  end >= 0 and crc.crc32_of(0, block[..end]) == block.load_le32(end)
}

pub proof fn one_byte_unseals(block: [u8], damaged: [u8], at: Int, byte: u8) {
  require is_sealed(block),
    0 <= at < block.size,
    block[at] != byte,
    damaged == block.with_item_at(at, byte)

  claim not is_sealed(damaged)

  end = block.size - checksum_size
  if at < end { crc.crc32_shows_change(0, block[..end], at, byte) }
}

// The sizes of the records from `item` on are all that's in the list from `at` on.
spec fn are_sizes(list: [u8], at: Int, starts: [Size], item: Int) -> Bool {
  decreases starts.size - item

  if not (0 <= at <= list.size and 0 <= item < starts.size) { return false }
  if item + 1 == starts.size { return at == list.size }
  length = leb128.end(list[at..], 0)
  length > 0
    and leb128.first(list[at..]) == starts[item + 1] - starts[item]
    and are_sizes(list, at + length, starts, item + 1)
}

spec fn fill(starts: [Size], count: Int, start: Int, end: Int) -> Bool {
  count >= 0
    and starts.size == count + 1
    and starts[0] == start
    and starts[count] == end
    and every item in 0..count { starts[item] < starts[item + 1] <= end }
}

spec fn lists_sizes(
  block: [u8],
  version: Version,
  list_start: Int,
  count: Int,
  starts: [Size],
) -> Bool {
  records_start = if version == :v4 { header_size } else { signature.size }
  records_end = list_start - compact.reach
  records_start <= records_end
    and list_start <= block.size - trailer_size
    and fill(starts, count, records_start, records_end)
    and (every at in records_end..list_start { block[at] == 0 })
    and are_sizes(block[list_start..block.size - trailer_size], 0, starts, 0)
}

spec fn listed_start(block: [u8], list_start: Size, count: Int, item: Int) -> Int {
  width = width_of(list_start)
  if item < count { packing.number_at(block, list_start + item * width, width) } else { list_start }
}

spec fn lists_starts(block: [u8], list_start: Size, count: Int, starts: [Size]) -> Bool {
  list_start + count * width_of(list_start) == block.size - trailer_size
    and fill(starts, count, signature.size, list_start)
    and every item in 0..=count { starts[item] == listed_start(block, list_start, count, item) }
}

// Each record is followed by as many bytes as a search may read.
spec fn are_inside(block: [u8], version: Version, starts: [Size]) -> Bool {
  every item in 0..starts.size - 1 {
    starts[item]
      < starts[item + 1]
      <= block.size - if version == :v1 { packing.padding } else { compact.reach }
  }
}

spec fn is_lot_record_at(block: [u8], start: Int) -> Bool {
  block.get(start) == not_compact and block.get(start + 1) == lot_record.mark
}

spec fn is_sound(block: [u8], version: Version, starts: [Size], item: Int) -> Bool {
  opaque

  if not (0 <= item < starts.size - 1 and starts[item] < block.size) { return false }
  (start, end) = (starts[item], starts[item + 1])
  if version == :v1 { return general.is_sound(block, start, end) }
  if is_lot_record_at(block, start) {
    return lot_record.is_sound(block[start + 1..], end - start - 1)
  }

  if block[start] == not_compact { return general.is_sound(block, start + 1, end) }
  compact.is_sound(block[start..], end - start)
}

spec fn is_indexed(block: [u8], version: Version, starts: [Size]) -> Bool {
  trailer = block.size - trailer_size
  if trailer < signature.size { return false }
  list_start = Size.of(block.load_le64(trailer)) else return false
  count = Size.of(block.load_le64(trailer + 8)) else return false
  signature.size <= list_start <= trailer
    and (if version == :v1 {
      lists_starts(block, list_start, count, starts)
    } else {
      lists_sizes(block, version, list_start, count, starts)
    })
    and every item in 0..count { is_sound(block, version, starts, item) }
}

// The block is in the latest version, and is as long as it says.
pub spec fn gives_size(block: [u8]) -> Bool {
  signature.bytes.is_prefix_of(block)
    and block.size >= header_size
    and block.load_le64(signature.size) == block.size
}

// The block's signature names this version.
spec fn is_in_version(block: [u8], version: Version) -> Bool {
  "CHEAPST".bytes.is_prefix_of(block)
    and block.size > 7
    and block[7] == match version {
      :v1 => '1'
      :v2 => '2'
      :v3 => '3'
      :v4 => '4'
    }
}

spec fn is_block_in(block: [u8], version: Version, starts: [Size]) -> Bool {
  is_in_version(block, version)
    and (version != :v4 or gives_size(block))
    and is_sealed(block)
    and is_indexed(block, version, starts)
}

pub spec fn is_block(block: [u8], starts: [Size]) -> Bool {
  any version: Version { is_block_in(block, version, starts) }
}

// The record was made from these offers, or from others that give the same answers.
spec fn record_holds(block: [u8], version: Version, start: Int, item_offers: [Offer]) -> Bool {
  is_made_from(block, version, start, item_offers) or any others: List<Offer> {
    is_made_from(block, version, start, others) and stand_for(others, item_offers)
  }
}

proof fn right_for_all(
  block: [u8],
  version: Version,
  start: Int,
  quantity: Quantity,
  deadline: Int,
  answer: Answer,
) {
  require every own: List<Offer> {
    if is_made_from(block, version, start, own) { is_right(answer, own, quantity, deadline) }
  }

  claim every item_offers: List<Offer> {
    if record_holds(block, version, start, item_offers) {
      is_right(answer, item_offers, quantity, deadline)
    }
  }
}

spec fn is_made_from(block: [u8], version: Version, start: Int, item_offers: [Offer]) -> Bool {
  if not (0 <= start < block.size) { return false }
  if version != :v1 and is_lot_record_at(block, start) {
    return lot_record.holds(block[start + 1..], item_offers)
  }

  if not are_simple(item_offers) { return false }
  if version == :v1 { return general.holds(block, start, item_offers) }
  if block[start] == not_compact { return general.holds(block, start + 1, item_offers) }
  compact.holds(block[start..], item_offers)
}

// The item's record stands for these offers.
pub spec fn Catalog.holds(self, item: Int, item_offers: [Offer]) -> Bool {
  0 <= item < @size and record_holds(@block, @version, @index.starts[item], item_offers)
}

spec fn can_search(block: [u8], version: Version, start: Int) -> Bool {
  if version == :v1 { return general.can_search(block, start) }
  0 <= start <= block.size - compact.reach
    and if is_lot_record_at(block, start) {
      lot_record.can_search(block[start + 1..])
    } else if block[start] == not_compact {
      general.can_search(block, start + 1)
    } else {
      compact.can_search(block[start..])
    }
}

proof fn item_can_be_searched(catalog: Catalog, item: Int) {
  require 0 <= item < catalog.size

  claim can_search(catalog.block, catalog.version, catalog.index.starts[item])

  prove is_sound(catalog.block, catalog.version, catalog.index.starts, item)
}

spec fn Catalog.gives(self, query: Query, answer: Answer) -> Bool {
  opaque

  0 <= query.item < @size
    and can_search(@block, @version, @index.starts[query.item])
    and search_any(@block, @version, @index.starts[query.item], query.quantity, query.deadline)
      == answer
}
