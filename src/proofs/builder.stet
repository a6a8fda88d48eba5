// What a builder has written so far, and why the finished block holds every item.

part of cheapest

spec fn items_in(batches: [Batch]) -> [List<Offer>] {
  latest = batches.last() else return []
  items_in(batches[..batches.size - 1]) + latest.items
}

// The block has its signature, and the records of these items.
spec fn is_started(block: [u8], starts: [Size], items: [List<Offer>]) -> Bool {
  signature.bytes.is_prefix_of(block)
    and are_records(block, starts, items)
    and starts[0] == header_size <= block.size
}

spec fn are_shifted(before: [Size], starts: [Size], ends: [Size], shift: Int) -> Bool {
  starts.size == before.size + ends.size
    and (every at in 0..before.size { starts[at] == before[at] })
    and every at in before.size..starts.size { starts[at] == shift + ends[at - before.size] }
}

proof fn records_join(
  block: [u8],
  before: [Size],
  items: [List<Offer>],
  records: [u8],
  ends: [Size],
  more: [List<Offer>],
  starts: [Size],
) {
  require are_records(block, before, items),
    are_records(records, [0] + ends, more),
    are_shifted(before, starts, ends, block.size)

  claim are_records(block + records, starts, items + more)
}

spec fn sizes_from(starts: [Size], item: Int) -> [u8] {
  decreases starts.size - item

  if not (0 <= item < starts.size - 1) { return [] }
  leb128.encoding(max(0, starts[item + 1] - starts[item])) + sizes_from(starts, item + 1)
}

proof fn sizes_read_back(list: [u8], at: Int, starts: [Size], item: Int) {
  require 0 <= at <= list.size, 0 <= item < starts.size, list[at..] == sizes_from(starts, item)
  require every each in 0..starts.size - 1 { starts[each] < starts[each + 1] }
  decreases starts.size - item

  claim are_sizes(list, at, starts, item)

  if item + 1 < starts.size {
    size = starts[item + 1] - starts[item]
    sizes_read_back(list, at + leb128.encoding(size).size, starts, item + 1)
  }
}

proof fn record_in_block(block: [u8], starts: [Size], item: Int, item_offers: [Offer]) {
  require 0 <= item < starts.size - 1,
    has_record(block, starts[item], starts[item + 1], item_offers)

  claim is_sound(block, :v4, starts, item) and record_holds(block, :v4, starts[item], item_offers)

  own = block[starts[item]..starts[item + 1]]
  if is_own_record(own, item_offers) { own_record_in_block(block, starts, item, item_offers) }
  prove every others: List<Offer> {
    if is_own_record(own, others) {
      is_sound(block, :v4, starts, item) and is_made_from(block, :v4, starts[item], others)
    }
  }
}

proof fn own_record_in_block(block: [u8], starts: [Size], item: Int, item_offers: [Offer]) {
  require 0 <= item < starts.size - 1, starts[item] < starts[item + 1] <= block.size
  require is_own_record(block[starts[item]..starts[item + 1]], item_offers)

  claim is_sound(block, :v4, starts, item) and is_made_from(block, :v4, starts[item], item_offers)

  (start, size) = (starts[item], starts[item + 1] - starts[item])
  own = block[start..start + size]
  if block[start] != not_compact {
    prove compact.is_record(own, item_offers)
  } else if lot_record.is_record(own[1..], item_offers) {
    lot_record.stays(own[1..], block[start + 1..], item_offers)
  } else {
    // A general record can't begin with a lot record's mark.
    general.first_byte_is_widths(own, 1, size)
    general.moves(own, 1, block, start + 1, size - 1, item_offers)
  }
}

proof fn finished_block(records: [u8], block: [u8], starts: [Size], items: [List<Offer>]) {
  spec list_start = records.size + compact.reach
  spec trailer = block.size - trailer_size

  require is_started(records, starts, items), gives_size(block), list_start <= trailer
  require every at in header_size..records.size { block[at] == records[at] }
  require every at in records.size..list_start { block[at] == 0 }
  require block[list_start..trailer] == sizes_from(starts, 0), is_sealed(block)
  require block.size <= Size.largest(), items.size <= Size.largest()
  require block.load_le64(trailer) == list_start, block.load_le64(trailer + 8) == items.size

  claim is_block_in(block, :v4, starts)
  claim every item, item_offers in items { record_holds(block, :v4, starts[item], item_offers) }

  prove every item in 0..items.size {
    starts[item] < starts[item + 1] <= records.size
      and is_sound(block, :v4, starts, item)
      and record_holds(block, :v4, starts[item], items[item])
  } by {
    record_in_block(block, starts, item, items[item])
  }

  sizes_read_back(block[list_start..trailer], 0, starts, 0)
}
