// Names the cheapest offer for any quantity and deadline, from a catalog that's one block of bytes.
//
// The block has, in this order, with every number's lowest byte first:
//
//   8 bytes        `signature`
//   for each item  its compact record (src/compact.stet), or else `general_mark` and its general
//                  record (src/record.stet)
//   1,024 bytes    zeros, since a search reads past the end of its record
//   for each item  the size of its record, in LEB128
//   8 bytes        where those sizes start
//   8 bytes        how many items there are
//   4 bytes        the CRC-32 of all that comes before
//
// Version 1, which is still read, has only general records, with no marks or zeros. In place of the
// sizes it has where each record starts, in as many bytes as that list's own start needs.

pub module

import crc
import leb128
import parallel
import ./src/batch { Batch }
import ./src/compact { general_mark }
import ./src/deadlines { Envelopes }
import ./src/index { Index }
import ./src/offers
import ./src/packing { Column, width_of }
import ./src/record

pub type Cents = offers.Cents
pub type Quantity = offers.Quantity
pub type Days = offers.Days
pub type SupplierId = offers.SupplierId
pub type PriceBreak = offers.PriceBreak
pub type Offer = offers.Offer
pub type Order = offers.Order
pub type Answer = offers.Answer
pub type ConflictingBreaks = offers.ConflictingBreaks

// The last byte is the format's version.
const signature = "CHEAPST2"
const old_signature = "CHEAPST1"

// The trailer also serves as the padding that reads of version 1's records and starts need.
const trailer_size = 20
const checksum_size = 4

// Other cores only pay for themselves in a block that outgrows one core's cache.
const min_shared_bytes = 4 << 20

pub type LoadError = not_a_catalog | other_version | damaged

LoadError is Shown {
  fn text(self) -> Text {
    match self {
      :not_a_catalog => "the bytes aren't a catalog"
      :other_version => "the catalog is in another version of the format"
      :damaged => "the catalog is damaged or incomplete"
    }
  }
}

pub data UnknownItem { item: Int }

UnknownItem is Shown {
  fn text(self) -> Text { "the catalog has no item {@item}" }
}

// A builder fills this many batches, and then packs them on all cores.
const batches_at_once = 32

// Only the last few thousand items' offers are kept, and the rest are packed.
pub unique type Builder {
  block: List<u8>,
  // Of the block so far. It's quicker to work out while each record is still in a cache.
  checksum: u32,
  index: Index = Index(signature.size),
  item_count: Size = 0,
  batches: List<Batch> = [Batch()],
  // The batch that takes the next item. Those before it are full.
  filling: Size = 0,
  envelopes: Envelopes = Envelopes(),
}

pub fn Builder.new() -> Builder {
  Builder { block: copy signature.bytes, checksum: crc.crc32(0, signature) }
}

// Adds an item and returns its number. Items count up from 0, and one that's refused takes none.
pub fn Builder.add_item(edit self, item_offers: [Offer]) -> Size fails ConflictingBreaks {
  @batches[@filling].add(item_offers, edit @envelopes)
  if @batches[@filling].is_full() {
    if @filling + 1 == batches_at_once { @pack() } else { @filling += 1 }
    if @filling == @batches.size { @batches.push(Batch()) }
  }

  @item_count += 1
  @item_count - 1
}

// Moves the items that are waiting into the block.
fn Builder.pack(edit self) {
  @batches[..=@filling].parallel_each((_, edit batch) => batch.pack())
  for batch in @batches[..=@filling] {
    for end in batch.ends { @index.push(@block.size + end) }
    @block.extend(batch.records)
    @checksum = crc.crc32(@checksum, batch.records)
  }

  @filling = 0
}

pub fn Builder.finish(take self) -> Catalog {
  @pack()
  var block = take @block
  records_end = block.size
  block.grow_by(compact.reach, 0)
  sizes_start = block.size
  for item in 0..@item_count {
    leb128.put(edit block, u64(@index.start(item + 1) - @index.start(item)))
  }

  block.put_le_i64(sizes_start)
  block.put_le_i64(@item_count)
  block.put_le32(crc.crc32(@checksum, block[records_end..]))
  Catalog { block, index: take @index, is_old: false, size: @item_count }
}

// `size` is the number of items.
pub type Catalog { block: List<u8>, index: Index, is_old: Bool, pub readonly size: Size }

// The whole catalog, to save or send.
pub fn Catalog.bytes(self) -> [u8] { @block }

// Takes over what `bytes` returned. It checks the whole block, and unpacks only the index.
pub fn Catalog.from_bytes(take block: List<u8>) -> Catalog fails LoadError {
  if not block.starts_with(signature[..signature.size - 1]) { fail :not_a_catalog }
  if block.size < signature.size + trailer_size { fail :damaged }
  is_old = block.starts_with(old_signature)
  if not is_old and not block.starts_with(signature) { fail :other_version }

  // Anyone can write a matching checksum, so the structure is checked too.
  (is_intact, found) = if block.size < min_shared_bytes {
    (has_matching_checksum(block), read_index(block, is_old))
  } else {
    parallel.both_complete(() => has_matching_checksum(block), () => read_index(block, is_old))
  }

  if not is_intact { fail :damaged }
  index = take found else fail :damaged
  size = index.count()
  Catalog { block, index, is_old, size }
}

fn has_matching_checksum(block: [u8]) -> Bool {
  checksum_start = block.size - checksum_size
  crc.crc32(0, block[..checksum_start]) == block.load_le32(checksum_start)
}

const records_per_share = 4096

// Returns none unless every record can be searched.
fn read_index(block: [u8], is_old: Bool) -> Index? {
  trailer = block.size - trailer_size
  list_start = try Size.of(block.load_le64(trailer))
  count = try Size.of(block.load_le64(trailer + 8))
  if not (signature.size <= list_start <= trailer) { return none }

  index = try if is_old {
    read_starts(block, list_start, count)
  } else {
    read_sizes(block, list_start, count)
  }

  verdicts = parallel.filled_by(count.ceil_div(records_per_share), share => {
    first = share * records_per_share
    for item in first..min(first + records_per_share, count) {
      if not is_searchable(block, is_old, index.start(item), index.start(item + 1)) { return false }
    }

    true
  })

  if verdicts.has(false) { none } else { index }
}

// Returns none unless the list reaches the trailer, and its records fill the space that they have.
fn read_sizes(block: [u8], list_start: Size, count: Size) -> Index? {
  list = block[list_start..block.size - trailer_size]
  records_end = list_start - compact.reach
  var index = Index(signature.size), at = 0, end: Size = signature.size
  for _ in 0..count {
    size = try Size.of(try leb128.read(list, edit at))
    if not (0 < size <= records_end - end) { return none }
    end += size
    index.push(end)
  }

  if at == list.size and end == records_end { index } else { none }
}

// The same for version 1.
fn read_starts(block: [u8], list_start: Size, count: Size) -> Index? {
  starts = Column { start: list_start, width: width_of(list_start) }
  if list_start + count * starts.width != block.size - trailer_size { return none }
  if (if count > 0 { starts.get(block, 0) } else { list_start }) != signature.size { return none }

  var index = Index(signature.size)
  for item in 0..count {
    end = if item + 1 < count { starts.get(block, item + 1) } else { list_start }
    if not (index.start(item) < end <= list_start) { return none }
    index.push(end)
  }

  index
}

fn is_searchable(block: [u8], is_old: Bool, start: Size, end: Size) -> Bool {
  if is_old { return record.is_searchable(block, start, end) }
  if block[start] == general_mark { return record.is_searchable(block, start + 1, end) }
  compact.is_searchable(block, start, end)
}

// Finds the cheapest way to get `quantity` units of an item in at most `deadline` days.
pub inline fn Catalog.lookup(self, item: Int, quantity: Quantity, deadline: Int) -> Answer
    fails UnknownItem {
  claim fails == not (0 <= item < @size)

  if not (0 <= item < @size) { fail UnknownItem { item } }
  @search(@fetch(item), quantity, deadline)
}

const cache_line = 64

// Starts to fetch an item's record from memory, and returns where it starts. Without this each read
// would wait for the one before. Only so many cache lines can be on their way at once, so it works
// inward from both ends, which for most sizes takes no branch and no line that isn't needed.
inline fn Catalog.fetch(self, item: Size) -> Size {
  start = @index.start(item)
  size = max(Int(@index.size_hint(item)), 3 * cache_line + 1)
  for line in 0..4 { @block.prefetch(start + line * cache_line) }
  for line in 0..4 { @block.prefetch(start + size - 1 - (3 - line) * cache_line) }
  if size > 15 * cache_line / 2 {
    for offset in 4 * cache_line..min(size, compact.reach) - 3 * cache_line by cache_line {
      @block.prefetch(start + offset)
    }
  }

  start
}

inline fn Catalog.search(self, start: Size, quantity: Quantity, deadline: Int) -> Answer {
  if not @is_old {
    bytes = @block[start..start + compact.reach]
    if compact.is_quick(bytes[0], quantity, deadline) {
      return compact.lookup_quickly(bytes, quantity, deadline)
    }
  }

  // If this were returned whole, the compiler would pass the usual answer through memory too.
  match @search_any(start, quantity, deadline) {
    :unavailable => :unavailable
    :exact(order) => :exact(order)
    :cheaper_with_extra(order, extra) => :cheaper_with_extra(order, extra)
    :only_with_extra(extra) => :only_with_extra(extra)
  }
}

fn Catalog.search_any(self, start: Size, quantity: Quantity, deadline: Int) -> Answer {
  if @is_old { return record.lookup(@block, start, quantity, deadline) }
  if @block[start] == general_mark { return record.lookup(@block, start + 1, quantity, deadline) }
  compact.lookup(@block[start..], quantity, deadline)
}

pub data Query { item: Int, quantity: Quantity, deadline: Int }

// How many queries ahead `lookup_all` fetches a record. It fetches the index twice as far ahead.
const lookahead = 6

// A shorter list is answered before other cores could help.
const min_shared_queries = 96
const queries_per_share = 32

// Answers each query, as for a bill of materials. In a large catalog it's faster than a loop over
// `lookup`, since it fetches the next records from memory while it searches one, and shares a long
// list among the cores.
pub fn Catalog.lookup_all(self, queries: [Query]) -> List<Answer> fails UnknownItem {
  claim fails == queries.any(query => not (0 <= query.item < @size))
  claim if succeeds { result.size == queries.size }

  if queries.first_where(query => not (0 <= query.item < @size)) is some(query) {
    fail UnknownItem { item: query.item }
  }

  var answers = List.filled(queries.size, Answer.unavailable)
  if queries.size < min_shared_queries or @block.size < min_shared_bytes {
    @answer_each(queries, edit answers)
  } else {
    answers.parallel_chunks(queries_per_share, (first, edit share) => {
      @answer_each(queries[first..first + share.size], edit share)
    })
  }

  answers
}

fn Catalog.answer_each(self, queries: [Query], edit answers: [Answer]) {
  require answers.size == queries.size

  for query in queries.first_items(2 * lookahead) { @index.prefetch(query.item) }
  for query in queries.first_items(lookahead) { _ = @fetch(query.item) }
  for at, query in queries {
    if queries.get(at + 2 * lookahead) is some(later) { @index.prefetch(later.item) }
    if queries.get(at + lookahead) is some(soon) { _ = @fetch(soon.item) }
    answers[at] = @search(@index.start(query.item), query.quantity, query.deadline)
  }
}
