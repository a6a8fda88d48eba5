// Names the cheapest offer for any quantity and deadline, from a catalog that's one block of bytes.
//
// The block has, in this order, with every number's lowest byte first:
//
//   8 bytes        `signature`
//   for each item  its compact record (src/compact.stet), or else `general_mark` and its general
//                  record (src/record.stet)
//   1,152 bytes    zeros, since a search reads past the end of its record
//   for each item  where its record starts, in as many bytes as the index's own start needs
//   8 bytes        where that index starts
//   8 bytes        how many items there are
//   4 bytes        the CRC-32 of all that comes before
//
// Version 1, which is still read, has only general records, with no marks or zeros.

pub module

import crc
import hint
import ./src/compact
import ./src/deadlines { Envelopes }
import ./src/narrow { NarrowItems }
import ./src/offers
import ./src/packing { Column, put_column, width_of }
import ./src/record
import ./src/sweep { Sweep }

pub type Cents = offers.Cents
pub type Quantity = offers.Quantity
pub type Days = offers.Days
pub type SupplierId = offers.SupplierId
pub type PriceBreak = offers.PriceBreak
pub type Offer = offers.Offer
pub type Order = offers.Order
pub type Answer = offers.Answer
pub type ConflictingBreaks = offers.ConflictingBreaks

// The last byte is the format's version.
const signature = "CHEAPST2"
const old_signature = "CHEAPST1"

// No compact record begins with this byte.
const general_mark: u8 = 255

// The trailer also serves as the padding that reads of the records and the index need.
const trailer_size = 20
const checksum_size = 4

pub type LoadError = not_a_catalog | other_version | damaged

LoadError is Shown {
  fn text(self) -> Text {
    match self {
      :not_a_catalog => "the bytes aren't a catalog"
      :other_version => "the catalog is in another version of the format"
      :damaged => "the catalog is damaged or incomplete"
    }
  }
}

pub data UnknownItem { item: Int }

UnknownItem is Shown {
  fn text(self) -> Text { "the catalog has no item {@item}" }
}

// Packs each item as it's added, so the offers of only one item need to be in memory at a time.
pub unique type Builder {
  block: List<u8>,
  record_starts: List<Size>,
  narrow: NarrowItems,
  sweep: Box<Sweep>,
  envelopes: Envelopes,
}

pub fn Builder.new() -> Builder {
  Builder {
    block: copy signature.bytes,
    record_starts: [],
    narrow: NarrowItems(),
    sweep: Box.of(Sweep()),
    envelopes: Envelopes(),
  }
}

// Adds an item and returns its number. Items count up from 0, and one that's refused takes none.
pub fn Builder.add_item(edit self, item_offers: [Offer]) -> Size fails ConflictingBreaks {
  start = @block.size
  if not @write_compact(item_offers) {
    @envelopes.rebuild(item_offers)
    @block.push(general_mark)
    record.write(edit @block, item_offers, @envelopes)
  }

  @record_starts.push(start)
  @record_starts.size - 1
}

fn Builder.write_compact(edit self, item_offers: [Offer]) -> Bool {
  @narrow.clear()
  place = @narrow.add(item_offers) else return false
  item = @narrow.get(place)
  @sweep.run(item) and compact.write(edit @block, item.offers, @sweep)
}

pub fn Builder.finish(take self) -> Catalog {
  var block = take @block
  block.grow_by(compact.reach, 0)
  index = Column { start: block.size, width: width_of(block.size) }
  put_column(edit block, index.width, @record_starts, start => start)
  block.put_le_i64(index.start)
  block.put_le_i64(@record_starts.size)
  block.put_le32(crc.crc32(0, block))
  Catalog { block, index, is_old: false, size: @record_starts.size }
}

// `size` is the number of items.
pub type Catalog { block: List<u8>, index: Column, is_old: Bool, pub readonly size: Size }

// The whole catalog, to save or send.
pub fn Catalog.bytes(self) -> [u8] { @block }

// Takes over what `bytes` returned. It checks the whole block once, and unpacks nothing.
pub fn Catalog.from_bytes(take block: List<u8>) -> Catalog fails LoadError {
  if not block.starts_with(signature[..signature.size - 1]) { fail :not_a_catalog }
  if block.size < signature.size + trailer_size { fail :damaged }
  is_old = block.starts_with(old_signature)
  if not is_old and not block.starts_with(signature) { fail :other_version }

  checksum_start = block.size - checksum_size
  if crc.crc32(0, block[..checksum_start]) != block.load_le32(checksum_start) { fail :damaged }

  // Anyone can write a matching checksum, so the structure is checked too.
  index_end = block.size - trailer_size
  index_start = Size.of(block.load_le64(index_end)) else fail :damaged
  size = Size.of(block.load_le64(index_end + 8)) else fail :damaged
  if index_start < signature.size { fail :damaged }
  index = Column { start: index_start, width: width_of(index_start) }
  if index_start + size * index.width != index_end { fail :damaged }

  var end = if is_old { index_start } else { index_start - compact.reach }
  for item in reverse 0..size {
    start = index.get(block, item)
    if start >= end or not is_searchable(block, is_old, start, end) { fail :damaged }
    end = start
  }

  if end != signature.size { fail :damaged }
  Catalog { block, index, is_old, size }
}

fn is_searchable(block: [u8], is_old: Bool, start: Size, end: Size) -> Bool {
  if is_old { return record.is_searchable(block, start, end) }
  if block[start] == general_mark { return record.is_searchable(block, start + 1, end) }
  compact.is_searchable(block, start, end)
}

// Finds the cheapest way to get `quantity` units of an item in at most `deadline` days.
pub inline fn Catalog.lookup(self, item: Int, quantity: Quantity, deadline: Int) -> Answer
    fails UnknownItem {
  claim fails == not (0 <= item < @size)

  if not (0 <= item < @size) { fail UnknownItem { item } }
  start = @index.get(@block, item)
  record.prefetch(@block, start)
  @search(start, quantity, deadline)
}

inline fn Catalog.search(self, start: Size, quantity: Quantity, deadline: Int) -> Answer {
  if not @is_old {
    bytes = @block[start..start + compact.reach]
    if compact.is_quick(bytes[0], quantity, deadline) {
      return compact.lookup_quickly(bytes, quantity, deadline)
    }
  }

  @search_any(start, quantity, deadline)
}

fn Catalog.search_any(self, start: Size, quantity: Quantity, deadline: Int) -> Answer {
  hint.no_inline()
  if @is_old { return record.lookup(@block, start, quantity, deadline) }
  if @block[start] == general_mark { return record.lookup(@block, start + 1, quantity, deadline) }
  compact.lookup(@block[start..], quantity, deadline)
}

pub data Query { item: Int, quantity: Quantity, deadline: Int }

// How many queries ahead `lookup_all` fetches a record. It fetches the index twice as far ahead.
const lookahead = 4

// Answers each query, as for a bill of materials. In a large catalog it's faster than a loop over
// `lookup`, since it fetches the next records from memory while it searches one.
pub fn Catalog.lookup_all(self, queries: [Query]) -> List<Answer> fails UnknownItem {
  claim fails == queries.any(query => not (0 <= query.item < @size))
  claim if succeeds { result.size == queries.size }

  if queries.first_where(query => not (0 <= query.item < @size)) is some(query) {
    fail UnknownItem { item: query.item }
  }

  List.filled_by(queries.size, at => {
    if queries.get(at + 2 * lookahead) is some(later) { @index.prefetch(@block, later.item) }
    if queries.get(at + lookahead) is some(soon) {
      record.prefetch(@block, @index.get(@block, soon.item))
    }

    query = queries[at]
    @search(@index.get(@block, query.item), query.quantity, query.deadline)
  })
}
