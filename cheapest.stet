// Names the cheapest offer for any quantity and deadline, from a catalog that's one block of bytes.
//
// The block has, in this order, with every number's lowest byte first:
//
//   8 bytes        `signature`
//   for each item  its record, which src/record.stet describes
//   for each item  where its record starts, in as many bytes as the index's own start needs
//   8 bytes        where that index starts
//   8 bytes        how many items there are
//   4 bytes        the CRC-32 of all that comes before

pub module

import crc
import ./src/deadlines { Envelopes }
import ./src/offers
import ./src/packing { Column, put_column, width_of }
import ./src/record

pub type Cents = offers.Cents
pub type Quantity = offers.Quantity
pub type Days = offers.Days
pub type SupplierId = offers.SupplierId
pub type PriceBreak = offers.PriceBreak
pub type Offer = offers.Offer
pub type Order = offers.Order
pub type Answer = offers.Answer
pub type ConflictingBreaks = offers.ConflictingBreaks

// The last byte is the format's version.
const signature = "CHEAPST1"

// The trailer also serves as the padding that reads of the records and the index need.
const trailer_size = 20
const checksum_size = 4

pub type LoadError = not_a_catalog | other_version | damaged

LoadError is Shown {
  fn text(self) -> Text {
    match self {
      :not_a_catalog => "the bytes aren't a catalog"
      :other_version => "the catalog is in another version of the format"
      :damaged => "the catalog is damaged or incomplete"
    }
  }
}

pub data UnknownItem { item: Int }

UnknownItem is Shown {
  fn text(self) -> Text { "the catalog has no item {@item}" }
}

// Packs each item as it's added, so the offers of only one item need to be in memory at a time.
pub unique type Builder { block: List<u8>, record_starts: List<Size>, envelopes: Envelopes }

pub fn Builder.new() -> Builder {
  Builder { block: copy signature.bytes, record_starts: [], envelopes: Envelopes() }
}

// Adds an item and returns its number. Items count up from 0, and one that's refused takes none.
pub fn Builder.add_item(edit self, item_offers: [Offer]) -> Size fails ConflictingBreaks {
  @envelopes.rebuild(item_offers)
  @record_starts.push(@block.size)
  record.write(edit @block, item_offers, @envelopes)
  @record_starts.size - 1
}

pub fn Builder.finish(take self) -> Catalog {
  var block = take @block
  index = Column { start: block.size, width: width_of(block.size) }
  put_column(edit block, index.width, @record_starts, start => start)
  block.put_le_i64(index.start)
  block.put_le_i64(@record_starts.size)
  block.put_le32(crc.crc32(0, block))
  Catalog { block, index, size: @record_starts.size }
}

// `size` is the number of items.
pub type Catalog { block: List<u8>, index: Column, pub readonly size: Size }

// The whole catalog, to save or send.
pub fn Catalog.bytes(self) -> [u8] { @block }

// Takes over what `bytes` returned. It checks the whole block once, and unpacks nothing.
pub fn Catalog.from_bytes(take block: List<u8>) -> Catalog fails LoadError {
  if not block.starts_with(signature[..signature.size - 1]) { fail :not_a_catalog }
  if block.size < signature.size + trailer_size { fail :damaged }
  if not block.starts_with(signature) { fail :other_version }

  checksum_start = block.size - checksum_size
  if crc.crc32(0, block[..checksum_start]) != block.load_le32(checksum_start) { fail :damaged }

  // Anyone can write a matching checksum, so the structure is checked too.
  index_end = block.size - trailer_size
  index_start = Size.of(block.load_le64(index_end)) else fail :damaged
  size = Size.of(block.load_le64(index_end + 8)) else fail :damaged
  if index_start < signature.size { fail :damaged }
  index = Column { start: index_start, width: width_of(index_start) }
  if index_start + size * index.width != index_end { fail :damaged }

  var end = index_start
  for item in reverse 0..size {
    start = index.get(block, item)
    if start > end or not record.is_searchable(block, start, end) { fail :damaged }
    end = start
  }

  if end != signature.size { fail :damaged }
  Catalog { block, index, size }
}

// Finds the cheapest way to get `quantity` units of an item in at most `deadline` days.
pub fn Catalog.lookup(self, item: Int, quantity: Quantity, deadline: Int) -> Answer
    fails UnknownItem {
  claim fails == not (0 <= item < @size)

  if not (0 <= item < @size) { fail UnknownItem { item } }
  start = @index.get(@block, item)
  record.prefetch(@block, start)
  record.lookup(@block, start, quantity, deadline)
}

pub data Query { item: Int, quantity: Quantity, deadline: Int }

// How many queries ahead `lookup_all` fetches a record. It fetches the index twice as far ahead.
const lookahead = 4

// Answers each query, as for a bill of materials. In a large catalog it's faster than a loop over
// `lookup`, since it fetches the next records from memory while it searches one.
pub fn Catalog.lookup_all(self, queries: [Query]) -> List<Answer> fails UnknownItem {
  claim fails == queries.any(query => not (0 <= query.item < @size))
  claim if succeeds { result.size == queries.size }

  if queries.first_where(query => not (0 <= query.item < @size)) is some(query) {
    fail UnknownItem { item: query.item }
  }

  List.filled_by(queries.size, at => {
    if queries.get(at + 2 * lookahead) is some(later) { @index.prefetch(@block, later.item) }
    if queries.get(at + lookahead) is some(soon) {
      record.prefetch(@block, @index.get(@block, soon.item))
    }

    query = queries[at]
    record.lookup(@block, @index.get(@block, query.item), query.quantity, query.deadline)
  })
}
