// Names the cheapest offer for any quantity and deadline, from a catalog that's one block of bytes.
//
// The block has, in this order, with every number's lowest byte first:
//
//   8 bytes        `signature`
//   8 bytes        the size of the whole block
//   for each item  its compact record (src/compact.stet), or else `not_compact` and either its
//                  general record (src/record.stet) or its limited record (src/limited.stet)
//   1,024 bytes    zeros, since a search reads past the end of its record
//   for each item  the size of its record, in LEB128
//   8 bytes        where those sizes start
//   8 bytes        how many items there are
//   4 bytes        the CRC-32 of all that comes before
//
// The size is what shows that a block was cut short. The rest is found from the block's end, and an
// item's numbers can spell out such an end, with its checksum. Earlier versions are still read,
// and `Version` says how they differ.

pub module

must only panic explicitly

part src/proofs/block, src/proofs/builder

import crc
import leb128
import parallel
import ./src/batch { Batch, are_records, has_record, is_own_record }
import ./src/compact
import ./src/deadlines { Envelopes }
import ./src/index { Index }
import ./src/kinds { not_compact, record_at }
import ./src/limited
import ./src/offers
import ./src/packing { Column, width_of }
import ./src/proofs/unlimited { are_unlimited }
import ./src/record
import ./src/rules { has_one_price_each, is_right }
import ./src/substitutes { stand_for }

pub type Cents = offers.Cents
pub type Quantity = offers.Quantity
pub type Stock = offers.Stock
pub type Days = offers.Days
pub type SupplierId = offers.SupplierId
pub type PriceBreak = offers.PriceBreak
pub type Offer = offers.Offer
pub type Order = offers.Order
pub type Answer = offers.Answer
pub type ConflictingBreaks = offers.ConflictingBreaks

// Every block begins with this, and then with its version's digit.
const format_name = "CHEAPST"

// How a new block begins.
const signature = "CHEAPST4"

// Without marks, every record is a general one. A block that doesn't list its records' sizes lists
// their starts, and has no zeros. Versions 2 and 3 are read alike, though only 3 was ever given
// limited records.
table Version | digit: u8 | has_marks: Bool | lists_sizes: Bool | has_own_size: Bool {
  v1          | '1'       | false           | false             | false
  v2          | '2'       | true            | true              | false
  v3          | '3'       | true            | true              | false
  v4          | '4'       | true            | true              | true
}

fn Version.records_start(self) -> Size {
  if @has_own_size { header_size } else { signature.size }
}

// The signature and the block's size.
const header_size = 16

// The trailer also serves as the padding that reads of version 1's records and starts need.
const trailer_size = 20
const checksum_size = 4

// Other cores only pay for themselves in a block that outgrows one core's cache.
const min_shared_bytes = 4 << 20

pub type LoadError = not_a_catalog | other_version | damaged

LoadError is Shown {
  fn text(self) -> Text {
    match self {
      :not_a_catalog => "the bytes aren't a catalog"
      :other_version => "the catalog is in another version of the format"
      :damaged => "the catalog is damaged or incomplete"
    }
  }
}

pub data UnknownItem { item: Int }

UnknownItem is Shown {
  fn text(self) -> Text { "the catalog has no item {@item}" }
}

// A builder fills this many batches, and then packs them on all cores.
const batches_at_once = 32

// Only the last few thousand items' offers are kept, and the rest are packed.
pub unique type Builder {
  block: List<u8>,
  index: Index,
  item_count: Size = 0,
  batches: List<Batch>,
  // The batch that takes the next item. Those before it are full.
  filling: Size = 0,
  envelopes: Envelopes = Envelopes(),
  // The offers of every item so far.
  pub readonly items: ProofOnly<List<List<Offer>>> = proof_only([]),
}
  claim @item_count == @items.size and @filling < @batches.size <= batches_at_once
  claim @index.count() <= @items.size
    and is_started(@block, @index.starts, @items[..@index.count()])
  claim @items[@index.count()..] == items_in(@batches[..=@filling])
  claim every later in @filling + 1..@batches.size { @batches[later].items.is_empty() }

pub fn Builder.new() -> Builder {
  claim result.items.is_empty()

  var block = copy signature.bytes
  block.grow_to(header_size, 0)
  Builder { block, index: Index(header_size), batches: [Batch()] }
}

// Adds an item and returns its number. Items count up from 0, and one that's refused takes none.
pub fn Builder.add_item(edit self, item_offers: [Offer]) -> Size fails ConflictingBreaks {
  claim succeeds == every offer in item_offers { has_one_price_each(offer.breaks) }
  claim if fails ConflictingBreaks(conflict) { conflict.is_in(item_offers) }
  claim if succeeds {
    result == old @items.size and @items == old @items + [item_offers]
  }

  claim if fails { @items == old @items }

  @batches[@filling].add(item_offers, edit @envelopes)
  @item_count += 1
  @items = proof_only(@items + [item_offers])
  if @batches[@filling].is_full() {
    if @filling + 1 == batches_at_once { @pack() } else { @start_batch() }
  }

  @item_count - 1
}

inline fn Builder.start_batch(edit self) {
  proved require @filling + 1 < batches_at_once

  claim @items == old @items

  @filling += 1
  if @filling == @batches.size { @batches.push(Batch()) }
}

// Moves the items that are waiting into the block.
fn Builder.pack(edit self) {
  claim @items == old @items and @index.count() == @items.size

  spec done = @items[..@index.count()]
  spec waiting = @batches[..=@filling]
  pack_each(edit @batches[..=@filling])
  for at, batch in @batches[..=@filling] {
    invariant is_started(@block, @index.starts, done + items_in(waiting[..at]))

    append_batch(edit @block, edit @index, batch, proof_only(done + items_in(waiting[..at])))
    prove items_in(waiting[..at + 1]) == items_in(waiting[..at]) + batch.packed
  }

  @filling = 0
}

fn pack_each(edit batches: [Batch]) {
  claim batches.size == old batches.size
  claim every at, batch in batches {
    batch.packed == (old batches)[at].items and batch.items.is_empty()
  }

  batches.parallel_each((_, edit batch) => batch.pack())
}

fn append_batch(
  edit block: List<u8>,
  edit index: Index,
  batch: Batch,
  items: ProofOnly<List<List<Offer>>>,
) {
  proved require is_started(block, index.starts, items)

  claim is_started(block, index.starts, items + batch.packed)

  for at, end in batch.ends {
    invariant are_shifted(old index.starts, index.starts, batch.ends[..at], block.size)

    index.push(block.size + end)
  }

  block.extend(batch.records)
  proof records_join(
    old block,
    old index.starts,
    items,
    batch.records,
    batch.ends,
    batch.packed,
    index.starts,
  )
}

pub fn Builder.finish(take self) -> Catalog {
  claim result.size == (old self).items.size and gives_size(result.bytes())
  claim every item, item_offers in (old self).items { result.holds(item, item_offers) }

  @pack()
  spec starts = @index.starts
  spec items = @items
  var block = take @block
  spec records = block
  block.grow_by(compact.reach, 0)
  sizes_start = block.size
  put_sizes(edit block, @index)
  block.put_le_i64(sizes_start)
  block.put_le_i64(@item_count)
  block.store_le64(signature.size, u64(block.size + checksum_size))
  block.put_le32(crc.crc32(0, block))
  proof finished_block(records, block, starts, items)
  Catalog { block, index: take @index, version: :v4, size: @item_count }
}

fn put_sizes(edit block: List<u8>, index: Index) {
  claim block == old block + sizes_from(index.starts, 0)

  for item in 0..index.count() {
    leb128.put(edit block, u64(index.start(item + 1) - index.start(item)))
  }
}

// `size` is the number of items.
pub type Catalog { block: List<u8>, index: Index, version: Version, pub readonly size: Size }
  claim @size == @index.count() and is_block_in(@block, @version, @index.starts)

// The whole catalog, to save or send.
pub fn Catalog.bytes(self) -> [u8] { @block }

// Takes over what `bytes` returned. It checks the whole block, and unpacks only the index.
pub fn Catalog.from_bytes(take block: List<u8>) -> Catalog fails LoadError {
  claim never panics
  claim terminates
  claim if succeeds { result.bytes() == old block and is_sealed(old block) }
  claim if succeeds and signature.bytes.is_prefix_of(old block) { gives_size(old block) }
  claim every starts: List<Size> {
    if is_block(old block, starts) { succeeds and result.index.starts == starts }
  }

  version = read_version(block)
  if version.has_own_size and block.load_le64(signature.size) != block.size { fail :damaged }

  // Anyone can write a matching checksum, so the structure is checked too.
  (is_intact, found) = if block.size < min_shared_bytes {
    (has_matching_checksum(block), read_index(block, version))
  } else {
    parallel.both_complete(() => has_matching_checksum(block), () => read_index(block, version))
  }

  if not is_intact { fail :damaged }
  index = take found else fail :damaged
  size = index.count()
  Catalog { block, index, version, size }
}

// It also refuses a block that's too short to be in any version.
inline fn read_version(block: [u8]) -> Version fails LoadError {
  claim succeeds
    == (block.size >= signature.size + trailer_size
      and any version: Version { is_in_version(block, version) })
  claim if succeeds { is_in_version(block, result) }

  if not block.starts_with(format_name) { fail :not_a_catalog }
  if block.size < signature.size + trailer_size { fail :damaged }
  for version in Version.all {
    if version.digit == block[format_name.size] { return version }
  }

  fail :other_version
}

fn has_matching_checksum(block: [u8]) -> Bool {
  require block.size >= checksum_size

  claim result == is_sealed(block)

  checksum_start = block.size - checksum_size
  crc.crc32(0, block[..checksum_start]) == block.load_le32(checksum_start)
}

const records_per_share = 4096

// Returns none unless every record can be searched.
fn read_index(block: [u8], version: Version) -> Index? {
  require block.size >= signature.size + trailer_size

  claim if result is some(index) { is_indexed(block, version, index.starts) }
  claim every starts: List<Size> {
    if is_indexed(block, version, starts) { result is some(index) and index.starts == starts }
  }

  trailer = block.size - trailer_size
  list_start = try Size.of(block.load_le64(trailer))
  count = try Size.of(block.load_le64(trailer + 8))
  if not (signature.size <= list_start <= trailer) { return none }

  index = try if version.lists_sizes {
    read_sizes(block, version, list_start, count)
  } else {
    read_starts(block, list_start, count)
  }

  verdicts = parallel.filled_by(
    count.ceil_div(records_per_share),
    share => are_searchable(block, version, index, share),
  )
  prove if not verdicts.has(false) {
    every item in 0..count { is_sound(block, version, index.starts, item) }
  } by {
    prove every item in 0..count { is_sound(block, version, index.starts, item) } by {
      prove verdicts[item / records_per_share]
    }
  }

  if verdicts.has(false) { none } else { index }
}

// Returns none unless the list reaches the trailer, and its records fill the space before the
// zeros.
fn read_sizes(block: [u8], version: Version, list_start: Size, count: Size) -> Index? {
  require list_start + trailer_size <= block.size

  claim if result is some(index) { lists_sizes(block, version, list_start, count, index.starts) }
  claim every starts: List<Size> {
    if lists_sizes(block, version, list_start, count, starts) {
      result is some(index) and index.starts == starts
    }
  }

  list = block[list_start..block.size - trailer_size]
  records_end = list_start - compact.reach
  records_start = version.records_start()

  // In a block that doesn't give its size, these make it far harder for a cut to pass for the end.
  if records_end < records_start or block[records_end..list_start].any(byte => byte != 0) {
    return none
  }

  var index = Index(records_start), at = 0, end = records_start
  for item in 0..count {
    invariant 0 <= at <= list.size
      and index.count() == item
      and index.starts[item] == end
      and index.starts[0] == records_start
    invariant every done in 0..item { index.starts[done] < index.starts[done + 1] <= records_end }
    invariant every starts: List<Size> {
      starts.size != count + 1
        or starts[0] != records_start
        or are_sizes(list, 0, starts, 0)
          == (index.starts.is_prefix_of(starts) and are_sizes(list, at, starts, item))
    }

    size = try Size.of(try leb128.read(list, edit at))
    if not (0 < size <= records_end - end) { return none }
    end += size
    index.push(end)
  }

  if at == list.size and end == records_end { index } else { none }
}

// The same for version 1.
fn read_starts(block: [u8], list_start: Size, count: Size) -> Index? {
  require list_start + trailer_size <= block.size

  claim if result is some(index) { lists_starts(block, list_start, count, index.starts) }
  claim every starts: List<Size> {
    if lists_starts(block, list_start, count, starts) {
      result is some(index) and index.starts == starts
    }
  }

  column = Column { start: list_start, width: width_of(list_start) }
  if list_start + count * column.width != block.size - trailer_size { return none }
  if (if count > 0 { column.get(block, 0) } else { list_start }) != signature.size { return none }

  var index = Index(signature.size)
  for item in 0..count {
    invariant index.count() == item and every done in 0..=item {
      index.starts[done] == listed_start(block, list_start, count, done)
    }

    invariant every done in 0..item { index.starts[done] < index.starts[done + 1] <= list_start }

    end = if item + 1 < count { column.get(block, item + 1) } else { list_start }
    prove end == listed_start(block, list_start, count, item + 1)
    if not (index.start(item) < end <= list_start) { return none }
    index.push(end)
  }

  index
}

// Checks one share of the records.
fn are_searchable(block: [u8], version: Version, index: Index, share: Size) -> Bool {
  proved require are_inside(block, version, index.starts)
    and share * records_per_share < index.count()

  claim never panics
  claim result
    == every item in share * records_per_share
        ..min((share + 1) * records_per_share, index.count()) {
          is_sound(block, version, index.starts, item)
        }

  first = share * records_per_share
  for item in first..min(first + records_per_share, index.count()) {
    if not is_searchable(block, version, index, item) { return false }
  }

  true
}

inline fn is_searchable(block: [u8], version: Version, index: Index, item: Size) -> Bool {
  proved require are_inside(block, version, index.starts) and item < index.count()

  claim result == is_sound(block, version, index.starts, item)

  end = index.start(item + 1)
  match record_at(block, index.start(item), version.has_marks) {
    :compact(start) => compact.is_searchable(block, start, end)
    :general(start) => record.is_searchable(block, start, end)
    :limited(start) => limited.is_searchable(block[start..], end - start)
  }
}

// Finds the cheapest way to get `quantity` units of an item in at most `deadline` days.
pub inline fn Catalog.lookup(self, item: Int, quantity: Quantity, deadline: Int) -> Answer
    fails UnknownItem {
  claim never panics
  claim terminates
  claim fails == not (0 <= item < @size)
  claim if fails UnknownItem(unknown) { unknown.item == item }
  claim every item_offers: List<Offer> {
    if @holds(item, item_offers) {
      succeeds and is_right(result, item_offers, quantity, deadline)
    }
  } by {
    if succeeds {
      right_for_all(@block, @version, @index.starts[item], quantity, deadline, result)
    }
  }

  // The answer only depends on the block, whatever is in it.
  claim if succeeds {
    result == search_any(@block, @version, @index.starts[item], quantity, deadline)
  }

  if not (0 <= item < @size) { fail UnknownItem { item } }
  proof item_can_be_searched(self, item)
  @search(@fetch(item), quantity, deadline)
}

const cache_line = 64

// Starts to fetch an item's record from memory, and returns where it starts. Without this each read
// would wait for the one before. Only so many cache lines can be on their way at once, so it works
// inward from both ends, which for most sizes takes no branch and no line that isn't needed.
inline fn Catalog.fetch(self, item: Size) -> Size {
  proved require item < @size

  claim never panics
  claim result == @index.starts[item]

  start = @index.start(item)
  size = max(Int(@index.size_hint(item)), 3 * cache_line + 1)
  for line in 0..4 { @block.prefetch(start + line * cache_line) }
  for line in 0..4 { @block.prefetch(start + size - 1 - (3 - line) * cache_line) }
  if size > 15 * cache_line / 2 {
    for offset in 4 * cache_line..min(size, compact.reach) - 3 * cache_line by cache_line {
      @block.prefetch(start + offset)
    }
  }

  start
}

inline fn Catalog.search(self, start: Size, quantity: Quantity, deadline: Int) -> Answer {
  proved require can_search(@block, @version, start)

  claim never panics
  claim result == search_any(@block, @version, start, quantity, deadline)

  if @version.has_marks {
    bytes = @block[start..start + compact.reach]
    if compact.is_quick(bytes[0], quantity, deadline) {
      proof compact.reach_is_enough(@block[start..], bytes, quantity, deadline)
      return compact.lookup_quickly(bytes, quantity, deadline)
    }
  }

  // If this were returned whole, the compiler would pass the usual answer through memory too.
  match search_any(@block, @version, start, quantity, deadline) {
    :unavailable => :unavailable
    :exact(order) => :exact(order)
    :cheaper_with_extra(order, extra) => :cheaper_with_extra(order, extra)
    :only_with_extra(extra) => :only_with_extra(extra)
    :short(most) => :short(most)
  }
}

fn search_any(
  block: [u8],
  version: Version,
  start: Size,
  quantity: Quantity,
  deadline: Int,
) -> Answer {
  proved require can_search(block, version, start)

  claim never panics
  claim terminates
  claim version == :v1
    or block[start] == not_compact
    or compact.is_answer_in(block[start..], quantity, deadline, result)
  claim every item_offers: List<Offer> {
    if is_made_from(block, version, start, item_offers) {
      is_right(result, item_offers, quantity, deadline)
    }
  }

  match record_at(block, start, version.has_marks) {
    :general(at) => record.lookup(block, at, quantity, deadline)
    :limited(at) => limited.lookup(block[at..], quantity, deadline)
    :compact(at) => {
      answer = compact.lookup(block[at..], quantity, deadline)
      prove every item_offers: List<Offer> {
        if compact.holds(block[at..], item_offers) and are_unlimited(item_offers) {
          is_right(answer, item_offers, quantity, deadline)
        }
      } by {
        compact.answer_is_right(block[at..], item_offers, quantity, deadline, answer)
      }

      answer
    }
  }
}

pub data Query { item: Int, quantity: Quantity, deadline: Int }

// How many queries ahead `lookup_all` fetches a record. It fetches the index twice as far ahead.
const lookahead = 6

// A shorter list is answered before other cores could help.
const min_shared_queries = 96
const queries_per_share = 32

// Answers each query, as for a bill of materials. In a large catalog it's faster than a loop over
// `lookup`, since it fetches the next records from memory while it searches one, and shares a long
// list among the cores.
pub fn Catalog.lookup_all(self, queries: [Query]) -> List<Answer> fails UnknownItem {
  claim never panics
  claim terminates
  claim fails == queries.any(query => not (0 <= query.item < @size))
  claim if fails UnknownItem(unknown) {
    not (0 <= unknown.item < @size) and queries.any(query => query.item == unknown.item)
  }

  claim if succeeds {
    result.size == queries.size and every at, query in queries {
      result[at] == @lookup(query.item, query.quantity, query.deadline)
    }
  }

  if queries.first_where(query => not (0 <= query.item < @size)) is some(query) {
    fail UnknownItem { item: query.item }
  }

  var answers = List.filled(queries.size, Answer.unavailable)
  if queries.size < min_shared_queries or @block.size < min_shared_bytes {
    @answer_each(queries, edit answers)
  } else {
    @answer_in_shares(queries, edit answers)
  }

  answers
}

fn Catalog.answer_in_shares(self, queries: [Query], edit answers: [Answer]) {
  require answers.size == queries.size
  proved require every query in queries { 0 <= query.item < @size }

  claim never panics
  claim terminates
  claim every at, query in queries { @gives(query, answers[at]) }

  answers.parallel_chunks(queries_per_share, (first, edit share) => {
    invariant every at in 0..min(first, queries.size) { @gives(queries[at], answers[at]) }

    @answer_each(queries[first..first + share.size], edit share)
  })
}

fn Catalog.answer_each(self, queries: [Query], edit answers: [Answer]) {
  require answers.size == queries.size
  proved require every query in queries { 0 <= query.item < @size }

  claim never panics
  claim terminates
  claim every at, query in queries { @gives(query, answers[at]) }

  for query in queries.first_items(2 * lookahead) { @index.prefetch(query.item) }
  for query in queries.first_items(lookahead) { _ = @fetch(query.item) }
  for at, query in queries {
    proof item_can_be_searched(self, query.item)
    if queries.get(at + 2 * lookahead) is some(later) { @index.prefetch(later.item) }
    if queries.get(at + lookahead) is some(soon) { _ = @fetch(soon.item) }
    answers[at] = @search(@index.start(query.item), query.quantity, query.deadline)
  }
}
