// Names the cheapest offer for any quantity and deadline, from a catalog that's one block of bytes.
//
// This file has the public types and calls. The work behind them is in its parts:
//
//   src/block.stet      the block's layout, and the versions of it
//   src/building.stet   packing the items that a builder is given
//   src/loading.stet    checking a block, and reading its index
//   src/searching.stet  fetching a record from memory, and searching it

pub module

must only panic explicitly

part src/block, src/building, src/loading, src/searching
part src/proofs/block, src/proofs/builder

import crc
import leb128
import parallel
import ./src/batch { Batch }
import ./src/compact
import ./src/deadlines { Envelopes }
import ./src/general
import ./src/index { Index }
import ./src/kinds { are_records, has_record, is_own_record, not_compact, record_at }
import ./src/lot_record
import ./src/offers
import ./src/packing { Column, width_of }
import ./src/proofs/simple { are_simple }
import ./src/rules { has_one_price_each, is_right }
import ./src/substitutes { stand_for }

pub type Cents = offers.Cents
pub type Quantity = offers.Quantity
pub type Stock = offers.Stock
pub type Days = offers.Days
pub type SupplierId = offers.SupplierId
pub type PriceBreak = offers.PriceBreak
pub type Offer = offers.Offer
pub type Order = offers.Order
pub type Answer = offers.Answer
pub type ConflictingBreaks = offers.ConflictingBreaks

pub type LoadError = not_a_catalog | other_version | damaged

LoadError is Shown {
  fn text(self) -> Text {
    match self {
      :not_a_catalog => "the bytes aren't a catalog"
      :other_version => "the catalog is in another version of the format"
      :damaged => "the catalog is damaged or incomplete"
    }
  }
}

pub data UnknownItem { item: Int }

UnknownItem is Shown {
  fn text(self) -> Text { "the catalog has no item {@item}" }
}

// Only the last few thousand items' offers are kept, and the rest are packed.
pub unique type Builder {
  block: List<u8>,
  index: Index,
  item_count: Size = 0,
  batches: List<Batch>,
  // The batch that takes the next item. Those before it are full.
  filling: Size = 0,
  envelopes: Envelopes = Envelopes(),
  // The offers of every item so far.
  pub readonly items: ProofOnly<List<List<Offer>>> = proof_only([]),
}
  claim @item_count == @items.size and @filling < @batches.size <= batches_at_once
  claim @index.count() <= @items.size
    and is_started(@block, @index.starts, @items[..@index.count()])
  claim @items[@index.count()..] == items_in(@batches[..=@filling])
  claim every later in @filling + 1..@batches.size { @batches[later].items.is_empty() }

pub fn Builder.new() -> Builder {
  claim result.items.is_empty()

  Builder { block: new_block(), index: Index(header_size), batches: [Batch()] }
}

// Adds an item and returns its number. Items count up from 0, and one that's refused takes none.
pub fn Builder.add_item(edit self, item_offers: [Offer]) -> Size fails ConflictingBreaks {
  claim succeeds == every offer in item_offers { has_one_price_each(offer.breaks) }
  claim if fails ConflictingBreaks(conflict) { conflict.is_in(item_offers) }
  claim if succeeds {
    result == old @items.size and @items == old @items + [item_offers]
  }

  claim if fails { @items == old @items }

  @batches[@filling].add(item_offers, edit @envelopes)
  @item_count += 1
  @items = proof_only(@items + [item_offers])
  if @batches[@filling].is_full() {
    if @filling + 1 == batches_at_once { @pack() } else { @start_batch() }
  }

  @item_count - 1
}

pub fn Builder.finish(take self) -> Catalog {
  claim result.size == (old self).items.size and gives_size(result.bytes())
  claim every item, item_offers in (old self).items { result.holds(item, item_offers) }

  @pack()
  var block = take @block
  finish_block(edit block, @index, @items)
  Catalog { block, index: take @index, version: :v4, size: @item_count }
}

// `size` is the number of items.
pub type Catalog { block: List<u8>, index: Index, version: Version, pub readonly size: Size }
  claim @size == @index.count() and is_block_in(@block, @version, @index.starts)

// The whole catalog, to save or send.
pub fn Catalog.bytes(self) -> [u8] { @block }

// Takes over what `bytes` returned. It checks the whole block, and unpacks only the index.
pub fn Catalog.from_bytes(take block: List<u8>) -> Catalog fails LoadError {
  claim never panics
  claim terminates
  claim if succeeds { result.bytes() == old block and is_sealed(old block) }
  claim if succeeds and signature.bytes.is_prefix_of(old block) { gives_size(old block) }
  claim every starts: List<Size> {
    if is_block(old block, starts) { succeeds and result.index.starts == starts }
  }

  version = read_version(block)
  index = checked_index(block, version) else fail :damaged
  size = index.count()
  Catalog { block, index, version, size }
}

// Finds the cheapest way to get `quantity` units of an item in at most `deadline` days.
pub inline fn Catalog.lookup(self, item: Int, quantity: Quantity, deadline: Int) -> Answer
    fails UnknownItem {
  claim never panics
  claim terminates
  claim fails == not (0 <= item < @size)
  claim if fails UnknownItem(unknown) { unknown.item == item }
  claim every item_offers: List<Offer> {
    if @holds(item, item_offers) {
      succeeds and is_right(result, item_offers, quantity, deadline)
    }
  } by {
    if succeeds {
      right_for_all(@block, @version, @index.starts[item], quantity, deadline, result)
    }
  }

  // The answer only depends on the block, whatever is in it.
  claim if succeeds {
    result == search_any(@block, @version, @index.starts[item], quantity, deadline)
  }

  if not (0 <= item < @size) { fail UnknownItem { item } }
  proof item_can_be_searched(self, item)
  @search(@fetch(item), quantity, deadline)
}

pub data Query { item: Int, quantity: Quantity, deadline: Int }

// Answers each query, as for a bill of materials. In a large catalog it's faster than a loop over
// `lookup`, since it fetches the next records from memory while it searches one, and shares a long
// list among the cores.
pub fn Catalog.lookup_all(self, queries: [Query]) -> List<Answer> fails UnknownItem {
  claim never panics
  claim terminates
  claim fails == queries.any(query => not (0 <= query.item < @size))
  claim if fails UnknownItem(unknown) {
    not (0 <= unknown.item < @size) and queries.any(query => query.item == unknown.item)
  }

  claim if succeeds {
    result.size == queries.size and every at, query in queries {
      result[at] == @lookup(query.item, query.quantity, query.deadline)
    }
  }

  if queries.first_where(query => not (0 <= query.item < @size)) is some(query) {
    fail UnknownItem { item: query.item }
  }

  var answers = List.filled(queries.size, Answer.unavailable)
  if queries.size < min_shared_queries or @block.size < min_shared_bytes {
    @answer_each(queries, edit answers)
  } else {
    @answer_in_shares(queries, edit answers)
  }

  answers
}
