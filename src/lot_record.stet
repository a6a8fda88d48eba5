// A lot record, which lists an item's lots (src/lots.stet), and the search in it. It's the only
// kind that can hold a stock, a pack or a waiver. It has, in this order:
//
//   1 byte         `mark`
//   a grid         for each lot its first, its last, its unit price and the row of its terms
//   a grid         for each offer that has a lot, its position, supplier, lead days, setup fee and
//                  pack size; lots whose fee is waived have a row of their own, with a fee of 0
//   for each lot   1 byte, the key of its lead days; then the same for its first, and its last
//
// src/grid.stet describes a grid. A last of 0 stands for as many packs as a quantity can hold, so
// that one unlimited offer doesn't make its column 8 bytes wide.
//
// A lookup compares its own keys with those of 64 lots at once, and prices only the few lots that
// may be in time and have its quantity in their range. The lots are in order of their first orders,
// best first, so of those that start past the quantity it only needs one.

part proofs/lot_record, proofs/lot_record_search

import masks
import cpu/simd512
import ./grid { Grid, Shape, grid_stays, is_grid, is_just_grid, put_grid, shape_at }
import ./lots {
  Lot, Terms, are_lots_of, cost_in, covering_in, down_to_packs, has_stand_in, is_offered,
  is_order_of, packs_are_apart, stands_in,
}
import ./offers { Answer, Days, Offer, Order, Quantity }
import ./packing { Natural, padding }
import ./rules { beats, can_order, charge, is_quote, is_right, max_quantity }

// No general record begins with this byte.
pub const mark: u8 = 255

const lots_at_once = 64

// A search may read this many bytes past a record's end, though it ignores them.
pub const overrun = lots_at_once

// A number's size and its three highest bits. A larger number never has a smaller key, so keys can
// rule a lot out, though not in.
inline fn key_of(number: Natural) -> u8 {
  claim never panics
  claim result == 4 * shift_of(number) + (number >> shift_of(number))

  shift = max(0, u64(number).bit_width() - 3)
  u8(4 * shift + (number >> shift))
}

type LotRow = [Natural; 4]
type TermsRow = [Natural; 5]

// Returns the record of these lots, which have to be those of these offers.
pub fn record_of(take lots: List<Lot>, offers: ProofOnly<List<Offer>>) -> List<u8> {
  proved require are_lots_of(lots, offers)

  claim is_record(result, offers)

  lots.sort_by(lot => rank(lot.order(lot.first)))
  prove are_lots_of(lots, offers) and are_best_first(lots)
  (lot_rows, terms_rows) = rows_of(lots)
  var out: List<u8> = [mark]
  put_grid(edit out, lot_rows)
  spec with_lots = out
  put_grid(edit out, terms_rows)
  spec with_terms = out
  put_keys(edit out, lots)
  proof parts_are_whole(with_lots, with_terms, out, lots, lot_rows, terms_rows, offers)
  out
}

fn rows_of(lots: [Lot]) -> (List<LotRow>, List<TermsRow>) {
  claim are_rows_of(result.0, result.1, lots)

  var lot_rows = List<LotRow>(), terms_rows = List<TermsRow>(), numbers = Map<TermsRow, Size>()
  lot_rows.reserve(lots.size)
  for at, lot in lots {
    invariant are_rows_of(lot_rows, terms_rows, lots[..at])
    invariant every row, number in numbers { terms_rows.get(number) == row }

    Terms { offer, supplier, lead_days, setup_fee, pack_size } = lot.terms
    terms_row: TermsRow = [offer, supplier, lead_days, setup_fee, pack_size]
    number = numbers.get_or_insert(terms_row, terms_rows.size)
    if number == terms_rows.size { terms_rows.push(terms_row) }
    is_unlimited = lot.last == down_to_packs(max_quantity, pack_size)
    lot_rows.push([lot.first, if is_unlimited { 0 } else { lot.last }, lot.unit_price, number])
  }

  (lot_rows, terms_rows)
}

fn put_keys(edit out: List<u8>, lots: [Lot]) {
  spec start = old out.size
  claim (old out).is_prefix_of(out) and out.size == start + 3 * lots.size
  claim has_keys(out, start, lots)

  out.append(lots.map(lot => key_of(lot.terms.lead_days)))
  out.append(lots.map(lot => key_of(lot.first)))
  out.append(lots.map(lot => key_of(lot.last)))
}

// `bytes` starts at the record, and goes on past its end.
data LotRecord { bytes: [u8], lots: Grid<4>, terms: Grid<5>, keys_start: Size }

inline fn LotRecord.read(bytes: [u8]) -> LotRecord {
  proved require can_search(bytes)

  claim never panics
  claim result.bytes == bytes and result.is_read()

  lots = Grid<4>.read(bytes, 1)
  terms = Grid<5>.read(bytes, lots.end())
  LotRecord { bytes, lots, terms, keys_start: terms.end() }
}

// The keys of one kind, from the first lot's on.
inline fn LotRecord.lead_keys(self) -> [u8] { @bytes[@keys_start..] }
inline fn LotRecord.first_keys(self) -> [u8] { @bytes[@keys_start + @lots.count..] }
inline fn LotRecord.last_keys(self) -> [u8] { @bytes[@keys_start + 2 * @lots.count..] }

inline fn LotRecord.lot(self, index: Size) -> Lot {
  proved require @is_read() and index < @lots.count

  claim never panics
  claim result == lot_in(@bytes, index) and result.last % result.terms.pack_size == 0

  prove is_sound_lot(@bytes, index)
  [first, last, unit_price, number] = @lots.row(@bytes, index)
  [offer, supplier, lead_days, setup_fee, pack_size] = @terms.row(@bytes, number)
  Lot {
    first,
    last: if last == 0 { down_to_packs(max_quantity, pack_size) } else { last },
    unit_price,
    terms: Terms { offer, supplier, lead_days, setup_fee, pack_size },
  }
}

// Whether the first `size` bytes are a record that a lookup can search without reading outside it,
// or finding a number that's outside its type. It can't tell whether the lots are the suppliers'
// own. As a `simd` function it's built for each processor, which makes loading faster.
pub simd fn is_searchable(bytes: [u8], size: Size) -> Bool {
  require size + padding <= bytes.size

  claim never panics
  claim result == is_sound(bytes, size)

  lots = Grid<4>.checked(bytes, 1, size) else return false
  terms = Grid<5>.checked(bytes, lots.end(), size) else return false
  if terms.end() + 3 * lots.count != size { return false }
  for index in 0..lots.count {
    invariant every done in 0..index { is_sound_lot(bytes, done) }

    [first, last, _, number] = lots.row(bytes, index)
    if first == 0 or number >= terms.count {
      prove not is_sound_lot(bytes, index)
      return false
    }

    [offer, _, _, _, pack_size] = terms.row(bytes, number)
    if Size.of(offer) is none or pack_size == 0 or last % pack_size != 0 {
      prove not is_sound_lot(bytes, index)
      return false
    }
  }

  true
}

// The best orders so far of just the quantity, and of more.
data Best { exact: Order? = none, extra: Order? = none }

// Searches the record at the start of `bytes`, which `record_of` made or `is_searchable` accepted.
pub simd fn lookup(bytes: [u8], quantity: Quantity, deadline: Int) -> Answer {
  proved require can_search(bytes)

  claim never panics
  claim terminates
  claim every offers: List<Offer> {
    if holds(bytes, offers) { is_right(result, offers, quantity, deadline) }
  }

  simd512.enable()
  if deadline < 0 { return :unavailable }

  spec lots = lots_in(bytes)
  record = LotRecord.read(bytes)
  var best = Best {}
  for from in 0..record.lots.count by lots_at_once {
    invariant best.is_from(lots, quantity, deadline)
    invariant if is_indexed(bytes) {
      best.settles_up_to(lots, quantity, deadline, min(from, lots.size))
    }

    record.search(from, quantity, deadline, edit best)
  }

  if best.exact is not none or best.extra is not none {
    proof covered_is_right(bytes, quantity, deadline, best)
    return Answer.of(best.exact, best.extra)
  }

  most = record.largest(deadline)
  proof uncovered_is_right(bytes, quantity, deadline, best, most)
  if most is some(order) { :short(order) } else { :unavailable }
}

// Searches the 64 lots that begin at `from`.
inline fn LotRecord.search(self, from: Size, quantity: Quantity, deadline: Days, edit best: Best) {
  spec lots = lots_in(@bytes)
  spec end = min(from + lots_at_once, lots.size)
  proved require @is_read() and from < @lots.count and best.is_from(lots, quantity, deadline)
  proved require if is_indexed(@bytes) { best.settles_up_to(lots, quantity, deadline, from) }

  claim never panics
  claim terminates
  claim best.is_from(lots, quantity, deadline)
  claim if is_indexed(@bytes) { best.settles_up_to(lots, quantity, deadline, end) }

  (hopefuls, reached) = @sift(from, quantity, deadline)
  var left = hopefuls
  while left != 0 {
    invariant best.is_from(lots, quantity, deadline)
    invariant every k in 0..64 { not has_bit(left, k) or from + k < end }

    // Only the lots that are left can have a better order.
    invariant if is_indexed(@bytes) { best.settles_all_but(lots, quantity, deadline, from, left) }
    decreases left

    spec (before, was_left) = (best, left)
    index = from + masks.first_set_bit(left)
    lot = @lot(index)
    left = masks.clear_first_set_bit(left)
    prove lot == lots[index]
    if lot.terms.lead_days <= deadline and quantity <= lot.last {
      best.consider(lot, quantity)

      // It beats every later lot that also starts past the quantity.
      if lot.first > quantity { left &= reached }
    }

    prove if is_indexed(@bytes) { best.settles_all_but(lots, quantity, deadline, from, left) } by {
      one_more_is_settled(lots, quantity, deadline, from, index, before, was_left, best, left)
    }
  }
}

inline fn Best.consider(edit self, lot: Lot, quantity: Quantity) {
  proved require quantity <= lot.last and lot.last % lot.terms.pack_size == 0

  claim never panics
  claim @is_after(old self, lot, quantity)

  order = lot.order(lot.covering(quantity))
  if order.quantity == quantity {
    @exact = better(@exact, order)
  } else {
    @extra = better(@extra, order)
  }
}

// Has a bit for each of the 64 lots that begin at `from`. The first mask has those that may be in
// time and cover the quantity, and the second has those that may start at or below it.
inline fn LotRecord.sift(self, from: Size, quantity: Quantity, deadline: Days) -> (u64, u64) {
  proved require @is_read() and from < @lots.count

  spec lots = lots_in(@bytes)
  claim never panics
  claim every k in 0..64 { not has_bit(result.0, k) or from + k < lots.size }
  claim if is_indexed(@bytes) {
    every index in from..min(from + lots_at_once, lots.size) {
      (has_bit(result.0, index - from) or not can_cover(lots[index], quantity, deadline))
        and (has_bit(result.1, index - from) or lots[index].first > quantity)
    }
  } by {
    prove every index in from..min(from + lots_at_once, lots.size) {
      (has_bit(result.0, index - from) or not can_cover(lots[index], quantity, deadline))
        and (has_bit(result.1, index - from) or lots[index].first > quantity)
    } by {
      keys_rise(lots[index].terms.lead_days, deadline)
      keys_rise(quantity, lots[index].last)
      keys_rise(lots[index].first, quantity)
    }
  }

  (quantity_key, deadline_key) = (key_of(quantity), key_of(deadline))
  leads = @lead_keys()[from..from + lots_at_once]
  firsts = @first_keys()[from..from + lots_at_once]
  lasts = @last_keys()[from..from + lots_at_once]
  in_time = masks.bitmask_x64(k => leads[k] <= deadline_key)
  covering = masks.bitmask_x64(k => lasts[k] >= quantity_key)
  reached = masks.bitmask_x64(k => firsts[k] <= quantity_key)
  (in_time & covering & low_bits(min(@lots.count - from, lots_at_once)), reached)
}

inline fn low_bits(count: Int) -> u64 {
  proved require 1 <= count <= 64

  claim never panics
  claim every k in 0..64 { has_bit(result, k) == (k < count) }

  u64.max_value() >> (64 - count)
}

// The best order of the largest quantity that can be had in time.
inline fn LotRecord.largest(self, deadline: Days) -> Order? {
  proved require @is_read()

  spec lots = lots_in(@bytes)
  claim never panics
  claim is_a_last(result, lots, deadline)
  claim if is_indexed(@bytes) {
    every lot in lots { is_no_smaller(result, lot, deadline) }
  }

  (leads, lasts, deadline_key) = (@lead_keys(), @last_keys(), key_of(deadline))
  var most: Order? = none, most_key: u8 = 0

  // The largest lots tend to come last, and once one is found its key rules out most of the rest.
  for index in reverse 0..@lots.count {
    invariant most_key == if most is some(held) { key_of(held.quantity) } else { 0 }
    invariant if is_indexed(@bytes) {
      every done in index..lots.size { is_no_smaller(most, lots[done], deadline) }
    }

    proof keys_rise(lots[index].terms.lead_days, deadline)
    proof keys_rise(most?.quantity else 0, lots[index].last)
    if (leads[index] > deadline_key) | (lasts[index] < most_key) { continue }
    lot = @lot(index)
    prove lot == lots[index]
    if lot.terms.lead_days > deadline or lot.last < (most?.quantity else 0) { continue }
    order = lot.order(lot.last)
    most = if most?.quantity == order.quantity { better(most, order) } else { order }
    most_key = key_of(lot.last)
  }

  most
}

inline fn better(best: Order?, order: Order) -> Order {
  if best is some(held) and rank(held) <= rank(order) { held } else { order }
}

inline fn rank(order: Order) -> (i128, Int, Int, Int) {
  (order.total, order.lead_days, order.quantity, order.offer)
}
