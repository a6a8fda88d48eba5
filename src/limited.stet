// The lots of an item with stocks or packs as bytes, and the search in them. A limited record has,
// in this order:
//
//   1 byte         `mark`
//   a grid         for each lot its first, its last, its unit price and the row of its terms
//   a grid         for each offer that has a lot, its position, supplier, lead days, setup fee and
//                  pack size
//   for each lot   1 byte, the key of its lead days; then the same for its first, and its last
//
// src/grid.stet describes a grid. A last of 0 stands for as many packs as a quantity can hold, so
// that one unlimited offer doesn't make its column 8 bytes wide.
//
// A lookup compares its own keys with those of 64 lots at once, and prices only the few lots that
// may be in time and have its quantity in their range. The lots are in order of their first orders,
// best first, so of those that start past the quantity it only needs one.

import masks
import cpu/simd512
import ./grid { Grid, put_grid }
import ./lots { Lot, Terms, in_whole_packs }
import ./offers { Answer, Days, Order, Quantity }
import ./packing { Natural, padding }
import ./rules { max_quantity }

// No general record begins with this byte.
pub const mark: u8 = 255

const lots_at_once = 64

// A search may read this many bytes past a record's end, though it ignores them.
pub const overrun = lots_at_once

// A number's size and its three highest bits. A larger number never has a smaller key, so keys can
// rule a lot out, though not in.
inline fn key_of(number: Natural) -> u8 {
  shift = max(0, u64(number).bit_width() - 3)
  u8(4 * shift + (number >> shift))
}

type LotRow = [Natural; 4]
type TermsRow = [Natural; 5]

// Appends the record of these lots.
pub fn write(edit out: List<u8>, take lots: List<Lot>) {
  lots.sort_by(lot => rank(lot.order(lot.first)))
  var all_terms = List<Terms>(), rows = List<LotRow>()
  rows.reserve(lots.size)
  for lot in lots {
    number = all_terms.find_last(lot.terms) else all_terms.size
    if number == all_terms.size { all_terms.push(lot.terms) }
    is_unlimited = lot.last == in_whole_packs(max_quantity, lot.terms.pack_size)
    rows.push([lot.first, if is_unlimited { 0 } else { lot.last }, lot.unit_price, number])
  }

  out.push(mark)
  put_grid(edit out, rows)
  put_grid(edit out, all_terms.map(row_of))
  for lot in lots { out.push(key_of(lot.terms.lead_days)) }
  for lot in lots { out.push(key_of(lot.first)) }
  for lot in lots { out.push(key_of(lot.last)) }
}

fn row_of(terms: Terms) -> TermsRow {
  [terms.offer, terms.supplier, terms.lead_days, terms.setup_fee, terms.pack_size]
}

// `bytes` starts at the record, and goes on past its end.
data Limited { bytes: [u8], lots: Grid<4>, terms: Grid<5> }

inline fn Limited.read(bytes: [u8]) -> Limited {
  lots = Grid<4>.read(bytes, 1)
  Limited { bytes, lots, terms: Grid<5>.read(bytes, lots.end()) }
}

// The keys of one kind, from the first lot's on.
inline fn Limited.lead_keys(self) -> [u8] { @bytes[@terms.end()..] }
inline fn Limited.first_keys(self) -> [u8] { @bytes[@terms.end() + @lots.count..] }
inline fn Limited.last_keys(self) -> [u8] { @bytes[@terms.end() + 2 * @lots.count..] }

inline fn Limited.lot(self, index: Size) -> Lot {
  [first, last, unit_price, number] = @lots.row(@bytes, index)
  [offer, supplier, lead_days, setup_fee, pack_size] = @terms.row(@bytes, number)
  Lot {
    first,
    last: if last == 0 { in_whole_packs(max_quantity, pack_size) } else { last },
    unit_price,
    terms: Terms { offer, supplier, lead_days, setup_fee, pack_size },
  }
}

// Whether the first `size` bytes are a record that a lookup can search without reading outside it,
// or finding a number that's outside its type. It can't tell whether the lots are the suppliers'
// own.
pub fn is_searchable(bytes: [u8], size: Size) -> Bool {
  require size + padding <= bytes.size

  lots = Grid<4>.checked(bytes, 1, size) else return false
  terms = Grid<5>.checked(bytes, lots.end(), size) else return false
  if terms.end() + 3 * lots.count != size { return false }
  for index in 0..lots.count {
    [first, last, _, number] = lots.row(bytes, index)
    if first == 0 or number >= terms.count { return false }
    [offer, _, _, _, pack_size] = terms.row(bytes, number)
    if Size.of(offer) is none or pack_size == 0 or last % pack_size != 0 { return false }
  }

  true
}

// Searches the record at the start of `bytes`, which `write` wrote or `is_searchable` accepted.
pub simd fn lookup(bytes: [u8], quantity: Quantity, deadline: Int) -> Answer {
  simd512.enable()
  if deadline < 0 { return :unavailable }

  record = Limited.read(bytes)
  var exact: Order? = none, extra: Order? = none
  for from in 0..record.lots.count by lots_at_once {
    (hopefuls, reached) = record.sift(from, key_of(quantity), key_of(deadline))
    var left = hopefuls
    while left != 0 {
      lot = record.lot(from + masks.first_set_bit(left))
      left = masks.clear_first_set_bit(left)
      if lot.terms.lead_days > deadline or lot.last < quantity { continue }
      order = lot.order(lot.covering(quantity))
      if order.quantity == quantity {
        exact = better(exact, order)
      } else {
        extra = better(extra, order)
      }

      if lot.first > quantity { left &= reached }
    }
  }

  if exact is not none or extra is not none { return Answer.of(exact, extra) }
  if record.largest(deadline) is some(most) { :short(most) } else { :unavailable }
}

// Has a bit for each of the 64 lots that begin at `from`. The first mask has those that may be in
// time and cover the quantity, and the second has those that may start at or below it.
inline fn Limited.sift(self, from: Size, quantity_key: u8, deadline_key: u8) -> (u64, u64) {
  leads = @lead_keys()[from..from + lots_at_once]
  firsts = @first_keys()[from..from + lots_at_once]
  lasts = @last_keys()[from..from + lots_at_once]
  real = u64.max_value() >> (lots_at_once - min(@lots.count - from, lots_at_once))
  in_time = masks.bitmask_x64(k => leads[k] <= deadline_key)
  covering = masks.bitmask_x64(k => lasts[k] >= quantity_key)
  (real & in_time & covering, masks.bitmask_x64(k => firsts[k] <= quantity_key))
}

// The best order of the largest quantity that can be had in time.
inline fn Limited.largest(self, deadline: Days) -> Order? {
  (leads, lasts, deadline_key) = (@lead_keys(), @last_keys(), key_of(deadline))
  var most: Order? = none, most_key: u8 = 0

  // The largest lots tend to come last, and once one is found its key rules out most of the rest.
  for index in reverse 0..@lots.count {
    if (leads[index] > deadline_key) | (lasts[index] < most_key) { continue }
    lot = @lot(index)
    if lot.terms.lead_days > deadline or lot.last < (most?.quantity else 0) { continue }
    order = lot.order(lot.last)
    most = if most?.quantity == order.quantity { better(most, order) } else { order }
    most_key = lasts[index]
  }

  most
}

inline fn better(best: Order?, order: Order) -> Order {
  if best is some(held) and rank(held) <= rank(order) { held } else { order }
}

inline fn rank(order: Order) -> (i128, Int, Int, Int) {
  (order.total, order.lead_days, order.quantity, order.offer)
}
