// The lots of an item with stocks or packs as bytes, and the search in them. A limited record has,
// in this order:
//
//   1 byte         `mark`
//   a grid         for each lot its first, its last, its unit price and the row of its terms
//   a grid         for each offer that has a lot, its position, supplier, lead days, setup fee and
//                  pack size
//
// src/grid.stet describes a grid. A last of 0 stands for as many packs as a quantity can hold, so
// that one unlimited offer doesn't make its column 8 bytes wide.

import ./grid { Grid, put_grid }
import ./lots { Lot, Terms, in_whole_packs }
import ./offers { Answer, Order, Quantity }
import ./packing { Natural, padding }
import ./rules { max_quantity }

// No general record begins with this byte.
pub const mark: u8 = 255

type LotRow = [Natural; 4]
type TermsRow = [Natural; 5]

// Appends the record of these lots.
pub fn write(edit out: List<u8>, lots: [Lot]) {
  var all_terms = List<Terms>(), rows = List<LotRow>()
  rows.reserve(lots.size)
  for lot in lots {
    number = all_terms.find_last(lot.terms) else all_terms.size
    if number == all_terms.size { all_terms.push(lot.terms) }
    is_unlimited = lot.last == in_whole_packs(max_quantity, lot.terms.pack_size)
    rows.push([lot.first, if is_unlimited { 0 } else { lot.last }, lot.unit_price, number])
  }

  out.push(mark)
  put_grid(edit out, rows)
  put_grid(edit out, all_terms.map(row_of))
}

fn row_of(terms: Terms) -> TermsRow {
  [terms.offer, terms.supplier, terms.lead_days, terms.setup_fee, terms.pack_size]
}

// `bytes` starts at the record, and goes on past its end.
data Limited { bytes: [u8], lots: Grid<4>, terms: Grid<5> }

inline fn Limited.read(bytes: [u8]) -> Limited {
  lots = Grid<4>.read(bytes, 1)
  Limited { bytes, lots, terms: Grid<5>.read(bytes, lots.end()) }
}

inline fn Limited.lot(self, index: Size) -> Lot {
  [first, last, unit_price, number] = @lots.row(@bytes, index)
  [offer, supplier, lead_days, setup_fee, pack_size] = @terms.row(@bytes, number)
  Lot {
    first,
    last: if last == 0 { in_whole_packs(max_quantity, pack_size) } else { last },
    unit_price,
    terms: Terms { offer, supplier, lead_days, setup_fee, pack_size },
  }
}

// Whether the first `size` bytes are a record that a lookup can search without reading outside it,
// or finding a number that's outside its type. It can't tell whether the lots are the suppliers'
// own.
pub fn is_searchable(bytes: [u8], size: Size) -> Bool {
  require size + padding <= bytes.size

  lots = Grid<4>.checked(bytes, 1, size) else return false
  terms = Grid<5>.checked(bytes, lots.end(), size) else return false
  if terms.end() != size { return false }
  for index in 0..lots.count {
    [first, last, _, number] = lots.row(bytes, index)
    if first == 0 or number >= terms.count { return false }
    [offer, _, _, _, pack_size] = terms.row(bytes, number)
    if Size.of(offer) is none or pack_size == 0 or last % pack_size != 0 { return false }
  }

  true
}

// Searches the record at the start of `bytes`, which `write` wrote or `is_searchable` accepted.
pub fn lookup(bytes: [u8], quantity: Quantity, deadline: Int) -> Answer {
  record = Limited.read(bytes)
  var exact: Order? = none, extra: Order? = none
  for index in 0..record.lots.count {
    lot = record.lot(index)
    if lot.terms.lead_days > deadline or lot.last < quantity { continue }
    order = lot.order(lot.covering(quantity))
    if order.quantity == quantity {
      exact = better(exact, order)
    } else {
      extra = better(extra, order)
    }
  }

  if exact is not none or extra is not none { return Answer.of(exact, extra) }
  if record.largest(deadline) is some(most) { :short(most) } else { :unavailable }
}

// The best order of the largest quantity that can be had in time.
fn Limited.largest(self, deadline: Int) -> Order? {
  var most: Order? = none
  for index in 0..@lots.count {
    lot = @lot(index)
    if lot.terms.lead_days > deadline or lot.last < (most?.quantity else 0) { continue }
    order = lot.order(lot.last)
    most = if most?.quantity == order.quantity { better(most, order) } else { order }
  }

  most
}

inline fn better(best: Order?, order: Order) -> Order {
  if best is some(held) and rank(held) <= rank(order) { held } else { order }
}

inline fn rank(order: Order) -> (i128, Int, Int, Int) {
  (order.total, order.lead_days, order.quantity, order.offer)
}
