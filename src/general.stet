// A general record, which holds an item's envelopes whatever the size of their numbers, and the
// search in it. It has, in this order:
//
//   4 bytes        seven widths of 4 bits each, as `Widths` lists them
//   3 numbers      how many rows, pieces and winning offers there are
//   for each row   the earliest deadline that it serves
//   for each piece its start, in rising order
//   for each row   a bit for each piece, which is set if the piece is in that row's envelope,
//                  and then from a new byte, a bit for each that's a bargain (see deadlines.stet)
//   for each piece its unit price; then the same for the index of its winning offer
//   for each offer its position; then the same for its supplier, lead days and setup fee
//
// A lookup counts the deadlines and the starts that it has reached. The first count picks a row,
// and the last piece of that row within the second count is the cheapest. The first bargain past
// that count is the best way to order extra.

part proofs/general, proofs/general_writing

import ./deadlines { Envelopes, SharedPiece, is_row_for, seen_in }
import ./offers { Answer, Cents, Days, Offer, Order, Quantity, SupplierId, total_cost }
import ./packing {
  BitRow, Column, Natural, Width, are_copied, bit_at, bit_row_size, fits, number_at, padding,
  put_column, width_for, width_of,
}
import ./proofs/model
import ./proofs/simple { are_simple }
import ./rules { is_right }

data Widths {
  count: Width,
  days: Width,
  start: Width,
  price: Width,
  position: Width,
  supplier: Width,
  fee: Width,
}

const widths_size = 4

fn Widths.bits(self) -> u32 {
  u32(
    @count | @days << 4 | @start << 8 | @price << 12 | @position << 16 | @supplier << 20
      | @fee << 24
  )
}

inline fn Widths.from_bits(bits: u32) -> Widths {
  proved require every place in 0..8 { nibble(bits, place) <= 8 }

  claim never panics
  claim result.count == nibble(bits, 0)
    and result.days == nibble(bits, 1)
    and result.start == nibble(bits, 2)
  claim result.price == nibble(bits, 3) and result.position == nibble(bits, 4)
  claim result.supplier == nibble(bits, 5) and result.fee == nibble(bits, 6)

  Widths {
    count: Int(bits & 15),
    days: Int((bits >> 4) & 15),
    start: Int((bits >> 8) & 15),
    price: Int((bits >> 12) & 15),
    position: Int((bits >> 16) & 15),
    supplier: Int((bits >> 20) & 15),
    fee: Int((bits >> 24) & 15),
  }
}

// Where each part of a record is.
type Layout {
  row_count: Size,
  piece_count: Size,
  deadlines: Column,
  starts: Column,
  rows_start: Size,
  prices: Column,
  winners: Column,
  positions: Column,
  suppliers: Column,
  lead_days: Column,
  fees: Column,
}

inline fn counts_column(record_start: Size, widths: Widths) -> Column {
  Column { start: record_start + widths_size, width: widths.count }
}

inline fn read_counts(bytes: [u8], counts: Column) -> (Natural, Natural, Natural) {
  (counts.get(bytes, 0), counts.get(bytes, 1), counts.get(bytes, 2))
}

inline fn Layout.read(bytes: [u8], start: Size) -> Layout {
  proved require can_lay_out(bytes, start)

  claim never panics
  claim result.follows(plan_at(bytes, start))

  spec plan = plan_at(bytes, start)
  proof plan_is_in_order(
    start,
    bits_at(bytes, start),
    plan.row_count,
    plan.piece_count,
    plan.winner_count,
  )
  widths = Widths.from_bits(bytes.load_le32(start))
  counts = counts_column(start, widths)
  (row_count, piece_count, winner_count) = read_counts(bytes, counts)

  deadlines = Column { start: counts.end(3), width: widths.days }
  starts = Column { start: deadlines.end(row_count), width: widths.start }
  rows_start = starts.end(piece_count)
  prices = Column { start: rows_start + row_count * row_size(piece_count), width: widths.price }
  winners = Column { start: prices.end(piece_count), width: widths.count }
  positions = Column { start: winners.end(piece_count), width: widths.position }
  suppliers = Column { start: positions.end(winner_count), width: widths.supplier }
  lead_days = Column { start: suppliers.end(winner_count), width: widths.days }
  fees = Column { start: lead_days.end(winner_count), width: widths.fee }
  Layout {
    row_count,
    piece_count,
    deadlines,
    starts,
    rows_start,
    prices,
    winners,
    positions,
    suppliers,
    lead_days,
    fees,
  }
}

data Row { envelope: BitRow, bargains: BitRow }

fn row_size(piece_count: Size) -> Size { 2 * bit_row_size(piece_count) }

inline fn Row.at(rows_start: Size, piece_count: Size, row: Size) -> Row {
  start = rows_start + row * row_size(piece_count)
  Row { envelope: BitRow { start }, bargains: BitRow { start: start + bit_row_size(piece_count) } }
}

// Appends the record of the envelopes, which have to be those of these offers.
pub fn write(edit out: List<u8>, offers: [Offer], envelopes: Envelopes) {
  proved require envelopes.are_of(offers)

  spec start = old out.size
  claim is_sound(out, start, out.size) and out[..start] == old out and holds(out, start, offers)

  deadlines = envelopes.deadlines
  pieces = envelopes.pieces
  winners = list_winners(offers, envelopes.winners)

  // Each row has a winner of its own and each winner has a piece, so pieces are the most numerous.
  widths = Widths {
    count: width_of(pieces.size),
    days: width_for(deadlines, days => days),
    start: width_for(pieces, piece => piece.start),
    price: width_for(pieces, piece => piece.unit_price),
    position: width_for(winners, winner => winner.position),
    supplier: width_for(winners, winner => winner.supplier),
    fee: width_for(winners, winner => winner.setup_fee),
  }

  out.put_le32(widths.bits())
  spec plan = plan_for(start, widths.bits(), deadlines.size, pieces.size, winners.size)
  proof widths_read_back(widths)
  write_deadlines(edit out, widths, envelopes, proof_only(plan))
  spec with_deadlines = out
  write_pieces(edit out, widths, envelopes, proof_only(plan))
  spec with_pieces = out
  write_winners(edit out, widths, winners, proof_only(plan))
  proof parts_are_whole(with_deadlines, with_pieces, out, start, widths.bits(), offers, envelopes)
}

data Winner { position: Size, supplier: SupplierId, lead_days: Days, setup_fee: Cents }

fn list_winners(offers: [Offer], positions: [Size]) -> List<Winner> {
  proved require every position in positions { position < offers.size }

  claim are_winners(result, offers, positions)

  var winners = List<Winner>()
  winners.reserve(positions.size)
  for position in positions {
    Offer { supplier, lead_days, setup_fee, .. } = offers[position]
    winners.push(Winner { position, supplier, lead_days, setup_fee })
  }

  winners
}

inline fn write_deadlines(
  edit out: List<u8>,
  widths: Widths,
  envelopes: Envelopes,
  plan: ProofOnly<Plan>,
) {
  proved require plan.counts.start == out.size
    and plan.is_for(widths, envelopes.deadlines.size, envelopes.pieces.size, envelopes.winners.size)
  proved require envelopes.deadlines.size <= envelopes.winners.size <= envelopes.pieces.size
    and fits(envelopes.pieces.size, widths.count)
  proved require every days in envelopes.deadlines { fits(days, widths.days) }

  claim out.size == plan.starts.start and out[..old out.size] == old out
  claim has_deadlines(out, plan, envelopes.deadlines)

  counts = [envelopes.deadlines.size, envelopes.pieces.size, envelopes.winners.size]
  put_column(edit out, widths.count, counts, count => count)
  spec with_counts = out
  put_column(edit out, widths.days, envelopes.deadlines, days => days)
  proof field_stays(with_counts, out, plan.counts, 3)
}

inline fn write_pieces(
  edit out: List<u8>,
  widths: Widths,
  envelopes: Envelopes,
  plan: ProofOnly<Plan>,
) {
  proved require plan.starts.start == out.size
    and plan.is_for(widths, envelopes.deadlines.size, envelopes.pieces.size, envelopes.winners.size)
  proved require every piece in envelopes.pieces {
    fits(piece.start, widths.start)
      and fits(piece.unit_price, widths.price)
      and fits(piece.winner, widths.count)
      and piece.bargain_end_row <= piece.end_row <= envelopes.deadlines.size
  }

  claim out.size == plan.positions.start and out[..old out.size] == old out
  claim has_pieces(out, plan, envelopes.pieces)

  put_column(edit out, widths.start, envelopes.pieces, piece => piece.start)
  write_rows(edit out, envelopes)
  spec with_rows = out
  put_column(edit out, widths.price, envelopes.pieces, piece => piece.unit_price)
  put_column(edit out, widths.count, envelopes.pieces, piece => piece.winner)
  proof rows_move(
    with_rows, plan.rows_start, out, plan.rows_start, plan.row_count, envelopes.pieces,
  )
}

inline fn write_winners(
  edit out: List<u8>,
  widths: Widths,
  winners: [Winner],
  plan: ProofOnly<Plan>,
) {
  proved require plan.positions.start == out.size
    and plan.is_for(widths, plan.row_count, plan.piece_count, winners.size)
  proved require every winner in winners {
    fits(winner.position, widths.position)
      and fits(winner.supplier, widths.supplier)
      and fits(winner.lead_days, widths.days)
      and fits(winner.setup_fee, widths.fee)
  }

  claim out.size == plan.end() and out[..old out.size] == old out
  claim every at, winner in winners {
    plan.positions.at(out, at) == winner.position
      and plan.suppliers.at(out, at) == winner.supplier
      and plan.lead_days.at(out, at) == winner.lead_days
      and plan.fees.at(out, at) == winner.setup_fee
  }

  put_column(edit out, widths.position, winners, winner => winner.position)
  spec with_positions = out
  put_column(edit out, widths.supplier, winners, winner => winner.supplier)
  spec with_suppliers = out
  put_column(edit out, widths.days, winners, winner => winner.lead_days)
  put_column(edit out, widths.fee, winners, winner => winner.setup_fee)
  proof field_stays(with_positions, out, plan.positions, winners.size)
  proof field_stays(with_suppliers, out, plan.suppliers, winners.size)
}

fn write_rows(edit out: List<u8>, envelopes: Envelopes) {
  proved require every piece in envelopes.pieces {
    piece.bargain_end_row <= piece.end_row <= envelopes.deadlines.size
  }

  spec row_count = envelopes.deadlines.size
  claim out.size == row_start(old out.size, envelopes.pieces.size, row_count)
    and out[..old out.size] == old out
  claim has_rows(out, old out.size, row_count, envelopes.pieces)

  (rows_start, piece_count) = (out.size, envelopes.pieces.size)
  size = envelopes.deadlines.size.checked_mul(row_size(piece_count))
    else panic("an item's rows fit in memory")
  out.grow_by(size, 0)
  for index, piece in envelopes.pieces {
    for row in piece.first_row..piece.end_row {
      invariant has_bits(out, rows_start, row_count, envelopes.pieces, index, row)

      spec before = out
      bits = Row.at(rows_start, piece_count, row)
      bits.envelope.set(edit out, index)
      spec between = out
      proof one_bit_is_set(before, out, rows_start, row_count, piece_count, row, 0, index)
      if row < piece.bargain_end_row {
        bits.bargains.set(edit out, index)
        proof one_bit_is_set(between, out, rows_start, row_count, piece_count, row, 1, index)
      }
    }
  }
}

// Whether start..end is a record that a lookup can search without reading outside it, or finding a
// number that's outside its type. It can't tell whether the prices are the suppliers' own.
pub fn is_searchable(bytes: [u8], start: Size, end: Size) -> Bool {
  require end + padding <= bytes.size

  claim never panics
  claim result == is_sound(bytes, start, end)

  size = end - start
  if size < widths_size { return false }
  bits = bytes.load_le32(start)
  for shift in 0..32 by 4 {
    if (bits >> shift) & 15 > 8 { return false }
  }

  // The counts have to be small enough to lay out before the layout can be compared with the size.
  counts = counts_column(start, Widths.from_bits(bits))
  if counts.end(3) > end { return false }
  (row_count, piece_count, winner_count) = read_counts(bytes, counts)
  if not (row_count <= winner_count <= piece_count <= size) { return false }
  if i128(row_count) * row_size(piece_count) > size { return false }

  layout = Layout.read(bytes, start)
  if layout.fees.end(winner_count) != end { return false }
  spec plan = plan_at(bytes, start)
  prove layout.follows(plan)
    and plan.winner_count == winner_count
    and plan.piece_count == piece_count
  for piece in 0..piece_count {
    invariant every done in 0..piece {
      plan.starts.at(bytes, done) != 0 and plan.winners.at(bytes, done) < plan.winner_count
    }

    if layout.starts.get(bytes, piece) == 0 or layout.winners.get(bytes, piece) >= winner_count {
      prove plan.starts.at(bytes, piece) == 0 or plan.winners.at(bytes, piece) >= plan.winner_count
      return false
    }
  }

  for winner in 0..winner_count {
    invariant every done in 0..winner { plan.positions.at(bytes, done) <= Size.largest() }

    if Size.of(layout.positions.get(bytes, winner)) is none {
      prove plan.positions.at(bytes, winner) > Size.largest()
      return false
    }
  }

  true
}

// Searches the record that begins at `start`, which `write` wrote or `is_searchable` accepted.
pub fn lookup(bytes: [u8], start: Size, quantity: Quantity, deadline: Int) -> Answer {
  proved require can_search(bytes, start)

  claim never panics
  claim terminates
  claim every offers: List<Offer> {
    if holds(bytes, start, offers) and are_simple(offers) {
      is_right(result, offers, quantity, deadline)
    }
  }

  plan: ProofOnly<Plan> = proof_only(plan_at(bytes, start))
  proof all_can_be_read(bytes, start)
  layout = Layout.read(bytes, start)
  rows_reached = layout.deadlines.count_up_to(bytes, layout.row_count, deadline)
  if rows_reached == 0 {
    proof found_is_right(bytes, start, quantity, deadline, 0, 0, none, none)
    return :unavailable
  }

  pieces_reached = layout.starts.count_up_to(bytes, layout.piece_count, quantity)
  row = Row.at(layout.rows_start, layout.piece_count, rows_reached - 1)
  covering = row.envelope.last_before(bytes, pieces_reached)
  bargain = row.bargains.first_in(bytes, pieces_reached, layout.piece_count)
  prove covering is not some(near) or can_read(bytes, plan, near)
  prove bargain is not some(far) or can_read(bytes, plan, far)
  exact = covering.map(piece => layout.order(bytes, piece, quantity, plan))
  extra = bargain.map(piece => layout.order(bytes, piece, layout.starts.get(bytes, piece), plan))
  proof found_is_right(bytes, start, quantity, deadline, rows_reached, pieces_reached, exact, extra)
  Answer.of(exact, extra)
}

inline fn Layout.order(
  self,
  bytes: [u8],
  piece: Size,
  quantity: Quantity,
  plan: ProofOnly<Plan>,
) -> Order {
  proved require @follows(plan) and can_read(bytes, plan, piece)

  claim never panics
  claim is_order_in(bytes, plan, piece, quantity, result)

  winner = @winners.get(bytes, piece)
  Order {
    offer: @positions.get(bytes, winner),
    supplier: @suppliers.get(bytes, winner),
    lead_days: @lead_days.get(bytes, winner),
    quantity,
    total: total_cost(@fees.get(bytes, winner), @prices.get(bytes, piece), quantity),
  }
}
