// Why a general record reads back as it was written, wherever it's copied to.

part of general

proof fn widths_read_back(widths: Widths) {
  spec bits = widths.bits()
  claim nibble(bits, 0) == widths.count and nibble(bits, 1) == widths.days
  claim nibble(bits, 2) == widths.start and nibble(bits, 3) == widths.price
  claim nibble(bits, 4) == widths.position and nibble(bits, 5) == widths.supplier
  claim nibble(bits, 6) == widths.fee and nibble(bits, 7) == 0
}

spec fn are_winners(winners: [Winner], offers: [Offer], positions: [Size]) -> Bool {
  winners.size == positions.size and every at, position in positions {
    offers.get(position) is some(offer)
      and winners[at] == Winner {
        position,
        supplier: offer.supplier,
        lead_days: offer.lead_days,
        setup_fee: offer.setup_fee,
      }
  }
}

// Each field follows the one before it.
spec fn Plan.is_packed(self) -> Bool {
  @counts.start >= widths_size
    and @row_count >= 0
    and @piece_count >= 0
    and @winner_count >= 0
    and @deadlines.start == @counts.end(3)
    and @starts.start == @deadlines.end(@row_count)
    and @rows_start == @starts.end(@piece_count)
    and @prices.start == row_start(@rows_start, @piece_count, @row_count)
    and @winners.start == @prices.end(@piece_count)
    and @positions.start == @winners.end(@piece_count)
    and @suppliers.start == @positions.end(@winner_count)
    and @lead_days.start == @suppliers.end(@winner_count)
    and @fees.start == @lead_days.end(@winner_count)
}

spec fn Plan.is_for(self, widths: Widths, rows: Int, pieces: Int, winners: Int) -> Bool {
  @is_packed()
    and (@row_count, @piece_count, @winner_count) == (rows, pieces, winners)
    and @counts.width == widths.count
    and @deadlines.width == widths.days
    and @starts.width == widths.start
    and @prices.width == widths.price
    and @winners.width == widths.count
    and @positions.width == widths.position
    and @suppliers.width == widths.supplier
    and @lead_days.width == widths.days
    and @fees.width == widths.fee
}

proof fn field_moves(bytes: [u8], field: Field, others: [u8], moved: Field, count: Int) {
  require field.width >= 0, moved.width == field.width
  require are_copied(bytes, field.start, others, moved.start, count * field.width)

  claim every index in 0..count { moved.at(others, index) == field.at(bytes, index) }
}

proof fn field_stays(bytes: [u8], more: [u8], field: Field, count: Int) {
  require bytes.is_prefix_of(more),
    field.start >= 0,
    field.width >= 0,
    count >= 0,
    field.end(count) <= bytes.size

  claim every index in 0..count { field.at(more, index) == field.at(bytes, index) }
}

// Rows

// The bits are set for the pieces before `done`, and for that piece in the rows before `rows_done`.
spec fn has_bits(
  bytes: [u8],
  rows_start: Int,
  row_count: Int,
  pieces: [SharedPiece],
  done: Int,
  rows_done: Int,
) -> Bool {
  every row in 0..row_count {
    every index, piece in pieces {
      is_done = index < done or (index == done and row < rows_done)
      row_bit(bytes, rows_start, pieces.size, row, 0, index)
          == (is_done and piece.first_row <= row < piece.end_row)
        and row_bit(bytes, rows_start, pieces.size, row, 1, index)
          == (is_done and piece.first_row <= row < piece.bargain_end_row)
    }
  }
}

proof fn one_bit_is_set(
  before: [u8],
  bytes: [u8],
  rows_start: Int,
  row_count: Int,
  piece_count: Int,
  row: Int,
  side: Int,
  bit: Int,
) {
  spec byte = row_start(rows_start, piece_count, row) + side * half_row(piece_count) + bit / 8

  require 0 <= row < row_count, 0 <= side <= 1, 0 <= bit < piece_count, rows_start >= 0
  require bytes.size == before.size, 0 <= byte < bytes.size
  require every at in 0..bytes.size { at == byte or bytes[at] == before[at] }
  require every low in 0..8 {
    has_bit(bytes[byte], low) == (low == bit % 8 or has_bit(before[byte], low))
  }

  claim byte >= rows_start
  claim every other in 0..row_count {
    every half in 0..2 {
      every index in 0..piece_count {
        row_bit(bytes, rows_start, piece_count, other, half, index)
          == ((other == row and half == side and index == bit)
            or row_bit(before, rows_start, piece_count, other, half, index))
      }
    }
  }
}

proof fn rows_move(
  bytes: [u8],
  from: Int,
  others: [u8],
  to: Int,
  row_count: Int,
  pieces: [SharedPiece],
) {
  require has_rows(bytes, from, row_count, pieces)
  require are_copied(bytes, from, others, to, row_count * (2 * half_row(pieces.size)))

  claim has_rows(others, to, row_count, pieces)
}

// The whole record

proof fn plan_is_in_order(start: Int, bits: u32, rows: Int, pieces: Int, winners: Int) {
  require start >= 0, rows >= 0, pieces >= 0, winners >= 0

  spec plan = plan_for(start, bits, rows, pieces, winners)
  claim start + widths_size
    <= plan.deadlines.start
    <= plan.starts.start
    <= plan.rows_start
    <= plan.prices.start
  claim plan.prices.start <= plan.winners.start <= plan.positions.start <= plan.suppliers.start
  claim plan.suppliers.start <= plan.lead_days.start <= plan.fees.start <= plan.end()
}

proof fn parts_are_whole(
  with_deadlines: [u8],
  with_pieces: [u8],
  bytes: [u8],
  start: Int,
  bits: u32,
  offers: [Offer],
  envelopes: Envelopes,
) {
  spec plan =
    plan_for(start, bits, envelopes.deadlines.size, envelopes.pieces.size, envelopes.winners.size)

  require start >= 0,
    envelopes.are_of(offers),
    bits_at(bytes, start) == bits,
    every place in 0..8 { nibble(bits, place) <= 8 }
  require with_deadlines.is_prefix_of(bytes), with_pieces.is_prefix_of(bytes)
  require with_deadlines.size == plan.starts.start,
    has_deadlines(with_deadlines, plan, envelopes.deadlines)
  require with_pieces.size == plan.positions.start, has_pieces(with_pieces, plan, envelopes.pieces)
  require bytes.size == plan.end(), has_winners(bytes, plan, offers, envelopes.winners)
  require fits(plan.piece_count, plan.counts.width)

  claim is_sound(bytes, start, bytes.size) and holds(bytes, start, offers)

  plan_is_in_order(start, bits, plan.row_count, plan.piece_count, plan.winner_count)
  field_stays(with_deadlines, bytes, plan.counts, 3)
  field_stays(with_deadlines, bytes, plan.deadlines, plan.row_count)
  prove has_deadlines(bytes, plan, envelopes.deadlines)
  field_stays(with_pieces, bytes, plan.starts, plan.piece_count)
  field_stays(with_pieces, bytes, plan.prices, plan.piece_count)
  field_stays(with_pieces, bytes, plan.winners, plan.piece_count)
  rows_move(with_pieces, plan.rows_start, bytes, plan.rows_start, plan.row_count, envelopes.pieces)
  prove has_pieces(bytes, plan, envelopes.pieces)
  prove plan_at(bytes, start) == plan
}

// A record means the same wherever it's copied to.
pub proof fn moves(bytes: [u8], from: Int, others: [u8], to: Int, size: Int, offers: [Offer]) {
  require is_sound(bytes, from, from + size),
    holds(bytes, from, offers),
    are_copied(bytes, from, others, to, size)

  claim is_sound(others, to, to + size) and holds(others, to, offers)

  (plan, bits) = (plan_at(bytes, from), bits_at(bytes, from))
  moved = plan_for(to, bits, plan.row_count, plan.piece_count, plan.winner_count)
  plan_is_in_order(from, bits, plan.row_count, plan.piece_count, plan.winner_count)
  prove bits_at(others, to) == bits
  field_moves(bytes, plan.counts, others, moved.counts, 3)
  prove plan_at(others, to) == moved
  field_moves(bytes, plan.deadlines, others, moved.deadlines, plan.row_count)
  field_moves(bytes, plan.starts, others, moved.starts, plan.piece_count)
  field_moves(bytes, plan.prices, others, moved.prices, plan.piece_count)
  field_moves(bytes, plan.winners, others, moved.winners, plan.piece_count)
  field_moves(bytes, plan.positions, others, moved.positions, plan.winner_count)
  field_moves(bytes, plan.suppliers, others, moved.suppliers, plan.winner_count)
  field_moves(bytes, plan.lead_days, others, moved.lead_days, plan.winner_count)
  field_moves(bytes, plan.fees, others, moved.fees, plan.winner_count)
  prove every envelopes: Envelopes {
    if stores(bytes, plan, offers, envelopes) { stores(others, moved, offers, envelopes) }
  } by {
    rows_move(bytes, plan.rows_start, others, moved.rows_start, plan.row_count, envelopes.pieces)
  }
}

pub proof fn holds_alike(bytes: [u8], start: Int, offers: [Offer], others: [Offer]) {
  require holds(bytes, start, offers), model.are_alike(offers, others)

  claim holds(bytes, start, others)

  plan = plan_at(bytes, start)
  prove every envelopes: Envelopes {
    if envelopes.are_of(offers) and stores(bytes, plan, offers, envelopes) {
      envelopes.are_of(others) and stores(bytes, plan, others, envelopes)
    }
  } by {
    prove every row in -1..envelopes.deadlines.size {
      every deadline in Int.min_value()..=Int.max_value() {
        if is_row_for(envelopes.deadlines, row, deadline) {
          model.serves(seen_in(envelopes.pieces, envelopes.winners, row), others, deadline)
        }
      }
    } by {
      model.serves_alike(
        seen_in(envelopes.pieces, envelopes.winners, row),
        offers,
        others,
        deadline,
      )
    }
  }
}
