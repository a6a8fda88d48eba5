// What a general record means, and why searching it gives the right answer.

part of general

// The format again, in numbers that can't overflow.

spec data Field { start: Int, width: Int }

spec fn Field.at(self, bytes: [u8], index: Int) -> Int {
  number_at(bytes, @start + index * @width, @width)
}

spec fn Field.end(self, count: Int) -> Int { @start + count * @width }

spec data Plan {
  row_count: Int,
  piece_count: Int,
  winner_count: Int,
  counts: Field,
  deadlines: Field,
  starts: Field,
  rows_start: Int,
  prices: Field,
  winners: Field,
  positions: Field,
  suppliers: Field,
  lead_days: Field,
  fees: Field,
}

spec fn nibble(bits: u32, place: Int) -> Int {
  if 0 <= place < 8 { Int((bits >> (4 * place)) & 15) } else { 0 }
}

spec fn bits_at(bytes: [u8], start: Int) -> u32 {
  if 0 <= start <= bytes.size - widths_size { bytes.load_le32(start) } else { 0 }
}

spec fn half_row(piece_count: Int) -> Int { (piece_count + 7) / 8 }

spec fn plan_for(
  start: Int,
  bits: u32,
  row_count: Int,
  piece_count: Int,
  winner_count: Int,
) -> Plan {
  counts = Field { start: start + widths_size, width: nibble(bits, 0) }
  deadlines = Field { start: counts.end(3), width: nibble(bits, 1) }
  starts = Field { start: deadlines.end(row_count), width: nibble(bits, 2) }
  rows_start = starts.end(piece_count)
  prices = Field {
    start: rows_start + row_count * (2 * half_row(piece_count)),
    width: nibble(bits, 3),
  }

  winners = Field { start: prices.end(piece_count), width: counts.width }
  positions = Field { start: winners.end(piece_count), width: nibble(bits, 4) }
  suppliers = Field { start: positions.end(winner_count), width: nibble(bits, 5) }
  lead_days = Field { start: suppliers.end(winner_count), width: deadlines.width }
  fees = Field { start: lead_days.end(winner_count), width: nibble(bits, 6) }
  Plan {
    row_count,
    piece_count,
    winner_count,
    counts,
    deadlines,
    starts,
    rows_start,
    prices,
    winners,
    positions,
    suppliers,
    lead_days,
    fees,
  }
}

spec fn plan_at(bytes: [u8], start: Int) -> Plan {
  bits = bits_at(bytes, start)
  counts = Field { start: start + widths_size, width: nibble(bits, 0) }
  plan_for(start, bits, counts.at(bytes, 0), counts.at(bytes, 1), counts.at(bytes, 2))
}

spec fn Plan.end(self) -> Int { @fees.end(@winner_count) }

// Where a row's bits for its envelope start. Those for its bargains follow.
spec fn row_start(rows_start: Int, piece_count: Int, row: Int) -> Int {
  rows_start + row * (2 * half_row(piece_count))
}

spec fn field_of(column: Column) -> Field { Field { start: column.start, width: column.width } }

spec fn Layout.follows(self, plan: Plan) -> Bool {
  @row_count == plan.row_count
    and @piece_count == plan.piece_count
    and field_of(@deadlines) == plan.deadlines
    and field_of(@starts) == plan.starts
    and @rows_start == plan.rows_start
    and field_of(@prices) == plan.prices
    and field_of(@winners) == plan.winners
    and field_of(@positions) == plan.positions
    and field_of(@suppliers) == plan.suppliers
    and field_of(@lead_days) == plan.lead_days
    and field_of(@fees) == plan.fees
}

// A lookup can search start..end without reading outside it, or finding a number that's outside its
// type.
pub spec fn is_sound(bytes: [u8], start: Int, end: Int) -> Bool {
  plan = plan_at(bytes, start)
  0 <= start
    and start + widths_size <= end <= bytes.size
    and (every place in 0..8 { nibble(bits_at(bytes, start), place) <= 8 })
    and plan.row_count <= plan.winner_count <= plan.piece_count <= end - start
    and plan.end() == end
    and (every piece in 0..plan.piece_count {
      plan.starts.at(bytes, piece) != 0 and plan.winners.at(bytes, piece) < plan.winner_count
    })
    and every winner in 0..plan.winner_count { plan.positions.at(bytes, winner) <= Size.largest() }
}

pub proof fn first_byte_is_widths(bytes: [u8], start: Int, end: Int) {
  require is_sound(bytes, start, end)

  claim bytes[start] % 16 <= 8
}

// The counts can be read, and are too small for the layout to overflow.
spec fn can_lay_out(bytes: [u8], start: Int) -> Bool {
  plan = plan_at(bytes, start)
  start >= 0
    and plan.counts.end(3) + padding <= bytes.size
    and (every place in 0..8 { nibble(bits_at(bytes, start), place) <= 8 })
    and plan.row_count <= plan.winner_count <= plan.piece_count <= bytes.size
    and plan.prices.start - plan.rows_start <= bytes.size
}

// Every number of one piece can be read, and fits its type.
spec fn can_read(bytes: [u8], plan: Plan, piece: Int) -> Bool {
  winner = plan.winners.at(bytes, piece)
  end = bytes.size - padding
  plan.starts.end(piece) <= end
    and plan.prices.end(piece) <= end
    and plan.winners.end(piece) <= end
    and plan.positions.end(winner) <= end
    and plan.suppliers.end(winner) <= end
    and plan.lead_days.end(winner) <= end
    and plan.fees.end(winner) <= end
    and winner <= bytes.size
    and plan.starts.at(bytes, piece) >= 1
    and plan.positions.at(bytes, winner) <= Size.largest()
}

proof fn ends_earlier(field: Field, index: Int, count: Int) {
  require field.width >= 0, index <= count

  claim field.end(index) <= field.end(count)
}

proof fn all_can_be_read(bytes: [u8], start: Int) {
  require can_search(bytes, start)

  spec plan = plan_at(bytes, start)
  claim can_lay_out(bytes, start) and plan.starts.start <= plan.rows_start <= bytes.size - padding
  claim every piece in 0..plan.piece_count { can_read(bytes, plan, piece) }
  claim every row in 0..plan.row_count {
    plan.rows_start
      <= row_start(plan.rows_start, plan.piece_count, row)
      <= bytes.size - padding - 2 * half_row(plan.piece_count)
  }

  plan_is_in_order(
    start,
    bits_at(bytes, start),
    plan.row_count,
    plan.piece_count,
    plan.winner_count,
  )
  prove every piece in 0..plan.piece_count { can_read(bytes, plan, piece) } by {
    winner = plan.winners.at(bytes, piece)
    ends_earlier(plan.starts, piece, plan.piece_count)
    ends_earlier(plan.prices, piece, plan.piece_count)
    ends_earlier(plan.winners, piece, plan.piece_count)
    ends_earlier(plan.positions, winner, plan.winner_count)
    ends_earlier(plan.suppliers, winner, plan.winner_count)
    ends_earlier(plan.lead_days, winner, plan.winner_count)
    ends_earlier(plan.fees, winner, plan.winner_count)
  }

  prove every row in 0..plan.row_count {
    plan.rows_start
      <= row_start(plan.rows_start, plan.piece_count, row)
      <= plan.prices.start - 2 * half_row(plan.piece_count)
  }
}

pub spec fn can_search(bytes: [u8], start: Int) -> Bool {
  end = plan_at(bytes, start).end()
  is_sound(bytes, start, end) and end + padding <= bytes.size
}

// `side` is 0 for a row's envelope, and 1 for its bargains.
spec fn row_bit(
  bytes: [u8],
  rows_start: Int,
  piece_count: Int,
  row: Int,
  side: Int,
  index: Int,
) -> Bool {
  opaque

  bit_at(bytes, row_start(rows_start, piece_count, row) + side * half_row(piece_count), index)
}

spec fn has_rows(bytes: [u8], rows_start: Int, row_count: Int, pieces: [SharedPiece]) -> Bool {
  every row in 0..row_count {
    every index, piece in pieces {
      row_bit(bytes, rows_start, pieces.size, row, 0, index)
          == (piece.first_row <= row < piece.end_row)
        and row_bit(bytes, rows_start, pieces.size, row, 1, index)
          == (piece.first_row <= row < piece.bargain_end_row)
    }
  }
}

spec fn has_deadlines(bytes: [u8], plan: Plan, deadlines: [Days]) -> Bool {
  plan.row_count == deadlines.size
    and plan.counts.at(bytes, 0) == plan.row_count
    and plan.counts.at(bytes, 1) == plan.piece_count
    and plan.counts.at(bytes, 2) == plan.winner_count
    and every row, days in deadlines { plan.deadlines.at(bytes, row) == days }
}

spec fn has_pieces(bytes: [u8], plan: Plan, pieces: [SharedPiece]) -> Bool {
  plan.piece_count == pieces.size
    and has_rows(bytes, plan.rows_start, plan.row_count, pieces)
    and every index, piece in pieces {
      plan.starts.at(bytes, index) == piece.start
        and plan.prices.at(bytes, index) == piece.unit_price
        and plan.winners.at(bytes, index) == piece.winner
    }
}

spec fn has_winners(bytes: [u8], plan: Plan, offers: [Offer], winners: [Size]) -> Bool {
  plan.winner_count == winners.size and every winner, position in winners {
    position < offers.size
      and plan.positions.at(bytes, winner) == position
      and plan.suppliers.at(bytes, winner) == offers[position].supplier
      and plan.lead_days.at(bytes, winner) == offers[position].lead_days
      and plan.fees.at(bytes, winner) == offers[position].setup_fee
  }
}

spec fn stores(bytes: [u8], plan: Plan, offers: [Offer], envelopes: Envelopes) -> Bool {
  has_deadlines(bytes, plan, envelopes.deadlines)
    and has_pieces(bytes, plan, envelopes.pieces)
    and has_winners(bytes, plan, offers, envelopes.winners)
}

// The record at `start` has the envelopes of these offers.
pub spec fn holds(bytes: [u8], start: Int, offers: [Offer]) -> Bool {
  opaque

  any envelopes: Envelopes {
    envelopes.are_of(offers) and stores(bytes, plan_at(bytes, start), offers, envelopes)
  }
}

// Searching

spec fn is_order_in(bytes: [u8], plan: Plan, piece: Int, quantity: Int, order: Order) -> Bool {
  winner = plan.winners.at(bytes, piece)
  order.offer == plan.positions.at(bytes, winner)
    and order.supplier == plan.suppliers.at(bytes, winner)
    and order.lead_days == plan.lead_days.at(bytes, winner)
    and order.quantity == quantity
    and order.total == plan.fees.at(bytes, winner) + plan.prices.at(bytes, piece) * quantity
}

spec fn is_in_order(bytes: [u8], field: Field, count: Int) -> Bool {
  every later in 0..count {
    every index in 0..later { field.at(bytes, index) <= field.at(bytes, later) }
  }
}

spec fn is_count_up_to(bytes: [u8], field: Field, count: Int, key: Int, found: Int) -> Bool {
  0 <= found <= count
    and (not is_in_order(bytes, field, count)
      or every index in 0..count { (field.at(bytes, index) <= key) == (index < found) })
}

spec fn is_last_before(
  bytes: [u8],
  plan: Plan,
  at: Int,
  end: Int,
  quantity: Int,
  found: Order?,
) -> Bool {
  order = found else return every bit in 0..end { not bit_at(bytes, at, bit) }
  any piece in 0..end {
    bit_at(bytes, at, piece)
      and is_order_in(bytes, plan, piece, quantity, order)
      and every bit in piece + 1..end { not bit_at(bytes, at, bit) }
  }
}

spec fn is_first_from(bytes: [u8], plan: Plan, at: Int, from: Int, found: Order?) -> Bool {
  order = found else return every bit in from..plan.piece_count { not bit_at(bytes, at, bit) }
  any piece in from..plan.piece_count {
    bit_at(bytes, at, piece)
      and is_order_in(bytes, plan, piece, plan.starts.at(bytes, piece), order)
      and every bit in from..piece { not bit_at(bytes, at, bit) }
  }
}

// What `lookup` does.
spec fn is_found(
  bytes: [u8],
  plan: Plan,
  quantity: Int,
  deadline: Int,
  rows: Int,
  reached: Int,
  exact: Order?,
  extra: Order?,
) -> Bool {
  at = row_start(plan.rows_start, plan.piece_count, rows - 1)
  is_count_up_to(bytes, plan.deadlines, plan.row_count, deadline, rows)
    and if rows == 0 {
      exact is none and extra is none
    } else {
      is_count_up_to(bytes, plan.starts, plan.piece_count, quantity, reached)
        and is_last_before(bytes, plan, at, reached, quantity, exact)
        and is_first_from(bytes, plan, at + half_row(plan.piece_count), reached, extra)
    }
}

proof fn found_is_right(
  bytes: [u8],
  start: Int,
  quantity: Quantity,
  deadline: Int,
  rows: Int,
  reached: Int,
  exact: Order?,
  extra: Order?,
) {
  require Int.min_value() <= deadline <= Int.max_value()
  require is_found(bytes, plan_at(bytes, start), quantity, deadline, rows, reached, exact, extra)

  claim every offers: List<Offer> {
    if holds(bytes, start, offers) and are_simple(offers) {
      is_right(Answer.of(exact, extra), offers, quantity, deadline)
    }
  } by {
    prove every envelopes: Envelopes {
      if envelopes.are_of(offers) and stores(bytes, plan_at(bytes, start), offers, envelopes) {
        is_right(Answer.of(exact, extra), offers, quantity, deadline)
      }
    } by {
      found_in_envelopes(
        bytes,
        plan_at(bytes, start),
        offers,
        envelopes,
        quantity,
        deadline,
        rows,
        reached,
        exact,
        extra,
      )
    }
  }
}

proof fn found_in_envelopes(
  bytes: [u8],
  plan: Plan,
  offers: [Offer],
  envelopes: Envelopes,
  quantity: Quantity,
  deadline: Int,
  rows: Int,
  reached: Int,
  exact: Order?,
  extra: Order?,
) {
  require Int.min_value() <= deadline <= Int.max_value()
  require envelopes.are_of(offers), stores(bytes, plan, offers, envelopes), are_simple(offers)
  require is_found(bytes, plan, quantity, deadline, rows, reached, exact, extra)

  claim is_right(Answer.of(exact, extra), offers, quantity, deadline)

  seen = seen_in(envelopes.pieces, envelopes.winners, rows - 1)
  prove is_in_order(bytes, plan.deadlines, plan.row_count)
    and is_in_order(bytes, plan.starts, plan.piece_count)
  prove is_row_for(envelopes.deadlines, rows - 1, deadline)
  at = row_start(plan.rows_start, plan.piece_count, rows - 1)
  prove every index in 0..seen.size {
    model.is_reached(seen[index], quantity)
        == (rows > 0 and index < reached and bit_at(bytes, at, index))
      and model.is_ahead(seen[index], quantity)
        == (rows > 0 and index >= reached and bit_at(bytes, at + half_row(plan.piece_count), index))
  }

  model.search_is_right(seen, offers, quantity, deadline, exact, extra)
}
