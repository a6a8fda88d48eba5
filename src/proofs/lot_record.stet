// What a lot record means, and why it reads back as it was written. Here `bytes` always starts
// at the record.

part of lot_record

spec fn lots_shape(bytes: [u8]) -> Shape { shape_at(bytes, 1, 4) }
spec fn terms_shape(bytes: [u8]) -> Shape { shape_at(bytes, lots_shape(bytes).end(), 5) }
spec fn size_in(bytes: [u8]) -> Int { terms_shape(bytes).end() + 3 * lots_shape(bytes).count }

spec fn lot_cell(bytes: [u8], index: Int, column: Int) -> Int {
  lots_shape(bytes).cell(bytes, index, column)
}

spec fn terms_cell(bytes: [u8], index: Int, column: Int) -> Int {
  terms_shape(bytes).cell(bytes, lot_cell(bytes, index, 3), column)
}

spec fn is_sound_lot(bytes: [u8], index: Int) -> Bool {
  opaque

  pack_size = terms_cell(bytes, index, 4)
  lot_cell(bytes, index, 0) >= 1
    and lot_cell(bytes, index, 3) < terms_shape(bytes).count
    and terms_cell(bytes, index, 0) <= Size.largest()
    and pack_size >= 1
    and lot_cell(bytes, index, 1) % pack_size == 0
}

spec fn last_of(stored: Int, pack_size: Quantity) -> Int {
  claim if 0 <= stored <= max_quantity { 1 <= result <= max_quantity }

  if stored == 0 { max_quantity - max_quantity % pack_size } else { stored }
}

// The limits change nothing in a lot that's sound.
spec fn lot_in(bytes: [u8], index: Int) -> Lot {
  opaque

  pack_size = max(1, terms_cell(bytes, index, 4))
  Lot {
    first: max(1, lot_cell(bytes, index, 0)),
    last: last_of(lot_cell(bytes, index, 1), pack_size),
    unit_price: lot_cell(bytes, index, 2),
    terms: Terms {
      offer: min(terms_cell(bytes, index, 0), Size.largest()),
      supplier: terms_cell(bytes, index, 1),
      lead_days: terms_cell(bytes, index, 2),
      setup_fee: terms_cell(bytes, index, 3),
      pack_size,
    },
  }
}

spec fn lots_in(bytes: [u8]) -> [Lot] {
  range_list(0, lots_shape(bytes).count).map(index => lot_in(bytes, index))
}

// The record has `size` bytes, and each of its lots has numbers that fit their types.
pub spec fn is_sound(bytes: [u8], size: Int) -> Bool {
  is_grid(bytes, 1, 4, size)
    and is_grid(bytes, lots_shape(bytes).end(), 5, size)
    and size_in(bytes) == size
    and every index in 0..lots_shape(bytes).count { is_sound_lot(bytes, index) }
}

// Whatever a search reads is in the bytes.
pub spec fn can_search(bytes: [u8]) -> Bool {
  is_sound(bytes, size_in(bytes)) and size_in(bytes) + overrun <= bytes.size
}

spec fn LotRecord.is_read(self) -> Bool {
  can_search(@bytes)
    and @lots.follows(lots_shape(@bytes))
    and @terms.follows(terms_shape(@bytes))
    and @keys_start == terms_shape(@bytes).end()
}

spec fn has_keys(bytes: [u8], start: Int, lots: [Lot]) -> Bool {
  0 <= start <= bytes.size - 3 * lots.size and every index, lot in lots {
    bytes[start + index] == key_of(lot.terms.lead_days)
      and bytes[start + lots.size + index] == key_of(lot.first)
      and bytes[start + 2 * lots.size + index] == key_of(lot.last)
  }
}

spec fn are_best_first(lots: [Lot]) -> Bool {
  every later in 0..lots.size {
    every index in 0..later {
      rank_in(lots[index], lots[index].first).is_at_most(rank_in(lots[later], lots[later].first))
    }
  }
}

// The keys are the lots' own, and the lots are in order. Loading doesn't check this.
spec fn is_indexed(bytes: [u8]) -> Bool {
  opaque

  has_keys(bytes, terms_shape(bytes).end(), lots_in(bytes)) and are_best_first(lots_in(bytes))
}

// The record has the lots of these offers.
pub spec fn holds(bytes: [u8], offers: [Offer]) -> Bool {
  opaque

  is_indexed(bytes) and are_lots_of(lots_in(bytes), offers)
}

// These bytes are just the record of these offers.
pub spec fn is_record(bytes: [u8], offers: [Offer]) -> Bool {
  bytes.first() == mark and is_sound(bytes, bytes.size) and holds(bytes, offers)
}

proof fn parts_are_in_order(bytes: [u8], size: Int) {
  require is_sound(bytes, size)

  claim 0 <= lots_shape(bytes).count <= lots_shape(bytes).end() <= terms_shape(bytes).end() <= size
}

// Only the record's own bytes matter.
pub proof fn stays(bytes: [u8], more: [u8], offers: [Offer]) {
  require is_record(bytes, offers), bytes.is_prefix_of(more)

  claim is_sound(more, bytes.size) and holds(more, offers)

  parts_are_in_order(bytes, bytes.size)
  grid_stays(bytes, more, 1, 4, bytes.size)
  grid_stays(bytes, more, lots_shape(bytes).end(), 5, bytes.size)
  prove every index in 0..lots_shape(bytes).count {
    is_sound_lot(more, index) and lot_in(more, index) == lot_in(bytes, index)
  } by {
    prove is_sound_lot(bytes, index)
  }

  prove lots_in(more) == lots_in(bytes)
  prove is_indexed(more)
}

// Writing

spec fn is_row_of(row: LotRow, terms_rows: [TermsRow], lot: Lot) -> Bool {
  row[0] == lot.first
    and last_of(row[1], lot.terms.pack_size) == lot.last
    and row[2] == lot.unit_price
    and terms_rows.get(row[3]) is some(terms)
    and terms[0] == lot.terms.offer
    and terms[1] == lot.terms.supplier
    and terms[2] == lot.terms.lead_days
    and terms[3] == lot.terms.setup_fee
    and terms[4] == lot.terms.pack_size
}

spec fn are_rows_of(lot_rows: [LotRow], terms_rows: [TermsRow], lots: [Lot]) -> Bool {
  lot_rows.size == lots.size
    and every index, lot in lots { is_row_of(lot_rows[index], terms_rows, lot) }
}

proof fn parts_are_whole(
  with_lots: [u8],
  with_terms: [u8],
  bytes: [u8],
  lots: [Lot],
  lot_rows: [LotRow],
  terms_rows: [TermsRow],
  offers: [Offer],
) {
  require are_lots_of(lots, offers), are_best_first(lots), are_rows_of(lot_rows, terms_rows, lots)
  require with_lots.is_prefix_of(with_terms), with_terms.is_prefix_of(bytes)
  require is_just_grid(with_lots, 1, lot_rows), is_just_grid(with_terms, with_lots.size, terms_rows)
  require bytes.size == with_terms.size + 3 * lots.size, has_keys(bytes, with_terms.size, lots)

  claim is_sound(bytes, bytes.size) and holds(bytes, offers)

  grid_stays(with_lots, bytes, 1, 4, with_lots.size)
  grid_stays(with_terms, bytes, with_lots.size, 5, with_terms.size)
  prove every index in 0..lots.size {
    is_sound_lot(bytes, index) and lot_in(bytes, index) == lots[index]
  } by {
    row = lot_rows[index]
    prove is_row_of(row, terms_rows, lots[index]) and is_offered(lots[index], offers)
    prove every column in 0..4 { lot_cell(bytes, index, column) == row[column] }
    prove every column in 0..5 {
      terms_cell(bytes, index, column) == terms_rows[row[3]][column]
    }
  }

  prove lots_in(bytes) == lots
}
