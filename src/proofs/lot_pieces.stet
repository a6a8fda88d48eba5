// What a list of pieces says about each quantity.

part of lot_pieces

// The rival's order of this quantity is cheaper. Or they tie, and it's sooner, or then listed
// first.
pub spec fn wins(rival: Lot, lot: Lot, quantity: Int) -> Bool {
  (cost_in(rival, quantity), Int(rival.terms.lead_days), Int(rival.terms.offer))
    < (cost_in(lot, quantity), Int(lot.terms.lead_days), Int(lot.terms.offer))
}

// The index of the lot that has a piece at this quantity.
pub spec fn lot_at(pieces: [LotPiece], quantity: Int) -> Size? {
  claim if result is some(lot) {
    any piece in pieces { piece.lot == lot and piece.first <= quantity <= piece.last }
  }

  top = pieces.last() else return none
  if top.first <= quantity <= top.last {
    top.lot
  } else {
    lot_at(pieces[..pieces.size - 1], quantity)
  }
}

pub spec fn is_piece(piece: LotPiece, pack_size: Quantity) -> Bool {
  piece.first <= piece.last and piece.first % pack_size == 0 and piece.last % pack_size == 0
}

pub spec fn are_rising(pieces: [LotPiece]) -> Bool {
  (every piece in pieces { piece.first <= piece.last }) and every later in 0..pieces.size {
    every at in 0..later { pieces[at].last < pieces[later].first }
  }
}

pub spec fn is_list(pieces: [LotPiece], pack_size: Quantity) -> Bool {
  are_rising(pieces) and every piece in pieces { is_piece(piece, pack_size) }
}

pub spec fn are_of(pieces: [LotPiece], lots: [Lot]) -> Bool {
  every piece in pieces { piece.lot < lots.size }
}

pub proof fn piece_has_its_range(pieces: [LotPiece], at: Int) {
  require are_rising(pieces), 0 <= at < pieces.size

  claim every quantity in pieces[at].first..=pieces[at].last {
    lot_at(pieces, quantity) == pieces[at].lot
  }
}

// One of the rivals beats the lot's order of this quantity.
pub spec fn loses_to(lot: Lot, rivals: [LotPiece], lots: [Lot], quantity: Int) -> Bool {
  lot_at(rivals, quantity) is some(index)
    and lots.get(index) is some(rival)
    and wins(rival, lot, quantity)
}

pub spec fn unbeaten_at(
  pieces: [LotPiece],
  rivals: [LotPiece],
  lots: [Lot],
  quantity: Int,
) -> Size? {
  index = try lot_at(pieces, quantity)
  if loses_to(try lots.get(index), rivals, lots, quantity) { none } else { index }
}

pub spec fn overlaid_at(held: [LotPiece], winners: [LotPiece], quantity: Int) -> Size? {
  lot_at(winners, quantity) else lot_at(held, quantity)
}

spec fn ends_by(pieces: [LotPiece], end: Int) -> Bool {
  every piece in pieces { piece.last <= end }
}

// `out` is the answer of `unbeaten` for the quantities up to `end`.
spec fn is_unbeaten_to(
  out: [LotPiece],
  pieces: [LotPiece],
  rivals: [LotPiece],
  pack_size: Quantity,
  lots: [Lot],
  end: Int,
) -> Bool {
  is_list(out, pack_size) and ends_by(out, end) and every quantity in 1..=end {
    quantity % pack_size != 0
      or lot_at(out, quantity) == unbeaten_at(pieces, rivals, lots, quantity)
  }
}

// `out` is `before` and then the piece's unbeaten orders up to `end`.
spec fn has_unbeaten(
  out: [LotPiece],
  before: [LotPiece],
  piece: LotPiece,
  rivals: [LotPiece],
  pack_size: Quantity,
  lots: [Lot],
  end: Int,
) -> Bool {
  piece.lot < lots.size
    and is_list(out, pack_size)
    and ends_by(out, end)
    and every quantity in 1..=max_quantity {
      is_kept =
        piece.first <= quantity <= end and not loses_to(lots[piece.lot], rivals, lots, quantity)
      quantity % pack_size != 0
        or lot_at(out, quantity) == if is_kept { piece.lot } else { lot_at(before, quantity) }
    }
}

// The first `count` pieces end by `end`, and the rest begin past it.
spec fn has_passed(pieces: [LotPiece], count: Int, end: Int) -> Bool {
  0 <= end <= max_quantity
    and 0 <= count <= pieces.size
    and (count == 0 or pieces[count - 1].last <= end)
    and (count == pieces.size or end < pieces[count].first)
}

// `out` is the answer of `overlaid` for the quantities up to `end`.
spec fn is_overlaid_to(
  out: [LotPiece],
  held: [LotPiece],
  winners: [LotPiece],
  pack_size: Quantity,
  end: Int,
) -> Bool {
  is_list(out, pack_size) and ends_by(out, end) and every quantity in 1..=end {
    quantity % pack_size != 0 or lot_at(out, quantity) == overlaid_at(held, winners, quantity)
  }
}

spec fn margin_at(lot: Lot, rival: Lot, quantity: Int) -> Int {
  wins_ties = (rival.terms.lead_days, rival.terms.offer) < (lot.terms.lead_days, lot.terms.offer)
  cost_in(lot, quantity) - cost_in(rival, quantity) - if wins_ties { 0 } else { 1 }
}
