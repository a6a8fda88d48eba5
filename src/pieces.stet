// Lists of pieces of lots, by rising quantity. Each list has one pack size, and at most one order
// of each quantity, so two lists are compared in a single pass.

import ./lots { Lot, down_to_packs }
import ./offers { Quantity }

// The orders from `first` to `last` of the lot at index `lot` among its item's.
pub data Piece { lot: Size, first: Quantity, last: Quantity }

// Returns the orders in `pieces` that the rival with the same quantity, if any, doesn't beat.
pub fn unbeaten(pieces: [Piece], rivals: [Piece], pack_size: Quantity, lots: [Lot]) -> List<Piece> {
  var out = List<Piece>(), passed: Size = 0
  out.reserve(pieces.size)
  for piece in pieces {
    while passed < rivals.size and rivals[passed].last < piece.first { passed += 1 }

    // The piece's orders up to `done` have been kept or dropped.
    var done = piece.first - 1
    for rival in rivals[passed..] {
      if rival.first > piece.last { break }
      (low, high) = (max(piece.first, rival.first), min(piece.last, rival.last))
      if beaten_range(lots[piece.lot], lots[rival.lot], low, high) is some((from, to)) {
        add_part(edit out, piece, done, from - 1, pack_size)
        done = to
      }
    }

    add_part(edit out, piece, done, piece.last, pack_size)
  }

  out
}

// Returns the winners, and the orders in `held` of the quantities that no winner has.
pub fn overlaid(held: [Piece], winners: [Piece], pack_size: Quantity) -> List<Piece> {
  var out = List<Piece>(), next: Size = 0, done = 0
  out.reserve(held.size + winners.size)
  for piece in held {
    while next < winners.size and winners[next].first <= piece.last {
      add_part(edit out, piece, max(done, piece.first - 1), winners[next].first - 1, pack_size)
      out.push(winners[next])
      done = winners[next].last
      next += 1
    }

    add_part(edit out, piece, max(done, piece.first - 1), piece.last, pack_size)
  }

  out.extend(winners[next..])
  out
}

// Adds the piece's orders that are above `done` and at most `end`, if there are any.
inline fn add_part(edit out: List<Piece>, piece: Piece, done: Int, end: Int, pack_size: Quantity) {
  if end <= done { return }
  last = if end == piece.last { end } else { down_to_packs(end, pack_size) }
  if last <= done { return }
  first = if done < piece.first { piece.first } else { (done + 1).round_up(pack_size) }
  out.push(Piece { ..piece, first, last })
}

// The quantities in low..=high at which the rival's line wins.
inline fn beaten_range(
  lot: Lot,
  rival: Lot,
  low: Quantity,
  high: Quantity,
) -> (Quantity, Quantity)? {
  (at_low, at_high) = (margin(lot, rival, low), margin(lot, rival, high))
  match (at_low >= 0, at_high >= 0) {
    (true, true) => (low, high)
    (true, false) => (low, low + Int(at_low / (rival.unit_price - lot.unit_price)))
    (false, true) => (high - Int(at_high / (lot.unit_price - rival.unit_price)), high)
    (false, false) => none
  }
}

// How much more the rival could charge for this quantity and still win. It's negative if it loses.
inline fn margin(lot: Lot, rival: Lot, quantity: Quantity) -> i128 {
  wins_ties = (rival.terms.lead_days, rival.terms.offer) < (lot.terms.lead_days, lot.terms.offer)
  fee_margin = lot.terms.setup_fee - rival.terms.setup_fee - Int(not wins_ties)
  i128(lot.unit_price - rival.unit_price) * quantity + fee_margin
}
