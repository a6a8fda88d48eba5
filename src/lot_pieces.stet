// Lists of pieces of lots, by rising quantity. Each list has one pack size, and at most one order
// of each quantity, so two lists are compared in a single pass.

part proofs/lot_pieces

import ./lots { Lot, cost_in, down_to_packs }
import ./offers { Quantity }
import ./rules { max_quantity }

// The orders from `first` to `last` of the lot at index `lot` among its item's.
pub data LotPiece { lot: Size, first: Quantity, last: Quantity }

// Returns the orders in `pieces` that the rival with the same quantity, if any, doesn't beat.
pub fn unbeaten(
  pieces: [LotPiece],
  rivals: [LotPiece],
  pack_size: Quantity,
  lots: [Lot],
) -> List<LotPiece> {
  proved require is_list(pieces, pack_size) and are_rising(rivals)
  proved require are_of(pieces, lots) and are_of(rivals, lots)

  claim is_list(result, pack_size)
  claim every quantity in 1..=max_quantity {
    quantity % pack_size != 0
      or lot_at(result, quantity) == unbeaten_at(pieces, rivals, lots, quantity)
  }

  var out = List<LotPiece>(), passed: Size = 0
  out.reserve(pieces.size)
  for at, piece in pieces {
    spec end = if at == 0 { 0 } else { pieces[at - 1].last }

    invariant is_unbeaten_to(out, pieces, rivals, pack_size, lots, end)
    invariant passed <= rivals.size and every gone in 0..passed { rivals[gone].last <= end }

    while passed < rivals.size and rivals[passed].last < piece.first { passed += 1 }

    add_unbeaten(edit out, piece, rivals, passed, pack_size, lots)
    proof piece_has_its_range(pieces, at)
  }

  out
}

// The first `passed` rivals are those that end before the piece.
inline fn add_unbeaten(
  edit out: List<LotPiece>,
  piece: LotPiece,
  rivals: [LotPiece],
  passed: Size,
  pack_size: Quantity,
  lots: [Lot],
) {
  proved require is_list(out, pack_size) and ends_by(out, piece.first - 1)
  proved require is_piece(piece, pack_size) and are_rising(rivals)
  proved require piece.lot < lots.size and are_of(rivals, lots)
  proved require passed <= rivals.size
    and every at, rival in rivals { (rival.last < piece.first) == (at < passed) }

  claim has_unbeaten(out, old out, piece, rivals, pack_size, lots, piece.last)

  // The piece's orders up to `done` have been kept or dropped.
  var done = piece.first - 1
  for at in passed..rivals.size {
    spec reached = if at == passed { piece.first - 1 } else { min(piece.last, rivals[at - 1].last) }

    invariant piece.first - 1 <= done <= reached
    invariant has_unbeaten(out, old out, piece, rivals, pack_size, lots, done)
    invariant every quantity in done + 1..=reached {
      not loses_to(lots[piece.lot], rivals, lots, quantity)
    }

    rival = rivals[at]
    if rival.first > piece.last { break }
    proof piece_has_its_range(rivals, at)
    (low, high) = (max(piece.first, rival.first), min(piece.last, rival.last))
    if beaten_range(lots[piece.lot], lots[rival.lot], low, high) is some((from, to)) {
      add_part(edit out, piece, done, from - 1, pack_size)
      done = to
    }
  }

  add_part(edit out, piece, done, piece.last, pack_size)
}

// Returns the winners, and the orders in `held` of the quantities that no winner has.
pub fn overlaid(held: [LotPiece], winners: [LotPiece], pack_size: Quantity) -> List<LotPiece> {
  proved require is_list(held, pack_size) and is_list(winners, pack_size)

  claim is_list(result, pack_size)
  claim every quantity in 1..=max_quantity {
    quantity % pack_size != 0 or lot_at(result, quantity) == overlaid_at(held, winners, quantity)
  }

  // The quantities up to `done` are settled.
  var out = List<LotPiece>(), next: Size = 0, done = 0
  out.reserve(held.size + winners.size)
  for at, piece in held {
    invariant is_overlaid_to(out, held, winners, pack_size, done)
      and has_passed(winners, next, done)
    invariant at == 0 or held[at - 1].last <= done

    while next < winners.size and winners[next].first <= piece.last {
      invariant is_overlaid_to(out, held, winners, pack_size, done)
        and has_passed(winners, next, done)
      invariant at == 0 or held[at - 1].last <= done

      winner = winners[next]
      proof piece_has_its_range(winners, next)

      add_part(edit out, piece, max(done, piece.first - 1), winner.first - 1, pack_size)
      out.push(winner)
      (next, done) = (next + 1, winner.last)
    }

    add_part(edit out, piece, max(done, piece.first - 1), piece.last, pack_size)
    done = max(done, piece.last)
  }

  for at in next..winners.size {
    spec end = if at == next { done } else { winners[at - 1].last }

    invariant is_overlaid_to(out, held, winners, pack_size, end)

    out.push(winners[at])
  }

  out
}

// Adds the piece's orders that are above `done` and at most `end`, if there are any.
inline fn add_part(
  edit out: List<LotPiece>,
  piece: LotPiece,
  done: Int,
  end: Int,
  pack_size: Quantity,
) {
  proved require is_list(out, pack_size) and is_piece(piece, pack_size) and ends_by(out, done)
  proved require piece.first - 1 <= done and end <= piece.last

  claim is_list(out, pack_size) and ends_by(out, max(done, end))
  claim every quantity in 1..=max_quantity {
    quantity % pack_size != 0
      or lot_at(out, quantity)
        == if done < quantity <= end { piece.lot } else { lot_at(old out, quantity) }
  }

  if end <= done { return }
  last = if end == piece.last { end } else { down_to_packs(end, pack_size) }
  if last <= done { return }
  first = if done < piece.first { piece.first } else { (done + 1).round_up(pack_size) }
  out.push(LotPiece { ..piece, first, last })
}

// The quantities in low..=high at which the rival's line wins.
inline fn beaten_range(
  lot: Lot,
  rival: Lot,
  low: Quantity,
  high: Quantity,
) -> (Quantity, Quantity)? {
  proved require low <= high

  claim if result is some((from, to)) { low <= from <= to <= high }
  claim every quantity in low..=high {
    wins(rival, lot, quantity) == (result is some((from, to)) and from <= quantity <= to)
  }

  (at_low, at_high) = (margin(lot, rival, low), margin(lot, rival, high))
  match (at_low >= 0, at_high >= 0) {
    (true, true) => (low, high)
    (true, false) => (low, low + Int(at_low / (rival.unit_price - lot.unit_price)))
    (false, true) => (high - Int(at_high / (lot.unit_price - rival.unit_price)), high)
    (false, false) => none
  }
}

// How much more the rival could charge for this quantity and still win. It's negative if it loses.
inline fn margin(lot: Lot, rival: Lot, quantity: Quantity) -> i128 {
  claim result == margin_at(lot, rival, quantity)

  wins_ties = (rival.terms.lead_days, rival.terms.offer) < (lot.terms.lead_days, lot.terms.offer)
  fee_margin = lot.terms.setup_fee - rival.terms.setup_fee - Int(not wins_ties)
  i128(lot.unit_price - rival.unit_price) * quantity + fee_margin
}
