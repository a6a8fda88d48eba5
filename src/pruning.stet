// Drops the orders that no lookup can name, since another offer beats them with the same quantity
// and is no later. Only a rival whose packs divide a lot's takes all of its quantities.
//
// Offers take turns by lead time and then by pack size, so all of a lot's rivals have had their
// turn by the end of its own, however they were listed. It only has to face the best of them at
// each quantity, and those are kept in one list for each pack size.

part proofs/pruning

import ./lot_pieces {
  LotPiece, is_list, loses_to, lot_at, overlaid, overlaid_at, piece_has_its_range, unbeaten,
  unbeaten_at, wins,
}
import ./lots {
  Lot, are_all_lots_of, are_lots_of, cost_in, down_to_packs, is_in, is_offered, is_outdone,
}
import ./offers { Days, Offer, Quantity }
import ./rules { always_beats, beats, can_order, charge, is_beaten, max_quantity, takes }

data Turn { lead_days: Days, pack_size: Quantity }

// The lots in start..end have one turn, and each begins past the one before, as one offer's do.
data Run { turn: Turn, start: Size, end: Size }

// The best orders of the turns so far that have this pack size.
data Front { pack_size: Quantity, pieces: List<LotPiece> }

// Cuts such orders off the ends of each lot, and drops a lot that has no others. Those in the
// middle of a lot are left, since splitting it would take more room.
pub fn pruned(lots: [Lot], offers: ProofOnly<List<Offer>>) -> List<Lot> {
  proved require are_all_lots_of(lots, offers)

  claim are_lots_of(result, offers)
  claim every lot in result { not is_beaten(offers, lot.terms.offer) }

  var runs = runs_of(lots)
  runs.sort_by(run => (run.turn.lead_days, run.turn.pack_size))
  prove are_runs_of(runs, lots) and are_by_turn(runs) and are_whole(lots)

  // For each lot, from its first order that's unbeaten to its last.
  var spans: List<LotPiece?> = List.filled(lots.size, none), fronts = List<Front>(), start: Size = 0
  proof nothing_is_done(spans, fronts, runs, lots)
  for at, run in runs {
    invariant is_done_up_to(spans, fronts, runs, lots, start)

    if runs.get(at + 1)?.turn == run.turn { continue }
    proof turn_is_whole(runs, lots, start, at + 1)
    take_turn(edit spans, edit fronts, runs[start..=at], run.turn, lots)
    proof next_turn(spans, fronts, runs, lots, at + 1)
    start = at + 1
  }

  kept = cut_to(spans, lots)
  proof kept_are_right(kept, spans, fronts, lots, offers)
  kept
}

inline fn turn_of(lot: Lot) -> Turn {
  Turn { lead_days: lot.terms.lead_days, pack_size: lot.terms.pack_size }
}

fn runs_of(lots: [Lot]) -> List<Run> {
  proved require are_whole(lots)

  claim are_runs_of(result, lots)

  var runs = List<Run>(), start: Size = 0
  runs.reserve(lots.size)
  for at, lot in lots {
    invariant every index in 0..start { is_in_a_run(runs, index) }

    if lots.get(at + 1) is some(next) and lot.last < next.first and turn_of(next) == turn_of(lot) {
      continue
    }

    runs.push(Run { turn: turn_of(lot), start, end: at + 1 })
    start = at + 1
  }

  runs
}

// `runs` are all of the turn's.
inline fn take_turn(
  edit spans: [LotPiece?],
  edit fronts: List<Front>,
  runs: [Run],
  turn: Turn,
  lots: [Lot],
) {
  proved require is_done_before(spans, fronts, lots, turn.lead_days, turn.pack_size)
  proved require are_whole(lots) and are_in_turn(runs, turn, lots) and has_turn(runs, turn, lots)

  claim is_done_before(spans, fronts, lots, turn.lead_days, turn.pack_size + 1)

  best = best_of(runs, turn, lots)
  spec all_best = best
  winners = past_fronts(best, turn, fronts, lots)
  proof rest_are_winners(winners, all_best, fronts, lots, turn)
  proof winners_are_spans(winners, fronts, lots, turn)
  widen(edit spans, winners, proof_only(lots))
  proof turn_is_spanned(spans, old spans, winners, fronts, lots, turn)
  spec all_winners = winners
  if not winners.is_empty() { add_to_front(edit fronts, winners, turn, proof_only(lots)) }
  proof turn_is_matched(fronts, old fronts, all_winners, lots, turn)
}

// The best order of each quantity in these runs. Halving them keeps thousands of offers from each
// facing all the others.
fn best_of(runs: [Run], turn: Turn, lots: [Lot]) -> List<LotPiece> {
  proved require are_whole(lots) and are_in_turn(runs, turn, lots)
  decreases runs.size

  claim terminates
  claim are_from_turn(result, lots, turn) and is_best_of(result, runs, lots)

  if runs is [run] {
    return List.filled_by(run.end - run.start, at => {
      lot = run.start + at
      LotPiece { lot, first: lots[lot].first, last: lots[lot].last }
    })
  }

  half = runs.size / 2

  // allow(deep-input): each call has half of the runs.
  (left, right) = (best_of(runs[..half], turn, lots), best_of(runs[half..], turn, lots))
  proof pieces_are_of(left, lots, turn.pack_size, turn.lead_days, turn.lead_days)
  proof pieces_are_of(right, lots, turn.pack_size, turn.lead_days, turn.lead_days)
  rest = unbeaten(right, left, turn.pack_size, lots)
  best = overlaid(left, rest, turn.pack_size)
  proof halves_join(best, left, right, rest, runs, half, turn, lots)
  best
}

// The orders that no earlier turn beats.
fn past_fronts(
  take pieces: List<LotPiece>,
  turn: Turn,
  fronts: [Front],
  lots: [Lot],
) -> List<LotPiece> {
  proved require are_from_turn(pieces, lots, turn) and are_fronts(fronts, lots, turn.lead_days)

  claim are_from_turn(result, lots, turn)
    and are_past(result, old pieces, fronts, lots, turn.pack_size)

  for at, front in fronts {
    invariant are_from_turn(pieces, lots, turn)
      and are_past(pieces, old pieces, fronts[..at], lots, turn.pack_size)

    if pieces.is_empty() { break }
    if turn.pack_size % front.pack_size == 0 {
      proof pieces_are_of(front.pieces, lots, front.pack_size, 0, turn.lead_days)
      pieces = unbeaten(pieces, front.pieces, turn.pack_size, lots)
    }
  }

  pieces
}

inline fn widen(edit spans: [LotPiece?], winners: [LotPiece], lots: ProofOnly<List<Lot>>) {
  proved require are_spans(spans, lots) and every piece in winners { is_span(piece, lots) }

  claim are_spans(spans, lots) and are_wider(spans, old spans)
  claim every piece in winners { spans_have(spans, piece.lot, piece.first, piece.last) }

  for piece in winners {
    span = spans[piece.lot] else piece
    spans[piece.lot] = LotPiece {
      ..piece,
      first: min(span.first, piece.first),
      last: max(span.last, piece.last),
    }
  }
}

inline fn add_to_front(
  edit fronts: List<Front>,
  take winners: List<LotPiece>,
  turn: Turn,
  lots: ProofOnly<List<Lot>>,
) {
  proved require are_fronts(fronts, lots, turn.lead_days) and are_from_turn(winners, lots, turn)

  claim are_fronts(fronts, lots, turn.lead_days)
    and have_winners(fronts, old fronts, old winners, turn.pack_size)

  if fronts.find_where(front => front.pack_size == turn.pack_size) is some(own) {
    fronts[own].pieces = overlaid(fronts[own].pieces, winners, turn.pack_size)
  } else {
    fronts.push(Front { pack_size: turn.pack_size, pieces: winners })
  }
}

// Usual breaks and minimums fit in two bytes, but a cut at a rival's stock may not. That would add
// a byte to every lot of the record, so if only a few would be cut so far, they're cut less.
const short_quantity = 65_535
const few_lots = 8

fn cut_to(spans: [LotPiece?], lots: [Lot]) -> List<Lot> {
  proved require are_whole(lots) and are_spans(spans, lots)

  claim are_cut_to(result, spans, lots)

  are_few_long =
    spans.count(found => found is some(span) and span.first > short_quantity) <= few_lots
  var kept = List<Lot>()
  kept.reserve(lots.size)
  for at, lot in lots {
    invariant are_cut_to(kept, spans[..at], lots)

    span = spans[at] else continue
    first = if are_few_long and lot.first <= short_quantity < span.first {
      down_to_packs(short_quantity, lot.terms.pack_size)
    } else {
      span.first
    }

    kept.push(Lot { ..lot, first, last: span.last })
  }

  kept
}
