// Drops the orders that no lookup can name, since another offer beats them with the same quantity
// and is no later. Only a rival whose packs divide a lot's takes all of its quantities.
//
// Offers take turns by lead time and then by pack size, so all of a lot's rivals have had their
// turn by the end of its own, however they were listed. It only has to face the best of them at
// each quantity, and those are kept in one list for each pack size.

import ./lots { Lot, are_lots_of, down_to_packs }
import ./offers { Days, Offer, Quantity }
import ./pieces { Piece, overlaid, unbeaten }

data Turn { lead_days: Days, pack_size: Quantity }

// The lots in start..end have one turn, and each begins past the one before, as one offer's do.
data Run { turn: Turn, start: Size, end: Size }

// The best orders of the turns so far that have this pack size.
data Front { pack_size: Quantity, pieces: List<Piece> }

// Cuts such orders off the ends of each lot, and drops a lot that has no others. Those in the
// middle of a lot are left, since splitting it would take more room.
pub fn pruned(lots: [Lot], offers: ProofOnly<List<Offer>>) -> List<Lot> {
  proved require are_lots_of(lots, offers)

  claim are_lots_of(result, offers)

  var runs = runs_of(lots)
  runs.sort_by(run => (run.turn.lead_days, run.turn.pack_size))

  // For each lot, from its first order that's unbeaten to its last.
  var spans: List<Piece?> = List.filled(lots.size, none), fronts = List<Front>()
  for rivals in runs.chunks_by(run => run.turn) {
    pack_size = rivals[0].turn.pack_size
    winners = past_fronts(best_of(rivals, pack_size, lots), pack_size, fronts, lots)
    if winners.is_empty() { continue }
    for piece in winners {
      spans[piece.lot] = Piece { ..piece, first: spans[piece.lot]?.first else piece.first }
    }

    if edit fronts.first_where(front => front.pack_size == pack_size) is some(own) {
      own.pieces = overlaid(own.pieces, winners, pack_size)
    } else {
      fronts.push(Front { pack_size, pieces: winners })
    }
  }

  cut_to(spans.filter_map(span => span), lots)
}

// Usual breaks and minimums fit in two bytes, but a cut at a rival's stock may not. That would add
// a byte to every lot of the record, so if only a few would be cut so far, they're cut less.
const short_quantity = 65_535
const few_lots = 8

fn cut_to(spans: [Piece], lots: [Lot]) -> List<Lot> {
  are_few_long = spans.count(span => span.first > short_quantity) <= few_lots
  spans.map(span => {
    lot = lots[span.lot]
    first = if are_few_long and lot.first <= short_quantity < span.first {
      down_to_packs(short_quantity, lot.terms.pack_size)
    } else {
      span.first
    }

    Lot { ..lot, first, last: span.last }
  })
}

inline fn turn_of(lot: Lot) -> Turn {
  Turn { lead_days: lot.terms.lead_days, pack_size: lot.terms.pack_size }
}

fn runs_of(lots: [Lot]) -> List<Run> {
  var runs = List<Run>(), start: Size = 0
  runs.reserve(lots.size)
  for at, lot in lots {
    if lots.get(at + 1) is some(next) and lot.last < next.first and turn_of(next) == turn_of(lot) {
      continue
    }

    runs.push(Run { turn: turn_of(lot), start, end: at + 1 })
    start = at + 1
  }

  runs
}

// The best order of each quantity in these runs. Halving them keeps thousands of offers from each
// facing all the others.
fn best_of(runs: [Run], pack_size: Quantity, lots: [Lot]) -> List<Piece> {
  claim terminates

  if runs is [run] {
    return List.filled_by(run.end - run.start, at => {
      lot = run.start + at
      Piece { lot, first: lots[lot].first, last: lots[lot].last }
    })
  }

  half = runs.size / 2
  (left, right) = (best_of(runs[..half], pack_size, lots), best_of(runs[half..], pack_size, lots))
  overlaid(left, unbeaten(right, left, pack_size, lots), pack_size)
}

// The orders that no earlier turn beats.
fn past_fronts(
  take pieces: List<Piece>,
  pack_size: Quantity,
  fronts: [Front],
  lots: [Lot],
) -> List<Piece> {
  for front in fronts {
    if pieces.is_empty() { break }
    if pack_size % front.pack_size == 0 { pieces = unbeaten(pieces, front.pieces, pack_size, lots) }
  }

  pieces
}
