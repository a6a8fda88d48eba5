// Why pruning keeps just the lots that have an order which no rival beats.

part of pruning

spec fn has_order(lot: Lot, quantity: Int) -> Bool {
  lot.first <= quantity <= lot.last and quantity % lot.terms.pack_size == 0
}

spec fn are_whole(lots: [Lot]) -> Bool {
  every lot in lots { has_order(lot, lot.first) and has_order(lot, lot.last) }
}

spec fn divides(small: Quantity, large: Int) -> Bool { large % small == 0 }

// The rival has the same order no later, and beats the lot with it.
spec fn is_rival(rival: Lot, lot: Lot, quantity: Int) -> Bool {
  rival.terms.lead_days <= lot.terms.lead_days
    and divides(rival.terms.pack_size, lot.terms.pack_size)
    and has_order(rival, quantity)
    and wins(rival, lot, quantity)
}

spec fn is_unbeaten(lots: [Lot], lot: Lot, quantity: Int) -> Bool {
  has_order(lot, quantity) and every rival in lots { not is_rival(rival, lot, quantity) }
}

// Its turn comes before that of this lead time and pack size.
spec fn is_before(turn: Turn, days: Int, pack_size: Int) -> Bool {
  (Int(turn.lead_days), Int(turn.pack_size)) < (days, pack_size)
}

spec fn is_run(run: Run, lots: [Lot]) -> Bool {
  run.start < run.end <= lots.size
    and (every at in run.start..run.end { turn_of(lots[at]) == run.turn })
    and every later in run.start..run.end {
      every at in run.start..later { lots[at].last < lots[later].first }
    }
}

spec fn is_in_a_run(runs: [Run], index: Int) -> Bool {
  any run in runs { run.start <= index < run.end }
}

spec fn are_runs_of(runs: [Run], lots: [Lot]) -> Bool {
  (every run in runs { is_run(run, lots) })
    and every index in 0..lots.size { is_in_a_run(runs, index) }
}

spec fn are_by_turn(runs: [Run]) -> Bool {
  every later in 0..runs.size {
    every at in 0..later {
      not is_before(runs[later].turn, runs[at].turn.lead_days, runs[at].turn.pack_size)
    }
  }
}

spec fn are_in_turn(runs: [Run], turn: Turn, lots: [Lot]) -> Bool {
  runs.size > 0 and every run in runs { is_run(run, lots) and run.turn == turn }
}

spec fn has_turn(runs: [Run], turn: Turn, lots: [Lot]) -> Bool {
  every index, lot in lots { turn_of(lot) != turn or is_in_a_run(runs, index) }
}

// A turn begins at this run, or there are no more.
spec fn is_boundary(runs: [Run], at: Int) -> Bool {
  at == 0 or at == runs.size or (0 < at < runs.size and runs[at - 1].turn != runs[at].turn)
}

proof fn turn_is_whole(runs: [Run], lots: [Lot], start: Int, end: Int) {
  require are_runs_of(runs, lots),
    are_by_turn(runs),
    is_boundary(runs, start),
    is_boundary(runs, end)
  require start < end, runs[start].turn == runs[end - 1].turn

  claim are_in_turn(runs[start..end], runs[start].turn, lots)
  claim has_turn(runs[start..end], runs[start].turn, lots)
}

// The lot that the pieces name at this quantity.
spec fn named(pieces: [LotPiece], lots: [Lot], quantity: Int) -> Lot? {
  lots.get(try lot_at(pieces, quantity))
}

// The pieces have an order of this quantity that the lot's doesn't beat.
spec fn matches(pieces: [LotPiece], lots: [Lot], lot: Lot, quantity: Int) -> Bool {
  named(pieces, lots, quantity) is some(own) and not wins(lot, own, quantity)
}

// Each order in the pieces is one of a lot with this pack size, that takes first_day..=last_day.
spec fn are_from(
  pieces: [LotPiece],
  lots: [Lot],
  pack_size: Quantity,
  first_day: Int,
  last_day: Int,
) -> Bool {
  is_list(pieces, pack_size) and every quantity in 1..=max_quantity {
    if divides(pack_size, quantity) and lot_at(pieces, quantity) is some(index) {
      lots.get(index) is some(lot)
        and has_order(lot, quantity)
        and lot.terms.pack_size == pack_size
        and first_day <= lot.terms.lead_days <= last_day
    }
  }
}

spec fn are_from_turn(pieces: [LotPiece], lots: [Lot], turn: Turn) -> Bool {
  are_from(pieces, lots, turn.pack_size, turn.lead_days, turn.lead_days)
}

proof fn pieces_are_of(
  pieces: [LotPiece],
  lots: [Lot],
  pack_size: Quantity,
  first_day: Int,
  last_day: Int,
) {
  require are_from(pieces, lots, pack_size, first_day, last_day)

  claim every at in 0..pieces.size { pieces[at].lot < lots.size } by {
    piece_has_its_range(pieces, at)
  }
}

spec fn matches_all(pieces: [LotPiece], lots: [Lot], lot: Lot) -> Bool {
  every quantity in 1..=max_quantity {
    not has_order(lot, quantity) or matches(pieces, lots, lot, quantity)
  }
}

spec fn is_best_of(pieces: [LotPiece], runs: [Run], lots: [Lot]) -> Bool {
  every index, lot in lots {
    not is_in_a_run(runs, index) or matches_all(pieces, lots, lot)
  }
}

proof fn halves_join(
  best: [LotPiece],
  left: [LotPiece],
  right: [LotPiece],
  rest: [LotPiece],
  runs: [Run],
  half: Int,
  turn: Turn,
  lots: [Lot],
) {
  require 0 <= half <= runs.size, are_in_turn(runs, turn, lots)
  require are_from_turn(left, lots, turn), is_best_of(left, runs[..half], lots)
  require are_from_turn(right, lots, turn), is_best_of(right, runs[half..], lots)
  require is_list(best, turn.pack_size), is_overlaid(best, left, rest, turn.pack_size)
  require every quantity in 1..=max_quantity {
    not divides(turn.pack_size, quantity)
      or lot_at(rest, quantity) == unbeaten_at(right, left, lots, quantity)
  }

  claim are_from_turn(best, lots, turn) and is_best_of(best, runs, lots)
}

// Fronts

spec fn are_fronts(fronts: [Front], lots: [Lot], days: Int) -> Bool {
  every front in fronts { are_from(front.pieces, lots, front.pack_size, 0, days) }
}

spec fn is_matched(fronts: [Front], lots: [Lot], lot: Lot, quantity: Int) -> Bool {
  any front in fronts {
    divides(front.pack_size, lot.terms.pack_size) and matches(front.pieces, lots, lot, quantity)
  }
}

// The fronts stand for every order whose turn has passed.
spec fn match_before(fronts: [Front], lots: [Lot], days: Int, pack_size: Int) -> Bool {
  every lot in lots {
    every quantity in 1..=max_quantity {
      if is_before(turn_of(lot), days, pack_size) and has_order(lot, quantity) {
        is_matched(fronts, lots, lot, quantity)
      }
    }
  }
}

spec fn loses_to_any(lot: Lot, fronts: [Front], lots: [Lot], quantity: Int) -> Bool {
  any front in fronts {
    divides(front.pack_size, lot.terms.pack_size) and loses_to(lot, front.pieces, lots, quantity)
  }
}

// `rest` has the orders in `pieces` that none of the fronts beats.
spec fn are_past(
  rest: [LotPiece],
  pieces: [LotPiece],
  fronts: [Front],
  lots: [Lot],
  pack_size: Quantity,
) -> Bool {
  every quantity in 1..=max_quantity {
    is_lost =
      named(pieces, lots, quantity) is some(lot) and loses_to_any(lot, fronts, lots, quantity)
    not divides(pack_size, quantity)
      or lot_at(rest, quantity) == if is_lost { none } else { lot_at(pieces, quantity) }
  }
}

// No rival beats a winner, and each other order of the turn is no better than a winner or loses to
// a front.
spec fn are_winners(winners: [LotPiece], fronts: [Front], lots: [Lot], turn: Turn) -> Bool {
  are_from_turn(winners, lots, turn)
    and (every quantity in 1..=max_quantity {
      if divides(turn.pack_size, quantity) and named(winners, lots, quantity) is some(lot) {
        is_unbeaten(lots, lot, quantity)
      }
    })
    and every lot in lots {
      every quantity in 1..=max_quantity {
        if turn_of(lot) == turn and has_order(lot, quantity) {
          matches(winners, lots, lot, quantity) or loses_to_any(lot, fronts, lots, quantity)
        }
      }
    }
}

proof fn rest_are_winners(
  winners: [LotPiece],
  best: [LotPiece],
  fronts: [Front],
  lots: [Lot],
  turn: Turn,
) {
  require match_before(fronts, lots, turn.lead_days, turn.pack_size)
  require are_from_turn(best, lots, turn), are_from_turn(winners, lots, turn)
  require every lot in lots { turn_of(lot) != turn or matches_all(best, lots, lot) }
  require are_past(winners, best, fronts, lots, turn.pack_size)

  claim are_winners(winners, fronts, lots, turn)

  prove every quantity in 1..=max_quantity {
    if divides(turn.pack_size, quantity) and named(winners, lots, quantity) is some(lot) {
      is_unbeaten(lots, lot, quantity)
    }
  } by {
    if named(winners, lots, quantity) is some(lot) {
      prove every rival in lots {
        if is_rival(rival, lot, quantity) { false }
      }
    }
  }
}

// The turn's front has its winners, and no front is worse than it was.
spec fn have_winners(
  fronts: [Front],
  before: [Front],
  winners: [LotPiece],
  pack_size: Quantity,
) -> Bool {
  before.size <= fronts.size
    and (every at, front in before {
      fronts[at] == front
        or (front.pack_size == pack_size == fronts[at].pack_size
          and is_overlaid(fronts[at].pieces, front.pieces, winners, pack_size))
    })
    and any front in fronts {
      front.pack_size == pack_size and every quantity in 1..=max_quantity {
        if divides(pack_size, quantity) and lot_at(winners, quantity) is some(index) {
          lot_at(front.pieces, quantity) == index
        }
      }
    }
}

spec fn is_overlaid(
  pieces: [LotPiece],
  held: [LotPiece],
  winners: [LotPiece],
  pack_size: Quantity,
) -> Bool {
  every quantity in 1..=max_quantity {
    not divides(pack_size, quantity)
      or lot_at(pieces, quantity) == overlaid_at(held, winners, quantity)
  }
}

proof fn stays_matched(
  fronts: [Front],
  before: [Front],
  winners: [LotPiece],
  lots: [Lot],
  turn: Turn,
  lot: Lot,
  quantity: Quantity,
) {
  require are_fronts(before, lots, turn.lead_days), are_winners(winners, before, lots, turn)
  require have_winners(fronts, before, winners, turn.pack_size)
  require has_order(lot, quantity), is_matched(before, lots, lot, quantity)

  claim is_matched(fronts, lots, lot, quantity)

  prove every at, front in before {
    if divides(front.pack_size, lot.terms.pack_size)
        and matches(front.pieces, lots, lot, quantity) {
      matches(fronts[at].pieces, lots, lot, quantity)
    }
  }
}

proof fn turn_is_matched(
  fronts: [Front],
  before: [Front],
  winners: [LotPiece],
  lots: [Lot],
  turn: Turn,
) {
  require are_fronts(before, lots, turn.lead_days), are_winners(winners, before, lots, turn)
  require have_winners(fronts, before, winners, turn.pack_size)
    or (winners.is_empty() and fronts == before)
  require match_before(before, lots, turn.lead_days, turn.pack_size)

  claim match_before(fronts, lots, turn.lead_days, turn.pack_size + 1)

  prove every lot in lots {
    every quantity in 1..=max_quantity {
      if is_before(turn_of(lot), turn.lead_days, turn.pack_size + 1) and has_order(lot, quantity) {
        is_matched(fronts, lots, lot, quantity)
      }
    }
  } by {
    if not winners.is_empty() and is_matched(before, lots, lot, quantity) {
      stays_matched(fronts, before, winners, lots, turn, lot, quantity)
    }
  }
}

// Spans

spec fn is_span(span: LotPiece, lots: [Lot]) -> Bool {
  lots.get(span.lot) is some(lot)
    and span.first <= span.last
    and has_order(lot, span.first)
    and is_unbeaten(lots, lot, span.last)
}

proof fn winners_are_spans(winners: [LotPiece], fronts: [Front], lots: [Lot], turn: Turn) {
  require are_winners(winners, fronts, lots, turn)

  claim every at in 0..winners.size { is_span(winners[at], lots) } by {
    piece_has_its_range(winners, at)
  }
}

spec fn are_spans(spans: [LotPiece?], lots: [Lot]) -> Bool {
  spans.size == lots.size and every index, found in spans {
    found is not some(span) or (span.lot == index and is_span(span, lots))
  }
}

spec fn spans_have(spans: [LotPiece?], index: Int, first: Int, last: Int) -> Bool {
  0 <= index < spans.size
    and spans[index] is some(span)
    and span.first <= first
    and last <= span.last
}

spec fn are_wider(spans: [LotPiece?], before: [LotPiece?]) -> Bool {
  every index, found in before {
    found is not some(span) or spans_have(spans, index, span.first, span.last)
  }
}

spec fn is_spanned(spans: [LotPiece?], lots: [Lot], position: Int, quantity: Int) -> Bool {
  any index in 0..lots.size {
    lots[index].terms.offer == position and spans_have(spans, index, quantity, quantity)
  }
}

// The spans have every unbeaten order whose turn has passed.
spec fn span_before(spans: [LotPiece?], lots: [Lot], days: Int, pack_size: Int) -> Bool {
  every lot in lots {
    every quantity in 1..=max_quantity {
      if is_before(turn_of(lot), days, pack_size) and is_unbeaten(lots, lot, quantity) {
        is_spanned(spans, lots, lot.terms.offer, quantity)
      }
    }
  }
}

proof fn turn_is_spanned(
  spans: [LotPiece?],
  before: [LotPiece?],
  winners: [LotPiece],
  fronts: [Front],
  lots: [Lot],
  turn: Turn,
) {
  require are_fronts(fronts, lots, turn.lead_days), are_winners(winners, fronts, lots, turn)
  require span_before(before, lots, turn.lead_days, turn.pack_size), are_wider(spans, before)
  require every piece in winners { spans_have(spans, piece.lot, piece.first, piece.last) }

  claim span_before(spans, lots, turn.lead_days, turn.pack_size + 1)
}

// Every turn before this lead time and pack size has been taken.
spec fn is_done_before(
  spans: [LotPiece?],
  fronts: [Front],
  lots: [Lot],
  days: Int,
  pack_size: Int,
) -> Bool {
  opaque

  are_spans(spans, lots)
    and span_before(spans, lots, days, pack_size)
    and are_fronts(fronts, lots, days)
    and match_before(fronts, lots, days, pack_size)
}

// The turns of the runs before `at` have been taken.
spec fn is_done_up_to(
  spans: [LotPiece?],
  fronts: [Front],
  runs: [Run],
  lots: [Lot],
  at: Int,
) -> Bool {
  is_boundary(runs, at)
    and if runs.get(at) is some(run) {
      is_done_before(spans, fronts, lots, run.turn.lead_days, run.turn.pack_size)
    } else {
      is_done_before(spans, fronts, lots, max_quantity + 1, 0)
    }
}

proof fn nothing_is_done(spans: [LotPiece?], fronts: [Front], runs: [Run], lots: [Lot]) {
  require are_runs_of(runs, lots), are_by_turn(runs), fronts.is_empty()
  require spans.size == lots.size, every span in spans { span is none }

  claim is_done_up_to(spans, fronts, runs, lots, 0)
}

proof fn next_turn(spans: [LotPiece?], fronts: [Front], runs: [Run], lots: [Lot], at: Int) {
  require are_runs_of(runs, lots), are_by_turn(runs), at > 0, is_boundary(runs, at)
  require is_done_before(
    spans,
    fronts,
    lots,
    runs[at - 1].turn.lead_days,
    runs[at - 1].turn.pack_size + 1,
  )

  claim is_done_up_to(spans, fronts, runs, lots, at)
}

// From lots to offers

// `kept` is a whole number of packs of the span's lot, and has all of the span.
spec fn is_cut_to(kept: Lot, span: LotPiece, lots: [Lot]) -> Bool {
  lots.get(span.lot) is some(lot)
    and kept == Lot { ..lot, first: kept.first, last: span.last }
    and kept.first <= span.first
    and has_order(lot, kept.first)
}

proof fn order_is_kept(
  kept: [Lot],
  spans: [LotPiece?],
  lots: [Lot],
  offers: [Offer],
  position: Int,
  quantity: Quantity,
) {
  require are_all_lots_of(lots, offers),
    span_before(spans, lots, max_quantity + 1, 0),
    are_spans(spans, lots)
  require every found in spans {
    found is not some(span) or any rest in kept { is_cut_to(rest, span, lots) }
  }

  require 0 <= position < offers.size, takes(offers[position], quantity)

  claim is_outdone(offers, position, quantity)
    or any rest in kept { is_in(rest, position, quantity) }

  prove every lot in lots {
    if is_in(lot, position, quantity) {
      is_outdone(offers, position, quantity) or is_spanned(spans, lots, position, quantity)
    }
  } by {
    prove every rival in lots {
      if is_rival(rival, lot, quantity) { is_outdone(offers, position, quantity) }
    } by {
      prove can_order(offers, offers[position].lead_days, rival.terms.offer, quantity)
    }
  }
}

proof fn offer_is_unbeaten(lot: Lot, lots: [Lot], offers: [Offer], quantity: Quantity) {
  require are_all_lots_of(lots, offers), lots.has(lot), is_unbeaten(lots, lot, quantity)

  claim not is_beaten(offers, lot.terms.offer)

  offer = offers[lot.terms.offer]
  prove takes(offer, quantity) and charge(offer, quantity) == cost_in(lot, quantity)
  prove every other in 0..offers.size {
    if always_beats(offers[other], offer) { false }
  } by {
    prove every rival in lots {
      if is_in(rival, other, quantity) { is_rival(rival, lot, quantity) }
    }
  }
}

proof fn kept_are_right(
  kept: [Lot],
  spans: [LotPiece?],
  fronts: [Front],
  lots: [Lot],
  offers: [Offer],
) {
  require are_all_lots_of(lots, offers), is_done_before(spans, fronts, lots, max_quantity + 1, 0)
  require are_cut_to(kept, spans, lots)

  claim are_lots_of(kept, offers)
  claim every lot in kept { not is_beaten(offers, lot.terms.offer) }

  prove every found in spans {
    if found is some(span) { not is_beaten(offers, lots[span.lot].terms.offer) }
  } by {
    if found is some(span) { offer_is_unbeaten(lots[span.lot], lots, offers, span.last) }
  }

  prove every lot in kept { is_offered(lot, offers) }
  prove every position, offer in offers {
    every quantity in 1..=max_quantity {
      if takes(offer, quantity) {
        is_outdone(offers, position, quantity) or any lot in kept { is_in(lot, position, quantity) }
      }
    }
  } by {
    order_is_kept(kept, spans, lots, offers, position, quantity)
  }
}

spec fn are_cut_to(kept: [Lot], spans: [LotPiece?], lots: [Lot]) -> Bool {
  (every found in spans {
    found is not some(span) or any rest in kept { is_cut_to(rest, span, lots) }
  })
    and every rest in kept {
      any found in spans { found is some(span) and is_cut_to(rest, span, lots) }
    }
}
