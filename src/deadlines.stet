// One item's envelopes for all deadlines, with each piece kept once.
//
// A later deadline only admits more offers, so its envelope is mostly the one before it. Each
// deadline at which the envelope changes gets a row, and a piece belongs to a run of rows.

part proofs/deadlines

import ./envelope { Envelope, Piece, are_in_order, is_merged, line_at, line_at_is, piece_end }
import ./offers {
  Cents, ConflictingBreaks, Days, Offer, PriceBreak, Quantity, are_tiers_of, tier_end,
}
import ./proofs/lines { Line, Rank }
import ./proofs/model { Seen, is_bargain, serves }
import ./proofs/simple { can_order_if_simple, is_supplied_if_simple }
import ./rules { has_one_price_each, max_quantity, price_at }

// A piece of the envelopes of the rows in first_row..end_row. `winner` is an index into `winners`.
//
// A piece is a bargain if no larger order beats the order at its start. No line slopes down, so the
// best way to order extra is always the start of the next bargain. A later row only has more orders
// to beat it, so a piece is a bargain in the rows first_row..bargain_end_row.
pub data SharedPiece {
  start: Quantity,
  unit_price: Cents,
  winner: Size,
  first_row: Size,
  end_row: Size,
  bargain_end_row: Size,
}

// One of these is reused for item after item, so that its lists are only allocated once.
pub type Envelopes {
  // The earliest deadline that each row serves, in rising order.
  pub readonly deadlines: List<Days> = [],
  // The pieces of all the rows, in order of their starts.
  pub readonly pieces: List<SharedPiece> = [],
  // The positions of the offers that are cheapest somewhere.
  pub readonly winners: List<Size> = [],
  envelope: Envelope = Envelope(),
  by_delivery: List<Size> = [],
  tiers: List<PriceBreak> = [],
  // The indexes in `pieces` of the latest row, and of the row before it.
  row: List<Size> = [],
  previous_row: List<Size> = [],
}

pub fn Envelopes.new() -> Envelopes { Envelopes {} }

pub spec fn SharedPiece.seen(self, winners: [Size], row: Int) -> Seen {
  Seen {
    start: @start,
    unit_price: @unit_price,
    offer: winners.get(@winner) else 0,
    place: 0 - @start,
    is_live: @first_row <= row < @end_row,
    is_marked: @first_row <= row < @bargain_end_row,
  }
}

pub spec fn seen_in(pieces: [SharedPiece], winners: [Size], row: Int) -> [Seen] {
  pieces.map(piece => piece.seen(winners, row))
}

// It's the last row that the deadline reaches, or -1 if it reaches none.
pub spec fn is_row_for(deadlines: [Days], row: Int, deadline: Int) -> Bool {
  -1 <= row < deadlines.size
    and (row == -1 or deadlines[row] <= deadline)
    and (row + 1 == deadlines.size or deadline < deadlines[row + 1])
}

// Every deadline before `end` is served by its row.
pub spec fn rows_serve(
  deadlines: [Days],
  pieces: [SharedPiece],
  winners: [Size],
  offers: [Offer],
  end: Int,
) -> Bool {
  every row in -1..deadlines.size {
    every deadline in Int.min_value()..end {
      if is_row_for(deadlines, row, deadline) {
        serves(seen_in(pieces, winners, row), offers, deadline)
      }
    }
  }
}

pub spec fn are_consistent(
  deadlines: [Days],
  pieces: [SharedPiece],
  winners: [Size],
  offers: [Offer],
) -> Bool {
  deadlines.size <= winners.size <= pieces.size
    and (every later in 0..deadlines.size {
      every row in 0..later { deadlines[row] < deadlines[later] }
    })
    and (every position in winners {
      position < offers.size
        and deadlines.last() is some(last)
        and offers[position].lead_days <= last
    })
    and every piece in pieces {
      piece.winner < winners.size
        and piece.first_row <= piece.bargain_end_row <= piece.end_row <= deadlines.size
    }
}

pub spec fn Envelopes.are_of(self, offers: [Offer]) -> Bool {
  are_consistent(@deadlines, @pieces, @winners, offers)
    and rows_serve(@deadlines, @pieces, @winners, offers, Int.max_value() + 1)
    and every later in 0..@pieces.size {
      every at in 0..later { @pieces[at].start <= @pieces[later].start }
    }
}

// Replaces the contents with the envelopes of these offers.
pub fn Envelopes.rebuild(edit self, offers: [Offer]) fails ConflictingBreaks {
  claim succeeds == every offer in offers { has_one_price_each(offer.breaks) }
  claim if fails ConflictingBreaks(conflict) { conflict.is_in(offers) }
  claim if succeeds { @are_of(offers) }

  @deadlines.clear()
  @pieces.clear()
  @winners.clear()
  @envelope.clear()
  @row.clear()

  list_by_delivery(offers, edit @by_delivery)
  proof nothing_added_yet(offers, @by_delivery)

  for at in 0..offers.size {
    spec turn = turn_of(offers, @by_delivery, at)

    invariant every done in 0..at { has_one_price_each(offers[@by_delivery[done]].breaks) }

    // The envelope has the best of the offers so far, and the rows serve every earlier day.
    invariant is_lower(@envelope.pieces, offers, turn.day, turn.next)
    invariant are_rows(@deadlines, @pieces, @winners, @row, offers, turn.day)

    position = @by_delivery[at]
    offer = offers[position]
    offer.list_tiers(position, edit @tiers)
    spec held = @envelope.pieces
    @envelope.add(position, offer.setup_fee, @tiers)
    proof lower_with_offer(held, @envelope.pieces, offers, position, @tiers)
    proof lower_until_next(@envelope.pieces, offers, @by_delivery, at)

    days = offer.lead_days
    ends_day = at + 1 == offers.size or offers[@by_delivery[at + 1]].lead_days > days
    if ends_day {
      @end_day(offers, days, proof_only(turn_of(offers, @by_delivery, at + 1)))
    }
  }

  spec unsorted = @pieces
  @pieces.sort_by_int(piece => piece.start)
  proof rows_serve_in_any_order(
    @deadlines,
    unsorted,
    @pieces,
    @winners,
    offers,
    Int.max_value() + 1,
  )
}

// The envelope gives a tie to the offer that was added first, so this stable sort is what gives it
// to the earlier delivery, and then to the offer that was listed first.
fn list_by_delivery(offers: [Offer], edit positions: List<Size>) {
  claim is_delivery_order(offers, positions)

  positions.clear()
  for position in 0..offers.size {
    invariant positions.size == position and every at in 0..position { positions[at] == at }

    positions.push(position)
  }

  positions.sort_by_int(position => offers[position].lead_days)
}

// Adds a row if any of the day's offers won a piece. `next` is the turn of the next day's first.
fn Envelopes.end_day(edit self, offers: [Offer], day: Days, next: ProofOnly<Turn>) {
  proved require is_envelope(@envelope.pieces, offers, day)
  proved require are_rows(@deadlines, @pieces, @winners, @row, offers, day)
  proved require day < next.day and every offer in offers { not (day < offer.lead_days < next.day) }

  claim are_rows(@deadlines, @pieces, @winners, @row, offers, next.day)
  claim @envelope.pieces == old @envelope.pieces and @by_delivery == old @by_delivery

  proof envelope_spans(@envelope.pieces, offers, day)
  if @envelope.pieces.any(piece => offers[piece.offer].lead_days == day) {
    @add_row(day, proof_only(offers))
    spec unmarked = @pieces
    @mark_bargains(offers)
    proof rows_with_row(
      old @deadlines,
      old @pieces,
      old @winners,
      old @row,
      unmarked,
      @pieces,
      @winners,
      @row,
      @envelope.pieces,
      offers,
      day,
    )
  } else {
    proof rows_serve_later(@deadlines, @pieces, @winners, offers, day - 1, day + 1)
  }

  proof rows_serve_later(@deadlines, @pieces, @winners, offers, day, next.day)
}

// Records the envelope as it stands, sharing the pieces that the row before also has.
fn Envelopes.add_row(edit self, deadline: Days, offers: ProofOnly<List<Offer>>) {
  proved require are_consistent(@deadlines, @pieces, @winners, offers)
  proved require is_latest_row(@row, @pieces, @deadlines.size)
  proved require every day in @deadlines { day < deadline }
  proved require every piece in @envelope.pieces {
    piece.offer < offers.size and offers[piece.offer].lead_days <= deadline
  }

  proved require any piece in @envelope.pieces { offers[piece.offer].lead_days == deadline }

  claim @deadlines == old @deadlines + [deadline]
    and are_consistent(@deadlines, @pieces, @winners, offers)
  claim grows(old @pieces, @pieces, old @winners, @winners, old @deadlines.size)
  claim is_row_of(@row, @pieces, @winners, @envelope.pieces, @deadlines.size)
  claim @envelope.pieces == old @envelope.pieces and @by_delivery == old @by_delivery

  first_row = @deadlines.size
  @deadlines.push(deadline)
  swap(edit @row, edit @previous_row)
  @row.clear()

  var passed: Size = 0
  for at, piece in @envelope.pieces {
    invariant is_row_of(@row, @pieces, @winners, @envelope.pieces[..at], first_row + 1)

    while passed < @previous_row.size and @pieces[@previous_row[passed]].start < piece.start {
      passed += 1
    }

    if @previous_row.get(passed) is some(index)
        and @pieces[index].start == piece.start
        and @pieces[index].unit_price == piece.unit_price
        and @winners[@pieces[index].winner] == piece.offer {
      @pieces[index].end_row = first_row + 1
      @row.push(index)
    } else {
      winner = @winners.find_last(piece.offer) else @winners.size
      if winner == @winners.size { @winners.push(piece.offer) }
      @row.push(@pieces.size)
      @pieces.push(SharedPiece {
        start: piece.start,
        unit_price: piece.unit_price,
        winner,
        first_row,
        end_row: first_row + 1,
        bargain_end_row: first_row,
      })
    }
  }
}

// Finds the bargains of the latest row.
fn Envelopes.mark_bargains(edit self, offers: [Offer]) {
  proved require @deadlines.size > 0
  proved require all_span(@envelope.pieces, offers, @deadlines[@deadlines.size - 1])
  proved require is_row_of(@row, @pieces, @winners, @envelope.pieces, @deadlines.size)

  spec day = Int((old @deadlines)[old @deadlines.size - 1])
  claim only_marks(old @pieces, @pieces, @winners, offers, day, @deadlines.size)
  claim has_marks(@row, @pieces, @envelope.pieces, offers, day, @deadlines.size, 0)
  claim identical(self, Envelopes { ..old self, pieces: @pieces })

  var best: (i128, Days)? = none
  for at, piece in reverse @envelope.pieces {
    // `best` is the rank of the best order of any quantity that's been passed.
    invariant lines.is_least(offers, day, rank_in(best), piece_end(@envelope.pieces, at - 1) + 1)
    invariant has_marks(@row, @pieces, @envelope.pieces, offers, day, @deadlines.size, at)

    rank = (piece.cost(piece.start), offers[piece.offer].lead_days)
    proof lines.least_with_span(
      offers,
      day,
      piece.line(),
      piece.start,
      piece_end(@envelope.pieces, at),
      rank_in(best),
      Rank { total: rank.0, lead_days: rank.1 },
    )
    if best is some(larger) and larger < rank { continue }
    best = rank
    @pieces[@row[at]].bargain_end_row = @deadlines.size
  }
}
