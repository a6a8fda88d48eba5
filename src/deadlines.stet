// One item's envelopes for all deadlines, with each piece kept once.
//
// A later deadline only admits more offers, so its envelope is mostly the one before it. Each
// deadline at which the envelope changes gets a row, and a piece belongs to a run of rows.

import ./envelope { Envelope }
import ./offers { Cents, ConflictingBreaks, Days, Offer, PriceBreak, Quantity }

// A piece of the envelopes of the rows in first_row..end_row. `winner` is an index into `winners`.
//
// A piece is a bargain if no larger order beats the order at its start. No line slopes down, so the
// best way to order extra is always the start of the next bargain. A later row only has more orders
// to beat it, so a piece is a bargain in the rows first_row..bargain_end_row.
pub data SharedPiece {
  start: Quantity,
  unit_price: Cents,
  winner: Size,
  first_row: Size,
  end_row: Size,
  bargain_end_row: Size,
}

// One of these is reused for item after item, so that its lists are only allocated once.
pub type Envelopes {
  // The earliest deadline that each row serves, in rising order.
  pub readonly deadlines: List<Days> = [],
  // The pieces of all the rows, in order of their starts.
  pub readonly pieces: List<SharedPiece> = [],
  // The positions of the offers that are cheapest somewhere.
  pub readonly winners: List<Size> = [],
  envelope: Envelope = Envelope(),
  by_delivery: List<Size> = [],
  tiers: List<PriceBreak> = [],
  // The indexes in `pieces` of the latest row, and of the row before it.
  row: List<Size> = [],
  previous_row: List<Size> = [],
}

pub fn Envelopes.new() -> Envelopes { Envelopes {} }

// Replaces the contents with the envelopes of these offers.
pub fn Envelopes.rebuild(edit self, offers: [Offer]) fails ConflictingBreaks {
  @deadlines.clear()
  @pieces.clear()
  @winners.clear()
  @envelope.clear()
  @row.clear()

  // The envelope gives a tie to the offer that was added first, so this stable sort is what gives
  // it to the earlier delivery, and then to the offer that was listed first.
  @by_delivery.clear()
  for position in 0..offers.size { @by_delivery.push(position) }
  @by_delivery.sort_by_int(position => offers[position].lead_days)

  for at in 0..offers.size {
    position = @by_delivery[at]
    offer = offers[position]
    offer.list_tiers(position, edit @tiers)
    @envelope.add(position, offer.setup_fee, @tiers)

    days = offer.lead_days
    ends_day = at + 1 == offers.size or offers[@by_delivery[at + 1]].lead_days > days
    if ends_day and @envelope.pieces.any(piece => offers[piece.offer].lead_days == days) {
      @add_row(days)
      @mark_bargains(offers)
    }
  }

  @pieces.sort_by_int(piece => piece.start)
}

// Records the envelope as it stands, sharing the pieces that the row before also has.
fn Envelopes.add_row(edit self, deadline: Days) {
  first_row = @deadlines.size
  @deadlines.push(deadline)
  swap(edit @row, edit @previous_row)
  @row.clear()

  var passed: Size = 0
  for piece in @envelope.pieces {
    while passed < @previous_row.size and @pieces[@previous_row[passed]].start < piece.start {
      passed += 1
    }

    // An offer has one price at each quantity, so a start and an offer identify a piece.
    if @previous_row.get(passed) is some(index)
        and @pieces[index].start == piece.start
        and @winners[@pieces[index].winner] == piece.offer {
      @pieces[index].end_row = first_row + 1
      @row.push(index)
    } else {
      winner = @winners.find_last(piece.offer) else @winners.size
      if winner == @winners.size { @winners.push(piece.offer) }
      @row.push(@pieces.size)
      @pieces.push(SharedPiece {
        start: piece.start,
        unit_price: piece.unit_price,
        winner,
        first_row,
        end_row: first_row + 1,
        bargain_end_row: first_row,
      })
    }
  }
}

// Finds the bargains of the latest row.
fn Envelopes.mark_bargains(edit self, offers: [Offer]) {
  var best: (i128, Days)? = none
  for at, piece in reverse @envelope.pieces {
    rank = (piece.cost(piece.start), offers[piece.offer].lead_days)
    if best is some(larger) and larger < rank { continue }
    best = rank
    @pieces[@row[at]].bargain_end_row = @deadlines.size
  }
}
