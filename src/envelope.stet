// The lower envelope of offers' cost lines: for each quantity, the line that's cheapest there.

part proofs/envelope

import ./offers { Cents, PriceBreak, Quantity, are_rising, tier_end, total_cost }
import ./proofs/lines { Line, cheaper }
import ./rules { max_quantity }

// Part of one offer's cost line. It runs from `start` up to the start of the envelope's next piece.
pub data Piece { start: Quantity, unit_price: Cents, setup_fee: Cents, offer: Size }

pub fn Piece.cost(self, quantity: Quantity) -> i128 {
  total_cost(@setup_fee, @unit_price, quantity)
}

pub spec fn Piece.line(self) -> Line {
  Line { offer: @offer, unit_price: @unit_price, setup_fee: @setup_fee }
}

// The line of the last piece that the quantity reaches.
pub spec fn line_at(pieces: [Piece], quantity: Int) -> Line? {
  top = pieces.last() else return none
  if top.start <= quantity { top.line() } else { line_at(pieces[..pieces.size - 1], quantity) }
}

pub spec fn are_in_order(pieces: [Piece]) -> Bool {
  every later in 0..pieces.size {
    every at in 0..later { pieces[at].start < pieces[later].start }
  }
}

// The last quantity that a piece covers. For -1, it's the last before any piece.
pub spec fn piece_end(pieces: [Piece], at: Int) -> Int {
  if pieces.get(at + 1) is some(next) { next.start - 1 } else { max_quantity }
}

// No offer supplies less than the first piece's start.
pub type Envelope { pub readonly pieces: List<Piece> = [], spare: List<Piece> = [] }
  claim are_in_order(@pieces)

pub fn Envelope.new() -> Envelope { Envelope {} }

pub fn Envelope.clear(edit self) { @pieces.clear() }

// Gives an offer the quantities at which it's strictly cheaper, so a tie goes to the offer that was
// added first.
pub fn Envelope.add(edit self, offer: Size, setup_fee: Cents, tiers: [PriceBreak]) {
  require tiers.size > 0
  proved require are_rising(tiers)

  claim terminates
  claim is_merged(@pieces, old @pieces, offer, setup_fee, tiers, max_quantity + 1)

  swap(edit @pieces, edit @spare)
  @pieces.clear()

  // `next` counts the held pieces that the sweep has reached.
  var next: Size = 0
  while next < @spare.size and @spare[next].start < tiers[0].quantity {
    invariant next <= @spare.size and @pieces == @spare[..next]
    invariant next == 0 or @spare[next - 1].start < tiers[0].quantity

    @pieces.push(@spare[next])
    next += 1
  }

  for at, tier in tiers {
    invariant is_merged(@pieces, @spare, offer, setup_fee, tiers, tier_end(tiers, at - 1) + 1)
    invariant has_reached(@spare, next, tier_end(tiers, at - 1) + 1)

    rival = Piece { start: tier.quantity, unit_price: tier.unit_price, setup_fee, offer }
    tier_last = if at + 1 < tiers.size { tiers[at + 1].quantity - 1 } else { Int.max_value() }

    // Each pass covers first..=last, where neither side changes its line.
    var first = tier.quantity
    loop {
      invariant tier.quantity <= first <= tier_last and has_reached(@spare, next, first)
      invariant is_merged(@pieces, @spare, offer, setup_fee, tiers, first)
      decreases tier_last - first

      if next < @spare.size and @spare[next].start == first { next += 1 }
      last = if next < @spare.size { min(tier_last, @spare[next].start - 1) } else { tier_last }
      if next == 0 {
        append(edit @pieces, rival, first)
      } else {
        append_cheaper(edit @pieces, @spare[next - 1], rival, first, last)
      }

      prove every quantity in first..=last {
        line_at(@pieces, quantity) == cheaper(line_at(@spare, quantity), rival.line(), quantity)
      } by {
        line_at_is(@spare, next - 1, quantity)
      }

      if last == tier_last { break }
      first = last + 1
    }
  }
}

// Below `end`, the pieces follow the cheaper of `held` and the offer's tiers.
pub spec fn is_merged(
  pieces: [Piece],
  held: [Piece],
  offer: Int,
  setup_fee: Int,
  tiers: [PriceBreak],
  end: Int,
) -> Bool {
  ends_before(pieces, end)
    and (every quantity in 1..min(end, tier_end(tiers, -1) + 1) {
      line_at(pieces, quantity) == line_at(held, quantity)
    })
    and every at in 0..tiers.size {
      every quantity in tiers[at].quantity..min(end, tier_end(tiers, at) + 1) {
        line_at(pieces, quantity) == cheaper(
          line_at(held, quantity),
          Line { offer, unit_price: tiers[at].unit_price, setup_fee },
          quantity,
        )
      }
    }
}

inline fn append_cheaper(
  edit pieces: List<Piece>,
  held: Piece,
  rival: Piece,
  first: Quantity,
  last: Quantity,
) {
  proved require first <= last and ends_before(pieces, first)

  claim ends_before(pieces, last + 1)
  claim every quantity in 1..first { line_at(pieces, quantity) == line_at(old pieces, quantity) }
  claim every quantity in first..=last {
    line_at(pieces, quantity) == cheaper(held.line(), rival.line(), quantity)
  }

  prove every quantity in first..=last {
    cheaper(held.line(), rival.line(), quantity)
      == if undercuts(rival, held, quantity) { rival.line() } else { held.line() }
  }

  rival_leads = undercuts(rival, held, first)
  append(edit pieces, if rival_leads { rival } else { held }, first)
  if crossing(rival, held, first, last) is some(start) {
    append(edit pieces, if rival_leads { held } else { rival }, start)
  }
}

// Continues the envelope from `start` along the line that `piece` is on.
inline fn append(edit pieces: List<Piece>, piece: Piece, start: Quantity) {
  proved require ends_before(pieces, start)

  claim ends_before(pieces, start + 1)
  claim every quantity in 1..=max_quantity {
    line_at(pieces, quantity)
      == if quantity < start { line_at(old pieces, quantity) } else { piece.line() }
  }

  if pieces.last() is some(top) and top == Piece { ..piece, start: top.start } { return }
  pieces.push(Piece { ..piece, start })
}

fn undercuts(rival: Piece, held: Piece, quantity: Quantity) -> Bool {
  claim result == (rival.cost(quantity) < held.cost(quantity))

  i128(rival.unit_price - held.unit_price) * quantity < held.setup_fee - rival.setup_fee
}

// Returns the quantity in first..=last at which the lead changes hands, if it does.
fn crossing(rival: Piece, held: Piece, first: Quantity, last: Quantity) -> Quantity? {
  require first <= last

  claim never panics
  claim if result is some(start) { first < start <= last }
  claim every quantity: Quantity {
    if first <= quantity <= last {
      (undercuts(rival, held, quantity) != undercuts(rival, held, first))
        == (result is some(start) and start <= quantity)
    }
  }

  rival_leads = undercuts(rival, held, first)
  if rival_leads == undercuts(rival, held, last) { return none }

  // The two differ in how they round, because a tie goes to `held` in both directions.
  if rival_leads {
    (held.setup_fee - rival.setup_fee - 1) / (rival.unit_price - held.unit_price) + 1
  } else {
    (rival.setup_fee - held.setup_fee) / (held.unit_price - rival.unit_price) + 1
  }
}
