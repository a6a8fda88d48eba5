// The lower envelope of offers' cost lines: for each quantity, the line that's cheapest there.

import ./offers { Cents, PriceBreak, Quantity, total_cost }

// Part of one offer's cost line. It runs from `start` up to the start of the envelope's next piece.
pub data Piece { start: Quantity, unit_price: Cents, setup_fee: Cents, offer: Size }

pub fn Piece.cost(self, quantity: Quantity) -> i128 {
  total_cost(@setup_fee, @unit_price, quantity)
}

// The pieces are in order of their starts. No offer supplies less than the first one's start.
pub type Envelope { pub readonly pieces: List<Piece> = [], spare: List<Piece> = [] }

pub fn Envelope.new() -> Envelope { Envelope {} }

pub fn Envelope.clear(edit self) { @pieces.clear() }

// Gives an offer the quantities at which it's strictly cheaper, so a tie goes to the offer that was
// added first.
pub fn Envelope.add(edit self, offer: Size, setup_fee: Cents, tiers: [PriceBreak]) {
  require tiers.size > 0

  swap(edit @pieces, edit @spare)
  @pieces.clear()

  // `next` counts the held pieces that the sweep has reached.
  var next: Size = 0
  while next < @spare.size and @spare[next].start < tiers[0].quantity {
    @pieces.push(@spare[next])
    next += 1
  }

  for at, tier in tiers {
    rival = Piece { start: tier.quantity, unit_price: tier.unit_price, setup_fee, offer }
    tier_last = if at + 1 < tiers.size { tiers[at + 1].quantity - 1 } else { Int.max_value() }

    // Each pass covers first..=last, where neither side changes its line.
    var first = tier.quantity
    loop {
      if next < @spare.size and @spare[next].start == first { next += 1 }
      last = if next < @spare.size { min(tier_last, @spare[next].start - 1) } else { tier_last }
      if next == 0 {
        append(edit @pieces, rival, first)
      } else {
        append_cheaper(edit @pieces, @spare[next - 1], rival, first, last)
      }

      if last == tier_last { break }
      first = last + 1
    }
  }
}

inline fn append_cheaper(
  edit pieces: List<Piece>,
  held: Piece,
  rival: Piece,
  first: Quantity,
  last: Quantity,
) {
  rival_leads = undercuts(rival, held, first)
  append(edit pieces, if rival_leads { rival } else { held }, first)
  if crossing(rival, held, first, last) is some(start) {
    append(edit pieces, if rival_leads { held } else { rival }, start)
  }
}

// Continues the envelope from `start` along the line that `piece` is on.
inline fn append(edit pieces: List<Piece>, piece: Piece, start: Quantity) {
  if pieces.last() is some(top)
      and top.offer == piece.offer
      and top.unit_price == piece.unit_price {
    return
  }

  pieces.push(Piece { ..piece, start })
}

fn undercuts(rival: Piece, held: Piece, quantity: Quantity) -> Bool {
  claim result == (rival.cost(quantity) < held.cost(quantity))

  i128(rival.unit_price - held.unit_price) * quantity < held.setup_fee - rival.setup_fee
}

// Returns the quantity in first..=last at which the lead changes hands, if it does.
fn crossing(rival: Piece, held: Piece, first: Quantity, last: Quantity) -> Quantity? {
  require first <= last

  claim never panics
  claim if result is some(start) { first < start <= last }
  claim every quantity: Quantity {
    if first <= quantity <= last {
      (undercuts(rival, held, quantity) != undercuts(rival, held, first))
        == (result is some(start) and start <= quantity)
    }
  }

  rival_leads = undercuts(rival, held, first)
  if rival_leads == undercuts(rival, held, last) { return none }

  // The two differ in how they round, because a tie goes to `held` in both directions.
  if rival_leads {
    (held.setup_fee - rival.setup_fee - 1) / (rival.unit_price - held.unit_price) + 1
  } else {
    (rival.setup_fee - held.setup_fee) / (held.unit_price - rival.unit_price) + 1
  }
}
