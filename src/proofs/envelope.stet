// The terms and lemmas of the proof of `Envelope.add`.

part of envelope

pub proof fn line_at_is(pieces: [Piece], at: Int, quantity: Int) {
  require are_in_order(pieces), -1 <= at < pieces.size, quantity <= piece_end(pieces, at)
  require at == -1 or pieces[at].start <= quantity

  claim line_at(pieces, quantity) == if at == -1 { none } else { pieces[at].line() }

  if at < pieces.size - 1 { line_at_is(pieces[..pieces.size - 1], at, quantity) }
}

spec fn ends_before(pieces: [Piece], end: Int) -> Bool {
  are_in_order(pieces) and every piece in pieces { piece.start < end }
}

spec fn has_reached(pieces: [Piece], count: Int, end: Int) -> Bool {
  0 <= count <= pieces.size
    and (count == 0 or pieces[count - 1].start < end)
    and (count == pieces.size or end <= pieces[count].start)
}

proof fn merges_more(
  before: [Piece],
  pieces: [Piece],
  held: [Piece],
  offer: Int,
  setup_fee: Int,
  tiers: [PriceBreak],
  at: Int,
  first: Int,
  last: Int,
) {
  require are_rising(tiers), 0 <= at < tiers.size
  require tiers[at].quantity <= first <= last <= tier_end(tiers, at)
  require is_merged(before, held, offer, setup_fee, tiers, first), ends_before(pieces, last + 1)
  require every quantity in 1..first { line_at(pieces, quantity) == line_at(before, quantity) }
  require every quantity in first..=last {
    line_at(pieces, quantity) == cheaper(
      line_at(held, quantity),
      Line { offer, unit_price: tiers[at].unit_price, setup_fee },
      quantity,
    )
  }

  claim is_merged(pieces, held, offer, setup_fee, tiers, last + 1)
}
