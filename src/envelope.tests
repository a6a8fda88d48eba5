import random
import ./offers { Offer }
import /tests/plain
import /tests/samples

fn envelope_of(offers: [Offer]) -> List<Piece> {
  var envelope = Envelope(), tiers = List<PriceBreak>()
  for position, offer in offers {
    offer.list_tiers(position, edit tiers)
    envelope.add(position, offer.setup_fee, tiers)
  }

  envelope.pieces
}

fn line(setup_fee: Cents, unit_price: Cents) -> Offer {
  Offer { supplier: 0, lead_days: 0, setup_fee, unit_price }
}

fn starts_and_offers(offers: [Offer]) -> List<(Int, Int)> {
  envelope_of(offers).map(piece => (Int(piece.start), Int(piece.offer)))
}

test "where two lines meet, the first one added keeps that quantity" {
  // Both cost 100 for 10 units.
  expect starts_and_offers([line(0, 10), line(50, 5)]) == [(1, 0), (11, 1)]
  expect starts_and_offers([line(50, 5), line(0, 10)]) == [(1, 1), (10, 0)]
}

test "an offer that's never cheapest leaves nothing behind" {
  expect starts_and_offers([line(9, 11), line(0, 10), line(0, 10), line(1, 10)]) == [(1, 1)]
}

test "lines may cross at the largest quantity" {
  most = Int.max_value()
  expect starts_and_offers([line(0, 1), line(most - 1, 0)]) == [(1, 0), (most, 1)]
  expect starts_and_offers([line(0, 1), line(most, 0)]) == [(1, 0)]
}

test "the envelope agrees with pricing every offer" (seed: Int) {
  var rng = random.new(seed)
  offers = samples.crowded(edit rng).map(offer => Offer { ..offer, lead_days: 0 })
  pieces = envelope_of(offers)
  for quantity in 1..=2 * samples.crowded_quantity {
    found = pieces.last_where(piece => piece.start <= quantity)
    expected = plain.best_exact(offers, quantity, 0)
    expect found?.offer == expected?.offer
    expect found.map(piece => piece.cost(quantity)) == expected?.total
  }

  // Every piece is cheapest somewhere, and none is cut in two needlessly.
  for at in 1..pieces.size {
    (left, right) = (pieces[at - 1], pieces[at])
    expect left.start < right.start
    expect left.offer != right.offer or left.unit_price != right.unit_price
  }
}
