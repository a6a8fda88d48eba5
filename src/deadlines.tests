import random
import /tests/plain
import /tests/samples

fn envelopes_of(offers: [Offer]) -> Envelopes {
  var envelopes = Envelopes()
  envelopes.rebuild(offers)
  envelopes
}

test "a piece that serves several deadlines is kept once" {
  envelopes = envelopes_of([
    Offer { supplier: 0, lead_days: 30, unit_price: 5, min_order: 1000 },
    Offer { supplier: 1, lead_days: 1, unit_price: 9 },
    Offer { supplier: 2, lead_days: 7, unit_price: 7, min_order: 100 },
  ])

  expect envelopes.deadlines == [1, 7, 30]
  expect envelopes.pieces.map(piece => (Int(piece.start), Int(piece.first_row), Int(piece.end_row)))
    == [(1, 0, 3), (100, 1, 3), (1000, 2, 3)]
}

test "a later offer that's no cheaper adds no row, piece or winner" {
  envelopes = envelopes_of([
    Offer { supplier: 0, lead_days: 9, unit_price: 5 },
    Offer { supplier: 1, lead_days: 2, unit_price: 5 },
  ])

  expect envelopes.deadlines == [2] and envelopes.winners == [1] and envelopes.pieces.size == 1
}

test "every row agrees with pricing every offer, and no piece is kept twice" (seed: Int) {
  var rng = random.new(seed), envelopes = Envelopes()
  envelopes.rebuild(samples.crowded(edit rng))  // Nothing may be left over from this.
  offers = samples.crowded(edit rng)
  envelopes.rebuild(offers)

  for deadline in 0..=samples.crowded_days {
    row = envelopes.deadlines.count(days => days <= deadline) - 1
    pieces = envelopes.pieces.filter(piece => piece.first_row <= row < piece.end_row)
    for quantity in 1..=2 * samples.crowded_quantity {
      found = pieces.last_where(piece => piece.start <= quantity)
      expected = plain.best_exact(offers, quantity, deadline)
      expect found.map(piece => envelopes.winners[piece.winner]) == expected?.offer
    }
  }

  expect Set.of(envelopes.pieces.map(piece => (piece.start, piece.winner))).size
    == envelopes.pieces.size
  expect Set.of(envelopes.winners).size == envelopes.winners.size
}
