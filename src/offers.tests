fn tiers_of(min_order: Quantity, breaks: [(Quantity, Cents)]) -> List<(Int, Int)> {
  offer = Offer {
    supplier: 0,
    lead_days: 0,
    unit_price: 90,
    min_order,
    breaks: breaks.map(((quantity, unit_price)) => PriceBreak { quantity, unit_price }),
  }

  var tiers = List<PriceBreak>()
  offer.list_tiers(7, edit tiers)
  tiers.map(tier => (Int(tier.quantity), Int(tier.unit_price)))
}

test "the first tier starts at the minimum order" {
  expect tiers_of(5, []) == [(5, 90)]
  expect tiers_of(5, [(10, 80), (100, 70)]) == [(5, 90), (10, 80), (100, 70)]
}

test "a break at or below the minimum order sets the first price" {
  expect tiers_of(10, [(10, 80), (100, 70)]) == [(10, 80), (100, 70)]
  expect tiers_of(500, [(10, 80), (100, 70)]) == [(500, 70)]
}

test "breaks may be out of order, or repeated" {
  expect tiers_of(1, [(100, 70), (10, 80), (100, 70)]) == [(1, 90), (10, 80), (100, 70)]
}

test "two prices for one quantity are refused" {
  breaks: List<(Quantity, Cents)> = [(10, 80), (100, 70), (10, 75)]
  expect tiers_of(each(1, 50), breaks) fails ConflictingBreaks { offer: 7, quantity: 10 }
}

test "the largest total is exact" {
  most = Int.max_value()
  expect total_cost(most, most, most) == 85_070_591_730_234_615_856_620_279_821_087_277_056
}

test "an offer is simple unless it has a stock, a pack or a waiver of a fee that it charges" {
  base = Offer { supplier: 1, lead_days: 3, unit_price: 100 }
  (offer, is_simple) = each(
    (base, true),
    (Offer { ..base, setup_fee: 700 }, true),
    (Offer { ..base, fee_waived_from: 5000 }, true),
    (Offer { ..base, setup_fee: 700, fee_waived_from: 5000 }, false),
    (Offer { ..base, stock: max_quantity - 1 }, false),
    (Offer { ..base, pack_size: 2 }, false),
  )

  expect offer.is_simple() == is_simple and offer.is_limited() != is_simple
}
