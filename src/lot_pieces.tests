import ./lots { Terms }

// Each is an offer's unit price and fee. They all take a day.
fn lots_of(prices: [(Int, Int)], pack_size: Int) -> List<Lot> {
  List.filled_by(prices.size, offer => {
    (unit_price, setup_fee) = prices[offer]
    terms = Terms { offer, supplier: 0, lead_days: 1, setup_fee, pack_size }
    Lot { first: pack_size, last: down_to_packs(Int.max_value(), pack_size), unit_price, terms }
  })
}

fn piece(lot: Size, first: Int, last: Int) -> LotPiece { LotPiece { lot, first, last } }

test "a piece is split around a cheaper rival, in whole packs, and a dearer one changes nothing" {
  lots = lots_of([(9, 0), (5, 0), (10, 0)], 10)
  rivals = [piece(1, 25, 44), piece(2, 45, 70), piece(1, 71, 79), piece(1, 95, 200)]
  expect unbeaten([piece(0, 10, 100)], rivals, 10, lots)
    == [piece(0, 10, 20), piece(0, 50, 70), piece(0, 80, 90)]
}

test "a piece is cut where the lines cross, and the tie there goes to the offer listed first" {
  (lots, most) = (lots_of([(5, 400), (9, 0)], 1), Int.max_value())
  (cheap, dear) = (piece(0, 1, most), piece(1, 1, most))
  expect unbeaten([cheap], [dear], 1, lots) == [piece(0, 100, most)]
  expect unbeaten([dear], [cheap], 1, lots) == [piece(1, 1, 99)]
}

test "one rival can beat several pieces" {
  lots = lots_of([(9, 0), (5, 0)], 1)
  pieces = [piece(0, 1, 9), piece(0, 20, 29), piece(0, 40, 49)]
  expect unbeaten(pieces, [piece(1, 5, 44)], 1, lots) == [piece(0, 1, 4), piece(0, 45, 49)]
}

test "winners take the place of what was held, and fill its gaps" {
  held = [piece(0, 10, 50), piece(1, 60, 70), piece(2, 80, 100)]
  winners = [piece(3, 5, 5), piece(3, 20, 30), piece(4, 50, 85), piece(4, 200, 300)]
  expect overlaid(held, winners, 5) == [
    piece(3, 5, 5),
    piece(0, 10, 15),
    piece(3, 20, 30),
    piece(0, 35, 45),
    piece(4, 50, 85),
    piece(2, 90, 100),
    piece(4, 200, 300),
  ]

  expect overlaid(held, [], 5) == held and overlaid([], winners, 5) == winners
}
