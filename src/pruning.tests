import ./lots { list_lots }
import ./offers { Offer }

// Each lot that's kept, as its offer's position, its first and its last.
fn kept_of(offers: [Offer]) -> List<(Int, Int, Int)> {
  pruned(list_lots(offers), proof_only(offers))
    .map(lot => (Int(lot.terms.offer), Int(lot.first), Int(lot.last)))
    .sorted()
}

fn boxes(lead_days: Int, unit_price: Int, pack_size: Int) -> Offer {
  Offer { supplier: 0, lead_days, unit_price, pack_size, stock: 600 }
}

test "a dearer offer is dropped, unless it's sooner or takes other quantities" {
  expect kept_of([boxes(3, 9, 20), boxes(2, 5, 10)]) == [(1, 10, 600)]
  expect kept_of([boxes(1, 9, 20), boxes(2, 5, 10)]) == [(0, 20, 600), (1, 10, 600)]
  expect kept_of([boxes(3, 9, 15), boxes(2, 5, 10)]) == [(0, 15, 600), (1, 10, 600)]
}

test "a dearer offer keeps what's above a cheaper one's stock, or below its minimum" {
  expect kept_of([boxes(3, 9, 20), Offer { ..boxes(2, 5, 1), stock: 100 }])
    == [(0, 120, 600), (1, 1, 100)]
  expect kept_of([boxes(3, 9, 20), Offer { ..boxes(2, 5, 1), min_order: 100 }])
    == [(0, 20, 80), (1, 100, 600)]
}

test "a lot is cut where the lines cross, and the tie there goes to the earlier delivery" {
  (cheap, dear) = (Offer { ..boxes(2, 5, 1), setup_fee: 400 }, boxes(2, 9, 1))
  expect kept_of([Offer { ..cheap, lead_days: 3 }, dear]) == [(0, 101, 600), (1, 1, 600)]
  expect kept_of([cheap, Offer { ..dear, lead_days: 3 }]) == [(0, 1, 600), (1, 1, 99)]

  // On one day, it goes to the offer that's listed first.
  expect kept_of([cheap, dear]) == [(0, 100, 600), (1, 1, 99)]
  expect kept_of([dear, cheap]) == [(0, 1, 100), (1, 101, 600)]
}

test "of offers that are alike, only the first is kept" {
  expect kept_of(List.filled(5, boxes(2, 5, 10))) == [(0, 10, 600)]
}

test "a lot is dropped where several rivals beat it between them, and isn't split by one" {
  (low, middle, high) = (
    Offer { ..boxes(2, 5, 1), stock: 200 },
    Offer { ..boxes(1, 6, 2), min_order: 200, stock: 400 },
    Offer { ..boxes(3, 7, 4), min_order: 400 },
  )

  dear = boxes(3, 9, 20)
  expect kept_of([dear, middle]) == [(0, 20, 600), (1, 200, 400)]
  expect kept_of([dear, middle, high, low]) == [(1, 200, 400), (2, 404, 600), (3, 1, 200)]
}

test "a few lots aren't cut to start past two bytes, but many are" {
  rising = List.filled_by(10, k => Offer { ..boxes(2, k, 10), stock: 100_000 * (k + 1) })
  expect kept_of(rising[..9]).last() == (8, 65_530, 900_000)
  expect kept_of(rising)[8] == (8, 800_010, 900_000)
}
