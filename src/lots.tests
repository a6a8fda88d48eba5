import random
import /tests/plain
import /tests/samples

fn ranges_of(offer: Offer) -> List<(Int, Int, Int)> {
  list_lots([offer]).map(lot => (Int(lot.first), Int(lot.last), Int(lot.unit_price)))
}

fn boxed(breaks: [(Quantity, Cents)]) -> Offer {
  Offer {
    supplier: 0,
    lead_days: 0,
    unit_price: 20,
    min_order: 60,
    pack_size: 25,
    breaks: breaks.map(((quantity, unit_price)) => PriceBreak { quantity, unit_price }),
  }
}

test "a minimum or a break rounds up to a pack, and a stock rounds down" {
  expect ranges_of(Offer { ..boxed([(110, 15)]), stock: 240 }) == [(75, 100, 20), (125, 225, 15)]
}

test "a price that no whole number of packs gets has no lot" {
  offer = Offer { ..boxed([(101, 1), (125, 15), (151, 2)]), stock: 174 }
  expect ranges_of(offer) == [(75, 100, 20), (125, 150, 15)]
  expect ranges_of(Offer { ..offer, stock: each(0, 59, 74) }) == []
}

test "no lot goes past the largest quantity" {
  most = Int.max_value()
  expect ranges_of(boxed([(most - 6, 1)])) == [(75, most - 7, 20)]
  expect ranges_of(Offer { ..boxed([]), pack_size: most }) == [(most, most, 20)]
}

fn fees_of(offer: Offer) -> List<(Int, Int, Int)> {
  list_lots([offer]).map(lot => (Int(lot.first), Int(lot.last), Int(lot.terms.setup_fee)))
}

test "each price's orders are split where their value reaches the waiver" {
  offer = Offer { ..boxed([(150, 10)]), stock: 300, setup_fee: 7, fee_waived_from: 2000 }
  expect fees_of(offer) == [(75, 75, 7), (100, 125, 0), (150, 175, 7), (200, 300, 0)]
  expect fees_of(Offer { ..offer, fee_waived_from: each(0, 1500) }) == [(75, 125, 0), (150, 300, 0)]
  expect fees_of(Offer { ..offer, fee_waived_from: 3001 }) == [(75, 125, 7), (150, 300, 7)]
  expect fees_of(Offer { ..offer, setup_fee: 0 }) == [(75, 125, 0), (150, 300, 0)]
}

fn Lot.has(self, quantity: Int) -> Bool {
  @first <= quantity <= @last and quantity % @terms.pack_size == 0
}

test "each order that an offer takes is in one lot, at its own total" (seed: Int) {
  var rng = random.new(seed)
  supply = samples.crowded_supply(edit rng)
  offers = each(supply, samples.with_crowded_waivers(supply, edit rng))
  lots = list_lots(offers)
  for position, offer in offers {
    for quantity in 1..=2 * samples.crowded_stock {
      found = lots.filter(lot => lot.terms.offer == position and lot.has(quantity))
      expect found.size == Int(plain.takes(offer, quantity))
      expect found.first()?.cost(quantity)
        == plain.best_exact([offer], quantity, offer.lead_days)?.total
    }
  }
}
