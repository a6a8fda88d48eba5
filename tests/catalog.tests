import cheapest { Builder, Catalog, ConflictingBreaks, Offer, PriceBreak, UnknownItem }
import random
import ./plain
import ./samples

fn catalog_of(items: [List<Offer>]) -> Catalog {
  var builder = Builder()
  for number, offers in items { expect builder.add_item(offers) == number }
  builder.finish()
}

fn flat(supplier: Int, lead_days: Int, unit_price: Int) -> Offer {
  Offer { supplier, lead_days, unit_price }
}

// Compares the two versions on each side of every quantity and deadline at which something changes.
fn expect_plain_answers(catalog: Catalog, item: Int, offers: [Offer], more_quantities: [Int]) {
  var quantities = Set.of(more_quantities), deadlines = Set.of([Int.min_value(), Int.max_value()])
  for offer in offers {
    deadlines.extend([offer.lead_days - 1, offer.lead_days])
    quantities.extend([offer.min_order - 1, offer.min_order])
    for each in offer.breaks { quantities.extend([each.quantity - 1, each.quantity]) }
  }

  quantities.extend([1, Int.max_value()])
  quantities.retain(quantity => quantity >= 1)
  for deadline in deadlines {
    for quantity in quantities {
      expect catalog.lookup(item, quantity, deadline)
        == plain.best_exact(offers, quantity, deadline)
    }
  }
}

test "an offer is in time on the day of the deadline, and not a day later" {
  catalog = catalog_of([[flat(1, 10, 1), flat(2, 3, 900)]])
  expect catalog.lookup(0, 5, 10)?.supplier == 1
  expect catalog.lookup(0, 5, 9)?.supplier == 2
  expect catalog.lookup(0, 5, 2) is none
}

test "a tie goes to the earlier delivery, and then to the offer that's listed first" {
  catalog = catalog_of([[flat(1, 9, 5), flat(3, 4, 5), flat(2, 4, 5)]])
  expect catalog.lookup(0, 7, 30)?.supplier == 3
}

test "an item that isn't in the catalog is refused" {
  item = each(Int.min_value(), -1, 2, Int.max_value())
  expect catalog_of([[], [flat(1, 1, 1)]]).lookup(item, 1, 1) fails UnknownItem { .. }
  expect catalog_of([]).lookup(0, 1, 1) fails UnknownItem { item: 0 }
}

test "an item that's refused leaves the builder as it was" {
  breaks = [4, 3].map(unit_price => PriceBreak { quantity: 10, unit_price })
  var builder = Builder()
  expect builder.add_item([
    flat(1, 1, 1),
    Offer { ..flat(2, 5, 5), breaks },
  ]) fails ConflictingBreaks { offer: 1, quantity: 10 }
  expect builder.add_item([flat(3, 2, 8)]) == 0
  catalog = builder.finish()
  expect catalog.size == 1
  expect_plain_answers(catalog, 0, [flat(3, 2, 8)], [])
}

test "crowded items agree with pricing every offer" (seed: Int) {
  var rng = random.new(seed)
  items = List.filled_by(3, _ => samples.crowded(edit rng))
  catalog = catalog_of(items)
  for item, offers in items {
    expect_plain_answers(catalog, item, offers, List.filled_by(60, quantity => quantity))
  }
}

test "numbers of every size agree with pricing every offer" (seed: Int) {
  var rng = random.new(seed)
  offers = samples.extreme(edit rng)
  quantities = List.filled_by(20, _ => samples.any_size(edit rng))
  expect_plain_answers(catalog_of([offers]), 0, offers, quantities)
}

test "an item may have hundreds of pieces and deadlines" {
  offers = samples.all_winners(300)
  catalog = catalog_of([offers])
  for deadline in [0, 63, 64, 255, 256, 299] {
    for quantity in 1..=610 {
      expect catalog.lookup(0, quantity, deadline) == plain.best_exact(offers, quantity, deadline)
    }
  }
}
