import cheapest { Answer, Builder, Catalog, ConflictingBreaks, Offer, Order, PriceBreak }
import random
import /src/kinds { not_compact }
import /src/lot_record
import /src/lots { list_lots }
import ./blocks { block_around }
import ./comparing { expect_plain_near_random_edges, orders_up_to, tried_answer }
import ./plain
import ./samples
import ./tools { catalog_of }

test "a short answer can't pass for a full one" {
  answer = Answer.short(Order { offer: 0, supplier: 1, lead_days: 2, quantity: 500, total: 5000 })
  expect answer.exact_order() is none and answer.cheapest_order() is none
}

test "two prices for one quantity are refused, even from an offer that's sold out" {
  good = Offer { supplier: 1, lead_days: 1, unit_price: 5, stock: 9 }
  breaks = [4, 3].map(unit_price => PriceBreak { quantity: 10, unit_price })
  var builder = Builder()
  expect builder.add_item([good, Offer { ..good, stock: 0, breaks }]) fails ConflictingBreaks {
    offer: 1,
    quantity: 10,
  }

  expect builder.add_item([good]) == 0
  expect builder.finish().bytes() == catalog_of([[good]]).bytes()
}

test "crowded items agree with trying every order of every offer" (seed: Int) {
  var rng = random.new(seed)
  offers = samples.crowded_supply(edit rng)
  catalog = catalog_of([offers])

  // No break or stock is this high, so no larger order can be the best for these quantities.
  orders = orders_up_to(offers, samples.crowded_stock + 12)
  for deadline in -1..=samples.crowded_days {
    for quantity in 1..=samples.crowded_stock + 2 {
      expect catalog.lookup(0, quantity, deadline) == tried_answer(quantity, deadline, orders)
    }
  }
}

test "stocks and packs of every size agree with pricing every offer" (seed: Int) {
  var rng = random.new(seed)
  expect_plain_near_random_edges(samples.extreme_supply(edit rng), edit rng)
}

test "realistic stocks and packs agree with pricing every offer" (seed: Int) {
  var rng = random.new(seed)
  expect_plain_near_random_edges(samples.stocked(edit rng), edit rng)
}

test "a lot record with about 64 or 128 lots loads, and agrees with pricing every offer" {
  count = each(63, 64, 65, 128, 129)
  offers = samples.all_winners(count).map(offer => Offer {
    ..offer,
    min_order: 1 + offer.supplier * 5 % count,
    stock: 2 * count - offer.supplier,
    pack_size: 1 + offer.supplier % 3,
  })

  lots = list_lots(offers)
  expect lots.size == count
  unpruned = concat([[not_compact], lot_record.record_of(lots, proof_only(offers))])
  catalog = Catalog.from_bytes(block_around([unpruned], version: each(2, 3, 4)))
  for deadline in [0, count / 2, count] {
    for quantity in 1..=2 * count + 1 {
      expect catalog.lookup(0, quantity, deadline) == plain.answer(offers, quantity, deadline)
    }
  }
}

test "items keep their numbers when many lots fill a batch early, across several rounds of packing" {
  one = Offer { supplier: 0, lead_days: 1, unit_price: 9, stock: 50 }
  items = List.filled_by(2500, item => match item % 500 {
    0 => List.filled(9000, Offer { ..one, supplier: item })
    else =>
      List.filled(1, Offer { ..one, supplier: item, stock: item % 3 * (Int.max_value() / 2) + 1 })
  })

  catalog = catalog_of(items)
  for item, offers in items {
    expect catalog.lookup(item, 99, 9) == plain.answer(offers, 99, 9)
  }
}

test "a usual item with stocks and packs takes about as much room as README.md says" {
  var rng = random.new(1)
  catalog = catalog_of(List.filled_by(200, _ => samples.stocked(edit rng)))
  expect catalog.bytes().size <= 200 * 550
}
