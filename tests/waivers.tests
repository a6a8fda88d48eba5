import cheapest { Offer }
import random
import ./comparing { expect_plain_near_random_edges, orders_up_to, tried_answer }
import ./plain
import ./samples
import ./tools { catalog_of }

test "a waiver on an offer with no fee changes no byte of the catalog" (seed: Int) {
  var rng = random.new(seed)
  offers = each(
    samples.part(edit rng),
    samples.in_currency(samples.part(edit rng), 1000),
    samples.stocked(edit rng),
  )

  waiving = samples.with_usual_waivers(offers, edit rng).map(offer => {
    if offer.setup_fee == 0 { offer } else { Offer { ..offer, fee_waived_from: none } }
  })

  expect catalog_of([waiving]).bytes() == catalog_of([offers]).bytes()
}

test "crowded waivers agree with trying every order of every offer" (seed: Int) {
  var rng = random.new(seed)
  crowded = each(samples.crowded(edit rng), samples.crowded_supply(edit rng))
  offers = samples.with_crowded_waivers(crowded, edit rng)
  catalog = catalog_of([offers])

  // No break, stock or waiver is this high, so no larger order can be the best here.
  orders = orders_up_to(offers, samples.crowded_waiver + 12)
  for deadline in -1..=samples.crowded_days {
    for quantity in 1..=samples.crowded_waiver + 2 {
      expected = tried_answer(quantity, deadline, orders)
      expect catalog.lookup(0, quantity, deadline) == expected
      expect plain.answer(offers, quantity, deadline) == expected
    }
  }
}

test "waivers of every size agree with pricing every offer" (seed: Int) {
  var rng = random.new(seed)
  offers = each(samples.extreme(edit rng), samples.extreme_supply(edit rng))
  expect_plain_near_random_edges(samples.with_extreme_waivers(offers, edit rng), edit rng)
}

test "realistic waivers agree with pricing every offer" (seed: Int) {
  var rng = random.new(seed)
  offers = each(samples.part(edit rng), samples.stocked(edit rng))
  expect_plain_near_random_edges(samples.with_usual_waivers(offers, edit rng), edit rng)
}

test "a usual item with waivers takes about as much room as README.md says" {
  var rng = random.new(1)
  items = List.filled_by(200, _ => samples.with_usual_waivers(samples.part(edit rng), edit rng))
  expect catalog_of(items).bytes().size <= 200 * 460
}
