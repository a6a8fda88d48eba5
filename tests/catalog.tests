import cheapest {
  Builder, Catalog, ConflictingBreaks, Offer, Order, PriceBreak, Query, UnknownItem,
}
import random
import ./comparing { expect_plain_at_every_edge }
import ./plain
import ./samples
import ./tools { catalog_of }

fn flat(supplier: Int, lead_days: Int, unit_price: Int) -> Offer {
  Offer { supplier, lead_days, unit_price }
}

test "an offer is in time on the day of the deadline, and not a day later" {
  catalog = catalog_of([[flat(1, 10, 1), flat(2, 3, 900)]])
  expect catalog.lookup(0, 5, 10).exact_order()?.supplier == 1
  expect catalog.lookup(0, 5, 9).exact_order()?.supplier == 2
  expect catalog.lookup(0, 5, 2) is :unavailable
}

test "a tie goes to the earlier delivery, and then to the offer that's listed first" {
  catalog = catalog_of([[flat(1, 9, 5), flat(3, 4, 5), flat(2, 4, 5)]])
  expect catalog.lookup(0, 7, 30).exact_order()?.supplier == 3
}

fn with_break(offer: Offer, quantity: Int, unit_price: Int) -> Offer {
  Offer { ..offer, breaks: offer.breaks + [PriceBreak { quantity, unit_price }] }
}

test "extra is suggested only where it costs strictly less" {
  catalog = catalog_of([[with_break(flat(1, 2, 10), 100, 8)]])
  order = Order { offer: 0, supplier: 1, lead_days: 2, quantity: 100, total: 800 }
  expect catalog.lookup(0, 80, 2) == :exact(Order { ..order, quantity: 80 })
  expect catalog.lookup(0, 81, 2)
    == :cheaper_with_extra(Order { ..order, quantity: 81, total: 810 }, order)
  expect catalog.lookup(0, 100, 2) == :exact(order)
}

test "a quantity below every minimum order can only be had with extra" {
  catalog = catalog_of([[Offer { ..flat(1, 2, 10), min_order: 50, setup_fee: 7 }]])
  order = Order { offer: 0, supplier: 1, lead_days: 2, quantity: 50, total: 507 }
  expect catalog.lookup(0, 49, 2) == :only_with_extra(order)
  expect catalog.lookup(0, 50, 2) == :exact(order)
}

test "extra that ties goes to the earlier delivery, and then to the smaller order" {
  // Each of these minimum orders costs 600.
  catalog = catalog_of([
    [
      Offer { ..flat(1, 9, 6), min_order: 100 },
      Offer { ..flat(2, 4, 2), min_order: 300 },
      Offer { ..flat(3, 4, 3), min_order: 200 },
    ],
  ])

  expect catalog.lookup(0, 10, 30).cheapest_order()?.supplier == 3
}

// Rules 4 and 5 of NOTES.md meet here.
test "extra that costs the same isn't suggested, even if it would arrive sooner" {
  catalog = catalog_of([[flat(1, 10, 10), Offer { ..flat(2, 2, 5), min_order: 20 }]])
  order = Order { offer: 0, supplier: 1, lead_days: 10, quantity: 10, total: 100 }
  expect catalog.lookup(0, 10, 14) == :exact(order)
  expect catalog.lookup(0, 10, 14).cheapest_order() == order
}

test "extra that would arrive late isn't suggested" {
  catalog = catalog_of([[flat(1, 2, 10), Offer { ..flat(2, 9, 1), min_order: 100 }]])
  expect catalog.lookup(0, 50, 8) is :exact(_)
  expect catalog.lookup(0, 50, 9) is :cheaper_with_extra(_, _)
}

// The package and the plain version both assume that only breaks are worth trying. This doesn't.
test "no order of any larger quantity beats the cheapest answer" (seed: Int) {
  var rng = random.new(seed)
  offers = samples.crowded(edit rng)
  catalog = catalog_of([offers])
  for deadline in 0..=samples.crowded_days {
    var lowest: i128? = none
    for quantity in reverse 1..3 * samples.crowded_quantity {
      if plain.best_exact(offers, quantity, deadline) is some(order) {
        lowest = min(order.total, lowest else order.total)
      }

      chosen = catalog.lookup(0, quantity, deadline).cheapest_order()
      if quantity <= samples.crowded_quantity { expect chosen?.total == lowest }
      if chosen is some(order) {
        offer = offers[order.offer]
        expect offer.lead_days <= deadline and order.quantity >= max(quantity, offer.min_order)
      }
    }
  }
}

test "an item that isn't in the catalog is refused" {
  item = each(Int.min_value(), -1, 2, Int.max_value())
  expect catalog_of([[], [flat(1, 1, 1)]]).lookup(item, 1, 1) fails UnknownItem { item: named }
    and named == item
  expect catalog_of([]).lookup(0, 1, 1) fails UnknownItem { item: 0 }
}

test "a refused offer and an unknown item are shown in plain words" {
  twice = with_break(with_break(flat(2, 3, 100), 10, 90), 10, 80)
  var builder = Builder()
  expect builder.add_item([flat(1, 3, 100), twice]) fails ConflictingBreaks(conflict)
    and "{conflict}" == "offer 1 has two prices for a quantity of 10"
  expect catalog_of([[flat(1, 3, 100)]]).lookup(7, 1, 7) fails UnknownItem(unknown)
    and "{unknown}" == "the catalog has no item 7"
}

test "an item that's refused leaves the builder as it was" {
  breaks = [4, 3].map(unit_price => PriceBreak { quantity: 10, unit_price })
  var builder = Builder()
  expect builder.add_item([
    flat(1, 1, 1),
    Offer { ..flat(2, 5, 5), breaks },
  ]) fails ConflictingBreaks { offer: 1, quantity: 10 }
  expect builder.add_item([flat(3, 2, 8)]) == 0
  catalog = builder.finish()
  expect catalog.bytes() == catalog_of([[flat(3, 2, 8)]]).bytes()
  expect catalog.size == 1
  expect_plain_at_every_edge(catalog, 0, [flat(3, 2, 8)], [])
}

test "a refusal names the offer by its place in the list, whenever it arrives" {
  position = each(0..3)
  var offers: List<Offer> = [flat(1, 9, 5), flat(2, 1, 5), flat(3, 4, 5)], builder = Builder()
  offers[position] = with_break(with_break(with_break(offers[position], 10, 4), 5, 4), 10, 3)
  expect builder.add_item(offers) fails ConflictingBreaks { offer, quantity: 10 }
    and offer == position
}

test "crowded items agree with pricing every offer" (seed: Int) {
  var rng = random.new(seed)
  items = List.filled_by(3, _ => samples.crowded(edit rng))
  catalog = catalog_of(items)
  for item, offers in items {
    expect_plain_at_every_edge(catalog, item, offers, List.filled_by(60, quantity => quantity))
  }
}

test "numbers of every size agree with pricing every offer" (seed: Int) {
  var rng = random.new(seed)
  offers = samples.extreme(edit rng)
  quantities = List.filled_by(20, _ => samples.any_size(edit rng))
  expect_plain_at_every_edge(catalog_of([offers]), 0, offers, quantities)
}

test "realistic items agree with pricing every offer" (seed: Int) {
  var rng = random.new(seed)
  offers = if rng.chance(0.5) { samples.part(edit rng) } else { samples.market(edit rng) }
  quantities = List.filled_by(10, _ => rng.between(1, 50_000 >> rng.below(15)))
  expect_plain_at_every_edge(catalog_of([offers]), 0, offers, quantities)
}

test "numbers that just fit in 16 bits agree with pricing every offer" (seed: Int) {
  var rng = random.new(seed)
  offers = samples.barely_narrow(edit rng)
  quantities = List.filled_by(20, _ => samples.near_ends(65_537, edit rng))
  expect_plain_at_every_edge(catalog_of([offers]), 0, offers, quantities)
}

test "the dearest line that fits in 16 bits is still an offer, and can be beaten by a cent" {
  dearest = Offer { ..flat(1, 1, 65_535), setup_fee: 65_534, min_order: each(1, 65_535) }
  offers = [dearest, Offer { ..dearest, supplier: 2, lead_days: 2, setup_fee: 65_533 }]
  expect_plain_at_every_edge(catalog_of([offers]), 0, offers, [65_534, 65_535, 65_536])
}

test "prices that go up and down agree with pricing every offer" (seed: Int) {
  var rng = random.new(seed)
  offers = samples.jagged(rng.below(8), rng.between(1, 50), edit rng)
  expect_plain_at_every_edge(catalog_of([offers]), 0, offers, [])
}

test "items on each side of a compact record's limits agree with pricing every offer" {
  (count, tier_count) =
    each((8, 8), (13, 5), (2, 32), (2, 33), (85, 1), (86, 1), (84, 3), (85, 3), (23, 11))
  offers = samples.layered(count, tier_count)
  expect_plain_at_every_edge(catalog_of([offers]), 0, offers, [])
}

test "the last of many offers can win" {
  count = each(64, 65, 256, 257)
  offers = List.filled_by(count, position => flat(position, (count - position) % 3, 300 - position))
  expect_plain_at_every_edge(catalog_of([offers]), 0, offers, [])
}

test "an item may have hundreds of pieces and deadlines" {
  offers = samples.all_winners(300)
  catalog = catalog_of([offers])
  for deadline in [0, 63, 64, 255, 256, 299] {
    for quantity in 1..=610 {
      expect catalog.lookup(0, quantity, deadline) == plain.answer(offers, quantity, deadline)
    }
  }
}

test "offers that each win many separate ranges agree with pricing every offer" {
  offers = samples.sawtooth(60)
  expect_plain_at_every_edge(catalog_of([offers]), 0, offers, [])
}

test "such offers take no more room than README.md says" {
  (count, most_bytes) = each((60, 23_000), (500, 8_400_000))
  expect catalog_of([samples.sawtooth(count)]).bytes().size <= most_bytes
}

test "items of every kind keep their numbers, across several rounds of packing" {
  kinds: List<List<Offer>> = [
    [flat(1, 1, 1 << 40)],
    [],
    samples.layered(1, 33),
    samples.all_winners(520),
  ]
  items = List.filled_by(4200, item => match item {
    100 | 2100 => kinds[3]
    else => if item % 50 < 3 { kinds[item % 50] } else { [flat(item, 1, item)] }
  })

  catalog = catalog_of(items)
  for item, offers in items {
    expect catalog.lookup(item, 99, 9) == plain.answer(offers, 99, 9)
  }
}

test "a catalog may end just as a round of packing does" {
  count = each(63, 64, 65, 2047, 2048, 2049)
  built = catalog_of(List.filled_by(count, item => List.filled(1, flat(item, 1, 1))))
  catalog = Catalog.from_bytes(copy built.bytes())
  expect catalog.size == count
    and catalog.lookup(count - 1, 1, 1).exact_order()?.supplier == count - 1
}

test "a batch of any size gets each query's own answer" {
  var rng = random.new(3)
  items = List.filled_by(5, _ => samples.market(edit rng))
  queries = List.filled_by(each(0, 1, 4, 5, 8, 9, 200), _ => Query {
    item: rng.below(items.size),
    quantity: rng.between(1, 3000),
    deadline: rng.below(90),
  })

  expect catalog_of(items).lookup_all(queries)
    == queries.map(query => plain.answer(items[query.item], query.quantity, query.deadline))
}

test "a batch with an unknown item is refused, and names the first" {
  queries = [0, 7, -1].map(item => Query { item, quantity: 1, deadline: 1 })
  expect catalog_of([[]]).lookup_all(queries) fails UnknownItem { item: 7 }
}
