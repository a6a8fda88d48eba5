// Checks that long items with stocks, packs or waivers build in a time that's in step with their
// length.

import cheapest { Answer, Offer, PriceBreak }
import random
import /tests/plain
import /tests/tools { catalog_of, order_of }

data TooSlow { item: Text, ms: Int }
data TooSteep { item: Text, micros: Int, micros_in_eighths: Int }
data TooLarge { item: Text, size: Int }
data WrongAnswer { item: Text, quantity: Int, deadline: Int }

// `length` counts each offer's breaks, or else the offers. `most_bytes` is what it took in
// version 3.
table Long        | length: Size | most_bytes: Size {
  stocked_tables  | 5000         | 3_601_101
  packed_tables   | 5000         | 3_601_101
  waived_table    | 100_000      | 1_300_038
  rising_stocks   | 40_000       | 680_020
  falling_waivers | 40_000       | 720_038
}

fn with_table(offer: Offer, length: Size) -> Offer {
  breaks = List.filled_by(length, at => PriceBreak {
    quantity: 10 * (at + 1),
    unit_price: offer.unit_price - (at + 1),
  })

  Offer { ..offer, breaks }
}

fn offers_of(item: Long, length: Size) -> List<Offer> {
  base = Offer { supplier: 1, lead_days: 3, unit_price: 100 }
  match item {
    :stocked_tables | :packed_tables => List.filled_by(60, k => {
      pack_size = if item == :packed_tables { [1, 2, 3, 5, 7][k % 5] } else { 1 }
      offer = Offer { supplier: k, lead_days: 60 - k, unit_price: 1_000_000 + k, pack_size }
      with_table(Offer { ..offer, setup_fee: 700, stock: 1_000_000 }, length)
    })
    :waived_table => {
      offer = Offer { ..base, unit_price: 1_000_000, setup_fee: 700, fee_waived_from: 5000 }
      [with_table(offer, length)]
    }
    :rising_stocks => List.filled_by(length, k => Offer { ..base, supplier: k, stock: k + 1 })
    :falling_waivers => List.filled_by(length, k => Offer {
      ..base,
      supplier: k,
      setup_fee: 700,
      fee_waived_from: 100 * (length - k),
    })
  }
}

// Each is a quantity, a deadline and the answer that was worked by hand.
fn questions_of(item: Long, offers: [Offer]) -> List<(Int, Int, Answer)> {
  match item {
    :stocked_tables => [
      (10, 60, :exact(order_of(offers, 0, 10, 10_000_690))),
      (10, 1, :exact(order_of(offers, 59, 10, 10_001_280))),
      (1_000_001, 60, :short(order_of(offers, 0, 1_000_000, 995_000_000_700))),
    ]
    :packed_tables => [(10, 60, :exact(order_of(offers, 0, 10, 10_000_690)))]
    :waived_table => [
      (1, 7, :exact(order_of(offers, 0, 1, 1_000_000))),
      (1_000_000, 7, :exact(order_of(offers, 0, 1_000_000, 900_000_000_000))),
    ]
    :rising_stocks => [
      (25_000, 7, :exact(order_of(offers, 24_999, 25_000, 2_500_000))),
      (40_001, 7, :short(order_of(offers, 39_999, 40_000, 4_000_000))),
    ]
    :falling_waivers => [(25_000, 7, :exact(order_of(offers, 15_000, 25_000, 2_500_000)))]
  }
}

fn time_to_build(offers: [Offer], times: Size) -> Duration {
  items: List<List<Offer>> = [offers]
  start = Clock.monotonic()
  for _ in 0..times { _ = catalog_of(items) }
  Clock.monotonic() - start
}

// If each price faced all the others, the whole would take 8 times as long as eight eighths.
// Sorting and caches make it up to twice as long. The best of several tries counts, since other
// scripts share the machine.
fn check_times(item: Str, whole: [Offer], eighth: [Offer]) {
  var time = time_to_build(whole, 1), in_eighths = time_to_build(eighth, 8)
  for _ in 0..20 {
    if time < 1s and time < in_eighths * 4 {
      Console.print("{item}: {time.ms()} ms")
      return
    }

    if time > 5s { break }
    time = min(time, time_to_build(whole, 1))
    in_eighths = time_to_build(eighth, 8)
  }

  if time >= 1s { fail TooSlow { item, ms: time.ms() } }
  fail TooSteep { item, micros: time.micros(), micros_in_eighths: in_eighths.micros() }
}

fn check_worked(item: Long) {
  offers = offers_of(item, item.length)
  check_times(item.name, offers, offers_of(item, item.length / 8))
  catalog = catalog_of([offers])
  size = catalog.bytes().size - catalog_of([]).bytes().size
  if size > item.most_bytes { fail TooLarge { item: item.name, size } }
  for (quantity, deadline, answer) in questions_of(item, offers) {
    if catalog.lookup(0, quantity, deadline) != answer {
      fail WrongAnswer { item: item.name, quantity, deadline }
    }
  }
}

// An item with about this many prices, in anything from one long table to an offer for each. The
// seed alone decides its shape. It has a usual number of lead times and pack sizes, and a sooner
// offer, or one with more stock, tends to be dearer, so that many of its prices win somewhere.
fn drawn(seed: Int, prices: Size) -> List<Offer> {
  var rng = random.new(seed)
  few = 1 << rng.below(7)
  (count, length) = if rng.chance(0.5) { (few, prices / few) } else { (prices / few, few - 1) }
  (days, packs, jitter) = (rng.between(1, 12), rng.between(1, 5), rng.below(4))
  (has_stocks, has_waivers) = [(true, false), (false, true), (true, true)][rng.below(3)]
  var offers = List.filled_by(count, k => {
    lead_days = rng.below(days)
    unit_price = 1_000_000 - lead_days + jitter * k + rng.below(1 + jitter)
    offer = Offer {
      supplier: k,
      lead_days,
      unit_price,
      setup_fee: 700 + rng.below(1 + jitter),
      pack_size: 1 + rng.below(packs),
      stock: if has_stocks { 10 * (length + k + 1) } else { Int.max_value() },
      fee_waived_from: if has_waivers { unit_price * (count - k + length) } else { none },
    }

    with_table(offer, length)
  })

  if rng.chance(0.5) { rng.shuffle(edit offers) } else if rng.chance(0.5) { offers.reverse() }
  offers
}

fn check_drawn(seed: Int) {
  (item, offers) = ("seed {seed}", drawn(seed, 80_000))
  check_times(item, offers, drawn(seed, 10_000))
  catalog = catalog_of([offers])
  var rng = random.new(seed)
  for _ in 0..20 {
    (quantity, deadline) = (1 + rng.below(1 << rng.below(21)), rng.below(13))

    // The plain version would take too long to try every break of a long table as extra.
    if catalog.lookup(0, quantity, deadline).exact_order()
        != plain.best_exact(offers, quantity, deadline) {
      fail WrongAnswer { item, quantity, deadline }
    }
  }
}

fn main() {
  for seed in 0..60 { check_drawn(seed) }
  for item in Long.all { check_worked(item) }
}
