// Checks sizes that are too slow for an ordinary test: a million items, and one enormous item.

import cheapest { Builder, Catalog, Offer, Query }
import random { Rng }
import /tests/plain
import /tests/samples

// Items repeat after this many. It's a prime, so that a wrong index is unlikely to find a twin.
const distinct_items = 1009

data WrongAnswer { item: Int, quantity: Int, deadline: Int }

data DamageMissed { at: Int }

// Tests don't get threads, so this is where the checksum really runs beside the other checks.
fn check_damage(block: [u8]) {
  for eighths in 1..=8 {
    at = (block.size - 1) * eighths / 8
    var flipped = copy block
    flipped[at] ^= 1
    _ = Catalog.from_bytes(flipped) catch :damaged { continue }
    fail DamageMissed { at }
  }
}

fn check(item_count: Size, kinds: [List<Offer>], query_count: Size, max_deadline: Size) {
  var builder = Builder()
  for item in 0..item_count { _ = builder.add_item(kinds[item % kinds.size]) }
  built = builder.finish()
  catalog = Catalog.from_bytes(copy built.bytes())
  check_damage(built.bytes())

  var rng = random.new(2)
  queries = List.filled_by(query_count, at => Query {
    item: (at + 1) * (item_count - 1) / query_count,
    quantity: 1 + rng.below(1 << rng.below(18)),
    deadline: rng.between(0, max_deadline),
  })

  // Tests don't get threads, so this is where a list is really shared among the cores.
  for bill in queries.chunks(333) {
    answers = catalog.lookup_all(bill)
    for at, query in bill {
      Query { item, quantity, deadline } = query
      expected = plain.answer(kinds[item % kinds.size], quantity, deadline)
      if catalog.lookup(item, quantity, deadline) != expected or answers[at] != expected {
        fail WrongAnswer { item, quantity, deadline }
      }
    }
  }

  Console.print("{item_count.with_noun("item", "items")} in {catalog.bytes().size} bytes")
}

type Awkward =
  | crowded
  | barely_narrow
  | jagged
  | crowded_supply
  | extreme_supply
  | crowded_waivers
  | extreme_waivers

fn awkward(kind: Awkward, edit rng: Rng) -> List<Offer> {
  match kind {
    :crowded => samples.crowded(edit rng)
    :barely_narrow => samples.barely_narrow(edit rng)
    :jagged => samples.jagged(rng.below(8), rng.between(1, 50), edit rng)
    :crowded_supply => samples.crowded_supply(edit rng)
    :extreme_supply => samples.extreme_supply(edit rng)
    :crowded_waivers => samples.with_crowded_waivers(samples.crowded_supply(edit rng), edit rng)
    :extreme_waivers => samples.with_extreme_waivers(samples.extreme_supply(edit rng), edit rng)
  }
}

fn main() {
  var rng = random.new(1)
  check(1_000_000, List.filled_by(distinct_items, _ => samples.market(edit rng)), 200_000, 90)

  // Tests run vector code a lane at a time, so this is where its real instructions meet ties, costs
  // that use all 32 bits, and envelopes that fill the lanes.
  for (kind, max_deadline) in [
    (Awkward.crowded, samples.crowded_days),
    (:barely_narrow, 255),
    (:jagged, 40),
    (:crowded_supply, samples.crowded_days),
    (Awkward.extreme_supply, Size.largest()),
    (:crowded_waivers, samples.crowded_days),
    (Awkward.extreme_waivers, Size.largest()),
  ] {
    kinds = List.filled_by(distinct_items, _ => awkward(kind, edit rng))
    check(distinct_items, kinds, 100_000, max_deadline)
  }

  check(1, [samples.all_winners(5000)], 2000, 5000)

  check(200_000, List.filled_by(distinct_items, _ => samples.stocked(edit rng)), 100_000, 90)
  check(1, [samples.with_own_packs(samples.all_winners(5000))], 2000, 5000)

  waiving = List.filled_by(distinct_items, at => {
    offers = if at % 2 == 0 { samples.part(edit rng) } else { samples.stocked(edit rng) }
    samples.with_usual_waivers(offers, edit rng)
  })

  check(200_000, waiving, 100_000, 90)
  check(1, [samples.with_usual_waivers(samples.all_winners(5000), edit rng)], 2000, 5000)
}
