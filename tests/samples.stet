// Random offers for tests and timings.

import cheapest { Offer, PriceBreak }
import random { Rng }

// No quantity in `crowded` offers is larger than this.
pub const crowded_quantity = 24

// No lead time in `crowded` offers is longer than this.
pub const crowded_days = 4

// Offers with such small numbers that they often tie, cross and break at the same quantity.
pub fn crowded(edit rng: Rng) -> List<Offer> {
  List.filled_by(rng.below(12), _ => Offer {
    supplier: rng.below(5),
    lead_days: rng.between(0, crowded_days),
    unit_price: rng.below(9),
    setup_fee: rng.below(40),
    min_order: if rng.chance(0.5) { 1 } else { rng.between(1, crowded_quantity) },
    breaks: breaks_at(
      List.filled_by(rng.below(4), _ => rng.between(1, crowded_quantity)),
      8,
      edit rng,
    ),
  })
}

fn breaks_at(quantities: [Int], max_price: Int, edit rng: Rng) -> List<PriceBreak> {
  Set.of(quantities).map(quantity => PriceBreak { quantity, unit_price: rng.between(0, max_price) })
}

// A number from 0 to the largest Int, with every length as likely as any other.
pub fn any_size(edit rng: Rng) -> Int {
  bits = if rng.chance(0.2) { u64.max_value() } else { rng.next() }
  Int(bits >> 1) >> rng.below(64)
}

// Offers whose numbers need columns of every width, and whose totals overflow an Int.
pub fn extreme(edit rng: Rng) -> List<Offer> {
  List.filled_by(rng.below(7), _ => {
    quantities = Set.of(List.filled_by(rng.below(4), _ => max(1, any_size(edit rng))))
    Offer {
      supplier: any_size(edit rng),
      lead_days: any_size(edit rng),
      unit_price: any_size(edit rng),
      setup_fee: any_size(edit rng),
      min_order: max(1, any_size(edit rng)),
      breaks: quantities.map(quantity => PriceBreak { quantity, unit_price: any_size(edit rng) }),
    }
  })
}

// Each offer has a deadline of its own, and stays cheapest somewhere.
pub fn all_winners(count: Size) -> List<Offer> {
  List.filled_by(count, rank => Offer {
    supplier: rank,
    lead_days: rank * 7 % count,
    unit_price: count - rank,
    setup_fee: rank * rank,
  })
}

// Offers whose record grows with the cube of their count. The first half's minimum orders make the
// lowest total a row of teeth. Each of the rest is a flat fee that cuts a little more off every
// tooth, a day later than the one before.
pub fn sawtooth(count: Size) -> List<Offer> {
  total = 1_000_000_000
  List.filled_by(count, rank => if rank < count / 2 {
    min_order = 2 * rank + 1
    Offer { supplier: rank, lead_days: rank, unit_price: total / min_order, min_order }
  } else {
    Offer { supplier: rank, lead_days: rank, unit_price: 0, setup_fee: total + count - rank }
  })
}

const lead_times = [1, 2, 3, 5, 7, 10, 14, 21, 28, 42, 56, 84]
const break_quantities = [10, 25, 100, 250, 1000, 2500, 10_000]
const min_orders = [1, 1, 1, 5, 10, 100, 500, 3000]

// Dozens of offers for one part. Slower offers, and those with a fee or a minimum, tend to have
// lower prices, so that many of them are cheapest somewhere.
pub fn market(edit rng: Rng) -> List<Offer> {
  list_price = rng.between(50, 20_000)
  List.filled_by(rng.between(24, 48), _ => {
    (slowness, bulk, fee_level) =
      (rng.below(lead_times.size), rng.below(min_orders.size), rng.below(4))
    unit_price =
      list_price * (rng.between(110, 130) - 3 * slowness - 2 * bulk - 4 * fee_level) / 100

    var breaks = List<PriceBreak>(), price = unit_price
    for quantity in break_quantities {
      if rng.chance(0.5) {
        price = price * rng.between(88, 97) / 100
        breaks.push(PriceBreak { quantity, unit_price: price })
      }
    }

    Offer {
      supplier: rng.below(5000),
      lead_days: lead_times[slowness],
      unit_price,
      setup_fee: fee_level * rng.between(500, 10_000),
      min_order: min_orders[bulk],
      breaks,
    }
  })
}

const part_lead_times = [1, 2, 3, 5, 7, 10, 14, 21, 30, 45, 60, 90]
const part_min_orders = [5, 10, 25, 50, 100, 250, 500, 1000, 2000, 3000]
const part_break_quantities = [10, 25, 50, 100, 250, 500, 1000, 2500, 5000, 10_000]

// The benchmark's usual item. It's like `market`, but has 20 to 60 offers, and is as likely to cost
// cents as dollars, so that fees often matter more than prices.
pub fn part(edit rng: Rng) -> List<Offer> {
  list_price = rng.between(10_000, 20_000) >> rng.below(12)
  List.filled_by(rng.between(20, 60), _ => {
    slowness = rng.below(part_lead_times.size)
    bulk = if rng.chance(0.5) { 0 } else { rng.between(1, part_min_orders.size) }
    unit_price = max(2, list_price * (rng.between(750, 1000) - 20 * slowness - 15 * bulk) / 1000)
    Offer {
      supplier: rng.below(5000),
      lead_days: part_lead_times[slowness],
      unit_price,
      setup_fee: if rng.chance(0.8) { rng.between(1, 30_000) } else { 0 },
      min_order: if bulk == 0 { 1 } else { part_min_orders[bulk - 1] },
      breaks: falling_breaks(unit_price, rng.below(8), edit rng),
    }
  })
}

fn falling_breaks(unit_price: Int, count: Size, edit rng: Rng) -> List<PriceBreak> {
  var breaks = List<PriceBreak>(), price = unit_price
  for at, quantity in part_break_quantities {
    if price > 1 and rng.below(part_break_quantities.size - at) < count - breaks.size {
      price = price * rng.between(88, 97) / 100
      breaks.push(PriceBreak { quantity, unit_price: price })
    }
  }

  breaks
}

// The same offers in a currency with `rate` units to the cent.
pub fn in_currency(offers: [Offer], rate: Int) -> List<Offer> {
  offers.map(offer => Offer {
    ..offer,
    unit_price: offer.unit_price * rate,
    setup_fee: offer.setup_fee * rate,
    breaks: offer.breaks.map(each => PriceBreak { ..each, unit_price: each.unit_price * rate }),
  })
}

// A number from 0 to `most`, which is often at or near one of those ends.
pub fn near_ends(most: Int, edit rng: Rng) -> Int {
  distance = rng.between(0, most) >> rng.below(20)
  if rng.chance(0.5) { distance } else { most - distance }
}

// Offers that use all of 16 bits, so that lines cross late and large totals differ by a cent.
pub fn barely_narrow(edit rng: Rng) -> List<Offer> {
  List.filled_by(rng.below(12), _ => {
    quantities = Set.of(List.filled_by(rng.below(4), _ => 1 + near_ends(65_534, edit rng)))
    Offer {
      supplier: near_ends(65_535, edit rng),
      lead_days: near_ends(254, edit rng),
      unit_price: near_ends(65_535, edit rng),
      setup_fee: near_ends(65_534, edit rng),
      min_order: 1 + near_ends(65_534, edit rng) * rng.below(2),
      breaks: quantities.map(quantity => PriceBreak {
        quantity,
        unit_price: near_ends(65_535, edit rng),
      }),
    }
  })
}

// Offers whose prices go up and down at many of the quantities up to `last_break`, so that an
// envelope may have a piece for each.
pub fn jagged(count: Size, last_break: Int, edit rng: Rng) -> List<Offer> {
  List.filled_by(count, supplier => Offer {
    supplier,
    lead_days: rng.below(40),
    unit_price: 200,
    setup_fee: rng.below(300),
    min_order: rng.between(1, 3),
    breaks: breaks_at(
      List.filled_by(rng.below(2 * last_break), _ => rng.between(1, last_break)),
      200,
      edit rng,
    ),
  })
}

// Each of `count` offers has `tier_count` tiers, and beats the one before it at every quantity.
pub fn layered(count: Size, tier_count: Size) -> List<Offer> {
  List.filled_by(count, rank => {
    unit_price = (count - rank) * tier_count
    breaks = List.filled_by(tier_count - 1, at => PriceBreak {
      quantity: 10 * (at + 1),
      unit_price: unit_price - at - 1,
    })

    Offer { supplier: rank, lead_days: rank, unit_price, breaks }
  })
}

// No stock or pack size in `crowded_supply` offers is larger than this.
pub const crowded_stock = 40

// Crowded offers, most of which have a small stock or pack.
pub fn crowded_supply(edit rng: Rng) -> List<Offer> {
  crowded(edit rng).map(offer => Offer {
    ..offer,
    stock: if rng.chance(0.8) { rng.between(0, crowded_stock) } else { offer.stock },
    pack_size: if rng.chance(0.6) { rng.between(1, 6) } else { 1 },
  })
}

// Extreme offers, with stocks and packs of every size too.
pub fn extreme_supply(edit rng: Rng) -> List<Offer> {
  extreme(edit rng).map(offer => Offer {
    ..offer,
    stock: if rng.chance(0.5) { any_size(edit rng) } else { offer.stock - rng.below(3) },
    pack_size: if rng.chance(0.5) { max(1, any_size(edit rng)) } else { rng.between(1, 4) },
  })
}

const pack_sizes = [5, 10, 25, 50, 100, 250, 500, 1000, 2500, 3000, 5000]

// The benchmark's usual item with stock and packs. It's a `part` that's sold singly and in four
// sizes of pack, of which the larger tend to be cheaper. Nine offers in ten have a stock, which is
// as likely to be dozens as millions.
pub fn stocked(edit rng: Rng) -> List<Offer> {
  var sizes = copy pack_sizes[..]
  rng.shuffle(edit sizes)
  own_sizes = [1] + sizes[..4].sorted()
  part(edit rng).map(offer => {
    bulk = rng.below(own_sizes.size)
    percent = 100 - 3 * bulk
    Offer {
      ..offer,
      unit_price: offer.unit_price * percent / 100,
      breaks: offer.breaks.map(each => PriceBreak {
        ..each,
        unit_price: each.unit_price * percent / 100,
      }),
      stock: match rng.below(10) {
        0 => offer.stock
        1 => 0
        else => rng.between(0, 4_000_000 >> rng.below(17))
      },
      pack_size: own_sizes[bulk],
    }
  })
}

// No waiver that `with_crowded_waivers` gives is larger than this.
pub const crowded_waiver = 60

// The same offers, most of which waive their fees from a small value.
pub fn with_crowded_waivers(offers: [Offer], edit rng: Rng) -> List<Offer> {
  offers.map(offer => Offer {
    ..offer,
    fee_waived_from: if rng.chance(0.7) { rng.between(0, crowded_waiver) } else { none },
  })
}

// The same with values of every size.
pub fn with_extreme_waivers(offers: [Offer], edit rng: Rng) -> List<Offer> {
  offers.map(offer => Offer {
    ..offer,
    fee_waived_from: if rng.chance(0.7) { any_size(edit rng) } else { none },
  })
}

const waivers = [2500, 5000, 10_000, 20_000, 50_000, 100_000, 250_000]

// The same with the values that suppliers use, from $25 to $2,500.
pub fn with_usual_waivers(offers: [Offer], edit rng: Rng) -> List<Offer> {
  offers.map(offer => Offer {
    ..offer,
    fee_waived_from: if rng.chance(0.7) { waivers[rng.below(waivers.size)] } else { none },
  })
}

// The same offers, each with a stock and a pack size of its own, so that none can stand in for
// another.
pub fn with_own_packs(offers: [Offer]) -> List<Offer> {
  List.filled_by(offers.size, at => Offer {
    ..offers[at],
    pack_size: offers.size + at,
    stock: offers.size * (4 + at % 20),
  })
}
