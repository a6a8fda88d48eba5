import cheapest { Answer, Offer, PriceBreak }
import random
import ./comparing { expect_plain_near_random_edges }
import ./plain
import ./samples
import ./tools { catalog_of, order_of }

fn size_of(offers: List<Offer>) -> Int { catalog_of([offers]).bytes().size }

fn answer_of(offers: List<Offer>, quantity: Int, deadline: Int = 7) -> Answer {
  catalog_of([offers]).lookup(0, quantity, deadline)
}

// Suppliers 60 down to 1, who differ only in their fees.
fn sharing_a_price_list() -> List<Offer> {
  breaks = [(10, 95), (25, 90), (50, 85), (100, 80), (250, 75), (500, 70), (1000, 65)].map(
    ((quantity, unit_price)) => PriceBreak { quantity, unit_price }
  )

  List.filled_by(60, position => {
    supplier = 60 - position
    Offer { supplier, lead_days: 3, unit_price: 100, setup_fee: 100 * supplier, breaks }
  })
}

fn with_stocks(offers: [Offer]) -> List<Offer> {
  offers.map(offer => Offer { ..offer, stock: 3_000_000 })
}

fn in_fives(offers: [Offer]) -> List<Offer> { offers.map(offer => Offer { ..offer, pack_size: 5 }) }

test "offers that share a price list take the room of the one with the lowest fee, in any order" {
  offers = each(with_stocks(sharing_a_price_list()), in_fives(sharing_a_price_list()))
  var shuffled = copy offers, rng = random.new(1)
  rng.shuffle(edit shuffled)
  expect size_of(each(offers, offers.reversed(), shuffled)) == size_of([offers[59]])
}

test "offers that share a price list get the answers that were worked by hand" {
  stocked = with_stocks(sharing_a_price_list())
  expect answer_of(stocked, 1) == :exact(order_of(stocked, 59, 1, 200))
  expect answer_of(stocked, 999)
    == :cheaper_with_extra(order_of(stocked, 59, 999, 70_030), order_of(stocked, 59, 1000, 65_100))
  expect answer_of(stocked, 3_000_001) == :short(order_of(stocked, 59, 3_000_000, 195_000_100))

  packed = in_fives(sharing_a_price_list())
  expect answer_of(packed, 1) == :only_with_extra(order_of(packed, 59, 5, 600))

  waiving = sharing_a_price_list().map(offer => Offer { ..offer, fee_waived_from: 5000 })
  expect answer_of(waiving, 10) == :exact(order_of(waiving, 59, 10, 1050))
  expect answer_of(waiving, 100) == :exact(order_of(waiving, 0, 100, 8000))
}

test "a beaten offer takes no room, even if it alone has a stock, a waiver or a large number" {
  maker = sharing_a_price_list()[59]
  dearer = Offer { ..maker, setup_fee: 200 }
  beaten = each(
    Offer { ..dearer, stock: 5000 },
    Offer { ..dearer, lead_days: 4, fee_waived_from: 5000, breaks: [], unit_price: 300 },
    Offer { ..dearer, setup_fee: 70_000 },
  )

  others = samples.layered(8, 8).map(offer => Offer { ..offer, lead_days: offer.lead_days + 5 })
  expect size_of(others + [beaten, maker]) == size_of(others + [maker])
}

const feeless = Offer { supplier: 0, lead_days: 3, unit_price: 100, stock: 500 }

// It would catch up with `feeless` just past their stock.
fn undercutting(k: Int) -> Offer {
  Offer { ..feeless, supplier: k, unit_price: 100 - k, setup_fee: 500 * k + 1 }
}

test "offers whose lower prices never make up for their fees take no room" {
  position = each(0, 59)
  var offers = List.filled_by(59, at => undercutting(at + 1))
  offers.insert(position, feeless)
  expect answer_of(offers, 500) == :exact(order_of(offers, position, 500, 50_000))
  expect answer_of(offers, 501) == :short(order_of(offers, position, 500, 50_000))
  expect size_of(offers) == size_of([feeless])
}

test "a dearer offer is still named where it has more stock, or arrives sooner" {
  more: List<Offer> = [feeless, Offer { ..undercutting(1), stock: 501 }]
  expect answer_of(more, 500) == :exact(order_of(more, 0, 500, 50_000))
  expect answer_of(more, 501) == :exact(order_of(more, 1, 501, 50_100))

  sooner: List<Offer> = [feeless, Offer { ..undercutting(1), lead_days: 2 }]
  expect answer_of(sooner, 500) == :exact(order_of(sooner, 0, 500, 50_000))
  expect answer_of(sooner, 500, 2) == :exact(order_of(sooner, 1, 500, 50_001))
}

// The words of rule 10 in NOTES.md, for offers whose stocks are small enough to try every order.
fn is_beaten(offer: Offer, rival: Offer) -> Bool {
  if rival.pack_size != offer.pack_size or rival.lead_days > offer.lead_days { return false }
  for quantity in 1..=offer.stock {
    own = plain.best_exact([offer], quantity, offer.lead_days) else continue
    other = plain.best_exact([rival], quantity, offer.lead_days) else return false
    if other.total >= own.total { return false }
  }

  true
}

// An offer on much the same terms, which may be better or worse.
fn variant_of(offer: Offer, edit rng: random.Rng) -> Offer {
  change = rng.between(-1, 1)
  Offer {
    ..offer,
    lead_days: offer.lead_days + rng.below(3) / 2,
    unit_price: max(0, offer.unit_price + change),
    breaks: offer.breaks.map(each => PriceBreak {
      ..each,
      unit_price: max(0, each.unit_price + change),
    }),
    setup_fee: max(0, offer.setup_fee + rng.between(-10, 40)),
    min_order: offer.min_order + rng.below(3),
    stock: max(0, offer.stock - rng.below(3)),
    fee_waived_from: if rng.chance(0.5) { offer.fee_waived_from } else { none },
  }
}

test "an item is as large without the offers that another beats, however it's listed" (seed: Int) {
  var rng = random.new(seed)
  supply = samples.crowded_supply(edit rng)
  originals = each(supply, samples.with_crowded_waivers(supply, edit rng))
    .map(offer => Offer { ..offer, stock: min(offer.stock, samples.crowded_stock) })

  // Nothing beats the first, so there's always an offer left.
  var offers: List<Offer> = [Offer { ..feeless, pack_size: 7 }] + originals
  for offer in originals {
    for _ in 0..rng.below(4) { offers.push(variant_of(offer, edit rng)) }
  }

  rng.shuffle(edit offers)
  unbeaten = offers.filter(offer => not offers.any(rival => is_beaten(offer, rival)))
  expect size_of(offers) == size_of(unbeaten)
}

fn up_to_a_million(edit rng: random.Rng) -> Int { rng.below(1 << rng.below(21)) }

// An offer that the rival is sure to beat. Each of its numbers may be of any size.
fn beaten_by(rival: Offer, edit rng: random.Rng) -> Offer {
  rise = rival.setup_fee + 1 + up_to_a_million(edit rng)
  Offer {
    ..rival,
    supplier: up_to_a_million(edit rng),
    lead_days: rival.lead_days + up_to_a_million(edit rng) / 1000,
    unit_price: rival.unit_price + rise,
    breaks: rival.breaks.map(each => PriceBreak { ..each, unit_price: each.unit_price + rise }),
    setup_fee: up_to_a_million(edit rng),
    stock: if rng.chance(0.3) { min(rival.stock, rng.below(5000)) } else { rival.stock },
    fee_waived_from: if rng.chance(0.3) { rng.below(1 << rng.below(30)) } else { none },
  }
}

test "beaten offers add no room to an item, whatever kind of record it has" (seed: Int) {
  var rng = random.new(seed)
  originals = each(
    samples.crowded(edit rng),
    samples.part(edit rng),
    samples.market(edit rng),
    samples.in_currency(samples.part(edit rng), 1000),
    samples.with_usual_waivers(samples.part(edit rng), edit rng),
    samples.stocked(edit rng),
  )

  var offers = copy originals
  for _ in 0..min(originals.size, rng.between(1, 4)) {
    beaten = beaten_by(originals[rng.below(originals.size)], edit rng)
    offers.insert(rng.between(0, offers.size), beaten)
  }

  // A general record takes no byte for the position of a lone winner that's listed first.
  expect size_of(offers) <= size_of(originals) + 1
  expect_plain_near_random_edges(offers, edit rng)
}

test "an item keeps its lot record where an envelope's would be larger" {
  count = each(60, 2000)
  offers = samples.sawtooth(count) + [Offer { ..feeless, stock: 0 }]
  expect size_of(offers) - size_of([]) <= 25 * count
}

// The exception in rule 10.
test "a beaten offer costs room if it pushes a winner past the positions of a compact record" {
  (loser_count, size) = each((0, 2271), (172, 2271), (173, 6562))
  loser = Offer { supplier: 0, lead_days: 200, unit_price: 900 }
  offers = List.filled(loser_count, loser) + samples.layered(84, 3)
  expect size_of(offers) - catalog_of([]).bytes().size == size
  expect answer_of(offers, 20, 83) == :exact(order_of(offers, loser_count + 83, 20, 20))
}
