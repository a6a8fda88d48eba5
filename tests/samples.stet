// Random offers for tests and timings.

import cheapest { Offer, PriceBreak }
import random { Rng }

// No quantity in `crowded` offers is larger than this.
pub const crowded_quantity = 24

// No lead time in `crowded` offers is longer than this.
pub const crowded_days = 4

// Offers with such small numbers that they often tie, cross and break at the same quantity.
pub fn crowded(edit rng: Rng) -> List<Offer> {
  List.filled_by(rng.below(12), _ => Offer {
    supplier: rng.below(5),
    lead_days: rng.between(0, crowded_days),
    unit_price: rng.below(9),
    setup_fee: rng.below(40),
    min_order: if rng.chance(0.5) { 1 } else { rng.between(1, crowded_quantity) },
    breaks: breaks_at(
      List.filled_by(rng.below(4), _ => rng.between(1, crowded_quantity)),
      8,
      edit rng,
    ),
  })
}

fn breaks_at(quantities: [Int], max_price: Int, edit rng: Rng) -> List<PriceBreak> {
  Set.of(quantities).map(quantity => PriceBreak { quantity, unit_price: rng.between(0, max_price) })
}
