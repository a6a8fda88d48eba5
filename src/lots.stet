// The orders that an item's offers take, when they have stocks or packs.
//
// An envelope can't hold these, since the cheapest offer may change with every unit.

import ./offers { Cents, ConflictingBreaks, Days, Offer, PriceBreak, Quantity, total_cost }

// The orders that one offer takes at one price: the multiples of `pack_size` from `first` to
// `last`, which are both among them. `offer` is a position in the item's list.
pub data Lot {
  first: Quantity,
  last: Quantity,
  pack_size: Quantity,
  unit_price: Cents,
  setup_fee: Cents,
  lead_days: Days,
  offer: Size,
}

pub fn Lot.cost(self, quantity: Quantity) -> i128 { total_cost(@setup_fee, @unit_price, quantity) }

// Lists every order that the offers take.
pub fn list_lots(offers: [Offer]) -> List<Lot> fails ConflictingBreaks {
  var lots = List<Lot>(), tiers = List<PriceBreak>()
  for position, offer in offers {
    offer.list_tiers(position, edit tiers)
    for at, tier in tiers {
      Offer { pack_size, setup_fee, lead_days, stock, .. } = offer
      end = if tiers.get(at + 1) is some(next) { min(next.quantity - 1, stock) } else { stock }
      last = end - end % pack_size
      if last < tier.quantity { continue }
      lots.push(Lot {
        first: tier.quantity.round_up(pack_size),
        last,
        pack_size,
        unit_price: tier.unit_price,
        setup_fee,
        lead_days,
        offer: position,
      })
    }
  }

  lots
}
