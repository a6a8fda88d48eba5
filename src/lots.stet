// The orders that an item's offers take, when they have stocks or packs.
//
// An envelope can't hold these, since the cheapest offer may change with every unit.

part proofs/lots

import ./offers {
  Cents, ConflictingBreaks, Days, Offer, Order, PriceBreak, Quantity, SupplierId, are_tiers_of,
  tier_end, total_cost,
}
import ./rules { beats, can_order, charge, has_one_price_each, max_quantity, price_at, takes }

// What all of one offer's lots have in common. `offer` is a position in the item's list.
pub data Terms {
  offer: Size,
  supplier: SupplierId,
  lead_days: Days,
  setup_fee: Cents,
  pack_size: Quantity,
}

// The orders that one offer takes at one price: each whole number of packs from `first` to `last`,
// which are both among them.
pub data Lot { first: Quantity, last: Quantity, unit_price: Cents, terms: Terms }

pub inline fn Lot.cost(self, quantity: Quantity) -> i128 {
  claim never panics
  claim result == cost_in(self, quantity)

  total_cost(@terms.setup_fee, @unit_price, quantity)
}

pub inline fn Lot.order(self, quantity: Quantity) -> Order {
  claim never panics
  claim is_order_of(self, quantity, result)

  Terms { offer, supplier, lead_days, .. } = @terms
  Order { offer, supplier, lead_days, quantity, total: @cost(quantity) }
}

// The smallest of its orders that covers the quantity. Its total only rises from there.
pub inline fn Lot.covering(self, quantity: Quantity) -> Quantity {
  proved require quantity <= @last and @last % @terms.pack_size == 0

  claim never panics
  claim result == covering_in(self, quantity)

  if quantity <= @first { @first } else { quantity.round_up(@terms.pack_size) }
}

// The most units, up to this many, that fill whole packs.
pub inline fn down_to_packs(units: Int, pack_size: Quantity) -> Int {
  proved require units >= 0

  claim never panics
  claim 0 <= result <= units < result + pack_size and result % pack_size == 0
  claim every whole in 0..=units { whole % pack_size != 0 or whole <= result }

  units - units % pack_size
}

// Lists every order that the offers take.
pub fn list_lots(offers: [Offer]) -> List<Lot> fails ConflictingBreaks {
  claim succeeds == every offer in offers { has_one_price_each(offer.breaks) }
  claim if fails ConflictingBreaks(conflict) { conflict.is_in(offers) }
  claim if succeeds { are_lots_of(result, offers) }

  var lots = List<Lot>(), tiers = List<PriceBreak>()
  for position, offer in offers {
    offer.list_tiers(position, edit tiers)
    add_lots(edit lots, offers, position, tiers)
  }

  lots
}

fn add_lots(edit lots: List<Lot>, offers: [Offer], position: Size, tiers: [PriceBreak]) {
  proved require position < offers.size and are_tiers_of(tiers, offers[position])
  proved require every lot in lots { is_offered(lot, offers) }

  claim (old lots).is_prefix_of(lots) and every lot in lots { is_offered(lot, offers) }
  claim has_orders(lots, position, offers[position], max_quantity)

  Offer { supplier, lead_days, setup_fee, pack_size, stock, .. } = offers[position]
  terms = Terms { offer: position, supplier, lead_days, setup_fee, pack_size }
  for at, tier in tiers {
    invariant has_orders(
      lots,
      position,
      offers[position],
      if at == 0 { 0 } else { tier_end(tiers, at - 1) },
    )

    end = if tiers.get(at + 1) is some(next) { min(next.quantity - 1, stock) } else { stock }
    last = down_to_packs(end, pack_size)
    if last >= tier.quantity {
      first = tier.quantity.round_up(pack_size)
      lots.push(Lot { first, last, unit_price: tier.unit_price, terms })
    }
  }
}
