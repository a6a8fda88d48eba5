// The orders that an item's offers take, listed as lots.
//
// Any offers can be listed so. Those with stocks, packs or waivers have to be, since an envelope
// can't hold them: with packs the cheapest offer may change with every unit, and an envelope's
// record has just one fee for each offer. Other items come this way to be rid of losers whose
// numbers are large (src/choice.stet).

part proofs/lots

import ./offers {
  Cents, ConflictingBreaks, Days, Offer, Order, PriceBreak, Quantity, SupplierId, are_tiers_of,
  tier_end, total_cost,
}
import ./rules {
  beats, can_order, charge, fee_on, has_one_price_each, max_quantity, price_at, takes,
}

// What one offer's lots have in common, except that `setup_fee` is 0 in those where it's waived.
// `offer` is a position in the item's list.
pub data Terms {
  offer: Size,
  supplier: SupplierId,
  lead_days: Days,
  setup_fee: Cents,
  pack_size: Quantity,
}

// The orders that one offer takes at one price and fee: each whole number of packs from `first` to
// `last`, which are both among them.
pub data Lot { first: Quantity, last: Quantity, unit_price: Cents, terms: Terms }

pub inline fn Lot.cost(self, quantity: Quantity) -> i128 {
  claim never panics
  claim result == cost_in(self, quantity)

  total_cost(@terms.setup_fee, @unit_price, quantity)
}

pub inline fn Lot.order(self, quantity: Quantity) -> Order {
  claim never panics
  claim is_order_of(self, quantity, result)

  Terms { offer, supplier, lead_days, .. } = @terms
  Order { offer, supplier, lead_days, quantity, total: @cost(quantity) }
}

// The smallest of its orders that covers the quantity. Its total only rises from there.
pub inline fn Lot.covering(self, quantity: Quantity) -> Quantity {
  proved require quantity <= @last and @last % @terms.pack_size == 0

  claim never panics
  claim result == covering_in(self, quantity)

  if quantity <= @first { @first } else { quantity.round_up(@terms.pack_size) }
}

// The most units, up to this many, that fill whole packs.
pub inline fn down_to_packs(units: Int, pack_size: Quantity) -> Int {
  proved require units >= 0

  claim never panics
  claim 0 <= result <= units < result + pack_size and result % pack_size == 0
  claim every whole in 0..=units { whole % pack_size != 0 or whole <= result }

  units - units % pack_size
}

// Lists every order that the offers take.
pub fn list_lots(offers: [Offer]) -> List<Lot> fails ConflictingBreaks {
  claim succeeds == every offer in offers { has_one_price_each(offer.breaks) }
  claim if fails ConflictingBreaks(conflict) { conflict.is_in(offers) }
  claim if succeeds { are_all_lots_of(result, offers) }

  var lots = List<Lot>(), tiers = List<PriceBreak>()
  lots.reserve(4 * offers.size)
  for position, offer in offers {
    offer.list_tiers(position, edit tiers)
    add_lots(edit lots, offers, position, tiers)
  }

  lots
}

fn add_lots(edit lots: List<Lot>, offers: [Offer], position: Size, tiers: [PriceBreak]) {
  proved require position < offers.size and are_tiers_of(tiers, offers[position])
  proved require every lot in lots { is_offered(lot, offers) }

  claim (old lots).is_prefix_of(lots) and every lot in lots { is_offered(lot, offers) }
  claim has_orders(lots, position, offers[position], max_quantity)

  offer = offers[position]
  Offer { supplier, lead_days, setup_fee, pack_size, stock, .. } = offer
  terms = Terms { offer: position, supplier, lead_days, setup_fee, pack_size }
  for at, tier in tiers {
    invariant has_orders(lots, position, offer, if at == 0 { 0 } else { tier_end(tiers, at - 1) })

    end = if tiers.get(at + 1) is some(next) { min(next.quantity - 1, stock) } else { stock }
    fee_end = if setup_fee > 0 { min(end, offer.most_with_fee(tier.unit_price)) } else { end }
    add_lot(edit lots, tier.quantity, fee_end, tier.unit_price, terms)
    if fee_end < end {
      start = max(tier.quantity, fee_end + 1)
      add_lot(edit lots, start, end, tier.unit_price, Terms { ..terms, setup_fee: 0 })
    }
  }
}

// Adds the whole packs in start..=end, if there are any.
inline fn add_lot(
  edit lots: List<Lot>,
  start: Quantity,
  end: Int,
  unit_price: Cents,
  terms: Terms,
) {
  proved require end >= 0

  last = down_to_packs(end, terms.pack_size)
  if last >= start {
    lots.push(Lot { first: start.round_up(terms.pack_size), last, unit_price, terms })
  }
}
