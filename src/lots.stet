// The orders that an item's offers take, when they have stocks or packs.
//
// An envelope can't hold these, since the cheapest offer may change with every unit.

import ./offers {
  Cents, ConflictingBreaks, Days, Offer, Order, PriceBreak, Quantity, SupplierId, total_cost,
}
import ./rules { beats, can_order, max_quantity, price_at, takes }

// What all of one offer's lots have in common. `offer` is a position in the item's list.
pub data Terms {
  offer: Size,
  supplier: SupplierId,
  lead_days: Days,
  setup_fee: Cents,
  pack_size: Quantity,
}

// The orders that one offer takes at one price: each whole number of packs from `first` to `last`,
// which are both among them.
pub data Lot { first: Quantity, last: Quantity, unit_price: Cents, terms: Terms }

pub inline fn Lot.cost(self, quantity: Quantity) -> i128 {
  total_cost(@terms.setup_fee, @unit_price, quantity)
}

pub inline fn Lot.order(self, quantity: Quantity) -> Order {
  Terms { offer, supplier, lead_days, .. } = @terms
  Order { offer, supplier, lead_days, quantity, total: @cost(quantity) }
}

// The smallest of its orders that covers the quantity. Its total only rises from there.
pub inline fn Lot.covering(self, quantity: Quantity) -> Quantity {
  proved require quantity <= @last

  if quantity <= @first { @first } else { quantity.round_up(@terms.pack_size) }
}

// As many units as fill whole packs.
pub inline fn in_whole_packs(units: Int, pack_size: Quantity) -> Int { units - units % pack_size }

// The lot's orders are all ones that its offer takes, on these terms and at this price.
pub spec fn is_offered(lot: Lot, offers: [Offer]) -> Bool {
  offers.get(lot.terms.offer) is some(offer)
    and lot.terms.supplier == offer.supplier
    and lot.terms.lead_days == offer.lead_days
    and lot.terms.setup_fee == offer.setup_fee
    and lot.terms.pack_size == offer.pack_size
    and offer.min_order <= lot.first <= lot.last <= offer.stock
    and lot.first % offer.pack_size == 0
    and lot.last % offer.pack_size == 0
    and every quantity in lot.first..=lot.last { price_at(offer, quantity) == lot.unit_price }
}

pub spec fn is_in(lot: Lot, position: Int, quantity: Int) -> Bool {
  lot.terms.offer == position and lot.first <= quantity <= lot.last
}

// Another offer beats this order with the same quantity, and is no later.
pub spec fn is_outdone(offers: [Offer], position: Int, quantity: Int) -> Bool {
  0 <= position < offers.size and any other in 0..offers.size {
    can_order(offers, offers[position].lead_days, other, quantity)
      and beats(offers, other, quantity, position, quantity)
  }
}

// The lots have only orders that the offers take, and have all of those that aren't outdone.
pub spec fn are_lots_of(lots: [Lot], offers: [Offer]) -> Bool {
  (every lot in lots { is_offered(lot, offers) }) and every position, offer in offers {
    every quantity in 1..=max_quantity {
      if takes(offer, quantity) {
        is_outdone(offers, position, quantity) or any lot in lots { is_in(lot, position, quantity) }
      }
    }
  }
}

// Lists every order that the offers take.
pub fn list_lots(offers: [Offer]) -> List<Lot> fails ConflictingBreaks {
  var lots = List<Lot>(), tiers = List<PriceBreak>()
  for position, offer in offers {
    offer.list_tiers(position, edit tiers)
    add_lots(edit lots, position, offer, tiers)
  }

  lots
}

fn add_lots(edit lots: List<Lot>, position: Size, offer: Offer, tiers: [PriceBreak]) {
  Offer { supplier, lead_days, setup_fee, pack_size, stock, .. } = offer
  terms = Terms { offer: position, supplier, lead_days, setup_fee, pack_size }
  for at, tier in tiers {
    end = if tiers.get(at + 1) is some(next) { min(next.quantity - 1, stock) } else { stock }
    last = in_whole_packs(end, pack_size)
    if last >= tier.quantity {
      first = tier.quantity.round_up(pack_size)
      lots.push(Lot { first, last, unit_price: tier.unit_price, terms })
    }
  }
}
