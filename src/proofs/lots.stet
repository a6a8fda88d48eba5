// What it means for lots to stand for an item's offers.

part of lots

// The lot's orders are all ones that its offer takes, on these terms and at this price.
pub spec fn is_offered(lot: Lot, offers: [Offer]) -> Bool {
  offers.get(lot.terms.offer) is some(offer)
    and lot.terms.supplier == offer.supplier
    and lot.terms.lead_days == offer.lead_days
    and lot.terms.pack_size == offer.pack_size
    and offer.min_order <= lot.first <= lot.last <= offer.stock
    and lot.first % offer.pack_size == 0
    and lot.last % offer.pack_size == 0
    and every quantity in lot.first..=lot.last {
      price_at(offer, quantity) == lot.unit_price
        and fee_on(offer, lot.unit_price * quantity) == lot.terms.setup_fee
    }
}

pub spec fn is_in(lot: Lot, position: Int, quantity: Int) -> Bool {
  lot.terms.offer == position and lot.first <= quantity <= lot.last
}

// Another offer beats this order with the same quantity, and is no later.
pub spec fn is_outdone(offers: [Offer], position: Int, quantity: Int) -> Bool {
  0 <= position < offers.size and any other in 0..offers.size {
    can_order(offers, offers[position].lead_days, other, quantity)
      and beats(offers, other, quantity, position, quantity)
  }
}

// The lots have only orders that the offers take, and have all of those that aren't outdone.
pub spec fn are_lots_of(lots: [Lot], offers: [Offer]) -> Bool {
  (every lot in lots { is_offered(lot, offers) }) and every position, offer in offers {
    every quantity in 1..=max_quantity {
      if takes(offer, quantity) {
        is_outdone(offers, position, quantity) or any lot in lots { is_in(lot, position, quantity) }
      }
    }
  }
}

// The lots have just the orders that the offers take.
pub spec fn are_all_lots_of(lots: [Lot], offers: [Offer]) -> Bool {
  (every lot in lots { is_offered(lot, offers) })
    and every position, offer in offers { has_orders(lots, position, offer, max_quantity) }
}

// Each order that can be placed is in a lot, or an order of its size that beats it is.
pub proof fn has_stand_in(
  lots: [Lot],
  offers: [Offer],
  deadline: Int,
  position: Int,
  quantity: Int,
) {
  require are_lots_of(lots, offers), can_order(offers, deadline, position, quantity)
  decreases (charge(offers[position], quantity), offers[position].lead_days, position)

  claim any lot in lots { stands_in(lot, offers, deadline, position, quantity) }

  if is_outdone(offers, position, quantity) {
    prove every other in 0..offers.size {
      if can_order(offers, offers[position].lead_days, other, quantity)
          and beats(offers, other, quantity, position, quantity) {
        any lot in lots { stands_in(lot, offers, deadline, position, quantity) }
      }
    } by {
      has_stand_in(lots, offers, deadline, other, quantity)
    }
  }
}

pub spec fn stands_in(
  lot: Lot,
  offers: [Offer],
  deadline: Int,
  position: Int,
  quantity: Int,
) -> Bool {
  lot.first <= quantity <= lot.last
    and can_order(offers, deadline, lot.terms.offer, quantity)
    and not beats(offers, position, quantity, lot.terms.offer, quantity)
}

// Two whole numbers of packs are at least a pack apart.
pub proof fn packs_are_apart(smaller: Int, larger: Int, pack_size: Int) {
  require pack_size >= 1,
    smaller >= 0,
    larger >= 0,
    smaller % pack_size == 0,
    larger % pack_size == 0

  claim larger <= smaller or smaller + pack_size <= larger
}

// The fewest units, from this many up, that fill whole packs.
pub spec fn rounded_up(units: Int, pack_size: Quantity) -> Int {
  opaque

  claim if units >= 0 {
    units <= result < units + pack_size and result % pack_size == 0
  }

  if units % pack_size == 0 { units } else { (units / pack_size + 1) * pack_size }
}

pub spec fn covering_in(lot: Lot, quantity: Int) -> Int {
  if quantity <= lot.first { lot.first } else { rounded_up(quantity, lot.terms.pack_size) }
}

pub spec fn cost_in(lot: Lot, quantity: Int) -> Int {
  lot.terms.setup_fee + lot.unit_price * quantity
}

pub spec fn is_order_of(lot: Lot, quantity: Int, order: Order) -> Bool {
  order.offer == lot.terms.offer
    and order.supplier == lot.terms.supplier
    and order.lead_days == lot.terms.lead_days
    and order.quantity == quantity
    and order.total == cost_in(lot, quantity)
}

// The lots have every order that the offer takes of at most `end` units.
spec fn has_orders(lots: [Lot], position: Int, offer: Offer, end: Int) -> Bool {
  every quantity in 1..=end {
    if takes(offer, quantity) {
      any lot in lots { is_in(lot, position, quantity) }
    }
  }
}
