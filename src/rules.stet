// The rules of NOTES.md about answers, as claims state them. Nothing here runs.
//
// An order is named by its offer's position in the item's list, and its quantity.

import ./offers { Answer, Offer, Order, PriceBreak }

pub const max_quantity = Int.max_value()

// The highest of the breaks that an order of this quantity reaches.
pub spec fn break_reached(breaks: [PriceBreak], quantity: Int) -> PriceBreak? {
  claim if result is some(found) { breaks.has(found) and found.quantity <= quantity }
  claim every each in breaks {
    if each.quantity <= quantity { result is some(found) and each.quantity <= found.quantity }
  }

  last = breaks.last() else return none
  earlier = break_reached(breaks[..breaks.size - 1], quantity)
  if (earlier?.quantity else 0) < last.quantity <= quantity { last } else { earlier }
}

pub spec fn price_at(offer: Offer, quantity: Int) -> Int {
  opaque

  claim result >= 0

  break_reached(offer.breaks, quantity)?.unit_price else offer.unit_price
}

// The fee on an order of this value.
pub spec fn fee_on(offer: Offer, value: Int) -> Int {
  if offer.fee_waived_from is some(least) and value >= least { 0 } else { offer.setup_fee }
}

// What the supplier charges.
pub spec fn charge(offer: Offer, quantity: Int) -> Int {
  value = price_at(offer, quantity) * quantity
  fee_on(offer, value) + value
}

// No two of the breaks give different prices for one quantity.
pub spec fn has_one_price_each(breaks: [PriceBreak]) -> Bool {
  every one in breaks {
    every other in breaks { one.quantity != other.quantity or one == other }
  }
}

// Two of the breaks give different prices for this quantity.
pub spec fn has_two_prices(breaks: [PriceBreak], quantity: Int) -> Bool {
  any one in breaks {
    any other in breaks {
      one.quantity == quantity == other.quantity and one.unit_price != other.unit_price
    }
  }
}

// The supplier accepts an order of this size.
pub spec fn takes(offer: Offer, quantity: Int) -> Bool {
  offer.min_order <= quantity <= offer.stock and quantity % offer.pack_size == 0
}

// The offer arrives in time, and takes an order of this size.
pub spec fn can_order(offers: [Offer], deadline: Int, position: Int, quantity: Int) -> Bool {
  0 <= position < offers.size
    and offers[position].lead_days <= deadline
    and takes(offers[position], quantity)
}

// The first order is cheaper than the other. Or they tie, and it's the first to arrive, or then the
// smaller, or then the first that's listed.
pub spec fn beats(offers: [Offer], position: Int, quantity: Int, other: Int, amount: Int) -> Bool {
  0 <= position < offers.size
    and 0 <= other < offers.size
    and (charge(offers[position], quantity), Int(offers[position].lead_days), quantity, position)
      < (charge(offers[other], amount), Int(offers[other].lead_days), amount, other)
}

// The rival has the same pack size, is no later, takes all the offer's orders, and is cheaper for
// each.
pub spec fn always_beats(rival: Offer, offer: Offer) -> Bool {
  rival.pack_size == offer.pack_size
    and rival.lead_days <= offer.lead_days
    and every quantity in 1..=max_quantity {
      if takes(offer, quantity) {
        takes(rival, quantity) and charge(rival, quantity) < charge(offer, quantity)
      }
    }
}

pub spec fn is_beaten(offers: [Offer], position: Int) -> Bool {
  offers.get(position) is some(offer) and any rival in offers { always_beats(rival, offer) }
}

// The order can be placed, and none of a quantity in low..=high beats it.
pub spec fn is_best(
  offers: [Offer],
  deadline: Int,
  position: Int,
  quantity: Int,
  low: Int,
  high: Int,
) -> Bool {
  can_order(offers, deadline, position, quantity)
    and low <= quantity <= high
    and every other in 0..offers.size {
      every amount in low..=high {
        not (can_order(offers, deadline, other, amount)
          and beats(offers, other, amount, position, quantity))
      }
    }
}

// The order has its own offer's supplier, lead time and total.
pub spec fn is_quote(offers: [Offer], order: Order) -> Bool {
  offers.get(order.offer) is some(offer)
    and order.supplier == offer.supplier
    and order.lead_days == offer.lead_days
    and order.total == charge(offer, order.quantity)
}

pub spec fn is_best_quote(
  offers: [Offer],
  deadline: Int,
  order: Order,
  low: Int,
  high: Int,
) -> Bool {
  is_quote(offers, order) and is_best(offers, deadline, order.offer, order.quantity, low, high)
}

pub spec fn is_supplied(offers: [Offer], deadline: Int, quantity: Int) -> Bool {
  any position in 0..offers.size { can_order(offers, deadline, position, quantity) }
}

// No order of `least` units or more can be placed.
pub spec fn has_none_from(offers: [Offer], deadline: Int, least: Int) -> Bool {
  every position in 0..offers.size {
    every amount in least..=max_quantity { not can_order(offers, deadline, position, amount) }
  }
}

// The one answer that the rules allow.
pub spec fn is_right(answer: Answer, offers: [Offer], quantity: Int, deadline: Int) -> Bool {
  opaque

  match answer {
    :unavailable => has_none_from(offers, deadline, 1)
    :exact(order) => is_best_quote(offers, deadline, order, quantity, quantity)
      and every other in 0..offers.size {
        every amount in quantity + 1..=max_quantity {
          if can_order(offers, deadline, other, amount) {
            order.total <= charge(offers[other], amount)
          }
        }
      }
    :cheaper_with_extra(order, extra) => is_best_quote(offers, deadline, order, quantity, quantity)
      and is_best_quote(offers, deadline, extra, quantity + 1, max_quantity)
      and extra.total < order.total
    :only_with_extra(extra) => not is_supplied(offers, deadline, quantity)
      and is_best_quote(offers, deadline, extra, quantity + 1, max_quantity)
    :short(most) => most.quantity < quantity
      and has_none_from(offers, deadline, most.quantity + 1)
      and is_best_quote(offers, deadline, most, most.quantity, most.quantity)
  }
}
