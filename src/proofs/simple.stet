// The terms of src/rules.stet as an envelope sees them, which is without stocks, packs or waived
// fees. Each `…_if_simple` agrees with the rule of that name only if the offers are simple, as
// those of every envelope are. Nothing here runs.

import ../offers { Offer, Order }
import ../rules { max_quantity, price_at }

pub spec fn are_simple(offers: [Offer]) -> Bool {
  every offer in offers {
    offer.stock == max_quantity
      and offer.pack_size == 1
      and (offer.fee_waived_from is none or offer.setup_fee == 0)
  }
}

pub spec fn charge_if_simple(offer: Offer, quantity: Int) -> Int {
  offer.setup_fee + price_at(offer, quantity) * quantity
}

pub spec fn beats_if_simple(
  offers: [Offer],
  position: Int,
  quantity: Int,
  other: Int,
  amount: Int,
) -> Bool {
  0 <= position < offers.size
    and 0 <= other < offers.size
    and (
      charge_if_simple(offers[position], quantity),
      Int(offers[position].lead_days),
      quantity,
      position,
    ) < (charge_if_simple(offers[other], amount), Int(offers[other].lead_days), amount, other)
}

pub spec fn can_order_if_simple(
  offers: [Offer],
  deadline: Int,
  position: Int,
  quantity: Int,
) -> Bool {
  0 <= position < offers.size
    and offers[position].lead_days <= deadline
    and offers[position].min_order <= quantity <= max_quantity
}

pub spec fn is_best_if_simple(
  offers: [Offer],
  deadline: Int,
  position: Int,
  quantity: Int,
  low: Int,
  high: Int,
) -> Bool {
  can_order_if_simple(offers, deadline, position, quantity)
    and low <= quantity <= high
    and every other in 0..offers.size {
      every amount in low..=high {
        not (can_order_if_simple(offers, deadline, other, amount)
          and beats_if_simple(offers, other, amount, position, quantity))
      }
    }
}

pub spec fn is_best_quote_if_simple(
  offers: [Offer],
  deadline: Int,
  order: Order,
  low: Int,
  high: Int,
) -> Bool {
  offers.get(order.offer) is some(offer)
    and order.supplier == offer.supplier
    and order.lead_days == offer.lead_days
    and order.total == charge_if_simple(offer, order.quantity)
    and is_best_if_simple(offers, deadline, order.offer, order.quantity, low, high)
}

pub spec fn is_supplied_if_simple(offers: [Offer], deadline: Int, quantity: Int) -> Bool {
  any position in 0..offers.size { can_order_if_simple(offers, deadline, position, quantity) }
}

pub proof fn same_orders(offers: [Offer], deadline: Int) {
  require are_simple(offers)

  claim every position in 0..offers.size {
    every quantity in 1..=max_quantity {
      rules.can_order(offers, deadline, position, quantity)
        == can_order_if_simple(offers, deadline, position, quantity)
    }
  }

  claim every offer in offers {
    every quantity in 1..=max_quantity {
      rules.charge(offer, quantity) == charge_if_simple(offer, quantity)
    }
  }
}
