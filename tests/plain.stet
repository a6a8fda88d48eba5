// The slow and obvious version, which prices every offer. It's written from the spec, and must
// share no code with the package.

import cheapest { Offer, Order, Quantity }

fn priced(position: Size, offer: Offer, quantity: Quantity) -> Order {
  var unit_price = offer.unit_price, reached = 0
  for each in offer.breaks {
    if reached < each.quantity <= quantity {
      (unit_price, reached) = (each.unit_price, each.quantity)
    }
  }

  total = i128(offer.setup_fee) + i128(quantity) * i128(unit_price)
  Order { offer: position, supplier: offer.supplier, lead_days: offer.lead_days, quantity, total }
}

fn better(best: Order?, order: Order) -> Order {
  held = best else return order
  if rank(order) < rank(held) { order } else { held }
}

fn rank(order: Order) -> (i128, Int, Int, Int) {
  (order.total, order.lead_days, order.quantity, order.offer)
}

// The best order of exactly this quantity.
pub fn best_exact(offers: [Offer], quantity: Quantity, deadline: Int) -> Order? {
  var best: Order? = none
  for position, offer in offers {
    if offer.lead_days <= deadline and offer.min_order <= quantity {
      best = better(best, priced(position, offer, quantity))
    }
  }

  best
}
