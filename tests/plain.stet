// The slow and obvious version, which prices every offer. It's written from the spec, and must
// share no code with the package.

import cheapest { Answer, Offer, Order, Quantity }

fn priced(position: Size, offer: Offer, quantity: Quantity) -> Order {
  var unit_price = offer.unit_price, reached = 0
  for each in offer.breaks {
    if reached < each.quantity <= quantity {
      (unit_price, reached) = (each.unit_price, each.quantity)
    }
  }

  value = i128(quantity) * i128(unit_price)
  is_waived = offer.fee_waived_from is some(figure) and value >= figure
  total = if is_waived { value } else { value + offer.setup_fee }
  Order { offer: position, supplier: offer.supplier, lead_days: offer.lead_days, quantity, total }
}

fn better(best: Order?, order: Order) -> Order {
  held = best else return order
  if rank(order) < rank(held) { order } else { held }
}

fn rank(order: Order) -> (i128, Int, Int, Int) {
  (order.total, order.lead_days, order.quantity, order.offer)
}

pub fn takes(offer: Offer, quantity: Int) -> Bool {
  offer.min_order <= quantity <= offer.stock and quantity % offer.pack_size == 0
}

// The offer's smallest order of at least this quantity.
fn smallest_from(offer: Offer, quantity: Quantity) -> Quantity? {
  packs = max(quantity, offer.min_order).ceil_div(offer.pack_size)
  amount = try packs.checked_mul(offer.pack_size)
  if amount <= offer.stock { amount } else { none }
}

// The best order of exactly this quantity.
pub fn best_exact(offers: [Offer], quantity: Quantity, deadline: Int) -> Order? {
  var best: Order? = none
  for position, offer in offers {
    if offer.lead_days <= deadline and takes(offer, quantity) {
      best = better(best, priced(position, offer, quantity))
    }
  }

  best
}

// The best order of more than this quantity. An offer's total only falls at a break or where its
// fee is waived. So it's enough to try its smallest such order, its smallest that reaches each
// break, and its smallest that would reach the waiver at each of its prices.
fn best_larger(offers: [Offer], quantity: Quantity, deadline: Int) -> Order? {
  one_more = try quantity.checked_add(1)
  var best: Order? = none
  for position, offer in offers {
    if offer.lead_days > deadline { continue }
    smallest = smallest_from(offer, one_more) else continue
    best = better(best, priced(position, offer, smallest))
    for each in offer.breaks {
      if each.quantity > smallest and smallest_from(offer, each.quantity) is some(amount) {
        best = better(best, priced(position, offer, amount))
      }
    }

    figure = offer.fee_waived_from else continue
    for unit_price in [offer.unit_price] + offer.breaks.map(each => each.unit_price) {
      if unit_price == 0 { continue }
      if smallest_from(offer, max(smallest, figure.ceil_div(unit_price))) is some(amount) {
        best = better(best, priced(position, offer, amount))
      }
    }
  }

  best
}

// The best order of the largest quantity that any offer takes.
fn largest(offers: [Offer], deadline: Int) -> Order? {
  var most = 0
  for offer in offers {
    amount = offer.stock / offer.pack_size * offer.pack_size
    if offer.lead_days <= deadline and takes(offer, amount) { most = max(most, amount) }
  }

  best_exact(offers, try Quantity.of(most), deadline)
}

pub fn answer(offers: [Offer], quantity: Quantity, deadline: Int) -> Answer {
  exact = best_exact(offers, quantity, deadline)
  larger = best_larger(offers, quantity, deadline)
  if exact is some(asked) {
    if larger is some(extra) and extra.total < asked.total {
      return :cheaper_with_extra(asked, extra)
    }

    return :exact(asked)
  }

  if larger is some(extra) { return :only_with_extra(extra) }
  if largest(offers, deadline) is some(most) { :short(most) } else { :unavailable }
}
