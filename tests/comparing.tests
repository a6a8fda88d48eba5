// Ways to compare a catalog's answers with those of tests/plain.stet.

import cheapest { Answer, Catalog, Offer, Order }
import random
import ./plain
import ./tools { catalog_of }

// Asks on each side of every minimum, break and lead time, and at `more_quantities`.
pub fn expect_plain_at_every_edge(
  catalog: Catalog,
  item: Int,
  offers: [Offer],
  more_quantities: [Int],
) {
  var quantities = Set.of(more_quantities), deadlines = Set.of([Int.min_value(), Int.max_value()])
  for offer in offers {
    deadlines.extend([offer.lead_days - 1, offer.lead_days])
    quantities.extend([offer.min_order - 1, offer.min_order])
    for each in offer.breaks { quantities.extend([each.quantity - 1, each.quantity]) }
  }

  quantities.extend([1, Int.max_value()])
  quantities.retain(quantity => quantity >= 1)
  for deadline in deadlines {
    for quantity in quantities {
      expect catalog.lookup(item, quantity, deadline) == plain.answer(offers, quantity, deadline)
    }
  }
}

// Saves and loads the item, and asks 300 random questions. Most are next to a quantity at which
// something changes, which includes stocks, packs and waivers.
pub fn expect_plain_near_random_edges(offers: List<Offer>, edit rng: random.Rng) {
  built = catalog_of([offers])
  catalog = Catalog.from_bytes(copy built.bytes())
  var edges: List<Int> = [1, Int.max_value()]
  var deadlines: List<Int> = [Int.min_value(), Int.max_value()]
  for offer in offers {
    deadlines.extend([offer.lead_days - 1, offer.lead_days])
    edges.extend([offer.min_order, offer.pack_size, offer.stock])
    edges.push(offer.stock - offer.stock % offer.pack_size)
    edges.extend(offer.breaks.map(each => Int(each.quantity)))
    figure = offer.fee_waived_from else continue
    for unit_price in [offer.unit_price] + offer.breaks.map(each => each.unit_price) {
      if unit_price > 0 { edges.push(figure / unit_price) }
    }
  }

  for _ in 0..300 {
    edge = edges[rng.below(edges.size)]
    quantity = if rng.chance(0.8) {
      edge.checked_add(rng.between(-1, 1))
    } else {
      rng.below(max(edge, 1))
    }

    deadline = deadlines[rng.below(deadlines.size)]
    if quantity is some(asked) and asked >= 1 {
      expect catalog.lookup(0, asked, deadline) == plain.answer(offers, asked, deadline)
    }
  }
}

// Tries every order of every offer, so it assumes nothing about which are worth trying.
pub fn tried_answer(quantity: Int, deadline: Int, all_orders: [Order]) -> Answer {
  orders = all_orders.filter(order => order.lead_days <= deadline)
  exact = orders.first_where(order => order.quantity == quantity)
  extra = orders.first_where(order => order.quantity > quantity)
  match (exact, extra, orders.max_by(order => order.quantity)?.quantity) {
    (some(asked), some(more), _) if more.total < asked.total => :cheaper_with_extra(asked, more)
    (some(asked), _, _) => :exact(asked)
    (none, some(more), _) => :only_with_extra(more)
    (none, none, some(most)) => :short(orders.filter(order => order.quantity == most)[0])
    (none, none, none) => :unavailable
  }
}

// Every order of at most `most` units, best first.
pub fn orders_up_to(offers: [Offer], most: Int) -> List<Order> {
  var orders = List<Order>()
  for position, offer in offers {
    for quantity in 1..=most {
      if plain.best_exact([offer], quantity, offer.lead_days) is some(order) {
        orders.push(Order { ..order, offer: position })
      }
    }
  }

  orders.sorted_by(order => (order.total, order.lead_days, order.quantity, order.offer))
}
