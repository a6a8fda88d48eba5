// Small helpers that the tests and the scripts in test/ share.

import cheapest { Builder, Catalog, Offer, Order }

pub fn catalog_of(items: [List<Offer>]) -> Catalog {
  var builder = Builder()
  for number, offers in items {
    if builder.add_item(offers) != number { panic("items are numbered in order") }
  }

  builder.finish()
}

// An order from the offer at this position.
pub fn order_of(offers: [Offer], position: Int, quantity: Int, total: Int) -> Order {
  Offer { supplier, lead_days, .. } = offers[position]
  Order { offer: position, supplier, lead_days, quantity, total }
}
