// Packs three offers for one part, and asks where to buy it.

import cheapest { Answer, Builder, Catalog, Offer, Order, PriceBreak }

// The package knows suppliers by number. Here that's a position in this list.
const suppliers = ["Corner Hardware", "Midland Fasteners", "Harbor Imports"]

fn bearing_offers() -> List<Offer> {
  [
    Offer { supplier: 0, lead_days: 1, unit_price: 250 },
    Offer {
      supplier: 1,
      lead_days: 5,
      unit_price: 200,
      setup_fee: 1500,
      min_order: 10,
      breaks: [PriceBreak { quantity: 100, unit_price: 160 }],
    },
    Offer { supplier: 2, lead_days: 30, unit_price: 90, setup_fee: 12_000, min_order: 500 },
  ]
}

fn describe(order: Order) -> Text {
  dollars = "${order.total / 100}.{Int(order.total % 100).zero_pad(2)}"
  "{order.quantity} from {suppliers[order.supplier]} for {dollars}"
}

fn advise(answer: Answer) -> Text {
  match answer {
    :unavailable => "nothing arrives in time"
    :exact(order) => describe(order)
    :cheaper_with_extra(order, extra) => "{describe(order)}, or {describe(extra)}"
    :only_with_extra(extra) => "too few to order, so {describe(extra)}"
    :short(most) => "not enough in stock, only {describe(most)}"
  }
}

fn report() -> List<Text> {
  var builder = Builder()
  bearing = builder.add_item(bearing_offers())
  built = builder.finish()

  // A real program would write these bytes to a file, and load them in another run.
  catalog = Catalog.from_bytes(copy built.bytes())

  [(20, 0), (30, 7), (90, 7), (400, 7), (400, 30)].map(((quantity, deadline)) => {
    "{quantity} in {deadline} days: {advise(catalog.lookup(bearing, quantity, deadline))}"
  })
}

fn main() {
  for line in report() { Console.print(line) }
}
