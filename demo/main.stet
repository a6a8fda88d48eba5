// Packs the offers for three parts, and asks where to buy them.

import cheapest { Answer, Builder, Catalog, Offer, Order, PriceBreak }

// The package knows suppliers by number. Here that's a position in this list.
const suppliers = ["Corner Hardware", "Midland Fasteners", "Harbor Imports"]

fn bearing_offers() -> List<Offer> {
  [
    Offer { supplier: 0, lead_days: 1, unit_price: 250 },
    Offer {
      supplier: 1,
      lead_days: 5,
      unit_price: 200,
      setup_fee: 1500,
      min_order: 10,
      breaks: [PriceBreak { quantity: 100, unit_price: 160 }],
    },
    Offer { supplier: 2, lead_days: 30, unit_price: 90, setup_fee: 12_000, min_order: 500 },
  ]
}

// The corner shop has only 300, and the others sell whole boxes or reels.
fn resistor_offers() -> List<Offer> {
  [
    Offer { supplier: 0, lead_days: 1, unit_price: 12, stock: 300 },
    Offer { supplier: 1, lead_days: 5, unit_price: 10, pack_size: 50, stock: 2020 },
    Offer { supplier: 2, lead_days: 30, unit_price: 7, pack_size: 1000 },
  ]
}

// Midland charges $7 for handling, except on orders of $50 or more.
fn hinge_offers() -> List<Offer> {
  [
    Offer { supplier: 0, lead_days: 1, unit_price: 105 },
    Offer { supplier: 1, lead_days: 5, unit_price: 100, setup_fee: 700, fee_waived_from: 5000 },
  ]
}

fn describe(order: Order) -> Text {
  dollars = "${order.total / 100}.{Int(order.total % 100).zero_pad(2)}"
  "{order.quantity} from {suppliers[order.supplier]} for {dollars}"
}

fn advise(answer: Answer) -> Text {
  match answer {
    :unavailable => "nothing arrives in time"
    :exact(order) => describe(order)
    :cheaper_with_extra(order, extra) => "{describe(order)}, or {describe(extra)}"
    :only_with_extra(extra) => "nobody sells just that many, so {describe(extra)}"
    :short(most) => "supply is short, and the most is {describe(most)}"
  }
}

fn report() -> List<Text> {
  var builder = Builder()
  bearing = builder.add_item(bearing_offers())
  resistor = builder.add_item(resistor_offers())
  hinge = builder.add_item(hinge_offers())
  built = builder.finish()

  // A real program would write these bytes to a file, and load them in another run.
  catalog = Catalog.from_bytes(copy built.bytes())

  ask(catalog, bearing, "bearings", [(20, 0), (30, 7), (90, 7), (400, 7), (400, 30)])
    + ask(catalog, resistor, "resistors", [(290, 7), (584, 7), (750, 30), (5000, 7), (5000, 30)])
    + ask(catalog, hinge, "hinges", [(10, 7), (48, 7), (60, 7)])
}

fn ask(catalog: Catalog, item: Int, name: Str, needs: [(Int, Int)]) -> List<Text> {
  needs.map(((quantity, deadline)) => {
    "{quantity} {name} in {deadline} days: {advise(catalog.lookup(item, quantity, deadline))}"
  })
}

fn main() {
  for line in report() { Console.print(line) }
}
