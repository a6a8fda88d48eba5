// Items that show the basic rules, and their answers, worked by hand.

import cheapest { Offer, Order, PriceBreak }
import ./cases { Case, ask, offer, order }

pub fn all() -> List<Case> {
  [same_day(), one_supplier(), minimum_at_waiver(), one_winner()]
}

fn same_day() -> Case {
  Case {
    offers: [offer('A', 0, 100), offer('B', 1, 90)],
    questions: [
      ask(10, :exact(order('A', 0, 10, 1000)), deadline: 0),
      ask(10, :exact(order('B', 1, 10, 900)), deadline: 1),
      ask(10, :unavailable, deadline: -1),
    ],
  }
}

// Each of A's two offers has its own stock.
fn one_supplier() -> Case {
  Case {
    offers: [Offer { ..offer('A', 3, 100), stock: 300 }, Offer { ..offer('A', 3, 90), stock: 200 }],
    questions: [
      ask(200, :exact(Order { ..order('A', 3, 200, 18_000), offer: 1 })),
      ask(201, :exact(order('A', 3, 201, 20_100))),
      ask(400, :short(order('A', 3, 300, 30_000))),
    ],
  }
}

// The smallest order is already worth enough to lose the fee.
fn minimum_at_waiver() -> Case {
  Case {
    offers: [Offer { ..offer('A', 3, 100), min_order: 50, setup_fee: 700, fee_waived_from: 5000 }],
    questions: [
      ask(10, :only_with_extra(order('A', 3, 50, 5000))),
      ask(51, :exact(order('A', 3, 51, 5100))),
    ],
  }
}

// C keeps its position behind an offer that's sold out and one that's far too dear.
fn one_winner() -> Case {
  breaks: List<PriceBreak> = [PriceBreak { quantity: 100, unit_price: 80 }]
  Case {
    offers: [
      Offer { ..offer('A', 3, 1), stock: 0 },
      offer('B', 3, 70_000),
      Offer { ..offer('C', 3, 100), breaks },
    ],
    questions: [
      ask(80, :exact(order('C', 3, 80, 8000))),
      ask(81, :cheaper_with_extra(order('C', 3, 81, 8100), order('C', 3, 100, 8000))),
      ask(81, :unavailable, deadline: 2),
    ],
  }
}
