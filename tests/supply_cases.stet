// Items with stock and packs, and their answers, worked by hand.

import cheapest { Offer, PriceBreak }
import ./cases { Case, ask, offer, order }

pub fn all() -> List<Case> {
  [low_stock(), reels()] + uneven_terms() + rising_break() + [tied_extra(), tied_short(), largest()]
}

fn low_stock() -> Case {
  Case {
    offers: [Offer { ..offer('A', 2, 10), stock: 500 }, offer('B', 5, 14)],
    questions: [
      ask(500, :exact(order('A', 2, 500, 5000))),
      ask(501, :exact(order('B', 5, 501, 7014))),
      ask(501, :short(order('A', 2, 500, 5000)), deadline: 2),
      ask(501, :unavailable, deadline: 1),
    ],
  }
}

fn reels() -> Case {
  Case {
    offers: [offer('A', 3, 12), Offer { ..offer('B', 3, 7), pack_size: 1000 }],
    questions: [
      ask(583, :exact(order('A', 3, 583, 6996))),
      ask(584, :cheaper_with_extra(order('A', 3, 584, 7008), order('B', 3, 1000, 7000))),
      ask(1000, :exact(order('B', 3, 1000, 7000))),
      ask(1001, :exact(order('A', 3, 1001, 12_012))),
      ask(1167, :cheaper_with_extra(order('A', 3, 1167, 14_004), order('B', 3, 2000, 14_000))),
    ],
  }
}

// Neither the minimum, the break nor the stock is a whole number of packs.
fn uneven_terms() -> List<Case> {
  breaks: List<PriceBreak> = [PriceBreak { quantity: 110, unit_price: 15 }]
  only = Offer { ..offer('A', 3, 20), setup_fee: 300, min_order: 60, pack_size: 25, breaks }
  (four_packs, five_packs) = (order('A', 3, 100, 2300), order('A', 3, 125, 2175))
  [
    Case {
      offers: [only],
      questions: [
        ask(10, :only_with_extra(order('A', 3, 75, 1800))),
        ask(100, :cheaper_with_extra(four_packs, five_packs)),
        ask(101, :only_with_extra(five_packs)),
      ],
    },
    Case {
      offers: [Offer { ..only, stock: 120 }],
      questions: [ask(100, :exact(four_packs)), ask(101, :short(four_packs))],
    },
    Case {
      offers: [Offer { ..only, stock: 70 }],
      questions: [ask(10, :unavailable), ask(70, :unavailable), ask(1000, :unavailable)],
    },
  ]
}

fn rising_break() -> List<Case> {
  breaks: List<PriceBreak> = [
    PriceBreak { quantity: 15, unit_price: 9 },
    PriceBreak { quantity: 40, unit_price: 4 },
  ]
  only = Offer { ..offer('A', 3, 5), pack_size: 10, breaks }
  [
    Case { offers: [only], questions: [ask(11, :only_with_extra(order('A', 3, 40, 160)))] },
    Case {
      offers: [Offer { ..only, stock: 39 }],
      questions: [ask(11, :only_with_extra(order('A', 3, 20, 180)))],
    },
  ]
}

fn tied_extra() -> Case {
  Case {
    offers: [
      Offer { ..offer('A', 6, 10), pack_size: 100 },
      Offer { ..offer('B', 4, 5), pack_size: 200 },
    ],
    questions: [
      ask(90, :only_with_extra(order('B', 4, 200, 1000))),
      ask(100, :exact(order('A', 6, 100, 1000))),
    ],
  }
}

fn tied_short() -> Case {
  Case {
    offers: [
      Offer { ..offer('A', 2, 9), stock: 300 },
      Offer { ..offer('B', 6, 8), stock: 399, pack_size: 100 },
      Offer { ..offer('C', 4, 8), stock: 300 },
      Offer { ..offer('D', 1, 1), stock: 0 },
      Offer { ..offer('E', 2, 1), stock: 299 },
    ],
    questions: [
      ask(1000, :short(order('C', 4, 300, 2400))),
      ask(1000, :short(order('A', 2, 300, 2700)), deadline: 3),
      ask(1000, :unavailable, deadline: 1),
    ],
  }
}

fn largest() -> Case {
  most = order('A', 3, 9_223_372_036_854_775_800, 18_446_744_073_709_551_600)
  Case {
    offers: [Offer { ..offer('A', 3, 2), pack_size: 10 }],
    questions: [ask(9_223_372_036_854_775_807, :short(most))],
  }
}
