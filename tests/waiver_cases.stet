// Items whose offers waive their fees, and their answers, worked by hand.

import cheapest { Cents, Offer, PriceBreak, Quantity }
import ./cases { Case, ask, offer, order }

pub fn all() -> List<Case> {
  [two_suppliers(), tied(), value_at_break(), fee_comes_back(), boxes(), tied_extra()]
    + at_the_figure()
    + low_stock()
    + free_parts()
    + largest()
}

// A's offer, which takes 3 days.
fn waiving(unit_price: Cents, setup_fee: Cents, from: Cents?) -> Offer {
  Offer { ..offer('A', 3, unit_price), setup_fee, fee_waived_from: from }
}

// An item with just this offer of A's, which gives an exact answer for each quantity.
fn exact_totals(only: Offer, totals: [(Quantity, i128)]) -> Case {
  Case {
    offers: [only],
    questions: totals.map(
      ((quantity, total)) => ask(quantity, :exact(order('A', 3, quantity, total)))
    ),
  }
}

fn at_the_figure() -> List<Case> {
  [
    exact_totals(waiving(2500, 800, from: 5000), [(1, 3300), (2, 5000)]),
    exact_totals(waiving(2500, 800, from: 5001), [(2, 5800), (3, 7500)]),
  ]
}

fn two_suppliers() -> Case {
  Case {
    offers: [waiving(100, 700, from: 5000), offer('B', 3, 105)],
    questions: [
      ask(10, :exact(order('B', 3, 10, 1050))),
      ask(47, :exact(order('B', 3, 47, 4935))),
      ask(48, :cheaper_with_extra(order('B', 3, 48, 5040), order('A', 3, 50, 5000))),
      ask(60, :exact(order('A', 3, 60, 6000))),
    ],
  }
}

fn tied() -> Case {
  Case {
    offers: [
      offer('A', 5, 100),
      Offer { ..offer('B', 4, 100), setup_fee: 700, fee_waived_from: 5000 },
    ],
    questions: [ask(10, :exact(order('A', 5, 10, 1000))), ask(60, :exact(order('B', 4, 60, 6000)))],
  }
}

fn value_at_break() -> Case {
  breaks: List<PriceBreak> = [PriceBreak { quantity: 10, unit_price: 900 }]
  exact_totals(Offer { ..waiving(1000, 500, from: 9500), breaks }, [(10, 9500), (11, 9900)])
}

// The fee is waived from 50 to 59, and again from 63.
fn fee_comes_back() -> Case {
  breaks: List<PriceBreak> = [PriceBreak { quantity: 60, unit_price: 80 }]
  past_break = order('A', 3, 63, 5040)
  Case {
    offers: [Offer { ..waiving(100, 700, from: 5000), breaks }],
    questions: [
      ask(50, :exact(order('A', 3, 50, 5000))),
      ask(59, :cheaper_with_extra(order('A', 3, 59, 5900), past_break)),
      ask(60, :cheaper_with_extra(order('A', 3, 60, 5500), past_break)),
    ],
  }
}

// The figure isn't a whole number of packs.
fn boxes() -> Case {
  waived = order('A', 3, 52, 5200)
  Case {
    offers: [Offer { ..waiving(100, 700, from: 5000), pack_size: 4 }],
    questions: [
      ask(43, :only_with_extra(order('A', 3, 44, 5100))),
      ask(45, :only_with_extra(waived)),
      ask(48, :cheaper_with_extra(order('A', 3, 48, 5500), waived)),
    ],
  }
}

// 43 cost just what 50 do.
fn tied_extra() -> Case {
  Case {
    offers: [waiving(100, 700, from: 5000)],
    questions: [
      ask(43, :exact(order('A', 3, 43, 5000))),
      ask(44, :cheaper_with_extra(order('A', 3, 44, 5100), order('A', 3, 50, 5000))),
    ],
  }
}

fn low_stock() -> List<Case> {
  only = waiving(100, 700, from: 5000)
  [
    Case {
      offers: [Offer { ..only, stock: 60 }],
      questions: [ask(100, :short(order('A', 3, 60, 6000)))],
    },
    Case {
      offers: [Offer { ..only, stock: 40 }],
      questions: [ask(100, :short(order('A', 3, 40, 4700)))],
    },
    exact_totals(Offer { ..only, stock: 49 }, [(48, 5500)]),
  ]
}

fn free_parts() -> List<Case> {
  [
    exact_totals(waiving(0, 700, from: 0), [(5, 0)]),
    exact_totals(waiving(0, 700, from: 1), [(5, 700)]),
  ]
}

fn largest() -> List<Case> {
  most = 9_223_372_036_854_775_807
  [
    exact_totals(waiving(1, 700, from: most), [(most, most)]),
    exact_totals(waiving(2, 700, from: most), [(most, 18_446_744_073_709_551_614)]),
    exact_totals(waiving(2, 700, from: none), [(most, 18_446_744_073_709_552_314)]),
  ]
}
