import ./narrow { are_narrow }

fn substitutes_for(offers: [Offer]) -> List<Offer>? {
  lots = list_lots(offers)
  substitutes(lots, pruned(lots, proof_only(offers)))
}

const maker = Offer {
  supplier: 1,
  lead_days: 3,
  unit_price: 9,
  setup_fee: 50,
  min_order: 5,
  breaks: [PriceBreak { quantity: 100, unit_price: 7 }],
}

test "a winner keeps its terms and its position, and the offers after the last one are left out" {
  beaten = Offer { ..maker, setup_fee: 60, stock: 500 }
  filler = Offer { supplier: 1, lead_days: 4, unit_price: 7, setup_fee: 50, min_order: 100 }
  expect substitutes_for([beaten, beaten, maker, beaten]) == [filler, filler, maker]
}

test "an item that's sold out needs no offers, and a fee that's never due needs no waiver" {
  expect substitutes_for([Offer { ..maker, stock: 0 }]) == []
  expect substitutes_for([Offer { ..maker, fee_waived_from: 45 }])
    == [Offer { ..maker, setup_fee: 0 }]
}

test "there are none if an offer with a stock, a pack or a waiver wins somewhere" {
  sooner = Offer { ..maker, lead_days: 2 }
  winner = each(
    Offer { ..sooner, stock: 500 },
    Offer { ..sooner, pack_size: 7 },
    Offer { ..sooner, fee_waived_from: 46 },
  )

  expect substitutes_for([maker, winner]) is none
}

test "a filler stays narrow, and is found, when the winner's numbers are at their limits" {
  (setup_fee, lead_days) = (each(max_fee, Int.max_value()), each(3, max_days, Int.max_value()))
  winner = Offer { ..maker, setup_fee, lead_days }
  offers = substitutes_for([Offer { ..winner, stock: 0 }, winner]) else panic("there are some")
  expect offers[1] == winner and are_narrow(offers, [0]) == are_narrow(offers, [1])
}
