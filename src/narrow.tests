fn with_breaks(breaks: [(Int, Int)]) -> Offer {
  Offer {
    supplier: 0,
    lead_days: 0,
    unit_price: 9,
    breaks: breaks.map(((quantity, unit_price)) => PriceBreak { quantity, unit_price }),
  }
}

fn is_narrow(offers: [Offer]) -> Bool {
  var items = NarrowItems()
  items.add(offers) is not none
}

test "each number may reach its limit, and no more" {
  over = each(0, 1)
  plain = with_breaks([])
  offer = each(
    Offer { ..plain, supplier: 65_535 + over },
    Offer { ..plain, lead_days: 254 + over },
    Offer { ..plain, unit_price: 65_535 + over },
    Offer { ..plain, setup_fee: 65_534 + over },
    Offer { ..plain, min_order: 65_535 + over },
    Offer { ..plain, stock: Int.max_value() - over },
    Offer { ..plain, pack_size: 1 + over },
    with_breaks([(5, 5), (65_535 + over, 1)]),
    with_breaks([(5, 65_535 + over), (6, 1)]),
  )

  expect is_narrow([offer]) == (over == 0)
  if offer.is_simple() { expect are_narrow([offer], [0]) == (over == 0) }
}

test "so may the counts of offers and prices" {
  over = each(0, 1)
  many = List.filled(256 + over, with_breaks([]))
  expect is_narrow(many) == (over == 0) and are_narrow(many, [255 + over]) == (over == 0)
  long = [with_breaks(List.filled_by(2047 + over, at => (at + 1, 1)))]
  expect is_narrow(long) == (over == 0) and are_narrow(long, [0]) == (over == 0)
}

test "breaks come out in order, however many there are and wherever two were swapped" {
  count = each(2..=10)
  swapped = each(0..count)
  var breaks = List.filled_by(count, at => (at + 2, at)), items = NarrowItems()
  if swapped > 0 { breaks.swap(swapped - 1, swapped) }
  place = items.add([with_breaks(breaks)]) else panic("it's narrow")
  expect items.get(place).prices[1..=count] == List.filled_by(count, at => u32(at + 2 + (at << 16)))
}

test "two prices for one quantity are noticed, wherever they are" {
  count = each(2..=10)
  at = each(1..count)
  var breaks = List.filled_by(count, index => (index + 2, 5))
  breaks[at] = breaks[at - 1]
  expect is_narrow([with_breaks(breaks)])
  breaks[at].1 = 4
  expect not is_narrow([with_breaks(breaks)])
}
