import cheapest { Answer, Builder, Catalog, ConflictingBreaks, Offer, Order, PriceBreak, Query }
import random
import ./basic_cases
import ./plain
import ./samples
import ./supply_cases { Case, Question }

pub fn catalog_of(items: [List<Offer>]) -> Catalog {
  var builder = Builder()
  for number, offers in items { expect builder.add_item(offers) == number }
  builder.finish()
}

test "each item that was worked by hand gets its answers" {
  for case in each(basic_cases.all(), supply_cases.all()) {
    catalog = catalog_of([case.offers])
    for question in case.questions {
      expect catalog.lookup(0, question.quantity, question.deadline) == question.answer
    }
  }
}

fn unlimited_case(supplier: Int) -> Case {
  order = Order { offer: 0, supplier, lead_days: 1, quantity: 9, total: 27 }
  Case {
    offers: [Offer { supplier, lead_days: 1, unit_price: 3 }],
    questions: [Question { quantity: 9, deadline: 7, answer: :exact(order) }],
  }
}

// Asks one saved catalog all the questions, with an ordinary item before, between and after these.
pub fn expect_answers_in_one_list(worked: [Case]) {
  var cases: List<Case> = [unlimited_case(0)], queries = List<Query>(), answers = List<Answer>()
  for case in worked { cases.extend([case, unlimited_case(cases.size << 14)]) }
  for item, case in cases {
    for question in case.questions {
      queries.push(Query { item, quantity: question.quantity, deadline: question.deadline })
      answers.push(question.answer)
    }
  }

  built = catalog_of(cases.map(case => case.offers))
  loaded = Catalog.from_bytes(copy built.bytes())
  expect built.lookup_all(queries) == answers and loaded.lookup_all(queries) == answers
}

test "they get them in one list too, saved and loaded among items that use neither feature" {
  expect_answers_in_one_list(each(basic_cases.all(), supply_cases.all()))
}

test "pricing every offer gives the answers that were worked by hand" {
  for case in each(basic_cases.all(), supply_cases.all()) {
    for question in case.questions {
      expect plain.answer(case.offers, question.quantity, question.deadline) == question.answer
    }
  }
}

test "a short answer can't pass for a full one" {
  answer = Answer.short(Order { offer: 0, supplier: 1, lead_days: 2, quantity: 500, total: 5000 })
  expect answer.exact_order() is none and answer.cheapest_order() is none
}

test "two prices for one quantity are refused, even from an offer that's sold out" {
  good = Offer { supplier: 1, lead_days: 1, unit_price: 5, stock: 9 }
  breaks = [4, 3].map(unit_price => PriceBreak { quantity: 10, unit_price })
  var builder = Builder()
  expect builder.add_item([good, Offer { ..good, stock: 0, breaks }]) fails ConflictingBreaks {
    offer: 1,
    quantity: 10,
  }

  expect builder.add_item([good]) == 0
  expect builder.finish().bytes() == catalog_of([[good]]).bytes()
}

// Tries every order of every offer, so it assumes nothing about which are worth trying.
pub fn tried_answer(quantity: Int, deadline: Int, all_orders: [Order]) -> Answer {
  orders = all_orders.filter(order => order.lead_days <= deadline)
  exact = orders.first_where(order => order.quantity == quantity)
  extra = orders.first_where(order => order.quantity > quantity)
  match (exact, extra, orders.max_by(order => order.quantity)?.quantity) {
    (some(asked), some(more), _) if more.total < asked.total => :cheaper_with_extra(asked, more)
    (some(asked), _, _) => :exact(asked)
    (none, some(more), _) => :only_with_extra(more)
    (none, none, some(most)) => :short(orders.filter(order => order.quantity == most)[0])
    (none, none, none) => :unavailable
  }
}

// Best first.
pub fn orders_up_to(offers: [Offer], most: Int) -> List<Order> {
  var orders = List<Order>()
  for position, offer in offers {
    for quantity in 1..=most {
      if plain.best_exact([offer], quantity, offer.lead_days) is some(order) {
        orders.push(Order { ..order, offer: position })
      }
    }
  }

  orders.sorted_by(order => (order.total, order.lead_days, order.quantity, order.offer))
}

test "crowded items agree with trying every order of every offer" (seed: Int) {
  var rng = random.new(seed)
  offers = samples.crowded_supply(edit rng)
  catalog = catalog_of([offers])

  // No break or stock is this high, so no larger order can be the best for these quantities.
  orders = orders_up_to(offers, samples.crowded_stock + 12)
  for deadline in -1..=samples.crowded_days {
    for quantity in 1..=samples.crowded_stock + 2 {
      expect catalog.lookup(0, quantity, deadline) == tried_answer(quantity, deadline, orders)
    }
  }
}

// Compares the two versions around some of the quantities at which something changes.
pub fn expect_plain_answers(offers: List<Offer>, edit rng: random.Rng) {
  built = catalog_of([offers])
  catalog = Catalog.from_bytes(copy built.bytes())
  var edges: List<Int> = [1, Int.max_value()]
  var deadlines: List<Int> = [Int.min_value(), Int.max_value()]
  for offer in offers {
    deadlines.extend([offer.lead_days - 1, offer.lead_days])
    edges.extend([offer.min_order, offer.pack_size, offer.stock])
    edges.push(offer.stock - offer.stock % offer.pack_size)
    edges.extend(offer.breaks.map(each => Int(each.quantity)))
    figure = offer.fee_waived_from else continue
    for unit_price in [offer.unit_price] + offer.breaks.map(each => each.unit_price) {
      if unit_price > 0 { edges.push(figure / unit_price) }
    }
  }

  for _ in 0..300 {
    edge = edges[rng.below(edges.size)]
    quantity = if rng.chance(0.8) {
      edge.checked_add(rng.between(-1, 1))
    } else {
      rng.below(max(edge, 1))
    }

    deadline = deadlines[rng.below(deadlines.size)]
    if quantity is some(asked) and asked >= 1 {
      expect catalog.lookup(0, asked, deadline) == plain.answer(offers, asked, deadline)
    }
  }
}

test "stocks and packs of every size agree with pricing every offer" (seed: Int) {
  var rng = random.new(seed)
  expect_plain_answers(samples.extreme_supply(edit rng), edit rng)
}

test "realistic stocks and packs agree with pricing every offer" (seed: Int) {
  var rng = random.new(seed)
  expect_plain_answers(samples.stocked(edit rng), edit rng)
}

test "items keep their numbers when many lots fill a batch early, across several rounds of packing" {
  one = Offer { supplier: 0, lead_days: 1, unit_price: 9, stock: 50 }
  items = List.filled_by(2500, item => match item % 500 {
    0 => List.filled(9000, Offer { ..one, supplier: item })
    else =>
      List.filled(1, Offer { ..one, supplier: item, stock: item % 3 * (Int.max_value() / 2) + 1 })
  })

  catalog = catalog_of(items)
  for item, offers in items {
    expect catalog.lookup(item, 99, 9) == plain.answer(offers, 99, 9)
  }
}

test "a usual item with stocks and packs takes about as much room as README.md says" {
  var rng = random.new(1)
  catalog = catalog_of(List.filled_by(200, _ => samples.stocked(edit rng)))
  expect catalog.bytes().size <= 200 * 550
}
