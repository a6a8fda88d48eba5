// Asks the questions that were worked by hand.

import cheapest { Answer, Catalog, Offer, Order, Query }
import ./basic_cases
import ./cases { Case, Question }
import ./plain
import ./supply_cases
import ./tools { catalog_of }
import ./waiver_cases

fn worked_cases() -> List<Case> { basic_cases.all() + supply_cases.all() + waiver_cases.all() }

test "each item that was worked by hand gets its answers" {
  for case in worked_cases() {
    catalog = catalog_of([case.offers])
    for question in case.questions {
      expect catalog.lookup(0, question.quantity, question.deadline) == question.answer
    }
  }
}

fn ordinary_case(supplier: Int) -> Case {
  order = Order { offer: 0, supplier, lead_days: 1, quantity: 9, total: 27 }
  Case {
    offers: [Offer { supplier, lead_days: 1, unit_price: 3 }],
    questions: [Question { quantity: 9, deadline: 7, answer: :exact(order) }],
  }
}

test "they get them in one list too, saved and loaded among ordinary items" {
  var mixed: List<Case> = [ordinary_case(0)], queries = List<Query>(), answers = List<Answer>()
  for case in worked_cases() { mixed.extend([case, ordinary_case(mixed.size << 14)]) }
  for item, case in mixed {
    for question in case.questions {
      queries.push(Query { item, quantity: question.quantity, deadline: question.deadline })
      answers.push(question.answer)
    }
  }

  built = catalog_of(mixed.map(case => case.offers))
  loaded = Catalog.from_bytes(copy built.bytes())
  expect built.lookup_all(queries) == answers and loaded.lookup_all(queries) == answers
}

test "pricing every offer gives the answers that were worked by hand" {
  for case in worked_cases() {
    for question in case.questions {
      expect plain.answer(case.offers, question.quantity, question.deadline) == question.answer
    }
  }
}
