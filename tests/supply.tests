import cheapest { Answer, Order }
import ./plain
import ./supply_cases

test "pricing every offer gives the answers that were worked by hand" {
  for case in supply_cases.all() {
    for question in case.questions {
      expect plain.answer(case.offers, question.quantity, question.deadline) == question.answer
    }
  }
}

test "a short answer can't pass for a full one" {
  answer = Answer.short(Order { offer: 0, supplier: 1, lead_days: 2, quantity: 500, total: 5000 })
  expect answer.exact_order() is none and answer.cheapest_order() is none
}
