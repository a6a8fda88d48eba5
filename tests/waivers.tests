import ./plain
import ./waiver_cases

test "pricing every offer gives the answers for waivers that were worked by hand" {
  for case in waiver_cases.all() {
    for question in case.questions {
      expect plain.answer(case.offers, question.quantity, question.deadline) == question.answer
    }
  }
}
