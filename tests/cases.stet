// How to write down an item and its answers, worked by hand. tests/worked.tests asks them.

import cheapest { Answer, Offer, Order, Quantity }

pub data Question { quantity: Quantity, deadline: Int, answer: Answer }
pub data Case { offers: List<Offer>, questions: List<Question> }

// Suppliers are named by letter, and each item lists them in order from A.
pub fn offer(letter: u8, lead_days: Int, unit_price: Int) -> Offer {
  Offer { supplier: letter, lead_days, unit_price }
}

pub fn order(letter: u8, lead_days: Int, quantity: Quantity, total: i128) -> Order {
  Order { offer: letter - 'A', supplier: letter, lead_days, quantity, total }
}

pub fn ask(quantity: Quantity, answer: Answer, deadline: Int = 7) -> Question {
  Question { quantity, deadline, answer }
}
