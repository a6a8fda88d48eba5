// The rules of NOTES.md from end to end, through the calls that a user makes. Nothing imports this.

import ./cheapest { Answer, Builder, Catalog, Offer, Order, Quantity }
import ./src/rules { can_order, charge, has_one_price_each, is_right, max_quantity, price_at }

// Whatever else is in the catalog, an item that's added gets the answer that the rules allow, and
// gets it again once the catalog has been saved and loaded.
pub fn look_up_saved(
  items: [List<Offer>],
  item: Size,
  quantity: Quantity,
  deadline: Int,
) -> (Answer, Answer) {
  require item < items.size

  claim succeeds == every offers in items {
    every offer in offers { has_one_price_each(offer.breaks) }
  }

  claim if succeeds {
    is_right(result.0, items[item], quantity, deadline) and result.1 == result.0
  }

  var builder = Builder()
  for at, offers in items {
    invariant builder.items == items[..at]
    invariant every earlier in items[..at] {
      every offer in earlier { has_one_price_each(offer.breaks) }
    }

    _ = builder.add_item(offers)
  }

  built = builder.finish()
  loaded = Catalog.from_bytes(copy built.bytes())
  (built.lookup(item, quantity, deadline), loaded.lookup(item, quantity, deadline))
}

// What follows from a right answer, in a buyer's terms.

// The supplier would take an order of this size, and deliver it in time. This is worded apart from
// src/rules.stet, so that a slip there would show.
spec fn would_take(offer: Offer, deadline: Int, amount: Int) -> Bool {
  offer.lead_days <= deadline
    and amount >= offer.min_order
    and amount <= offer.stock
    and amount / offer.pack_size * offer.pack_size == amount
}

spec fn is_kept(order: Order, offers: [Offer], deadline: Int) -> Bool {
  offers.get(order.offer) is some(offer)
    and order.supplier == offer.supplier
    and order.lead_days == offer.lead_days
    and order.total == charge(offer, order.quantity)
    and would_take(offer, deadline, order.quantity)
}

// Rule 1, of the exact order, any extra and a short order.
pub proof fn quotes_are_kept(answer: Answer, offers: [Offer], quantity: Quantity, deadline: Int) {
  require is_right(answer, offers, quantity, deadline)

  claim every found in [answer.exact_order(), answer.cheapest_order()] {
    if found is some(order) {
      is_kept(order, offers, deadline) and order.quantity >= quantity
    }
  }

  claim if answer.exact_order() is some(order) { order.quantity == quantity }
  claim if answer is :short(most) { is_kept(most, offers, deadline) and most.quantity < quantity }
}

// Rules 2 and 4.
pub proof fn no_offer_is_better(
  answer: Answer,
  offers: [Offer],
  quantity: Quantity,
  deadline: Int,
  other: Offer,
) {
  require is_right(answer, offers, quantity, deadline)
  require offers.has(other), would_take(other, deadline, quantity)

  claim answer.exact_order() is some(order)
    and order.total <= charge(other, quantity)
    and (order.total < charge(other, quantity) or order.lead_days <= other.lead_days)

  prove any position in 0..offers.size {
    offers[position] == other and can_order(offers, deadline, position, quantity)
  }
}

// Rules 3 and 5.
pub proof fn extra_is_told(answer: Answer, offers: [Offer], quantity: Quantity, deadline: Int) {
  require is_right(answer, offers, quantity, deadline)

  claim if answer.exact_order() is some(order) {
    (answer is :cheaper_with_extra(_, _)) == any position in 0..offers.size {
      any larger in quantity + 1..=max_quantity {
        can_order(offers, deadline, position, larger)
          and charge(offers[position], larger) < order.total
      }
    }
  }

  claim every position in 0..offers.size {
    every amount in quantity..=max_quantity {
      if would_take(offers[position], deadline, amount) {
        answer.cheapest_order() is some(order) and order.total <= charge(offers[position], amount)
      }
    }
  }
}

// Rules 7 and 8.
pub proof fn supply_is_not_understated(
  answer: Answer,
  offers: [Offer],
  quantity: Quantity,
  deadline: Int,
  other: Offer,
  amount: Quantity,
) {
  require is_right(answer, offers, quantity, deadline)
  require offers.has(other), would_take(other, deadline, amount)

  claim answer is not :unavailable
  claim if answer is :short(most) { amount <= most.quantity < quantity }
  claim if answer is :short(_) {
    answer.exact_order() is none and answer.cheapest_order() is none
  }

  prove any position in 0..offers.size { can_order(offers, deadline, position, amount) }
}

// The order pays the whole fee or none of it, as the invoice will. This too is worded apart from
// src/rules.stet.
spec fn has_due_fee(order: Order, offers: [Offer]) -> Bool {
  offer = offers.get(order.offer) else return false
  value = order.quantity * price_at(offer, order.quantity)
  figure = offer.fee_waived_from else return order.total == value + offer.setup_fee
  order.total - value == if value < figure { offer.setup_fee } else { 0 }
}

// Rule 9, of the exact order, any extra and a short order.
pub proof fn fees_are_due(answer: Answer, offers: [Offer], quantity: Quantity, deadline: Int) {
  require is_right(answer, offers, quantity, deadline)

  claim if answer.exact_order() is some(order) { has_due_fee(order, offers) }
  claim if answer.cheapest_order() is some(order) { has_due_fee(order, offers) }
  claim if answer is :short(most) { has_due_fee(most, offers) }
}

// The rules only see a waiver through `charge`. Without one, it's always the fee plus the value.
pub proof fn fee_is_due_without_waiver(offer: Offer, quantity: Quantity) {
  require offer.fee_waived_from is none or offer.setup_fee == 0

  claim charge(offer, quantity) == offer.setup_fee + quantity * price_at(offer, quantity)
}

// The rules leave nothing open, so all kinds of record give the same answers.
pub proof fn one_answer_is_right(
  answer: Answer,
  other: Answer,
  offers: [Offer],
  quantity: Quantity,
  deadline: Int,
) {
  require is_right(answer, offers, quantity, deadline), is_right(other, offers, quantity, deadline)

  claim answer == other
}

// The rest are rule 6.

// Any catalog loads again, with the same answers. That includes one that was loaded from version 1.
pub fn loads_back(catalog: Catalog, item: Size, quantity: Quantity, deadline: Int) -> Bool {
  require item < catalog.size

  claim succeeds and result

  loaded = Catalog.from_bytes(copy catalog.bytes())
  loaded.size == catalog.size
    and loaded.lookup(item, quantity, deadline) == catalog.lookup(item, quantity, deadline)
}

// A change to any one byte is refused, however large the catalog is.
pub fn load_damaged(catalog: Catalog, at: Size, byte: u8) -> Catalog {
  require at < catalog.bytes().size, catalog.bytes()[at] != byte

  claim fails

  var damaged = copy catalog.bytes()
  damaged[at] = byte
  proof cheapest.one_byte_unseals(catalog.bytes(), damaged, at, byte)
  Catalog.from_bytes(damaged)
}

// No part of a catalog that's built passes for a whole one, whatever its offers are.
pub fn load_cut(take builder: Builder, size: Size) -> Catalog? {
  claim fails or result is none

  built = builder.finish()
  if size >= built.bytes().size { return none }
  Catalog.from_bytes(copy built.bytes()[..size])
}
