// Why two lists of offers that come down to the same lots have the same answers.

part of substitutes

// An answer that's right for the others is right for the offers.
pub spec fn stand_for(others: [Offer], offers: [Offer]) -> Bool {
  opaque

  claim if others == offers { result }

  every answer: Answer {
    every quantity in 1..=max_quantity {
      every deadline: Int {
        if is_right(answer, others, quantity, deadline) {
          is_right(answer, offers, quantity, deadline)
        }
      }
    }
  }
}

// Both lists take this order in time, on the same terms.
spec fn is_shared(
  offers: [Offer],
  others: [Offer],
  deadline: Int,
  position: Int,
  amount: Int,
) -> Bool {
  can_order(offers, deadline, position, amount)
    and can_order(others, deadline, position, amount)
    and offers[position].supplier == others[position].supplier
    and offers[position].lead_days == others[position].lead_days
    and charge(offers[position], amount) == charge(others[position], amount)
}

// An order of this size that is no worse is shared.
spec fn has_shared(
  offers: [Offer],
  others: [Offer],
  deadline: Int,
  position: Int,
  amount: Int,
) -> Bool {
  any shared in 0..offers.size {
    is_shared(offers, others, deadline, shared, amount)
      and not beats(offers, position, amount, shared, amount)
  }
}

proof fn best_is_shared(
  lots: [Lot],
  offers: [Offer],
  others: [Offer],
  deadline: Int,
  position: Int,
  amount: Int,
) {
  require are_lots_of(lots, offers),
    are_lots_of(lots, others),
    can_order(offers, deadline, position, amount)

  claim has_shared(offers, others, deadline, position, amount)

  has_stand_in(lots, offers, deadline, position, amount)
}

proof fn quote_is_shared(
  lots: [Lot],
  others: [Offer],
  offers: [Offer],
  deadline: Int,
  order: Order,
  low: Int,
  high: Int,
) {
  require are_lots_of(lots, offers),
    are_lots_of(lots, others),
    is_best_quote(others, deadline, order, low, high)

  claim is_best_quote(offers, deadline, order, low, high)

  prove is_shared(others, offers, deadline, order.offer, order.quantity)
  prove every other in 0..offers.size {
    every amount in low..=high {
      if can_order(offers, deadline, other, amount) {
        not beats(offers, other, amount, order.offer, order.quantity)
      }
    }
  } by {
    best_is_shared(lots, offers, others, deadline, other, amount)
  }
}

proof fn answer_is_shared(
  lots: [Lot],
  others: [Offer],
  offers: [Offer],
  answer: Answer,
  quantity: Quantity,
  deadline: Int,
) {
  require are_lots_of(lots, offers),
    are_lots_of(lots, others),
    is_right(answer, others, quantity, deadline)

  claim is_right(answer, offers, quantity, deadline)

  prove every position in 0..offers.size {
    every amount in 1..=max_quantity {
      if can_order(offers, deadline, position, amount) {
        has_shared(offers, others, deadline, position, amount)
      }
    }
  } by {
    best_is_shared(lots, offers, others, deadline, position, amount)
  }

  if answer.exact_order() is some(order) {
    quote_is_shared(lots, others, offers, deadline, order, quantity, quantity)
  }

  match answer {
    :cheaper_with_extra(_, extra) | :only_with_extra(extra) =>
      quote_is_shared(lots, others, offers, deadline, extra, quantity + 1, max_quantity)
    :short(most) =>
      quote_is_shared(lots, others, offers, deadline, most, most.quantity, most.quantity)
    :exact(_) | :unavailable => {}
  }
}

pub proof fn same_lots_same_answers(lots: [Lot], others: [Offer], offers: [Offer]) {
  require are_lots_of(lots, offers), are_lots_of(lots, others)

  claim stand_for(others, offers)

  prove every answer: Answer {
    every quantity in 1..=max_quantity {
      every deadline: Int {
        if is_right(answer, others, quantity, deadline) {
          is_right(answer, offers, quantity, deadline)
        }
      }
    }
  } by {
    answer_is_shared(lots, others, offers, answer, quantity, deadline)
  }
}
