// Why searching a lot record gives the right answer.

part of lot_record

spec fn shift_of(number: Natural) -> Int {
  claim 0 <= result <= 60
  claim 0 <= number >> result < 8 and (result == 0 or number >> result >= 4) by {
    cases u64(number).bit_width()
  }

  max(0, u64(number).bit_width() - 3)
}

proof fn keys_rise(smaller: Natural, larger: Natural) {
  claim smaller > larger or key_of(smaller) <= key_of(larger)
}

// What decides between two orders.
spec data Rank { total: Int, lead_days: Int, quantity: Int, offer: Int }

spec fn Rank.is_at_most(self, other: Rank) -> Bool {
  (@total, @lead_days, @quantity, @offer)
    <= (other.total, other.lead_days, other.quantity, other.offer)
}

spec fn rank_in(lot: Lot, quantity: Int) -> Rank {
  Rank {
    total: cost_in(lot, quantity),
    lead_days: lot.terms.lead_days,
    quantity,
    offer: lot.terms.offer,
  }
}

spec fn rank_of(order: Order) -> Rank {
  Rank {
    total: order.total,
    lead_days: order.lead_days,
    quantity: order.quantity,
    offer: order.offer,
  }
}

spec fn is_no_worse(found: Order?, rank: Rank) -> Bool {
  found is some(order) and rank_of(order).is_at_most(rank)
}

spec fn can_cover(lot: Lot, quantity: Int, deadline: Int) -> Bool {
  lot.terms.lead_days <= deadline and quantity <= lot.last
}

spec fn is_covering(order: Order, lots: [Lot], quantity: Int, deadline: Int) -> Bool {
  any lot in lots {
    can_cover(lot, quantity, deadline) and is_order_of(lot, covering_in(lot, quantity), order)
  }
}

// Each order is some lot's smallest that covers the quantity.
spec fn Best.is_from(self, lots: [Lot], quantity: Int, deadline: Int) -> Bool {
  (@exact is not some(asked)
      or (asked.quantity == quantity and is_covering(asked, lots, quantity, deadline)))
    and (@extra is not some(more)
      or (more.quantity != quantity and is_covering(more, lots, quantity, deadline)))
}

// The lot has nothing better.
spec fn Best.settles(self, lot: Lot, quantity: Int, deadline: Int) -> Bool {
  amount = covering_in(lot, quantity)
  not can_cover(lot, quantity, deadline)
    or is_no_worse(if amount == quantity { @exact } else { @extra }, rank_in(lot, amount))
}

spec fn Best.settles_up_to(self, lots: [Lot], quantity: Int, deadline: Int, end: Int) -> Bool {
  end <= lots.size and every index in 0..end { @settles(lots[index], quantity, deadline) }
}

// It settles the lots before `from`, and those of the next 64 that have no bit in `left`.
spec fn Best.settles_all_but(
  self,
  lots: [Lot],
  quantity: Int,
  deadline: Int,
  from: Int,
  left: u64,
) -> Bool {
  every index in 0..min(from + lots_at_once, lots.size) {
    (index >= from and has_bit(left, index - from)) or @settles(lots[index], quantity, deadline)
  }
}

spec fn is_better_of(found: Order?, held: Order?, lot: Lot, amount: Int) -> Bool {
  is_no_worse(found, rank_in(lot, amount))
    and (held is not some(earlier) or is_no_worse(found, rank_of(earlier)))
    and (found == held or (found is some(order) and is_order_of(lot, amount, order)))
}

// What `consider` does.
spec fn Best.is_after(self, before: Best, lot: Lot, quantity: Int) -> Bool {
  amount = covering_in(lot, quantity)
  if amount == quantity {
    @extra == before.extra and is_better_of(@exact, before.exact, lot, amount)
  } else {
    @exact == before.exact and is_better_of(@extra, before.extra, lot, amount)
  }
}

// A lot that starts past the quantity also settles all the later ones that do.
proof fn one_more_is_settled(
  lots: [Lot],
  quantity: Int,
  deadline: Int,
  from: Int,
  index: Int,
  before: Best,
  was_left: u64,
  best: Best,
  left: u64,
) {
  spec end = min(from + lots_at_once, lots.size)

  require 0 <= from <= index < end, are_best_first(lots)
  require before.settles_all_but(lots, quantity, deadline, from, was_left)
  require if can_cover(lots[index], quantity, deadline) {
    best.is_after(before, lots[index], quantity)
  } else {
    best == before
  }

  require every other in from..end {
    if has_bit(was_left, other - from) and not has_bit(left, other - from) and other != index {
      other > index
        and can_cover(lots[index], quantity, deadline)
        and min(lots[index].first, lots[other].first) > quantity
    }
  }

  claim best.settles_all_but(lots, quantity, deadline, from, left)
}

// It's the last order of some lot that's in time.
spec fn is_a_last(most: Order?, lots: [Lot], deadline: Int) -> Bool {
  order = most else return true
  any lot in lots {
    lot.terms.lead_days <= deadline and is_order_of(lot, lot.last, order)
  }
}

spec fn is_no_smaller(most: Order?, lot: Lot, deadline: Int) -> Bool {
  if lot.terms.lead_days > deadline { return true }
  order = most else return false
  lot.last < order.quantity
    or (lot.last == order.quantity and is_no_worse(order, rank_in(lot, lot.last)))
}

// From lots to offers

spec fn can_place(order: Order, offers: [Offer], deadline: Int) -> Bool {
  is_quote(offers, order) and can_order(offers, deadline, order.offer, order.quantity)
}

proof fn covering_is_placed(
  order: Order,
  lots: [Lot],
  offers: [Offer],
  quantity: Quantity,
  deadline: Int,
) {
  require are_lots_of(lots, offers), is_covering(order, lots, quantity, deadline)

  claim can_place(order, offers, deadline) and order.quantity >= quantity
}

// The order of `amount` from the offer at `other` is no better than what was found.
spec fn Best.answers(self, offers: [Offer], quantity: Int, other: Int, amount: Int) -> Bool {
  if not (0 <= other < offers.size) { return false }
  rank = Rank {
    total: charge(offers[other], amount),
    lead_days: offers[other].lead_days,
    quantity: amount,
    offer: other,
  }

  if amount == quantity { return is_no_worse(@exact, rank) }
  is_no_worse(@extra, rank) or (@exact is some(asked) and asked.total <= rank.total)
}

proof fn order_is_answered(
  lots: [Lot],
  offers: [Offer],
  quantity: Quantity,
  deadline: Int,
  best: Best,
  other: Int,
  amount: Int,
) {
  require are_lots_of(lots, offers), best.settles_up_to(lots, quantity, deadline, lots.size)
  require can_order(offers, deadline, other, amount), amount >= quantity

  claim best.answers(offers, quantity, other, amount)

  has_stand_in(lots, offers, deadline, other, amount)
  prove every lot in lots {
    if stands_in(lot, offers, deadline, other, amount) {
      best.answers(offers, quantity, other, amount)
    }
  } by {
    least = covering_in(lot, quantity)
    packs_are_apart(amount, least, lot.terms.pack_size)
    prove cost_in(lot, least) <= cost_in(lot, amount) == charge(offers[lot.terms.offer], amount)
  }
}

proof fn all_are_answered(
  lots: [Lot],
  offers: [Offer],
  quantity: Quantity,
  deadline: Int,
  best: Best,
) {
  require are_lots_of(lots, offers), best.settles_up_to(lots, quantity, deadline, lots.size)

  claim every other in 0..offers.size {
    every amount in quantity..=max_quantity {
      if can_order(offers, deadline, other, amount) {
        best.answers(offers, quantity, other, amount)
      }
    }
  } by {
    order_is_answered(lots, offers, quantity, deadline, best, other, amount)
  }
}

proof fn covered_is_right(bytes: [u8], quantity: Quantity, deadline: Int, best: Best) {
  spec lots = lots_in(bytes)

  require best.is_from(lots, quantity, deadline), best.exact is not none or best.extra is not none
  require if is_indexed(bytes) { best.settles_up_to(lots, quantity, deadline, lots.size) }

  claim every offers: List<Offer> {
    if holds(bytes, offers) {
      is_right(Answer.of(best.exact, best.extra), offers, quantity, deadline)
    }
  } by {
    all_are_answered(lots, offers, quantity, deadline, best)
    if best.exact is some(asked) { covering_is_placed(asked, lots, offers, quantity, deadline) }
    if best.extra is some(more) { covering_is_placed(more, lots, offers, quantity, deadline) }
  }
}

proof fn order_is_no_larger(
  lots: [Lot],
  offers: [Offer],
  deadline: Int,
  most: Order?,
  other: Int,
  amount: Int,
) {
  require are_lots_of(lots, offers), every lot in lots { is_no_smaller(most, lot, deadline) }
  require can_order(offers, deadline, other, amount)
  require most is not some(placed) or can_place(placed, offers, deadline)

  claim is_no_larger(offers, other, amount, most)

  has_stand_in(lots, offers, deadline, other, amount)
}

spec fn is_no_larger(offers: [Offer], other: Int, amount: Int, most: Order?) -> Bool {
  order = most else return false
  amount < order.quantity
    or (amount == order.quantity and not beats(offers, other, amount, order.offer, amount))
}

proof fn uncovered_is_right(
  bytes: [u8],
  quantity: Quantity,
  deadline: Int,
  best: Best,
  most: Order?,
) {
  spec lots = lots_in(bytes)

  require best.exact is none, best.extra is none, is_a_last(most, lots, deadline)
  require if is_indexed(bytes) {
    best.settles_up_to(lots, quantity, deadline, lots.size)
      and every lot in lots { is_no_smaller(most, lot, deadline) }
  }

  claim every offers: List<Offer> {
    if holds(bytes, offers) {
      is_right(
        if most is some(order) { :short(order) } else { :unavailable },
        offers,
        quantity,
        deadline,
      )
    }
  } by {
    prove every other in 0..offers.size {
      every amount in 1..=max_quantity {
        if can_order(offers, deadline, other, amount) { is_no_larger(offers, other, amount, most) }
      }
    } by {
      order_is_no_larger(lots, offers, deadline, most, other, amount)
    }
  }
}
