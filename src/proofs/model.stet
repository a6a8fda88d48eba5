// What compact and general records have in common, and why searching one gives the right answer.
// Nothing here runs.

import ../offers { Answer, Offer, Order }
import ../rules { is_right, max_quantity, price_at }
import ./simple {
  are_simple, beats_if_simple, can_order_if_simple, charge_if_simple, is_best_if_simple,
  is_best_quote_if_simple, is_supplied_if_simple, same_orders,
}

// A piece, as a search for one deadline sees it. The search takes the live piece with the lowest
// `place` among those that its quantity has reached.
pub spec data Seen {
  start: Int,
  unit_price: Int,
  offer: Int,
  place: Int,
  is_live: Bool,
  is_marked: Bool,
}

pub spec fn is_reached(piece: Seen, quantity: Int) -> Bool {
  piece.is_live and piece.start <= quantity
}

pub spec fn comes_first(pieces: [Seen], piece: Seen, quantity: Int) -> Bool {
  is_reached(piece, quantity) and every other in pieces {
    if is_reached(other, quantity) { other == piece or piece.place < other.place }
  }
}

// The offer is the best for just this quantity, and this is its price there.
pub spec fn wins(
  offers: [Offer],
  deadline: Int,
  offer: Int,
  unit_price: Int,
  quantity: Int,
) -> Bool {
  is_best_if_simple(offers, deadline, offer, quantity, quantity, quantity)
    and price_at(offers[offer], quantity) == unit_price
}

// No larger order beats this one.
pub spec fn is_bargain(offers: [Offer], deadline: Int, offer: Int, quantity: Int) -> Bool {
  is_best_if_simple(offers, deadline, offer, quantity, quantity, max_quantity)
}

// Nor does an order of one unit less, so this can be the best way to order extra.
pub spec fn is_drop(offers: [Offer], deadline: Int, offer: Int, quantity: Int) -> Bool {
  is_best_if_simple(offers, deadline, offer, quantity, quantity - 1, max_quantity)
}

pub spec fn answers(
  pieces: [Seen],
  offers: [Offer],
  deadline: Int,
  piece: Seen,
  quantity: Int,
) -> Bool {
  comes_first(pieces, piece, quantity)
    and wins(offers, deadline, piece.offer, piece.unit_price, quantity)
    and if is_drop(offers, deadline, piece.offer, quantity) {
      piece.start == quantity and piece.is_marked
    } else {
      true
    }
}

pub spec fn serves_quantity(pieces: [Seen], offers: [Offer], deadline: Int, quantity: Int) -> Bool {
  if is_supplied_if_simple(offers, deadline, quantity) {
    any piece in pieces { answers(pieces, offers, deadline, piece, quantity) }
  } else {
    every piece in pieces { not is_reached(piece, quantity) }
  }
}

pub spec fn is_fairly_marked(pieces: [Seen], offers: [Offer], deadline: Int, piece: Seen) -> Bool {
  not (piece.is_live and piece.is_marked)
    or (comes_first(pieces, piece, piece.start)
      and is_bargain(offers, deadline, piece.offer, piece.start)
      and price_at(offers[piece.offer], piece.start) == piece.unit_price)
}

// The first piece that a quantity reaches is its cheapest. Every drop is marked, and every mark is
// on a bargain.
pub spec fn serves(pieces: [Seen], offers: [Offer], deadline: Int) -> Bool {
  opaque

  (every quantity in 1..=max_quantity { serves_quantity(pieces, offers, deadline, quantity) })
    and every piece in pieces { is_fairly_marked(pieces, offers, deadline, piece) }
}

// The order is of this quantity, along the piece's line.
pub spec fn is_on(offers: [Offer], piece: Seen, order: Order, quantity: Int) -> Bool {
  order.offer == piece.offer
    and order.quantity == quantity
    and offers.get(order.offer) is some(offer)
    and order.supplier == offer.supplier
    and order.lead_days == offer.lead_days
    and order.total == offer.setup_fee + piece.unit_price * quantity
}

pub spec fn is_ahead(piece: Seen, quantity: Int) -> Bool {
  piece.is_live and piece.is_marked and piece.start > quantity
}

// `exact` is from the first piece that the quantity reaches.
pub spec fn found_exact(pieces: [Seen], offers: [Offer], quantity: Int, exact: Order?) -> Bool {
  order = exact else return every piece in pieces { not is_reached(piece, quantity) }
  any piece in pieces {
    is_reached(piece, quantity)
      and is_on(offers, piece, order, quantity)
      and every other in pieces {
        not is_reached(other, quantity) or piece.place <= other.place
      }
  }
}

// `extra` is from the last marked piece that it doesn't reach.
pub spec fn found_extra(pieces: [Seen], offers: [Offer], quantity: Int, extra: Order?) -> Bool {
  order = extra else return every piece in pieces { not is_ahead(piece, quantity) }
  any piece in pieces {
    is_ahead(piece, quantity)
      and is_on(offers, piece, order, piece.start)
      and every other in pieces { not is_ahead(other, quantity) or other.place <= piece.place }
  }
}

pub proof fn search_is_right(
  pieces: [Seen],
  offers: [Offer],
  quantity: Int,
  deadline: Int,
  exact: Order?,
  extra: Order?,
) {
  require 1 <= quantity <= max_quantity, serves(pieces, offers, deadline), are_simple(offers)
  require found_exact(pieces, offers, quantity, exact), found_extra(pieces, offers, quantity, extra)

  claim is_right(Answer.of(exact, extra), offers, quantity, deadline)

  same_orders(offers, deadline)
  exact_is_best(pieces, offers, quantity, deadline, exact)
  extra_is_nearest(pieces, offers, quantity, deadline, extra)
  prove every other in 0..offers.size {
    every amount in quantity + 1..=max_quantity {
      if can_order_if_simple(offers, deadline, other, amount) {
        is_covered(offers, exact, extra, other, amount)
      }
    }
  } by {
    larger_is_covered(offers, quantity, deadline, exact, extra, other, amount)
  }

  prove if exact is none and extra is none {
    every position, offer in offers {
      not can_order_if_simple(offers, deadline, position, max(quantity, offer.min_order))
    }
  }
}

spec fn is_best_exact(offers: [Offer], quantity: Int, deadline: Int, exact: Order?) -> Bool {
  order = exact else return not is_supplied_if_simple(offers, deadline, quantity)
  is_best_quote_if_simple(offers, deadline, order, quantity, quantity)
}

// `extra` is a bargain past the quantity, and there's no drop between them.
spec fn is_nearest(offers: [Offer], quantity: Int, deadline: Int, extra: Order?) -> Bool {
  (extra is not some(order)
      or order.quantity > quantity
        and is_best_quote_if_simple(offers, deadline, order, order.quantity, max_quantity))
    and every other in 0..offers.size {
      every amount in quantity + 1..=max_quantity {
        if is_drop(offers, deadline, other, amount) {
          extra is some(near) and near.quantity <= amount
        }
      }
    }
}

spec fn is_covered(offers: [Offer], exact: Order?, extra: Order?, other: Int, amount: Int) -> Bool {
  0 <= other < offers.size
    and ((exact is some(asked) and asked.total <= charge_if_simple(offers[other], amount))
      or (extra is some(order)
        and not beats_if_simple(offers, other, amount, order.offer, order.quantity)))
}

proof fn exact_is_best(
  pieces: [Seen],
  offers: [Offer],
  quantity: Int,
  deadline: Int,
  exact: Order?,
) {
  require 1 <= quantity <= max_quantity, serves(pieces, offers, deadline)
  require found_exact(pieces, offers, quantity, exact)

  claim is_best_exact(offers, quantity, deadline, exact)
}

proof fn extra_is_nearest(
  pieces: [Seen],
  offers: [Offer],
  quantity: Int,
  deadline: Int,
  extra: Order?,
) {
  require 1 <= quantity <= max_quantity, serves(pieces, offers, deadline)
  require found_extra(pieces, offers, quantity, extra)

  claim is_nearest(offers, quantity, deadline, extra)

  prove every other in 0..offers.size {
    every amount in quantity + 1..=max_quantity {
      if is_drop(offers, deadline, other, amount) {
        extra is some(near) and near.quantity <= amount
      }
    }
  }
}

// A larger order is either a drop, or is beaten by one that's at most a unit smaller.
proof fn larger_is_covered(
  offers: [Offer],
  quantity: Int,
  deadline: Int,
  exact: Order?,
  extra: Order?,
  other: Int,
  amount: Int,
) {
  require is_best_exact(offers, quantity, deadline, exact),
    is_nearest(offers, quantity, deadline, extra)
  require can_order_if_simple(offers, deadline, other, amount), amount > quantity
  decreases (charge_if_simple(offers[other], amount), offers[other].lead_days, amount, other)

  claim is_covered(offers, exact, extra, other, amount)

  if not is_drop(offers, deadline, other, amount) {
    prove every better in 0..offers.size {
      every size in amount - 1..=max_quantity {
        if can_order_if_simple(offers, deadline, better, size)
            and beats_if_simple(offers, better, size, other, amount) {
          is_covered(offers, exact, extra, other, amount)
        }
      }
    } by {
      if size > quantity {
        larger_is_covered(offers, quantity, deadline, exact, extra, better, size)
      }
    }
  }
}

// No offer that takes over `from` days, and at most `to`, is the best for any quantity.
pub spec fn is_quiet(offers: [Offer], from: Int, to: Int) -> Bool {
  from <= to and every position in 0..offers.size {
    every quantity in 1..=max_quantity {
      if can_order_if_simple(offers, to, position, quantity) {
        any other in 0..offers.size {
          can_order_if_simple(offers, from, other, quantity)
            and not beats_if_simple(offers, position, quantity, other, quantity)
        }
      }
    }
  }
}

pub proof fn serves_later(pieces: [Seen], offers: [Offer], from: Int, to: Int) {
  require is_quiet(offers, from, to), serves(pieces, offers, from)

  claim serves(pieces, offers, to)

  prove every quantity in 1..=max_quantity { serves_quantity(pieces, offers, to, quantity) } by {
    prove serves_quantity(pieces, offers, from, quantity)
    prove every piece in pieces {
      if answers(pieces, offers, from, piece, quantity) {
        answers(pieces, offers, to, piece, quantity)
      }
    }
  }
}

pub proof fn serves_in_any_order(pieces: [Seen], others: [Seen], offers: [Offer], deadline: Int) {
  require every piece in pieces { not piece.is_live or others.has(piece) }
  require every piece in others { not piece.is_live or pieces.has(piece) }
  require serves(pieces, offers, deadline)

  claim serves(others, offers, deadline)

  prove every quantity in 1..=max_quantity {
    serves_quantity(others, offers, deadline, quantity)
  } by {
    prove every piece in pieces {
      if answers(pieces, offers, deadline, piece, quantity) {
        answers(others, offers, deadline, piece, quantity)
      }
    }
  }
}

// `more` has the same live pieces, in the same order.
pub spec fn is_extension(more: [Seen], pieces: [Seen]) -> Bool {
  more.size >= pieces.size
    and (every at in 0..more.size {
      more[at].is_live == (at < pieces.size and pieces[at].is_live)
    })
    and (every at in 0..pieces.size {
      if pieces[at].is_live { more[at] == Seen { ..pieces[at], place: more[at].place } }
    })
    and every at in 0..pieces.size {
      every other in 0..pieces.size {
        (more[at].place < more[other].place) == (pieces[at].place < pieces[other].place)
      }
    }
}

pub proof fn serves_with_more(pieces: [Seen], more: [Seen], offers: [Offer], deadline: Int) {
  require is_extension(more, pieces), serves(pieces, offers, deadline)

  claim serves(more, offers, deadline)
}

pub proof fn nothing_serves_early(pieces: [Seen], offers: [Offer], deadline: Int) {
  require every piece in pieces { not piece.is_live }
  require every offer in offers { offer.lead_days > deadline }

  claim serves(pieces, offers, deadline)
}

// The two lists may give their breaks in different orders, but are otherwise the same.
pub spec fn are_alike(offers: [Offer], others: [Offer]) -> Bool {
  offers.size == others.size and every at in 0..offers.size { is_alike(offers[at], others[at]) }
}

pub spec fn is_alike(offer: Offer, other: Offer) -> Bool {
  offer.supplier == other.supplier
    and offer.lead_days == other.lead_days
    and offer.setup_fee == other.setup_fee
    and offer.min_order == other.min_order
    and every quantity in 1..=max_quantity {
      price_at(offer, quantity) == price_at(other, quantity)
    }
}

proof fn best_is_alike(
  offers: [Offer],
  others: [Offer],
  deadline: Int,
  position: Int,
  quantity: Int,
  low: Int,
  high: Int,
) {
  require are_alike(offers, others)

  claim is_best_if_simple(offers, deadline, position, quantity, low, high)
    == is_best_if_simple(others, deadline, position, quantity, low, high)
}

pub proof fn serves_alike(pieces: [Seen], offers: [Offer], others: [Offer], deadline: Int) {
  require are_alike(offers, others), serves(pieces, offers, deadline)

  claim serves(pieces, others, deadline)

  prove every quantity in 1..=max_quantity {
    serves_quantity(pieces, others, deadline, quantity)
  } by {
    prove every piece in pieces {
      if answers(pieces, offers, deadline, piece, quantity) {
        answers(pieces, others, deadline, piece, quantity)
      }
    } by {
      best_is_alike(offers, others, deadline, piece.offer, quantity, quantity, quantity)
      best_is_alike(offers, others, deadline, piece.offer, quantity, quantity - 1, max_quantity)
    }
  }

  prove every piece in pieces { is_fairly_marked(pieces, others, deadline, piece) } by {
    best_is_alike(offers, others, deadline, piece.offer, piece.start, piece.start, max_quantity)
  }
}
