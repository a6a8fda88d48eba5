// Cost lines, as the proofs of both kinds of envelope see them. Nothing here runs.

import ../offers { Offer }
import ../rules { max_quantity, price_at }
import ./model { is_bargain, is_drop, is_quiet, wins }
import ./simple { beats_if_simple, can_order_if_simple, charge_if_simple, is_supplied_if_simple }

pub spec data Line { offer: Int, unit_price: Int, setup_fee: Int }

pub spec fn Line.cost(self, quantity: Int) -> Int { @setup_fee + @unit_price * quantity }

// A tie goes to the line that's held.
pub spec fn cheaper(held: Line?, rival: Line, quantity: Int) -> Line {
  if held is some(line) and line.cost(quantity) <= rival.cost(quantity) { line } else { rival }
}

// Offers are added by delivery, and then by position. This one's turn comes before (day, next).
pub spec fn is_added(offers: [Offer], day: Int, next: Int, position: Int) -> Bool {
  0 <= position < offers.size
    and (offers[position].lead_days < day
      or (offers[position].lead_days == day and position < next))
}

// The line is one that its offer really charges for this quantity.
pub spec fn is_offered(offers: [Offer], line: Line, quantity: Int) -> Bool {
  0 <= line.offer < offers.size
    and offers[line.offer].min_order <= quantity
    and line.unit_price == price_at(offers[line.offer], quantity)
    and line.setup_fee == offers[line.offer].setup_fee
}

// It's the best line for this quantity among the offers that have been added.
pub spec fn is_lowest(offers: [Offer], day: Int, next: Int, found: Line?, quantity: Int) -> Bool {
  opaque

  (found is not some(line)
      or (is_added(offers, day, next, line.offer) and is_offered(offers, line, quantity)))
    and every other in 0..offers.size {
      if is_added(offers, day, next, other) and offers[other].min_order <= quantity {
        found is some(best) and not beats_if_simple(offers, other, quantity, best.offer, quantity)
      }
    }
}

pub proof fn lowest_with_rival(offers: [Offer], day: Int, held: Line?, rival: Line, quantity: Int) {
  require is_offered(offers, rival, quantity), offers[rival.offer].lead_days == day
  require is_lowest(offers, day, rival.offer, held, quantity)

  claim is_lowest(offers, day, rival.offer + 1, cheaper(held, rival, quantity), quantity)
}

// No offer whose turn is between the two supplies this quantity.
pub proof fn lowest_stays(
  offers: [Offer],
  day: Int,
  next: Int,
  later_day: Int,
  later_next: Int,
  found: Line?,
  quantity: Int,
) {
  require is_lowest(offers, day, next, found, quantity)
  require every other in 0..offers.size {
    quantity < offers[other].min_order
      or is_added(offers, day, next, other) == is_added(offers, later_day, later_next, other)
  }

  claim is_lowest(offers, later_day, later_next, found, quantity)
}

// It's the best line for this quantity among the offers that arrive by the deadline.
pub spec fn is_winning(offers: [Offer], deadline: Int, found: Line?, quantity: Int) -> Bool {
  line = found else return not is_supplied_if_simple(offers, deadline, quantity)
  wins(offers, deadline, line.offer, line.unit_price, quantity)
    and line.setup_fee == offers[line.offer].setup_fee
}

pub proof fn lowest_wins(offers: [Offer], deadline: Int, found: Line?, quantity: Int) {
  require quantity <= max_quantity, is_lowest(offers, deadline + 1, 0, found, quantity)

  claim is_winning(offers, deadline, found, quantity)
}

pub proof fn quiet_without_offers(offers: [Offer], from: Int, to: Int) {
  require from <= to, every offer in offers { not (from < offer.lead_days <= to) }

  claim is_quiet(offers, from, to)
}

// The line is the best for all of first..=last.
pub spec fn spans(offers: [Offer], deadline: Int, line: Line, first: Int, last: Int) -> Bool {
  first <= last and every quantity in first..=last { is_winning(offers, deadline, line, quantity) }
}

pub proof fn drop_is_at_start(
  offers: [Offer],
  deadline: Int,
  line: Line,
  first: Int,
  last: Int,
  quantity: Int,
) {
  require spans(offers, deadline, line, first, last), first <= quantity <= last

  claim if is_drop(offers, deadline, line.offer, quantity) {
    quantity == first and is_bargain(offers, deadline, line.offer, first)
  }
}

pub proof fn bargain_earlier(
  offers: [Offer],
  earlier: Int,
  deadline: Int,
  offer: Int,
  quantity: Int,
) {
  require is_bargain(offers, deadline, offer, quantity)
  require offers[offer].lead_days <= earlier <= deadline

  claim is_bargain(offers, earlier, offer, quantity)
}

// What decides between two orders of different sizes.
pub spec data Rank { total: Int, lead_days: Int }

pub spec fn Rank.is_at_most(self, other: Rank) -> Bool {
  @total < other.total or (@total == other.total and @lead_days <= other.lead_days)
}

pub spec fn rank_of(offer: Offer, quantity: Int) -> Rank {
  Rank { total: charge_if_simple(offer, quantity), lead_days: offer.lead_days }
}

// It's the best rank of any order of at least `from`.
pub spec fn is_least(offers: [Offer], deadline: Int, found: Rank?, from: Int) -> Bool {
  opaque

  best = found else return from > max_quantity
  (any other in 0..offers.size {
    any amount in from..=max_quantity {
      can_order_if_simple(offers, deadline, other, amount)
        and rank_of(offers[other], amount) == best
    }
  })
    and every other in 0..offers.size {
      every amount in from..=max_quantity {
        if can_order_if_simple(offers, deadline, other, amount) {
          best.is_at_most(rank_of(offers[other], amount))
        }
      }
    }
}

// One step of a search for bargains, which goes through an envelope from its end.
pub proof fn least_with_span(
  offers: [Offer],
  deadline: Int,
  line: Line,
  first: Int,
  last: Int,
  best: Rank?,
  rank: Rank,
) {
  require spans(offers, deadline, line, first, last), is_least(offers, deadline, best, last + 1)
  require 0 <= line.offer < offers.size
  require rank == Rank { total: line.cost(first), lead_days: offers[line.offer].lead_days }

  spec leads = best is not some(larger) or rank.is_at_most(larger)
  claim is_bargain(offers, deadline, line.offer, first) == leads
  claim is_least(offers, deadline, if leads { rank } else { best }, first)

  prove every other in 0..offers.size {
    every amount in first..=last {
      if can_order_if_simple(offers, deadline, other, amount) {
        not beats_if_simple(offers, other, amount, line.offer, first)
      }
    }
  }
}
