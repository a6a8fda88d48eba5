// Why pruning only drops orders that are outdone.

part of pruning

spec fn are_outdone(offers: [Offer], terms: Terms, low: Int, high: Int) -> Bool {
  every quantity in low..=high {
    quantity % terms.pack_size != 0 or is_outdone(offers, terms.offer, quantity)
  }
}

// It has all of the lot's orders that aren't outdone.
spec fn is_rest_of(whole: Lot, found: Lot?, offers: [Offer]) -> Bool {
  rest = found else return are_outdone(offers, whole.terms, whole.first, whole.last)
  is_offered(rest, offers)
    and rest.terms == whole.terms
    and are_outdone(offers, whole.terms, whole.first, rest.first - 1)
    and are_outdone(offers, whole.terms, rest.last + 1, whole.last)
}

spec fn is_kept(whole: Lot, kept: [Lot], offers: [Offer]) -> Bool {
  is_rest_of(whole, none, offers) or any rest in kept { is_rest_of(whole, rest, offers) }
}

spec fn margin_at(lot: Lot, rival: Lot, quantity: Int) -> Int {
  wins_ties = (rival.terms.lead_days, rival.terms.offer) < (lot.terms.lead_days, lot.terms.offer)
  cost_in(lot, quantity) - cost_in(rival, quantity) - if wins_ties { 0 } else { 1 }
}

spec fn is_beaten_range(lot: Lot, rival: Lot, low: Int, high: Int) -> Bool {
  max(lot.first, rival.first) <= low <= high <= min(lot.last, rival.last)
    and margin_at(lot, rival, low) >= 0
    and margin_at(lot, rival, high) >= 0
}

proof fn margin_is_straight(lot: Lot, rival: Lot, from: Int, to: Int) {
  claim margin_at(lot, rival, to)
    == margin_at(lot, rival, from) + (lot.unit_price - rival.unit_price) * (to - from)
}

proof fn range_is_outdone(lot: Lot, rival: Lot, offers: [Offer], low: Int, high: Int) {
  require is_offered(lot, offers), is_offered(rival, offers), is_beaten_range(lot, rival, low, high)
  require rival.terms.lead_days <= lot.terms.lead_days,
    lot.terms.pack_size % rival.terms.pack_size == 0

  claim are_outdone(offers, lot.terms, low, high)

  prove every quantity in low..=high {
    if quantity % lot.terms.pack_size == 0 { is_outdone(offers, lot.terms.offer, quantity) }
  } by {
    margin_is_straight(lot, rival, low, quantity)
    margin_is_straight(lot, rival, high, quantity)
  }
}
