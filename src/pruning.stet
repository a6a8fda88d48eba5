// Drops the orders that no lookup can name, since another offer beats them with the same quantity
// and is no later. Only a rival whose packs divide a lot's takes all of its quantities.

import ./lots { Lot, in_whole_packs }
import ./offers { Quantity }

// Cuts such orders off the ends of each lot, and drops a lot that has no others. Some are left,
// which only costs room: those in the middle of a lot, and a few whose rival comes later here.
pub fn pruned(take lots: List<Lot>) -> List<Lot> {
  lots.sort_by(lot => (lot.terms.lead_days, lot.terms.pack_size, lot.unit_price))
  var kept = List<Lot>()
  for lot in lots {
    if trimmed(lot, kept) is some(rest) { kept.push(rest) }
  }

  kept
}

inline fn trimmed(whole: Lot, rivals: [Lot]) -> Lot? {
  var lot = whole
  for rival in rivals {
    has_first = (rival.first <= lot.first) & (lot.first <= rival.last)
    has_last = (rival.first <= lot.last) & (lot.last <= rival.last)
    if (has_first | has_last)
        and lot.terms.pack_size % rival.terms.pack_size == 0
        and beaten_range(lot, rival) is some((low, high)) {
      lot = try without(lot, low, high)
    }
  }

  lot
}

// The quantities in both lots' ranges at which the rival's line wins.
inline fn beaten_range(lot: Lot, rival: Lot) -> (Quantity, Quantity)? {
  (low, high) = (max(lot.first, rival.first), min(lot.last, rival.last))
  (at_low, at_high) = (margin(lot, rival, low), margin(lot, rival, high))
  match (at_low >= 0, at_high >= 0) {
    (true, true) => (low, high)
    (true, false) => (low, low + Int(at_low / (rival.unit_price - lot.unit_price)))
    (false, true) => (high - Int(at_high / (lot.unit_price - rival.unit_price)), high)
    (false, false) => none
  }
}

// How much more the rival could charge for this quantity and still win. It's negative if it loses.
inline fn margin(lot: Lot, rival: Lot, quantity: Quantity) -> i128 {
  wins_ties = (rival.terms.lead_days, rival.terms.offer) < (lot.terms.lead_days, lot.terms.offer)
  lot.cost(quantity) - rival.cost(quantity) - Int(not wins_ties)
}

// Cuts low..=high off the lot if it's at an end. Returns none if nothing is left.
inline fn without(lot: Lot, low: Quantity, high: Quantity) -> Lot? {
  pack_size = lot.terms.pack_size
  match (low <= lot.first, high >= lot.last) {
    (true, true) => none
    (true, false) => Lot { ..lot, first: (high + 1).round_up(pack_size) }
    (false, true) => Lot { ..lot, last: in_whole_packs(low - 1, pack_size) }
    (false, false) => lot
  }
}
