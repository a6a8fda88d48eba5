// Offers without stocks, packs or waivers that give the same answers as an item's own. With those,
// an item gets the record that it would have had without its beaten offers.

part proofs/substitutes

import ./lots { Lot, Terms, are_lots_of, has_stand_in, list_lots }
import ./narrow { max_days, max_fee }
import ./offers { Answer, Offer, Order, PriceBreak, Quantity }
import ./proofs/simple { are_simple }
import ./pruning { pruned }
import ./rules {
  beats, can_order, charge, has_one_price_each, is_best_quote, is_right, max_quantity,
}

// `lots` are all of the item's, and `kept` those that pruning left, both in the order of their
// offers. Returns none if an offer that's kept has a stock, a pack or a fee that's only sometimes
// due.
pub fn substitutes(lots: [Lot], kept: [Lot]) -> List<Offer>? {
  claim if result is some(offers) { are_simple(offers) and are_lots_of(kept, offers) }
  claim if result is some(offers) {
    every offer in offers { has_one_price_each(offer.breaks) }
  }

  var offers = List<Offer>()
  if kept.is_empty() { return offers }
  filler = try loser_to(try kept.first_where(lot => lot.last == max_quantity))
  for lot in kept {
    position = lot.terms.offer
    if position < offers.size { continue }
    rest = lots[lots.partition_point(each => each.terms.offer < position)..]
    offer = try simple_offer(rest[..rest.partition_point(each => each.terms.offer == position)])
    offers.grow_to(position, filler)
    offers.push(offer)
  }

  // Two lists of offers that come down to the same lots have the same answers.
  own_lots = list_lots(offers) catch _ { return none }
  if pruned(own_lots, proof_only(offers)) == kept { offers } else { none }
}

// An offer that the lot always beats, and that's narrow if it can be. It fills a dropped offer's
// place, so that the rest keep their positions.
fn loser_to(lot: Lot) -> Offer? {
  Terms { supplier, lead_days, setup_fee, .. } = lot.terms
  twin = Offer { supplier, lead_days, unit_price: lot.unit_price, setup_fee, min_order: lot.first }
  if lead_days != max_days and lead_days.checked_add(1) is some(days) {
    return Offer { ..twin, lead_days: days }
  }

  if setup_fee != max_fee and setup_fee.checked_add(1) is some(fee) {
    return Offer { ..twin, setup_fee: fee }
  }

  Offer { ..twin, unit_price: try lot.unit_price.checked_add(1) }
}

// The offer that has just these lots, if it needs no stock, pack or waiver.
fn simple_offer(lots: [Lot]) -> Offer? {
  base = try lots.first()
  if base.terms.pack_size > 1
      or lots.last()?.last != max_quantity
      or lots.any(lot => lot.terms != base.terms) {
    return none
  }

  Terms { supplier, lead_days, setup_fee, .. } = base.terms
  breaks = lots[1..].map(lot => PriceBreak { quantity: lot.first, unit_price: lot.unit_price })
  Offer {
    supplier,
    lead_days,
    unit_price: base.unit_price,
    setup_fee,
    min_order: base.first,
    breaks,
  }
}
