// Items whose numbers fit in 16 bits, as those of most parts do, and that have no stocks, packs or
// waived fees. src/sweep.stet works on these.

part proofs/narrow

import cpu/simd
import cpu/simd512
import ./offers { Offer, PriceBreak }
import ./proofs/model { are_alike }
import ./proofs/simple { are_simple }
import ./rules { break_reached, has_one_price_each, max_quantity, price_at }

// No two narrow lines cross past this quantity, so whatever is cheapest there stays cheapest.
pub const top_quantity = 65_535
pub const max_fee = top_quantity - 1

// One more is kept back, to mean "never".
pub const max_days = 254

pub const max_offers = 256

// For all of an item's offers together, counting each base price.
pub const max_prices = 2048

// Prices are copied this many at a time, so there's room for that many more after an item's last.
pub const price_stride = 8

// A quantity in the low half, and its unit price in the high half.
pub type PackedPrice = u32

// The offer's prices are first_price..end_price of its item's. The first has the minimum order and
// the base price, and the breaks follow by rising quantity.
pub data NarrowOffer {
  setup_fee: u16 = 0,
  supplier: u16 = 0,
  lead_days: u8 = 0,
  first_price: u16 = 0,
  end_price: u16 = 0,
}

// `source` is the offers that it was made from.
pub data NarrowItem { offers: [NarrowOffer], prices: [PackedPrice], source: ProofOnly<List<Offer>> }

// Returns the offers that the item was made from, with their breaks in order.
pub fn NarrowItem.widened(self) -> List<Offer> {
  proved require @is_faithful()

  claim are_alike(result, @source) and every offer in result { has_one_price_each(offer.breaks) }

  var offers = List<Offer>()
  for at, offer in @offers {
    base = unpacked(@prices[offer.first_price])
    wide = Offer {
      supplier: offer.supplier,
      lead_days: offer.lead_days,
      unit_price: base.unit_price,
      setup_fee: offer.setup_fee,
      min_order: base.quantity,
      breaks: unpacked_all(@prices[offer.first_price + 1..offer.end_price]),
    }

    proof same_prices(offer, @prices, wide, @source[at])
    offers.push(wide)
  }

  offers
}

fn unpacked_all(prices: [PackedPrice]) -> List<PriceBreak> {
  proved require every price in prices { quantity_of(price) >= 1 }

  claim result.size == prices.size and every at, price in prices { is_packed(price, result[at]) }

  prices.map(unpacked)
}

fn unpacked(price: PackedPrice) -> PriceBreak {
  proved require quantity_of(price) >= 1

  claim never panics
  claim is_packed(price, result)

  PriceBreak { quantity: Int(price & 0xffff), unit_price: Int(price >> 16) }
}

// Where an item is in a `NarrowItems`.
pub data Place {
  first_offer: Size,
  end_offer: Size,
  first_price: Size,
  source: ProofOnly<List<Offer>>,
}

// The lists are longer than their counts, so that they needn't grow or be zeroed for each item.
pub type NarrowItems {
  offers: List<NarrowOffer> = [],
  prices: List<PackedPrice> = [],
  offer_count: Size = 0,
  price_count: Size = 0,
}
  claim @offer_count <= @offers.size and @price_count <= @prices.size

pub fn NarrowItems.new() -> NarrowItems { NarrowItems {} }

pub fn NarrowItems.clear(edit self) { (@offer_count, @price_count) = (0, 0) }

pub fn NarrowItems.get(self, place: Place) -> NarrowItem {
  proved require @has(place)

  claim result.is_faithful() and result.source == place.source

  NarrowItem {
    offers: @offers[place.first_offer..place.end_offer],
    prices: @prices[place.first_price..],
    source: place.source,
  }
}

const price_room = max_prices + 1 + price_stride

// Copies an item in. Returns none if it isn't narrow, or an offer has two prices for one quantity.
pub fn NarrowItems.add(edit self, offers: [Offer]) -> Place? {
  claim if result is some(place) {
    @has(place) and place.source == offers and are_simple(offers)
  }

  claim result is none or every offer in offers { has_one_price_each(offer.breaks) }
  claim @keeps(old self)

  if offers.size > max_offers { return none }

  (first_offer, end_offer, first_price) = (@offer_count, @offer_count + offers.size, @price_count)
  @offers.grow_to(end_offer, NarrowOffer {})
  @prices.grow_to(first_price + price_room, 0)
  @price_count += try put_offers(
    offers,
    edit @offers[first_offer..end_offer],
    edit @prices[first_price..first_price + price_room],
  )
  @offer_count = end_offer

  Place { first_offer, end_offer, first_price, source: proof_only(offers) }
}

// Whether the offers at these positions, which have to be simple, would be narrow without the
// rest.
pub fn are_narrow(offers: [Offer], positions: [Size]) -> Bool {
  proved require every position in positions { position < offers.size }

  var count: Size = 0
  for position in positions {
    offer = offers[position]
    if position >= max_offers
        or narrowed(offer, count) is none
        or offer.breaks.any(each => packed(each.quantity, each.unit_price) is none) {
      return false
    }

    count += 1 + offer.breaks.size
  }

  true
}

// Returns how many prices it wrote.
simd fn put_offers(offers: [Offer], edit out: [NarrowOffer], edit prices: [PackedPrice]) -> Size? {
  require out.size == offers.size, prices.size == price_room

  claim result is none or (are_few(out) and are_simple(offers))
  claim if result is some(count) {
    count <= max_prices and every at, offer in offers { is_offer(out[at], prices[..count], offer) }
  }

  simd512.enable()
  simd.enable_gathers()
  var count: Size = 0
  for position, offer in offers {
    invariant count == price_count_of(out[..position]) and are_few(out[..position])

    spec before = prices[..count]
    if not offer.is_simple() { return none }
    (narrow, base_price) = try narrowed(offer, count)
    prices[count] = base_price
    if not put_few_breaks(offer.breaks, edit prices[count + 1..]) {
      if not put_any_breaks(offer.breaks, edit prices[count + 1..]) { return none }
    }

    end = count + 1 + offer.breaks.size
    out[position] = narrow
    prove is_offer(out[position], prices[..end], offer)
    prove every at in 0..position { is_offer(out[at], prices[..end], offers[at]) } by {
      offer_stays(out[at], before, prices[..end], offers[at])
    }

    count = end
  }

  count
}

// The offer's narrow form and its base price, if its item has `price_count` prices before it.
// Returns none if a number is past its limit. The breaks are only counted here.
inline fn narrowed(offer: Offer, price_count: Size) -> (NarrowOffer, PackedPrice)? {
  if offer.setup_fee > max_fee or offer.lead_days > max_days { return none }
  if offer.breaks.size >= max_prices - price_count { return none }
  narrow = NarrowOffer {
    setup_fee: u16(offer.setup_fee),
    supplier: try u16.of(offer.supplier),
    lead_days: u8(offer.lead_days),
    first_price: u16(price_count),
    end_price: u16(price_count + 1 + offer.breaks.size),
  }

  (narrow, try packed(offer.min_order, offer.unit_price))
}

inline fn packed(quantity: Int, unit_price: Int) -> PackedPrice? {
  claim if result is some(price) {
    quantity_of(price) == quantity and unit_price_of(price) == unit_price
  }

  u32(try u16.of(quantity)) | u32(try u16.of(unit_price)) << 16
}

// Handles a short list that's in order, without a loop whose length the processor would have to
// guess. If it returns false, what it wrote is of no use.
inline fn put_few_breaks(breaks: [PriceBreak], edit prices: [PackedPrice]) -> Bool {
  require prices.size >= price_stride

  claim if result {
    breaks.size <= prices.size and are_breaks(prices[..breaks.size], breaks)
  }

  if breaks.size == 0 { return true }
  if breaks.size > price_stride { return false }

  last = breaks.size - 1
  var at = [0; price_stride], quantities = [0; price_stride], unit_prices = [0; price_stride]
  for k in 0..price_stride { at[k] = min(k, last) }
  for k in 0..price_stride {
    quantities[k] = breaks[at[k]].quantity
    unit_prices[k] = breaks[at[k]].unit_price
  }

  for k in 0..price_stride { prices[k] = u32.wrap(quantities[k] | unit_prices[k] <<% 16) }
  var bad: u8 = 0
  for k in 0..price_stride {
    invariant if bad == 0 {
      every j in 0..min(k, breaks.size) {
        is_packed(prices[j], breaks[j])
          and (j == last or breaks[j].quantity < breaks[j + 1].quantity)
      }
    }

    is_wide = quantities[k] | unit_prices[k] > 65535
    is_unsorted = (k < last) & (quantities[(k + 1) % price_stride] <= quantities[k])
    bad |= if is_wide | is_unsorted { u8(1) << k } else { 0 }
  }

  bad == 0
}

fn put_any_breaks(breaks: [PriceBreak], edit prices: [PackedPrice]) -> Bool {
  require breaks.size <= prices.size

  claim if result {
    breaks.size <= prices.size and are_breaks(prices[..breaks.size], breaks)
  }

  edit own = prices[..breaks.size]
  for at, next in breaks {
    invariant every done in 0..at { is_packed(own[done], breaks[done]) }

    own[at] = packed(next.quantity, next.unit_price) else return false
  }

  own.sort_by_int(price => u16.wrap(price))
  for at in 1..own.size {
    invariant are_in_order(own[..min(at, own.size)])

    if u16.wrap(own[at - 1]) == u16.wrap(own[at]) and own[at - 1] != own[at] { return false }
  }

  true
}
