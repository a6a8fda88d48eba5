// What it means for a narrow item to have its offers' terms.

part of narrow

pub spec fn quantity_of(price: PackedPrice) -> Int { Int(price) % 65_536 }
pub spec fn unit_price_of(price: PackedPrice) -> Int { Int(price) / 65_536 }

spec fn is_packed(price: PackedPrice, each: PriceBreak) -> Bool {
  quantity_of(price) == each.quantity and unit_price_of(price) == each.unit_price
}

// The quantities rise, apart from prices that are repeated whole.
pub spec fn are_in_order(prices: [PackedPrice]) -> Bool {
  every later in 0..prices.size {
    every at in 0..later {
      quantity_of(prices[at]) < quantity_of(prices[later]) or prices[at] == prices[later]
    }
  }
}

spec fn are_breaks(prices: [PackedPrice], breaks: [PriceBreak]) -> Bool {
  are_in_order(prices)
    and prices.size == breaks.size
    and (every price in prices {
      any each in breaks { is_packed(price, each) }
    })
    and every each in breaks {
      any price in prices { is_packed(price, each) }
    }
}

pub spec fn is_offer(narrow: NarrowOffer, prices: [PackedPrice], offer: Offer) -> Bool {
  opaque

  claim if result { has_one_price_each(offer.breaks) }

  narrow.setup_fee == offer.setup_fee
    and offer.setup_fee <= max_fee
    and narrow.supplier == offer.supplier
    and narrow.lead_days == offer.lead_days
    and offer.lead_days <= max_days
    and narrow.first_price < narrow.end_price <= prices.size
    and quantity_of(prices[narrow.first_price]) == offer.min_order
    and unit_price_of(prices[narrow.first_price]) == offer.unit_price
    and are_breaks(prices[narrow.first_price + 1..narrow.end_price], offer.breaks)
}

pub spec fn price_count_of(offers: [NarrowOffer]) -> Int {
  latest = offers.last() else return 0
  price_count_of(offers[..offers.size - 1]) + latest.end_price - latest.first_price
}

pub spec fn are_few(offers: [NarrowOffer]) -> Bool {
  price_count_of(offers) <= max_prices
    and every offer in offers { offer.first_price < offer.end_price <= max_prices }
}

// It has the terms of the offers that it was made from.
pub spec fn NarrowItem.is_faithful(self) -> Bool {
  @offers.size == @source.size <= max_offers
    and @prices.size >= price_room
    and are_few(@offers)
    and every at in 0..@offers.size { is_offer(@offers[at], @prices, @source[at]) }
}

pub spec fn NarrowItems.has(self, place: Place) -> Bool {
  opaque

  place.first_offer + place.source.size == place.end_offer <= @offer_count
    and place.source.size <= max_offers
    and place.first_price <= min(@price_count, @prices.size - price_room)
    and are_few(@offers[place.first_offer..place.end_offer])
    and every at, offer in place.source {
      is_offer(@offers[place.first_offer + at], @prices[place.first_price..@price_count], offer)
    }
}

pub spec fn NarrowItems.keeps(self, before: NarrowItems) -> Bool {
  before.offer_count <= @offer_count
    and before.price_count <= @price_count
    and before.prices.size <= @prices.size
    and (every at in 0..before.offer_count { @offers[at] == before.offers[at] })
    and every at in 0..before.price_count { @prices[at] == before.prices[at] }
}

pub proof fn place_stays(before: NarrowItems, items: NarrowItems, place: Place) {
  require before.has(place), items.keeps(before)

  claim items.has(place)
}

proof fn offer_stays(
  narrow: NarrowOffer,
  prices: [PackedPrice],
  more: [PackedPrice],
  offer: Offer,
) {
  require is_offer(narrow, prices, offer),
    prices.size <= more.size,
    every at in 0..prices.size { more[at] == prices[at] }

  claim is_offer(narrow, more, offer)
}

proof fn same_prices(narrow: NarrowOffer, prices: [PackedPrice], wide: Offer, offer: Offer) {
  require is_offer(narrow, prices, offer), narrow.first_price < narrow.end_price <= prices.size

  spec own = prices[narrow.first_price + 1..narrow.end_price]

  require wide.unit_price == offer.unit_price, wide.breaks.size == own.size
  require every at, price in own { is_packed(price, wide.breaks[at]) }

  claim has_one_price_each(wide.breaks)
  claim every quantity in 1..=max_quantity { price_at(wide, quantity) == price_at(offer, quantity) }
}

// The last quantity that one of an offer's prices applies to, in the lanes.
pub spec fn price_end(narrow: NarrowOffer, prices: [PackedPrice], at: Int) -> Int {
  if at + 1 < narrow.end_price and prices.get(at + 1) is some(next) {
    quantity_of(next) - 1
  } else {
    top_quantity
  }
}

pub proof fn price_applies(narrow: NarrowOffer, prices: [PackedPrice], offer: Offer, at: Int) {
  require is_offer(narrow, prices, offer),
    narrow.first_price <= at < narrow.end_price <= prices.size

  claim 0 <= price_end(narrow, prices, at) <= top_quantity
  claim every quantity in max(quantity_of(prices[at]), offer.min_order)..=price_end(
    narrow, prices, at,
  ) {
    price_at(offer, quantity) == unit_price_of(prices[at])
  }
}

// Nothing about the offer changes past the top quantity.
pub spec fn is_narrow_offer(offer: Offer) -> Bool {
  offer.min_order <= top_quantity
    and offer.setup_fee <= max_fee
    and offer.lead_days <= max_days
    and every quantity in top_quantity..=max_quantity {
      price_at(offer, quantity) == price_at(offer, top_quantity)
    }
}

pub proof fn offer_is_narrow(narrow: NarrowOffer, prices: [PackedPrice], offer: Offer) {
  require is_offer(narrow, prices, offer)

  claim is_narrow_offer(offer)
}
