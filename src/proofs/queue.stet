// Why the queue has every tier of an item's offers, in order of delivery.

part of sweep

// Sorting. An offer's key is its lead time and then its position, in a byte each.

spec fn is_key(offers: [NarrowOffer], key: u16) -> Bool {
  offers.get(key % 256) is some(offer) and key / 256 == offer.lead_days
}

spec fn is_delivery_order(offers: [NarrowOffer], keys: [u16]) -> Bool {
  keys.size == offers.size
    and (every key in keys { is_key(offers, key) })
    and (every position in 0..offers.size {
      any key in keys { key % 256 == position }
    })
    and every later in 0..keys.size {
      every at in 0..later { keys[at] < keys[later] }
    }
}

spec fn are_keys(offers: [NarrowOffer], keys: [u16]) -> Bool {
  offers.size <= keys.size == max_offers and every at, key in keys {
    key == if at < offers.size { 256 * offers[at].lead_days + at } else { 65_535 }
  }
}

spec fn rank_of(keys: [u16], key: u16) -> Int { keys.count(each => each < key) }

spec fn ones_below(mask: u64, end: Int) -> Int {
  if end <= 0 { 0 } else { ones_below(mask, end - 1) + Int(has_bit(mask, end - 1)) }
}

proof fn ones_are_rank(mask: u64, keys: [u16], key: u16) {
  require keys.size == 64, every k in 0..64 { has_bit(mask, k) == (keys[k] < key) }

  claim mask.count_ones() == rank_of(keys, key)

  prove mask.count_ones() == ones_below(mask, 64)
  prove every end in 0..=64 { ones_below(mask, end) == rank_of(keys[..end], key) }
}

proof fn rank_in_parts(offers: [NarrowOffer], keys: [u16], key: u16) {
  require are_keys(offers, keys)

  claim rank_of(keys, key)
    == rank_of(keys[0..64], key)
      + rank_of(keys[64..128], key)
      + rank_of(keys[128..192], key)
      + rank_of(keys[192..256], key)
  claim if offers.size <= 64 { rank_of(keys, key) == rank_of(keys[0..64], key) }
}

proof fn ranks_are_places(offers: [NarrowOffer], keys: [u16]) {
  require are_keys(offers, keys)

  claim every at in 0..offers.size {
    every other in 0..offers.size {
      at == other or rank_of(keys, keys[at]) != rank_of(keys, keys[other])
    }
  }
}

proof fn ranks_sort(offers: [NarrowOffer], keys: [u16], placed: [u16]) {
  require are_keys(offers, keys), placed.size == offers.size
  require every at in 0..offers.size {
    rank_of(keys, keys[at]) >= placed.size or placed[rank_of(keys, keys[at])] == keys[at]
  }

  claim is_delivery_order(offers, placed)

  own = keys[..offers.size]
  sorted = own.sorted()
  prove every later in 0..sorted.size {
    every at in 0..later { sorted[at] < sorted[later] }
  }

  prove every at in 0..sorted.size { placed[at] == sorted[at] } by {
    key = sorted[at]
    prove rank_of(sorted[..at], key) == at and rank_of(sorted[at..], key) == 0
    prove rank_of(own, key) == at and rank_of(keys[offers.size..], key) == 0
  }

  prove every position in 0..offers.size {
    sorted.has(own[position]) and own[position] % 256 == position
  }
}

// How many prices the offers with keys up to this one have.
spec fn prices_up_to(offers: [NarrowOffer], key: Int) -> Int {
  claim if key < 0 { result == 0 }

  latest = offers.last() else return 0
  own = if 256 * latest.lead_days + offers.size - 1 <= key {
    latest.end_price - latest.first_price
  } else {
    0
  }

  prices_up_to(offers[..offers.size - 1], key) + own
}

proof fn prices_are_part(offers: [NarrowOffer], key: Int) {
  require every offer in offers { offer.first_price < offer.end_price }

  claim prices_up_to(offers, key) <= narrow.price_count_of(offers)

  if offers.size > 0 { prices_are_part(offers[..offers.size - 1], key) }
}

proof fn prices_with_offer(offers: [NarrowOffer], keys: [u16], done: Int) {
  require narrow.are_few(offers),
    is_delivery_order(offers, keys),
    0 <= done < keys.size <= max_offers

  spec previous = if done == 0 { -1 } else { Int(keys[done - 1]) }
  spec offer = offers[keys[done] % 256]
  claim prices_up_to(offers, previous) + offer.end_price - offer.first_price
    == prices_up_to(offers, keys[done])
    <= max_prices

  prices_are_part(offers, keys[done])
}

// The queue

spec fn Queue.tier(self, at: Int, has_next: Bool) -> Tier {
  require 0 <= at < queue_size - 1

  Tier {
    first: max(@prices[at] & 0xffff, @terms[at] & 0xffff),
    last: if has_next { (@prices[at + 1] & 0xffff) -% 1 } else { top_quantity },
    unit_price: @prices[at] >> 16,
    setup_fee: @terms[at] >> 16,
    tag: @tags[at],
  }
}

spec fn Queue.list(self, size: Int) -> [Tier] {
  opaque

  claim result.size == max(0, min(size, queue_size - 1))
  claim every at in 0..result.size {
    result[at] == @tier(at, at + 1 < size and @tags[at + 1] == @tags[at])
  }

  range_list(0, max(0, min(size, queue_size - 1)))
    .map(at => @tier(at, at + 1 < size and @tags[at + 1] == @tags[at]))
}

spec fn Queue.agrees(self, other: Queue, size: Int) -> Bool {
  every at in 0..min(size, queue_size) {
    @prices[at] == other.prices[at]
      and @terms[at] == other.terms[at]
      and @tags[at] == other.tags[at]
  }
}

spec fn Queue.has_offer(
  self,
  start: Int,
  end: Int,
  prices: [PackedPrice],
  offer: NarrowOffer,
  key: u16,
) -> Bool {
  0 <= start <= end <= queue_size
    and offer.first_price + end - start <= prices.size
    and every at in start..end {
      @prices[at] == prices[offer.first_price + at - start]
        and @terms[at] == quantity_of(prices[offer.first_price]) + 65_536 * offer.setup_fee
        and @tags[at] == 256 * key + moved_bits
    }
}

spec fn key_in(tier: Tier) -> Int { Int(tier.tag) / 256 }
spec fn day_in(tier: Tier) -> Int { key_in(tier) / 256 }

// A line whose `offer` is a key, with a position in its place.
spec fn real_line(keyed: Line) -> Line { Line { ..keyed, offer: keyed.offer % 256 } }

// The line is on an offer's terms for this quantity, and has that offer's key.
spec fn is_keyed(offers: [Offer], keyed: Line, quantity: Int) -> Bool {
  lines.is_offered(offers, real_line(keyed), quantity)
    and offers[keyed.offer % 256].lead_days == keyed.offer / 256
}

spec fn is_tier_of(offers: [Offer], tier: Tier) -> Bool {
  tier.is_rival()
    and offers.get(key_in(tier) % 256) is some(offer)
    and offer.lead_days == day_in(tier)
    and every quantity in Int(tier.first)..=Int(tier.last) {
      is_keyed(offers, tier.line(), quantity)
    }
}

spec fn has_all_of(tiers: [Tier], offer: Offer, position: Int) -> Bool {
  every quantity in offer.min_order..=top_quantity {
    any tier in tiers { key_in(tier) % 256 == position and tier.covers(quantity) }
  }
}

spec fn are_by_key(tiers: [Tier]) -> Bool {
  every later in 0..tiers.size {
    every at in 0..later { key_in(tiers[at]) <= key_in(tiers[later]) }
  }
}

spec fn are_tiers_for(tiers: [Tier], offers: [Offer], keys: [u16]) -> Bool {
  are_by_key(tiers)
    and (tiers.size == 0) == (keys.size == 0)
    and (tiers.size == 0 or key_in(tiers[tiers.size - 1]) == keys[keys.size - 1])
    and (every tier in tiers { is_tier_of(offers, tier) })
    and every key in keys {
      offers.get(key % 256) is some(offer) and has_all_of(tiers, offer, key % 256)
    }
}

spec fn are_all_tiers(tiers: [Tier], offers: [Offer]) -> Bool {
  are_by_key(tiers)
    and offers.size <= max_offers
    and (every tier in tiers { is_tier_of(offers, tier) })
    and every position, offer in offers {
      narrow.is_narrow_offer(offer) and has_all_of(tiers, offer, position)
    }
}

// Each two ends have between them all the tiers of one lead time.
spec fn are_days(tiers: [Tier], ends: [u16]) -> Bool {
  ends.size > 0
    and ends[0] == 0
    and ends[ends.size - 1] == tiers.size
    and every day in 0..ends.size - 1 { is_day(tiers, ends[day], ends[day + 1]) }
}

spec fn is_day(tiers: [Tier], start: Int, end: Int) -> Bool {
  0 <= start < end <= tiers.size
    and day_in(tiers[start]) == day_in(tiers[end - 1])
    and (end == tiers.size or day_in(tiers[end - 1]) < day_in(tiers[end]))
}

spec fn Queue.size(self) -> Int { @day_ends.get(@day_count) else 0 }

spec fn Queue.is_of(self, offers: [Offer]) -> Bool {
  @day_count <= max_offers
    and @size() <= max_prices
    and @tags[@size()] == 0
    and are_all_tiers(@list(@size()), offers)
    and are_days(@list(@size()), @day_ends[..@day_count + 1])
}

proof fn list_stays(before: Queue, queue: Queue, size: Int) {
  require queue.agrees(before, size)

  claim queue.list(size) == before.list(size)
}

// `tiers` is `before`, and then a tier for each of the offer's prices.
spec fn adds_offer(
  before: [Tier],
  tiers: [Tier],
  prices: [PackedPrice],
  offer: NarrowOffer,
  key: u16,
) -> Bool {
  offer.first_price < offer.end_price <= prices.size
    and tiers.size == before.size + offer.end_price - offer.first_price
    and (every at in 0..before.size { tiers[at] == before[at] })
    and every at in before.size..tiers.size {
      is_tier_at(tiers[at], prices, offer, key, offer.first_price + at - before.size)
    }
}

spec fn is_tier_at(
  tier: Tier,
  prices: [PackedPrice],
  offer: NarrowOffer,
  key: u16,
  at: Int,
) -> Bool {
  offer.first_price <= at < prices.size
    and tier.first == max(quantity_of(prices[at]), quantity_of(prices[offer.first_price]))
    and tier.last == narrow.price_end(offer, prices, at)
    and tier.unit_price == unit_price_of(prices[at])
    and tier.setup_fee == offer.setup_fee
    and tier.tag == 256 * key + moved_bits
}

proof fn list_grows(
  before: Queue,
  queue: Queue,
  start: Int,
  end: Int,
  item: NarrowItem,
  keys: [u16],
  done: Int,
) {
  require item.is_faithful(), is_delivery_order(item.offers, keys), 0 <= done < keys.size

  spec offer = item.offers[keys[done] % 256]

  require are_tiers_for(before.list(start), item.source, keys[..done]), queue.agrees(before, start)
  require end == start + offer.end_price - offer.first_price, end < queue_size
  require queue.has_offer(start, end, item.prices, offer, keys[done])

  claim adds_offer(before.list(start), queue.list(end), item.prices, offer, keys[done])

  source = item.source[keys[done] % 256]
  prove every at in start..end {
    is_tier_at(queue.list(end)[at], item.prices, offer, keys[done], offer.first_price + at - start)
  } by {
    narrow.price_applies(offer, item.prices, source, offer.first_price + at - start)
  }
}

// The last of an offer's prices before `end` that a quantity reaches.
spec fn price_reached(prices: [PackedPrice], first: Int, end: Int, quantity: Int) -> Int {
  require 0 <= first < end <= prices.size
  decreases end
  claim first <= result < end and (result == first or quantity_of(prices[result]) <= quantity)
  claim result + 1 == end or quantity < quantity_of(prices[result + 1])

  if end == first + 1 or quantity_of(prices[end - 1]) <= quantity {
    end - 1
  } else {
    price_reached(prices, first, end - 1, quantity)
  }
}

proof fn tiers_with_offer(before: [Tier], tiers: [Tier], item: NarrowItem, keys: [u16], done: Int) {
  require item.is_faithful(), is_delivery_order(item.offers, keys), 0 <= done < keys.size

  spec offer = item.offers[keys[done] % 256]

  require are_tiers_for(before, item.source, keys[..done]),
    adds_offer(before, tiers, item.prices, offer, keys[done])

  claim are_tiers_for(tiers, item.source, keys[..done + 1])
  claim offer.lead_days == keys[done] / 256 and offer.lead_days <= max_days
  claim every at in before.size..tiers.size { key_in(tiers[at]) == keys[done] }

  position = Int(keys[done] % 256)
  source = item.source[position]
  prove narrow.is_offer(offer, item.prices, source) and is_key(item.offers, keys[done])
  prove every at in before.size..tiers.size {
    key_in(tiers[at]) == keys[done] and is_tier_of(item.source, tiers[at])
  } by {
    narrow.price_applies(offer, item.prices, source, offer.first_price + at - before.size)
  }

  prove every quantity in source.min_order..=top_quantity {
    any tier in tiers { key_in(tier) % 256 == position and tier.covers(quantity) }
  } by {
    at = before.size
      + price_reached(item.prices, offer.first_price, offer.end_price, quantity)
      - offer.first_price
    prove key_in(tiers[at]) % 256 == position and tiers[at].covers(quantity)
  }

  prove every at in 0..done {
    has_all_of(tiers, item.source[keys[at] % 256], keys[at] % 256)
  } by {
    prove has_all_of(before, item.source[keys[at] % 256], keys[at] % 256)
  }

  prove are_by_key(tiers)
}

proof fn days_with_offer(before: [Tier], tiers: [Tier], old_ends: [u16], ends: [u16], day: Int) {
  spec is_new = before.size == 0 or day_in(before[before.size - 1]) != day

  require are_days(before, old_ends),
    before.size < tiers.size,
    every at in 0..before.size { tiers[at] == before[at] }
  require day_in(tiers[before.size]) == day, day_in(tiers[tiers.size - 1]) == day
  require before.size == 0 or day_in(before[before.size - 1]) <= day
  require ends.size == old_ends.size + Int(is_new), ends[ends.size - 1] == tiers.size
  require every at in 0..ends.size - 1 { ends[at] == old_ends[at] }

  claim are_days(tiers, ends)
}

proof fn all_tiers(tiers: [Tier], item: NarrowItem, keys: [u16]) {
  require item.is_faithful(),
    is_delivery_order(item.offers, keys),
    are_tiers_for(tiers, item.source, keys)

  claim are_all_tiers(tiers, item.source)
}
