// What suppliers offer, and what an order costs.

import ./rules { break_reached, fee_on, has_one_price_each, has_two_prices, max_quantity, price_at }

pub type Cents = Int where it >= 0
pub type Quantity = Int where it >= 1
pub type Stock = Int where it >= 0
pub type Days = Int where it >= 0
pub type SupplierId = Int where it >= 0

// In an order of at least `quantity`, every unit costs `unit_price`.
pub data PriceBreak { quantity: Quantity, unit_price: Cents }

// One supplier's terms for one item. `unit_price` applies until the first of the breaks. It takes
// an order that's at least `min_order`, at most `stock`, and a multiple of `pack_size`. All three
// count units, as prices and breaks do.
pub data Offer {
  supplier: SupplierId,
  lead_days: Days,
  unit_price: Cents,
  setup_fee: Cents = 0,
  min_order: Quantity = 1,
  breaks: List<PriceBreak> = [],
  // No order is above the largest quantity, so this much is unlimited.
  stock: Stock = max_quantity,
  pack_size: Quantity = 1,
  // An order pays no setup fee if its quantity times its unit price is at least this.
  fee_waived_from: Cents? = none,
}

// A simple offer has no stock, no pack, and no waiver of a fee that it charges.
internal fn Offer.is_simple(self) -> Bool {
  @stock == max_quantity and @pack_size == 1 and (@fee_waived_from is none or @setup_fee == 0)
}

// The package no longer uses this name. It stays because callers can reach it through `Offer`.
pub fn Offer.is_limited(self) -> Bool { not @is_simple() }

// The most units that still pay the fee at this price. It's 0 if none do.
pub fn Offer.most_with_fee(self, unit_price: Cents) -> Int {
  claim result >= 0
  claim every quantity in 1..=max_quantity {
    fee_on(self, unit_price * quantity) == if quantity <= result { @setup_fee } else { 0 }
  }

  figure = @fee_waived_from else return max_quantity
  if figure == 0 { return 0 }
  if unit_price == 0 { max_quantity } else { (figure - 1) / unit_price }
}

// `quantity` units from the offer at position `offer` in the item's list, for `total` cents.
pub data Order {
  offer: Size,
  supplier: SupplierId,
  lead_days: Days,
  quantity: Quantity,
  total: i128,
}

// What a lookup finds among the offers that arrive in time.
pub type Answer =
  // No order of any size can be placed.
  | unavailable
  // The cheapest order of just the quantity that was asked for. No larger order costs less.
  | exact(Order)
  // That order, and then the cheapest larger one, which costs less.
  | cheaper_with_extra(Order, Order)
  // No offer takes just that quantity, and this is the cheapest larger order.
  | only_with_extra(Order)
  // No offer can cover the quantity, and this is the largest order that can be placed.
  | short(Order)

// Chooses what to say, given the best order of the exact quantity and the best larger order.
pub fn Answer.of(exact: Order?, larger: Order?) -> Answer {
  claim result.exact_order() == exact
  claim (result.cheapest_order() is none) == (exact is none and larger is none)
  claim if result is :cheaper_with_extra(asked, extra) { extra.total < asked.total }
  claim if result.cheapest_order() is some(chosen) {
    (exact == chosen or larger == chosen)
      and chosen.total <= (exact?.total else chosen.total)
      and chosen.total <= (larger?.total else chosen.total)
  }

  match (exact, larger) {
    (none, none) => :unavailable
    (none, some(extra)) => :only_with_extra(extra)
    (some(asked), some(extra)) if extra.total < asked.total => :cheaper_with_extra(asked, extra)
    (some(asked), _) => :exact(asked)
  }
}

// The best order for a buyer who can't take any extra.
pub fn Answer.exact_order(self) -> Order? {
  match self {
    :exact(order) | :cheaper_with_extra(order, _) => order
    :unavailable | :only_with_extra(_) | :short(_) => none
  }
}

// The best order for a buyer who doesn't mind extra.
pub fn Answer.cheapest_order(self) -> Order? {
  match self {
    :exact(order) | :cheaper_with_extra(_, order) | :only_with_extra(order) => order
    :unavailable | :short(_) => none
  }
}

// The offer at this position in its item's list gives two prices for one quantity.
pub data ConflictingBreaks { offer: Size, quantity: Quantity }

ConflictingBreaks is Shown {
  fn text(self) -> Text {
    "offer {@offer} has two prices for a quantity of {@quantity}"
  }
}

pub spec fn ConflictingBreaks.is_in(self, offers: [Offer]) -> Bool {
  offers.get(@offer) is some(offer) and has_two_prices(offer.breaks, @quantity)
}

// The result is an i128 so that no fee, price or quantity can overflow it.
pub fn total_cost(setup_fee: Cents, unit_price: Cents, quantity: Quantity) -> i128 {
  claim never panics
  claim result == setup_fee + unit_price * quantity

  i128(unit_price) * quantity + setup_fee
}

// The tiers rise from the base's quantity, and each has the price that applies until the next.
spec fn are_tiers(tiers: [PriceBreak], base: PriceBreak, breaks: [PriceBreak]) -> Bool {
  tiers.size > 0
    and tiers[0].quantity == base.quantity
    and are_rising(tiers)
    and every at in 0..tiers.size {
      every quantity in tiers[at].quantity..=tier_end(tiers, at) {
        tiers[at].unit_price == (break_reached(breaks, quantity)?.unit_price else base.unit_price)
      }
    }
}

pub spec fn are_tiers_of(tiers: [PriceBreak], offer: Offer) -> Bool {
  tiers.size > 0
    and tiers[0].quantity == offer.min_order
    and are_rising(tiers)
    and every at in 0..tiers.size {
      every quantity in tiers[at].quantity..=tier_end(tiers, at) {
        tiers[at].unit_price == price_at(offer, quantity)
      }
    }
}

pub spec fn are_rising(tiers: [PriceBreak]) -> Bool {
  every later in 0..tiers.size {
    every at in 0..later { tiers[at].quantity < tiers[later].quantity }
  }
}

// The last quantity that a tier prices.
pub spec fn tier_end(tiers: [PriceBreak], at: Int) -> Int {
  if tiers.get(at + 1) is some(next) { next.quantity - 1 } else { max_quantity }
}

// Replaces `tiers` with the prices that an order can really get, by rising quantity. The first tier
// starts at the minimum order. `position` is only for naming the offer in a failure.
pub fn Offer.list_tiers(self, position: Size, edit tiers: List<PriceBreak>)
    fails ConflictingBreaks {
  claim succeeds == has_one_price_each(@breaks)
  claim if succeeds { are_tiers_of(tiers, self) }
  claim if fails ConflictingBreaks { offer, quantity } {
    offer == position and has_two_prices(@breaks, quantity)
  }

  tiers.clear()
  tiers.push(PriceBreak { quantity: @min_order, unit_price: @unit_price })
  if @breaks.is_sorted_by(each => each.quantity) {
    apply_breaks(@breaks, position, edit tiers)
  } else {
    sorted = @breaks.sorted_by(each => each.quantity)
    apply_breaks(sorted, position, edit tiers)
    prove every quantity in 1..=max_quantity {
      break_reached(sorted, quantity) == break_reached(@breaks, quantity)
    }
  }
}

fn apply_breaks(sorted: [PriceBreak], position: Size, edit tiers: List<PriceBreak>)
    fails ConflictingBreaks {
  require tiers.size == 1
  proved require every later in 0..sorted.size {
    every at in 0..later { sorted[at].quantity <= sorted[later].quantity }
  }

  spec base = old tiers[0]
  claim succeeds == has_one_price_each(sorted)
  claim if succeeds { are_tiers(tiers, base, sorted) }
  claim if fails ConflictingBreaks { offer, quantity } {
    offer == position and has_two_prices(sorted, quantity)
  }

  for at, next in sorted {
    invariant tiers[tiers.size - 1].quantity
      == if at == 0 { base.quantity } else { max(base.quantity, sorted[at - 1].quantity) }

    if at > 0 and sorted[at - 1].quantity == next.quantity and sorted[at - 1] != next {
      fail ConflictingBreaks { offer: position, quantity: next.quantity }
    }

    top = tiers.size - 1
    if next.quantity > tiers[top].quantity {
      tiers.push(next)
    } else {
      tiers[top].unit_price = next.unit_price
    }
  }
}
