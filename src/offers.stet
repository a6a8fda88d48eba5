// What suppliers offer, and what an order costs.

pub type Cents = Int where it >= 0
pub type Quantity = Int where it >= 1
pub type Days = Int where it >= 0
pub type SupplierId = Int where it >= 0

// In an order of at least `quantity`, every unit costs `unit_price`.
pub data PriceBreak { quantity: Quantity, unit_price: Cents }

// One supplier's terms for one item. `unit_price` applies until the first of the breaks.
pub data Offer {
  supplier: SupplierId,
  lead_days: Days,
  unit_price: Cents,
  setup_fee: Cents = 0,
  min_order: Quantity = 1,
  breaks: List<PriceBreak> = [],
}

// `quantity` units from the offer at position `offer` in the item's list, for `total` cents.
pub data Order {
  offer: Size,
  supplier: SupplierId,
  lead_days: Days,
  quantity: Quantity,
  total: i128,
}

// The offer at this position in its item's list gives two prices for one quantity.
pub data ConflictingBreaks { offer: Size, quantity: Quantity }

ConflictingBreaks is Shown {
  fn text(self) -> Text {
    "offer {@offer} has two prices for a quantity of {@quantity}"
  }
}

// The result is an i128 so that no fee, price or quantity can overflow it.
pub fn total_cost(setup_fee: Cents, unit_price: Cents, quantity: Quantity) -> i128 {
  claim never panics
  claim result == setup_fee + unit_price * quantity

  i128(unit_price) * quantity + setup_fee
}

// Replaces `tiers` with the prices that an order can really get, by rising quantity. The first tier
// starts at the minimum order. `position` is only for naming the offer in a failure.
pub fn Offer.list_tiers(self, position: Size, edit tiers: List<PriceBreak>)
    fails ConflictingBreaks {
  if not @breaks.is_sorted_by(each => each.quantity) {
    sorted = Offer { ..self, breaks: @breaks.sorted_by(each => each.quantity) }
    return sorted.list_tiers(position, edit tiers)
  }

  tiers.clear()
  var tier = PriceBreak { quantity: @min_order, unit_price: @unit_price }
  for at, next in @breaks {
    if at > 0 and @breaks[at - 1].quantity == next.quantity and @breaks[at - 1] != next {
      fail ConflictingBreaks { offer: position, quantity: next.quantity }
    }

    if next.quantity > tier.quantity {
      tiers.push(tier)
      tier = next
    } else {
      tier.unit_price = next.unit_price
    }
  }

  tiers.push(tier)
}
