// What suppliers offer, and what an order costs.

pub type Cents = Int where it >= 0
pub type Quantity = Int where it >= 1
pub type Days = Int where it >= 0
pub type SupplierId = Int where it >= 0

// In an order of at least `quantity`, every unit costs `unit_price`.
pub data PriceBreak { quantity: Quantity, unit_price: Cents }

// One supplier's terms for one item. `unit_price` applies until the first of the breaks.
pub data Offer {
  supplier: SupplierId,
  lead_days: Days,
  unit_price: Cents,
  setup_fee: Cents = 0,
  min_order: Quantity = 1,
  breaks: List<PriceBreak> = [],
}

// `quantity` units from the offer at position `offer` in the item's list, for `total` cents.
pub data Order {
  offer: Size,
  supplier: SupplierId,
  lead_days: Days,
  quantity: Quantity,
  total: i128,
}

// The offer at this position in its item's list gives two prices for one quantity.
pub data ConflictingBreaks { offer: Size, quantity: Quantity }

ConflictingBreaks is Shown {
  fn text(self) -> Text {
    "offer {@offer} has two prices for a quantity of {@quantity}"
  }
}

// The result is an i128 so that no fee, price or quantity can overflow it.
pub fn total_cost(setup_fee: Cents, unit_price: Cents, quantity: Quantity) -> i128 {
  claim never panics
  claim result == setup_fee + unit_price * quantity

  i128(unit_price) * quantity + setup_fee
}

// Replaces `tiers` with the prices that an order can really get, by rising quantity. The first tier
// starts at the minimum order. `position` is only for naming the offer in a failure.
pub fn Offer.list_tiers(self, position: Size, edit tiers: List<PriceBreak>)
    fails ConflictingBreaks {
  tiers.clear()
  tiers.push(PriceBreak { quantity: @min_order, unit_price: @unit_price })
  if @breaks.is_sorted_by(each => each.quantity) {
    apply_breaks(@breaks, position, edit tiers)
  } else {
    apply_breaks(@breaks.sorted_by(each => each.quantity), position, edit tiers)
  }
}

fn apply_breaks(sorted: [PriceBreak], position: Size, edit tiers: List<PriceBreak>)
    fails ConflictingBreaks {
  require tiers.size > 0

  for at, next in sorted {
    if at > 0 and sorted[at - 1].quantity == next.quantity and sorted[at - 1] != next {
      fail ConflictingBreaks { offer: position, quantity: next.quantity }
    }

    top = tiers.size - 1
    if next.quantity > tiers[top].quantity {
      tiers.push(next)
    } else {
      tiers[top].unit_price = next.unit_price
    }
  }
}
