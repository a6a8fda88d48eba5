// Names the cheapest offer for any quantity and deadline.

pub module

import ./src/offers

pub type Cents = offers.Cents
pub type Quantity = offers.Quantity
pub type Days = offers.Days
pub type SupplierId = offers.SupplierId
pub type PriceBreak = offers.PriceBreak
pub type Offer = offers.Offer
pub type Order = offers.Order
pub type ConflictingBreaks = offers.ConflictingBreaks
