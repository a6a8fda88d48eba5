# Notes
## Open questions
- Should loading a catalog of version 1, 2 or 3 convert it? Today `bytes()` returns just what was loaded,
  so saving it again makes a copy of the old catalog, which rule 11 doesn't cover. Converting would move
  and checksum the whole block on every load.
- Is rule 12 meant to hold to the byte at the limits of a compact record? A beaten offer keeps its
  position, since answers name positions, so it can push a winner past the 256 that such a record can
  name. README.md gives the cases. Ruling them out would make every compact record larger or slower.

## Rules that must always hold
1. Every order that I'm quoted is one that its supplier will take: in time, in stock, in whole packs
   and at least the minimum, at exactly the total quoted.
2. If a supplier would take just my quantity in time, I get an exact order, and no such order is cheaper.
3. No order that a supplier would take in time covers my quantity for less than the cheapest that I'm
   shown.
4. If two orders that cover my quantity cost the same, I get the one that arrives first, unless only
   that one needs extra.
5. I'm told whenever ordering extra would cost less, or is the only way to cover my quantity, and
   never otherwise.
6. A saved catalog gives the same answers when it's loaded, and a damaged one is refused.
7. I'm told that supply is short only when no offer can cover my quantity in time, and then no offer
   can send more than I'm shown. A short answer has no exact order and no cheapest order.
8. I'm told that an item is unavailable only when no order of any size can be placed in time.
9. The total that I'm quoted includes the fee just when that order's value is below the supplier's
   figure, or the supplier gives none. The value is the quantity times the unit price, without the fee.
10. An item in which no offer waives its fee gets the same answers as before there were waivers.
11. A catalog that I build and save now is refused if it's cut short, wherever the cut falls.
12. An offer takes no room if one other offer with the same pack size is no later, takes all its orders,
    and is cheaper for each, however I list them.

## Other rules
- An offer that arrives on the day of the deadline is in time.
- If both the total and the delivery tie, the smaller order wins, and then the offer listed first.
- Among short orders of one size, the lower total wins, then the earlier delivery, and then the offer
  listed first.
- Rounding up to a pack is ordering extra, and so is rising to a minimum, a break or the value that
  waives a fee. No order is above the largest quantity, so rounding that would pass it leaves the buyer
  short.
- A waiver goes by the order that's quoted, with any extra, and not by the quantity that was asked for.
  So a larger order pays the fee again if a break takes its value back below the figure.
- An order is never split. Each offer's stock is its own, even if two have one supplier, and a lookup
  uses none up.
- A minimum, a break or a stock needn't be a whole number of packs.
- An offer that takes no order at all isn't an error. It keeps its position, and is never named.
- Breaks may be listed in any order, and may raise the price. Two prices for one quantity are refused,
  even if the offer is sold out or can't reach that quantity.
