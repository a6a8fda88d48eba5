# Notes
## Rules that must always hold
1. Every order that I'm quoted is one that its supplier will take: in time, in stock, in whole packs
   and at least the minimum, at exactly the total quoted.
2. If a supplier would take just my quantity in time, I get an exact order, and no such order is cheaper.
3. No order that a supplier would take in time covers my quantity for less than the cheapest that I'm
   shown.
4. If two orders that cover my quantity cost the same, I get the one that arrives first, unless only
   that one needs extra. If they arrive together too, I get the smaller, and then the one whose offer is
   listed first.
5. I'm told whenever ordering extra would cost less, or is the only way to cover my quantity, and
   never otherwise. Rising to a whole pack, a minimum, a break or the value that waives a fee is
   ordering extra.
6. A saved catalog gives the same answers when it's loaded, and a damaged one is refused. So is one that
   I build now and that's cut short, wherever the cut falls.
7. I'm told that supply is short only when no offer can cover my quantity in time, and then no offer
   can send more than I'm shown. A short answer has no exact order and no cheapest order.
8. I'm told that an item is unavailable only when no order of any size can be placed in time.
9. The total that I'm quoted includes the fee just when that order's value is below the supplier's
   figure, or the supplier gives none. The value is the quantity that's quoted, with any extra, times its
   unit price, without the fee. So a larger order pays the fee again if a break takes its value back
   below the figure.
10. An offer takes no room if one other offer with the same pack size is no later, takes all its orders,
    and is cheaper for each, however I list them. The exception is that it keeps its position. That may
    cost room at a compact record's limits, or where a winner's position then needs another byte.

## Other rules
- No order is above the largest quantity, so rounding up that would pass it leaves the buyer short.
- Each offer's stock is its own, even if two have one supplier, and a lookup uses none up.
- A minimum, a break or a stock needn't be a whole number of packs.
- An offer that takes no order at all isn't an error. It keeps its position, and is never named.
- Breaks may be listed in any order, and may raise the price.
- An offer's two prices for one quantity are refused even if it's sold out or can't reach that quantity.
