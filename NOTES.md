# Notes
## Open questions
- **Does a price break apply to the whole order?** It's taken to, as in a distributor's price list.
  That's what can make a larger order cheaper. Prices for only the units past a break aren't offered.
- **Can a unit cost a fraction of a cent?** The spec wants exact cents and gives no rounding, so
  prices are whole cents. Price a cheaper part by the pack.
- **What does an offer cost below its minimum order?** It can't fill that quantity. Its minimum is
  considered as a way of ordering extra, so the buyer is never sent surplus without being told.
- **Can an order be split?** No. An answer is one order from one offer, and stock is unlimited.
- **What if ordering extra costs the same, and arrives sooner?** The spec gives ties to the earlier
  delivery, but only suggests extra that costs less. The second is taken to win: 10 units for $1 in
  10 days are chosen over 20 for $1 in 2 days, even by `cheapest_order()`.
- **Should an enormous item be refused?** The spec has dozens of offers for an item and gives no limit,
  so none is. But thousands of offers with as many lead times can fill memory (README.md has sizes).
  The alternatives are a limit that `add_item` enforces, or a new format with a slower search for them.

## Rules that must always hold
1. The total that I'm quoted is exactly what that supplier charges, to the cent.
2. No offer that arrives in time is cheaper, and if any can supply me, I get an answer.
3. I'm never sent to an offer that arrives after my deadline, or that won't take so small an order.
4. If two offers cost the same, I get the one that arrives first, unless only that one needs extra.
5. I'm told whenever ordering extra would cost less, and never when it wouldn't.
6. A saved catalog gives the same answers when it's loaded, and a damaged one is refused.

## Other rules
- An offer that arrives on the day of the deadline is in time.
- If both the total and the delivery tie, the smaller order wins, and then the offer listed first.
- Breaks may be listed in any order, and may raise the price. Two prices for one quantity are refused.
