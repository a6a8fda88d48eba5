# cheapest
A Stet package that names the cheapest supplier of an item for any quantity and deadline, and says
when ordering extra would cost less. It packs millions of items into one block of bytes.

Add it with `stet add PATH/TO/THIS/FOLDER parts/cheapest`, and then:

```stet
import parts/cheapest { Builder, Offer, PriceBreak }

fn main() {
  var builder = Builder()
  bolt = builder.add_item([
    Offer { supplier: 7, lead_days: 2, unit_price: 25 },
    Offer {
      supplier: 8,
      lead_days: 10,
      unit_price: 20,
      setup_fee: 300,
      min_order: 50,
      breaks: [PriceBreak { quantity: 100, unit_price: 15 }],
    },
  ])

  catalog = builder.finish()

  // 90 bolts in at most 14 days. This prints "8 charges 2100, but 100 cost 1800 from 8".
  Console.print(match catalog.lookup(bolt, 90, 14) {
    :exact(order) => "{order.supplier} charges {order.total}"
    :cheaper_with_extra(order, extra) =>
      "{order.supplier} charges {order.total}, but {extra.quantity} cost {extra.total} from {extra.supplier}"
    :only_with_extra(extra) => "too few to order, but {extra.quantity} cost {extra.total}"
    :unavailable => "nothing arrives in time"
  })
}
```

Money is in cents. An order costs its setup fee plus its quantity times one unit price, which is that
of the highest break that it reaches. Ties go to the earlier delivery. Any Int that isn't negative
can be a price, a fee, a lead time or a supplier, and quantities start at 1. A total is an `i128`, so
it can't overflow.

| Call | What it does |
|-|-|
| `builder.add_item(offers)` | Packs an item and returns its number, counting from 0. It fails if an offer has two prices for one quantity. |
| `builder.finish()` | Returns the catalog, which can't be changed afterward. |
| `catalog.lookup(item, quantity, deadline)` | Returns an `Answer`. It fails if there's no such item. |
| `catalog.lookup_all(queries)` | Does the same for a list of `Query`, and is faster in a large catalog. |
| `answer.exact_order()`, `answer.cheapest_order()` | Return the best `Order` without extra, or with extra allowed, if there is one. |
| `catalog.bytes()`, `Catalog.from_bytes(bytes)` | Save and load the block. Loading refuses a damaged one. |

An `Order` has the `supplier`, `total`, `quantity` and `lead_days`, and `offer`, its position in the
item's list. demo/main.stet is a longer example: `stet build demo/main.stet -o tmp/demo && tmp/demo`.

## How it works
An item keeps only the pieces of its offers' cost lines that are cheapest somewhere, each once, in
order of quantity. Each deadline that changes the answer has two bits for each piece: whether the
piece is in that deadline's envelope, and whether it's worth ordering up to. A lookup finds its
deadline and its quantity by binary search, and then takes the nearest set bit on each side. Columns
are only as wide as that item's numbers need. cheapest.stet and src/record.stet give the format.

These are from one core of a virtual machine, for items of 24 to 48 offers with 12 lead times:

| | 1,000 items | 1 million | 10.5 million |
|-|-:|-:|-:|
| The block | 435 KB | 435 MB | 4.6 GB |
| Building | 10 ms | 10 s | 110 s |
| Checking it on loading | under 1 ms | 0.2 s | 1.5 s |
| A random `lookup` | 70 ns | 420 ns | 590 ns |
| The same in `lookup_all` | 70 ns | 160 ns | 240 ns |

Pricing every offer takes about 2,500 ns. To measure it yourself, run
`stet build bench/main.stet -o tmp/bench && tmp/bench market 1000000 tmp/catalog`. An item's size and building time are
quadratic at worst: 5,000 offers that all win somewhere, each with its own lead time, take 12 MB.

## What's proved
- A fee plus a price times a quantity is computed exactly, and never overflows.
- Between two cost lines, the quantity at which one starts or stops being strictly cheaper is found
  exactly. Building an envelope from those crossings is only tested.
- Given the best exact order and the best larger one, an answer keeps the exact one, and suggests the
  larger one beside it just when that costs strictly less. Finding those two orders is only tested.
- `lookup` and `lookup_all` fail just when an item isn't in the catalog.

## What's only tested
- That a lookup gives the supplier and total that pricing every offer gives (tests/plain.stet), never
  chooses a late offer, respects minimum orders, breaks ties by delivery and finds the best way to
  order extra. The tests use small numbers that often tie, numbers up to the largest Int, items with
  thousands of pieces, and a million items.
- That a loaded catalog gives the same answers, and that one that's cut short or has a flipped bit is
  refused.
- That a forged block can't cause a panic. Reads of the block are also bounds-checked at run time. The
  checksum only catches accidents, so a forger can still change the answers.
