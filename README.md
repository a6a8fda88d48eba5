# cheapest
A Stet package that names the cheapest supplier of an item for any quantity and deadline, and says
when ordering extra would cost less. It packs millions of items into one block of bytes.

Add it with `stet add PATH/TO/THIS/FOLDER parts/cheapest`, and then:

```stet
import parts/cheapest { Builder, Offer, PriceBreak }

fn main() {
  var builder = Builder()
  bolt = builder.add_item([
    Offer { supplier: 7, lead_days: 2, unit_price: 25 },
    Offer {
      supplier: 8,
      lead_days: 10,
      unit_price: 20,
      setup_fee: 300,
      min_order: 50,
      breaks: [PriceBreak { quantity: 100, unit_price: 15 }],
    },
  ])

  catalog = builder.finish()

  // 90 bolts in at most 14 days. This prints "8 charges 2100, but 100 cost 1800 from 8".
  Console.print(match catalog.lookup(bolt, 90, 14) {
    :exact(order) => "{order.supplier} charges {order.total}"
    :cheaper_with_extra(order, extra) =>
      "{order.supplier} charges {order.total}, but {extra.quantity} cost {extra.total} from {extra.supplier}"
    :only_with_extra(extra) => "too few to order, but {extra.quantity} cost {extra.total}"
    :unavailable => "nothing arrives in time"
  })
}
```

Money is in cents. An order costs its setup fee plus its quantity times one unit price, which is that
of the highest break that it reaches. Ties go to the earlier delivery. Any Int that isn't negative
can be a price, a fee, a lead time or a supplier, and quantities start at 1. A total is an `i128`, so
it can't overflow.

| Call | What it does |
|-|-|
| `builder.add_item(offers)` | Adds an item and returns its number, counting from 0. It fails if an offer has two prices for one quantity. |
| `builder.finish()` | Returns the catalog, which can't be changed afterward. |
| `catalog.lookup(item, quantity, deadline)` | Returns an `Answer`. It fails if there's no such item. |
| `catalog.lookup_all(queries)` | Does the same for a list of `Query`, and is faster in a large catalog. |
| `answer.exact_order()`, `answer.cheapest_order()` | Return the best `Order` without extra, or with extra allowed, if there is one. |
| `catalog.bytes()`, `Catalog.from_bytes(bytes)` | Save and load the block. Loading refuses a damaged one. Blocks are saved in version 2 of the format, and version 1 still loads. |

An `Order` has the `supplier`, `total`, `quantity` and `lead_days`, and `offer`, its position in the
item's list. demo/main.stet is a longer example: `stet build demo/main.stet -o tmp/demo && tmp/demo`.

## How it works
An item keeps only the pieces of its offers' cost lines that are cheapest somewhere, each once for
all deadlines. It's packed in one of two ways, which give the same answers and can share a catalog.

- **A compact record** (src/compact.stet) is for an item whose prices, fees, quantities and supplier
  numbers are below 65,535, with lead times below 255 days, at most 256 offers and an envelope of
  ordinary size. Each piece has the quantity and the deadline from which it applies, and they're
  ordered so that the first one that applies is the cheapest. A lookup compares 64 pieces at once.
- **A general record** (src/record.stet) is for any other item, and for all those in a version 1
  block. Each deadline has a row of bits that pick its pieces. A lookup finds its deadline and its
  quantity by binary search, and then takes the nearest set bit on each side.

So number your suppliers from 0, and rebuild an old catalog to get the faster lookups.

The builder packs items about 2,000 at a time, on all cores. In a catalog of over 4 MB, the cores also
share the checks on loading, and a `lookup_all` of 96 or more queries. That last one helps when such
lists come back to back, and uses more processor time in all. `STET_CORES=1` keeps it to one core.

These are from a shared virtual machine with AVX-512, and vary by a fifth from run to run. The catalog
has a million items of 20 to 60 offers each, with 12 lead times.

| | Compact, 4 cores | Compact, 1 core | General, 4 cores |
|-|-:|-:|-:|
| The block | 301 MB | 301 MB | 375 MB |
| Building | 1.6 s | 3.4 s | 13 s |
| Checking it on loading | 30 ms | 75 ms | 45 ms |
| A random `lookup` | 140 ns | 140 ns | 400 ns |
| The same in `lookup_all` | 55 ns | 95 ns | 90 ns |

Those lookups mostly wait for memory. Among a thousand items one takes 20 ns, and pricing every offer
takes about 2,500 ns. To measure it yourself, run
`stet build bench/main.stet -o tmp/bench && tmp/bench part 1000000 tmp/catalog`, or `costly` in place
of `part` for general records. An item's size and building time are quadratic at worst: 5,000 offers
that all win somewhere, each with its own lead time, take 12 MB.

## What's proved
- A fee plus a price times a quantity is computed exactly for an answer, and never overflows.
- For a general record, the quantity at which one cost line starts or stops being strictly cheaper
  than another is found exactly. Building an envelope from those crossings is only tested, and so are
  a compact record's crossings.
- Given the best exact order and the best larger one, an answer keeps the exact one, and suggests the
  larger one beside it just when that costs strictly less. Finding those two orders is only tested.
- `lookup` and `lookup_all` fail just when an item isn't in the catalog.

## What's only tested
- That a lookup gives the supplier and total that pricing every offer gives (tests/plain.stet), never
  chooses a late offer, respects minimum orders, breaks ties by delivery and finds the best way to
  order extra. The tests use small numbers that often tie, items on each side of a compact record's
  limits, numbers up to the largest Int, items with thousands of pieces, and a million items.
- That a loaded catalog of either version gives the same answers, and that one that's cut short or
  has a flipped bit is refused.
- That a forged block can't cause a panic. Reads of the block are also bounds-checked at run time. The
  checksum only catches accidents, so a forger can still change the answers.
