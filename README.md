# cheapest
A Stet package that names the cheapest supplier of an item for any quantity and deadline, and says
when ordering extra would cost less. It packs millions of items into one block of bytes.

Add it with `stet add PATH/TO/THIS/FOLDER parts/cheapest`, and then:

```stet
import parts/cheapest { Builder, Offer, PriceBreak }

fn main() {
  var builder = Builder()
  bolt = builder.add_item([
    Offer { supplier: 7, lead_days: 2, unit_price: 25 },
    Offer {
      supplier: 8,
      lead_days: 10,
      unit_price: 20,
      setup_fee: 300,
      min_order: 50,
      breaks: [PriceBreak { quantity: 100, unit_price: 15 }],
    },
  ])

  catalog = builder.finish()

  // 90 bolts in at most 14 days. This prints "8 charges 2100, but 100 cost 1800 from 8".
  Console.print(match catalog.lookup(bolt, 90, 14) {
    :exact(order) => "{order.supplier} charges {order.total}"
    :cheaper_with_extra(order, extra) =>
      "{order.supplier} charges {order.total}, but {extra.quantity} cost {extra.total} from {extra.supplier}"
    :only_with_extra(extra) => "too few to order, but {extra.quantity} cost {extra.total}"
    :unavailable => "nothing arrives in time"
  })
}
```

Money is in cents. An order costs its setup fee plus its quantity times one unit price, which is that
of the highest break that it reaches. Ties go to the earlier delivery. Any Int that isn't negative
can be a price, a fee, a lead time or a supplier, and quantities start at 1. A total is an `i128`, so
it can't overflow.

A number outside those ranges, such as a quantity or a minimum order of 0, panics on your own line that
passes it. So check numbers from outside with `Quantity.of(n)`, `Cents.of(n)`, `Days.of(n)` or
`SupplierId.of(n)`, which return none for them.

| Call | What it does |
|-|-|
| `builder.add_item(offers)` | Adds an item and returns its number, counting from 0. It fails if an offer has two prices for one quantity. |
| `builder.finish()` | Returns the catalog, which can't be changed afterward. |
| `catalog.lookup(item, quantity, deadline)` | Returns an `Answer`. It fails if there's no such item. |
| `catalog.lookup_all(queries)` | Does the same for a list of `Query`, and is faster in a large catalog. |
| `answer.exact_order()`, `answer.cheapest_order()` | Return the best `Order` without extra, or with extra allowed, if there is one. Extra that only ties isn't chosen, even if it arrives sooner. |
| `catalog.bytes()`, `Catalog.from_bytes(bytes)` | Save and load the block. Loading refuses a damaged one. New blocks are in version 2 of the format. One in version 1 still loads, and stays in that version. |

An `Order` has the `supplier`, `total`, `quantity` and `lead_days`, and `offer`, its position in the
item's list. demo/main.stet is a longer example: `stet build demo/main.stet -o tmp/demo && tmp/demo`.

## How it works
An item keeps only the pieces of its offers' cost lines that are cheapest somewhere, each once for
all deadlines. It's packed in one of two ways, which give the same answers and can share a catalog.

- **A compact record** (src/compact.stet) is for an item whose prices, fees, quantities and supplier
  numbers are below 65,535, with lead times below 255 days, at most 256 offers and an envelope of
  ordinary size. Each piece has the quantity and the deadline from which it applies, and they're
  ordered so that the first one that applies is the cheapest. A lookup compares 64 pieces at once.
- **A general record** (src/record.stet) is for any other item, and for all those in a version 1
  block. Each deadline has a row of bits that pick its pieces. A lookup finds its deadline and its
  quantity by binary search, and then takes the nearest set bit on each side.

So number your suppliers from 0, and rebuild an old catalog to get the faster lookups.

The builder packs items about 2,000 at a time, on all cores. In a catalog of over 4 MB, the cores also
share the checks on loading, and a `lookup_all` of 96 or more queries. That last one helps when such
lists come back to back, and uses more processor time in all. `STET_CORES=1` keeps it to one core.

These are from a shared virtual machine with AVX-512, and vary by a fifth from run to run. The catalog
has a million items of 20 to 60 offers each, with 12 lead times.

| | Compact, 4 cores | Compact, 1 core | General, 4 cores |
|-|-:|-:|-:|
| The block | 301 MB | 301 MB | 375 MB |
| Building | 1.6 s | 3.4 s | 13 s |
| Checking it on loading | 30 ms | 75 ms | 45 ms |
| A random `lookup` | 140 ns | 140 ns | 400 ns |
| The same in `lookup_all` | 55 ns | 95 ns | 90 ns |

Those lookups mostly wait for memory. Among a thousand items one takes 20 ns, and pricing every offer
takes about 2,500 ns. To measure it yourself, run
`stet build bench/main.stet -o tmp/bench && tmp/bench part 1000000 tmp/catalog`, or `costly` in place
of `part` for general records.

Nothing limits one item's size, so if strangers send the offers, limit how many an item may have. At
worst, the size grows about as fast as the number of prices times the square of the number of different
lead times. Offers that are made to do that (`sawtooth` in tests/samples.stet) take 23 KB for 60 of
them, 8.4 MB for 500 and 7.9 GB for 5,000, and three times that while they're built. Even with one lead
time, building can take time in the square of the offers: 12 s for 40,000 that all win somewhere.

## What's proved
These hold for every list of offers, quantity and deadline, and for both kinds of record, from
`add_item` through the bytes to the answer. src/rules.stet says what a right answer is, and shares no
code with the package. proved.stet and the claims in cheapest.stet state the rules on the calls that
you make, and src/proofs/ has the reasons.

- Each order in an answer has the supplier and lead time of the offer that it names, and exactly the
  total that offer charges. It arrives by the deadline, and meets the offer's minimum order.
- If any offer can supply the quantity in time, you get an exact order, and no such offer is cheaper.
  A tie goes to the earlier delivery, and then to the offer that's listed first.
- Extra is suggested just when some larger order costs strictly less, or when only a larger one can be
  placed. It's the cheapest of all larger orders, with ties going to the earlier delivery and then to
  the smaller order.
- `lookup_all` gives each query the answer that `lookup` does. They fail just when an item isn't in the
  catalog, and they name that item.
- `add_item` fails just when an offer has two prices for one quantity, and it names that offer and
  quantity. Items are numbered in order, and one that's refused takes no number and changes no answer.
- Any catalog's `bytes()` load again, with the same answers.
- A block only loads if its checksum matches. A change to any one byte is refused, at any size.
- Loading and looking up always end, and never panic, even on a forged block.
- No index, sum or conversion can fail while building either, and packing an item always ends. Two
  things are left to run time: a panic if one item's record would have over 2^63 bytes, and the overflow
  check on the count of items.

The proofs assume that the standard library does what it says, that work on several cores has a plain
loop's result, and that memory doesn't run out.

## What's only tested
- That damage to more than one byte is refused, as when a block is cut short. That rests on a 32-bit
  checksum, which can miss about one accident in four billion. It's no defense against a forger, who can
  change the answers.
- That a block which the old package wrote in version 1 gives its offers' answers.
- Which `LoadError` a bad block gets.
- Everything about size: that only pieces which are cheapest somewhere are kept, each once, and that
  ordinary items get compact records.
- That the format stays as it's written down, so that a block which you save today loads in a later
  version of the package.
- That the built program does what the source says, on real vector instructions and threads.
  test/full_size.stet compares it with pricing every offer (tests/plain.stet), on a million items, on
  ties and on the largest numbers of a compact record. It only tries the widest vectors that its machine
  has. The other tests make the same comparison, which also checks src/rules.stet against a second
  reading of the spec.
