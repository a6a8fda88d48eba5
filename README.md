# cheapest
A Stet package that names the cheapest supplier of an item for any quantity and deadline, and says
when ordering extra would cost less. It only quotes orders that a supplier can fill, from stock and in
whole packs. It packs millions of items into one block of bytes.

Add it with `stet add PATH/TO/THIS/FOLDER parts/cheapest`, and then:

```stet
import parts/cheapest { Builder, Offer, PriceBreak }

fn main() {
  var builder = Builder()
  bolt = builder.add_item([
    Offer { supplier: 7, lead_days: 2, unit_price: 25, stock: 500 },
    Offer {
      supplier: 8,
      lead_days: 10,
      unit_price: 20,
      setup_fee: 300,
      fee_waived_from: 5000,
      min_order: 50,
      pack_size: 10,
      breaks: [PriceBreak { quantity: 100, unit_price: 15 }],
    },
  ])

  catalog = builder.finish()

  // 90 bolts in at most 14 days. This prints "8 charges 2100, but 100 cost 1800 from 8".
  Console.print(match catalog.lookup(bolt, 90, 14) {
    :exact(order) => "{order.supplier} charges {order.total}"
    :cheaper_with_extra(order, extra) =>
      "{order.supplier} charges {order.total}, but {extra.quantity} cost {extra.total} from {extra.supplier}"
    :only_with_extra(extra) => "nobody sells just 90, but {extra.quantity} cost {extra.total}"
    :short(most) => "only {most.quantity} can be had, from {most.supplier}"
    :unavailable => "nothing can be had in time"
  })
}
```

Money is in cents. An order costs its setup fee plus its quantity times one unit price, which is that
of the highest break that it reaches. Ties go to the earlier delivery. Any Int that isn't negative
can be a price, a fee, a waiver, a lead time, a stock or a supplier, and quantities and pack sizes start
at 1. A total is an `i128`, so it can't overflow.

An order pays no setup fee if its value, the quantity times the unit price that it gets, is at least the
offer's `fee_waived_from`. So "$7 handling, free on orders of $50 or more" is
`setup_fee: 700, fee_waived_from: 5000`. Left out, the fee is never waived, and on an offer with no fee
it changes nothing. Each order is judged alone, even in a list of queries. If ordering enough extra to
lose the fee would cost less, the answer says so: at $1 each, 48 cost $55 but 50 cost $50.

An offer takes an order that's at least its `min_order`, at most its `stock`, and a multiple of its
`pack_size`. Left out, the stock is unlimited and the pack size is 1. Prices are whole cents for one
unit, and breaks count units too. Rounding up to a pack is ordering extra. If no offer can cover the
quantity in time, the answer is `:short`, with the largest order that can be placed, or `:unavailable`
if there's none. An order is never split between offers.

A number outside those ranges, such as a quantity, a minimum order or a pack size of 0, panics on your
own line that passes it. So check numbers from outside with `Quantity.of(n)`, `Stock.of(n)`,
`Cents.of(n)`, `Days.of(n)` or `SupplierId.of(n)`, which return none for them. Handle that none
before you set `fee_waived_from`, where it would mean that the fee is never waived.

| Call | What it does |
|-|-|
| `builder.add_item(offers)` | Adds an item and returns its number, counting from 0. It fails if an offer has two prices for one quantity. |
| `builder.finish()` | Returns the catalog, which can't be changed afterward. |
| `catalog.lookup(item, quantity, deadline)` | Returns an `Answer`. It fails if there's no such item. |
| `catalog.lookup_all(queries)` | Does the same for a list of `Query`, and is faster in a large catalog. |
| `answer.exact_order()`, `answer.cheapest_order()` | Return the best `Order` without extra, or with extra allowed, if there is one. Extra that only ties isn't chosen, even if it arrives sooner. Both return none for a short answer. |
| `catalog.bytes()`, `Catalog.from_bytes(bytes)` | Save and load the block. Loading refuses one that's damaged or cut short. |

A new block is in version 4 of the format, which earlier versions of this package can't load. One in
version 1, 2 or 3 still loads, and stays in its version if you save it again. **A cut can't always be
noticed in those,** since they don't say how long they are, and an item's numbers can spell out the end
of a shorter catalog. Build such a catalog again from its offers to rule that out.

An `Order` has the `supplier`, `total`, `quantity` and `lead_days`, and `offer`, its position in the
item's list. demo/main.stet is a longer example: `stet build demo/main.stet -o tmp/demo && tmp/demo`.

## How it works
An item without stocks, packs or waived fees keeps only the pieces of its offers' cost lines that are
cheapest somewhere, each once for all deadlines. It's packed in one of two ways, which give the same
answers.

- **A compact record** (src/compact.stet) is for an item whose prices, fees, quantities and supplier
  numbers are below 65,535, with lead times below 255 days, at most 256 offers and an envelope of
  ordinary size. Each piece has the quantity and the deadline from which it applies, and they're
  ordered so that the first one that applies is the cheapest. A lookup compares 64 pieces at once.
- **A general record** (src/general.stet) is for any other such item, and for all those in a version 1
  block. Each deadline has a row of bits that pick its pieces. A lookup finds its deadline and its
  quantity by binary search, and then takes the nearest set bit on each side.

So number your suppliers from 0, and rebuild an old catalog to get the faster lookups.

With packs, the cheapest offer may change with every unit, so there's no such envelope. An item that has
a stock, a pack or a waived fee gets **a lot record** (src/lot_record.stet), whatever the size of its
numbers. That lists *lots*, each the orders that one offer takes at one price and fee. A lookup sifts 64
lots at once by one-byte keys, and prices the few that are left. All three kinds of record can share a
catalog.

A lot is dropped if each of its orders is beaten by an offer that's no later, and whose packs divide its
own (src/pruning.stet). So an offer takes no room if another with the same pack size is no later, takes
all its orders and is cheaper for each, however they're listed. Nor do its stock, waiver or large numbers
cost the item a smaller kind of record (src/substitutes.stet).

A dropped offer does keep its place in the list. So it can push a winner to position 256 or later, which
takes another byte for each winner, and rules out a compact record. It can also tip an item that's at a
compact record's limits, of about 30 pieces for one deadline, into a general one. That has cost up to
200 bytes.

The builder packs items about 2,000 at a time, on all cores. In a catalog of over 4 MB, the cores also
share the checks on loading, and a `lookup_all` of 96 or more queries. That last one helps when such
lists come back to back, and uses more processor time in all. `STET_CORES=1` keeps it to one core.

These are from a shared virtual machine with AVX-512, and vary by a fifth from run to run. The catalog
has a million items of 20 to 60 offers each, with 12 lead times. In the limited columns each item also
has five pack sizes from 1 to 5,000, and nine offers in ten have a stock, from 0 to 4 million.

| | Compact, 4 cores | Compact, 1 core | General, 4 cores | LotRecord, 4 cores | LotRecord, 1 core |
|-|-:|-:|-:|-:|-:|
| The block | 301 MB | 301 MB | 375 MB | 525 MB | 525 MB |
| Building | 1.6 s | 3.4 s | 13 s | 15 s | 40 s |
| Checking it on loading | 30 ms | 75 ms | 45 ms | 120 ms | 370 ms |
| A random `lookup` | 140 ns | 140 ns | 400 ns | 740 ns | 740 ns |
| The same in `lookup_all` | 55 ns | 95 ns | 90 ns | 210 ns | 430 ns |

Those lookups mostly wait for memory. Among a thousand items one takes about 20 ns in a compact record
and 270 ns in a lot record, and pricing every offer takes 2,500 to 4,500 ns. Among the million limited
items, pricing every offer took 5,300 ns, or seven times as long as a `lookup`. Five million of them had
the same lookup times. Other mixes of stocks and five pack sizes took up to 950 bytes an item. The
smallest gain was just over three times, when asking for millions of units, so that many offers are out
of the running or the answer is short.

Waivers cost about what stocks and packs do. Here seven offers in ten waive their fee, from $25 to
$2,500. These were measured together on 4 cores, on a day when the machine was faster than above.

| A million items with | Stocks and packs | Waivers | Both |
|-|-:|-:|-:|
| The block | 525 MB | 439 MB | 569 MB |
| Building | 6 s | 7 s | 6 s |
| A random `lookup` | 460 ns | 460 ns | 440 ns |
| The same in `lookup_all` | 110 ns | 90 ns | 90 ns |

To measure it yourself, run
`stet build bench/main.stet -o tmp/bench && tmp/bench part 1000000 tmp/catalog`. In place of `part`,
write `costly` for general records, or `stocked`, `waived` or `stocked_waived` for lot records.

## Items that can be slow or large
No item is refused for its size. An item's *prices* are its offers and all of their breaks together.

**Where an offer with a stock, a pack or a waiver wins somewhere,** there's at most one lot for each
price, or two with a waiver. So the size and a lookup's time grow in step with the prices. So does
building, about: 60 offers with 5,000 breaks each take under 0.1 s, and 40,000 offers that all win take
10 ms. But at worst that's multiplied by the number of different pairs of lead time and pack size. Those
40,000 offers take 5 s if each has its own lead time.

**In any other item,** building can take time in the offers times the prices, even with one lead time:
several seconds for 40,000 offers that all win somewhere. At worst, the size grows about as fast as the
prices times the square of the number of different lead times, and building takes at least as long.
Offers that are made to do that (`sawtooth` in tests/samples.stet) take 23 KB for 60 of them, 8.4 MB for
500 and 7.9 GB for 5,000, and three times that while they're built.

So if strangers send the offers, limit all three of an item's **prices, offers and different lead
times**. Limiting the offers alone isn't enough, since one offer can have any number of breaks.

## What's proved
These hold for every list of offers that you give `add_item`, at every quantity and deadline, both
before and after the catalog is saved and loaded. src/rules.stet says what a right answer is, and shares
no code with the package. proved.stet and the claims in cheapest.stet state the rules on the calls that
you make, and src/proofs/ has the reasons.

- Each order in an answer has the supplier and lead time of the offer that it names, and exactly the
  total that offer charges. It arrives by the deadline, meets the offer's minimum order, is within its
  stock and is a whole number of its packs. That includes the order in a short answer.
- The total is the order's value plus the whole fee. The fee is left off just when the offer has a
  `fee_waived_from` and the value is at least that.
- If any offer takes exactly your quantity in time, you get an exact order, and no such offer is cheaper.
  A tie goes to the earlier delivery, and then to the offer that's listed first.
- Ordering extra is suggested just when a larger order that arrives in time costs strictly less, or is
  the only way to cover your quantity. You're shown the cheapest such order, with ties going to the
  earlier delivery and then to the smaller order.
- The answer is short just when some order can be placed in time, but none for your quantity or more. It
  names the largest, with ties going to the lower total, the earlier delivery and then the offer that's
  listed first. It has no exact order and no cheapest order.
- The answer is unavailable just when no order of any size can be placed in time.
- `lookup_all` gives each query the answer that `lookup` does. They fail just when an item isn't in the
  catalog, and they name that item.
- `add_item` fails just when an offer has two prices for one quantity, and it names that offer and
  quantity. Items are numbered in order, and one that's refused takes no number and changes no answer.
- Any catalog's `bytes()` load again, with the same answers.
- Among an item's lots, pruning leaves none of an offer that another with the same pack size beats in
  the way described above, in whatever order they're listed. That the item's bytes are then no more is
  only tested.
- A block only loads if its checksum matches. A change to any one byte is refused, at any size.
- A catalog that you build is refused if it's cut short, at any length and whatever its offers are.
- Loading and looking up always end, and never panic, even on a forged block.
- Packing an item always ends. Building can only panic if one item would take over 2^63 bytes, or if the
  count of items overflows.

The proofs only cover numbers that are in range. One that isn't, such as a quantity of 0, panics in your
own code, before the call. They also assume that the standard library does what it says, that work on
several cores has a plain loop's result, and that memory doesn't run out.

## What's only tested
- That an offer has no fee, minimum, break, stock limit, pack or waiver unless you give it one.
- That other damage to more than one byte is refused, and so are most cuts in a block of an earlier
  version. That rests on a 32-bit checksum, which can miss about one accident in four billion. It's no
  defense against a forger, who can change the answers.
- That a block which an earlier package wrote, in version 1, 2 or 3, gives its offers' answers.
- Which `LoadError` a bad block gets.
- The rest about size: that only pieces which are cheapest somewhere are kept, each once, that ordinary
  items get compact records, and that a beaten offer doesn't make an item larger.
- Everything about time. test/build_time.stet checks that long items with stocks, packs or waivers build
  in under a second, and about in step with their length.
- That the format stays as it's written down, so that a block which you save today loads in a later
  version of the package.
- That the built program does what the source says, on real vector instructions and threads.
  test/full_size.stet compares it with pricing every offer (tests/plain.stet), on a million items, on
  200,000 with stocks and packs, on 200,000 with waivers, on ties and on the largest numbers of a record.
  It only tries the widest vectors that its machine has. The other tests make the same comparison, which
  also checks src/rules.stet against a second reading of the spec.
