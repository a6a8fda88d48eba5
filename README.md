# cheapest
This Stet package tells a parts buyer which supplier is cheapest for any quantity and deadline, and says
when ordering extra would cost less. It allows for setup fees, minimum orders, price breaks, stocks and
pack sizes. You give it each item's offers once, and it packs millions of items into a *catalog*, which
is one block of bytes that you can save, load and ask.

## Building, saving, loading and asking
Add the package to your project with `stet add PATH/TO/THIS/FOLDER parts/cheapest`. Then this program
runs as it is.

```stet
import parts/cheapest { Builder, Catalog, Offer, PriceBreak }

fn main() {
  // Build a catalog. Each item gets a number, by which you ask for it later.
  var builder = Builder()
  bolt = builder.add_item([
    Offer { supplier: 7, lead_days: 2, unit_price: 25, stock: 500 },
    Offer {
      supplier: 8,
      lead_days: 10,
      unit_price: 20,
      setup_fee: 300,
      fee_waived_from: 5000,
      min_order: 50,
      pack_size: 10,
      breaks: [PriceBreak { quantity: 100, unit_price: 15 }],
    },
  ])

  built = builder.finish()

  // Save it as bytes, and load those as a later run would.
  saved = copy built.bytes()
  catalog = Catalog.from_bytes(saved)

  // Ask for 90 bolts in at most 14 days. This prints "8 charges 2100, but 100 cost 1800 from 8".
  Console.print(match catalog.lookup(bolt, 90, 14) {
    :exact(order) => "{order.supplier} charges {order.total}"
    :cheaper_with_extra(order, extra) =>
      "{order.supplier} charges {order.total}, but {extra.quantity} cost {extra.total} from {extra.supplier}"
    :only_with_extra(extra) => "nobody sells just 90, but {extra.quantity} cost {extra.total}"
    :short(most) => "only {most.quantity} can be had, from {most.supplier}"
    :unavailable => "nothing can be had in time"
  })
}
```

To keep the catalog in a file, add `import io`, save it with `io.save("parts.catalog", built.bytes())`,
and load it with `Catalog.from_bytes(io.read("parts.catalog"))`. Your project's limits have to allow that
file, which `stet needs src/main.stet --fix` arranges.

There's a longer example in demo/main.stet, which you can run in this folder with
`stet build demo/main.stet -o tmp/demo && tmp/demo`.

| Call | What it does |
|-|-|
| `builder.add_item(offers)` | It adds an item and returns its number, counting from 0. It fails if an offer has two prices for one quantity. |
| `builder.finish()` | It returns the catalog, which can't be changed afterward. |
| `catalog.bytes()` | It returns the block, for you to save or send. |
| `Catalog.from_bytes(bytes)` | It loads a block, and fails if that's damaged, cut short or not a catalog that it can read. |
| `catalog.lookup(item, quantity, deadline)` | It returns an `Answer`, and fails if there's no such item. |
| `catalog.lookup_all(queries)` | It does the same for a list of `Query`, and is faster in a large catalog. |
| `answer.exact_order()` | It returns the best `Order` of just your quantity, if there is one. |
| `answer.cheapest_order()` | It returns the best `Order` with extra allowed, if there is one. Extra that only ties isn't chosen, even if it arrives sooner. |

## Offers and answers
Money is in whole cents, and times are in days. An order costs its setup fee plus its quantity times one
unit price, which is that of the highest break that it reaches. Prices are for one unit, and breaks
count units too. Any Int that isn't negative can be a price, a fee, a waiver, a lead time, a stock or a
supplier, and quantities and pack sizes start at 1. A total is an `i128`, so it can't overflow.

An offer takes an order that's at least its `min_order`, at most its `stock`, and a multiple of its
`pack_size`. If you leave those out, it takes any quantity. An order is never split between offers.

An order pays no setup fee if its value, the quantity times the unit price that it gets, is at least the
offer's `fee_waived_from`. So "$7 handling, free on orders of $50 or more" is
`setup_fee: 700, fee_waived_from: 5000`. If you leave it out, the fee is never waived, and on an offer
with no fee it changes nothing. Each order is judged alone, even in a list of queries. If ordering
enough extra to lose the fee would cost less, the answer says so: at $1 each, 48 cost $55 but 50 cost $50.

A lookup only considers offers that arrive by the deadline, which includes its last day. Ties go to the
earlier delivery. If no offer can cover the quantity in time, the answer is `:short`, with the largest
order that can be placed, or `:unavailable` if there's none. An `Order` has the `supplier`, `total`,
`quantity` and `lead_days`, and also `offer`, which is the offer's position in the item's list.

## What to watch for
**Check numbers that come from outside.** A number that's out of range, such as a quantity, a minimum
order or a pack size of 0, panics on your own line that passes it. `Quantity.of(n)`, `Stock.of(n)`,
`Cents.of(n)`, `Days.of(n)` and `SupplierId.of(n)` return none for such numbers. Handle that none before
you set `fee_waived_from`, where it would mean that the fee is never waived.

**Rebuild catalogs of old versions.** A new block is in version 4 of the format, which earlier versions
of this package can't load. One in version 1, 2 or 3 still loads, and stays in its version if you save
it again. A cut can't always be noticed in those, since they don't say how long they are, and an item's
numbers can spell out the end of a shorter catalog. Building the catalog again from its offers rules
that out, and gives a version 1 catalog faster lookups too.

**Only load blocks that you trust.** The checksum catches accidents, but it's no defense against a
forger. Someone who edits a block and mends its checksum can change the answers, with no warning.

**Limit what strangers may send.** No item is refused for its size, and offers that are made for the
purpose can take gigabytes. So limit all three of an item's prices, offers and different lead times.
Limiting the offers alone isn't enough, since one offer can have any number of breaks. "Items that can
be slow or large" has the figures.

## What's proved
These hold for every list of offers that you give `add_item`, at every quantity and deadline, both
before and after the catalog is saved and loaded. src/rules.stet says what a right answer is, and shares
no code with the package. proved.stet and the claims in cheapest.stet state the rules on the calls that
you make, and src/proofs/ has the reasons.

- Each order in an answer has the supplier and lead time of the offer that it names, and exactly the
  total that offer charges. It arrives by the deadline, meets the offer's minimum order, is within its
  stock and is a whole number of its packs. That includes the order in a short answer.
- The total is the order's value plus the whole fee. The fee is left off just when the offer has a
  `fee_waived_from` and the value is at least that.
- If any offer takes exactly your quantity in time, you get an exact order, and no such offer is cheaper.
  A tie goes to the earlier delivery, and then to the offer that's listed first.
- Ordering extra is suggested just when a larger order that arrives in time costs strictly less, or is
  the only way to cover your quantity. You're shown the cheapest such order, with ties going to the
  earlier delivery, then to the smaller order, and then to the offer that's listed first.
- The answer is short just when some order can be placed in time, but none for your quantity or more. It
  names the largest, with ties going to the lower total, the earlier delivery and then the offer that's
  listed first. It has no exact order and no cheapest order.
- The answer is unavailable just when no order of any size can be placed in time.
- `lookup_all` gives each query the answer that `lookup` does. They fail just when an item isn't in the
  catalog, and they name that item.
- `add_item` fails just when an offer has two prices for one quantity, and it names that offer and
  quantity. Items are numbered in order, and one that's refused takes no number and changes no answer.
- Any catalog's `bytes()` load again, with the same answers.
- When an item's offers are listed as lots (see "How it works"), no lot of a beaten offer is kept, in
  whatever order they're listed. An offer is *beaten* if another with the same pack size is no later,
  takes all its orders and is cheaper for each. That the item's bytes are then no more is only tested.
- A block only loads if its checksum matches. A change to any one byte is refused, at any size.
- A catalog that you build is refused if it's cut short, at any length and whatever its offers are.
- Loading and looking up always end, and never panic, even on a forged block.
- Packing an item always ends. Building can only panic if one item would take over 2^63 bytes, or if the
  count of items overflows.

The proofs only cover numbers that are in range. One that isn't, such as a quantity of 0, panics in your
own code, before the call. They also assume that the standard library does what it says, that work on
several cores has a plain loop's result, and that memory doesn't run out.

## What's only tested
- An offer has no fee, minimum, break, stock limit, pack or waiver unless you give it one.
- Other damage to more than one byte is refused, and so are most cuts in a block of an earlier version.
  That rests on a 32-bit checksum, which can miss about one accident in four billion.
- A block that an earlier package wrote, in version 1, 2 or 3, gives its offers' answers.
- A bad block gets the right `LoadError`, and each failure is shown in the right words.
- Only pieces that are cheapest somewhere are kept, each once, and ordinary items get compact records.
  A beaten offer doesn't make an item larger, apart from the exception under "How it works".
- Long items with stocks, packs or waivers build in under a second, and about in step with their length
  (test/build_time.stet). The other times on this page were only measured.
- The format stays as it's written down, so that a block which you save today loads in a later version
  of the package.
- The built program does what the source says, on real vector instructions and threads.
  test/full_size.stet compares it with pricing every offer (tests/plain.stet), on a million items, on
  200,000 with stocks and packs, on 200,000 with waivers, on ties and on the largest numbers of a record.
  It only tries the widest vectors that its machine has. The other tests make the same comparison, which
  also checks src/rules.stet against a second reading of the spec.

To check it all yourself, run `stet prove --thorough` and then `stet test --thorough --scripts`.

## How it works
cheapest.stet has the public calls, and src/block.stet describes the block. Each item has one record
there, of one of three kinds, which all give the same answers. src/choice.stet says which an item gets.

An offer is *simple* if it has no stock, pack or waived fee. Of simple offers, the package keeps only
the *envelope*, which is the pieces of their cost lines that are cheapest somewhere. It keeps each piece
once for all deadlines.

- **A compact record** (src/compact.stet) holds an envelope of ordinary size whose prices, fees,
  quantities and supplier numbers are below 65,535, with lead times below 255 days and positions below
  256. So it pays to number your suppliers from 0. The pieces are ordered so that the first one that
  applies is the cheapest, and a lookup compares 64 of them at once.
- **A general record** (src/general.stet) holds any other envelope, and all those in a version 1 block.
  Each deadline has a row of bits that pick its pieces. A lookup finds its deadline and its quantity by
  binary search, and then takes the nearest set bit on each side.
- **A lot record** (src/lot_record.stet) is for an item in which an offer that isn't simple wins
  somewhere. With packs, the cheapest offer may change with every unit, so there's no envelope. The
  record lists *lots*, each of which is the orders that one offer takes at one price and fee. A lookup
  sifts 64 lots at once by one-byte keys, and prices the few that are left.

A lot is dropped if each of its orders is beaten by an offer that's no later, and whose packs divide its
own (src/pruning.stet). So a beaten offer takes no room, however the offers are listed. Nor do its
stock, waiver or large numbers cost the item a smaller kind of record (src/substitutes.stet).

The exception is that a dropped offer keeps its place in the list. So it can push a winner to position
256 or later, which takes another byte for each winner, and rules out a compact record. It can also tip
an item that's at a compact record's limits, of about 30 pieces for one deadline, into a general one.
That can cost thousands of bytes. In one test, a single dropped offer takes an item with 84 winners from
2,271 bytes to 6,562, which is 4,291 more.

The builder packs items about 2,000 at a time, on all cores. In a catalog of over 4 MB, the cores also
share the checks on loading, and a `lookup_all` of 96 or more queries. That last one helps when such
lists come back to back, and uses more processor time in all. `STET_CORES=1` keeps it to one core.

## Sizes and times
Each column is a catalog of a million items, with 20 to 60 offers and 12 lead times each. They were
measured together, on 4 cores of a shared virtual machine with AVX-512, where times can vary by half
from one run to the next.

| | `part` | `costly` | `stocked` | `waived` | `stocked_waived` |
|-|-:|-:|-:|-:|-:|
| The block | 301 MB | 375 MB | 525 MB | 439 MB | 569 MB |
| Building | 1.6 s | 9.6 s | 6.6 s | 8.0 s | 7.1 s |
| Checking it on loading | 11 ms | 18 ms | 43 ms | 39 ms | 46 ms |
| A random `lookup` | 130 ns | 350 ns | 550 ns | 500 ns | 560 ns |
| The same in `lookup_all` | 50 ns | 70 ns | 120 ns | 100 ns | 120 ns |
| Pricing every offer instead | 2,300 ns | 2,000 ns | 1,600 ns | 4,200 ns | 2,700 ns |

The `part` items are simple, and get compact records. The `costly` ones have prices and fees 1,000 times
as high, so most get general records. Nearly all the rest get lot records. A `stocked` item has five
pack sizes from 1 to 5,000, and nine offers in ten have a stock, from 0 to 4 million. In a `waived`
item, seven offers in ten waive their fee from a value between $25 and $2,500. The lookups mostly wait
for memory, while the last row prices only a thousand items, which stay in a cache.

To measure a column yourself, give its name to the benchmark, as in
`stet build bench/main.stet -o tmp/bench && tmp/bench part 1000000 tmp/catalog`.

## Items that can be slow or large
An item's *prices* are its offers and all of their breaks together.

**Where an offer with a stock, a pack or a waiver wins somewhere,** there's at most one lot for each
price, or two with a waiver. So the size and a lookup's time grow in step with the prices. So does
building, about: 60 offers with 5,000 breaks each take under 0.1 s, and 40,000 offers that all win take
10 ms. But at worst that's multiplied by the number of different pairs of lead time and pack size. Those
40,000 offers take 5 s if each has its own lead time.

**In any other item,** building can take time in the offers times the prices, even with one lead time:
several seconds for 40,000 offers that all win somewhere. At worst, the size grows about as fast as the
prices times the square of the number of different lead times, and building takes at least as long.
Offers that are made to do that (`sawtooth` in tests/samples.stet) take 23 KB for 60 of them, 8.4 MB for
500 and 7.9 GB for 5,000, and three times that while they're built.
