// Builds a catalog an item at a time, saves it, loads it and asks it 40 million lookups, half
// of them singly and half in bills of materials. Making up the offers and queries isn't timed.
// It exits with 1 if a sampled answer differs from pricing every offer.

import cheapest { Answer, Builder, Catalog, Offer, Query }
import io
import random { Rng }
import /tests/plain
import /tests/samples

const lookups_each_way = 20_000_000
const compared_count = 20_000
const priced_items = 1000
const priced_count = 200_000

// How many are made up at a time, between readings of the clock.
const items_at_once = 50
const queries_at_once = 10_000

// The kinds of item. `part` is the usual one, and `stocked` the usual one with stocks and packs.
// `waived` and `stocked_waived` add waivers to those. The others show what tuning for them costs.
type Kind = part | stocked | waived | stocked_waived | market | costly | single | extreme

// An item's offers are made again when they're needed, since millions of them would fill memory.
fn offers_of(kind: Kind, item: Size) -> List<Offer> {
  var rng = random.stream(1, item)
  match kind {
    :part => samples.part(edit rng)
    :stocked => samples.stocked(edit rng)
    :waived => samples.with_usual_waivers(samples.part(edit rng), edit rng)
    :stocked_waived => samples.with_usual_waivers(samples.stocked(edit rng), edit rng)
    :market => samples.market(edit rng)
    :costly => samples.in_currency(samples.part(edit rng), 1000)
    :single => [Offer { supplier: rng.below(5000), lead_days: 7, unit_price: rng.below(20_000) }]
    :extreme => samples.extreme(edit rng)
  }
}

fn random_queries(count: Size, item_count: Size, edit rng: Rng) -> List<Query> {
  List.filled_by(count, _ => Query {
    item: rng.below(item_count),
    quantity: rng.between(1, 50_000 >> rng.below(15)),
    deadline: rng.between(0, 90),
  })
}

// Reads what a buyer would, so that the compiler can't leave that work out.
fn digest(answer: Answer) -> Int {
  match answer {
    :unavailable => 0
    :exact(order) => Int.wrap(order.total) +% order.supplier
    :cheaper_with_extra(order, extra) =>
      Int.wrap(order.total - extra.total) +% order.supplier +% extra.supplier +% extra.quantity
    :only_with_extra(extra) => Int.wrap(extra.total) +% extra.supplier +% extra.quantity
    :short(most) => Int.wrap(most.total) +% most.supplier +% most.quantity
  }
}

fn report(step: Str, time: Duration, count: Size) {
  Console.print("{step}: {time.ms()} ms, {time.micros() * 1000 / count} ns each")
}

fn build_and_save(kind: Kind, item_count: Size, file: Path) {
  var builder = Builder(), time = 0s
  for first in 0..item_count by items_at_once {
    batch =
      List.filled_by(min(items_at_once, item_count - first), at => offers_of(kind, first + at))
    start = Clock.monotonic()
    for offers in batch { _ = builder.add_item(offers) }
    time += Clock.monotonic() - start
  }

  start = Clock.monotonic()
  catalog = builder.finish()
  finished = Clock.monotonic()
  report("build", time + (finished - start), item_count)
  io.save(file, catalog.bytes(), durable: false)
  report("write", Clock.monotonic() - finished, item_count)
  Console.print("size: {catalog.bytes().size / item_count} bytes each")
}

fn load(file: Path) -> Catalog {
  start = Clock.monotonic()
  bytes = io.read(file)
  was_read = Clock.monotonic()
  catalog = Catalog.from_bytes(bytes)
  report("from_bytes", Clock.monotonic() - was_read, catalog.size)
  report("read", was_read - start, catalog.size)
  catalog
}

fn look_up_singly(catalog: Catalog, queries: [Query]) -> Int {
  var sum = 0
  for query in queries {
    sum +%= digest(catalog.lookup(query.item, query.quantity, query.deadline))
  }

  sum
}

fn look_up_bills(catalog: Catalog, queries: [Query], edit rng: Rng) -> Int {
  var sum = 0, at: Size = 0
  while at < queries.size {
    bill = queries[at..].first_items(rng.between(20, 500))
    for answer in catalog.lookup_all(bill) { sum +%= digest(answer) }
    at += bill.size
  }

  sum
}

fn time_lookups(catalog: Catalog) {
  var rng = random.new(2), sum = 0, singly = 0s, in_bills = 0s
  for _ in 0..lookups_each_way by queries_at_once {
    queries = random_queries(2 * queries_at_once, catalog.size, edit rng)
    start = Clock.monotonic()
    sum +%= look_up_singly(catalog, queries[..queries_at_once])
    middle = Clock.monotonic()
    sum +%= look_up_bills(catalog, queries[queries_at_once..], edit rng)
    singly += middle - start
    in_bills += Clock.monotonic() - middle
  }

  report("lookup", singly, lookups_each_way)
  report("lookup_all", in_bills, lookups_each_way)
  Console.print("digest: {sum}")
}

// This is kind to the plain version, since only the first items are asked and they stay in a cache.
fn time_pricing(kind: Kind) {
  var rng = random.new(4), sum = 0
  items = List.filled_by(priced_items, item => offers_of(kind, item))
  queries = random_queries(priced_count, priced_items, edit rng)
  start = Clock.monotonic()
  for query in queries {
    sum +%= digest(plain.answer(items[query.item], query.quantity, query.deadline))
  }

  report("pricing every offer", Clock.monotonic() - start, priced_count)
  Console.print("digest: {sum}")
}

fn count_wrong(kind: Kind, catalog: Catalog) -> Int {
  var rng = random.new(3)
  random_queries(compared_count, catalog.size, edit rng).count(query => {
    expected = plain.answer(offers_of(kind, query.item), query.quantity, query.deadline)
    catalog.lookup(query.item, query.quantity, query.deadline) != expected
  })
}

fn usage() -> u8 {
  Log.line("usage: bench {Kind.all.map(kind => kind.name).join("|")} ITEMS SCRATCH_FILE")
  2
}

fn main() -> u8 {
  [kind_name, count, file_name] = Env.args() else return usage()
  kind = Kind.from_name(kind_name) else return usage()
  item_count = count.to_int() else return usage()
  if item_count < 1 { return usage() }

  file: Path = "{file_name}"
  build_and_save(kind, item_count, file)
  catalog = load(file)
  io.remove(file)
  time_lookups(catalog)
  time_pricing(kind)
  wrong = count_wrong(kind, catalog)
  Console.print("wrong: {wrong} of {compared_count}")
  if wrong == 0 { 0 } else { 1 }
}
