// Builds a large catalog, times it, and compares a sample of its answers with pricing every offer.
// Its one argument is the number of items. It exits with 1 if an answer is wrong.

import cheapest { Answer, Builder, Catalog, Offer, Query }
import random
import /tests/plain
import /tests/samples

const query_count = 2_000_000
const compared_count = 20_000

// An item's offers are made again when they're needed, since millions of them would fill memory.
fn offers_of(item: Size) -> List<Offer> {
  var rng = random.stream(1, item)
  samples.market(edit rng)
}

fn random_queries(item_count: Size) -> List<Query> {
  var rng = random.new(2)
  List.filled_by(query_count, _ => Query {
    item: rng.below(item_count),
    quantity: 1 + rng.below(1 << rng.below(16)),
    deadline: rng.below(90),
  })
}

fn total_of(answer: Answer) -> i128 { answer.cheapest_order()?.total else 0 }

fn nanos_each(time: Duration, count: Size) -> Int { time.micros() * 1000 / count }

fn build(item_count: Size) -> Catalog {
  var builder = Builder(), time = 0s
  for first in 0..item_count by 1000 {
    batch = List.filled_by(min(1000, item_count - first), at => offers_of(first + at))
    start = Clock.monotonic()
    for offers in batch { _ = builder.add_item(offers) }
    time += Clock.monotonic() - start
  }

  start = Clock.monotonic()
  catalog = builder.finish()
  time += Clock.monotonic() - start
  Console.print("build: {nanos_each(time, item_count)} ns an item")
  Console.print("size: {catalog.bytes().size / item_count} bytes an item")
  catalog
}

fn reload(take catalog: Catalog) -> Catalog {
  bytes = copy catalog.bytes()
  start = Clock.monotonic()
  loaded = Catalog.from_bytes(bytes)
  Console.print("load: {(Clock.monotonic() - start).ms()} ms")
  loaded
}

fn time_lookups(catalog: Catalog, queries: [Query]) {
  var sum: i128 = 0
  start = Clock.monotonic()
  for query in queries {
    sum += total_of(catalog.lookup(query.item, query.quantity, query.deadline))
  }

  Console.print("lookup: {nanos_each(Clock.monotonic() - start, queries.size)} ns (sum {sum})")
}

fn time_batches(catalog: Catalog, queries: [Query]) {
  var sum: i128 = 0
  start = Clock.monotonic()
  for batch in queries.chunks(200) {
    for answer in catalog.lookup_all(batch) { sum += total_of(answer) }
  }

  Console.print("lookup_all: {nanos_each(Clock.monotonic() - start, queries.size)} ns (sum {sum})")
}

fn count_wrong(catalog: Catalog, queries: [Query]) -> Int {
  offers = queries.map(query => offers_of(query.item))
  start = Clock.monotonic()
  expected = List.filled_by(
    queries.size,
    at => plain.answer(offers[at], queries[at].quantity, queries[at].deadline),
  )
  Console.print("pricing every offer: {nanos_each(Clock.monotonic() - start, queries.size)} ns")

  var wrong = 0
  for at, query in queries {
    if catalog.lookup(query.item, query.quantity, query.deadline) != expected[at] { wrong += 1 }
  }

  wrong
}

fn main() -> u8 {
  arguments = Env.args()
  item_count = arguments.first()?.to_int() else 0
  if arguments.size != 1 or item_count < 1 {
    Log.line("usage: bench ITEMS")
    return 2
  }

  catalog = reload(build(item_count))
  queries = random_queries(item_count)
  time_lookups(catalog, queries)
  time_batches(catalog, queries)
  wrong = count_wrong(catalog, queries[..compared_count])
  Console.print("wrong: {wrong} of {compared_count}")
  if wrong == 0 { 0 } else { 1 }
}
