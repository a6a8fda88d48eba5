// What loads and what's refused. Each test says which versions of the format it tries.

import cheapest { Catalog, Offer, Query }
import random
import /src/compact
import ./blocks {
  block_around, bytes_of, record_of, records_start, simple_items, supply_items,
  with_matching_checksum,
}
import ./plain
import ./samples

test "a loaded catalog of any version gives the same answers and bytes" (
  seed: Int,
  quantity: cheapest.Quantity,
  deadline: u8,
) {
  items = simple_items(seed)
  for version in 1..=4 {
    bytes = bytes_of(items, version)
    catalog = Catalog.from_bytes(bytes)
    expect catalog.size == items.size and catalog.bytes() == bytes
    for item, offers in items {
      expected = plain.answer(offers, quantity, deadline)
      expect catalog.lookup(item, quantity, deadline) == expected
      expect catalog.lookup_all([Query { item, quantity, deadline }]) == [expected]
    }
  }
}

test "an empty catalog loads, and so does one with a very large item" {
  version = each(1..=4)
  expect Catalog.from_bytes(bytes_of([], version)).size == 0
  expect Catalog.from_bytes(bytes_of([samples.all_winners(600)], version)).size == 1
}

test "other data and other versions are told apart from damage" {
  expect Catalog.from_bytes([]) fails :not_a_catalog
  expect Catalog.from_bytes(copy "item,supplier,price".bytes) fails :not_a_catalog
  var bytes = bytes_of([], version: 4)
  bytes[7] = each(u8('0'), '5')
  expect Catalog.from_bytes(bytes) fails :other_version
}

fn refusal_of(bytes: [u8]) -> Text {
  _ = Catalog.from_bytes(bytes) catch failure { return "{failure}" }
  "it loads"
}

test "each refusal is shown in plain words" {
  expect refusal_of("item,supplier,price") == "the bytes aren't a catalog"
  var bytes = bytes_of(simple_items(1), version: 4)
  bytes[7] = '5'
  expect refusal_of(bytes) == "the catalog is in another version of the format"
  bytes[7] = '3'
  expect refusal_of(bytes) == "the catalog is damaged or incomplete"
}

test "a new catalog is refused if a zero or a second copy is added at its end" {
  bytes = bytes_of(simple_items(1), version: 4)
  expect Catalog.from_bytes(concat([bytes, [0]])) fails :damaged
  expect Catalog.from_bytes(concat([bytes, bytes])) fails :damaged
}

test "a catalog that's cut short or has a flipped bit is refused" {
  bytes = each(
    bytes_of(simple_items(1), version: 1),
    bytes_of(simple_items(1), version: 2),
    bytes_of(supply_items(1), version: 3),
    bytes_of(simple_items(1), version: 4),
    bytes_of(supply_items(1), version: 4),
  )

  for at in 8..bytes.size {
    expect Catalog.from_bytes(copy bytes[..at]) fails :damaged
    for bit in 0..8 {
      var flipped = copy bytes
      flipped[at] ^= u8(1) << bit
      expect Catalog.from_bytes(flipped) fails :damaged
    }
  }
}

// The second item's suppliers spell out the end of a catalog that has only the first.
fn items_with_false_end() -> List<List<Offer>> {
  spelling = List.filled_by(130, k => Offer {
    supplier: match k {
      41 => 4_492_770_672_640
      42 => 4_294_967_296
      43 => 3_709_787_304_819_163_136
      else => 1 << 62
    },
    lead_days: 3,
    unit_price: 200 - k,
    setup_fee: k * k,
  })

  [[Offer { supplier: 1, lead_days: 3, unit_price: 100 }], spelling]
}

test "a catalog is refused at every cut, even where its offers spell out a catalog's end" {
  bytes = bytes_of(items_with_false_end(), version: each(2, 4))
  expect Catalog.from_bytes(bytes).size == 2
  for size in 0..7 {
    expect Catalog.from_bytes(copy bytes[..size]) fails :not_a_catalog
  }

  for size in 7..bytes.size { expect Catalog.from_bytes(copy bytes[..size]) fails :damaged }
}

test "a block that's whole but for the size that it gives is refused" {
  var bytes = bytes_of(simple_items(1), version: 4)
  bytes.store_le64(8, u64(bytes.size + each(-1, 1, 1 << 32)))
  expect Catalog.from_bytes(with_matching_checksum(bytes)) fails :damaged
}

// A block of 4 MB or more is checked by other code, on several cores.
test "a large catalog that's cut short or has a flipped bit is refused" {
  set_time_limit(120s)
  one = record_of(samples.layered(8, 8))
  version = each(2, 3, 4)
  (bytes, start) = (block_around(List.filled(9000, one), version), records_start(version))
  expect bytes.size > 4 << 20
  expect Catalog.from_bytes(bytes).size == 9000
  expect Catalog.from_bytes(copy bytes[..bytes.size - 1]) fails :damaged

  // Only the checksum can notice these: three lead times, the padding and the checksum itself.
  for at in [
    start + one.size,
    start + 4500 * one.size,
    start + 9000 * one.size,
    start + 9000 * one.size + 1,
    bytes.size,
  ] {
    var flipped = copy bytes
    flipped[at - 1] ^= 1
    expect Catalog.from_bytes(flipped) fails :damaged
  }
}

// Records are checked in shares of 4,096.
test "a record that can't be searched is refused, wherever it is in the catalog" {
  (version, unit_price) = (each(2, 3, 4), each(5, 1 << 40))
  good = record_of([Offer { supplier: 1, lead_days: 2, unit_price }])
  var records = List.filled(8200, good)
  expect Catalog.from_bytes(block_around(records, version)).size == 8200
  for item in [0, 4095, 4096, 8191, 8192, 8199] {
    records[item].push(0)
    expect Catalog.from_bytes(block_around(records, version)) fails :damaged
    records[item] = good
  }
}

fn search_forgeries(bytes: [u8], seed: Int) {
  // Most of a small catalog is the zeros after its records, where a change would test little.
  zeros = bytes.find_bytes([0; compact.reach]) else bytes.size
  places = List
    .filled_by(bytes.size, at => at)
    .filter(at => at >= 8 and not (zeros + 16 <= at < zeros + compact.reach - 16))

  var rng = random.new(seed)
  for _ in 0..40 {
    var forged = copy bytes
    for _ in 0..rng.between(1, 3) {
      forged[places[rng.below(places.size)]] = if rng.chance(0.5) {
        u8(rng.below(10))
      } else {
        u8.wrap(rng.next())
      }
    }

    catalog = Catalog.from_bytes(with_matching_checksum(forged)) catch :damaged { continue }
    for item in 0..catalog.size {
      for quantity in [1, 2, 7, 20, 1 << 30, Int.max_value()] {
        for deadline in [0, 2, 1 << 30, Int.max_value()] {
          _ = catalog.lookup(item, quantity, deadline)
        }
      }
    }
  }
}

test "a forged catalog is refused or can be searched, and never causes a panic" (seed: Int) {
  search_forgeries(bytes_of(simple_items(seed), version: 4), seed)
  search_forgeries(bytes_of(simple_items(seed), version: 1), seed)
  search_forgeries(bytes_of(supply_items(seed), version: 4), seed)
}
