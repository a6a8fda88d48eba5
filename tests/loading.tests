import cheapest { Builder, Catalog, Offer }
import crc
import random
import ./plain
import ./samples

fn bytes_of(items: [List<Offer>]) -> List<u8> {
  var builder = Builder()
  for offers in items { _ = builder.add_item(offers) }
  catalog = builder.finish()
  copy catalog.bytes()
}

fn sample_items(seed: Int) -> List<List<Offer>> {
  var rng = random.new(seed)
  [samples.crowded(edit rng), [], samples.extreme(edit rng), samples.all_winners(3)]
}

fn with_matching_checksum(take bytes: List<u8>) -> List<u8> {
  end = bytes.size - 4
  bytes.store_le32(end, crc.crc32(0, bytes[..end]))
  bytes
}

test "a loaded catalog gives the same answers" (
  seed: Int,
  quantity: cheapest.Quantity,
  deadline: u8,
) {
  items = sample_items(seed)
  catalog = Catalog.from_bytes(bytes_of(items))
  expect catalog.size == items.size and catalog.bytes() == bytes_of(items)
  for item, offers in items {
    expect catalog.lookup(item, quantity, deadline) == plain.answer(offers, quantity, deadline)
  }
}

test "the block's format, worked by hand" {
  expected = concat([
    "CHEAPST1",
    [0, 0, 0, 0, 0, 0, 0, 0],   // Two records without offers
    [8, 12],                    // The index
    [16, 0, 0, 0, 0, 0, 0, 0],  // Where the index starts
    [2, 0, 0, 0, 0, 0, 0, 0],   // The number of items
    [0, 0, 0, 0],
  ])

  expect bytes_of([[], []]) == with_matching_checksum(expected)
}

test "an empty catalog loads, and so does one with a very large item" {
  expect Catalog.from_bytes(bytes_of([])).size == 0
  expect Catalog.from_bytes(bytes_of([samples.all_winners(600)])).size == 1
}

test "other data and other versions are told apart from damage" {
  expect Catalog.from_bytes([]) fails :not_a_catalog
  expect Catalog.from_bytes(copy "item,supplier,price".bytes) fails :not_a_catalog
  var bytes = bytes_of([])
  bytes[7] = '2'
  expect Catalog.from_bytes(bytes) fails :other_version
}

test "a catalog that's cut short or has a flipped bit is refused" {
  bytes = bytes_of(sample_items(1))
  for at in 8..bytes.size {
    expect Catalog.from_bytes(copy bytes[..at]) fails :damaged
    for bit in 0..8 {
      var flipped = copy bytes
      flipped[at] ^= u8(1) << bit
      expect Catalog.from_bytes(flipped) fails :damaged
    }
  }
}

test "a forged catalog is refused or can be searched, and never causes a panic" (seed: Int) {
  var rng = random.new(seed)
  bytes = bytes_of(sample_items(seed))
  for _ in 0..40 {
    var forged = copy bytes
    for _ in 0..rng.between(1, 3) {
      forged[rng.between(8, bytes.size - 1)] = if rng.chance(0.5) {
        u8(rng.below(10))
      } else {
        u8.wrap(rng.next())
      }
    }

    catalog = Catalog.from_bytes(with_matching_checksum(forged)) catch :damaged { continue }
    for item in 0..catalog.size {
      for quantity in [1, 2, 7, 20, 1 << 30, Int.max_value()] {
        for deadline in [0, 2, 1 << 30, Int.max_value()] {
          _ = catalog.lookup(item, quantity, deadline)
        }
      }
    }
  }
}
