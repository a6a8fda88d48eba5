import cheapest { Catalog, Offer, Query }
import codec
import crc
import leb128
import random
import /src/compact
import /src/deadlines { Envelopes }
import /src/kinds { not_compact }
import /src/limited
import /src/lots { list_lots }
import /src/packing { put_column, width_of }
import /src/record
import ./plain
import ./samples
import ./tools { catalog_of }

fn bytes_of(items: [List<Offer>]) -> List<u8> { copy catalog_of(items).bytes() }

fn sample_items(seed: Int) -> List<List<Offer>> {
  var rng = random.new(seed)
  [samples.crowded(edit rng), [], samples.extreme(edit rng), samples.all_winners(3)]
}

fn limited_items(seed: Int) -> List<List<Offer>> {
  var rng = random.new(seed)
  sold_out = Offer { supplier: 1, lead_days: 1, unit_price: 1, stock: 0 }
  [samples.crowded_supply(edit rng), [sold_out], [], samples.extreme_supply(edit rng)]
}

fn with_matching_checksum(take bytes: List<u8>) -> List<u8> {
  end = bytes.size - 4
  bytes.store_le32(end, crc.crc32(0, bytes[..end]))
  bytes
}

// Writes version 1 of the format, as the package used to.
fn old_bytes_of(items: [List<Offer>]) -> List<u8> {
  var bytes = copy "CHEAPST1".bytes, starts = List<Size>(), envelopes = Envelopes()
  for offers in items {
    starts.push(bytes.size)
    envelopes.rebuild(offers)
    record.write(edit bytes, offers, envelopes)
  }

  index_start = bytes.size
  put_column(edit bytes, width_of(index_start), starts, start => start)
  bytes.put_le_i64(index_start)
  bytes.put_le_i64(items.size)
  bytes.put_le32(0)
  with_matching_checksum(bytes)
}

test "these tests write version 1 just as the old package did" {
  saved = [
    "434845415053543111111101040605000203040101090a10130404050515113a320303030002000103000402",
    "04020003040700020401020002030404131b0012240000000031784003010101f5fb01841eb7f0e306b70201",
    "01516d9a5b3af4f000643c0b5af5fb0144fb0411111101030303000102010204010103030707030201000102",
    "0001020001020001020001040841456b90000000000000000400000000000000834bd530",
  ]

  expect old_bytes_of(sample_items(1)) == codec.from_hex(saved.join(""))
}

// Joins the hex of what comes before a block's zeros and after them.
fn saved_block(records: [Str], end: Str) -> List<u8> {
  codec.from_hex(records.join("") + "00".repeat(1024) + end) else panic("that isn't hex")
}

fn expect_loads(saved: [u8], items: [List<Offer>]) {
  catalog = Catalog.from_bytes(saved)
  expect catalog.size == items.size and catalog.bytes() == saved
  for item, offers in items {
    for quantity in 1..=samples.crowded_stock + 2 {
      deadline = quantity % 6
      expect catalog.lookup(item, quantity, deadline) == plain.answer(offers, quantity, deadline)
    }
  }
}

fn records_end(bytes: [u8]) -> Int { Int(bytes.load_le64(bytes.size - 20)) - compact.reach }
fn records_in(bytes: [u8]) -> [u8] { bytes[16..records_end(bytes)] }

test "items without stocks or packs get the records that version 2 gave them" {
  records = [
    "434845415053543206040304040002ffff04ff0304130010000a000100090001000000020000000300030003",
    "0000030006090c2400020007040000040003031200010004041300000002001b000200000200ff3178400301",
    "0101f5fb01841eb7f0e306b7020101516d9a5b3af4f000643c0b5af5fb0144fb0403020100ffffff04000200",
    "0100010002000300000306040002000202010001000101000000000000",
  ]

  saved = saved_block(records, "49012728a1040000000000000400000000000000c8abada7")
  expect_loads(saved, sample_items(1))
  expect records_in(bytes_of(sample_items(1))) == saved[8..records_end(saved)]
}

test "items with stocks and packs that version 3 saved keep their answers and their bytes" {
  records = [
    "4348454150535433ffff01010101010b01040300161600010b140200030f040205080600010e020318180101",
    "151e01040a220505190004062300070001010101010107060402000102030314020003011003050302220101",
    "030424010704010e0103040326010203020102020304010302010d090305010e0d090e10040d0d0b080b0e0f",
    "10f7f7ffff000101010100010101010100ffff0105080501020300000000fbffffffffffff7f059a1b0c0200",
    "f5259e30bf00000000000000004e0300000001010108030505020311c4bd03e67456005c0000ffff01000003",
    "0000000002b70f9ff10c8a12041c610e9ea36d3c06f5259e30bf154b0399f7f7",
  ]

  saved = saved_block(records, "7f0d0167fc0400000000000004000000000000006402b181")
  expect_loads(saved, limited_items(3))
}

test "items with stocks and packs are saved as they were when this was written" {
  records = [
    "43484541505354341005000000000000ffff01010101010b01040300161600010b140200030f040205080600",
    "18180101090a0203151e01040a22050519000406230007000101010101010706040200010203031402000301",
    "1003050302220101030424010704010e0103040326010203020102030204010302010d0903050e080d090e10",
    "040d0d0b080e090f10f7f70000ffff0105080501020300000000fbffffffffffff7f059a1b0c0200f5259e30",
    "bf00000000000000004e0300000001010108030505020311c4bd03e67456005c0000ffff0100000300000000",
    "02b70f9ff10c8a12041c610e9ea36d3c06f5259e30bf154b0399f7f7",
  ]

  saved = saved_block(records, "7f010167f8040000000000000400000000000000665196dd")
  expect bytes_of(limited_items(3)) == saved
}

test "a new block is in version 4, with or without a stock, a pack or a waived fee" {
  plain_offer = Offer { supplier: 1, lead_days: 2, unit_price: 3 }
  offer = each(
    plain_offer,
    Offer { ..plain_offer, stock: 9 },
    Offer { ..plain_offer, pack_size: 2 },
    Offer { ..plain_offer, setup_fee: 1, fee_waived_from: 9 },
  )

  var items = List.filled(2100, List.filled(1, plain_offer))
  items[each(0, 100, 2099)] = [plain_offer, offer]
  bytes = bytes_of(items)
  expect bytes.starts_with("CHEAPST4")
  expect Catalog.from_bytes(bytes).size == 2100
}

test "a loaded catalog gives the same answers" (
  seed: Int,
  quantity: cheapest.Quantity,
  deadline: u8,
) {
  items = sample_items(seed)
  for bytes in [bytes_of(items), block_of(items.map(record_of)), old_bytes_of(items)] {
    catalog = Catalog.from_bytes(bytes)
    expect catalog.size == items.size and catalog.bytes() == bytes
    for item, offers in items {
      expected = plain.answer(offers, quantity, deadline)
      expect catalog.lookup(item, quantity, deadline) == expected
      expect catalog.lookup_all([Query { item, quantity, deadline }]) == [expected]
    }
  }
}

test "the block's format, worked by hand" {
  expected = concat([
    "CHEAPST4",
    [0x28, 4, 0, 0, 0, 0, 0, 0],  // The block's size
    [0, 0],                       // Two records without offers
    [0; 1024],
    [1, 1],                       // Their sizes
    [0x12, 4, 0, 0, 0, 0, 0, 0],  // Where the sizes start
    [2, 0, 0, 0, 0, 0, 0, 0],     // The number of items
    [0, 0, 0, 0],
  ])

  expect bytes_of([[], []]) == with_matching_checksum(expected)
}

test "version 1 of the format, worked by hand" {
  expected = concat([
    "CHEAPST1",
    [0, 0, 0, 0, 0, 0, 0, 0],   // Two records without offers
    [8, 12],                    // The index
    [16, 0, 0, 0, 0, 0, 0, 0],  // Where the index starts
    [2, 0, 0, 0, 0, 0, 0, 0],   // The number of items
    [0, 0, 0, 0],
  ])

  expect old_bytes_of([[], []]) == with_matching_checksum(expected)
}

test "an empty catalog loads, and so does one with a very large item" {
  expect Catalog.from_bytes(bytes_of([])).size == 0
  expect Catalog.from_bytes(old_bytes_of([])).size == 0
  expect Catalog.from_bytes(bytes_of([samples.all_winners(600)])).size == 1
}

test "other data and other versions are told apart from damage" {
  expect Catalog.from_bytes([]) fails :not_a_catalog
  expect Catalog.from_bytes(copy "item,supplier,price".bytes) fails :not_a_catalog
  var bytes = bytes_of([])
  bytes[7] = each(u8('0'), '5')
  expect Catalog.from_bytes(bytes) fails :other_version
}

fn refusal_of(bytes: [u8]) -> Text {
  _ = Catalog.from_bytes(bytes) catch failure { return "{failure}" }
  "it loads"
}

test "each refusal is shown in plain words" {
  expect refusal_of("item,supplier,price") == "the bytes aren't a catalog"
  var bytes = bytes_of(sample_items(1))
  bytes[7] = '5'
  expect refusal_of(bytes) == "the catalog is in another version of the format"
  bytes[7] = '3'
  expect refusal_of(bytes) == "the catalog is damaged or incomplete"
}

test "a new catalog is refused if a zero or a second copy is added at its end" {
  bytes = bytes_of(sample_items(1))
  expect Catalog.from_bytes(concat([bytes, [0]])) fails :damaged
  expect Catalog.from_bytes(concat([bytes, bytes])) fails :damaged
}

test "a catalog that's cut short or has a flipped bit is refused" {
  bytes = each(
    bytes_of(sample_items(1)),
    old_bytes_of(sample_items(1)),
    block_of(sample_items(1).map(record_of)),
    bytes_of(limited_items(1)),
  )

  for at in 8..bytes.size {
    expect Catalog.from_bytes(copy bytes[..at]) fails :damaged
    for bit in 0..8 {
      var flipped = copy bytes
      flipped[at] ^= u8(1) << bit
      expect Catalog.from_bytes(flipped) fails :damaged
    }
  }
}

// The second item's suppliers spell out the end of a catalog that has only the first.
fn items_with_false_end() -> List<List<Offer>> {
  spelling = List.filled_by(130, k => Offer {
    supplier: match k {
      41 => 4_492_770_672_640
      42 => 4_294_967_296
      43 => 3_709_787_304_819_163_136
      else => 1 << 62
    },
    lead_days: 3,
    unit_price: 200 - k,
    setup_fee: k * k,
  })

  [[Offer { supplier: 1, lead_days: 3, unit_price: 100 }], spelling]
}

test "a catalog is refused at every cut, even where its offers spell out a catalog's end" {
  items = items_with_false_end()
  bytes = each(bytes_of(items), block_of(items.map(record_of)))
  expect Catalog.from_bytes(bytes).size == 2
  for size in 0..7 {
    expect Catalog.from_bytes(copy bytes[..size]) fails :not_a_catalog
  }

  for size in 7..bytes.size { expect Catalog.from_bytes(copy bytes[..size]) fails :damaged }
}

test "a block that's whole but for the size that it gives is refused" {
  var bytes = bytes_of(sample_items(1))
  bytes.store_le64(8, u64(bytes.size + each(-1, 1, 1 << 32)))
  expect Catalog.from_bytes(with_matching_checksum(bytes)) fails :damaged
}

// Lays out version 2 of the format around these records, whatever they hold.
fn block_of(records: [List<u8>]) -> List<u8> {
  var bytes = concat(["CHEAPST2", records.join([]), [0; compact.reach]])
  sizes_start = bytes.size
  for each in records { leb128.put(edit bytes, u64(each.size)) }
  bytes.put_le_i64(sizes_start)
  bytes.put_le_i64(records.size)
  bytes.put_le32(0)
  with_matching_checksum(bytes)
}

fn record_of(offers: List<Offer>) -> List<u8> { copy records_in(bytes_of([offers])) }

// A block of 4 MB or more is checked by other code, on several cores.
test "a large catalog that's cut short or has a flipped bit is refused" {
  set_time_limit(120s)
  one = record_of(samples.layered(8, 8))
  bytes = block_of(List.filled(9000, one))
  expect bytes.size > 4 << 20
  expect Catalog.from_bytes(bytes).size == 9000
  expect Catalog.from_bytes(copy bytes[..bytes.size - 1]) fails :damaged

  // Only the checksum can notice these: three lead times, the padding and the checksum itself.
  for at in [
    8 + one.size,
    8 + 4500 * one.size,
    8 + 9000 * one.size,
    9 + 9000 * one.size,
    bytes.size,
  ] {
    var flipped = copy bytes
    flipped[at - 1] ^= 1
    expect Catalog.from_bytes(flipped) fails :damaged
  }
}

// Records are checked in shares of 4,096.
test "a record that can't be searched is refused, wherever it is in the catalog" {
  unit_price = each(5, 1 << 40)
  good = record_of([Offer { supplier: 1, lead_days: 2, unit_price }])
  var records = List.filled(8200, good)
  expect Catalog.from_bytes(block_of(records)).size == 8200
  for item in [0, 4095, 4096, 8191, 8192, 8199] {
    records[item].push(0)
    expect Catalog.from_bytes(block_of(records)) fails :damaged
    records[item] = good
  }
}

test "a limited record with about 64 or 128 lots loads, and agrees with pricing every offer" {
  count = each(63, 64, 65, 128, 129)
  offers = samples.all_winners(count).map(offer => Offer {
    ..offer,
    min_order: 1 + offer.supplier * 5 % count,
    stock: 2 * count - offer.supplier,
    pack_size: 1 + offer.supplier % 3,
  })

  lots = list_lots(offers)
  expect lots.size == count
  unpruned = concat([[not_compact], limited.record_of(lots, proof_only(offers))])
  catalog = Catalog.from_bytes(block_of([unpruned]))
  for deadline in [0, count / 2, count] {
    for quantity in 1..=2 * count + 1 {
      expect catalog.lookup(0, quantity, deadline) == plain.answer(offers, quantity, deadline)
    }
  }
}

fn search_forgeries(bytes: [u8], seed: Int) {
  // Most of a small catalog is the zeros after its records, where a change would test little.
  zeros = bytes.find_bytes([0; compact.reach]) else bytes.size
  places = List
    .filled_by(bytes.size, at => at)
    .filter(at => at >= 8 and not (zeros + 16 <= at < zeros + compact.reach - 16))

  var rng = random.new(seed)
  for _ in 0..40 {
    var forged = copy bytes
    for _ in 0..rng.between(1, 3) {
      forged[places[rng.below(places.size)]] = if rng.chance(0.5) {
        u8(rng.below(10))
      } else {
        u8.wrap(rng.next())
      }
    }

    catalog = Catalog.from_bytes(with_matching_checksum(forged)) catch :damaged { continue }
    for item in 0..catalog.size {
      for quantity in [1, 2, 7, 20, 1 << 30, Int.max_value()] {
        for deadline in [0, 2, 1 << 30, Int.max_value()] {
          _ = catalog.lookup(item, quantity, deadline)
        }
      }
    }
  }
}

test "a forged catalog is refused or can be searched, and never causes a panic" (seed: Int) {
  search_forgeries(bytes_of(sample_items(seed)), seed)
  search_forgeries(old_bytes_of(sample_items(seed)), seed)
  search_forgeries(bytes_of(limited_items(seed)), seed)
}
