// Pins the bytes of each version of the format, so that what was saved goes on loading.

import cheapest { Catalog, Offer }
import codec
import ./blocks {
  block_around, bytes_of, record_of, records_in, simple_items, supply_items, with_matching_checksum,
}
import ./plain
import ./samples

test "these tests write version 1 just as the old package did" {
  saved = [
    "434845415053543111111101040605000203040101090a10130404050515113a320303030002000103000402",
    "04020003040700020401020002030404131b0012240000000031784003010101f5fb01841eb7f0e306b70201",
    "01516d9a5b3af4f000643c0b5af5fb0144fb0411111101030303000102010204010103030707030201000102",
    "0001020001020001020001040841456b90000000000000000400000000000000834bd530",
  ]

  expect bytes_of(simple_items(1), version: 1) == codec.from_hex(saved.join(""))
}

// Joins the hex of what comes before a block's zeros and after them.
fn saved_block(records: [Str], end: Str) -> List<u8> {
  codec.from_hex(records.join("") + "00".repeat(1024) + end) else panic("that isn't hex")
}

fn expect_loads(saved: [u8], items: [List<Offer>]) {
  catalog = Catalog.from_bytes(saved)
  expect catalog.size == items.size and catalog.bytes() == saved
  for item, offers in items {
    for quantity in 1..=samples.crowded_stock + 2 {
      deadline = quantity % 6
      expect catalog.lookup(item, quantity, deadline) == plain.answer(offers, quantity, deadline)
    }
  }
}

test "items without stocks or packs get the records that version 2 gave them" {
  records = [
    "434845415053543206040304040002ffff04ff0304130010000a000100090001000000020000000300030003",
    "0000030006090c2400020007040000040003031200010004041300000002001b000200000200ff3178400301",
    "0101f5fb01841eb7f0e306b7020101516d9a5b3af4f000643c0b5af5fb0144fb0403020100ffffff04000200",
    "0100010002000300000306040002000202010001000101000000000000",
  ]

  saved = saved_block(records, "49012728a1040000000000000400000000000000c8abada7")
  expect_loads(saved, simple_items(1))
  expect bytes_of(simple_items(1), version: 2) == saved
  expect records_in(saved, version: 2) is some(kept)
    and records_in(bytes_of(simple_items(1), version: 4), version: 4) == kept
}

test "items with stocks and packs that version 3 saved keep their answers and their bytes" {
  records = [
    "4348454150535433ffff01010101010b01040300161600010b140200030f040205080600010e020318180101",
    "151e01040a220505190004062300070001010101010107060402000102030314020003011003050302220101",
    "030424010704010e0103040326010203020102020304010302010d090305010e0d090e10040d0d0b080b0e0f",
    "10f7f7ffff000101010100010101010100ffff0105080501020300000000fbffffffffffff7f059a1b0c0200",
    "f5259e30bf00000000000000004e0300000001010108030505020311c4bd03e67456005c0000ffff01000003",
    "0000000002b70f9ff10c8a12041c610e9ea36d3c06f5259e30bf154b0399f7f7",
  ]

  saved = saved_block(records, "7f0d0167fc0400000000000004000000000000006402b181")
  expect_loads(saved, supply_items(3))
}

test "items with stocks and packs are saved in version 4 as they were when this was written" {
  records = [
    "43484541505354341005000000000000ffff01010101010b01040300161600010b140200030f040205080600",
    "18180101090a0203151e01040a22050519000406230007000101010101010706040200010203031402000301",
    "1003050302220101030424010704010e0103040326010203020102030204010302010d0903050e080d090e10",
    "040d0d0b080e090f10f7f70000ffff0105080501020300000000fbffffffffffff7f059a1b0c0200f5259e30",
    "bf00000000000000004e0300000001010108030505020311c4bd03e67456005c0000ffff0100000300000000",
    "02b70f9ff10c8a12041c610e9ea36d3c06f5259e30bf154b0399f7f7",
  ]

  saved = saved_block(records, "7f010167f8040000000000000400000000000000665196dd")
  expect bytes_of(supply_items(3), version: 4) == saved
  expect block_around(supply_items(3).map(record_of), version: 4) == saved
}

test "a new block is in version 4, with or without a stock, a pack or a waived fee" {
  plain_offer = Offer { supplier: 1, lead_days: 2, unit_price: 3 }
  offer = each(
    plain_offer,
    Offer { ..plain_offer, stock: 9 },
    Offer { ..plain_offer, pack_size: 2 },
    Offer { ..plain_offer, setup_fee: 1, fee_waived_from: 9 },
  )

  var items = List.filled(2100, List.filled(1, plain_offer))
  items[each(0, 100, 2099)] = [plain_offer, offer]
  bytes = bytes_of(items, version: 4)
  expect bytes.starts_with("CHEAPST4")
  expect Catalog.from_bytes(bytes).size == 2100
}

test "version 4 of the format, worked by hand" {
  expected = concat([
    "CHEAPST4",
    [0x28, 4, 0, 0, 0, 0, 0, 0],  // The block's size
    [0, 0],                       // Two records without offers
    [0; 1024],
    [1, 1],                       // Their sizes
    [0x12, 4, 0, 0, 0, 0, 0, 0],  // Where the sizes start
    [2, 0, 0, 0, 0, 0, 0, 0],     // The number of items
    [0, 0, 0, 0],
  ])

  expect bytes_of([[], []], version: 4) == with_matching_checksum(expected)
}

test "version 1 of the format, worked by hand" {
  expected = concat([
    "CHEAPST1",
    [0, 0, 0, 0, 0, 0, 0, 0],   // Two records without offers
    [8, 12],                    // The index
    [16, 0, 0, 0, 0, 0, 0, 0],  // Where the index starts
    [2, 0, 0, 0, 0, 0, 0, 0],   // The number of items
    [0, 0, 0, 0],
  ])

  expect bytes_of([[], []], version: 1) == with_matching_checksum(expected)
}
