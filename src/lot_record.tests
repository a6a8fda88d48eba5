import random
import ./lots { list_lots }
import ./offers { Offer, PriceBreak }
import /tests/plain
import /tests/samples

fn bytes_of(offers: [Offer]) -> List<u8> { record_of(list_lots(offers), proof_only(offers)) }

fn sample_record() -> List<u8> {
  breaks: List<PriceBreak> = [PriceBreak { quantity: 110, unit_price: 4 }]
  bytes_of([
    Offer { supplier: 66, lead_days: 1, unit_price: 1, stock: 0 },
    Offer { supplier: 77, lead_days: 20, unit_price: 10, setup_fee: 5, pack_size: 25, breaks },
    Offer { supplier: 88, lead_days: 3, unit_price: 9, stock: 300 },
  ])
}

test "the format, worked by hand" {
  expect sample_record() == concat([
    [255],
    [1, 1, 2, 1, 1, 3],     // The lots' widths and count
    [1, 44, 1, 9, 0],       // 1 to 300 at 9
    [25, 100, 0, 10, 1],    // 25 to 100 at 10
    [125, 0, 0, 4, 1],      // 125 or more at 4
    [1, 1, 1, 1, 1, 1, 2],  // The terms' widths and count
    [2, 88, 3, 0, 1],
    [1, 77, 20, 5, 25],
    [3, 13, 13],  // The keys of the lead days, the firsts and the lasts
    [1, 14, 23],
    [28, 22, 247],
  ])
}

test "a record with a first of 0, part of a pack, stray terms or a pack of 0 is refused" {
  size = sample_record().size
  var bytes = concat([sample_record(), [0; padding + 1]])
  expect is_searchable(bytes, size)
  expect not is_searchable(bytes, size - 1) and not is_searchable(bytes, size + 1)
  (at, byte) = each((7, 0), (13, 101), (11, 2), (33, 0))
  bytes[at] = u8(byte)
  expect not is_searchable(bytes, size)
}

test "a lookup agrees with pricing every offer" (seed: Int) {
  var rng = random.new(seed)
  offers = samples.crowded_supply(edit rng)
  bytes = concat([bytes_of(offers), [each(u8(0), 0xff); overrun]])
  for deadline in -1..=samples.crowded_days + 1 {
    for quantity in 1..=samples.crowded_stock + 10 {
      expect lookup(bytes, quantity, deadline) == plain.answer(offers, quantity, deadline)
    }
  }
}
