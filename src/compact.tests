import ./narrow { NarrowItems }
import ./offers { Offer, PriceBreak }
import /tests/samples

fn record_of(offers: [Offer]) -> List<u8> {
  var items = NarrowItems(), sweep = Sweep(), out = List<u8>()
  place = items.add(offers) else panic("it's narrow")
  expect sweep.run(items.get(place))
  expect write(edit out, items.get(place), sweep)
  out
}

fn sample_record() -> List<u8> {
  breaks: List<PriceBreak> = [PriceBreak { quantity: 300, unit_price: 4 }]
  record_of([
    Offer { supplier: 77, lead_days: 20, unit_price: 10, setup_fee: 5, breaks },
    Offer { supplier: 88, lead_days: 3, unit_price: 9, min_order: 200 },
  ])
}

test "the format, worked by hand" {
  expect sample_record() == concat([
    [3],
    [20, 3, 20],            // The first days
    [255, 20, 255],         // From day 20, 300 units cost less than 200.
    [44, 1, 200, 0, 1, 0],  // The starts, 300, 200 and 1
    [4, 0, 9, 0, 10, 0],    // The prices
    [0, 3, 0],              // The winners
    [5, 0, 77, 0, 0, 20],
    [0, 0, 88, 0, 1, 3],
  ])
}

test "a record with a wrong count, a start of 0 or a stray winner is refused" {
  size = sample_record().size
  var bytes = concat([sample_record(), [0; reach]])
  expect is_searchable(bytes, 0, size)
  (at, byte) = each((0, 2), (0, 4), (0, 254), (11, 0), (20, 4), (20, 6))
  bytes[at] = u8(byte)
  expect not is_searchable(bytes, 0, size)
}

test "a start of 0 or a stray winner is refused in any of a long record's pieces" {
  record = record_of(samples.layered(84, 3))
  (size, count) = (record.size, Int(record[0]))
  expect count == 252
  bytes = concat([record, [0; reach]])
  expect is_searchable(bytes, 0, size)
  for piece in 0..count {
    var forged = copy bytes
    forged.store_le16(1 + 2 * count + 2 * piece, 0)
    expect not is_searchable(forged, 0, size)
    for winner in [1, 84 * winner_step] {
      forged = copy bytes
      forged[1 + 6 * count + piece] = u8(winner)
      expect not is_searchable(forged, 0, size)
    }
  }
}
