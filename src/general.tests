import random
import ./offers { PriceBreak }
import /tests/plain
import /tests/samples

fn record_of(offers: [Offer]) -> List<u8> {
  var envelopes = Envelopes(), out = List<u8>()
  envelopes.rebuild(offers)
  write(edit out, offers, envelopes)
  out
}

test "the format, worked by hand" {
  breaks: List<PriceBreak> = [PriceBreak { quantity: 300, unit_price: 4 }]
  record = record_of([
    Offer { supplier: 77, lead_days: 20, unit_price: 10, breaks },
    Offer { supplier: 88, lead_days: 3, unit_price: 9 },
  ])

  expect record == concat([
    [0x11, 0x12, 0x11, 0x00],  // Starts take two bytes, and fees take none.
    [2, 2, 2],                 // The counts
    [3, 20],                   // The deadlines
    [1, 0, 44, 1],             // The starts, 1 and 300
    [0b01, 0b01, 0b11, 0b11],  // Each row's envelope and bargains
    [9, 4, 0, 1],              // The pieces' prices and winners
    [1, 0, 88, 77, 3, 20],     // The winners' positions, suppliers and lead days
  ])
}

test "an item without offers takes four bytes" { expect record_of([]) == [0, 0, 0, 0] }

test "a lookup agrees with pricing every offer" (seed: Int) {
  var rng = random.new(seed)
  offers = samples.crowded(edit rng)
  bytes = concat([[0xff], record_of(offers), [0xff; 8]])
  for deadline in -1..=samples.crowded_days + 1 {
    for quantity in 1..=2 * samples.crowded_quantity {
      expect lookup(bytes, 1, quantity, deadline) == plain.answer(offers, quantity, deadline)
    }
  }
}
