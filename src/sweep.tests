import random
import ./deadlines { Envelopes }
import ./narrow { NarrowItems }
import ./offers { Offer }
import /tests/plain
import /tests/samples

fn Sweep.pieces_of(edit self, offers: [Offer]) -> List<NarrowPiece>? {
  var items = NarrowItems(), pieces = List<NarrowPiece>()
  place = items.add(offers) else panic("it's narrow")
  if not @run(items.get(place)) { return none }
  var number = head
  for _ in 0..Int(@piece_count()) { pieces.push(@next_piece(edit number)) }
  pieces
}

test "the first piece that's reached is the cheapest, on both sides of every crossing" (seed: Int) {
  var rng = random.new(seed), sweep = Sweep(), envelopes = Envelopes()
  for offers in [
    samples.jagged(6, 28, edit rng),
    samples.crowded(edit rng),
    samples.barely_narrow(edit rng),
  ] {
    pieces = sweep.pieces_of(offers) else panic("it has few enough pieces")
    envelopes.rebuild(offers)
    starts = envelopes.pieces.map(piece => Int(piece.start)) + pieces.map(piece => Int(piece.start))
    quantities = Set.of(starts + starts.map(start => max(1, start - 1)) + [Int.max_value()])
    var used = Set<Int>()
    for deadline in Set.of(offers.map(offer => offer.lead_days)) {
      for quantity in quantities {
        found = pieces.find_where(piece => piece.start <= quantity and piece.first_day <= deadline)
        expect found.map(at => Size(pieces[at].offer))
          == plain.best_exact(offers, quantity, deadline)?.offer
        if found is some(at) { used.add(at) }
      }
    }

    // Every piece is cheapest somewhere.
    expect used.size == pieces.size
  }
}

test "ordinary parts aren't left to the slower code" {
  var rng = random.new(1), sweep = Sweep()
  for _ in 0..50 {
    expect sweep.pieces_of(samples.part(edit rng)) is not none
    expect sweep.pieces_of(samples.market(edit rng)) is not none
  }
}

test "it gives up only when the pieces don't fit" {
  var sweep = Sweep()
  for tier_count in [16, 17, 32] {
    expect sweep.pieces_of(samples.layered(2, tier_count))?.size == 2 * tier_count
  }

  expect sweep.pieces_of(samples.layered(1, 33)) is none
  expect sweep.pieces_of(samples.layered(254, 1))?.size == 254
  expect sweep.pieces_of(samples.layered(255, 1)) is none
}
