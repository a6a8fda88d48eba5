import random
import ./kinds { Record, record_at }
import /tests/samples

// The claims allow any kind, but a compact record is several times faster to build and search.
fn record_for(offers: [Offer]) -> Record {
  var drafts = Drafts(), envelopes = Envelopes(), scratch = Scratch(), out = List<u8>()
  draft = drafts.add(offers, edit envelopes)
  expect drafts.general_records.is_empty() == (draft is not :general(_, _))
  drafts.write(edit out, draft, proof_only(offers), edit scratch)
  record_at(concat([out, [0]]), 0, has_marks: true)
}

const cheap = Offer { supplier: 1, lead_days: 3, unit_price: 100 }
const costly = Offer { ..cheap, unit_price: 70_000 }
const sold_out = Offer { ..cheap, stock: 0 }

test "an ordinary item gets a compact record" {
  var rng = random.new(1)
  for _ in 0..50 {
    for offers in [samples.part(edit rng), samples.market(edit rng)] {
      expect record_for(offers) is :compact(_)
    }
  }
}

test "an item gets a general record if it has too many winners, or one with a large number" {
  expect record_for(samples.layered(85, 1)) is :compact(_)
  expect record_for(samples.layered(86, 1)) is :general(_)
  expect record_for([costly]) is :general(_)
}

test "an item gets a lot record if a winner has a stock, a pack or a waiver" {
  winner = each(
    Offer { ..cheap, stock: 9 },
    Offer { ..cheap, pack_size: 2 },
    Offer { ..cheap, setup_fee: 1, fee_waived_from: 900 },
  )

  expect record_for([winner]) is :lots(_)
}

test "a loser doesn't decide the kind of record, unless a lot record is smaller" {
  expect record_for([each(costly, sold_out), cheap]) is :compact(_)
  expect record_for([sold_out, costly]) is :general(_)
  expect record_for(samples.sawtooth(60) + [sold_out]) is :lots(_)
}
