// The three kinds of record, and the marks that tell them apart in a block. src/choice.stet says
// which kind an item gets.
//
//   a compact record  has no mark, and begins with its count of pieces (src/compact.stet)
//   a general record  follows `not_compact` (src/general.stet)
//   a lot record      follows it too, and begins with `lot_record.mark` (src/lot_record.stet)

part proofs/kinds

import ./compact
import ./deadlines { Envelopes }
import ./general
import ./lot_record
import ./lots { Lot, are_lots_of }
import ./offers { Offer }
import ./proofs/simple { are_simple }
import ./substitutes { stand_for }

// No compact record has this many pieces.
pub const not_compact: u8 = 255

// Each case has where the record itself starts, which is after any `not_compact`.
pub type Record = compact(Size) | general(Size) | lots(Size)

// The record of the item whose bytes begin at `start`.
pub inline fn record_at(block: [u8], start: Size, has_marks: Bool) -> Record {
  proved require not has_marks or start + 1 < block.size

  claim never panics

  if not has_marks { return :general(start) }
  if block[start] != not_compact { return :compact(start) }
  if block[start + 1] == lot_record.mark { :lots(start + 1) } else { :general(start + 1) }
}

pub fn write_general(edit out: List<u8>, offers: [Offer], envelopes: Envelopes) {
  proved require envelopes.are_of(offers)

  claim (old out).is_prefix_of(out) and is_general(out[old out.size..], offers)

  out.push(not_compact)
  general.write(edit out, offers, envelopes)
  proof general.moves(
    out,
    old out.size + 1,
    out[old out.size..],
    1,
    out.size - old out.size - 1,
    offers,
  )
}

pub fn write_lot_record(edit out: List<u8>, take lots: List<Lot>, offers: ProofOnly<List<Offer>>) {
  proved require are_lots_of(lots, offers)

  claim (old out).is_prefix_of(out) and is_record(out[old out.size..], offers)

  out.push(not_compact)
  out.append(lot_record.record_of(lots, offers))
}
