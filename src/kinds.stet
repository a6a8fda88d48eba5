// The three kinds of record, and the marks that tell them apart in a block.
//
//   a compact record  has no mark, and begins with its count of pieces (src/compact.stet)
//   a general record  follows `not_compact` (src/record.stet)
//   a limited record  follows `not_compact` too, and begins with `limited.mark` (src/limited.stet)

import ./limited

// No compact record has this many pieces.
pub const not_compact: u8 = 255

// Each case has where the record itself starts, which is after any `not_compact`.
pub type Record = compact(Size) | general(Size) | limited(Size)

// The record of the item whose bytes begin at `start`.
pub inline fn record_at(block: [u8], start: Size, has_marks: Bool) -> Record {
  proved require not has_marks or start + 1 < block.size

  claim never panics

  if not has_marks { return :general(start) }
  if block[start] != not_compact { return :compact(start) }
  if block[start + 1] == limited.mark { :limited(start + 1) } else { :general(start + 1) }
}
