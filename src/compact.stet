// A narrow item's envelopes as bytes, and the search in them. A compact record has, in this order:
//
//   1 byte         how many pieces there are, which are in the order that src/sweep.stet gives
//   for each piece 1 byte, its first day
//   for each piece 1 byte, the day on which it stops being a bargain
//   for each piece 2 bytes, its start
//   for each piece 2 bytes, its unit price
//   for each piece 1 byte, where its offer is among the winners, counted in pairs of bytes
//   for each winner 2 bytes of setup fee, 2 of supplier, 1 of position and 1 of lead days
//
// A lookup compares its quantity and deadline with 64 pieces at once. Of those that it has reached
// in both, the first is the cheapest. The last bargain that starts past its quantity is the best
// way to order extra.
//
// In a large catalog a lookup mostly waits for memory. The processor starts the caller's next few
// lookups meanwhile, but only if each has few instructions that wait, so those count for a lot.

part proofs/compact, proofs/compact_writing

import masks
import cpu/simd512
import ./narrow { NarrowItem, NarrowOffer, max_days, top_quantity }
import ./offers { Answer, Offer, Order, Quantity, total_cost }
import ./proofs/model { Seen, serves }
import ./proofs/simple { are_simple }
import ./rules { is_right }
import ./sweep { NarrowPiece, Sweep, head, max_pieces, pieces_are_sound, pieces_serve }

const piece_size = 7
const winner_size = 6
const winner_step = winner_size / 2
const max_winners = 255 / winner_step

const pieces_at_once = 64

// A search may read this many bytes from a record's start, though it ignores those past its end.
pub const reach = 1024

// `bytes` starts at the record, and goes on past its end.
data Compact { bytes: [u8], count: u8 }

inline fn Compact.first_day(self, piece: Size) -> u8 { @bytes[1 + piece] }
inline fn Compact.bargain_end_day(self, piece: Size) -> u8 { @bytes[1 + Int(@count) + piece] }

inline fn Compact.start(self, piece: Size) -> u16 {
  @bytes.load_le16(1 + 2 * Int(@count) + 2 * piece)
}

inline fn Compact.unit_price(self, piece: Size) -> u16 {
  @bytes.load_le16(1 + 4 * Int(@count) + 2 * piece)
}

inline fn Compact.winner(self, piece: Size) -> u8 { @bytes[1 + 6 * Int(@count) + piece] }

// Appends the record of the sweep's pieces, which have to be this item's. Returns false, and
// appends nothing, if there are too many winners.
pub fn write(edit out: List<u8>, item: NarrowItem, sweep: Sweep) -> Bool {
  proved require item.is_faithful() and sweep.is_of(item.source)

  claim out.size >= old out.size
    and out[..old out.size] == old out
    and (result or out.size == old out.size)
  claim if result { is_record(out[old out.size..], item.source) }

  proof pieces_are_sound(sweep, item.source)
  (start, count) = (out.size, Int(sweep.piece_count()))
  winners_start = 1 + piece_size * count
  out.grow_by(winners_start + winner_size * count, 0)
  var winners = [u8(0); 256]
  winner_count = put_pieces(edit out[start..], sweep, edit winners)
  if winner_count > max_winners {
    out.truncate(start)
    return false
  }

  spec with_pieces = out[start..]
  put_winners(edit out[start..], count, item.offers, winners[..winner_count])
  spec whole = out[start..]
  size = winners_start + winner_size * Int(winner_count)
  proof parts_are_whole(with_pieces, whole, item, sweep, winners[..winner_count])
  out.truncate(start + size)
  proof moves(whole, out[start..], size, item.source)
  true
}

// Lists the positions of the offers that have a piece, and returns how many there are.
inline fn put_pieces(edit record: [u8], sweep: Sweep, edit winners: [u8; 256]) -> u8 {
  proved require sweep.piece_count() <= max_pieces
    and record.size > piece_size * Int(sweep.piece_count())

  claim record.size == old record.size and result <= sweep.piece_count() == record[0]
  claim has_pieces(record, sweep, winners[..result], sweep.piece_count())

  count = Int(sweep.piece_count())
  record[0] = u8(count)

  // Offers are numbered as their first pieces come up, without a branch on whether one has.
  var numbers = [u8.max_value(); 256], winner_count: u8 = 0, reached = head
  for at in 0..count {
    invariant reached == sweep.number_at(at - 1) and winner_count <= at and record[0] == count
    invariant every offer, number in numbers {
      number == 255 or (number < winner_count and winners[number] == offer)
    }

    invariant has_pieces(record, sweep, winners[..winner_count], at)

    piece = sweep.next_piece(edit reached)
    number = min(numbers[piece.offer], winner_count)
    numbers[piece.offer] = number
    winners[number] = piece.offer
    winner_count += u8(Int(number == winner_count))

    record[1 + at] = piece.first_day
    record[1 + count + at] = piece.bargain_end_day
    record.store_le16(1 + 2 * count + 2 * at, piece.start)
    record.store_le16(1 + 4 * count + 2 * at, piece.unit_price)
    record[1 + 6 * count + at] = number
  }

  winner_count
}

inline fn put_winners(edit record: [u8], count: Size, offers: [NarrowOffer], winners: [u8]) {
  spec winners_start = 1 + piece_size * count
  proved require record.size >= winners_start + winner_size * winners.size
    and winners.size <= max_winners
  proved require every position in winners { position < offers.size }
  proved require every at in 1 + 6 * count..winners_start { record[at] < winners.size }

  claim is_scaled(old record, record, count, count)
  claim has_winners(record, winners_start, offers, winners)

  for piece in 0..count { record[1 + 6 * count + piece] *= winner_step }

  for number, position in winners {
    (offer, at) = (offers[position], 1 + piece_size * count + winner_size * number)
    record.store_le16(at, offer.setup_fee)
    record.store_le16(at + 2, offer.supplier)
    record[at + 4] = position
    record[at + 5] = offer.lead_days
  }
}

// Whether start..end is a record whose pieces all have a start and one of its own winners. It can't
// tell whether the prices are the suppliers' own.
pub simd fn is_searchable(bytes: [u8], start: Size, end: Size) -> Bool {
  require start < end, end + reach <= bytes.size

  claim never panics
  claim result == is_sound(bytes[start..], end - start)

  count = Int(bytes[start])
  winners_size = end - start - 1 - piece_size * count
  if not (0 <= winners_size <= winner_size * min(count, max_winners))
      or winners_size % winner_size != 0 {
    return false
  }

  winners_end = u8(winners_size / 2)
  record = Compact { bytes: bytes[start..], count: u8(count) }
  for from in 0..count by pieces_at_once {
    starts = record.bytes[1 + 2 * count + 2 * from..][..2 * pieces_at_once]
    winners = record.bytes[1 + 6 * count + from..][..pieces_at_once]
    zeros = masks.bitmask_x64(k => starts.load_le16(2 * k) == 0)
    strays = masks.bitmask_x64(k => (winners[k] >= winners_end) | (winners[k] % winner_step != 0))
    bad = (zeros | strays) & low_bits[min(count - from, pieces_at_once)]
    proof low_bits_are(min(count - from, pieces_at_once))
    prove every k in 0..64 {
      has_bit(bad, k)
        == (from + k < count and not is_sound_piece(record.bytes, from + k, winners_size))
    }

    if bad != 0 { return false }
  }

  true
}

const low_bits = all_low_bits()

fn all_low_bits() -> [u64; pieces_at_once + 1] {
  var all = [u64(0); pieces_at_once + 1]
  for count in 1..=pieces_at_once { all[count] = all[count - 1] << 1 | 1 }
  all
}

// How far a piece is from one end of 64, or 64 if there's none.
type Distance = Int where 0 <= it <= pieces_at_once

// Searches the 64 pieces that begin at `from`. Returns how far the cheapest is from the first of
// them, and how far the best bargain is from the last.
inline fn Compact.search(self, from: Size, quantity: u16, deadline: u8) -> (Distance, Distance) {
  proved require @bytes.size == reach and @count == @bytes[0] and from <= min(@count, 192)

  claim never panics
  claim finds(@bytes, from, quantity, deadline, result.0, result.1)

  reached = masks.bitmask_x64(k => @start(from + k) <= quantity)
  in_time = masks.bitmask_x64(k => @first_day(from + k) <= deadline)
    & low_bits[min(@count - from, pieces_at_once)]
  bargains = masks.bitmask_x64(k => deadline < @bargain_end_day(from + k))
  (behind, ahead) = (reached & in_time, ~reached & in_time & bargains)
  proof low_bits_are(min(@count - from, pieces_at_once))

  proof masks_find(@bytes, from, quantity, deadline, behind, ahead)
  (behind.trailing_zeros(), ahead.leading_zeros())
}

simd fn search_few(bytes: [u8], count: u8, quantity: u16, deadline: u8) -> (Distance, Distance) {
  require bytes.size == reach, count <= pieces_at_once
  proved require count == bytes[0]

  claim finds(bytes, 0, quantity, deadline, result.0, result.1)

  simd512.enable()
  Compact { bytes, count }.search(0, quantity, deadline)
}

inline fn Compact.order(self, piece: Size, quantity: Quantity) -> Order {
  proved require @bytes.size > 0 and @count == @bytes[0]

  claim is_order_of(@bytes, piece, quantity, result)

  at = 1 + piece_size * Int(@count) + 2 * Int(@winner(piece))
  Order {
    offer: @bytes[at + 4],
    supplier: @bytes.load_le16(at + 2),
    lead_days: @bytes[at + 5],
    quantity,
    total: total_cost(@bytes.load_le16(at), @unit_price(piece), quantity),
  }
}

// Whether `lookup_quickly` can answer this, in a record that begins with `first_byte`.
pub inline fn is_quick(first_byte: u8, quantity: Quantity, deadline: Int) -> Bool {
  quantity <= top_quantity and deadline >= 0 and first_byte <= pieces_at_once
}

// The same as `lookup`, in fewer instructions.
pub inline fn lookup_quickly(bytes: [u8], quantity: Quantity, deadline: Int) -> Answer {
  require bytes.size == reach, is_quick(bytes[0], quantity, deadline)
  proved require bytes.size == reach, is_quick(bytes[0], quantity, deadline)

  claim never panics
  claim is_answer_in(bytes, quantity, deadline, result)
  claim same as lookup

  record = Compact { bytes, count: bytes[0] }
  (cheapest, from_last) =
    search_few(bytes, record.count, u16(quantity), u8(min(deadline, max_days)))
  prove bargain_in(bytes, quantity, min(deadline, max_days)) == pieces_at_once - 1 - from_last
  if from_last == pieces_at_once {
    if cheapest == pieces_at_once { return :unavailable }
    return :exact(record.order(cheapest, u16(quantity)))
  }

  bargain = pieces_at_once - 1 - from_last
  extra = record.order(bargain, record.start(bargain))
  if cheapest == pieces_at_once { return :only_with_extra(extra) }
  Answer.of(record.order(cheapest, u16(quantity)), extra)
}

// Searches the record at the start of `bytes`, which `write` wrote or `is_searchable` accepted.
pub simd fn lookup(bytes: [u8], quantity: Quantity, deadline: Int) -> Answer {
  proved require can_search(bytes)

  claim never panics
  claim terminates
  claim is_answer_in(bytes, quantity, deadline, result)

  simd512.enable()
  if deadline < 0 { return :unavailable }

  // No piece starts after these, so a larger quantity or deadline reaches the same ones.
  (narrow_quantity, day) = (u16(min(quantity, top_quantity)), u8(min(deadline, max_days)))
  record = Compact { bytes, count: bytes[0] }
  var cheapest: Size? = none, bargain: Size? = none
  for from in 0..Int(record.count) by pieces_at_once {
    invariant is_first(bytes, quantity, day, min(from, record.count), cheapest else -1)
    invariant is_last(bytes, quantity, day, min(from, record.count), bargain else -1)

    (from_first, from_last) =
      Compact { ..record, bytes: bytes[..reach] }.search(from, narrow_quantity, day)
    prove every piece in from..from + 64 {
      is_reached(bytes, piece, quantity, day)
          == is_reached(bytes[..reach], piece, narrow_quantity, day)
        and is_ahead(bytes, piece, quantity, day)
          == is_ahead(bytes[..reach], piece, narrow_quantity, day)
    }

    if cheapest is none and from_first < pieces_at_once { cheapest = from + from_first }
    if from_last < pieces_at_once { bargain = from + pieces_at_once - 1 - from_last }
  }

  prove cheapest_in(bytes, quantity, day) == (cheapest else -1)
  prove bargain_in(bytes, quantity, day) == (bargain else -1)
  Answer.of(
    cheapest.map(piece => record.order(piece, quantity)),
    bargain.map(piece => record.order(piece, record.start(piece))),
  )
}
