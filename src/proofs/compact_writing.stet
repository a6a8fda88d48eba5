// Why a compact record reads back as it was written.

part of compact

// These bytes are just the record of these offers.
pub spec fn is_record(bytes: [u8], offers: [Offer]) -> Bool {
  is_sound(bytes, bytes.size) and bytes[0] <= max_pieces and holds(bytes, offers)
}

spec fn is_stored(stored: Stored, piece: NarrowPiece) -> Bool {
  stored.first_day == piece.first_day
    and stored.bargain_end_day == piece.bargain_end_day
    and stored.start == piece.start
    and stored.unit_price == piece.unit_price
}

// The first `done` pieces are written, each with its offer's index in `winners`.
spec fn has_pieces(record: [u8], sweep: Sweep, winners: [u8], done: Int) -> Bool {
  (every at in 0..done {
    is_stored(piece_in(record, at), sweep.piece_at(at))
      and winners.get(piece_in(record, at).winner) == sweep.piece_at(at).offer
  })
    and every position in winners {
      any at in 0..done { sweep.piece_at(at).offer == position }
    }
}

// The pieces are as they were, but the first `done` now count their winners in pairs of bytes.
spec fn is_scaled(before: [u8], record: [u8], count: Int, done: Int) -> Bool {
  record.size == before.size > piece_size * count and every at in 0..=piece_size * count {
    record[at]
      == if 1 + 6 * count <= at < 1 + 6 * count + done {
        winner_step * before[at]
      } else {
        Int(before[at])
      }
  }
}

spec fn has_winners(record: [u8], start: Int, offers: [NarrowOffer], winners: [u8]) -> Bool {
  every number, position in winners {
    offers.get(position) is some(offer)
      and terms_at(record, start + winner_size * number) == Terms {
        setup_fee: offer.setup_fee,
        supplier: offer.supplier,
        position,
        lead_days: offer.lead_days,
      }
  }
}

proof fn parts_are_whole(
  with_pieces: [u8],
  record: [u8],
  item: NarrowItem,
  sweep: Sweep,
  winners: [u8],
) {
  spec count = Int(sweep.piece_count())
  spec size = 1 + piece_size * count + winner_size * winners.size

  require item.is_faithful(),
    sweep.is_of(item.source),
    winners.size <= min(count, max_winners),
    size <= record.size
  require count_in(with_pieces) == count, has_pieces(with_pieces, sweep, winners, count)
  require is_scaled(with_pieces, record, count, count),
    has_winners(record, 1 + piece_size * count, item.offers, winners)

  claim is_sound(record, size) and count_in(record) == count and holds(record, item.source)

  pieces_are_sound(sweep, item.source)
  prove count_in(record) == count

  prove every deadline in Int.min_value()..=Int.max_value() {
    serves(seen_in(record, min(deadline, max_days)), item.source, deadline)
  } by {
    pieces_serve(sweep, item.source, seen_in(record, min(deadline, max_days)), deadline)
  }
}
