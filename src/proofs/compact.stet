// What a compact record means, and why searching it gives the right answer.

part of compact

// The format again, a piece at a time. Here `bytes` always starts at the record.

spec fn byte_at(bytes: [u8], at: Int) -> Int { bytes.get(at) else 0 }
spec fn pair_at(bytes: [u8], at: Int) -> Int { byte_at(bytes, at) + 256 * byte_at(bytes, at + 1) }

spec fn count_in(bytes: [u8]) -> Int { byte_at(bytes, 0) }

spec data Stored { first_day: Int, bargain_end_day: Int, start: Int, unit_price: Int, winner: Int }

spec fn piece_in(bytes: [u8], piece: Int) -> Stored {
  count = count_in(bytes)
  Stored {
    first_day: byte_at(bytes, 1 + piece),
    bargain_end_day: byte_at(bytes, 1 + count + piece),
    start: pair_at(bytes, 1 + 2 * count + 2 * piece),
    unit_price: pair_at(bytes, 1 + 4 * count + 2 * piece),
    winner: byte_at(bytes, 1 + 6 * count + piece),
  }
}

spec data Terms { setup_fee: Int, supplier: Int, position: Int, lead_days: Int }

spec fn terms_at(bytes: [u8], at: Int) -> Terms {
  Terms {
    setup_fee: pair_at(bytes, at),
    supplier: pair_at(bytes, at + 2),
    position: byte_at(bytes, at + 4),
    lead_days: byte_at(bytes, at + 5),
  }
}

spec fn terms_in(bytes: [u8], piece: Int) -> Terms {
  terms_at(bytes, 1 + piece_size * count_in(bytes) + 2 * piece_in(bytes, piece).winner)
}

spec fn is_sound_piece(bytes: [u8], piece: Int, winners_size: Int) -> Bool {
  stored = piece_in(bytes, piece)
  stored.start != 0 and 2 * stored.winner < winners_size and stored.winner % winner_step == 0
}

// The record has `size` bytes, and each of its pieces has a start and one of its winners.
pub spec fn is_sound(bytes: [u8], size: Int) -> Bool {
  count = count_in(bytes)
  winners_size = size - 1 - piece_size * count
  size <= bytes.size
    and 0 <= winners_size <= winner_size * min(count, max_winners)
    and winners_size % winner_size == 0
    and every piece in 0..count { is_sound_piece(bytes, piece, winners_size) }
}

// Whatever a search reads is in the bytes.
pub spec fn can_search(bytes: [u8]) -> Bool {
  bytes.size >= reach and every piece in 0..count_in(bytes) {
    1 + piece_size * count_in(bytes) + 2 * piece_in(bytes, piece).winner + winner_size <= bytes.size
  }
}

spec fn seen_piece(bytes: [u8], piece: Int, day: Int) -> Seen {
  stored = piece_in(bytes, piece)
  Seen {
    start: stored.start,
    unit_price: stored.unit_price,
    offer: terms_in(bytes, piece).position,
    place: piece,
    is_live: stored.first_day <= day,
    is_marked: day < stored.bargain_end_day,
  }
}

spec fn seen_in(bytes: [u8], day: Int) -> [Seen] {
  range_list(0, count_in(bytes)).map(piece => seen_piece(bytes, piece, day))
}

spec fn are_terms_of(terms: Terms, offers: [Offer]) -> Bool {
  offers.get(terms.position) is some(offer)
    and terms.setup_fee == offer.setup_fee
    and terms.supplier == offer.supplier
    and terms.lead_days == offer.lead_days
}

// The record has the envelopes of these offers.
pub spec fn holds(bytes: [u8], offers: [Offer]) -> Bool {
  opaque

  (every piece in 0..count_in(bytes) { are_terms_of(terms_in(bytes, piece), offers) })
    and every deadline in Int.min_value()..=Int.max_value() {
      serves(seen_in(bytes, min(deadline, max_days)), offers, deadline)
    }
}

// Searching

spec fn is_reached(bytes: [u8], piece: Int, quantity: Int, day: Int) -> Bool {
  stored = piece_in(bytes, piece)
  0 <= piece < count_in(bytes) and stored.first_day <= day and stored.start <= quantity
}

spec fn is_ahead(bytes: [u8], piece: Int, quantity: Int, day: Int) -> Bool {
  stored = piece_in(bytes, piece)
  0 <= piece < count_in(bytes)
    and stored.first_day <= day < stored.bargain_end_day
    and stored.start > quantity
}

// In these, -1 stands for no piece.
spec fn is_first(bytes: [u8], quantity: Int, day: Int, end: Int, found: Int) -> Bool {
  (found == -1 or (found < end and is_reached(bytes, found, quantity, day)))
    and every piece in 0..end {
      not is_reached(bytes, piece, quantity, day) or 0 <= found <= piece
    }
}

spec fn is_last(bytes: [u8], quantity: Int, day: Int, end: Int, found: Int) -> Bool {
  (found == -1 or (found < end and is_ahead(bytes, found, quantity, day)))
    and every piece in 0..end { not is_ahead(bytes, piece, quantity, day) or piece <= found }
}

spec fn cheapest_in(bytes: [u8], quantity: Int, day: Int) -> Int {
  opaque

  claim is_first(bytes, quantity, day, count_in(bytes), result)

  var found = -1
  for piece in 0..count_in(bytes) {
    invariant is_first(bytes, quantity, day, piece, found)

    if found == -1 and is_reached(bytes, piece, quantity, day) { found = piece }
  }

  found
}

spec fn bargain_in(bytes: [u8], quantity: Int, day: Int) -> Int {
  opaque

  claim is_last(bytes, quantity, day, count_in(bytes), result)

  var found = -1
  for piece in 0..count_in(bytes) {
    invariant is_last(bytes, quantity, day, piece, found)

    if is_ahead(bytes, piece, quantity, day) { found = piece }
  }

  found
}

spec fn is_order_of(bytes: [u8], piece: Int, quantity: Int, order: Order) -> Bool {
  terms = terms_in(bytes, piece)
  order.offer == terms.position
    and order.supplier == terms.supplier
    and order.lead_days == terms.lead_days
    and order.quantity == quantity
    and order.total == terms.setup_fee + piece_in(bytes, piece).unit_price * quantity
}

// The answer that a plain search of the record gives, whatever its bytes are.
pub spec fn is_answer_in(bytes: [u8], quantity: Int, deadline: Int, answer: Answer) -> Bool {
  cheapest = cheapest_in(bytes, quantity, min(deadline, max_days))
  bargain = bargain_in(bytes, quantity, min(deadline, max_days))
  far = piece_in(bytes, bargain)
  match answer {
    :unavailable => cheapest == -1 and bargain == -1
    :exact(order) => cheapest >= 0
      and is_order_of(bytes, cheapest, quantity, order)
      and (bargain == -1
        or order.total <= terms_in(bytes, bargain).setup_fee + far.unit_price * far.start)
    :cheaper_with_extra(order, extra) => cheapest >= 0
      and is_order_of(bytes, cheapest, quantity, order)
      and bargain >= 0
      and is_order_of(bytes, bargain, far.start, extra)
      and extra.total < order.total
    :only_with_extra(extra) =>
      cheapest == -1 and bargain >= 0 and is_order_of(bytes, bargain, far.start, extra)
    :short(_) => false
  }
}

// What `Compact.search` says of the 64 pieces that begin at `from`.
spec fn finds(
  bytes: [u8],
  from: Int,
  quantity: Int,
  day: Int,
  from_first: Int,
  from_last: Int,
) -> Bool {
  (from_first == 64 or is_reached(bytes, from + from_first, quantity, day))
    and (from_last == 64 or is_ahead(bytes, from + 63 - from_last, quantity, day))
    and (every piece in from..from + from_first { not is_reached(bytes, piece, quantity, day) })
    and every piece in from + 64 - from_last..from + 64 {
      not is_ahead(bytes, piece, quantity, day)
    }
}

proof fn low_bits_are(count: Int) {
  require 0 <= count <= 64

  claim every k in 0..64 { has_bit(low_bits[count], k) == (k < count) }
}

proof fn masks_find(bytes: [u8], from: Int, quantity: Int, day: Int, behind: u64, ahead: u64) {
  require every k in 0..64 {
    has_bit(behind, k) == is_reached(bytes, from + k, quantity, day)
  }

  require every k in 0..64 {
    has_bit(ahead, k) == is_ahead(bytes, from + k, quantity, day)
  }

  claim finds(bytes, from, quantity, day, behind.trailing_zeros(), ahead.leading_zeros())
}

spec fn order_of(bytes: [u8], piece: Int, quantity: Quantity) -> Order? {
  claim if piece == -1 {
    result is none
  } else {
    result is some(order) and is_order_of(bytes, piece, quantity, order)
  }

  if piece == -1 { return none }
  terms = terms_in(bytes, piece)
  Order {
    offer: terms.position,
    supplier: terms.supplier,
    lead_days: terms.lead_days,
    quantity,
    total: total_cost(terms.setup_fee, piece_in(bytes, piece).unit_price, quantity),
  }
}

pub proof fn answer_is_right(
  bytes: [u8],
  offers: [Offer],
  quantity: Quantity,
  deadline: Int,
  answer: Answer,
) {
  require Int.min_value() <= deadline <= Int.max_value()
  require holds(bytes, offers), are_simple(offers), is_answer_in(bytes, quantity, deadline, answer)

  claim is_right(answer, offers, quantity, deadline)

  day = min(deadline, max_days)
  seen = seen_in(bytes, day)
  (cheapest, bargain) = (cheapest_in(bytes, quantity, day), bargain_in(bytes, quantity, day))
  exact = order_of(bytes, cheapest, quantity)
  extra = order_of(bytes, bargain, max(1, piece_in(bytes, bargain).start))
  prove every piece in 0..seen.size {
    seen[piece].place == piece
      and model.is_reached(seen[piece], quantity) == is_reached(bytes, piece, quantity, day)
      and model.is_ahead(seen[piece], quantity) == is_ahead(bytes, piece, quantity, day)
  }

  prove exact is not some(order) or model.is_on(offers, seen[cheapest], order, quantity)
  model.search_is_right(seen, offers, quantity, deadline, exact, extra)
}

// Only the record's own bytes matter.
pub proof fn moves(bytes: [u8], others: [u8], size: Int, offers: [Offer]) {
  require is_sound(bytes, size),
    size <= others.size,
    every at in 0..size { others[at] == bytes[at] }

  claim is_sound(others, size) and (holds(others, offers) or not holds(bytes, offers))

  prove every day in Int.min_value()..=max_days { seen_in(others, day) == seen_in(bytes, day) }
}

pub proof fn reach_is_enough(bytes: [u8], near: [u8], quantity: Int, deadline: Int) {
  require bytes.size >= reach, near == bytes[..reach], count_in(bytes) <= pieces_at_once

  claim every answer: Answer {
    is_answer_in(near, quantity, deadline, answer)
      == is_answer_in(bytes, quantity, deadline, answer)
  }

  prove every piece in 0..count_in(bytes) {
    piece_in(near, piece) == piece_in(bytes, piece)
      and terms_in(near, piece) == terms_in(bytes, piece)
  }
}
