// Why each row of a general item's envelopes serves its deadlines.

part of deadlines

// The order of the offers

spec fn is_delivery_order(offers: [Offer], positions: [Size]) -> Bool {
  positions.size == offers.size
    and (every position in positions { position < offers.size })
    and (every position in 0..offers.size {
      any each in positions { each == position }
    })
    and every later in 0..positions.size {
      every at in 0..later {
        lines.is_added(offers, offers[positions[later]].lead_days, positions[later], positions[at])
      }
    }
}

spec data Turn { day: Int, next: Int }

spec fn turn_of(offers: [Offer], positions: [Size], at: Int) -> Turn {
  if positions.get(at) is some(position) and offers.get(position) is some(offer) {
    Turn { day: offer.lead_days, next: position }
  } else {
    Turn { day: Int.max_value() + 1, next: 0 }
  }
}

// The envelope

spec fn is_lower(envelope: [Piece], offers: [Offer], day: Int, next: Int) -> Bool {
  every quantity in 1..=max_quantity {
    lines.is_lowest(offers, day, next, line_at(envelope, quantity), quantity)
  }
}

spec fn is_envelope(envelope: [Piece], offers: [Offer], day: Int) -> Bool {
  every quantity in 1..=max_quantity {
    lines.is_winning(offers, day, line_at(envelope, quantity), quantity)
  }
}

spec fn all_span(envelope: [Piece], offers: [Offer], day: Int) -> Bool {
  every at, piece in envelope {
    piece.offer < offers.size
      and offers[piece.offer].lead_days <= day
      and lines.spans(offers, day, piece.line(), piece.start, piece_end(envelope, at))
  }
}

proof fn nothing_added_yet(offers: [Offer], positions: [Size]) {
  require is_delivery_order(offers, positions)

  spec turn = turn_of(offers, positions, 0)
  claim is_lower([], offers, turn.day, turn.next)
  claim rows_serve([], [], [], offers, turn.day)
}

spec fn tier_at(tiers: [PriceBreak], quantity: Int) -> Int {
  claim -1 <= result < tiers.size and (result == -1 or tiers[result].quantity <= quantity)
  claim result + 1 == tiers.size or quantity < tiers[result + 1].quantity

  top = tiers.last() else return -1
  if top.quantity <= quantity { tiers.size - 1 } else { tier_at(tiers[..tiers.size - 1], quantity) }
}

proof fn lower_with_offer(
  held: [Piece],
  envelope: [Piece],
  offers: [Offer],
  position: Int,
  tiers: [PriceBreak],
) {
  require 0 <= position < offers.size, are_tiers_of(tiers, offers[position])
  require is_merged(envelope, held, position, offers[position].setup_fee, tiers, max_quantity + 1)
  require is_lower(held, offers, offers[position].lead_days, position)

  claim is_lower(envelope, offers, offers[position].lead_days, position + 1)

  day = Int(offers[position].lead_days)
  prove every quantity in 1..=max_quantity {
    lines.is_lowest(offers, day, position + 1, line_at(envelope, quantity), quantity)
  } by {
    at = tier_at(tiers, quantity)
    if at == -1 {
      lines.lowest_stays(
        offers,
        day,
        position,
        day,
        position + 1,
        line_at(held, quantity),
        quantity,
      )
    } else {
      rival = Line {
        offer: position,
        unit_price: tiers[at].unit_price,
        setup_fee: offers[position].setup_fee,
      }

      lines.lowest_with_rival(offers, day, line_at(held, quantity), rival, quantity)
    }
  }
}

proof fn lower_until_next(envelope: [Piece], offers: [Offer], positions: [Size], at: Int) {
  require is_delivery_order(offers, positions), 0 <= at < offers.size
  require is_lower(envelope, offers, offers[positions[at]].lead_days, positions[at] + 1)

  spec day = Int(offers[positions[at]].lead_days)
  spec turn = turn_of(offers, positions, at + 1)
  claim is_lower(envelope, offers, turn.day, turn.next) and turn.day >= day
  claim every offer in offers { not (day < offer.lead_days < turn.day) }
  claim if turn.day > day { is_envelope(envelope, offers, day) }
}

proof fn envelope_spans(envelope: [Piece], offers: [Offer], day: Int) {
  require are_in_order(envelope), is_envelope(envelope, offers, day)

  claim all_span(envelope, offers, day)

  prove every at, piece in envelope {
    piece.offer < offers.size
      and offers[piece.offer].lead_days <= day
      and lines.spans(offers, day, piece.line(), piece.start, piece_end(envelope, at))
  } by {
    prove every quantity in piece.start..=piece_end(envelope, at) {
      lines.is_winning(offers, day, piece.line(), quantity)
    } by {
      line_at_is(envelope, at, quantity)
    }
  }
}

spec fn piece_at(envelope: [Piece], quantity: Int) -> Int {
  claim -1 <= result < envelope.size and (result == -1 or envelope[result].start <= quantity)
  claim every later in result + 1..envelope.size { quantity < envelope[later].start }

  top = envelope.last() else return -1
  if top.start <= quantity {
    envelope.size - 1
  } else {
    piece_at(envelope[..envelope.size - 1], quantity)
  }
}

// The rows

spec fn is_latest_row(row: [Size], pieces: [SharedPiece], count: Int) -> Bool {
  every index in row { index < pieces.size and pieces[index].end_row == count }
}

// What `rebuild` knows between offers, once it has passed the days before `end`.
spec fn are_rows(
  deadlines: [Days],
  pieces: [SharedPiece],
  winners: [Size],
  row: [Size],
  offers: [Offer],
  end: Int,
) -> Bool {
  are_consistent(deadlines, pieces, winners, offers)
    and is_latest_row(row, pieces, deadlines.size)
    and (every day in deadlines { day < end })
    and are_marked(deadlines, pieces, winners, offers)
    and rows_serve(deadlines, pieces, winners, offers, end)
}

// The latest row's marks are on just its bargains.
spec fn are_marked(
  deadlines: [Days],
  pieces: [SharedPiece],
  winners: [Size],
  offers: [Offer],
) -> Bool {
  every piece in pieces {
    piece.first_row < piece.end_row
      and piece.winner < winners.size
      and (piece.end_row != deadlines.size
        or (piece.bargain_end_row == deadlines.size)
          == is_bargain(offers, deadlines[deadlines.size - 1], winners[piece.winner], piece.start))
  }
}

// Pieces of the row before `row` may have joined it, and any new ones are only in it.
spec fn grows(
  before: [SharedPiece],
  pieces: [SharedPiece],
  old_winners: [Size],
  winners: [Size],
  row: Int,
) -> Bool {
  before.size <= pieces.size
    and old_winners.size <= winners.size
    and (every at in 0..old_winners.size { winners[at] == old_winners[at] })
    and (every at in 0..before.size {
      is_like(pieces[at], before[at])
        and pieces[at].bargain_end_row == before[at].bargain_end_row
        and (pieces[at].end_row == before[at].end_row
          or (before[at].end_row == row and pieces[at].end_row == row + 1))
    })
    and every at in before.size..pieces.size {
      pieces[at].first_row == row
        and pieces[at].bargain_end_row == row
        and pieces[at].end_row == row + 1
    }
}

spec fn is_like(piece: SharedPiece, other: SharedPiece) -> Bool {
  piece.start == other.start
    and piece.unit_price == other.unit_price
    and piece.winner == other.winner
    and piece.first_row == other.first_row
}

// `row` lists the pieces that end at `end`, and they're the envelope's.
spec fn is_row_of(
  row: [Size],
  pieces: [SharedPiece],
  winners: [Size],
  envelope: [Piece],
  end: Int,
) -> Bool {
  row.size == envelope.size
    and (every at in 0..row.size {
      row[at] < pieces.size
        and pieces[row[at]].end_row == end
        and pieces[row[at]].start == envelope[at].start
        and pieces[row[at]].unit_price == envelope[at].unit_price
        and pieces[row[at]].winner < winners.size
        and winners[pieces[row[at]].winner] == envelope[at].offer
    })
    and every index in 0..pieces.size {
      if pieces[index].end_row >= end {
        any at in 0..row.size { row[at] == index }
      }
    }
}

spec fn rank_in(best: (i128, Days)?) -> Rank? {
  found = best else return none
  Rank { total: found.0, lead_days: found.1 }
}

spec fn only_marks(
  before: [SharedPiece],
  pieces: [SharedPiece],
  winners: [Size],
  offers: [Offer],
  day: Int,
  end: Int,
) -> Bool {
  pieces.size == before.size and every at in 0..pieces.size {
    is_like(pieces[at], before[at])
      and pieces[at].end_row == before[at].end_row
      and (pieces[at].bargain_end_row == before[at].bargain_end_row
        or (pieces[at].bargain_end_row == end
          and pieces[at].end_row == end
          and pieces[at].winner < winners.size
          and is_bargain(offers, day, winners[pieces[at].winner], pieces[at].start)))
  }
}

spec fn has_marks(
  row: [Size],
  pieces: [SharedPiece],
  envelope: [Piece],
  offers: [Offer],
  day: Int,
  end: Int,
  from: Int,
) -> Bool {
  every at in max(from, 0)..min(row.size, envelope.size) {
    if is_bargain(offers, day, envelope[at].offer, envelope[at].start) {
      row[at] < pieces.size and pieces[row[at]].bargain_end_row == end
    }
  }
}

proof fn rows_with_row(
  old_deadlines: [Days],
  old_pieces: [SharedPiece],
  old_winners: [Size],
  old_row: [Size],
  unmarked: [SharedPiece],
  pieces: [SharedPiece],
  winners: [Size],
  row: [Size],
  envelope: [Piece],
  offers: [Offer],
  day: Days,
) {
  spec deadlines = old_deadlines + [day]

  require are_rows(old_deadlines, old_pieces, old_winners, old_row, offers, day)
  require are_in_order(envelope),
    is_envelope(envelope, offers, day),
    all_span(envelope, offers, day)
  require are_consistent(deadlines, unmarked, winners, offers)
  require grows(old_pieces, unmarked, old_winners, winners, old_deadlines.size)
  require is_row_of(row, unmarked, winners, envelope, deadlines.size)
  require only_marks(unmarked, pieces, winners, offers, day, deadlines.size)
  require has_marks(row, pieces, envelope, offers, day, deadlines.size, 0)

  claim are_rows(deadlines, pieces, winners, row, offers, day + 1)

  count = old_deadlines.size
  latest_row_serves(row, pieces, winners, envelope, offers, deadlines)

  // A bargain was one in the row before too, so the earlier rows keep their marks.
  prove every at in 0..old_pieces.size {
    pieces[at].bargain_end_row == old_pieces[at].bargain_end_row
      or (old_pieces[at].bargain_end_row == count and pieces[at].bargain_end_row == count + 1)
  }

  prove every earlier in -1..count {
    every deadline in Int.min_value()..day {
      if is_row_for(old_deadlines, earlier, deadline) {
        serves(seen_in(pieces, winners, earlier), offers, deadline)
      }
    }
  } by {
    model.serves_with_more(
      seen_in(old_pieces, old_winners, earlier),
      seen_in(pieces, winners, earlier),
      offers,
      deadline,
    )
  }
}

proof fn latest_row_serves(
  row: [Size],
  pieces: [SharedPiece],
  winners: [Size],
  envelope: [Piece],
  offers: [Offer],
  deadlines: [Days],
) {
  require deadlines.size > 0

  spec day = Int(deadlines[deadlines.size - 1])
  spec seen = seen_in(pieces, winners, deadlines.size - 1)

  require are_in_order(envelope),
    is_envelope(envelope, offers, day),
    all_span(envelope, offers, day)
  require is_row_of(row, pieces, winners, envelope, deadlines.size),
    are_marked(deadlines, pieces, winners, offers)
  require every piece in pieces { piece.bargain_end_row <= piece.end_row <= deadlines.size }

  claim serves(seen, offers, day)

  plain = envelope.map(piece => seen_alone(piece, offers, day))
  envelope_serves(envelope, plain, offers, day)

  model.serves_in_any_order(plain, seen, offers, day)
}

spec fn seen_alone(piece: Piece, offers: [Offer], day: Int) -> Seen {
  Seen {
    start: piece.start,
    unit_price: piece.unit_price,
    offer: piece.offer,
    place: 0 - piece.start,
    is_live: true,
    is_marked: is_bargain(offers, day, piece.offer, piece.start),
  }
}

proof fn envelope_serves(envelope: [Piece], seen: [Seen], offers: [Offer], day: Int) {
  require are_in_order(envelope),
    is_envelope(envelope, offers, day),
    all_span(envelope, offers, day)
  require seen.size == envelope.size,
    every at in 0..seen.size { seen[at] == seen_alone(envelope[at], offers, day) }

  claim serves(seen, offers, day)

  prove every quantity in 1..=max_quantity {
    model.serves_quantity(seen, offers, day, quantity)
  } by {
    at = piece_at(envelope, quantity)
    line_at_is(envelope, at, quantity)
    prove lines.is_winning(offers, day, line_at(envelope, quantity), quantity)
    if at >= 0 { prove model.answers(seen, offers, day, seen[at], quantity) }
  }
}

proof fn rows_serve_later(
  deadlines: [Days],
  pieces: [SharedPiece],
  winners: [Size],
  offers: [Offer],
  from: Int,
  end: Int,
) {
  require from >= -1, every day in deadlines { day <= from }
  require rows_serve(deadlines, pieces, winners, offers, from + 1)
  require every later in from..end { model.is_quiet(offers, from, later) }

  claim rows_serve(deadlines, pieces, winners, offers, end)

  latest = seen_in(pieces, winners, deadlines.size - 1)
  prove every later in from..end { serves(latest, offers, later) } by {
    model.serves_later(latest, offers, from, later)
  }
}

proof fn rows_serve_in_any_order(
  deadlines: [Days],
  pieces: [SharedPiece],
  others: [SharedPiece],
  winners: [Size],
  offers: [Offer],
  end: Int,
) {
  require every piece in pieces { others.has(piece) }
  require every piece in others { pieces.has(piece) }
  require rows_serve(deadlines, pieces, winners, offers, end)

  claim rows_serve(deadlines, others, winners, offers, end)

  prove every row in -1..deadlines.size {
    every deadline in Int.min_value()..end {
      if is_row_for(deadlines, row, deadline) {
        serves(seen_in(others, winners, row), offers, deadline)
      }
    }
  } by {
    model.serves_in_any_order(
      seen_in(pieces, winners, row),
      seen_in(others, winners, row),
      offers,
      deadline,
    )
  }
}
