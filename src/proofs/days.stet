// Why the lanes have the cheapest offers once a day's tiers have been added.

part of sweep

// The envelope, as each day's tiers are added.

// The tiers before `end` have been added, apart from those after `from` whose bits are set.
spec fn is_waiting(at: Int, end: Int, from: Int, hopefuls: u32) -> Bool {
  at >= end or has_bit32(hopefuls, at - from)
}

spec fn is_ahead_of(keyed: Line, tier: Tier, quantity: Int) -> Bool {
  not tier.covers(quantity)
    or keyed.cost(quantity) < tier.line().cost(quantity)
    or (keyed.cost(quantity) == tier.line().cost(quantity) and keyed.offer <= key_in(tier))
}

spec fn is_lowest_at(
  keyed: Line,
  offers: [Offer],
  tiers: [Tier],
  end: Int,
  from: Int,
  hopefuls: u32,
  quantity: Int,
) -> Bool {
  (keyed == no_tier.line()
      or (is_keyed(offers, keyed, quantity)
        and tiers.get(end - 1) is some(latest)
        and 0 <= keyed.offer <= key_in(latest)))
    and every at, tier in tiers {
      if is_waiting(at, end, from, hopefuls) {
        keyed.offer <= key_in(tier)
      } else {
        is_ahead_of(keyed, tier, quantity)
      }
    }
}

// Each quantity is on the best of the tiers that have been added.
spec fn is_lower(
  pieces: [Tier],
  offers: [Offer],
  tiers: [Tier],
  end: Int,
  from: Int,
  hopefuls: u32,
) -> Bool {
  every quantity in 1..=top_quantity {
    is_lowest_at(line_at(pieces, quantity), offers, tiers, end, from, hopefuls, quantity)
  }
}

proof fn lower_with_hopefuls(
  pieces: [Tier],
  offers: [Offer],
  tiers: [Tier],
  from: Int,
  end: Int,
  hopefuls: u32,
) {
  require are_tiling(pieces),
    are_by_key(tiers),
    0 <= from < end <= tiers.size,
    is_lower(pieces, offers, tiers, from, 0, 0)
  require every at in from..end {
    has_bit32(hopefuls, at - from) or lanes.withstands(pieces, tiers[at])
  }

  claim is_lower(pieces, offers, tiers, end, from, hopefuls)

  prove every quantity in 1..=top_quantity {
    is_lowest_at(line_at(pieces, quantity), offers, tiers, end, from, hopefuls, quantity)
  } by {
    keyed = line_at(pieces, quantity)
    prove every at in from..end {
      has_bit32(hopefuls, at - from) or is_ahead_of(keyed, tiers[at], quantity)
    } by {
      lanes.withstands_each(pieces, tiers[at])
    }
  }
}

proof fn lowest_hopeful(hopefuls: u32) {
  require hopefuls != 0

  spec lowest = hopefuls.trailing_zeros()
  claim has_bit32(hopefuls, lowest)
  claim every k in 0..32 {
    has_bit32(hopefuls & (hopefuls - 1), k) == (k > lowest and has_bit32(hopefuls, k))
  }

  claim every k in 0..32 { k >= lowest or not has_bit32(hopefuls, k) }
}

proof fn lower_with_rival(
  held: [Tier],
  pieces: [Tier],
  offers: [Offer],
  tiers: [Tier],
  end: Int,
  from: Int,
  hopefuls: u32,
) {
  spec turn = from + hopefuls.trailing_zeros()

  require hopefuls != 0,
    0 <= from,
    turn < end <= tiers.size,
    are_all_tiers(tiers, offers),
    are_tiling(pieces)
  require is_lower(held, offers, tiers, end, from, hopefuls)
  require lanes.has_taken(held, pieces, tiers[turn]), lanes.withstands(pieces, tiers[turn])

  spec rest = hopefuls & (hopefuls - 1)
  claim is_lower(pieces, offers, tiers, end, from, rest)

  lowest_hopeful(hopefuls)
  lanes.withstands_each(pieces, tiers[turn])
  prove is_tier_of(offers, tiers[turn]) and is_waiting(turn, end, from, hopefuls)
}

proof fn left_of_left(first: [Tier], second: [Tier], third: [Tier]) {
  require are_left_of(first, second), are_left_of(second, third)

  claim are_left_of(first, third)
}

// The envelope once a whole day has been added

spec fn is_real(piece: Tier) -> Bool { piece.setup_fee != lanes.unsupplied }

// The last piece goes on past the top quantity.
spec fn span_end(piece: Tier) -> Int {
  if piece.last == top_quantity { max_quantity } else { piece.last }
}

spec fn is_span(offers: [Offer], day: Int, piece: Tier) -> Bool {
  if is_real(piece) {
    offers.get(key_in(piece) % 256) is some(offer)
      and offer.lead_days == day_in(piece) <= day
      and lines.spans(offers, day, real_line(piece.line()), piece.first, span_end(piece))
  } else {
    piece.first == 1
      and every quantity in 1..=span_end(piece) { not is_supplied_if_simple(offers, day, quantity) }
  }
}

spec fn are_spans(pieces: [Tier], offers: [Offer], day: Int) -> Bool {
  are_tiling(pieces) and every piece in pieces { is_span(offers, day, piece) }
}

proof fn lowest_is_winning(
  keyed: Line,
  offers: [Offer],
  tiers: [Tier],
  end: Int,
  day: Int,
  quantity: Int,
) {
  require are_all_tiers(tiers, offers), 0 < end <= tiers.size, day_in(tiers[end - 1]) == day
  require end == tiers.size or day < day_in(tiers[end])
  require 1 <= quantity <= top_quantity, is_lowest_at(keyed, offers, tiers, end, 0, 0, quantity)

  claim if keyed.setup_fee == lanes.unsupplied {
    not is_supplied_if_simple(offers, day, quantity)
  } else {
    lines.is_winning(offers, day, real_line(keyed), quantity)
      and is_keyed(offers, keyed, quantity)
      and keyed.offer / 256 <= day
  }

  prove every other in 0..offers.size {
    if can_order_if_simple(offers, day, other, quantity) {
      keyed != no_tier.line()
        and not beats_if_simple(offers, other, quantity, keyed.offer % 256, quantity)
    }
  } by {
    prove every at, tier in tiers {
      if key_in(tier) % 256 == other and tier.covers(quantity) {
        keyed != no_tier.line()
          and not beats_if_simple(offers, other, quantity, keyed.offer % 256, quantity)
      }
    } by {
      prove is_tier_of(offers, tier) and is_keyed(offers, tier.line(), quantity) and at < end
    }
  }
}

// No difference of fees makes up for a cent a unit at the top quantity, so nothing crosses past it.
proof fn wins_past_top(offers: [Offer], day: Int, line: Line, quantity: Int) {
  require every offer in offers { narrow.is_narrow_offer(offer) }
  require lines.is_winning(offers, day, line, top_quantity),
    top_quantity <= quantity <= max_quantity

  claim lines.is_winning(offers, day, line, quantity)
}

proof fn lower_spans(pieces: [Tier], offers: [Offer], tiers: [Tier], end: Int, day: Int) {
  require are_tiling(pieces),
    are_all_tiers(tiers, offers),
    is_lower(pieces, offers, tiers, end, 0, 0)
  require 0 < end <= tiers.size,
    day_in(tiers[end - 1]) == day,
    end == tiers.size or day < day_in(tiers[end])

  claim are_spans(pieces, offers, day)

  prove every lane in 0..pieces.size {
    every quantity in Int(pieces[lane].first)..=Int(pieces[lane].last) {
      is_winning_piece(offers, day, pieces[lane], quantity)
    }
  } by {
    lowest_is_winning(line_at(pieces, quantity), offers, tiers, end, day, quantity)
  }

  prove every lane in 0..pieces.size { is_span(offers, day, pieces[lane]) } by {
    piece = pieces[lane]
    prove is_winning_piece(offers, day, piece, piece.first)
      and is_winning_piece(offers, day, piece, piece.last)
    if is_real(piece) {
      prove every quantity in Int(piece.first)..=span_end(piece) {
        lines.is_winning(offers, day, real_line(piece.line()), quantity)
      } by {
        if quantity > top_quantity {
          wins_past_top(offers, day, real_line(piece.line()), quantity)
        }
      }
    } else {
      if lane > 0 {
        left = pieces[lane - 1]
        prove lanes.are_neighbors(left, piece) and is_winning_piece(offers, day, left, left.last)
      }
    }
  }
}

spec fn is_winning_piece(offers: [Offer], day: Int, piece: Tier, quantity: Int) -> Bool {
  if is_real(piece) {
    lines.is_winning(offers, day, real_line(piece.line()), quantity)
      and is_keyed(offers, piece.line(), quantity)
      and day_in(piece) <= day
  } else {
    not is_supplied_if_simple(offers, day, quantity)
  }
}

// Only the pieces' numbers differ.
spec fn is_renumbered(before: Tier, piece: Tier) -> Bool {
  piece == Tier { ..before, tag: piece.tag } and key_in(piece) == key_in(before)
}

spec fn are_renumbered(before: [Tier], pieces: [Tier]) -> Bool {
  pieces.size == before.size
    and every lane in 0..pieces.size { is_renumbered(before[lane], pieces[lane]) }
}

spec fn is_retagged<n>(before: LaneEnvelope<n>, envelope: LaneEnvelope<n>) -> Bool {
  envelope.size == before.size and every lane in 0..n {
    is_renumbered(before.pieces.get(lane), envelope.pieces.get(lane))
  }
}

proof fn renumbering_keeps_lines(before: [Tier], pieces: [Tier]) {
  require are_tiling(before), are_renumbered(before, pieces)

  claim are_tiling(pieces)
  claim every quantity in 1..=top_quantity {
    line_at(pieces, quantity) == line_at(before, quantity)
  }
}
