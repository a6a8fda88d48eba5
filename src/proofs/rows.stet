// Why the first piece that a quantity and a deadline reach is the cheapest.

part of sweep

// The pieces so far by their numbers, and where each is in the order.
spec data Book { pieces: List<NarrowPiece>, places: List<Int> }

spec fn Rows.book(self, count: u8) -> Book { Book { pieces: @pieces[..count], places: @places } }
spec fn Rows.day_list(self) -> [u8] { @days[..@count] }

spec fn last_day(days: [u8]) -> Int {
  if days.last() is some(day) { Int(day) } else { -1 }
}

// The order

spec fn place_of(places: [Int], number: Int) -> Int { places.get(number) else -1 }

spec fn is_linked(next: [u8], places: [Int], number: Int) -> Bool {
  place_of(places, number) + 1 >= places.size
    or (next.get(number) is some(after)
      and after < places.size
      and places[after] == place_of(places, number) + 1)
}

spec fn are_places(places: [Int]) -> Bool {
  places.size <= max_pieces
    and (every place in places { 0 <= place < places.size })
    and every number in 0..places.size {
      every other in 0..places.size { number == other or places[number] != places[other] }
    }
}

spec fn are_linked(next: [u8], places: [Int]) -> Bool {
  are_places(places)
    and is_linked(next, places, head)
    and every number in 0..places.size { is_linked(next, places, number) }
}

spec fn with_one_after(places: [Int], right: Int) -> [Int] {
  opaque

  claim result.size == places.size + 1 and result[places.size] == place_of(places, right) + 1
  claim every number in 0..places.size {
    result[number] == places[number] + Int(places[number] > place_of(places, right))
  }

  places.map(place => place + Int(place > place_of(places, right))) + [place_of(places, right) + 1]
}

// What the rows serve

spec fn seen_piece(book: Book, days: [u8], number: Int, day: Int) -> Seen {
  piece = book.pieces.get(number) else NarrowPiece {}
  Seen {
    start: piece.start,
    unit_price: piece.unit_price,
    offer: piece.offer,
    place: place_of(book.places, number),
    is_live: piece.first_day <= day,
    is_marked: days.get(piece.bargain_end_day) is not some(end) or day < end,
  }
}

spec fn seen_in(book: Book, days: [u8], day: Int) -> [Seen] {
  opaque

  claim result.size == book.pieces.size
  claim every number in 0..result.size { result[number] == seen_piece(book, days, number, day) }

  range_list(0, book.pieces.size).map(number => seen_piece(book, days, number, day))
}

spec fn is_orderable(offers: [Offer], piece: NarrowPiece) -> Bool {
  can_order_if_simple(offers, piece.first_day, piece.offer, piece.start)
}

spec fn is_sound_book(book: Book, days: [u8], offers: [Offer]) -> Bool {
  book.places.size == book.pieces.size
    and days.size <= last_day(days) + 1 <= max_days + 1
    and (every day in days { day <= last_day(days) })
    and every piece in book.pieces {
      is_orderable(offers, piece)
        and piece.first_day <= last_day(days)
        and piece.bargain_end_day <= days.size
    }
}

// It serves every deadline before `end`.
spec fn is_book_of(book: Book, days: [u8], offers: [Offer], end: Int) -> Bool {
  is_sound_book(book, days, offers)
    and last_day(days) < end
    and every deadline in Int.min_value()..end {
      serves(seen_in(book, days, min(deadline, max_days)), offers, deadline)
    }
}

spec fn Rows.are_of(self, offers: [Offer], end: Int) -> Bool {
  are_linked(@next, @places) and is_book_of(@book(@piece_count), @day_list(), offers, end)
}

pub spec fn Sweep.is_of(self, offers: [Offer]) -> Bool {
  @rows.are_of(offers, Int.max_value() + 1) and @rows.days[@rows.count] == max_days + 1
}

spec fn next_day(tiers: [Tier], at: Int) -> Int {
  if tiers.get(at) is some(tier) { day_in(tier) } else { Int.max_value() + 1 }
}

proof fn no_rows_yet(offers: [Offer], tiers: [Tier]) {
  require are_all_tiers(tiers, offers)

  spec empty = Book { pieces: [], places: [] }
  claim is_book_of(empty, [], offers, next_day(tiers, 0))
}

proof fn book_serves_later(book: Book, days: [u8], offers: [Offer], from: Int, end: Int) {
  require -1 <= from <= max_days, from < end, is_book_of(book, days, offers, from + 1)
  require every later in from + 1..end { model.is_quiet(offers, from, later) }

  claim is_book_of(book, days, offers, end)

  prove every later in from + 1..end {
    serves(seen_in(book, days, min(later, max_days)), offers, later)
  } by {
    model.serves_later(seen_in(book, days, from), offers, from, later)
  }
}

proof fn rows_until_next(
  book: Book,
  days: [u8],
  offers: [Offer],
  tiers: [Tier],
  end: Int,
  day: u8,
) {
  require are_all_tiers(tiers, offers),
    0 < end <= tiers.size,
    day_in(tiers[end - 1]) == day,
    day < next_day(tiers, end)
  require day <= max_days, is_book_of(book, days, offers, day + 1)

  claim is_book_of(book, days, offers, next_day(tiers, end))

  book_serves_later(book, days, offers, day, next_day(tiers, end))
}

// The lanes' pieces in the book

spec fn number_in(piece: Tier) -> Int { Int(piece.tag) % 256 }

spec fn is_piece_of(piece: NarrowPiece, tier: Tier) -> Bool {
  piece.start == tier.first
    and piece.unit_price == tier.unit_price
    and piece.offer == key_in(tier) % 256
}

// It's in the book, ahead of every other piece that its quantities reach.
spec fn is_recorded(book: Book, tier: Tier) -> Bool {
  number = number_in(tier)
  number < book.pieces.size == book.places.size
    and is_piece_of(book.pieces[number], tier)
    and every other in 0..book.pieces.size {
      other == number
        or book.pieces[other].start > tier.last
        or book.places[number] < book.places[other]
    }
}

spec fn bargain_end(book: Book, tier: Tier) -> Int {
  book.pieces.get(number_in(tier))?.bargain_end_day else 0
}

spec fn is_bargain_at(offers: [Offer], day: Int, tier: Tier) -> Bool {
  is_bargain(offers, day, key_in(tier) % 256, tier.first)
}

spec fn has_number(tier: Tier) -> Bool { is_real(tier) and not tier.has_moved() }

spec fn are_numbered(pieces: [Tier]) -> Bool {
  every piece in pieces { not is_real(piece) or has_number(piece) }
}

spec fn has_lane(book: Book, days: [u8], tier: Tier, offers: [Offer]) -> Bool {
  is_recorded(book, tier)
    and day_in(tier) <= last_day(days)
    and (bargain_end(book, tier) == days.size or not is_bargain_at(offers, last_day(days), tier))
}

spec fn has_lanes(book: Book, days: [u8], pieces: [Tier], offers: [Offer]) -> Bool {
  every tier in pieces { not has_number(tier) or has_lane(book, days, tier, offers) }
}

proof fn lanes_stay(book: Book, days: [u8], held: [Tier], pieces: [Tier], offers: [Offer]) {
  require has_lanes(book, days, held, offers), are_left_of(held, pieces)

  claim has_lanes(book, days, pieces, offers)
}

// The piece that has the quantity, or else the last.
proof fn span_at(pieces: [Tier], offers: [Offer], day: Int, quantity: Int) {
  require are_spans(pieces, offers, day), 1 <= quantity <= max_quantity

  spec piece = pieces[lanes.lane_at(pieces, min(quantity, top_quantity))]
  claim piece.first <= quantity <= span_end(piece) and is_span(offers, day, piece)
  claim is_real(piece) == is_supplied_if_simple(offers, day, quantity)
  claim not is_real(piece) or lines.is_winning(offers, day, real_line(piece.line()), quantity)

  lanes.lane_covers(pieces, min(quantity, top_quantity))
}

proof fn day_is_quiet(book: Book, days: [u8], pieces: [Tier], offers: [Offer], day: u8) {
  require day <= max_days, is_book_of(book, days, offers, day), are_spans(pieces, offers, day)
  require has_lanes(book, days, pieces, offers), are_numbered(pieces)

  claim is_book_of(book, days, offers, day + 1)

  prove every position in 0..offers.size {
    every quantity in 1..=max_quantity {
      if can_order_if_simple(offers, day, position, quantity) {
        any other in 0..offers.size {
          can_order_if_simple(offers, day - 1, other, quantity)
            and not beats_if_simple(offers, position, quantity, other, quantity)
        }
      }
    }
  } by {
    span_at(pieces, offers, day, quantity)
  }

  book_serves_later(book, days, offers, day - 1, day + 1)
}

// Recording a row

spec fn rank_in(best: Int) -> Rank? {
  if best == Int.max_value() {
    none
  } else {
    Rank { total: best / 65_536, lead_days: best % 65_536 }
  }
}

proof fn rank_decides(pieces: [Tier], offers: [Offer], day: u8, lane: Int, best: Int, rank: Int) {
  require are_spans(pieces, offers, day),
    Int(not is_real(pieces[0])) <= lane < pieces.size,
    best <= Int.max_value()
  require rank == 65_536 * pieces[lane].line().cost(pieces[lane].first) + day_in(pieces[lane]),
    rank < Int.max_value()
  require lines.is_least(
    offers,
    day,
    rank_in(best),
    if lane + 1 == pieces.size { max_quantity + 1 } else { pieces[lane + 1].first },
  )

  claim is_bargain_at(offers, day, pieces[lane]) == (rank <= best)
  claim lines.is_least(offers, day, rank_in(min(best, rank)), pieces[lane].first)

  piece = pieces[lane]
  own = Rank { total: piece.line().cost(piece.first), lead_days: day_in(piece) }
  lines.least_with_span(
    offers,
    day,
    real_line(piece.line()),
    piece.first,
    span_end(piece),
    rank_in(best),
    own,
  )
}

// What `Rows.record` does.
spec fn is_step(
  book: Book,
  after: Book,
  piece: NarrowPiece,
  number: Int,
  right: Int,
  is_marked: Bool,
) -> Bool {
  is_new = number == book.pieces.size
  source = book.pieces.get(number) else piece
  0 <= number <= book.pieces.size
    and after.pieces.size == book.pieces.size + Int(is_new)
    and after.places == (if is_new { with_one_after(book.places, right) } else { book.places })
    and is_like(after.pieces[number], source)
    and after.pieces[number].bargain_end_day == source.bargain_end_day + Int(is_marked)
    and every other in 0..book.pieces.size {
      other == number or after.pieces[other] == book.pieces[other]
    }
}

spec fn is_like(piece: NarrowPiece, other: NarrowPiece) -> Bool {
  piece == NarrowPiece { ..other, bargain_end_day: piece.bargain_end_day }
}

// The book has gained pieces and marks for this row only.
spec fn extends(before: Book, book: Book, offers: [Offer], day: Int, row: Int) -> Bool {
  before.places.size == before.pieces.size <= book.pieces.size == book.places.size
    and (every number in 0..before.pieces.size {
      (was, now) = (before.pieces[number], book.pieces[number])
      is_like(now, was)
        and was.bargain_end_day <= row
        and (now.bargain_end_day == was.bargain_end_day
          or (was.bargain_end_day == row and now.bargain_end_day == row + 1))
    })
    and (every number in before.pieces.size..book.pieces.size {
      now = book.pieces[number]
      now.first_day == day and now.bargain_end_day <= row + 1 and is_orderable(offers, now)
    })
    and every number in 0..before.pieces.size {
      every other in 0..before.pieces.size {
        (book.places[number] < book.places[other]) == (before.places[number] < before.places[other])
      }
    }
}

spec fn is_done(book: Book, tier: Tier, offers: [Offer], day: Int, row: Int) -> Bool {
  has_number(tier)
    and is_recorded(book, tier)
    and (bargain_end(book, tier) == row + 1) == is_bargain_at(offers, day, tier)
}

spec fn is_to_do(book: Book, tier: Tier, offers: [Offer], day: Int, row: Int) -> Bool {
  not has_number(tier)
    or (is_recorded(book, tier)
      and bargain_end(book, tier) <= row
      and (bargain_end(book, tier) == row or not is_bargain_at(offers, day, tier)))
}

// The lanes from `lane` on are done, and `right` is the number of the first of those.
spec fn is_recording(
  before: Book,
  book: Book,
  pieces: [Tier],
  offers: [Offer],
  day: Int,
  row: Int,
  lane: Int,
  right: Int,
) -> Bool {
  opaque

  0 <= lane <= pieces.size
    and extends(before, book, offers, day, row)
    and right == (if lane == pieces.size { Int(head) } else { number_in(pieces[lane]) })
    and (every at in lane..pieces.size { is_done(book, pieces[at], offers, day, row) })
    and (every at in 0..lane { is_to_do(book, pieces[at], offers, day, row) })
    and every number in 0..book.pieces.size {
      book.pieces[number].bargain_end_day <= row
        or any at in lane..pieces.size { number_in(pieces[at]) == number }
    }
}

proof fn renumbering_keeps_spans(spans: [Tier], pieces: [Tier], offers: [Offer], day: Int) {
  require are_spans(spans, offers, day), are_renumbered(spans, pieces)

  claim are_spans(pieces, offers, day)
}

proof fn numbers_are_known(
  before: Book,
  book: Book,
  spans: [Tier],
  held: [Tier],
  offers: [Offer],
  day: Int,
  row: Int,
  lane: Int,
  right: Int,
) {
  require are_spans(spans, offers, day),
    are_renumbered(spans, held),
    Int(not is_real(spans[0])) <= lane < spans.size
  require is_recording(before, book, held, offers, day, row, lane + 1, right)

  claim is_real(held[lane])
    and can_order_if_simple(offers, day, key_in(held[lane]) % 256, held[lane].first)
  claim right == head or right < book.pieces.size
  claim held[lane].has_moved()
    or (number_in(held[lane]) < book.pieces.size and bargain_end(book, held[lane]) <= row)
}

proof fn records_lane(
  before: Book,
  book: Book,
  after: Book,
  spans: [Tier],
  held: [Tier],
  pieces: [Tier],
  offers: [Offer],
  day: Int,
  row: Int,
  lane: Int,
  right: Int,
  number: Int,
  piece: NarrowPiece,
) {
  require are_spans(spans, offers, day),
    are_renumbered(spans, held),
    Int(not is_real(spans[0])) <= lane < spans.size
  require is_recording(before, book, held, offers, day, row, lane + 1, right),
    are_places(book.places),
    book.pieces.size < max_pieces
  require is_piece_of(piece, held[lane]), piece.first_day == day, piece.bargain_end_day == row
  require number == min(number_in(held[lane]), book.pieces.size)
  require is_step(book, after, piece, number, right, is_bargain_at(offers, day, spans[lane]))
  require pieces.size == held.size,
    is_renumbered(held[lane], pieces[lane]),
    number_in(pieces[lane]) == number
  require every at in 0..held.size { at == lane or pieces[at] == held[at] }

  claim is_recording(before, after, pieces, offers, day, row, lane, number)

  numbers_are_known(before, book, spans, held, offers, day, row, lane, right)
  renumbering_keeps_lines(spans, held)
  prove is_to_do(book, held[lane], offers, day, row) and extends(before, book, offers, day, row)

  prove extends(before, after, offers, day, row)
  prove is_recorded(after, pieces[lane])
  prove every at in lane + 1..held.size { is_done(after, pieces[at], offers, day, row) }
}

proof fn row_serves(
  before: Book,
  book: Book,
  days: [u8],
  pieces: [Tier],
  offers: [Offer],
  day: u8,
  right: Int,
) {
  require is_sound_book(book, days, offers), last_day(days) == day, are_spans(pieces, offers, day)
  require is_recording(
    before,
    book,
    pieces,
    offers,
    day,
    days.size - 1,
    Int(not is_real(pieces[0])),
    right,
  )

  spec seen = seen_in(book, days, day)
  claim serves(seen, offers, day)

  row = days.size - 1
  prove every number in 0..seen.size {
    seen[number].is_live
      and seen[number].is_marked == (book.pieces[number].bargain_end_day == row + 1)
  }

  prove every lane in 0..pieces.size {
    not is_real(pieces[lane]) or is_done(book, pieces[lane], offers, day, row)
  }

  prove every quantity in 1..=max_quantity {
    model.serves_quantity(seen, offers, day, quantity)
  } by {
    span_at(pieces, offers, day, quantity)
    tier = pieces[lanes.lane_at(pieces, min(quantity, top_quantity))]
    if is_real(tier) {
      lines.drop_is_at_start(
        offers,
        day,
        real_line(tier.line()),
        tier.first,
        span_end(tier),
        quantity,
      )
      prove model.comes_first(seen, seen[number_in(tier)], quantity)
    }
  }

  prove every lane in 0..pieces.size {
    not is_real(pieces[lane])
      or model.is_fairly_marked(seen, offers, day, seen[number_in(pieces[lane])])
  } by {
    tier = pieces[lane]
    if is_real(tier) {
      prove is_done(book, tier, offers, day, row) and is_span(offers, day, tier)
    }
  }
}

proof fn ends_recording(
  before: Book,
  book: Book,
  old_days: [u8],
  pieces: [Tier],
  offers: [Offer],
  day: u8,
  right: Int,
) {
  require day <= max_days, is_book_of(before, old_days, offers, day), are_spans(pieces, offers, day)
  require is_recording(
    before,
    book,
    pieces,
    offers,
    day,
    old_days.size,
    Int(not is_real(pieces[0])),
    right,
  )

  spec days = old_days + [day]
  claim is_book_of(book, days, offers, day + 1)
    and has_lanes(book, days, pieces, offers)
    and are_numbered(pieces)

  row_serves(before, book, days, pieces, offers, day, right)
  prove every deadline in Int.min_value()..Int(day) {
    serves(seen_in(book, days, min(deadline, max_days)), offers, deadline)
  } by {
    model.serves_with_more(
      seen_in(before, old_days, deadline),
      seen_in(book, days, deadline),
      offers,
      deadline,
    )
  }
}

// The pieces in their order

pub spec fn Sweep.number_after(self, number: u8) -> u8 { @rows.next[number] }

pub spec fn Sweep.number_at(self, place: Int) -> u8 {
  if place < 0 { head } else { @number_after(@number_at(place - 1)) }
}

pub spec fn Sweep.piece(self, number: u8) -> NarrowPiece {
  opaque

  NarrowPiece {
    ..@rows.pieces[number],
    bargain_end_day: @rows.days[@rows.pieces[number].bargain_end_day],
  }
}

pub spec fn Sweep.piece_at(self, place: Int) -> NarrowPiece { @piece(@number_at(place)) }

pub spec fn NarrowPiece.seen(self, place: Int, day: Int) -> Seen {
  Seen {
    start: @start,
    unit_price: @unit_price,
    offer: @offer,
    place,
    is_live: @first_day <= day,
    is_marked: day < @bargain_end_day,
  }
}

proof fn links_reach(sweep: Sweep, place: Int) {
  require are_linked(sweep.rows.next, sweep.rows.places), 0 <= place < sweep.rows.places.size

  claim sweep.rows.places.get(sweep.number_at(place)) == place

  if place > 0 { links_reach(sweep, place - 1) }
}

pub proof fn pieces_are_sound(sweep: Sweep, offers: [Offer]) {
  require sweep.is_of(offers)

  claim sweep.piece_count() <= max_pieces
  claim every place in 0..Int(sweep.piece_count()) {
    sweep.piece_at(place).start >= 1 and sweep.piece_at(place).offer < offers.size
  } by {
    links_reach(sweep, place)
  }
}

pub proof fn pieces_serve(sweep: Sweep, offers: [Offer], seen: [Seen], deadline: Int) {
  spec day = min(deadline, max_days)

  require sweep.is_of(offers),
    Int.min_value() <= deadline <= Int.max_value(),
    seen.size == sweep.piece_count()
  require every place in 0..seen.size { seen[place] == sweep.piece_at(place).seen(place, day) }

  claim serves(seen, offers, deadline)

  (book, days) = (sweep.rows.book(sweep.piece_count()), sweep.rows.day_list())
  numbered = seen_in(book, days, day)
  prove every place in 0..seen.size { numbered.get(sweep.number_at(place)) == seen[place] }

  prove every number in 0..numbered.size { seen.get(book.places[number]) == numbered[number] }

  model.serves_in_any_order(numbered, seen, offers, deadline)
}
