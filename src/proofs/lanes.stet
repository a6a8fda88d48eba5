// Why the lanes give a rival just the quantities at which it's strictly cheaper.

part of lanes

// Its `offer` is the rest of the tag, without the bits that say whether a piece has moved.
pub spec fn Tier.line(self) -> Line {
  Line { offer: Int(@tag) / 256, unit_price: @unit_price, setup_fee: @setup_fee }
}

pub spec fn Tier.is_narrow(self) -> Bool {
  1 <= @first and @last <= top_quantity and @unit_price <= 65_535 and @setup_fee <= 65_535
}

pub spec fn Tier.has_moved(self) -> Bool { @tag % 256 == moved_bits }

pub spec fn Tier.is_rival(self) -> Bool { @is_narrow() and @setup_fee <= max_fee and @has_moved() }

pub spec fn Tier.covers(self, quantity: Int) -> Bool { @first <= quantity <= @last }

pub const no_tier = Tier {
  first: 1,
  last: top_quantity,
  unit_price: unsupplied,
  setup_fee: unsupplied,
  tag: 0,
}

pub spec fn LaneEnvelope.list(self) -> [Tier] {
  opaque

  claim result.size == max(0, min(@size, n))
  claim every lane in 0..result.size { result[lane] == @pieces.get(lane) }

  range_list(0, max(0, min(@size, n))).map(lane => @pieces.get(lane))
}

// The pieces cover every quantity once, in order. No two that are unsupplied are side by side.
pub spec fn are_tiling(pieces: [Tier]) -> Bool {
  pieces.size > 0
    and pieces[0].first == 1
    and pieces[pieces.size - 1].last == top_quantity
    and (every piece in pieces { piece.is_narrow() and piece.first <= piece.last })
    and (every later in 0..pieces.size {
      every lane in 0..later {
        pieces[lane].last < pieces[later].first
          and (lane + 1 < later or are_neighbors(pieces[lane], pieces[later]))
      }
    })
}

pub spec fn are_neighbors(left: Tier, right: Tier) -> Bool {
  left.last + 1 == right.first and min(left.setup_fee, right.setup_fee) <= max_fee
}

pub spec fn LaneEnvelope.is_whole(self) -> Bool {
  1 <= @size <= n <= 32
    and are_tiling(@list())
    and every lane in @size..n { @pieces.get(lane).is_narrow() and @pieces.lasts[lane] == 0 }
}

pub spec fn lane_at(pieces: [Tier], quantity: Int) -> Int {
  claim pieces.size == 0 or 0 <= result < pieces.size
  claim result == 0 or pieces[result].first <= quantity
  claim every later in result + 1..pieces.size { quantity < pieces[later].first }

  if pieces.size <= 1 { return 0 }
  if pieces[pieces.size - 1].first <= quantity {
    pieces.size - 1
  } else {
    lane_at(pieces[..pieces.size - 1], quantity)
  }
}

pub spec fn line_at(pieces: [Tier], quantity: Int) -> Line {
  opaque

  (pieces.get(lane_at(pieces, quantity)) else no_tier).line()
}

pub proof fn lane_covers(pieces: [Tier], quantity: Int) {
  require are_tiling(pieces), 1 <= quantity <= top_quantity

  spec found = lane_at(pieces, quantity)
  claim pieces[found].covers(quantity) and line_at(pieces, quantity) == pieces[found].line()
  claim every lane in 0..pieces.size { lane == found or not pieces[lane].covers(quantity) }
}

// One rival and one piece

spec fn undercuts(rival: Tier, held: Tier, quantity: Int) -> Bool {
  rival.covers(quantity)
    and held.covers(quantity)
    and rival.line().cost(quantity) < held.line().cost(quantity)
}

spec fn wins_first_of(rival: Tier, held: Tier) -> Bool {
  undercuts(rival, held, max(rival.first, held.first))
}

spec fn wins_last_of(rival: Tier, held: Tier) -> Bool {
  undercuts(rival, held, min(rival.last, held.last))
}

spec fn is_unbeaten(held: Tier, rival: Tier) -> Bool {
  every quantity in 1..=top_quantity { not undercuts(rival, held, quantity) }
}

spec fn is_first_win(rival: Tier, held: Tier, first: Int) -> Bool {
  undercuts(rival, held, first)
    and every quantity in 1..first { not undercuts(rival, held, quantity) }
}

spec fn is_last_win(rival: Tier, held: Tier, last: Int) -> Bool {
  undercuts(rival, held, last)
    and every quantity in last + 1..=top_quantity { not undercuts(rival, held, quantity) }
}

proof fn wins_at_an_end(rival: Tier, held: Tier) {
  claim is_unbeaten(held, rival)
    or if rival.unit_price < held.unit_price {
      wins_last_of(rival, held)
    } else {
      wins_first_of(rival, held)
    }
}

proof fn wins_between(rival: Tier, held: Tier, first: Int, last: Int, quantity: Int) {
  require undercuts(rival, held, first), undercuts(rival, held, last), first <= quantity <= last

  claim undercuts(rival, held, quantity)
}

proof fn crosses_downward(rival: Tier, held: Tier) {
  claim if wins_last_of(rival, held) and not wins_first_of(rival, held) {
    rival.unit_price < held.unit_price
      and rival.setup_fee >= held.setup_fee
      and is_first_win(
        rival,
        held,
        (rival.setup_fee - held.setup_fee) / (held.unit_price - rival.unit_price) + 1,
      )
  }

  if wins_last_of(rival, held) and not wins_first_of(rival, held) {
    prove rival.unit_price < held.unit_price and rival.setup_fee >= held.setup_fee
    crossing = (rival.setup_fee - held.setup_fee) / (held.unit_price - rival.unit_price)
    prove every quantity in 0..=u32.max_value() {
      (rival.line().cost(quantity) < held.line().cost(quantity)) == (quantity > crossing)
    }
  }
}

proof fn crosses_upward(rival: Tier, held: Tier) {
  claim if wins_first_of(rival, held) and not wins_last_of(rival, held) {
    rival.unit_price > held.unit_price
      and rival.setup_fee < held.setup_fee
      and is_last_win(
        rival,
        held,
        (held.setup_fee - rival.setup_fee - 1) / (rival.unit_price - held.unit_price),
      )
  }

  if wins_first_of(rival, held) and not wins_last_of(rival, held) {
    prove rival.unit_price > held.unit_price and rival.setup_fee < held.setup_fee
    crossing = (held.setup_fee - rival.setup_fee - 1) / (rival.unit_price - held.unit_price)
    prove every quantity in 0..=u32.max_value() {
      (rival.line().cost(quantity) < held.line().cost(quantity)) == (quantity <= crossing)
    }
  }
}

// One rival and every piece

// The rival isn't cheaper anywhere.
pub spec fn withstands(pieces: [Tier], rival: Tier) -> Bool {
  every piece in pieces { is_unbeaten(piece, rival) }
}

pub proof fn withstands_each(pieces: [Tier], rival: Tier) {
  require are_tiling(pieces)

  claim withstands(pieces, rival) == every quantity in 1..=top_quantity {
    not rival.covers(quantity)
      or line_at(pieces, quantity).cost(quantity) <= rival.line().cost(quantity)
  }

  prove every quantity in 1..=top_quantity {
    (any piece in pieces { undercuts(rival, piece, quantity) })
      == (rival.covers(quantity)
        and rival.line().cost(quantity) < line_at(pieces, quantity).cost(quantity))
  }
}

pub spec fn is_left_of(earlier: Tier, piece: Tier) -> Bool {
  piece == Tier { ..earlier, last: piece.last } and piece.last <= earlier.last
}

// Each piece whose start hasn't moved is what's left of one that was there before.
pub spec fn are_left_of(before: [Tier], pieces: [Tier]) -> Bool {
  every piece in pieces {
    piece.has_moved() or any earlier in before { is_left_of(earlier, piece) }
  }
}

// The only quantities that have changed hands went to the rival, which is strictly cheaper there.
pub spec fn has_taken(before: [Tier], pieces: [Tier], rival: Tier) -> Bool {
  are_left_of(before, pieces) and every quantity in 1..=top_quantity {
    line_at(pieces, quantity) == line_at(before, quantity)
      or (rival.covers(quantity)
        and line_at(pieces, quantity) == rival.line()
        and rival.line().cost(quantity) < line_at(before, quantity).cost(quantity))
  }
}

spec fn are_ends_won(pieces: [Tier], rival: Tier, wins_first: u32, wins_last: u32) -> Bool {
  pieces.size <= 32 and every lane in 0..32 {
    has_bit32(wins_first, lane) == (lane < pieces.size and wins_first_of(rival, pieces[lane]))
      and has_bit32(wins_last, lane) == (lane < pieces.size and wins_last_of(rival, pieces[lane]))
  }
}

proof fn wins_nothing(pieces: [Tier], rival: Tier, wins_first: u32, wins_last: u32) {
  require are_ends_won(pieces, rival, wins_first, wins_last), wins_first | wins_last == 0

  claim withstands(pieces, rival)
}

proof fn run_of_bits(wins_first: u32, wins_last: u32, left: Int, right: Int) {
  spec wins = wins_first | wins_last

  require wins != 0,
    left == wins.trailing_zeros(),
    right == (wins & ~(wins_last & wins_first >> 1)).trailing_zeros()

  claim 0 <= left <= right < 32
  claim has_bit32(wins_first, left) or has_bit32(wins_last, left)
  claim has_bit32(wins_first, right) or has_bit32(wins_last, right)
  claim every lane in 0..32 {
    if left <= lane < right { has_bit32(wins_last, lane) }
  }

  claim every lane in 0..32 {
    if left < lane <= right { has_bit32(wins_first, lane) }
  }

  claim every lane in 0..32 {
    if lane < left or (lane > right and wins >> right == 1) {
      not has_bit32(wins_first, lane) and not has_bit32(wins_last, lane)
    }
  }
}

spec fn is_won(pieces: [Tier], run: Tier, rival: Tier) -> Bool {
  run == Tier { ..rival, first: run.first, last: run.last }
    and run.is_rival()
    and every quantity in Int(run.first)..=Int(run.last) {
      rival.covers(quantity)
        and rival.line().cost(quantity) < line_at(pieces, quantity).cost(quantity)
    }
}

spec fn is_all_won(pieces: [Tier], run: Tier, rival: Tier) -> Bool {
  every quantity in 1..=top_quantity {
    run.covers(quantity)
      or not rival.covers(quantity)
      or line_at(pieces, quantity).cost(quantity) <= rival.line().cost(quantity)
  }
}

proof fn run_is_won(pieces: [Tier], rival: Tier, left: Int, right: Int, run: Tier) {
  require are_tiling(pieces), rival.is_rival(), 0 <= left <= right < pieces.size
  require run == Tier { ..rival, first: run.first, last: run.last }
  require is_first_win(rival, pieces[left], run.first), is_last_win(rival, pieces[right], run.last)
  require every lane in left..right { wins_last_of(rival, pieces[lane]) }
  require every lane in left + 1..=right { wins_first_of(rival, pieces[lane]) }

  claim run.first <= run.last and is_won(pieces, run, rival)
  claim if every lane in 0..pieces.size {
    left <= lane <= right
      or not (wins_first_of(rival, pieces[lane]) or wins_last_of(rival, pieces[lane]))
  } {
    is_all_won(pieces, run, rival)
  }

  prove every quantity in Int(run.first)..=Int(run.last) {
    rival.covers(quantity)
      and rival.line().cost(quantity) < line_at(pieces, quantity).cost(quantity)
  } by {
    lane_covers(pieces, quantity)
    lane = lane_at(pieces, quantity)
    first = if lane == left { run.first } else { max(rival.first, pieces[lane].first) }
    last = if lane == right { run.last } else { min(rival.last, pieces[lane].last) }
    wins_between(rival, pieces[lane], first, last, quantity)
  }

  prove every quantity in 1..=top_quantity {
    if rival.covers(quantity)
        and not run.covers(quantity)
        and rival.line().cost(quantity) < line_at(pieces, quantity).cost(quantity) {
      lane = lane_at(pieces, quantity)
      not (left <= lane <= right)
        and (wins_first_of(rival, pieces[lane]) or wins_last_of(rival, pieces[lane]))
    }
  } by {
    lane_covers(pieces, quantity)
    wins_at_an_end(rival, pieces[lane_at(pieces, quantity)])
  }
}

// Splicing

spec fn fits(pieces: [Tier], splice: Splice, piece: Tier) -> Bool {
  0 <= splice.left <= splice.right < pieces.size
    and piece.first <= piece.last
    and pieces[splice.left].covers(piece.first)
    and pieces[splice.right].covers(piece.last)
    and splice.lane == splice.left + Int(piece.first > pieces[splice.left].first)
    and splice.rest == splice.right + Int(piece.last == pieces[splice.right].last)
}

// Where the piece that ends up in this lane was.
spec fn Splice.source(self, lane: Int) -> Int {
  if lane > @lane { lane + @rest - @lane - 1 } else { lane }
}

spec fn spliced(source: Tier, splice: Splice, piece: Tier, lane: Int) -> Tier {
  if lane == splice.lane {
    piece
  } else if lane == splice.left {
    Tier { ..source, last: piece.first -% 1 }
  } else if lane > splice.lane and splice.source(lane) == splice.right {
    Tier { ..source, first: piece.last +% 1, tag: source.tag | moved_bits }
  } else {
    source
  }
}

spec fn is_spliced(before: [Tier], pieces: [Tier], splice: Splice, piece: Tier) -> Bool {
  pieces.size == before.size + splice.lane + 1 - splice.rest and every lane in 0..pieces.size {
    pieces[lane] == spliced(before.get(splice.source(lane)) else piece, splice, piece, lane)
  }
}

proof fn splice_tiles(before: [Tier], pieces: [Tier], splice: Splice, piece: Tier) {
  require are_tiling(before),
    fits(before, splice, piece),
    piece.is_rival(),
    is_spliced(before, pieces, splice, piece)

  claim are_tiling(pieces)
}

proof fn moving_keeps_line(tag: u32) {
  claim (tag | moved_bits) / 256 == tag / 256 and (tag | moved_bits) % 256 == moved_bits
}

proof fn splice_changes_run(
  before: [Tier],
  pieces: [Tier],
  splice: Splice,
  piece: Tier,
  quantity: Int,
) {
  require are_tiling(before),
    are_tiling(pieces),
    fits(before, splice, piece),
    is_spliced(before, pieces, splice, piece)
  require 1 <= quantity <= top_quantity

  claim line_at(pieces, quantity)
    == if piece.covers(quantity) { piece.line() } else { line_at(before, quantity) }

  lane_covers(pieces, quantity)
  lane = lane_at(pieces, quantity)
  prove pieces[splice.lane] == piece
  if lane != splice.lane { moving_keeps_line(before[splice.source(lane)].tag) }
}

proof fn splice_takes(
  original: [Tier],
  before: [Tier],
  pieces: [Tier],
  splice: Splice,
  piece: Tier,
  rival: Tier,
) {
  require are_tiling(before),
    are_tiling(pieces),
    fits(before, splice, piece),
    is_spliced(before, pieces, splice, piece)
  require has_taken(original, before, rival), is_won(before, piece, rival)

  claim has_taken(original, pieces, rival)
  claim if is_all_won(before, piece, rival) { withstands(pieces, rival) }

  prove every quantity in 1..=top_quantity {
    line_at(pieces, quantity)
      == if piece.covers(quantity) { rival.line() } else { line_at(before, quantity) }
  } by {
    splice_changes_run(before, pieces, splice, piece, quantity)
  }

  prove every lane in 0..pieces.size {
    pieces[lane].has_moved() or is_left_of(before[splice.source(lane)], pieces[lane])
  } by {
    if lane != splice.lane { moving_keeps_line(before[splice.source(lane)].tag) }
  }
}
