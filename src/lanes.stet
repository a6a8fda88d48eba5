// A narrow item's lower envelope, with one piece in each lane of a vector. It does the job of
// src/envelope.stet, but compares a cost line with every piece at once.
//
// The numbers are floats because vectors can divide those, and every result is still exact. Each
// is a whole number of at most 17 bits, and an F32 holds 24. A product that needs more is rounded,
// but is then far beyond the difference of fees that it's compared with. A quotient that isn't
// whole is too far from a whole number to be rounded to one.

import ./narrow { top_quantity }

// One offer's cost line for the quantities first..=last. Its pieces carry its `tag`.
pub data Tier { first: F32, last: F32, unit_price: F32, setup_fee: F32, tag: u32 }

// A tier in each lane. A lane whose last quantity is below its first is empty.
pub data Tiers<n> {
  firsts: [F32; n] = [1.0; n],
  lasts: [F32; n] = [0.0; n],
  prices: [F32; n] = [0.0; n],
  fees: [F32; n] = [0.0; n],
  tags: [u32; n] = [0; n],
}

pub inline fn Tiers.get(self, lane: Size) -> Tier {
  Tier {
    first: @firsts[lane],
    last: @lasts[lane],
    unit_price: @prices[lane],
    setup_fee: @fees[lane],
    tag: @tags[lane],
  }
}

// These bits are set in the tag of a piece when its start moves.
pub const moved_bits: u32 = 255

// The price and fee of the quantities that nobody supplies. Every real line is cheaper.
const unsupplied: F32 = 65_536.0

// The first `size` lanes are the pieces in order, which cover every quantity. The rest are empty.
pub data LaneEnvelope<n> { pieces: Tiers<n>, size: Int }

pub inline fn LaneEnvelope.new() -> LaneEnvelope<n> {
  var pieces = Tiers<n> { prices: [unsupplied; n], fees: [unsupplied; n] }
  pieces.lasts[0] = F32(top_quantity)
  LaneEnvelope { pieces, size: 1 }
}

// The first lane that has a real offer's piece.
pub inline fn LaneEnvelope.first_supplied(self) -> Size { Int(@pieces.fees[0] == unsupplied) }

// `max` and `min` take more instructions, to allow for NaN.
inline fn higher(a: F32, b: F32) -> F32 {
  if a > b { a } else { b }
}

inline fn lower(a: F32, b: F32) -> F32 {
  if a < b { a } else { b }
}

// Returns a bit for each lane that passes the test.
inline fn lanes_where<n>(passes: fn(Int) -> Bool) -> u32 {
  var bits: u32 = 0
  for k in 0..n {
    bits |= if passes(k) { u32(1) << k } else { 0 }
  }

  bits
}

pub const rivals_at_once = 16

// Returns a bit for each rival that's strictly cheaper somewhere. Most aren't, and this rules them
// out faster than `add` would.
pub inline fn LaneEnvelope.undercut_by(self, rivals: Tiers<rivals_at_once>) -> u32 {
  var savings = [F32(0); rivals_at_once]
  for lane in 0..@size {
    held = @pieces.get(lane)
    for k in 0..rivals_at_once {
      (first, last) = (higher(rivals.firsts[k], held.first), lower(rivals.lasts[k], held.last))
      best_quantity = if rivals.prices[k] < held.unit_price { last } else { first }
      saving =
        (held.unit_price - rivals.prices[k]) * best_quantity + (held.setup_fee - rivals.fees[k])
      savings[k] = if (first <= last) & (saving > 0.0) { saving } else { savings[k] }
    }
  }

  lanes_where<rivals_at_once>(k => savings[k] > 0.0)
}

// Gives a rival the quantities at which it's strictly cheaper, so a tie goes to the tier that was
// added first. Returns false if the lanes run out, and the envelope is then of no use.
pub inline fn LaneEnvelope.add(edit self, rival: Tier) -> Bool {
  // Each pass gives it the first unbroken run of quantities that it wins.
  for _ in 0..n {
    // The quantities that it shares with each piece, and how the two lines differ.
    var firsts = [F32(0); n], lasts = [F32(0); n], markups = [F32(0); n], rebates = [F32(0); n]
    for k in 0..n {
      firsts[k] = higher(@pieces.firsts[k], rival.first)
      lasts[k] = lower(@pieces.lasts[k], rival.last)
      markups[k] = rival.unit_price - @pieces.prices[k]
      rebates[k] = @pieces.fees[k] - rival.setup_fee
    }

    wins_first =
      lanes_where<n>(k => (firsts[k] <= lasts[k]) & (markups[k] * firsts[k] < rebates[k]))
    wins_last = lanes_where<n>(k => (firsts[k] <= lasts[k]) & (markups[k] * lasts[k] < rebates[k]))
    wins = wins_first | wins_last
    if wins == 0 { break }

    takes_first = wins_first & lanes_where<n>(k => rival.first <= @pieces.firsts[k])
    takes_last = wins_last & lanes_where<n>(k => @pieces.lasts[k] <= rival.last)

    // Narrow the shared quantities to those that it wins.
    for k in 0..n {
      meeting = rebates[k] / markups[k]
      (after, before) = (meeting.floor() + 1.0, meeting.ceil() - 1.0)
      firsts[k] = if markups[k] * firsts[k] < rebates[k] { firsts[k] } else { after }
      lasts[k] = if markups[k] * lasts[k] < rebates[k] { lasts[k] } else { before }
    }

    left = wins.trailing_zeros()
    right = (wins & ~(wins_last & wins_first >> 1)).trailing_zeros()
    splice = Splice {
      left,
      right,
      lane: left + 1 - Int(takes_first >> left & 1),
      rest: right + Int(takes_last >> right & 1),
    }

    @size += splice.lane + 1 - splice.rest
    if @size > n { return false }
    @pieces.splice(splice, Tier { ..rival, first: firsts[left], last: lasts[right] })
    if wins >> right == 1 { break }
  }

  true
}

// A new piece takes quantities from those in left..=right. It goes in `lane`, and is followed by
// those from `rest` on. So `left` is kept if it's before `lane`, and `right` if it's `rest`.
data Splice { left: Int, right: Int, lane: Int, rest: Int }

inline fn Tiers.splice(edit self, splice: Splice, piece: Tier) {
  (left, right, lane) = (i32(splice.left), i32(splice.right), i32(splice.lane))
  gap = i32(splice.rest - splice.lane - 1)
  var sources = [i32(0); n], kept = Tiers<n> {}
  for k in 0..n {
    sources[k] = if i32(k) > lane { i32(k) + gap } else { i32(k) }
  }

  for k in 0..n {
    // A source that's past the end wraps around here, and its lane is emptied below.
    from = sources[k] & i32(n - 1)
    kept.firsts[k] = @firsts[from]
    kept.lasts[k] = @lasts[from]
    kept.prices[k] = @prices[from]
    kept.fees[k] = @fees[from]
    kept.tags[k] = @tags[from]
  }

  for k in 0..n {
    is_new = i32(k) == lane
    starts_later = (i32(k) > lane) & (sources[k] == right)
    first = if starts_later { piece.last + 1.0 } else { kept.firsts[k] }
    last = if i32(k) == left {
      piece.first - 1.0
    } else if sources[k] < i32(n) {
      kept.lasts[k]
    } else {
      0.0
    }

    tag = if starts_later { kept.tags[k] | moved_bits } else { kept.tags[k] }
    @firsts[k] = if is_new { piece.first } else { first }
    @lasts[k] = if is_new { piece.last } else { last }
    @prices[k] = if is_new { piece.unit_price } else { kept.prices[k] }
    @fees[k] = if is_new { piece.setup_fee } else { kept.fees[k] }
    @tags[k] = if is_new { piece.tag } else { tag }
  }
}
