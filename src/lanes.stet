// A narrow item's lower envelope, with one piece in each lane of a vector. It does the job of
// src/envelope.stet, but compares a cost line with every piece at once.
//
// Every cost fits in 32 bits, since its price, fee and quantity each fit in 16.

part proofs/lanes

import ./narrow { max_fee, top_quantity }
import ./proofs/lines { Line, cheaper }

// One offer's cost line for the quantities first..=last. Its pieces carry its `tag`.
pub data Tier { first: u32, last: u32, unit_price: u32, setup_fee: u32, tag: u32 }

// It never wraps for numbers of 16 bits, and a guard would be slow in a vector.
pub inline fn Tier.cost(self, quantity: u32) -> u32 {
  claim if @is_narrow() and quantity <= top_quantity { result == @line().cost(quantity) }

  @setup_fee +% @unit_price *% quantity
}

// A tier in each lane. A lane whose last quantity is below its first is empty.
pub data Tiers<n> {
  firsts: [u32; n] = [1; n],
  lasts: [u32; n] = [0; n],
  prices: [u32; n] = [0; n],
  fees: [u32; n] = [0; n],
  tags: [u32; n] = [0; n],
}

pub inline fn Tiers.get(self, lane: Size) -> Tier {
  require lane < n

  Tier {
    first: @firsts[lane],
    last: @lasts[lane],
    unit_price: @prices[lane],
    setup_fee: @fees[lane],
    tag: @tags[lane],
  }
}

// These bits are set in the tag of a piece when its start moves.
pub const moved_bits: u32 = 255

// The price and fee of the quantities that nobody supplies. Every real line is cheaper.
pub const unsupplied: u32 = 65_535

// The first `size` lanes are the pieces in order, which cover every quantity. The rest are empty.
pub data LaneEnvelope<n> { pieces: Tiers<n>, size: Int }

pub inline fn LaneEnvelope.new() -> LaneEnvelope<n> {
  claim result.is_whole() and result.list() == [no_tier]

  var pieces = Tiers<n> { prices: [unsupplied; n], fees: [unsupplied; n] }
  pieces.lasts[0] = top_quantity
  LaneEnvelope { pieces, size: 1 }
}

// The first lane that has a real offer's piece.
pub inline fn LaneEnvelope.first_supplied(self) -> Size { Int(@pieces.fees[0] == unsupplied) }

// Returns a bit for each lane that passes the test.
inline fn lanes_where<n>(passes: fn(Int) -> Bool) -> u32 {
  claim every k in 0..32 { has_bit32(result, k) == (k < n and passes(k)) }

  var bits: u32 = 0
  for k in 0..n {
    invariant every j in 0..32 { has_bit32(bits, j) == (j < k and passes(j)) }

    bits |= if passes(k) { u32(1) << k } else { 0 }
  }

  bits
}

pub const rivals_at_once = 16

// Returns a bit for each rival that's strictly cheaper somewhere. Most aren't, and this rules them
// out faster than `add` would.
pub inline fn LaneEnvelope.undercut_by(self, rivals: Tiers<rivals_at_once>) -> u32 {
  proved require @is_whole()

  claim every k in 0..rivals_at_once {
    if rivals.get(k).is_narrow() and not has_bit32(result, k) { withstands(@list(), rivals.get(k)) }
  }

  var is_cheaper = [u32(0); rivals_at_once]
  for lane in 0..@size {
    invariant every k in 0..rivals_at_once {
      if is_cheaper[k] == 0 and rivals.get(k).is_narrow() {
        withstands(@list()[..lane], rivals.get(k))
      }
    }

    held = @pieces.get(lane)
    for k in 0..rivals_at_once {
      is_cheaper[k] = if undercuts_somewhere(rivals.get(k), held) { 1 } else { is_cheaper[k] }
    }
  }

  lanes_where<rivals_at_once>(k => is_cheaper[k] > 0)
}

inline fn undercuts_somewhere(rival: Tier, held: Tier) -> Bool {
  claim if rival.is_narrow() and held.is_narrow() and not result { is_unbeaten(held, rival) }

  proof wins_at_an_end(rival, held)
  (first, last) = (max(rival.first, held.first), min(rival.last, held.last))
  best_quantity = if rival.unit_price < held.unit_price { last } else { first }
  (first <= last) & (rival.cost(best_quantity) < held.cost(best_quantity))
}

inline fn undercuts_first(rival: Tier, held: Tier) -> Bool {
  claim if rival.is_narrow() and held.is_narrow() { result == wins_first_of(rival, held) }

  (first, last) = (max(rival.first, held.first), min(rival.last, held.last))
  (first <= last) & (rival.cost(first) < held.cost(first))
}

inline fn undercuts_last(rival: Tier, held: Tier) -> Bool {
  claim if rival.is_narrow() and held.is_narrow() { result == wins_last_of(rival, held) }

  (first, last) = (max(rival.first, held.first), min(rival.last, held.last))
  (first <= last) & (rival.cost(last) < held.cost(last))
}

// The first quantity that a rival wins from a piece. Both sides are worked out, to save a branch.
inline fn first_won(rival: Tier, held: Tier, wins_first: Bool) -> u32 {
  proved require rival.is_narrow() and held.is_narrow() and wins_first == wins_first_of(rival, held)
  proved require wins_first or wins_last_of(rival, held)

  claim is_first_win(rival, held, result)

  proof crosses_downward(rival, held)
  crossing = (rival.setup_fee -% held.setup_fee) / max(1, held.unit_price -% rival.unit_price) +% 1
  if wins_first { max(rival.first, held.first) } else { crossing }
}

// The same for the last. It rounds differently, because a tie goes to `held` in both directions.
inline fn last_won(rival: Tier, held: Tier, wins_last: Bool) -> u32 {
  proved require rival.is_narrow() and held.is_narrow() and wins_last == wins_last_of(rival, held)
  proved require wins_last or wins_first_of(rival, held)

  claim is_last_win(rival, held, result)

  proof crosses_upward(rival, held)
  crossing = (held.setup_fee -% rival.setup_fee -% 1) / max(1, rival.unit_price -% held.unit_price)
  if wins_last { min(rival.last, held.last) } else { crossing }
}

// Gives a rival the quantities at which it's strictly cheaper, so a tie goes to the tier that was
// added first. Returns false if the lanes run out, and the envelope is then of no use.
pub inline fn LaneEnvelope.add(edit self, rival: Tier) -> Bool {
  proved require @is_whole() and rival.is_rival()

  claim if result {
    @is_whole() and has_taken((old self).list(), @list(), rival) and withstands(@list(), rival)
  }

  // Each pass gives it the first unbroken run of quantities that it wins.
  for _ in 0..=n {
    // It has only taken quantities at which it's strictly cheaper.
    invariant @is_whole() and has_taken((old self).list(), @list(), rival)

    spec held = @list()
    (wins_first, wins_last) = @ends_won_by(rival)
    wins = wins_first | wins_last
    if wins == 0 {
      proof wins_nothing(held, rival, wins_first, wins_last)
      return true
    }

    (splice, piece) = @first_run(rival, wins_first, wins_last)
    if @size + splice.lane + 1 - splice.rest > n { return false }
    @splice(splice, piece)
    proof splice_takes((old self).list(), held, @list(), splice, piece, rival)
    if wins >> splice.right == 1 { return true }
  }

  false
}

// Of the quantities that a rival shares with each piece, whether it wins the first, and the last.
inline fn LaneEnvelope.ends_won_by(self, rival: Tier) -> (u32, u32) {
  proved require @is_whole() and rival.is_rival()

  claim are_ends_won(@list(), rival, result.0, result.1)

  (
    lanes_where<n>(k => undercuts_first(rival, @pieces.get(k))),
    lanes_where<n>(k => undercuts_last(rival, @pieces.get(k))),
  )
}

// Returns the first unbroken run of quantities that a rival wins, and where it goes.
inline fn LaneEnvelope.first_run(
  self,
  rival: Tier,
  wins_first: u32,
  wins_last: u32,
) -> (Splice, Tier) {
  proved require @is_whole() and rival.is_rival()
  proved require are_ends_won(@list(), rival, wins_first, wins_last) and wins_first | wins_last != 0

  claim fits(@list(), result.0, result.1) and is_won(@list(), result.1, rival)
  claim if (wins_first | wins_last) >> result.0.right == 1 { is_all_won(@list(), result.1, rival) }

  wins = wins_first | wins_last
  left = wins.trailing_zeros()
  right = (wins & ~(wins_last & wins_first >> 1)).trailing_zeros()
  proof run_of_bits(wins_first, wins_last, left, right)
  first = first_won(rival, @pieces.get(left), wins_first >> left & 1 == 1)
  last = last_won(rival, @pieces.get(right), wins_last >> right & 1 == 1)

  takes_first = wins_first & lanes_where<n>(k => rival.first <= @pieces.firsts[k])
  takes_last = wins_last & lanes_where<n>(k => @pieces.lasts[k] <= rival.last)
  prove has_bit32(takes_first, left) == (first == @pieces.firsts[left])
  splice = Splice {
    left,
    right,
    lane: left + 1 - Int(takes_first >> left & 1),
    rest: right + Int(takes_last >> right & 1),
  }

  proof run_is_won(@list(), rival, left, right, Tier { ..rival, first, last })
  (splice, Tier { ..rival, first, last })
}

// A new piece takes quantities from those in left..=right. It goes in `lane`, and is followed by
// those from `rest` on. So `left` is kept if it's before `lane`, and `right` if it's `rest`.
data Splice { left: Int, right: Int, lane: Int, rest: Int }

inline fn LaneEnvelope.splice(edit self, splice: Splice, piece: Tier) {
  proved require @is_whole() and fits(@list(), splice, piece) and piece.is_rival()
  proved require @size + splice.lane + 1 - splice.rest <= n

  claim @is_whole() and is_spliced((old self).list(), @list(), splice, piece)

  @size += splice.lane + 1 - splice.rest
  @pieces.splice(splice, piece)
  proof splice_tiles((old self).list(), @list(), splice, piece)
}

inline fn Tiers.splice(edit self, splice: Splice, piece: Tier) {
  proved require 0 <= splice.left <= splice.lane <= splice.left + 1 and splice.lane < n
  proved require splice.left <= splice.right <= splice.rest <= splice.right + 1 <= n
  proved require piece.first >= 1 and piece.last <= top_quantity

  claim every k in 0..n {
    source = splice.source(k)
    if k == splice.lane or source < n {
      @get(k)
        == spliced((old self).get(if k == splice.lane { 0 } else { source }), splice, piece, k)
    } else {
      @get(k) == Tier { ..(old self).get(source - n), last: 0 }
    }
  }

  (left, right, lane) = (i32(splice.left), i32(splice.right), i32(splice.lane))
  gap = i32(splice.rest - splice.lane - 1)
  var sources = [i32(0); n], kept = Tiers<n> {}
  for k in 0..n {
    sources[k] = if i32(k) > lane { i32(k) + gap } else { i32(k) }
  }

  for k in 0..n {
    // A source that's past the end wraps around here, and its lane is emptied below.
    from = sources[k] & i32(n - 1)
    kept.firsts[k] = @firsts[from]
    kept.lasts[k] = @lasts[from]
    kept.prices[k] = @prices[from]
    kept.fees[k] = @fees[from]
    kept.tags[k] = @tags[from]
  }

  for k in 0..n {
    is_new = i32(k) == lane
    starts_later = (i32(k) > lane) & (sources[k] == right)
    first = if starts_later { piece.last +% 1 } else { kept.firsts[k] }
    last = if i32(k) == left {
      piece.first -% 1
    } else if sources[k] < i32(n) {
      kept.lasts[k]
    } else {
      0
    }

    tag = if starts_later { kept.tags[k] | moved_bits } else { kept.tags[k] }
    @firsts[k] = if is_new { piece.first } else { first }
    @lasts[k] = if is_new { piece.last } else { last }
    @prices[k] = if is_new { piece.unit_price } else { kept.prices[k] }
    @fees[k] = if is_new { piece.setup_fee } else { kept.fees[k] }
    @tags[k] = if is_new { piece.tag } else { tag }
  }
}
