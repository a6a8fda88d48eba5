// A narrow item's envelopes for all deadlines, with each piece kept once. It does the job of
// src/deadlines.stet, which explains rows and bargains.
//
// The pieces are put in an order that saves recording where or when each one ends. Of those that
// a quantity and a deadline have reached, the first is the cheapest. That's so because a new piece
// goes just after its neighbor on the right: ahead of those on its left, and of those it covers.

part proofs/queue, proofs/days

import masks
import cpu/simd512
import ./lanes {
  LaneEnvelope, Tier, Tiers, are_left_of, are_tiling, line_at, moved_bits, no_tier, rivals_at_once,
}
import ./narrow {
  NarrowItem, NarrowOffer, PackedPrice, max_days, max_fee, max_offers, max_prices, price_stride,
  quantity_of, top_quantity, unit_price_of,
}
import ./offers { Offer }
import ./proofs/lines { Line, Rank }
import ./proofs/model { Seen, is_bargain, serves }
import ./rules { can_order, is_supplied, max_quantity, price_at }

pub const max_pieces = 254

// A piece that's in the envelope from the deadline `first_day` on, until others cover it. It's a
// bargain for the deadlines first_day..bargain_end_day. `offer` is a position in the item's list.
pub data NarrowPiece {
  start: u16 = 0,
  unit_price: u16 = 0,
  offer: u8 = 0,
  first_day: u8 = 0,
  bargain_end_day: u8 = 0,
}

// A tag has three bytes. From the top, they're the lead time, the offer's position and the piece's
// number, which is this until a row records it. A piece whose start moves counts as a new one.
const unnumbered = u8(moved_bits)

// The number that stands for the start of the pieces' order.
const head: u8 = 255

const queue_size = max_prices + 2 * rivals_at_once

// An item's prices in order of delivery, with what each needs to know of its offer.
type Queue {
  prices: [PackedPrice; queue_size] = [0; queue_size],
  // The minimum order in the low half, and the setup fee in the high half.
  terms: [u32; queue_size] = [0; queue_size],
  tags: [u32; queue_size] = [0; queue_size],
  // The prices of the offers with the nth lead time are day_ends[n]..day_ends[n + 1].
  day_ends: [u16; 257] = [0; 257],
  day_count: Size = 0,
}

// The envelope gives a tie to the offer that was added first, so this order is what gives it to
// the earlier delivery, and then to the offer that was listed first.
simd fn sort_by_delivery(offers: [NarrowOffer], edit sorted: [u16; max_offers]) {
  require offers.size <= max_offers

  claim is_delivery_order(offers, sorted[..offers.size])

  simd512.enable()
  var keys = [u16.max_value(); max_offers]
  for position, offer in offers {
    invariant are_keys(offers[..position], keys)

    keys[position] = u16(offer.lead_days) << 8 | u16(position)
  }

  proof ranks_are_places(offers, keys)
  if offers.size <= 64 {
    for done, key in keys[..offers.size] {
      invariant every at in 0..done { sorted.get(rank_of(keys, keys[at])) == keys[at] }

      proof rank_in_parts(offers, keys, key)
      sorted[count_below(keys, 0, key)] = key
    }
  } else {
    for done, key in keys[..offers.size] {
      invariant every at in 0..done { sorted.get(rank_of(keys, keys[at])) == keys[at] }

      proof rank_in_parts(offers, keys, key)
      rank = count_below(keys, 0, key)
        + count_below(keys, 64, key)
        + count_below(keys, 128, key)
        + count_below(keys, 192, key)
      sorted[rank] = key
    }
  }

  proof ranks_sort(offers, keys, sorted[..offers.size])
}

inline fn count_below(keys: [u16; max_offers], from: Int, key: u16) -> Int {
  proved require 0 <= from <= max_offers - 64

  claim result == rank_of(keys[from..from + 64], key)

  below = masks.bitmask_x64(k => keys[from + k] < key)
  proof ones_are_rank(below, keys[from..from + 64], key)
  below.count_ones()
}

simd fn Queue.fill(edit self, item: NarrowItem, keys: [u16]) {
  proved require item.is_faithful() and is_delivery_order(item.offers, keys)

  claim @is_of(item.source)

  var size: Size = 0, day_count: Size = 0, day: u8 = max_days + 1
  @day_ends[0] = 0
  for done, key in keys {
    invariant size < queue_size and are_tiers_for(@list(size), item.source, keys[..done])
    invariant day_count <= done and are_days(@list(size), @day_ends[..day_count + 1])
    invariant day == if done == 0 { max_days + 1 } else { keys[done - 1] / 256 }

    spec before = @list(size)
    spec old_ends = @day_ends[..day_count + 1]
    offer = item.offers[key & 255]
    spec start = size
    spec old_queue = self
    size = @put_offer(size, item.prices, offer, key)
    proof list_grows(old_queue, self, start, size, item, keys, done)
    proof tiers_with_offer(before, @list(size), item, keys, done)
    spec filled = self
    day_count += Int(offer.lead_days != day)
    day = offer.lead_days
    @day_ends[day_count] = u16(size)
    proof list_stays(filled, self, size)
    proof days_with_offer(before, @list(size), old_ends, @day_ends[..day_count + 1], key / 256)
  }

  spec filled = self
  @tags[size] = 0
  @day_count = day_count
  proof list_stays(filled, self, size)
  proof all_tiers(@list(size), item, keys)
}

// Adds an offer's prices at `start`, and returns where they end.
inline fn Queue.put_offer(
  edit self,
  start: Size,
  prices: [PackedPrice],
  offer: NarrowOffer,
  key: u16,
) -> Size {
  proved require offer.first_price < offer.end_price <= prices.size

  claim result == start + offer.end_price - offer.first_price and result < queue_size
  claim @agrees(old self, start)
    and @has_offer(start, result, prices, offer, key)
    and @day_ends == old @day_ends

  var size = start, from = Int(offer.first_price)
  terms = prices[from] & 0xffff | u32(offer.setup_fee) << 16
  tag = u32(key) << 8 | u32(unnumbered)
  @put(size, prices[from..from + price_stride], terms, tag)
  while from + price_stride < offer.end_price {
    invariant offer.first_price <= from < offer.end_price
      and size == start + from - offer.first_price
      and size <= max_prices
    invariant @agrees(old self, start) and @day_ends == old @day_ends
    invariant @has_offer(start, size + price_stride, prices, offer, key)

    from += price_stride
    size += price_stride
    @put(size, prices[from..from + price_stride], terms, tag)
  }

  size + offer.end_price - from
}

inline fn Queue.put(edit self, at: Size, prices: [PackedPrice], terms: u32, tag: u32) {
  require at <= max_prices, prices.size == price_stride

  claim @agrees(old self, at) and @day_ends == old @day_ends
  claim every place in at..at + price_stride {
    @prices[place] == prices[place - at] and @terms[place] == terms and @tags[place] == tag
  }

  for k in 0..price_stride { @prices[at + k] = prices[k] }
  for k in 0..price_stride { @terms[at + k] = terms }
  for k in 0..price_stride { @tags[at + k] = tag }
}

// Each price lasts until its offer's next one. A tier that's all below the minimum order is empty.
inline fn Queue.tiers(self, from: Size) -> Tiers<rivals_at_once> {
  require from <= max_prices

  claim every k in 0..rivals_at_once {
    result.get(k) == @tier(from + k, @tags[from + k + 1] == @tags[from + k])
  }

  var tiers = Tiers<rivals_at_once> {}
  for k in 0..rivals_at_once {
    invariant every j in 0..k {
      tiers.get(j) == @tier(from + j, @tags[from + j + 1] == @tags[from + j])
    }

    (price, terms, tag) = (@prices[from + k], @terms[from + k], @tags[from + k])
    before_next = (@prices[from + k + 1] & 0xffff) -% 1
    tiers.firsts[k] = max(price & 0xffff, terms & 0xffff)
    tiers.lasts[k] = if @tags[from + k + 1] == tag { before_next } else { top_quantity }
    tiers.prices[k] = price >> 16
    tiers.fees[k] = terms >> 16
    tiers.tags[k] = tag
  }

  tiers
}

// The pieces of the rows so far, by their numbers.
type Rows {
  // Here `bargain_end_day` is a row, since that row's day may not be known yet.
  pieces: [NarrowPiece; 256] = [NarrowPiece {}; 256],
  // The piece that's next in the order.
  next: [u8; 256] = [0; 256],
  days: [u8; 256] = [0; 256],
  piece_count: u8 = 0,
  count: u8 = 0,
}

// Records the envelope as it stands. Returns false if there may be too many pieces.
inline fn Rows.add<n>(edit self, edit envelope: LaneEnvelope<n>, day: u8) -> Bool {
  proved require envelope.is_whole()

  claim envelope.is_whole() and are_renumbered((old envelope).list(), envelope.list())

  if @piece_count + envelope.size > max_pieces { return false }
  row = @count
  @days[row] = day
  @count += 1

  var totals = [u32(0); n]
  for k in 0..n {
    totals[k] = envelope.pieces.get(k).cost(envelope.pieces.firsts[k])
  }

  // Which pieces are new is hard to predict, so each is written as if it were, and only a new one
  // is then counted.
  var count = @piece_count, right = head, best = Int.max_value()
  for lane in reverse envelope.first_supplied()..envelope.size {
    invariant is_retagged(old envelope, envelope)

    tag = envelope.pieces.tags[lane]
    is_new = u8.wrap(tag) == unnumbered
    number = min(u8.wrap(tag), count)
    envelope.pieces.tags[lane] = tag & ~moved_bits | u32(number)
    @pieces[count] = NarrowPiece {
      start: u16.wrap(envelope.pieces.firsts[lane]),
      unit_price: u16.wrap(envelope.pieces.prices[lane]),
      offer: u8.wrap(tag >> 8),
      first_day: day,
      bargain_end_day: row,
    }

    following = @next[right]
    @next[count] = following
    @next[right] = if is_new { count } else { following }
    count += u8(Int(is_new))
    right = number

    rank = Int(totals[lane]) << 16 | Int(tag >> 16)
    @pieces[number].bargain_end_day += u8(Int(rank <= best))
    best = min(best, rank)
  }

  @piece_count = count
  proof renumbering_keeps_lines((old envelope).list(), envelope.list())
  true
}

type Change = unchanged | changed | too_many_pieces

// Adds the queue's tiers in start..end to the envelope.
inline fn Queue.add_to<n>(
  self,
  edit envelope: LaneEnvelope<n>,
  start: Size,
  end: Size,
  offers: ProofOnly<List<Offer>>,
) -> Change {
  spec tiers = @list(@size())
  proved require @is_of(offers) and start <= end <= tiers.size
  proved require envelope.is_whole() and is_lower(envelope.list(), offers, tiers, start, 0, 0)

  claim result is :too_many_pieces
    or (envelope.is_whole()
      and is_lower(envelope.list(), offers, tiers, end, 0, 0)
      and are_left_of((old envelope).list(), envelope.list()))
  claim result is not :unchanged or envelope == old envelope

  var has_changed = false
  for from in start..end by rivals_at_once {
    invariant envelope.is_whole() and is_lower(envelope.list(), offers, tiers, min(from, end), 0, 0)
    invariant are_left_of((old envelope).list(), envelope.list())
      and (has_changed or envelope == old envelope)

    rivals = @tiers(from)
    count = min(end - from, rivals_at_once)
    prove every k in 0..count {
      rivals.get(k) == tiers[from + k] and rivals.get(k).is_rival()
    }

    undercutting = envelope.undercut_by(rivals)
    var hopefuls = undercutting & ((u32(1) << count) - 1)
    prove every k in 0..32 {
      has_bit32(hopefuls, k) == (k < count and has_bit32(undercutting, k))
    }

    prove every at in from..from + count {
      has_bit32(hopefuls, at - from) or lanes.withstands(envelope.list(), tiers[at])
    } by {
      prove rivals.get(at - from) == tiers[at]
    }

    proof lower_with_hopefuls(envelope.list(), offers, tiers, from, from + count, hopefuls)
    if hopefuls == 0 { continue }

    // This copy can stay in registers, since it's never read a lane at a time.
    var changed = copy envelope
    while hopefuls != 0 {
      invariant changed.is_whole()
        and is_lower(changed.list(), offers, tiers, from + count, from, hopefuls)
      invariant are_left_of((old envelope).list(), changed.list())
      invariant every k in count..32 { not has_bit32(hopefuls, k) }

      spec held = changed.list()
      proof lowest_hopeful(hopefuls)
      if not changed.add(rivals.get(hopefuls.trailing_zeros())) { return :too_many_pieces }
      proof lower_with_rival(held, changed.list(), offers, tiers, from + count, from, hopefuls)
      proof left_of_left((old envelope).list(), held, changed.list())
      hopefuls &= hopefuls - 1
    }

    envelope = copy changed
    has_changed = true
  }

  if has_changed { :changed } else { :unchanged }
}

// Replaces the rows with the queue's. Returns false if they don't fit, with `n` lanes for each.
simd fn Rows.rebuild<n>(edit self, queue: Queue, offers: ProofOnly<List<Offer>>) -> Bool {
  proved require queue.is_of(offers)

  simd512.enable()
  (@piece_count, @count) = (0, 0)
  var envelope = LaneEnvelope<n>.new()
  spec tiers = queue.list(queue.size())
  proof nothing_is_lower(offers, tiers)
  for nth in 0..queue.day_count {
    invariant envelope.is_whole()
      and is_lower(envelope.list(), offers, tiers, queue.day_ends[nth], 0, 0)

    (start, end) = (Int(queue.day_ends[nth]), Int(queue.day_ends[nth + 1]))
    prove is_day(tiers, start, end)
    day = u8(queue.tags[start] >> 16)
    change = queue.add_to(edit envelope, start, end, offers)
    if change is :too_many_pieces { return false }
    proof lower_spans(envelope.list(), offers, tiers, end, day)
    spec unnumbered_pieces = envelope.list()
    if change is :changed and not @add(edit envelope, day) { return false }
    proof renumbering_keeps_lines(unnumbered_pieces, envelope.list())
  }

  @days[@count] = max_days + 1
  true
}

// One of these is reused for item after item, so that it's only set up once.
pub type Sweep {
  by_delivery: [u16; max_offers] = [0; max_offers],
  queue: Queue = Queue {},
  rows: Rows = Rows {},
}

pub fn Sweep.new() -> Sweep { Sweep {} }

// Finds the item's pieces. Returns false if there are too many, in all or for one deadline.
pub fn Sweep.run(edit self, item: NarrowItem) -> Bool {
  proved require item.is_faithful()

  sort_by_delivery(item.offers, edit @by_delivery)
  @queue.fill(item, @by_delivery[..item.offers.size])
  @rows.rebuild<16>(@queue, item.source) or @rows.rebuild<32>(@queue, item.source)
}

pub fn Sweep.piece_count(self) -> u8 { @rows.piece_count }

// Visits the pieces in their order, with each one's place in it.
pub inline fn Sweep.each_piece(self, visit: fn(Int, NarrowPiece)) {
  var number = head
  for at in 0..Int(@rows.piece_count) {
    number = @rows.next[number]
    piece = @rows.pieces[number]
    visit(at, NarrowPiece { ..piece, bargain_end_day: @rows.days[piece.bargain_end_day] })
  }
}
