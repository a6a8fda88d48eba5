// A narrow item's envelopes for all deadlines, with each piece kept once. It does the job of
// src/deadlines.stet, which explains rows and bargains.
//
// The pieces are put in an order that saves recording where or when each one ends. Of those that
// a quantity and a deadline have reached, the first is the cheapest. That's so because a new piece
// goes just after its neighbor on the right: ahead of those on its left, and of those it covers.

part proofs/queue, proofs/days, proofs/rows

import masks
import cpu/simd512
import ./lanes {
  LaneEnvelope, Tier, Tiers, are_left_of, are_tiling, line_at, moved_bits, no_tier, rivals_at_once,
}
import ./narrow {
  NarrowItem, NarrowOffer, PackedPrice, max_days, max_fee, max_offers, max_prices, price_stride,
  quantity_of, top_quantity, unit_price_of,
}
import ./offers { Offer }
import ./proofs/lines { Line, Rank }
import ./proofs/model { Seen, is_bargain, serves }
import ./proofs/simple { beats_if_simple, can_order_if_simple, is_supplied_if_simple }
import ./rules { max_quantity, price_at }

pub const max_pieces = 254

// A piece that's in the envelope from the deadline `first_day` on, until others cover it. It's a
// bargain for the deadlines first_day..bargain_end_day. `offer` is a position in the item's list.
pub data NarrowPiece {
  start: u16 = 0,
  unit_price: u16 = 0,
  offer: u8 = 0,
  first_day: u8 = 0,
  bargain_end_day: u8 = 0,
}

// A tag has three bytes. From the top, they're the lead time, the offer's position and the piece's
// number, which is this until a row records it. A piece whose start moves counts as a new one.
const unnumbered = u8(moved_bits)

// The number that stands for the start of the pieces' order.
pub const head: u8 = 255

const queue_size = max_prices + 2 * rivals_at_once

// An item's prices in order of delivery, with what each needs to know of its offer.
type Queue {
  prices: [PackedPrice; queue_size] = [0; queue_size],
  // The minimum order in the low half, and the setup fee in the high half.
  terms: [u32; queue_size] = [0; queue_size],
  tags: [u32; queue_size] = [0; queue_size],
  // The prices of the offers with the nth lead time are day_ends[n]..day_ends[n + 1].
  day_ends: [u16; 257] = [0; 257],
  day_count: Size = 0,
}

// The envelope gives a tie to the offer that was added first, so this order is what gives it to
// the earlier delivery, and then to the offer that was listed first.
simd fn sort_by_delivery(offers: [NarrowOffer], edit sorted: [u16; max_offers]) {
  require offers.size <= max_offers

  claim is_delivery_order(offers, sorted[..offers.size])

  simd512.enable()
  var keys = [u16.max_value(); max_offers]
  for position, offer in offers { keys[position] = u16(offer.lead_days) << 8 | u16(position) }

  proof ranks_are_places(offers, keys)
  if offers.size <= 64 {
    for done, key in keys[..offers.size] {
      invariant every at in 0..done { sorted.get(rank_of(keys, keys[at])) == keys[at] }

      proof rank_in_parts(offers, keys, key)
      sorted[count_below(keys, 0, key)] = key
    }
  } else {
    for done, key in keys[..offers.size] {
      invariant every at in 0..done { sorted.get(rank_of(keys, keys[at])) == keys[at] }

      rank = count_below(keys, 0, key)
        + count_below(keys, 64, key)
        + count_below(keys, 128, key)
        + count_below(keys, 192, key)
      sorted[rank] = key
    }
  }

  proof ranks_sort(offers, keys, sorted[..offers.size])
}

inline fn count_below(keys: [u16; max_offers], from: Int, key: u16) -> Int {
  proved require 0 <= from <= max_offers - 64

  claim result == rank_of(keys[from..from + 64], key)

  below = masks.bitmask_x64(k => keys[from + k] < key)
  proof ones_are_rank(below, keys[from..from + 64], key)
  below.count_ones()
}

simd fn Queue.fill(edit self, item: NarrowItem, keys: [u16]) {
  proved require item.is_faithful() and is_delivery_order(item.offers, keys)

  claim @is_of(item.source)

  var size: Size = 0, day_count: Size = 0, day: u8 = max_days + 1
  @day_ends[0] = 0
  for done, key in keys {
    invariant size
      == prices_up_to(item.offers, if done == 0 { -1 } else { Int(keys[done - 1]) })
      <= max_prices
    invariant day == if done == 0 { max_days + 1 } else { keys[done - 1] / 256 }

    spec before = @list(size)
    spec old_ends = @day_ends[..day_count + 1]
    offer = item.offers[key & 255]
    spec start = size
    spec old_queue = self
    proof prices_with_offer(item.offers, keys, done)
    size = @put_offer(size, item.prices, offer, key)
    proof list_grows(old_queue, self, start, size, item, keys, done)
    proof tiers_with_offer(before, @list(size), item, keys, done)
    day_count += Int(offer.lead_days != day)
    day = offer.lead_days
    @day_ends[day_count] = u16(size)
    proof days_with_offer(before, @list(size), old_ends, @day_ends[..day_count + 1], key / 256)
  }

  spec filled = self
  @tags[size] = 0
  @day_count = day_count
  proof list_stays(filled, self, size)
  proof all_tiers(@list(size), item, keys)
}

// Adds an offer's prices at `start`, and returns where they end.
inline fn Queue.put_offer(
  edit self,
  start: Size,
  prices: [PackedPrice],
  offer: NarrowOffer,
  key: u16,
) -> Size {
  proved require offer.first_price < offer.end_price <= prices.size - price_stride
  proved require start + offer.end_price - offer.first_price <= max_prices

  claim result == start + offer.end_price - offer.first_price and result < queue_size
  claim @agrees(old self, start)
    and @has_offer(start, result, prices, offer, key)
    and @day_ends == old @day_ends

  var size = start, from = Int(offer.first_price)
  terms = prices[from] & 0xffff | u32(offer.setup_fee) << 16
  tag = u32(key) << 8 | u32(unnumbered)
  @put(size, prices[from..from + price_stride], terms, tag)
  while from + price_stride < offer.end_price {
    invariant @has_offer(start, size + price_stride, prices, offer, key)

    from += price_stride
    size += price_stride
    @put(size, prices[from..from + price_stride], terms, tag)
  }

  size + offer.end_price - from
}

inline fn Queue.put(edit self, at: Size, prices: [PackedPrice], terms: u32, tag: u32) {
  require at <= max_prices, prices.size == price_stride

  claim @agrees(old self, at) and @day_ends == old @day_ends
  claim every place in at..at + price_stride {
    @prices[place] == prices[place - at] and @terms[place] == terms and @tags[place] == tag
  }

  for k in 0..price_stride { @prices[at + k] = prices[k] }
  for k in 0..price_stride { @terms[at + k] = terms }
  for k in 0..price_stride { @tags[at + k] = tag }
}

// Each price lasts until its offer's next one. A tier that's all below the minimum order is empty.
inline fn Queue.tiers(self, from: Size) -> Tiers<rivals_at_once> {
  require from <= max_prices

  claim every k in 0..rivals_at_once {
    result.get(k) == @tier(from + k, @tags[from + k + 1] == @tags[from + k])
  }

  var tiers = Tiers<rivals_at_once> {}
  for k in 0..rivals_at_once {
    (price, terms, tag) = (@prices[from + k], @terms[from + k], @tags[from + k])
    before_next = (@prices[from + k + 1] & 0xffff) -% 1
    tiers.firsts[k] = max(price & 0xffff, terms & 0xffff)
    tiers.lasts[k] = if @tags[from + k + 1] == tag { before_next } else { top_quantity }
    tiers.prices[k] = price >> 16
    tiers.fees[k] = terms >> 16
    tiers.tags[k] = tag
  }

  tiers
}

// The pieces of the rows so far, by their numbers.
type Rows {
  // Here `bargain_end_day` is a row, since that row's day may not be known yet.
  pieces: [NarrowPiece; 256] = [NarrowPiece {}; 256],
  // The piece that's next in the order.
  next: [u8; 256] = [0; 256],
  days: [u8; 256] = [0; 256],
  piece_count: u8 = 0,
  count: u8 = 0,
  // Where each piece is in the order.
  places: ProofOnly<List<Int>> = proof_only([]),
}

// Records the envelope as it stands. Returns false if there may be too many pieces.
inline fn Rows.add<n>(
  edit self,
  edit envelope: LaneEnvelope<n>,
  day: u8,
  offers: ProofOnly<List<Offer>>,
) -> Bool {
  proved require envelope.is_whole() and are_spans(envelope.list(), offers, day) and day <= max_days
  proved require @are_of(offers, day)
    and has_lanes(@book(@piece_count), @day_list(), envelope.list(), offers)

  claim envelope.is_whole() and are_renumbered((old envelope).list(), envelope.list())
  claim if result {
    @are_of(offers, day + 1)
      and has_lanes(@book(@piece_count), @day_list(), envelope.list(), offers)
      and are_numbered(envelope.list())
  }

  if @piece_count + envelope.size > max_pieces { return false }
  spec before = @book(@piece_count)
  spec old_days = @day_list()
  row = @count
  @days[row] = day
  @count += 1

  var totals = [u32(0); n]
  for k in 0..n {
    invariant every j in 0..k {
      totals[j] == envelope.pieces.get(j).cost(envelope.pieces.firsts[j])
    }

    totals[k] = envelope.pieces.get(k).cost(envelope.pieces.firsts[k])
  }

  var count = @piece_count, right = head, best = Int.max_value()
  spec spans = envelope.list()
  for lane in reverse envelope.first_supplied()..envelope.size {
    invariant is_retagged(old envelope, envelope) and @day_list() == old_days + [day]
    invariant count == @places.size and count + lane <= max_pieces and are_linked(@next, @places)
    invariant is_recording(before, @book(count), envelope.list(), offers, day, row, lane, right)

    // `best` is the rank of the best order of any quantity that's been passed.
    invariant lines.is_least(
      offers,
      day,
      rank_in(best),
      if lane == spans.size { max_quantity + 1 } else { spans[lane].first },
    )

    spec held = envelope.list()
    spec book = @book(count)
    tag = envelope.pieces.tags[lane]
    rank = Int(totals[lane]) << 16 | Int(tag >> 16)
    prove rank == 65_536 * spans[lane].line().cost(spans[lane].first) + day_in(spans[lane])
    proof rank_decides(spans, offers, day, lane, best, rank)
    piece = NarrowPiece {
      start: u16.wrap(envelope.pieces.firsts[lane]),
      unit_price: u16.wrap(envelope.pieces.prices[lane]),
      offer: u8.wrap(tag >> 8),
      first_day: day,
      bargain_end_day: row,
    }

    prove are_renumbered(spans, held) and held[lane].tag == tag and is_piece_of(piece, held[lane])
    proof numbers_are_known(before, book, spans, held, offers, day, row, lane, right)
    spec old_right = right
    right = @record(edit count, piece, u8.wrap(tag), right, rank <= best)
    envelope.pieces.tags[lane] = tag & ~moved_bits | u32(right)
    prove envelope.pieces.tags[lane] == 256 * (tag / 256) + right
    proof records_lane(
      before,
      book,
      @book(count),
      spans,
      held,
      envelope.list(),
      offers,
      day,
      row,
      lane,
      old_right,
      right,
      piece,
    )
    best = min(best, rank)
  }

  spec book = @book(count)
  @piece_count = count
  proof renumbering_keeps_spans(spans, envelope.list(), offers, day)
  proof ends_recording(before, book, old_days, envelope.list(), offers, day, right)
  true
}

// Returns a piece's number. One that's new is counted, and goes just after `right` in the order.
// Which are new is hard to predict, so each is written as if it were.
inline fn Rows.record(
  edit self,
  edit count: u8,
  piece: NarrowPiece,
  known: u8,
  right: u8,
  is_marked: Bool,
) -> u8 {
  proved require count == @places.size < max_pieces and are_linked(@next, @places)
  proved require (right == head or right < count) and (known == unnumbered or known < count)
  proved require piece.bargain_end_day < 255
    and (known == unnumbered or @pieces[known].bargain_end_day < 255)

  claim never panics
  claim count == @places.size <= old count + 1
    and are_linked(@next, @places)
    and @day_list() == (old self).day_list()
  claim result == min(known, old count)
  claim is_step((old self).book(old count), @book(count), piece, result, right, is_marked)

  is_new = known == unnumbered
  number = min(known, count)
  @pieces[count] = piece
  following = @next[right]
  @next[count] = following
  @next[right] = if is_new { count } else { following }
  count += u8(Int(is_new))
  @pieces[number].bargain_end_day += u8(Int(is_marked))
  @places = proof_only(if is_new { with_one_after(@places, right) } else { @places })
  number
}

type Change = unchanged | changed | too_many_pieces

// Adds the queue's tiers in start..end to the envelope.
inline fn Queue.add_to<n>(
  self,
  edit envelope: LaneEnvelope<n>,
  start: Size,
  end: Size,
  offers: ProofOnly<List<Offer>>,
) -> Change {
  spec tiers = @list(@size())
  proved require @is_of(offers) and start <= end <= tiers.size
  proved require envelope.is_whole() and is_lower(envelope.list(), offers, tiers, start, 0, 0)

  claim result is :too_many_pieces
    or (envelope.is_whole()
      and is_lower(envelope.list(), offers, tiers, end, 0, 0)
      and are_left_of((old envelope).list(), envelope.list()))
  claim result is not :unchanged or envelope == old envelope

  var has_changed = false
  for from in start..end by rivals_at_once {
    invariant envelope.is_whole() and is_lower(envelope.list(), offers, tiers, min(from, end), 0, 0)
    invariant are_left_of((old envelope).list(), envelope.list())
      and (has_changed or envelope == old envelope)

    rivals = @tiers(from)
    count = min(end - from, rivals_at_once)
    prove every k in 0..count {
      rivals.get(k) == tiers[from + k] and rivals.get(k).is_rival()
    }

    undercutting = envelope.undercut_by(rivals)
    var hopefuls = undercutting & ((u32(1) << count) - 1)
    prove every k in 0..32 {
      has_bit32(hopefuls, k) == (k < count and has_bit32(undercutting, k))
    }

    prove every at in from..from + count {
      has_bit32(hopefuls, at - from) or lanes.withstands(envelope.list(), tiers[at])
    } by {
      prove rivals.get(at - from) == tiers[at]
    }

    proof lower_with_hopefuls(envelope.list(), offers, tiers, from, from + count, hopefuls)
    if hopefuls == 0 { continue }

    // This copy can stay in registers, since it's never read a lane at a time.
    var changed = copy envelope
    while hopefuls != 0 {
      invariant changed.is_whole()
        and is_lower(changed.list(), offers, tiers, from + count, from, hopefuls)
      invariant are_left_of((old envelope).list(), changed.list())
      invariant every k in count..32 { not has_bit32(hopefuls, k) }

      spec held = changed.list()
      proof lowest_hopeful(hopefuls)
      if not changed.add(rivals.get(hopefuls.trailing_zeros())) { return :too_many_pieces }
      proof lower_with_rival(held, changed.list(), offers, tiers, from + count, from, hopefuls)
      proof left_of_left((old envelope).list(), held, changed.list())
      hopefuls &= hopefuls - 1
    }

    envelope = copy changed
    has_changed = true
  }

  if has_changed { :changed } else { :unchanged }
}

// Replaces the rows with the queue's. Returns false if they don't fit, with `n` lanes for each.
simd fn Rows.rebuild<n>(edit self, queue: Queue, offers: ProofOnly<List<Offer>>) -> Bool {
  proved require queue.is_of(offers)

  claim if result {
    @are_of(offers, Int.max_value() + 1) and @days[@count] == max_days + 1
  }

  simd512.enable()
  (@piece_count, @count, @places) = (0, 0, proof_only([]))
  var envelope = LaneEnvelope<n>.new()
  spec tiers = queue.list(queue.size())
  proof no_rows_yet(offers, tiers)
  for nth in 0..queue.day_count {
    invariant envelope.is_whole()
      and is_lower(envelope.list(), offers, tiers, queue.day_ends[nth], 0, 0)
    invariant @are_of(offers, next_day(tiers, queue.day_ends[nth]))
    invariant has_lanes(@book(@piece_count), @day_list(), envelope.list(), offers)
      and are_numbered(envelope.list())

    (start, end) = (Int(queue.day_ends[nth]), Int(queue.day_ends[nth + 1]))
    prove is_day(tiers, start, end) and is_tier_of(offers, tiers[start])
    day = u8(queue.tags[start] >> 16)
    prove day == next_day(tiers, start) and day <= max_days
    spec held = envelope.list()
    change = queue.add_to(edit envelope, start, end, offers)
    if change is :too_many_pieces { return false }
    spec spans = envelope.list()
    proof lower_spans(spans, offers, tiers, end, day)
    if change is :changed {
      proof lanes_stay(@book(@piece_count), @day_list(), held, spans, offers)
      if not @add(edit envelope, day, offers) { return false }
      proof renumbering_keeps_lines(spans, envelope.list())
    } else {
      proof day_is_quiet(@book(@piece_count), @day_list(), spans, offers, day)
    }

    proof rows_until_next(@book(@piece_count), @day_list(), offers, tiers, end, day)
  }

  @days[@count] = max_days + 1
  true
}

// One of these is reused for item after item, so that it's only set up once.
pub type Sweep {
  by_delivery: [u16; max_offers] = [0; max_offers],
  queue: Queue = Queue {},
  rows: Rows = Rows {},
}

pub fn Sweep.new() -> Sweep { Sweep {} }

// Finds the item's pieces. Returns false if there are too many, in all or for one deadline.
pub fn Sweep.run(edit self, item: NarrowItem) -> Bool {
  proved require item.is_faithful()

  claim if result { @is_of(item.source) }

  sort_by_delivery(item.offers, edit @by_delivery)
  @queue.fill(item, @by_delivery[..item.offers.size])
  @rows.rebuild<16>(@queue, item.source) or @rows.rebuild<32>(@queue, item.source)
}

pub fn Sweep.piece_count(self) -> u8 { @rows.piece_count }

// Moves `number` on to the next piece in the order, and returns that piece. It starts as `head`.
pub inline fn Sweep.next_piece(self, edit number: u8) -> NarrowPiece {
  claim number == @number_after(old number) and result == @piece(number)

  number = @rows.next[number]
  piece = @rows.pieces[number]
  NarrowPiece { ..piece, bargain_end_day: @rows.days[piece.bargain_end_day] }
}
