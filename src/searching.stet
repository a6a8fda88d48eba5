// Fetches items' records from memory, and searches each in the way that its kind needs.

part of cheapest

const cache_line = 64

// Starts to fetch an item's record from memory, and returns where it starts. Without this each read
// would wait for the one before. Only so many cache lines can be on their way at once, so it works
// inward from both ends, which for most sizes takes no branch and no line that isn't needed.
inline fn Catalog.fetch(self, item: Size) -> Size {
  proved require item < @size

  claim never panics
  claim result == @index.starts[item]

  start = @index.start(item)
  size = max(Int(@index.size_hint(item)), 3 * cache_line + 1)
  for line in 0..4 { @block.prefetch(start + line * cache_line) }
  for line in 0..4 { @block.prefetch(start + size - 1 - (3 - line) * cache_line) }
  if size > 15 * cache_line / 2 {
    for offset in 4 * cache_line..min(size, compact.reach) - 3 * cache_line by cache_line {
      @block.prefetch(start + offset)
    }
  }

  start
}

inline fn Catalog.search(self, start: Size, quantity: Quantity, deadline: Int) -> Answer {
  proved require can_search(@block, @version, start)

  claim never panics
  claim result == search_any(@block, @version, start, quantity, deadline)

  if @version.has_marks() {
    bytes = @block[start..start + compact.reach]
    if compact.is_quick(bytes[0], quantity, deadline) {
      proof compact.reach_is_enough(@block[start..], bytes, quantity, deadline)
      return compact.lookup_quickly(bytes, quantity, deadline)
    }
  }

  // If this were returned whole, the compiler would pass the usual answer through memory too.
  match search_any(@block, @version, start, quantity, deadline) {
    :unavailable => :unavailable
    :exact(order) => :exact(order)
    :cheaper_with_extra(order, extra) => :cheaper_with_extra(order, extra)
    :only_with_extra(extra) => :only_with_extra(extra)
    :short(most) => :short(most)
  }
}

// It's inline so that a lookup pays for one call, to the search of its own kind of record.
inline fn search_any(
  block: [u8],
  version: Version,
  start: Size,
  quantity: Quantity,
  deadline: Int,
) -> Answer {
  proved require can_search(block, version, start)

  claim never panics
  claim terminates
  claim version == :v1
    or block[start] == not_compact
    or compact.is_answer_in(block[start..], quantity, deadline, result)
  claim every item_offers: List<Offer> {
    if is_made_from(block, version, start, item_offers) {
      is_right(result, item_offers, quantity, deadline)
    }
  }

  match record_at(block, start, version.has_marks()) {
    :general(at) => general.lookup(block, at, quantity, deadline)
    :lots(at) => lot_record.lookup(block[at..], quantity, deadline)
    :compact(at) => {
      answer = compact.lookup(block[at..], quantity, deadline)
      prove every item_offers: List<Offer> {
        if compact.holds(block[at..], item_offers) and are_simple(item_offers) {
          is_right(answer, item_offers, quantity, deadline)
        }
      } by {
        compact.answer_is_right(block[at..], item_offers, quantity, deadline, answer)
      }

      answer
    }
  }
}

// How many queries ahead `lookup_all` fetches a record. It fetches the index twice as far ahead.
const lookahead = 6

// A shorter list is answered before other cores could help.
const min_shared_queries = 96
const queries_per_share = 32

fn Catalog.answer_in_shares(self, queries: [Query], edit answers: [Answer]) {
  require answers.size == queries.size
  proved require every query in queries { 0 <= query.item < @size }

  claim never panics
  claim terminates
  claim every at, query in queries { @gives(query, answers[at]) }

  answers.parallel_chunks(queries_per_share, (first, edit share) => {
    invariant every at in 0..min(first, queries.size) { @gives(queries[at], answers[at]) }

    @answer_each(queries[first..first + share.size], edit share)
  })
}

fn Catalog.answer_each(self, queries: [Query], edit answers: [Answer]) {
  require answers.size == queries.size
  proved require every query in queries { 0 <= query.item < @size }

  claim never panics
  claim terminates
  claim every at, query in queries { @gives(query, answers[at]) }

  for query in queries.first_items(2 * lookahead) { @index.prefetch(query.item) }
  for query in queries.first_items(lookahead) { _ = @fetch(query.item) }
  for at, query in queries {
    proof item_can_be_searched(self, query.item)
    if queries.get(at + 2 * lookahead) is some(later) { @index.prefetch(later.item) }
    if queries.get(at + lookahead) is some(soon) { _ = @fetch(soon.item) }
    answers[at] = @search(@index.start(query.item), query.quantity, query.deadline)
  }
}
