// Items that wait to be packed together, so that each core can pack a batch of its own.

part proofs/batch

import ./compact { general_mark }
import ./deadlines { Envelopes }
import ./limited
import ./lots { list_lots }
import ./narrow { NarrowItem, NarrowItems, Place }
import ./offers { ConflictingBreaks, Offer }
import ./pruning { pruned }
import ./record
import ./rules { has_one_price_each }
import ./sweep { Sweep }

const batch_size = 64

// A batch is full once the records that were packed at once take this much, which limits the memory
// that waits.
const full_bytes = 1 << 16

// Any other item is packed at once, since its offers are only borrowed and may have to be refused.
type Waiting = narrow(Place) | ready(Size, Size)

pub type Batch {
  waiting: List<Waiting> = [],
  narrow_items: NarrowItems = NarrowItems(),
  ready_records: List<u8> = [],
  // What `pack` made, and where each record ends in it.
  pub readonly records: List<u8> = [],
  pub readonly ends: List<Size> = [],
  // Whether it has ever taken an item with a stock or a pack.
  pub readonly has_taken_limited: Bool = false,
  // The offers of the items that are waiting, and of those that `pack` made records of.
  pub readonly items: ProofOnly<List<List<Offer>>> = proof_only([]),
  pub readonly packed: ProofOnly<List<List<Offer>>> = proof_only([]),
}
  claim are_waiting(@waiting, @narrow_items, @ready_records, @items)
  claim are_records(@records, [0] + @ends, @packed)

pub fn Batch.new() -> Batch {
  claim result.items.is_empty()

  Batch {}
}

pub fn Batch.is_full(self) -> Bool {
  @waiting.size >= batch_size or @ready_records.size >= full_bytes
}

// `envelopes` is only scratch space.
pub fn Batch.add(edit self, offers: [Offer], edit envelopes: Envelopes) fails ConflictingBreaks {
  claim terminates
  claim succeeds == every offer in offers { has_one_price_each(offer.breaks) }
  claim if fails ConflictingBreaks(conflict) { conflict.is_in(offers) }
  claim @items == if succeeds { old @items + [offers] } else { old @items }

  is_limited = offers.any(offer => offer.is_limited())
  found = if is_limited { none } else { @narrow_items.add(offers) }
  proof keep_waiting(
    @waiting,
    old @narrow_items,
    @narrow_items,
    @ready_records,
    @ready_records,
    @items,
  )
  if found is some(place) {
    @waiting.push(:narrow(place))
  } else {
    start = @ready_records.size
    if is_limited {
      write_limited(edit @ready_records, offers)
      @has_taken_limited = true
    } else {
      write_general(edit @ready_records, offers, edit envelopes)
    }

    @waiting.push(:ready(start, @ready_records.size))
  }

  @items = proof_only(@items + [offers])
}

// Replaces the records with those of the items that were waiting.
pub fn Batch.pack(edit self) {
  claim terminates
  claim @packed == old @items and @items.is_empty()

  @records.clear()
  @ends.clear()
  var sweep = Sweep(), envelopes = Envelopes()
  for at, next in @waiting {
    invariant are_records(@records, [0] + @ends, @items[..at])

    match next {
      :narrow(place) =>
        write_narrow(edit @records, @narrow_items.get(place), edit sweep, edit envelopes)
      :ready(start, end) => @records.extend(@ready_records[start..end])
    }

    @ends.push(@records.size)
  }

  @waiting.clear()
  @narrow_items.clear()
  @ready_records.clear()
  (@packed, @items) = (@items, proof_only([]))
}

// An item with too many pieces or winners gets a general record after all.
inline fn write_narrow(
  edit out: List<u8>,
  item: NarrowItem,
  edit sweep: Sweep,
  edit envelopes: Envelopes,
) {
  proved require item.is_faithful()

  claim (old out).is_prefix_of(out) and is_record(out[old out.size..], item.source)

  if sweep.run(item) and compact.write(edit out, item, sweep) { return }
  offers = item.widened()
  write_general(edit out, offers, edit envelopes) catch _ { never }
  proof record.holds_alike(out[old out.size..], 1, offers, item.source)
}

fn write_general(edit out: List<u8>, offers: [Offer], edit envelopes: Envelopes)
    fails ConflictingBreaks {
  claim succeeds == every offer in offers { has_one_price_each(offer.breaks) }
  claim if fails ConflictingBreaks(conflict) { conflict.is_in(offers) }
  claim (old out).is_prefix_of(out)
  claim if succeeds { is_general(out[old out.size..], offers) } else { out == old out }

  envelopes.rebuild(offers)
  out.push(general_mark)
  record.write(edit out, offers, envelopes)
  proof record.moves(
    out,
    old out.size + 1,
    out[old out.size..],
    1,
    out.size - old out.size - 1,
    offers,
  )
}

fn write_limited(edit out: List<u8>, offers: [Offer]) fails ConflictingBreaks {
  lots = pruned(list_lots(offers))
  out.push(general_mark)
  limited.write(edit out, lots)
}
