// Items that wait to be packed together, so that each core can pack a batch of its own.

part proofs/batch

import ./compact
import ./deadlines { Envelopes }
import ./kinds { not_compact }
import ./limited
import ./lots { Lot, are_all_lots_of, are_lots_of, list_lots }
import ./narrow { NarrowItem, NarrowItems, Place, are_narrow }
import ./offers { ConflictingBreaks, Offer }
import ./proofs/unlimited { are_unlimited }
import ./pruning { pruned }
import ./record
import ./rules { has_one_price_each }
import ./substitutes { same_lots_same_answers, stand_for, substitutes }
import ./sweep { Sweep }

const batch_size = 64

// A batch is full once its general records or its lots reach these, which limits the memory that
// waits.
const full_bytes = 1 << 16
const full_lots = 1 << 13

// A general item is packed at once, since its offers are only borrowed and may have to be refused.
type Waiting = narrow(Place) | general(Size, Size) | lots(List<Lot>)

pub type Batch {
  waiting: List<Waiting> = [],
  narrow_items: NarrowItems = NarrowItems(),
  general_records: List<u8> = [],
  // How many more lots would fill it.
  lot_room: Size = full_lots,
  // What `pack` made, and where each record ends in it.
  pub readonly records: List<u8> = [],
  pub readonly ends: List<Size> = [],
  // The offers of the items that are waiting, and of those that `pack` made records of.
  pub readonly items: ProofOnly<List<List<Offer>>> = proof_only([]),
  pub readonly packed: ProofOnly<List<List<Offer>>> = proof_only([]),
}
  claim are_waiting(@waiting, @narrow_items, @general_records, @items)
  claim are_records(@records, [0] + @ends, @packed)

pub fn Batch.new() -> Batch {
  claim result.items.is_empty()

  Batch {}
}

pub fn Batch.is_full(self) -> Bool {
  @waiting.size >= batch_size or @general_records.size >= full_bytes or @lot_room == 0
}

// `envelopes` is only scratch space.
pub fn Batch.add(edit self, offers: [Offer], edit envelopes: Envelopes) fails ConflictingBreaks {
  claim terminates
  claim succeeds == every offer in offers { has_one_price_each(offer.breaks) }
  claim if fails ConflictingBreaks(conflict) { conflict.is_in(offers) }
  claim @items == if succeeds { old @items + [offers] } else { old @items }

  found = @narrow_items.add(offers)
  proof keep_waiting(
    @waiting,
    old @narrow_items,
    @narrow_items,
    @general_records,
    @general_records,
    @items,
  )
  if found is some(place) {
    @waiting.push(:narrow(place))
  } else if offers.any(offer => offer.is_limited()) {
    @waiting.push(lots_to_wait(offers, edit @lot_room))
  } else {
    start = @general_records.size
    write_general(edit @general_records, offers, edit envelopes)

    // An offer that wins nowhere mustn't cost the item its compact record.
    @waiting.push(
      if are_narrow(offers, envelopes.winners) {
        lots_to_wait(offers, edit @lot_room)
      } else {
        :general(start, @general_records.size)
      }
    )
  }

  @items = proof_only(@items + [offers])
}

inline fn lots_to_wait(offers: [Offer], edit lot_room: Size) -> Waiting fails ConflictingBreaks {
  lots = list_lots(offers)
  lot_room -= min(lots.size, lot_room)
  :lots(lots)
}

// Replaces the records with those of the items that were waiting.
pub fn Batch.pack(edit self) {
  claim terminates
  claim @packed == old @items and @items.is_empty()

  @records.clear()
  @ends.clear()
  var spare_items = NarrowItems(), sweep = Sweep(), envelopes = Envelopes()
  for at, next in @waiting {
    invariant are_records(@records, [0] + @ends, @items[..at])

    match next {
      :narrow(place) =>
        write_narrow(edit @records, @narrow_items.get(place), edit sweep, edit envelopes)
      :general(start, end) => @records.extend(@general_records[start..end])
      :lots(lots) => write_lots(
        edit @records,
        lots,
        proof_only(@items[at]),
        edit spare_items,
        edit sweep,
        edit envelopes,
      )
    }

    @ends.push(@records.size)
  }

  @waiting.clear()
  @narrow_items.clear()
  @general_records.clear()
  @lot_room = full_lots
  (@packed, @items) = (@items, proof_only([]))
}

// An item with too many pieces or winners gets a general record after all.
inline fn write_narrow(
  edit out: List<u8>,
  item: NarrowItem,
  edit sweep: Sweep,
  edit envelopes: Envelopes,
) {
  proved require item.is_faithful() and are_unlimited(item.source)

  claim (old out).is_prefix_of(out) and is_own_record(out[old out.size..], item.source)

  if sweep.run(item) and compact.write(edit out, item, sweep) { return }
  offers = item.widened()
  write_general(edit out, offers, edit envelopes) catch _ { never }
  proof record.holds_alike(out[old out.size..], 1, offers, item.source)
}

fn write_general(edit out: List<u8>, offers: [Offer], edit envelopes: Envelopes)
    fails ConflictingBreaks {
  claim succeeds == every offer in offers { has_one_price_each(offer.breaks) }
  claim if fails ConflictingBreaks(conflict) { conflict.is_in(offers) }
  claim (old out).is_prefix_of(out)
  claim if succeeds { is_general(out[old out.size..], offers) } else { out == old out }
  claim if succeeds {
    every position in envelopes.winners { position < offers.size }
  }

  envelopes.rebuild(offers)
  out.push(not_compact)
  record.write(edit out, offers, envelopes)
  proof record.moves(
    out,
    old out.size + 1,
    out[old out.size..],
    1,
    out.size - old out.size - 1,
    offers,
  )
}

// If no offer that wins is limited, the item gets an envelope's record instead, unless that's
// larger. The last three parameters are only scratch space.
fn write_lots(
  edit out: List<u8>,
  lots: [Lot],
  offers: ProofOnly<List<Offer>>,
  edit narrow_items: NarrowItems,
  edit sweep: Sweep,
  edit envelopes: Envelopes,
) {
  proved require are_all_lots_of(lots, offers)

  claim (old out).is_prefix_of(out) and is_record(out[old out.size..], offers)

  kept = pruned(lots, offers)
  others = substitutes(lots, kept) else return write_limited(edit out, kept, offers)
  proof same_lots_same_answers(kept, others, offers)
  var listed = List<u8>(), envelope = List<u8>()
  write_limited(edit listed, kept, offers)
  narrow_items.clear()
  if narrow_items.add(others) is some(place) {
    write_narrow(edit envelope, narrow_items.get(place), edit sweep, edit envelopes)
  } else if least_general_size(kept) <= listed.size {
    write_general(edit envelope, others, edit envelopes) catch _ { never }
  }

  prove envelope.is_empty() or is_own_record(envelope, others)
  out.extend(if 0 < envelope.size <= listed.size { envelope } else { listed })
}

fn write_limited(edit out: List<u8>, take lots: List<Lot>, offers: ProofOnly<List<Offer>>) {
  proved require are_lots_of(lots, offers)

  claim (old out).is_prefix_of(out) and is_record(out[old out.size..], offers)

  out.push(not_compact)
  out.append(limited.record_of(lots, offers))
}

// A general record has two bits for each piece and lead time. This spares building one of
// gigabytes.
fn least_general_size(kept: [Lot]) -> i128 {
  i128(Set.of(kept.map(lot => lot.terms.lead_days)).size) * kept.size / 4
}
