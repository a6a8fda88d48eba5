// Items that wait to be packed together, so that each core can pack a batch of its own.

import ./choice { Draft, Drafts, Scratch }
import ./deadlines { Envelopes }
import ./kinds { are_records }
import ./offers { ConflictingBreaks, Offer }
import ./rules { has_one_price_each }

const batch_size = 64

// A batch is full once its general records or its lots reach these, which limits the memory that
// waits.
const full_bytes = 1 << 16
const full_lots = 1 << 13

pub type Batch {
  waiting: List<Draft> = [],
  drafts: Drafts = Drafts(),
  // How many more lots would fill it.
  lot_room: Size = full_lots,
  // What `pack` made, and where each record ends in it.
  pub readonly records: List<u8> = [],
  pub readonly ends: List<Size> = [],
  // The offers of the items that are waiting, and of those that `pack` made records of.
  pub readonly items: ProofOnly<List<List<Offer>>> = proof_only([]),
  pub readonly packed: ProofOnly<List<List<Offer>>> = proof_only([]),
}
  claim @waiting.size == @items.size
    and every at, offers in @items { @drafts.has(@waiting[at], offers) }
  claim are_records(@records, [0] + @ends, @packed)

pub fn Batch.new() -> Batch {
  claim result.items.is_empty()

  Batch {}
}

pub fn Batch.is_full(self) -> Bool {
  @waiting.size >= batch_size or @drafts.general_records.size >= full_bytes or @lot_room == 0
}

// `envelopes` is only scratch space.
pub fn Batch.add(edit self, offers: [Offer], edit envelopes: Envelopes) fails ConflictingBreaks {
  claim terminates
  claim succeeds == every offer in offers { has_one_price_each(offer.breaks) }
  claim if fails ConflictingBreaks(conflict) { conflict.is_in(offers) }
  claim @items == if succeeds { old @items + [offers] } else { old @items }

  draft = @drafts.add(offers, edit envelopes)
  if draft is :lots(lots) { @lot_room -= min(lots.size, @lot_room) }
  @waiting.push(draft)
  @items = proof_only(@items + [offers])
}

// Replaces the records with those of the items that were waiting.
pub fn Batch.pack(edit self) {
  claim terminates
  claim @packed == old @items and @items.is_empty()

  @records.clear()
  @ends.clear()
  var scratch = Scratch()
  for at, draft in @waiting {
    // Each item so far has its record, in order.
    invariant are_records(@records, [0] + @ends, @items[..at])

    @drafts.write(edit @records, draft, proof_only(@items[at]), edit scratch)
    @ends.push(@records.size)
  }

  @waiting.clear()
  @drafts.clear()
  @lot_room = full_lots
  (@packed, @items) = (@items, proof_only([]))
}
