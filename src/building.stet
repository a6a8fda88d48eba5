// How a builder packs its waiting items, on all cores, and moves their records into the block.

part of cheapest

// A builder fills this many batches, and then packs them on all cores.
const batches_at_once = 32

inline fn Builder.start_batch(edit self) {
  proved require @filling + 1 < batches_at_once

  claim @items == old @items

  @filling += 1
  if @filling == @batches.size { @batches.push(Batch()) }
}

// Moves the items that are waiting into the block.
fn Builder.pack(edit self) {
  claim @items == old @items and @index.count() == @items.size

  spec done = @items[..@index.count()]
  spec waiting = @batches[..=@filling]
  pack_each(edit @batches[..=@filling])
  for at, batch in @batches[..=@filling] {
    invariant is_started(@block, @index.starts, done + items_in(waiting[..at]))

    append_batch(edit @block, edit @index, batch, proof_only(done + items_in(waiting[..at])))
    prove items_in(waiting[..at + 1]) == items_in(waiting[..at]) + batch.packed
  }

  @filling = 0
}

fn pack_each(edit batches: [Batch]) {
  claim batches.size == old batches.size
  claim every at, batch in batches {
    batch.packed == (old batches)[at].items and batch.items.is_empty()
  }

  batches.parallel_each((_, edit batch) => batch.pack())
}

fn append_batch(
  edit block: List<u8>,
  edit index: Index,
  batch: Batch,
  items: ProofOnly<List<List<Offer>>>,
) {
  proved require is_started(block, index.starts, items)

  claim is_started(block, index.starts, items + batch.packed)

  for at, end in batch.ends {
    invariant are_shifted(old index.starts, index.starts, batch.ends[..at], block.size)

    index.push(block.size + end)
  }

  block.extend(batch.records)
  proof records_join(
    old block,
    old index.starts,
    items,
    batch.records,
    batch.ends,
    batch.packed,
    index.starts,
  )
}
