// Which kind of record an item gets. All kinds give the same answers, so only size and speed depend
// on this. The first line that fits an item decides.
//
//   1. All its offers are narrow (src/narrow.stet). It gets a compact record, or a general one if
//      it has too many pieces or winners for that.
//   2. All its offers are simple, so have no stock, pack or waiver, and its winners wouldn't be
//      narrow even without its losers. It gets a general record.
//   3. It has no substitutes (src/substitutes.stet), as when an offer that isn't simple wins
//      somewhere. It gets a lot record.
//   4. Otherwise it gets the record of its substitutes, which is as in line 1 if they're narrow and
//      general if not. But it gets a lot record if that's smaller.
//
// That takes two steps. `Drafts.add` does what can't wait, since the offers are only borrowed and
// may have to be refused. `Drafts.write` does the rest later, on any core.

part proofs/choice

import ./compact
import ./deadlines { Envelopes }
import ./general
import ./kinds { has_record, is_own_record, is_record, write_general, write_lot_record }
import ./lots { Lot, are_all_lots_of, list_lots }
import ./narrow { NarrowItem, NarrowItems, Place, are_narrow }
import ./offers { ConflictingBreaks, Offer }
import ./proofs/simple { are_simple }
import ./pruning { pruned }
import ./rules { has_one_price_each }
import ./substitutes { same_lots_same_answers, substitutes }
import ./sweep { Sweep }

// What's kept of an item between the two steps.
pub type Draft =
  // Line 1, with where its offers are in `narrow_items`.
  | narrow(Place)
  // Line 2, with the start and end of its finished record in `general_records`.
  | general(Size, Size)
  // Line 3 or 4. Pruning its lots will tell which.
  | lots(List<Lot>)

// The memory that several drafts share.
pub type Drafts {
  narrow_items: NarrowItems = NarrowItems(),
  pub readonly general_records: List<u8> = [],
}

pub fn Drafts.new() -> Drafts { Drafts {} }

pub fn Drafts.clear(edit self) {
  @narrow_items.clear()
  @general_records.clear()
}

// `envelopes` is only scratch space.
pub inline fn Drafts.add(edit self, offers: [Offer], edit envelopes: Envelopes) -> Draft
    fails ConflictingBreaks {
  claim succeeds == every offer in offers { has_one_price_each(offer.breaks) }
  claim if fails ConflictingBreaks(conflict) { conflict.is_in(offers) }
  claim if succeeds { @has(result, offers) }
  claim @keeps(old self)

  if @narrow_items.add(offers) is some(place) { return :narrow(place) }
  if not offers.all(offer => offer.is_simple()) { return :lots(list_lots(offers)) }
  envelopes.rebuild(offers)
  if are_narrow(offers, envelopes.winners) { return :lots(list_lots(offers)) }

  start = @general_records.size
  write_general(edit @general_records, offers, envelopes)
  :general(start, @general_records.size)
}

// Memory that's used again for each record. Nothing in it carries over to the next.
pub type Scratch {
  narrow_items: NarrowItems = NarrowItems(),
  sweep: Sweep = Sweep(),
  envelopes: Envelopes = Envelopes(),
}

pub fn Scratch.new() -> Scratch { Scratch {} }

// Appends the record of a draft that `add` made from these offers.
pub inline fn Drafts.write(
  self,
  edit out: List<u8>,
  draft: Draft,
  offers: ProofOnly<List<Offer>>,
  edit scratch: Scratch,
) {
  proved require @has(draft, offers)

  claim (old out).is_prefix_of(out) and is_record(out[old out.size..], offers)

  match draft {
    :narrow(place) =>
      write_narrow(edit out, @narrow_items.get(place), edit scratch.sweep, edit scratch.envelopes)
    :general(start, end) => out.extend(@general_records[start..end])
    :lots(lots) => write_from_lots(edit out, lots, offers, edit scratch)
  }
}

// Line 1.
inline fn write_narrow(
  edit out: List<u8>,
  item: NarrowItem,
  edit sweep: Sweep,
  edit envelopes: Envelopes,
) {
  proved require item.is_faithful() and are_simple(item.source)

  claim (old out).is_prefix_of(out) and is_own_record(out[old out.size..], item.source)

  if sweep.run(item) and compact.write(edit out, item, sweep) { return }
  offers = item.widened()
  envelopes.rebuild(offers) catch _ { never }
  write_general(edit out, offers, envelopes)
  proof general.holds_alike(out[old out.size..], 1, offers, item.source)
}

// Lines 3 and 4.
fn write_from_lots(
  edit out: List<u8>,
  lots: [Lot],
  offers: ProofOnly<List<Offer>>,
  edit scratch: Scratch,
) {
  proved require are_all_lots_of(lots, offers)

  claim (old out).is_prefix_of(out) and is_record(out[old out.size..], offers)

  kept = pruned(lots, offers)
  others = substitutes(lots, kept) else return write_lot_record(edit out, kept, offers)
  proof same_lots_same_answers(kept, others, offers)
  var listed = List<u8>(), envelope = List<u8>()
  write_lot_record(edit listed, kept, offers)
  scratch.narrow_items.clear()
  if scratch.narrow_items.add(others) is some(place) {
    item = scratch.narrow_items.get(place)
    write_narrow(edit envelope, item, edit scratch.sweep, edit scratch.envelopes)
  } else if least_general_size(kept) <= listed.size {
    scratch.envelopes.rebuild(others) catch _ { never }
    write_general(edit envelope, others, scratch.envelopes)
  }

  prove envelope.is_empty() or is_own_record(envelope, others)
  out.extend(if 0 < envelope.size <= listed.size { envelope } else { listed })
}

// A general record has two bits for each piece and lead time. This spares building one of
// gigabytes.
fn least_general_size(kept: [Lot]) -> i128 {
  i128(Set.of(kept.map(lot => lot.terms.lead_days)).size) * kept.size / 4
}
