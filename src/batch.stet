// Items that wait to be packed together, so that each core can pack a batch of its own.

import ./compact { general_mark }
import ./deadlines { Envelopes }
import ./narrow { NarrowItems, Place }
import ./offers { ConflictingBreaks, Offer }
import ./record
import ./sweep { Sweep }

const batch_size = 64

// A batch is full once its general records take this much, which limits the memory that waits.
const full_bytes = 1 << 16

// A general item is packed at once, since its offers are only borrowed and may have to be refused.
type Waiting = narrow(Place) | general(Size)

pub type Batch {
  waiting: List<Waiting> = [],
  narrow_items: NarrowItems = NarrowItems(),
  general_records: List<u8> = [],
  // What `pack` made, and where each record ends in it.
  pub readonly records: List<u8> = [],
  pub readonly ends: List<Size> = [],
}

pub fn Batch.new() -> Batch { Batch {} }

pub fn Batch.is_full(self) -> Bool {
  @waiting.size >= batch_size or @general_records.size >= full_bytes
}

// `envelopes` is only scratch space.
pub fn Batch.add(edit self, offers: [Offer], edit envelopes: Envelopes) fails ConflictingBreaks {
  if @narrow_items.add(offers) is some(place) {
    @waiting.push(:narrow(place))
  } else {
    write_general(edit @general_records, offers, edit envelopes)
    @waiting.push(:general(@general_records.size))
  }
}

// Replaces the records with those of the items that were waiting.
pub fn Batch.pack(edit self) {
  @records.clear()
  @ends.clear()
  var sweep = Sweep(), envelopes = Envelopes(), copied: Size = 0
  for next in @waiting {
    match next {
      :narrow(place) => {
        item = @narrow_items.get(place)
        if not (sweep.run(item) and compact.write(edit @records, item, sweep)) {
          write_general(edit @records, item.widened(), edit envelopes) catch _ {
            panic("a narrow item has no conflicting breaks")
          }
        }
      }
      :general(end) => {
        @records.extend(@general_records[copied..end])
        copied = end
      }
    }

    @ends.push(@records.size)
  }

  @waiting.clear()
  @narrow_items.clear()
  @general_records.clear()
}

fn write_general(edit out: List<u8>, offers: [Offer], edit envelopes: Envelopes)
    fails ConflictingBreaks {
  envelopes.rebuild(offers)
  out.push(general_mark)
  record.write(edit out, offers, envelopes)
}
