// What it means for bytes to be an item's record.

part of kinds

pub spec fn is_general(bytes: [u8], offers: [Offer]) -> Bool {
  bytes.first() == not_compact
    and general.is_sound(bytes, 1, bytes.size)
    and general.holds(bytes, 1, offers)
}

// These bytes are just the record of these offers, or of others that give the same answers.
pub spec fn is_record(bytes: [u8], offers: [Offer]) -> Bool {
  opaque

  claim if result { bytes.size > 0 }
  claim if is_own_record(bytes, offers) { result }

  is_own_record(bytes, offers)
    or any others: List<Offer> { is_own_record(bytes, others) and stand_for(others, offers) }
}

// The record may be of any kind.
pub spec fn is_own_record(bytes: [u8], offers: [Offer]) -> Bool {
  opaque

  claim if result { bytes.size > 0 }

  (are_simple(offers) and (is_general(bytes, offers) or compact.is_record(bytes, offers)))
    or (bytes.first() == not_compact and lot_record.is_record(bytes[1..], offers))
}

pub spec fn has_record(bytes: [u8], start: Int, end: Int, offers: [Offer]) -> Bool {
  0 <= start < end <= bytes.size and is_record(bytes[start..end], offers)
}

// Each item's record is between two of the starts, and the last ends with the bytes.
pub spec fn are_records(bytes: [u8], starts: [Size], items: [List<Offer>]) -> Bool {
  starts.size == items.size + 1
    and starts[items.size] == bytes.size
    and every item, offers in items { has_record(bytes, starts[item], starts[item + 1], offers) }
}

pub proof fn record_stays(bytes: [u8], more: [u8], start: Int, end: Int, offers: [Offer]) {
  require bytes.is_prefix_of(more), has_record(bytes, start, end, offers)

  claim has_record(more, start, end, offers)
}
