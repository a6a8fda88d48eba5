// What it means for a draft to stand for an item's offers.

part of choice

pub spec fn Drafts.has(self, draft: Draft, offers: [Offer]) -> Bool {
  match draft {
    :narrow(place) => @narrow_items.has(place) and place.source == offers and are_simple(offers)
    :general(start, end) => has_record(@general_records, start, end, offers)
    :lots(lots) => are_all_lots_of(lots, offers)
  }
}

pub spec fn Drafts.keeps(self, before: Drafts) -> Bool {
  @narrow_items.keeps(before.narrow_items) and before.general_records.is_prefix_of(@general_records)
}

pub proof fn draft_stays(before: Drafts, drafts: Drafts, draft: Draft, offers: [Offer]) {
  require before.has(draft, offers), drafts.keeps(before)

  claim drafts.has(draft, offers)
}
