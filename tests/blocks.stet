// Writes blocks in every version of the format, though the package only writes the latest.

import cheapest { Offer }
import crc
import leb128
import random
import /src/compact
import /src/deadlines { Envelopes }
import /src/general
import /src/packing { put_column, width_of }
import ./samples
import ./tools { catalog_of }

pub type Version = Int where 1 <= it <= 4

// Version 4 is the package's own.
pub fn bytes_of(items: [List<Offer>], version: Version) -> List<u8> {
  match version {
    1 => in_version_1(items)
    2 | 3 => block_around(items.map(record_of), version)
    else => copy catalog_of(items).bytes()
  }
}

fn in_version_1(items: [List<Offer>]) -> List<u8> {
  var bytes = copy "CHEAPST1".bytes, starts = List<Size>(), envelopes = Envelopes()
  for offers in items {
    starts.push(bytes.size)
    envelopes.rebuild(offers)
    general.write(edit bytes, offers, envelopes)
  }

  index_start = bytes.size
  put_column(edit bytes, width_of(index_start), starts, start => start)
  bytes.put_le_i64(index_start)
  bytes.put_le_i64(items.size)
  bytes.put_le32(0)
  with_matching_checksum(bytes)
}

// Lays out a block around these records, whatever they hold.
pub fn block_around(records: [List<u8>], version: Version) -> List<u8> {
  require version >= 2

  var bytes = copy "CHEAPST{version}".bytes
  bytes.grow_to(records_start(version), 0)
  bytes.extend(concat([records.join([]), [0; compact.reach]]))
  sizes_start = bytes.size
  for each in records { leb128.put(edit bytes, u64(each.size)) }
  bytes.put_le_i64(sizes_start)
  bytes.put_le_i64(records.size)
  bytes.put_le32(0)
  if version == 4 { bytes.store_le64(8, u64(bytes.size)) }
  with_matching_checksum(bytes)
}

pub fn with_matching_checksum(take bytes: List<u8>) -> List<u8> {
  end = bytes.size - 4
  bytes.store_le32(end, crc.crc32(0, bytes[..end]))
  bytes
}

pub fn records_start(version: Version) -> Size {
  if version == 4 { 16 } else { 8 }
}

// What's between a block's header and its zeros. It's none if the bytes aren't laid out as a block.
pub fn records_in(bytes: [u8], version: Version) -> [u8]? {
  require version >= 2

  sizes_start = try Size.of(try bytes.le64(bytes.size - 20))
  bytes.slice(records_start(version), sizes_start - compact.reach)
}

// The record that the package gives these offers, with its mark.
pub fn record_of(offers: List<Offer>) -> List<u8> {
  catalog = catalog_of([offers])
  copy (records_in(catalog.bytes(), version: 4) else panic("a catalog is a block"))
}

// Items without stocks, packs or waivers, which every version can hold.
pub fn simple_items(seed: Int) -> List<List<Offer>> {
  var rng = random.new(seed)
  [samples.crowded(edit rng), [], samples.extreme(edit rng), samples.all_winners(3)]
}

// Items with stocks and packs, which came with version 3.
pub fn supply_items(seed: Int) -> List<List<Offer>> {
  var rng = random.new(seed)
  sold_out = Offer { supplier: 1, lead_days: 1, unit_price: 1, stock: 0 }
  [samples.crowded_supply(edit rng), [sold_out], [], samples.extreme_supply(edit rng)]
}
