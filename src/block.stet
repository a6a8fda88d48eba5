// The block's layout, the versions of it, and the writing of all but its records.
//
// A new block has, in this order, with every number's lowest byte first:
//
//   8 bytes        `signature`
//   8 bytes        the size of the whole block
//   for each item  its record, of one of the kinds in src/kinds.stet
//   1,024 bytes    zeros, since a search reads past the end of its record
//   for each item  the size of its record, in LEB128
//   8 bytes        where those sizes start
//   8 bytes        how many items there are
//   4 bytes        the CRC-32 of all that comes before
//
// The size is what shows that a block was cut short. The rest is found from the block's end, and an
// item's numbers can spell out such an end, with its checksum. Earlier versions are still read,
// and `Version` says how they differ.

part of cheapest

// Every block begins with this, and then with its version's digit.
const format_name = "CHEAPST"

// How a new block begins.
const signature = "CHEAPST4"

// A block that doesn't list its records' sizes lists their starts, and has no zeros. Versions 2 and
// 3 are read alike, though only 3 was ever given lot records.
table Version | digit: u8 | lists_sizes: Bool | has_own_size: Bool {
  v1          | '1'       | false             | false
  v2          | '2'       | true              | false
  v3          | '3'       | true              | false
  v4          | '4'       | true              | true
}

// Without marks, every record is a general one. As a column, this would cost each lookup a load.
inline fn Version.has_marks(self) -> Bool { self != :v1 }

fn Version.records_start(self) -> Size {
  if @has_own_size { header_size } else { signature.size }
}

// The signature and the block's size.
const header_size = 16

// The trailer also serves as the padding that reads of version 1's records and starts need.
const trailer_size = 20
const checksum_size = 4

// Other cores only pay for themselves in a block that outgrows one core's cache.
const min_shared_bytes = 4 << 20

// Its size is filled in when it's finished.
inline fn new_block() -> List<u8> {
  var block = copy signature.bytes
  block.grow_to(header_size, 0)
  block
}

// Adds all that follows the records of these items, and fills in the block's size.
fn finish_block(edit block: List<u8>, index: Index, items: ProofOnly<List<List<Offer>>>) {
  proved require is_started(block, index.starts, items)

  claim is_block_in(block, :v4, index.starts)
  claim every item, item_offers in items {
    record_holds(block, :v4, index.starts[item], item_offers)
  }

  block.grow_by(compact.reach, 0)
  sizes_start = block.size
  put_sizes(edit block, index)
  block.put_le_i64(sizes_start)
  block.put_le_i64(index.count())
  block.store_le64(signature.size, u64(block.size + checksum_size))
  block.put_le32(crc.crc32(0, block))
  proof finished_block(old block, block, index.starts, items)
}

fn put_sizes(edit block: List<u8>, index: Index) {
  claim block == old block + sizes_from(index.starts, 0)

  for item in 0..index.count() {
    leb128.put(edit block, u64(index.start(item + 1) - index.start(item)))
  }
}
