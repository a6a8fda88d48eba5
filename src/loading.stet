// Checks a block of any version, and reads its index. Nothing here trusts the bytes.

part of cheapest

// It also refuses a block that's too short to be in any version.
inline fn read_version(block: [u8]) -> Version fails LoadError {
  claim succeeds
    == (block.size >= signature.size + trailer_size
      and any version: Version { is_in_version(block, version) })
  claim if succeeds { is_in_version(block, result) }

  if not block.starts_with(format_name) { fail :not_a_catalog }
  if block.size < signature.size + trailer_size { fail :damaged }
  for version in Version.all {
    if version.digit == block[format_name.size] { return version }
  }

  fail :other_version
}

// Returns none if the block is damaged.
fn checked_index(block: [u8], version: Version) -> Index? {
  proved require is_in_version(block, version) and block.size >= signature.size + trailer_size

  claim if result is some(index) { is_block_in(block, version, index.starts) }
  claim every starts: List<Size> {
    if is_block_in(block, version, starts) { result is some(index) and index.starts == starts }
  }

  if version.has_own_size and block.load_le64(signature.size) != block.size { return none }

  // Anyone can write a matching checksum, so the structure is checked too.
  (is_intact, found) = if block.size < min_shared_bytes {
    (has_matching_checksum(block), read_index(block, version))
  } else {
    parallel.both_complete(() => has_matching_checksum(block), () => read_index(block, version))
  }

  if is_intact { found } else { none }
}

fn has_matching_checksum(block: [u8]) -> Bool {
  require block.size >= checksum_size

  claim result == is_sealed(block)

  checksum_start = block.size - checksum_size
  crc.crc32(0, block[..checksum_start]) == block.load_le32(checksum_start)
}

const records_per_share = 4096

// Returns none unless every record can be searched.
fn read_index(block: [u8], version: Version) -> Index? {
  require block.size >= signature.size + trailer_size

  claim if result is some(index) { is_indexed(block, version, index.starts) }
  claim every starts: List<Size> {
    if is_indexed(block, version, starts) { result is some(index) and index.starts == starts }
  }

  trailer = block.size - trailer_size
  list_start = try Size.of(block.load_le64(trailer))
  count = try Size.of(block.load_le64(trailer + 8))
  if not (signature.size <= list_start <= trailer) { return none }

  index = try if version.lists_sizes {
    read_sizes(block, version, list_start, count)
  } else {
    read_starts(block, list_start, count)
  }

  verdicts = parallel.filled_by(
    count.ceil_div(records_per_share),
    share => are_searchable(block, version, index, share),
  )
  prove if not verdicts.has(false) {
    every item in 0..count { is_sound(block, version, index.starts, item) }
  } by {
    prove every item in 0..count { is_sound(block, version, index.starts, item) } by {
      prove verdicts[item / records_per_share]
    }
  }

  if verdicts.has(false) { none } else { index }
}

// Returns none unless the list reaches the trailer, and its records fill the space before the
// zeros.
fn read_sizes(block: [u8], version: Version, list_start: Size, count: Size) -> Index? {
  require list_start + trailer_size <= block.size

  claim if result is some(index) { lists_sizes(block, version, list_start, count, index.starts) }
  claim every starts: List<Size> {
    if lists_sizes(block, version, list_start, count, starts) {
      result is some(index) and index.starts == starts
    }
  }

  list = block[list_start..block.size - trailer_size]
  records_end = list_start - compact.reach
  records_start = version.records_start()

  // In a block that doesn't give its size, these make it far harder for a cut to pass for the end.
  if records_end < records_start or block[records_end..list_start].any(byte => byte != 0) {
    return none
  }

  var index = Index(records_start), at = 0, end = records_start
  for item in 0..count {
    invariant 0 <= at <= list.size
      and index.count() == item
      and index.starts[item] == end
      and index.starts[0] == records_start
    invariant every done in 0..item { index.starts[done] < index.starts[done + 1] <= records_end }
    invariant every starts: List<Size> {
      starts.size != count + 1
        or starts[0] != records_start
        or are_sizes(list, 0, starts, 0)
          == (index.starts.is_prefix_of(starts) and are_sizes(list, at, starts, item))
    }

    size = try Size.of(try leb128.read(list, edit at))
    if not (0 < size <= records_end - end) { return none }
    end += size
    index.push(end)
  }

  if at == list.size and end == records_end { index } else { none }
}

// The same for version 1.
fn read_starts(block: [u8], list_start: Size, count: Size) -> Index? {
  require list_start + trailer_size <= block.size

  claim if result is some(index) { lists_starts(block, list_start, count, index.starts) }
  claim every starts: List<Size> {
    if lists_starts(block, list_start, count, starts) {
      result is some(index) and index.starts == starts
    }
  }

  column = Column { start: list_start, width: width_of(list_start) }
  if list_start + count * column.width != block.size - trailer_size { return none }
  if (if count > 0 { column.get(block, 0) } else { list_start }) != signature.size { return none }

  var index = Index(signature.size)
  for item in 0..count {
    invariant index.count() == item and every done in 0..=item {
      index.starts[done] == listed_start(block, list_start, count, done)
    }

    invariant every done in 0..item { index.starts[done] < index.starts[done + 1] <= list_start }

    end = if item + 1 < count { column.get(block, item + 1) } else { list_start }
    prove end == listed_start(block, list_start, count, item + 1)
    if not (index.start(item) < end <= list_start) { return none }
    index.push(end)
  }

  index
}

// Checks one share of the records.
fn are_searchable(block: [u8], version: Version, index: Index, share: Size) -> Bool {
  proved require are_inside(block, version, index.starts)
    and share * records_per_share < index.count()

  claim never panics
  claim result
    == every item in share * records_per_share
        ..min((share + 1) * records_per_share, index.count()) {
          is_sound(block, version, index.starts, item)
        }

  first = share * records_per_share
  for item in first..min(first + records_per_share, index.count()) {
    if not is_searchable(block, version, index, item) { return false }
  }

  true
}

inline fn is_searchable(block: [u8], version: Version, index: Index, item: Size) -> Bool {
  proved require are_inside(block, version, index.starts) and item < index.count()

  claim result == is_sound(block, version, index.starts, item)

  end = index.start(item + 1)
  match record_at(block, index.start(item), version.has_marks()) {
    :compact(start) => compact.is_searchable(block, start, end)
    :general(start) => general.is_searchable(block, start, end)
    :lots(start) => lot_record.is_searchable(block[start..], end - start)
  }
}
