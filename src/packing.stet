// Numbers and bits packed into bytes, lowest first.
//
// Every read is one 64-bit load, so whatever is read has to be followed by `padding` more bytes.

part proofs/packing

pub const padding = 8

// How many bytes each number of a column takes. A column of zeros takes none.
pub type Width = Int where 0 <= it <= 8

pub type Natural = Int where it >= 0

// The widest mask leaves out the sign bit, so that no bytes can be read as a negative number.
const masks: [Natural; 9] = [
  0,
  0xff,
  0xffff,
  0xff_ffff,
  0xffff_ffff,
  0xff_ffff_ffff,
  0xffff_ffff_ffff,
  0xff_ffff_ffff_ffff,
  0x7fff_ffff_ffff_ffff,
]

pub spec fn fits(number: Int, width: Int) -> Bool {
  0 <= width <= 8 and 0 <= number <= masks[width]
}

pub spec fn number_at(bytes: [u8], at: Int, width: Int) -> Int {
  opaque

  claim 0 <= result <= Int.max_value()

  if not (0 <= at <= at + width <= bytes.size) { return 0 }
  little_endian(bytes[at..at + width]) % (1 << 63)
}

pub spec fn bit_at(bytes: [u8], start: Int, bit: Int) -> Bool {
  bit >= 0 and bytes.get(start + bit / 8) is some(byte) and has_bit(byte, bit % 8)
}

pub fn width_of(number: Natural) -> Width {
  claim fits(number, result)

  (u64(number).bit_width() + 7) / 8
}

// The width that a column needs for these items' numbers.
pub inline fn width_for<T>(items: [T], number: fn(T) -> Natural) -> Width {
  claim every item in items { fits(number(item), result) }

  var largest: Natural = 0
  for item in items { largest = max(largest, number(item)) }
  width_of(largest)
}

pub inline fn put_column<T>(
  edit out: List<u8>,
  width: Width,
  items: [T],
  number: fn(T) -> Natural,
) {
  spec start = old out.size
  claim out.size == start + items.size * width and out[..start] == old out
  claim every index, item in items {
    if fits(number(item), width) { number_at(out, start + index * width, width) == number(item) }
  }

  var at = out.size
  out.grow_by(items.size * width + padding, 0)
  for done, item in items {
    invariant at == start + done * width and out.size == start + items.size * width + padding
    invariant every index in 0..done {
      if fits(number(items[index]), width) {
        number_at(out, start + index * width, width) == number(items[index])
      }
    }

    // The next store overwrites the bytes that are past this number's width.
    spec before = out
    out.store_le64(at, u64(number(item)))
    proof load_has_number(out, at, width)
    proof column_moves(before, start, out, start, width, done)
    at += width
  }

  out.truncate(at)
}

// Numbers of one width, which begin at the byte `start`.
pub data Column { start: Size, width: Width }

pub inline fn Column.get(self, bytes: [u8], index: Size) -> Natural {
  proved require @start + index * @width + padding <= bytes.size

  claim never panics
  claim result == number_at(bytes, @start + index * @width, @width)

  word = bytes.load_le64(@start + index * @width)
  proof load_has_number(bytes, @start + index * @width, @width)
  Int.wrap(word) & masks[@width]
}

pub inline fn Column.end(self, count: Size) -> Size {
  proved require @start + count * @width <= Size.largest()

  claim never panics

  @start + count * @width
}

pub spec fn is_sorted(bytes: [u8], column: Column, count: Int) -> Bool {
  every later in 0..count {
    every index in 0..later {
      number_at(bytes, column.start + index * column.width, column.width)
        <= number_at(bytes, column.start + later * column.width, column.width)
    }
  }
}

// Counts how many of a sorted column's `count` numbers are at most `key`.
pub inline fn Column.count_up_to(self, bytes: [u8], count: Size, key: Int) -> Size {
  proved require @start + count * @width + padding <= bytes.size

  claim never panics
  claim terminates
  claim result <= count
  claim if is_sorted(bytes, self, count) {
    every index in 0..count {
      (number_at(bytes, @start + index * @width, @width) <= key) == (index < result)
    }
  }

  if count == 0 { return 0 }

  // A comparison is as likely to go one way as the other, so no branch depends on one.
  var low: Size = 0, left = count
  while left > 1 {
    invariant left >= 1 and low + left <= count
    invariant low == 0 or number_at(bytes, @start + low * @width, @width) <= key
    invariant if is_sorted(bytes, self, count) {
      every index in low + left..count { number_at(bytes, @start + index * @width, @width) > key }
    }

    half = left / 2
    low += half * Int(@get(bytes, low + half) <= key)
    left -= half
  }

  low + Int(@get(bytes, low) <= key)
}

// A row of bits that begins at the byte `start`.
pub data BitRow { start: Size }

pub fn bit_row_size(bit_count: Size) -> Size { (bit_count + 7) / 8 }

pub inline fn BitRow.set(self, edit bytes: [u8], bit: Size) {
  proved require @start + bit / 8 < bytes.size

  claim never panics
  claim bytes.size == old bytes.size
  claim every at in 0..bytes.size { at == @start + bit / 8 or bytes[at] == (old bytes)[at] }
  claim every low in 0..8 {
    has_bit(bytes[@start + bit / 8], low)
      == (low == bit % 8 or has_bit((old bytes)[@start + bit / 8], low))
  }

  bytes[@start + bit / 8] |= u8(1) << (bit % 8)
}

// Returns the last bit that's set in 0..end.
pub inline fn BitRow.last_before(self, bytes: [u8], end: Size) -> Size? {
  proved require @start + (end + 7) / 8 + padding <= bytes.size

  claim never panics
  claim terminates
  claim if result is some(found) { found < end and bit_at(bytes, @start, found) }
  claim every bit in 0..end {
    if bit_at(bytes, @start, bit) { result is some(found) and bit <= found }
  }

  var left = end
  while left > 0 {
    invariant left <= end and every bit in left..end { not bit_at(bytes, @start, bit) }

    base = (left - 1) / 64 * 64
    word = bytes.load_le64(@start + base / 8) <<% (64 - (left - base))
    proof load_has_bits(bytes, @start, base / 8)
    proof highest_bit(bytes.load_le64(@start + base / 8), left - base)
    if word != 0 { return left - 1 - word.leading_zeros() }
    left = base
  }

  none
}

// Returns the first bit that's set in from..end.
pub inline fn BitRow.first_in(self, bytes: [u8], from: Size, end: Size) -> Size? {
  proved require @start + (end + 7) / 8 + padding <= bytes.size and end <= bytes.size

  claim never panics
  claim terminates
  claim if result is some(found) { from <= found < end and bit_at(bytes, @start, found) }
  claim every bit in from..end {
    if bit_at(bytes, @start, bit) { result is some(found) and found <= bit }
  }

  var at = from
  while at < end {
    invariant from <= at and every bit in from..at { not bit_at(bytes, @start, bit) }

    word = bytes.load_le64(@start + at / 8) >> (at % 8)
    proof load_has_bits(bytes, @start, at / 8)
    proof lowest_bit(bytes.load_le64(@start + at / 8), at % 8)
    if word != 0 {
      found = at + word.trailing_zeros()
      return if found < end { found } else { none }
    }

    at += 64 - at % 8
  }

  none
}
