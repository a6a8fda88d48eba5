// Numbers and bits packed into bytes, lowest first.
//
// Every read is one 64-bit load, so whatever is read has to be followed by `padding` more bytes.

pub const padding = 8

// How many bytes each number of a column takes. A column of zeros takes none.
pub type Width = Int where 0 <= it <= 8

pub type Natural = Int where it >= 0

// The widest mask leaves out the sign bit, so that no bytes can be read as a negative number.
const masks: [Natural; 9] = [
  0,
  0xff,
  0xffff,
  0xff_ffff,
  0xffff_ffff,
  0xff_ffff_ffff,
  0xffff_ffff_ffff,
  0xff_ffff_ffff_ffff,
  0x7fff_ffff_ffff_ffff,
]

pub fn width_of(number: Natural) -> Width { (u64(number).bit_width() + 7) / 8 }

// The width that a column needs for these items' numbers.
pub inline fn width_for<T>(items: [T], number: fn(T) -> Natural) -> Width {
  var largest: Natural = 0
  for item in items { largest = max(largest, number(item)) }
  width_of(largest)
}

pub inline fn put_column<T>(
  edit out: List<u8>,
  width: Width,
  items: [T],
  number: fn(T) -> Natural,
) {
  var at = out.size
  out.grow_by(items.size * width + padding, 0)
  for item in items {
    // The next store overwrites the bytes that are past this number's width.
    out.store_le64(at, u64(number(item)))
    at += width
  }

  out.truncate(at)
}

// Numbers of one width, which begin at the byte `start`.
pub data Column { start: Size, width: Width }

pub inline fn Column.get(self, bytes: [u8], index: Size) -> Natural {
  Int.wrap(bytes.load_le64(@start + index * @width)) & masks[@width]
}

pub inline fn Column.end(self, count: Size) -> Size { @start + count * @width }

// Counts how many of a sorted column's `count` numbers are at most `key`.
pub inline fn Column.count_up_to(self, bytes: [u8], count: Size, key: Int) -> Size {
  if count == 0 { return 0 }

  // A comparison is as likely to go one way as the other, so no branch depends on one.
  var low: Size = 0, left = count
  while left > 1 {
    half = left / 2
    low += half * Int(@get(bytes, low + half) <= key)
    left -= half
  }

  low + Int(@get(bytes, low) <= key)
}

// A row of bits that begins at the byte `start`.
pub data BitRow { start: Size }

pub fn bit_row_size(bit_count: Size) -> Size { (bit_count + 7) / 8 }

pub inline fn BitRow.set(self, edit bytes: [u8], bit: Size) {
  bytes[@start + bit / 8] |= u8(1) << (bit % 8)
}

// Returns the last bit that's set in 0..end.
pub inline fn BitRow.last_before(self, bytes: [u8], end: Size) -> Size? {
  var left = end
  while left > 0 {
    base = (left - 1) / 64 * 64
    word = bytes.load_le64(@start + base / 8) <<% (64 - (left - base))
    if word != 0 { return left - 1 - word.leading_zeros() }
    left = base
  }

  none
}

// Returns the first bit that's set in from..end.
pub inline fn BitRow.first_in(self, bytes: [u8], from: Size, end: Size) -> Size? {
  var at = from
  while at < end {
    word = bytes.load_le64(@start + at / 8) >> (at % 8)
    if word != 0 {
      found = at + word.trailing_zeros()
      return if found < end { found } else { none }
    }

    at += 64 - at % 8
  }

  none
}
