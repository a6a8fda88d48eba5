// Why packed numbers and bits read back.

part of packing

proof fn load_has_number(bytes: [u8], at: Int, width: Int) {
  require 0 <= at, at + 8 <= bytes.size, 0 <= width <= 8

  claim Int.wrap(bytes.load_le64(at)) & masks[width] == number_at(bytes, at, width)
  claim if fits(bytes.load_le64(at), width) { number_at(bytes, at, width) == bytes.load_le64(at) }

  prove little_endian(bytes[at..at + 8]) % pow256(width) == little_endian(bytes[at..at + width])

  prove Int.wrap(bytes.load_le64(at)) & masks[width]
    == bytes.load_le64(at) % pow256(width) % (1 << 63)
}

// The `size` bytes at `from` in one list are those at `to` in the other.
pub spec fn are_copied(bytes: [u8], from: Int, others: [u8], to: Int, size: Int) -> Bool {
  0 <= from <= from + size <= bytes.size
    and 0 <= to <= to + size <= others.size
    and every at in to..to + size { others[at] == bytes[at - to + from] }
}

pub proof fn number_moves(bytes: [u8], from: Int, others: [u8], to: Int, width: Int) {
  require are_copied(bytes, from, others, to, width)

  claim number_at(others, to, width) == number_at(bytes, from, width)
}

pub proof fn column_moves(bytes: [u8], from: Int, others: [u8], to: Int, width: Int, count: Int) {
  require width >= 0, are_copied(bytes, from, others, to, count * width)

  claim every index in 0..count {
    number_at(others, to + index * width, width) == number_at(bytes, from + index * width, width)
  }
}

proof fn load_has_bits(bytes: [u8], start: Int, byte: Int) {
  require 0 <= start, 0 <= byte, start + byte + 8 <= bytes.size

  claim every bit in 8 * byte..8 * byte + 64 {
    bit_at(bytes, start, bit) == has_bit(bytes.load_le64(start + byte), bit - 8 * byte)
  } by {
    load_has_bit(bytes, start + byte, bit - 8 * byte)
  }
}

proof fn load_has_bit(bytes: [u8], at: Int, bit: Int) {
  require 0 <= at, at + 8 <= bytes.size, 0 <= bit < 64

  claim has_bit(bytes.load_le64(at), bit) == has_bit(bytes[at + bit / 8], bit % 8)
}

proof fn highest_bit(word: u64, count: Int) {
  require 1 <= count <= 64

  spec kept = word <<% (64 - count)
  claim kept == 0
    or (kept.leading_zeros() < count and has_bit(word, count - 1 - kept.leading_zeros()))
  claim every bit in 0..64 {
    if bit < count and has_bit(word, bit) { kept != 0 and bit < count - kept.leading_zeros() }
  }
}

proof fn lowest_bit(word: u64, from: Int) {
  require 0 <= from < 8

  spec kept = word >> from
  claim kept == 0 or has_bit(word, from + kept.trailing_zeros())
  claim every bit in 0..64 {
    if bit >= from and has_bit(word, bit) { kept != 0 and bit >= from + kept.trailing_zeros() }
  }
}
