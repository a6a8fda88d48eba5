import random

fn padded(take bytes: List<u8>) -> List<u8> {
  // Whatever follows a column or a row mustn't be taken for part of it.
  bytes.grow_by(padding, 0xff)
  bytes
}

test "a column reads back at every width, and takes no more room than it needs" {
  bits = each(0..=63)
  numbers: List<Natural> = [Int.max_value() >> (63 - bits), 0, Int.max_value() >> (63 - bits / 2)]
  width = width_for(numbers, number => number)
  expect width == bits.ceil_div(8)

  var out: List<u8> = [0xff]
  put_column(edit out, width, numbers, number => number)
  column = Column { start: 1, width }
  expect out.size == column.end(3)
  bytes = padded(out)
  for index, number in numbers { expect column.get(bytes, index) == number }
}

test "a search counts the numbers up to its key" (unsorted: List<u8>) {
  numbers = unsorted.sorted()
  bytes = padded(numbers)
  for key in -1..=256 {
    found = Column { start: 0, width: 1 }.count_up_to(bytes, numbers.size, key)
    expect found == numbers.count(number => number <= key)
  }
}

test "the nearest set bit is found, even several words away" (seed: Int) {
  var rng = random.new(seed)
  count = rng.between(1, 200)
  bits = List.filled_by(rng.below(5), _ => rng.below(count))

  row = BitRow { start: 1 }
  var out: List<u8> = [0xff]
  out.grow_by(bit_row_size(count), 0)
  for bit in bits { row.set(edit out, bit) }
  bytes = padded(out)
  for at in 0..=count {
    expect row.last_before(bytes, at) == bits.filter(bit => bit < at).max()
    expect row.first_in(bytes, at, count) == bits.filter(bit => bit >= at).min()
  }
}
