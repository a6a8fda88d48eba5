import random
import /tests/samples

fn bytes_of(rows: [[Natural; 2]]) -> List<u8> {
  var out = List<u8>()
  put_grid(edit out, rows)
  out
}

test "the format, worked by hand" {
  expect bytes_of([[0, 300], [0, 7]]) == [1, 1, 2, 2, 0, 44, 1, 0, 7, 0]
  expect bytes_of([]) == [0, 1, 1]
}

test "numbers of every size read back" (seed: Int) {
  var rng = random.new(seed)
  rows: List<[Natural; 2]> =
    List.filled_by(rng.below(300), _ => [samples.any_size(edit rng), rng.below(1 << 20)])
  bytes = concat([[0xff], bytes_of(rows), [0xff; padding]])
  grid = Grid<2>.checked(bytes, 1, bytes.size - padding) else panic("it was just written")
  expect grid.end() == bytes.size - padding
  expect List.filled_by(grid.count, index => grid.row(bytes, index)) == rows
}

test "a grid that's cut short, or has a width or a count that can't be, is refused" {
  good = bytes_of([[0, 300], [0, 7]])
  var bytes = concat([good, [0xff; padding]])
  for end in 0..good.size { expect Grid<2>.checked(bytes, 0, end) is none }
  (at, byte) = each((0, 8), (0, 9), (1, 0), (2, 9), (3, 3))
  bytes[at] = u8(byte)
  expect Grid<2>.checked(bytes, 0, good.size) is none
}
