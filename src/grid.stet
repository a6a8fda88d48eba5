// Rows of `n` numbers, packed into bytes. A grid has, in this order:
//
//   1 byte          the width of the count
//   for each column 1 byte, its width, from 1 to 8
//   1 number        how many rows there are
//   for each row    its numbers
//
// A row's numbers are together, so that reading one row takes few cache lines.

part proofs/grid

import ./packing {
  Column, Natural, Width, fits, number_at, number_moves, padding, put_column, width_for, width_of,
}

// Where a grid's rows are. They take `stride` bytes each.
pub type Grid<n> { pub readonly count: Size, start: Size, stride: Size, widths: [Width; n] }

pub fn put_grid<n>(edit out: List<u8>, rows: [[Natural; n]]) {
  proved require n >= 1

  spec start = old out.size
  claim (old out).is_prefix_of(out) and is_just_grid(out, start, rows)

  widths = widths_for(rows)
  count_width = width_of(rows.size)
  out.push(u8(count_width))
  out.extend(widths)
  put_number(edit out, count_width, rows.size)
  spec header = out
  spec planned = Shape { count: rows.size, start: out.size, widths: widths[..] }
  prove shape_at(header, start, n) == planned
  for done, row in rows {
    invariant header.is_prefix_of(out) and out.size == planned.row_start(done)
    invariant every index in 0..done { planned.has_row(out, index, rows[index]) }

    spec before = out
    put_row(edit out, widths, row)
    proof rows_stay(before, out, Shape { ..planned, count: done })
  }

  proof header_stays(header, out, start, n)
}

fn widths_for<n>(rows: [[Natural; n]]) -> [u8; n] {
  claim every column, width in result {
    1 <= width <= 8 and every row in rows { fits(row[column], width) }
  }

  var widths = [u8(1); n]
  for column in 0..n {
    widths[column] = u8(max(1, width_for(rows, row => row[column])))
  }

  widths
}

inline fn put_row<n>(edit out: List<u8>, widths: [u8; n], row: [Natural; n]) {
  proved require every column, width in widths { fits(row[column], width) }

  spec start = old out.size
  claim (old out).is_prefix_of(out) and out.size == start + offset_of(widths, n)
  claim every column in 0..n { cell_at(out, start, widths, column) == row[column] }

  for column in 0..n {
    invariant (old out).is_prefix_of(out) and out.size == start + offset_of(widths, column)
    invariant every done in 0..column { cell_at(out, start, widths, done) == row[done] }

    put_number(edit out, widths[column], row[column])
  }
}

inline fn put_number(edit out: List<u8>, width: Width, number: Natural) {
  proved require fits(number, width)

  claim (old out).is_prefix_of(out) and out.size == old out.size + width
  claim number_at(out, old out.size, width) == number

  put_column(edit out, width, [number], each => each)
}

// Returns the grid at `start`, if there's one that ends by `end`.
pub fn Grid.checked<n>(bytes: [u8], start: Size, end: Size) -> Grid<n>? {
  require end + padding <= bytes.size
  proved require n >= 1

  claim never panics
  claim (result is not none) == is_grid(bytes, start, n, end)
  claim if result is some(grid) { grid.follows(shape_at(bytes, start, n)) }

  if start + 1 + n > end or bytes[start] > 8 { return none }
  spec shape = shape_at(bytes, start, n)
  var stride = 0
  for column, width in bytes[start + 1..start + 1 + n] {
    invariant stride == offset_of(shape.widths, column) and column <= stride <= 8 * column

    if not (1 <= width <= 8) { return none }
    stride += width
  }

  counts = Column { start: start + 1 + n, width: bytes[start] }
  if counts.end(1) + i128(counts.get(bytes, 0)) * stride > end { return none }
  Grid<n>.read(bytes, start)
}

// The same for a grid that `put_grid` wrote or `checked` accepted.
pub inline fn Grid.read<n>(bytes: [u8], start: Size) -> Grid<n> {
  proved require n >= 1 and is_grid(bytes, start, n, bytes.size - padding)

  claim never panics
  claim result.follows(shape_at(bytes, start, n))

  spec shape = shape_at(bytes, start, n)
  var widths = [Width(1); n], stride: Size = 0
  for column in 0..n {
    invariant stride == offset_of(shape.widths, column) <= 8 * column

    widths[column] = bytes[start + 1 + column]
    stride += widths[column]
  }

  counts = Column { start: start + 1 + n, width: bytes[start] }
  Grid { count: counts.get(bytes, 0), start: counts.end(1), stride, widths }
}

pub inline fn Grid.end(self) -> Size {
  proved require @shape().end() <= Size.largest() and @follows(@shape())

  claim never panics
  claim result == @shape().end()

  @start + @count * @stride
}

pub inline fn Grid.row(self, bytes: [u8], index: Size) -> [Natural; n] {
  proved require @follows(@shape()) and index < @count and @shape().end() + padding <= bytes.size

  claim never panics
  claim @shape().has_row(bytes, index, result)

  spec shape = @shape()
  var row = [Natural(0); n], at = @start + index * @stride
  for column in 0..n {
    invariant at == shape.row_start(index) + offset_of(shape.widths, column)

    row[column] = Column { start: at, width: @widths[column] }.get(bytes, 0)
    at += @widths[column]
  }

  row
}
