// Rows of `n` numbers, packed into bytes. A grid has, in this order:
//
//   1 byte          the width of the count
//   for each column 1 byte, its width, from 1 to 8
//   1 number        how many rows there are
//   for each row    its numbers
//
// A row's numbers are together, so that reading one row takes few cache lines.

import ./packing { Column, Natural, Width, padding, put_column, width_for, width_of }

// Where a grid's rows are. They take `stride` bytes each.
pub type Grid<n> { pub readonly count: Size, start: Size, stride: Size, widths: [Width; n] }

pub fn put_grid<n>(edit out: List<u8>, rows: [[Natural; n]]) {
  var widths = [Width(1); n]
  for column in 0..n { widths[column] = max(1, width_for(rows, row => row[column])) }

  count_width = width_of(rows.size)
  out.push(u8(count_width))
  for width in widths { out.push(u8(width)) }
  put_number(edit out, count_width, rows.size)
  for row in rows {
    for column in 0..n { put_number(edit out, widths[column], row[column]) }
  }
}

inline fn put_number(edit out: List<u8>, width: Width, number: Natural) {
  put_column(edit out, width, [number], each => each)
}

// Returns the grid at `start`, if there's one that ends by `end`.
pub fn Grid.checked<n>(bytes: [u8], start: Size, end: Size) -> Grid<n>? {
  require end + padding <= bytes.size

  if start + 1 + n > end or bytes[start] > 8 { return none }
  var stride = 0
  for width in bytes[start + 1..start + 1 + n] {
    if not (1 <= width <= 8) { return none }
    stride += width
  }

  counts = Column { start: start + 1 + n, width: bytes[start] }
  if counts.end(1) + i128(counts.get(bytes, 0)) * stride > end { return none }
  Grid<n>.read(bytes, start)
}

// The same for a grid that `put_grid` wrote or `checked` accepted.
pub inline fn Grid.read<n>(bytes: [u8], start: Size) -> Grid<n> {
  var widths = [Width(1); n], stride: Size = 0
  for column in 0..n {
    widths[column] = bytes[start + 1 + column]
    stride += widths[column]
  }

  counts = Column { start: start + 1 + n, width: bytes[start] }
  Grid { count: counts.get(bytes, 0), start: counts.end(1), stride, widths }
}

pub inline fn Grid.end(self) -> Size { @start + @count * @stride }

pub inline fn Grid.row(self, bytes: [u8], index: Size) -> [Natural; n] {
  var row = [Natural(0); n], at = @start + index * @stride
  for column in 0..n {
    row[column] = Column { start: at, width: @widths[column] }.get(bytes, 0)
    at += @widths[column]
  }

  row
}
