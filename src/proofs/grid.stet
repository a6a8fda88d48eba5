// What a grid means, and why bytes that are added after it don't change that.

part of grid

// The format again, in numbers that can't overflow. `start` is where the rows do.
pub spec data Shape { count: Int, start: Int, widths: List<u8> }

pub spec fn shape_at(bytes: [u8], start: Int, columns: Int) -> Shape {
  if not (0 <= start < start + 1 + columns <= bytes.size) {
    return Shape { count: 0, start: 0, widths: [] }
  }

  Shape {
    count: number_at(bytes, start + 1 + columns, bytes[start]),
    start: start + 1 + columns + bytes[start],
    widths: bytes[start + 1..start + 1 + columns],
  }
}

// How far a column is from the start of its row.
pub spec fn offset_of(widths: [u8], column: Int) -> Int {
  claim result >= 0

  if 0 < column <= widths.size { offset_of(widths, column - 1) + widths[column - 1] } else { 0 }
}

pub spec fn Shape.row_start(self, index: Int) -> Int {
  @start + index * offset_of(@widths, @widths.size)
}

pub spec fn Shape.end(self) -> Int { @row_start(@count) }

pub spec fn cell_at(bytes: [u8], row_start: Int, widths: [u8], column: Int) -> Int {
  number_at(bytes, row_start + offset_of(widths, column), widths.get(column) else 0)
}

pub spec fn Shape.cell(self, bytes: [u8], index: Int, column: Int) -> Int {
  cell_at(bytes, @row_start(index), @widths, column)
}

pub spec fn Shape.has_row(self, bytes: [u8], index: Int, row: [Natural]) -> Bool {
  every column, number in row { @cell(bytes, index, column) == number }
}

// There's a grid at `start`, and it ends by `end`.
pub spec fn is_grid(bytes: [u8], start: Int, columns: Int, end: Int) -> Bool {
  shape = shape_at(bytes, start, columns)
  0 <= start < start + 1 + columns <= end <= bytes.size
    and bytes[start] <= 8
    and (every width in shape.widths { 1 <= width <= 8 })
    and shape.end() <= end
}

// The bytes from `start` on are a grid of these rows.
pub spec fn is_just_grid<n>(bytes: [u8], start: Int, rows: [[Natural; n]]) -> Bool {
  shape = shape_at(bytes, start, n)
  is_grid(bytes, start, n, bytes.size)
    and shape.end() == bytes.size
    and shape.count == rows.size
    and every index, row in rows { shape.has_row(bytes, index, row) }
}

pub spec fn Grid.shape(self) -> Shape {
  Shape { count: @count, start: @start, widths: @widths[..].map(width => u8(width)) }
}

pub spec fn Grid.follows(self, shape: Shape) -> Bool {
  @shape() == shape and @stride == offset_of(shape.widths, n)
}

proof fn rows_stay(bytes: [u8], more: [u8], shape: Shape) {
  require bytes.is_prefix_of(more), shape.start >= 0, shape.end() <= bytes.size

  claim every index in 0..shape.count {
    every column in 0..shape.widths.size {
      shape.cell(more, index, column) == shape.cell(bytes, index, column)
    }
  }
}

proof fn header_stays(bytes: [u8], more: [u8], start: Int, columns: Int) {
  require bytes.is_prefix_of(more), 0 <= start < start + 1 + columns <= bytes.size
  require shape_at(bytes, start, columns).start <= bytes.size

  claim shape_at(more, start, columns) == shape_at(bytes, start, columns)
}

pub proof fn grid_stays(bytes: [u8], more: [u8], start: Int, columns: Int, end: Int) {
  require bytes.is_prefix_of(more), is_grid(bytes, start, columns, end), columns >= 1

  spec shape = shape_at(bytes, start, columns)
  claim shape_at(more, start, columns) == shape and is_grid(more, start, columns, end)
  claim every index in 0..shape.count {
    every column in 0..columns {
      shape.cell(more, index, column) == shape.cell(bytes, index, column)
    }
  }
}
