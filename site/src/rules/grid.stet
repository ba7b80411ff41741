// A sheet is 240 by 180 mm, which prints at full size on both A4 and Letter. It's kept as a grid of
// half-millimeter cells, numbered in reading order. The top row is the hanging edge.

pub const cells_per_mm = 2.0
pub const columns = 480
pub const rows = 360
pub const cell_count = columns * rows

pub type Cell = Int where 0 <= it < cell_count

// A set of cells, such as the paper that's left. It has a byte for each, since a browser keeps
// those in a typed array, which is quicker to make than an array of Bools.
pub type Mask { flags: List<u8> }
  claim @flags.size == cell_count

pub fn Mask.empty() -> Mask { Mask { flags: List.filled(cell_count, u8(0)) } }
pub fn Mask.full() -> Mask { Mask { flags: List.filled(cell_count, u8(1)) } }
pub fn Mask.has(self, cell: Cell) -> Bool { @flags[cell] != 0 }
pub fn Mask.add(edit self, cell: Cell) { @flags[cell] = 1 }
pub fn Mask.remove(edit self, cell: Cell) { @flags[cell] = 0 }

pub fn Mask.of(cells: [Cell]) -> Mask {
  claim every cell: Cell { result.has(cell) == cells.has(cell) }

  var mask = Mask.empty()
  for cell in cells { mask.add(cell) }
  mask
}

pub fn Mask.without(self, other: Mask) -> Mask {
  claim every cell: Cell { result.has(cell) == (@has(cell) and not other.has(cell)) }

  var rest = Mask.empty()
  for cell in 0..cell_count {
    if @has(cell) and not other.has(cell) { rest.add(cell) }
  }

  rest
}

pub fn Mask.cells(self) -> List<Cell> {
  claim every cell: Cell { result.has(cell) == @has(cell) }
  claim result.all_distinct(cell => cell)

  var cells = List<Cell>()
  for cell in 0..cell_count {
    if @has(cell) { cells.push(cell) }
  }

  cells
}

pub fn cell_at(column: Int, row: Int) -> Cell {
  require 0 <= column < columns and 0 <= row < rows

  row * columns + column
}

pub fn in_mm(cells: Int) -> F64 { F64(cells) / cells_per_mm }
pub fn in_square_mm(cells: Int) -> F64 { in_mm(cells) / cells_per_mm }

// The cells above, below, left and right. At the sheet's border, a cell stands in for its own.
pub fn neighbors(cell: Cell) -> [Cell; 4] {
  (column, row) = (cell % columns, cell / columns)
  [
    cell_at(column, max(row - 1, 0)),
    cell_at(column, min(row + 1, rows - 1)),
    cell_at(max(column - 1, 0), row),
    cell_at(min(column + 1, columns - 1), row),
  ]
}

// Two cells touch if they share a side. A corner alone holds nothing up.
pub spec fn touches(a: Cell, b: Cell) -> Bool {
  claim result == ((a % columns - b % columns).abs() + (a / columns - b / columns).abs() == 1)

  b == a - columns
    or b == a + columns
    or (b == a - 1 and a % columns > 0)
    or (b == a + 1 and a % columns < columns - 1)
}
