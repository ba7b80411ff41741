// A sheet is 240 by 180 mm, which prints at full size on both A4 and Letter. It's kept as a grid of
// half-millimeter cells, numbered in reading order. The top row is the hanging edge.

pub const cells_per_mm = 2.0
pub const columns = 480
pub const rows = 360
pub const cell_count = columns * rows

pub type Cell = Int where 0 <= it < cell_count

// Says of each cell whether it's in some set, such as the paper that's left.
pub type Mask = List<Bool> where it.size == cell_count

pub fn no_cells() -> Mask { List.filled(cell_count, false) }
pub fn all_cells() -> Mask { List.filled(cell_count, true) }

pub fn mask_of(cells: [Cell]) -> Mask {
  claim every cell: Cell { result[cell] == cells.has(cell) }

  var mask = no_cells()
  for cell in cells { mask[cell] = true }
  mask
}

pub fn cells_of(mask: Mask) -> List<Cell> {
  claim every cell: Cell { result.has(cell) == mask[cell] }

  var cells = List<Cell>()
  for cell in 0..cell_count {
    if mask[cell] { cells.push(cell) }
  }

  cells
}

pub fn cell_at(column: Int, row: Int) -> Cell {
  require 0 <= column < columns and 0 <= row < rows

  row * columns + column
}

pub fn in_mm(cells: Int) -> F64 { F64(cells) / cells_per_mm }
pub fn in_square_mm(cells: Int) -> F64 { in_mm(cells) / cells_per_mm }

// The cells above, below, left and right. At the sheet's border, a cell stands in for its own.
pub fn neighbors(cell: Cell) -> [Cell; 4] {
  (column, row) = (cell % columns, cell / columns)
  [
    cell_at(column, max(row - 1, 0)),
    cell_at(column, min(row + 1, rows - 1)),
    cell_at(max(column - 1, 0), row),
    cell_at(min(column + 1, columns - 1), row),
  ]
}

// Two cells touch if they share a side. A corner alone holds nothing up.
pub spec fn touches(a: Cell, b: Cell) -> Bool {
  claim result == ((a % columns - b % columns).abs() + (a / columns - b / columns).abs() == 1)

  b == a - columns
    or b == a + columns
    or (b == a - 1 and a % columns > 0)
    or (b == a + 1 and a % columns < columns - 1)
}
