// The ways to fold a sheet into a packet. The packet lies on the part of the sheet that stays
// still, so a place on it is a cell too.
import ./grid { Cell, cell_at, columns }
import ./point { Point }

// An upright crease lays what's right of it over the left, and a level one lays what's below it
// over the top. A slanted one runs down and to the right from a column of the top edge, and lays
// what's above it over what's below.
pub type Crease = upright(column: Int) | level(row: Int) | slanted(column: Int)

// The top of a banner is turned over the string and glued. Folds from the bottom stop short of
// that.
pub const hem_depth = 12.0

pub table Fold | label: Str | creases: [Crease] {
  flat         | "Flat"     | []
  half         | "Half"     | [:upright(240)]
  pleats       | "Pleats"   | [:upright(240), :upright(120)]
  fan          | "Fan"      | [:upright(240), :upright(120), :upright(60)]
  quarters     | "Quarters" | [:upright(240), :level(192)]
  rosette      | "Rosette"  | [:upright(240), :level(192), :slanted(48)]
}

// The place on the packet where a cell of the open sheet ends up.
pub fn Fold.landing(self, cell: Cell) -> Cell {
  var column = cell % columns, row = cell / columns
  for crease in @creases {
    match crease {
      :upright(at) => column = min(column, 2 * at - 1 - column)
      :level(at) => row = min(row, 2 * at - 1 - row)
      :slanted(at) => if column - at > row { (column, row) = (row + at, column - at) }
    }
  }

  cell_at(column, row)
}

// How many layers there are where the packet is thickest.
pub fn Fold.layer_count(self) -> Int { 1 << @creases.size }

// The packet's corners, clockwise from the top left.
pub fn Fold.corners(self) -> List<Point> {
  var right = point.sheet_width, bottom = point.sheet_height, slant: F64? = none
  for crease in @creases {
    match crease {
      :upright(at) => right = grid.in_mm(at)
      :level(at) => bottom = grid.in_mm(at)
      :slanted(at) => slant = grid.in_mm(at)
    }
  }

  [Point(0.0, 0.0), Point(slant else right, 0.0), Point(right, bottom), Point(0.0, bottom)]
}
