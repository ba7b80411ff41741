// The ways to fold a sheet into a packet. The packet lies on the part of the sheet that stays
// still, so a place on it is a cell too.
import ./grid { Cell, cell_at, columns, in_mm }
import ./point { Point, sheet_height }

// The top of a banner is turned over the string and glued. That's its hem.
const hem_rows = 24
pub const hem_depth = in_mm(hem_rows)

// The middle of the part that hangs below the hem.
const middle_column = columns / 2
const middle_row = (grid.rows + hem_rows) / 2

// A sheet is first halved, right over left. Its bottom may then be brought up to the hem, and its
// right edge may then be laid along its bottom edge, which makes a wedge.
pub table Fold | label: Str | halvings: Int | is_folded_up: Bool | is_wedge: Bool {
  flat         | "Flat"     | 0             | false              | false
  half         | "Half"     | 1             | false              | false
  pleats       | "Pleats"   | 2             | false              | false
  fan          | "Fan"      | 3             | false              | false
  quarters     | "Quarters" | 1             | true               | false
  rosette      | "Rosette"  | 1             | true               | true
}

// The cell is one of the layers at this place on the packet. This opens the packet out where
// `landing` folds it up, and has its own numbers so that the two can't share a slip.
pub spec fn Fold.is_layer_at(self, place: Cell, cell: Cell) -> Bool {
  (x, y) = (place % 480, place / 480)
  (column, row) = (cell % 480, cell / 480)
  is_in_a_quarter = [x, 479 - x].has(column) and [y, 383 - y].has(row)
  is_across_diagonal = [y + 48, 431 - y].has(column) and [x - 48, 431 - x].has(row)
  match self {
    :flat => cell == place
    :half => x < 240 and row == y and [x, 479 - x].has(column)
    :pleats => x < 120 and row == y and [x, 239 - x].has(column % 240)
    :fan => x < 60 and row == y and [x, 119 - x].has(column % 120)
    :quarters => x < 240 and y < 192 and is_in_a_quarter
    :rosette => x <= y + 48 and y < 192 and (is_in_a_quarter or is_across_diagonal)
  }
}

// The place on the packet where a cell of the open sheet ends up.
pub fn Fold.landing(self, cell: Cell) -> Cell {
  claim never panics
  claim every place: Cell { @is_layer_at(place, cell) == (place == result) }

  // The packet is the part of the sheet that stays still.
  claim @is_layer_at(result, result)

  var column = cell % columns, row = cell / columns
  if @halvings >= 1 { column = folded_back(column, columns / 2) }
  if @halvings >= 2 { column = folded_back(column, columns / 4) }
  if @halvings >= 3 { column = folded_back(column, columns / 8) }
  if @is_folded_up { row = folded_back(row, middle_row) }

  (left, up) = (middle_column - column, middle_row - row)
  if @is_wedge and up > left { return cell_at(middle_column - up, middle_row - left) }
  cell_at(column, row)
}

fn folded_back(position: Int, crease: Int) -> Int { min(position, 2 * crease - 1 - position) }

pub data Crease { from: Point, to: Point }

// The lines that the paper is folded along, in order.
pub fn Fold.creases(self) -> List<Crease> {
  var creases = List<Crease>()
  for halving in 1..=@halvings {
    x = in_mm(columns >> halving)
    creases.push(Crease { from: Point(x, 0.0), to: Point(x, sheet_height) })
  }

  middle = Point(in_mm(middle_column), in_mm(middle_row))
  if @is_folded_up {
    creases.push(Crease { from: Point(0.0, middle.y), to: middle })
  }

  if @is_wedge {
    creases.push(Crease { from: Point(middle.x - middle.y, 0.0), to: middle })
  }

  creases
}

// How many layers there are where the packet is thickest.
pub fn Fold.layer_count(self) -> Int { 1 << @creases().size }

// The packet's width and height.
pub fn Fold.size(self) -> Point {
  Point(in_mm(columns >> @halvings), if @is_folded_up { in_mm(middle_row) } else { sheet_height })
}

// The packet's corners, clockwise from the top left.
pub fn Fold.corners(self) -> List<Point> {
  size = @size()
  top_width = if @is_wedge { size.x - size.y } else { size.x }
  [Point(0.0, 0.0), Point(top_width, 0.0), size, Point(0.0, size.y)]
}
