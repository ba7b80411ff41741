// Places on the sheet, in millimeters from its top left corner.
import ./grid { Cell, Mask, cell_at, cells_per_mm, columns, rows }

pub const sheet_width = F64(columns) / cells_per_mm
pub const sheet_height = F64(rows) / cells_per_mm

pub data Point { x: F64, y: F64 }

pub fn Point.new(x: F64, y: F64) -> Point { Point { x, y } }
pub fn Point.plus(self, other: Point) -> Point { Point(@x + other.x, @y + other.y) }
pub fn Point.minus(self, other: Point) -> Point { Point(@x - other.x, @y - other.y) }
pub fn Point.times(self, factor: F64) -> Point { Point(@x * factor, @y * factor) }
pub fn Point.dot(self, other: Point) -> F64 { @x * other.x + @y * other.y }
pub fn Point.cross(self, other: Point) -> F64 { @x * other.y - @y * other.x }
pub fn Point.length(self) -> F64 { @dot(self).sqrt() }
pub fn Point.distance_to(self, other: Point) -> F64 { @minus(other).length() }

// In radians, clockwise from the right.
pub fn Point.direction(self) -> F64 { @y.atan2(@x) }

// Turns clockwise about the origin, since y runs down the sheet.
pub fn Point.turned(self, radians: F64) -> Point {
  (sine, cosine) = (radians.sin(), radians.cos())
  Point(@x * cosine - @y * sine, @x * sine + @y * cosine)
}

// A share of 0 gives this point, and 1 gives the other.
pub fn Point.toward(self, other: Point, share: F64) -> Point {
  Point(@x + (other.x - @x) * share, @y + (other.y - @y) * share)
}

pub fn Point.clamp(self, low: Point, high: Point) -> Point {
  Point(max(low.x, min(@x, high.x)), max(low.y, min(@y, high.y)))
}

// The nearest point on the line between two others.
pub fn Point.nearest_between(self, from: Point, to: Point) -> Point {
  if from == to { return from }
  along = to.minus(from)
  from.toward(to, (@minus(from).dot(along) / along.dot(along)).clamp(0.0, 1.0))
}

// The one that's nearest to their average.
pub fn most_central(points: [Point]) -> Point? {
  total = Point(points.sum(one => one.x), points.sum(one => one.y))
  points.min_by(one => one.distance_to(total.times(1.0 / F64(points.size))))
}

pub fn center_of(cell: Cell) -> Point {
  Point((F64(cell % columns) + 0.5) / cells_per_mm, (F64(cell / columns) + 0.5) / cells_per_mm)
}

// For a point that's off the sheet, this is a cell on its border.
pub fn Point.nearest_cell(self) -> Cell {
  column = (@x * cells_per_mm).floor().to_int_clamped(0, columns - 1)
  row = (@y * cells_per_mm).floor().to_int_clamped(0, rows - 1)
  cell_at(column, row)
}

pub fn Point.is_on(self, paper: Mask) -> Bool {
  0.0 <= @x < sheet_width and 0.0 <= @y < sheet_height and paper.has(@nearest_cell())
}

expect center_of(cell_at(3, 1)) == Point(1.75, 0.75)
expect Point(1.99, 0.5).nearest_cell() == cell_at(3, 1)
expect Point(-4.0, 900.0).nearest_cell() == cell_at(0, 359)
