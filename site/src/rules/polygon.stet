import ./grid { Cell, cell_at, cells_per_mm, columns, rows }
import ./point { Point }

// A closed shape, as its corners in order.
pub type Polygon = List<Point>

// The cells whose centers are inside. Any part that's off the sheet is left out.
pub fn cells_inside(polygon: [Point]) -> List<Cell> {
  var cells = List<Cell>()
  for row in 0..rows {
    edges = crossings(polygon, (F64(row) + 0.5) / cells_per_mm)
    for i in 1..edges.size by 2 {
      for column in edges[i - 1]..edges[i] { cells.push(cell_at(column, row)) }
    }
  }

  cells
}

// For each place where the outline crosses a level line, the first column to its right.
fn crossings(polygon: [Point], y: F64) -> List<Int> {
  var found = List<Int>()
  for i, from in polygon {
    to = polygon[(i + 1) % polygon.size]
    if (from.y <= y) == (to.y <= y) { continue }
    x = from.toward(to, (y - from.y) / (to.y - from.y)).x
    found.push((x * cells_per_mm - 0.5).ceil().to_int_clamped(0, columns))
  }

  found.sorted()
}

pub fn rectangle(left: F64, top: F64, right: F64, bottom: F64) -> Polygon {
  [Point(left, top), Point(right, top), Point(right, bottom), Point(left, bottom)]
}

expect cells_inside(rectangle(1.0, 1.0, 2.0, 1.5)) == [cell_at(2, 2), cell_at(3, 2)]
expect cells_inside(rectangle(-9.0, -9.0, 0.5, 0.5)) == [cell_at(0, 0)]
expect cells_inside(rectangle(-9.0, -9.0, 999.0, 999.0)).size == 480 * 360
