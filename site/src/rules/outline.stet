// Turns a set of cells into smooth outlines. Every picture of paper is drawn from these, so what's
// shown and printed is what the rules worked on, to within a quarter of a millimeter.
import ./grid { Cell, Mask, cell_at, cell_count, cells_per_mm, columns, rows }
import ./point { Point, center_of }
import ./polygon { Polygon }

// Smoothing only slides a point straight in or out, and by under half a cell. So an outline never
// passes a cell's center, and can't close a cut or part a neck.
const most_drift = 0.4 / cells_per_mm

// A point that's within this many millimeters of a straight line isn't worth drawing.
const flatness = 0.02

// A place where a cell in the set meets one that isn't.
pub data Edge { cell: Cell, at: Point, outward: Point }

// These are east, south, west and north, so the next one is a turn to the right.
const headings = [(1, 0), (0, 1), (-1, 0), (0, -1)]

// One loop for each piece, which runs clockwise, and one for each hole, which runs the other way.
pub fn trace_loops(mask: Mask) -> List<List<Edge>> {
  var loops = List<List<Edge>>(), is_top_traced = Mask.empty()
  for cell in 0..cell_count {
    if mask.has(cell)
        and (cell < columns or not mask.has(cell - columns))
        and not is_top_traced.has(cell) {
      loops.push(walk_around(mask, cell, edit is_top_traced))
    }
  }

  loops
}

// Sets off east along the top of a cell, and keeps the set on its right until it's back.
fn walk_around(mask: Mask, start: Cell, edit is_top_traced: Mask) -> List<Edge> {
  var edges = List<Edge>(), cell = start, heading = 0
  loop {
    (dx, dy) = headings[heading]
    if heading == 0 { is_top_traced.add(cell) }
    outward = Point(F64(dy), F64(-dx))
    edges.push(Edge { cell, at: center_of(cell).plus(outward.times(0.5 / cells_per_mm)), outward })

    (column, row) = (cell % columns + dx, cell / columns + dy)
    if not is_in(mask, column, row) {
      heading = (heading + 1) % 4
    } else if is_in(mask, column + dy, row - dx) {
      cell = cell_at(column + dy, row - dx)
      heading = (heading + 3) % 4
    } else {
      cell = cell_at(column, row)
    }

    if cell == start and heading == 0 { return edges }
  }
}

fn is_in(mask: Mask, column: Int, row: Int) -> Bool {
  0 <= column < columns and 0 <= row < rows and mask.has(cell_at(column, row))
}

// Slides each point toward a smooth curve through its neighbors.
fn smoothed(take edges: List<Edge>) -> List<Edge> {
  once = averaged(averaged(edges.map(edge => edge.at)))
  twice = averaged(averaged(once))
  for i, edit edge in edges {
    // Averaging shrinks a curve. Averaging again shows by how much, and that's added back.
    on_curve = twice[i].toward(once[i], 2.0)
    ahead = once[(i + 1) % once.size].minus(once[(i + once.size - 1) % once.size])
    slide = on_curve.minus(edge.at).cross(ahead) / edge.outward.cross(ahead)
    if is_on_border(edge.at) or not slide.is_finite() { continue }
    edge.at = edge.at.plus(edge.outward.times(slide.clamp(-most_drift, most_drift)))
  }

  edges
}

fn is_on_border(at: Point) -> Bool {
  not (0.0 < at.x < point.sheet_width and 0.0 < at.y < point.sheet_height)
}

fn averaged(points: [Point]) -> List<Point> {
  List.filled_by(points.size, i => {
    var x = 0.0, y = 0.0
    for offset in -2..=2 {
      near = points[(i + points.size + offset) % points.size]
      x += near.x
      y += near.y
    }

    Point(x / 5.0, y / 5.0)
  })
}

// Leaves out the points along each straight stretch.
fn simplified(edges: [Edge]) -> Polygon {
  var corners: Polygon = [edges[0].at], last = 0
  for i in 2..edges.size {
    ahead = edges[last + 1].at.minus(edges[last].at)
    if ahead.cross(edges[i].at.minus(edges[last].at)).abs() > flatness * ahead.length() {
      last = i - 1
      corners.push(edges[last].at)
    }
  }

  corners.push(edges[edges.size - 1].at)
  corners
}

pub fn to_polygon(edges: [Edge]) -> Polygon { simplified(smoothed(edges)) }

pub fn outlines_of(mask: Mask) -> List<Polygon> {
  trace_loops(mask).map(edges => to_polygon(edges))
}

pub fn path_of(mask: Mask) -> Text { path_data(outlines_of(mask)) }

// The outlines in SVG's notation for a path, which a canvas takes too.
pub fn path_data(polygons: [Polygon]) -> Text {
  var path = ""
  for corners in polygons {
    for i, corner in corners {
      path.add("{if i == 0 { "M" } else { "L" }}{corner.x.round_to(2)} {corner.y.round_to(2)}")
    }

    path.add("Z")
  }

  path
}
