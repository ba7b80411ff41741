// The line that a round pen leaves. Letters, ties and windows are all drawn with these.
import ./grid { cell_at, cells_per_mm, columns, rows, Cell }
import ./point { Point }

pub data Stroke { points: List<Point>, radius: F64 } where points.size >= 2

const steps_per_curve = 12

// Reads SVG's notation for a path, of which it knows M, L and C. Each M begins a stroke.
pub fn strokes_of(path: Str, radius: F64) -> List<Stroke> {
  path.split('M').list()[1..].map(part => {
    var points = List<Point>()
    for command in part.replace("L", ",").replace("C", ",").split(',') {
      numbers = command.words().list().map(word => word.to_float() else panic("a path has numbers"))
      match numbers {
        [x, y] => points.push(Point(x, y))
        [x1, y1, x2, y2, x, y] => {
          from = points[points.size - 1]
          for step in 1..=steps_per_curve {
            share = F64(step) / F64(steps_per_curve)
            points.push(on_curve([from, Point(x1, y1), Point(x2, y2), Point(x, y)], share))
          }
        }
        else => panic("a line takes one point, and a curve three")
      }
    }

    Stroke { points, radius }
  })
}

fn on_curve(controls: [Point; 4], share: F64) -> Point {
  inner = List.filled_by(3, i => controls[i].toward(controls[i + 1], share))
  inner[0].toward(inner[1], share).toward(inner[1].toward(inner[2], share), share)
}

pub fn Stroke.moved_by(self, offset: Point) -> Stroke {
  Stroke { ..self, points: @points.map(at => at.plus(offset)) }
}

pub fn moved(strokes: [Stroke], offset: Point) -> List<Stroke> {
  strokes.map(line => line.moved_by(offset))
}

pub fn Stroke.times(self, factor: F64) -> Stroke {
  Stroke { points: @points.map(at => at.times(factor)), radius: @radius * factor }
}

pub fn Stroke.turned(self, radians: F64) -> Stroke {
  Stroke { ..self, points: @points.map(at => at.turned(radians)) }
}

// How far the ink goes in a direction, whose length is 1.
pub fn reach_of(strokes: [Stroke], direction: Point) -> F64 {
  var reach = -F64.infinity()
  for line in strokes {
    for at in line.points { reach = max(reach, at.dot(direction) + line.radius) }
  }

  reach
}

// A stretch of a level line.
pub data Span { left: F64, right: F64 }

const no_span = Span { left: F64.infinity(), right: -F64.infinity() }

pub fn Span.is_empty(self) -> Bool { @left > @right }

fn Span.take_in(edit self, left: F64, right: F64) {
  @left = min(@left, left)
  @right = max(@right, right)
}

// From the first ink on a level line to the last.
pub fn span_at(strokes: [Stroke], y: F64) -> Span {
  var whole = no_span
  for line in strokes {
    for i in 1..line.points.size {
      part = segment_span(line.points[i - 1], line.points[i], line.radius, y)
      whole.take_in(part.left, part.right)
    }
  }

  whole
}

// One straight part of a stroke is convex, so it's enough to look at its round ends and its sides.
fn segment_span(from: Point, to: Point, radius: F64, y: F64) -> Span {
  var span = no_span
  for end in [from, to] {
    squared = radius * radius - (y - end.y) * (y - end.y)
    if squared >= 0.0 { span.take_in(end.x - squared.sqrt(), end.x + squared.sqrt()) }
  }

  if from.y == to.y { return span }
  (dx, dy) = (to.x - from.x, to.y - from.y)
  aside = radius / (dx * dx + dy * dy).sqrt()
  for side in [aside, -aside] {
    share = (y - from.y - side * dx) / dy
    x = from.x - side * dy + share * dx
    if 0.0 <= share <= 1.0 { span.take_in(x, x) }
  }

  span
}

// Visits the cells whose centers are inked, some more than once. Any part that's off the sheet is
// left out.
pub fn each_cell(strokes: [Stroke], visit: fn(Cell)) {
  for line in strokes {
    for i in 1..line.points.size {
      (from, to) = (line.points[i - 1], line.points[i])
      (top, bottom) = (min(from.y, to.y) - line.radius, max(from.y, to.y) + line.radius)
      for row in first_past(top, rows)..first_past(bottom, rows) {
        span = segment_span(from, to, line.radius, (F64(row) + 0.5) / cells_per_mm)
        for column in first_past(span.left, columns)..first_past(span.right, columns) {
          visit(cell_at(column, row))
        }
      }
    }
  }
}

// The first of `count` rows or columns whose center is at this position or beyond.
fn first_past(position: F64, count: Int) -> Int {
  (position * cells_per_mm - 0.5).ceil().to_int_clamped(0, count)
}
