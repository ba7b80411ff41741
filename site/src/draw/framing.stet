import ../rules/point { Point }

// Where paper lies on a canvas. Its top left corner is at `origin`, and a millimeter is `scale`
// pixels.
pub data Framing { canvas_size: Point, origin: Point, scale: F64 }

// Centers the paper, as large as it can be with `margin` pixels around it.
pub fn Framing.new(canvas_size: Point, paper_size: Point, margin: F64) -> Framing {
  room = Point(max(canvas_size.x - 2.0 * margin, 1.0), max(canvas_size.y - 2.0 * margin, 1.0))
  scale = min(room.x / paper_size.x, room.y / paper_size.y)
  Framing { canvas_size, origin: canvas_size.minus(paper_size.times(scale)).times(0.5), scale }
}

pub fn Framing.to_paper(self, pixel: Point) -> Point { pixel.minus(@origin).times(1.0 / @scale) }

// The size of a pixel, in millimeters.
pub fn Framing.pixel(self) -> F64 { 1.0 / @scale }

expect Framing(Point(400.0, 220.0), Point(50.0, 100.0), 10.0).to_paper(Point(250.0, 10.0))
  == Point(50.0, 0.0)
