// What every canvas on the page needs.
import browser
import math { tau }
import ../rules/point { Point }
import ./framing { Framing }

pub type Pen = CanvasRenderingContext2D

pub const ink = "#170f2e"
pub const cream = "#fdf1dc"
pub const dim = "#bcaed6"

// In CSS pixels.
pub fn size_of(element: HTMLCanvasElement) -> Point {
  Point(F64(element.client_width), F64(element.client_height))
}

// Wipes the canvas, gives it a pixel for each of the screen's, and returns a pen that draws in CSS
// pixels.
pub fn fresh_pen(element: HTMLCanvasElement) -> Pen {
  ratio = window.device_pixel_ratio
  pixels = size_of(element).times(ratio)
  (width, height) = (pixels.x.round().to_int_clamped(), pixels.y.round().to_int_clamped())
  if element.width != width { element.width = width }
  if element.height != height { element.height = height }

  pen = element.get_context("2d") else panic("the page's canvases are all 2D")
  pen.reset_transform()
  pen.clear_rect(0, 0, width, height)
  pen.scale(ratio, ratio)
  pen
}

// The same, but the pen draws in the paper's millimeters.
pub fn paper_pen(element: HTMLCanvasElement, frame: Framing) -> Pen {
  pen = fresh_pen(element)
  pen.translate(frame.origin.x, frame.origin.y)
  pen.scale(frame.scale, frame.scale)
  pen.line_join = :round
  pen.line_cap = :round
  pen
}

pub fn fill(pen: Pen, path: Path2D, color: Str) {
  pen.fill_style = color
  pen.fill(path, :nonzero)
}

pub fn stroke(pen: Pen, path: Path2D, color: Str, width: F64, dash: F64 = 0.0) {
  pen.save()
  if dash > 0.0 { pen.set_line_dash([dash, dash]) }
  pen.stroke_style = color
  pen.line_width = width
  pen.stroke(path)
  pen.restore()
}

pub fn segment(from: Point, to: Point) -> Path2D { Path2D("M{from.x} {from.y}L{to.x} {to.y}") }

pub fn circle(center: Point, radius: F64) -> Path2D {
  path = Path2D()
  path.arc(center.x, center.y, radius, 0, tau)
  path
}

// Writes words around a point, at the same size on the screen however large a `pixel` is.
pub fn write(pen: Pen, words: Str, at: Point, color: Str, pixel: F64, radians: F64 = 0.0) {
  pen.save()
  pen.translate(at.x, at.y)
  pen.rotate(radians)
  pen.scale(pixel, pixel)
  pen.font = "600 12px system-ui, sans-serif"
  pen.text_align = :center
  pen.text_baseline = :middle
  pen.fill_style = color
  pen.fill_text(words, 0, 0.5)
  pen.restore()
}
