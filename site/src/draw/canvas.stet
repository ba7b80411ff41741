// What every canvas on the page needs.
import browser
import ../rules/point { Point }

pub type Pen = CanvasRenderingContext2D

// In CSS pixels.
pub fn size_of(element: HTMLCanvasElement) -> Point {
  Point(F64(element.client_width), F64(element.client_height))
}

// Wipes the canvas, gives it a pixel for each of the screen's, and returns a pen that draws in CSS
// pixels.
pub fn fresh_pen(element: HTMLCanvasElement) -> Pen {
  ratio = window.device_pixel_ratio
  pixels = size_of(element).times(ratio)
  (width, height) = (pixels.x.round().to_int_clamped(), pixels.y.round().to_int_clamped())
  if element.width != width { element.width = width }
  if element.height != height { element.height = height }

  pen = element.get_context("2d") else panic("the page's canvases are all 2D")
  pen.reset_transform()
  pen.clear_rect(0, 0, width, height)
  pen.scale(ratio, ratio)
  pen
}
