// Draws the chisel over the packet, with the knobs that turn and size it.
import browser
import ../grip
import ../rules/chisel { Chisel }
import ../rules/outline { path_data }
import ../rules/point { Point }
import ./canvas { Pen, circle, cream, fill, ink, segment, stroke }
import ./framing { Framing }

// These are SVG paths, in pixels from a knob's center.
const turn_icon = "M5 1A5 5 0 1 1 3.5 -3.5L5 -2M5 -6V-2H1"
const size_icon = "M-4 4L4 -4M0 -4H4V0M-4 0V4H0"

pub fn draw_chisel(pen: Pen, held: Chisel, frame: Framing) {
  pixel = frame.pixel()
  blade = Path2D(path_data([held.outline()]))
  fill(pen, blade, "#dfe6f533")
  stroke(pen, blade, ink, 3.5 * pixel)
  stroke(pen, blade, "#ffffff", 1.5 * pixel)

  draw_knob(pen, held.at, grip.turn_knob(held, frame), turn_icon, pixel)
  draw_knob(pen, held.at, grip.size_knob(held, frame), size_icon, pixel)
  fill(pen, circle(held.at, 5.5 * pixel), ink)
  fill(pen, circle(held.at, 4.0 * pixel), cream)
}

fn draw_knob(pen: Pen, hub: Point, at: Point, icon: Str, pixel: F64) {
  stroke(pen, segment(hub, at), "#ffffffaa", pixel, dash: 3.0 * pixel)
  fill(pen, circle(at, 13.0 * pixel), ink)
  fill(pen, circle(at, 11.5 * pixel), cream)
  pen.save()
  pen.translate(at.x, at.y)
  pen.scale(pixel, pixel)
  stroke(pen, Path2D(icon), ink, 1.7)
  pen.restore()
}
