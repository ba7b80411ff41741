// Draws the tool over the packet, with the knobs that turn and size it.
import browser
import ../grip
import ../rules/outline { path_data }
import ../rules/point { Point }
import ../rules/stencil { Stencil }
import ../rules/tool { Tool }
import ./canvas { Pen, circle, cream, fill, ink, segment, stroke }
import ./framing { Framing }

// These are SVG paths, in pixels from a knob's center.
const turn_icon = "M5 1A5 5 0 1 1 3.5 -3.5L5 -2M5 -6V-2H1"
const size_icon = "M-4 4L4 -4M0 -4H4V0M-4 0V4H0"

pub fn draw_tool(pen: Pen, held: Tool, frame: Framing) {
  (pixel, hub) = (frame.pixel(), held.pose().at)
  match held {
    :chisel(chisel) => {
      blade = Path2D(path_data([chisel.outline()]))
      fill(pen, blade, "#dfe6f533")
      stroke(pen, blade, ink, 3.5 * pixel)
      stroke(pen, blade, "#ffffff", 1.5 * pixel)
    }
    :words(placed) =>
      stroke(pen, Path2D(path_data([placed.box()])), "#ffffffaa", pixel, dash: 3.0 * pixel)
  }

  draw_knob(pen, hub, grip.turn_knob(held, frame), turn_icon, pixel)
  draw_knob(pen, hub, grip.size_knob(held, frame), size_icon, pixel)
  fill(pen, circle(hub, 5.5 * pixel), ink)
  fill(pen, circle(hub, 4.0 * pixel), cream)
}

// This goes on the bare bench, so that words show faintly wherever there's no paper to cut.
pub fn draw_shadow(pen: Pen, words: Stencil) {
  pen.save()
  pen.stroke_style = "#3d3560"
  for line in words.cut { trace_line(pen, line.points, line.radius) }
  pen.global_composite_operation = :destination_out
  for line in words.spared { trace_line(pen, line.points, line.radius) }
  pen.restore()
}

fn trace_line(pen: Pen, points: [Point], radius: F64) {
  pen.begin_path()
  for at in points { pen.line_to(at.x, at.y) }
  pen.line_width = 2.0 * radius
  pen.stroke()
}

fn draw_knob(pen: Pen, hub: Point, at: Point, icon: Str, pixel: F64) {
  stroke(pen, segment(hub, at), "#ffffffaa", pixel, dash: 3.0 * pixel)
  fill(pen, circle(at, 13.0 * pixel), ink)
  fill(pen, circle(at, 11.5 * pixel), cream)
  pen.save()
  pen.translate(at.x, at.y)
  pen.scale(pixel, pixel)
  stroke(pen, Path2D(icon), ink, 1.7)
  pen.restore()
}
