// The sheet opened out, as it would be after the cut.
import browser
import ../aim
import ../draw/canvas { Pen }
import ../draw/framing { Framing }
import ../draw/marks
import ../draw/packet
import ../draw/scraps { draw_falling }
import ../falling
import ../preview
import ../rules/point { Point, sheet_height, sheet_width }
import ../studio

var size = Point(0.0, 0.0)
live frame = Framing(@size, Point(sheet_width, sheet_height), 12.0)

task repaint {
  restart on @frame,
    falling.fall,
    studio.sheet_path,
    studio.tissue,
    aim.folding,
    preview.chips_path,
    preview.new_necks,
    preview.marked_old_necks,
    preview.offers_path

  await next_draw()
  draw(canvas.paper_pen(document.element("canvas#opened"), @frame), @frame.pixel())
}

fn draw(pen: Pen, pixel: F64) {
  packet.draw_sheet(pen, Path2D(studio.sheet_path), studio.tissue.color)
  packet.draw_hanging_edge(pen, sheet_width, pixel)
  packet.draw_border(pen, aim.folding, pixel)
  marks.draw_loose(pen, Path2D(preview.loose_path), pixel)
  marks.draw_chips(pen, Path2D(preview.chips_path), pixel)
  marks.draw_offers(pen, Path2D(preview.offers_path), pixel)
  marks.dot_necks(pen, preview.marked_old_necks, pixel)
  marks.paint_necks(pen, preview.new_necks)
  marks.ring_necks(pen, preview.new_necks, pixel)
  if falling.fall is some(fall) {
    draw_falling(pen, fall.freed, fall.tissue.color, fall.seconds, pixel)
  }
}

fn follow_size(element: HTMLCanvasElement) {
  ResizeObserver(_ => @size = canvas.size_of(element)).observe(element)
}

pub view Opened() {
  <section class="opened panel">
    <h2>"Opened out " <small>"with this cut"</small></h2>
    <canvas
      id="opened"
      role="img"
      aria-label="The open sheet, with this cut marked"
      on.mount={follow_size(element)}
    ></canvas>
  </section>
}
