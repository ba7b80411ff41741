// The sheet opened out, as it would be after the cut.
import browser
import ../draw/marks
import ../draw/packet
import ../draw/scraps { draw_falling }
import ../falling
import ../rules/point { Point, sheet_height, sheet_width }
import ./easel { Painting, easel }

fn draw(painting: Painting) {
  Painting { pen, frame, scene } = painting
  pixel = frame.pixel()
  packet.draw_sheet(pen, Path2D(scene.sheet_path), scene.tissue.color)
  packet.draw_hanging_edge(pen, sheet_width, pixel)
  packet.draw_border(pen, scene.fold, pixel)
  marks.draw_loose(pen, Path2D(scene.loose_path), pixel)
  marks.draw_chips(pen, Path2D(scene.chips_path), pixel)
  marks.draw_offers(pen, Path2D(scene.offers_path), pixel)
  marks.dot_necks(pen, scene.old_necks, pixel)
  marks.paint_necks(pen, scene.new_necks)
  marks.ring_necks(pen, scene.new_necks, pixel)
  if falling.fall is some(fall) {
    draw_falling(pen, fall.freed, fall.tissue.color, fall.seconds, pixel)
  }
}

pub view Opened() {
  live board = easel(Point(sheet_width, sheet_height), 12.0, falling.fall, on.paint: draw(value))

  <section class="opened panel">
    <h2>"Opened out " <small>"with this cut"</small></h2>
    <canvas
      id="opened"
      role="img"
      aria-label="The open sheet, with this cut marked"
      on.mount={@board.mount(element)}
    ></canvas>
  </section>
}
