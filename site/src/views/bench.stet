// The canvas where the folded packet lies.
import browser
import icons
import ../aim
import ../draw/marks
import ../draw/packet
import ../draw/tool { draw_shadow, draw_tool }
import ../hand
import ../keys
import ../others
import ../preview
import ../studio
import ./area { area_of }
import ./bin { Bin }
import ./easel { Painting, easel }
import ./icon_button { IconButton }

fn draw(painting: Painting) {
  Painting { pen, frame, scene } = painting
  (way, pixel) = (scene.fold, frame.pixel())
  if aim.tool is :words(placed) { draw_shadow(pen, placed.stencil) }
  packet.draw_paper(pen, way, Path2D(scene.sheet_path), scene.tissue.color)
  packet.label_sides(pen, way, pixel)
  (loose, chips) = (Path2D(scene.loose_path), Path2D(scene.chips_path))
  spared = Path2D(scene.offers_path)
  packet.in_each_layer(pen, way, () => {
    marks.draw_loose(pen, loose, pixel)
    marks.draw_chips(pen, chips, pixel)
    marks.draw_offers(pen, spared, pixel)
  })

  packet.in_each_layer(pen, way, () => marks.dot_necks(pen, scene.old_necks, pixel))
  packet.in_each_layer(pen, way, () => marks.paint_necks(pen, scene.new_necks))
  draw_tool(pen, aim.tool, frame)

  // This cut's necks are beside the blade, so the chisel would hide their rings.
  packet.in_each_layer(pen, way, () => marks.ring_necks(pen, scene.new_necks, pixel))
  marks.number_offers(pen, preview.offers, pixel)
}

pub view Bench() {
  live board = easel(aim.folding.size(), 36.0, aim.tool, on.paint: draw(value))

  <section id="bench-panel" class="bench panel">
    <header>
      <h2>
        "On the bench " <small>{aim.folding.layer_count().with_noun("layer", "layers")}</small>
      </h2>
      <IconButton
        label="Undo"
        icon={icons.undo_2}
        disabled={not studio.can_undo}
        on.click={studio.undo()}
      />
      <IconButton
        label="Redo"
        icon={icons.redo_2}
        disabled={not studio.can_redo}
        on.click={studio.redo()}
      />
      <Bin/>
    </header>
    <div class="board">
      <canvas
        id="bench"
        role="application"
        tabindex="0"
        aria-label="The folded paper. The arrows move the chisel, R turns it, and Enter cuts."
        class="over-{hand.part_under.name}"
        on.mount={@board.mount(element)}
        on.pointerdown={hand.press(event, @board.frame)}
        on.pointermove={hand.move(event, @board.frame)}
        on.pointerup={hand.lift(event, @board.frame)}
        on.wheel={hand.roll(event, @board.frame)}
        on.keydown={keys.press(event, keys.bench_commands)}
        on.pointercancel={hand.cancel()}
      ></canvas>
    </div>
    if others.are_cut_too { <BlowWarning/> } else { <Hint/> }
  </section>
}

view Hint() {
  <p class="hint">
    match aim.tool {
      :chisel(_) => "Drag the chisel, turn and size it by its knobs, then tap it to cut."
      :words(_) => "Drag the words, turn and size them by their knobs, then tap to cut."
    }
  </p>
}

// The report can be off the screen while the chisel is on it.
view BlowWarning() {
  <p class="hint blow">
    <strong>"The blow cuts every banner. "</strong>
    match others.verdict {
      :unchecked => <span>"The others aren't checked yet."</span>
      :nothing_drops => <span>"Nothing will drop from the others."</span>
      :drops(banners, area) => {
        <span id="bench-loss" class="others-loss">
          "{area_of(area)} will drop from {banners.with_noun("other", "others")}."
        </span>
      }
    }
  </p>
}
