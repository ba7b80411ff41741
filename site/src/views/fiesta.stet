// Shows the banners over a town square, filling the window.
import browser
import icons { Icon }
import widgets/dialog { Dialog }
import ../draw/canvas { fresh_pen, size_of }
import ../draw/plaza
import ../rules/point { Point }
import ../studio
import ./sky

pub view Fiesta(on.close) {
  <Dialog class="fiesta" aria-label="Fiesta" on.close={on.close()}>
    <canvas aria-hidden="true" on.mount={keep_town_drawn(element)}></canvas>
    <canvas
      id="strings"
      role="img"
      aria-label="Your banners, strung across a town square at dusk"
      on.mount={await animate(element)}
    ></canvas>
    <button on.click={on.close()}><Icon name={icons.arrow_left}/>"Back to the bench"</button>
  </Dialog>
}

fn keep_town_drawn(element: HTMLCanvasElement) {
  ResizeObserver(_ => plaza.draw_town(fresh_pen(element), size_of(element))).observe(element)
}

fn animate(element: HTMLCanvasElement) {
  var last_scene: (Point, F64)? = none
  loop {
    _ = await Window.next_frame()
    size = size_of(element)
    if last_scene == (size, sky.wind_seconds) { continue }
    last_scene = (size, sky.wind_seconds)
    plaza.draw_strings(
      fresh_pen(element),
      size,
      sky.sprites,
      studio.garland.chosen_at,
      sky.wind_seconds,
    )
  }
}
