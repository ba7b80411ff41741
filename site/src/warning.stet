// Times how long the warning of what would drop from the other banners has been on the screen. The
// bench and the report each have it, as an `.others-loss`, and either will do.
import browser
import ./others
import ./preview
import ./rules/planned_blow { Sighting }
import ./studio

var sighting: Sighting? = none

// The page may have been scrolled since the last frame.
pub fn seen() -> Sighting? {
  if is_in_sight() { @sighting } else { none }
}

task watch {
  restart on others.are_checked, preview.cut, studio.garland

  @sighting = none
  if others.losses.is_empty() { return }

  // A hidden tab gets no frames.
  document.on_visibilitychange(_ => @sighting = none)
  var was_in_sight = false
  loop {
    _ = await Window.next_frame()
    is_shown = is_in_sight()

    // What's drawn in one frame is only known to be on the screen at the next.
    if not (is_shown and was_in_sight) {
      @sighting = none
    } else if @sighting is none {
      @sighting = Sighting {
        string: studio.garland,
        cut: preview.cut,
        since: window.performance.now(),
      }
    }

    was_in_sight = is_shown
  }
}

fn is_in_sight() -> Bool { document.query_selector_all(".others-loss").any(can_be_read) }

// No corner of it is scrolled or zoomed off the screen, or covered.
fn can_be_read(words: Element) -> Bool {
  box = words.get_bounding_client_rect()
  screen = window.visual_viewport else panic("a page that's running has a viewport")
  (left, right, top, bottom) = (box.left + 2.0, box.right - 2.0, box.top + 2.0, box.bottom - 2.0)
  [(left, top), (right, top), (left, bottom), (right, bottom)].all(
    ((x, y)) => 0.0 <= x - screen.offset_left <= screen.width
      and 0.0 <= y - screen.offset_top <= screen.height
      and words.contains(document.element_from_point(x, y))
  )
}

pub action bring_into_view() {
  restart if running

  await next_draw()
  if is_in_sight() { return }

  // With the whole bench showing, the warning is clear of the notice.
  Window.scroll_into_view("bench-panel")
  Window.scroll_into_view("bench-loss")
}
