// Hears presses before the controls do, wherever they land, and drops those that nobody meant.
import browser
import ./hand

// Whether the latest press is to do nothing more.
var is_void = false

pub fn listen() {
  window.on_pointerdown(_ => @is_void = false, capture: true)
  window.on_touchstart(event => count_fingers(event), capture: true, passive: true)

  // A click that a key makes has a count of 0.
  window.on_click(event => if @is_void and event.detail > 0 { drop(event) }, capture: true)
}

// This comes after the finger's pointerdown. Unlike that, it knows of a finger that's scrolling.
fn count_fingers(event: TouchEvent) {
  if event.touches.size < 2 { return }
  @is_void = true
  hand.meet_second_finger()
}

fn drop(event: Event) {
  event.prevent_default()
  event.stop_immediate_propagation()
}
