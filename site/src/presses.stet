// Hears presses before the controls do, wherever they land, and drops those that nobody meant.
import browser
import ./double_press
import ./hand
import ./rules/point { Point }

// Whether the latest press is to do nothing more.
var is_void = false

pub fn listen() {
  window.on_pointerdown(event => press(event), capture: true)
  window.on_touchstart(event => count_fingers(event), capture: true, passive: true)
  window.on_mousedown(event => if @is_void { drop(event) }, capture: true)
  window.on_click(event => click(event), capture: true)
}

fn press(event: browser.PointerEvent) {
  @is_void = double_press.follows_click_above(pixel_of(event), event.pointer_type == "mouse")
    and not is_above_page(event)
  if @is_void { drop(event) }
}

// This comes after the finger's pointerdown. Unlike that, it knows of a finger that's scrolling.
fn count_fingers(event: TouchEvent) {
  if event.touches.size < 2 { return }
  @is_void = true
  hand.meet_second_finger()
}

fn click(event: browser.PointerEvent) {
  if event.detail == 0 { return }  // A key made it.
  if @is_void {
    drop(event)
  } else if is_above_page(event) {
    double_press.note_click_above(pixel_of(event))
  }
}

// A slider follows the touch itself. A listener that can stop that slows scrolling, so it's brief.
task guard_sliders {
  run while double_press.may_follow_click_above

  window.on_touchstart(event => if @is_void { drop(event) }, capture: true, passive: false)
}

// A backdrop counts as part of its dialog or menu.
fn is_above_page(event: Event) -> Bool {
  event.target_element?.closest("dialog, [popover]") is not none
}

fn pixel_of(event: browser.PointerEvent) -> Point { Point(event.client_x, event.client_y) }

fn drop(event: Event) {
  event.prevent_default()
  event.stop_immediate_propagation()
}
