// Hears presses before the controls do, wherever they land, and drops those that nobody meant.
import browser
import ./hand
import ./rules/point { Point }

// A finger's second tap can land much further from its first than a mouse's second click.
const double_tap_pixels = 48.0

// Whether the latest press is to do nothing more.
var is_void = false

// Where a dialog, a menu or a notice was last clicked, which may have closed it.
var clicked_above = Point(0.0, 0.0)

pub fn listen() {
  window.on_pointerdown(event => press(event), capture: true)
  window.on_touchstart(event => count_fingers(event), capture: true, passive: true)
  window.on_mousedown(event => if @is_void { drop(event) }, capture: true)
  window.on_click(event => click(event), capture: true)
}

fn press(event: browser.PointerEvent) {
  reach = if event.pointer_type == "mouse" { hand.double_press_pixels } else { double_tap_pixels }
  @is_void = expect_second_half.running
    and not is_above_page(event)
    and pixel_of(event).distance_to(@clicked_above) < reach
  if @is_void { drop(event) }
}

// This comes after the finger's pointerdown. Unlike that, it knows of a finger that's scrolling.
fn count_fingers(event: TouchEvent) {
  if event.touches.size < 2 { return }
  @is_void = true
  hand.meet_second_finger()
}

fn click(event: browser.PointerEvent) {
  if event.detail == 0 { return }  // A key made it.
  if @is_void {
    drop(event)
  } else if is_above_page(event) {
    @clicked_above = pixel_of(event)
    expect_second_half()
  }
}

// A busy page hears of a press late, so it's given a frame to catch up at each end of the wait.
action expect_second_half() {
  restart if running

  _ = await Window.next_frame()
  await sleep(500ms)
  _ = await Window.next_frame()
}

// A slider follows the touch itself. A listener that can stop that slows scrolling, so it's brief.
task guard_sliders {
  run while expect_second_half.running

  window.on_touchstart(event => if @is_void { drop(event) }, capture: true, passive: false)
}

// A backdrop counts as part of its dialog or menu.
fn is_above_page(event: Event) -> Bool {
  event.target_element?.closest("dialog, [popover]") is not none
}

fn pixel_of(event: browser.PointerEvent) -> Point { Point(event.client_x, event.client_y) }

fn drop(event: Event) {
  event.prevent_default()
  event.stop_immediate_propagation()
}
