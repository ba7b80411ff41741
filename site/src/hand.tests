import test_tabs { BrowserTab, css, wait }
import ./steps {
  Screen, cut_button, every_switch, findings, hold_at, just_past_double_press, on_bench, open_page,
  past_double_press, phone, point_to, rest_finger_at, scroll_to, settings, start_drag, take_chisel,
  tap_at, touch_at,
}

with test_tabs

// An upright straight chisel, 20 mm long, at (50, 70).
fn with_straight_chisel() -> BrowserTab {
  tab = open_page()
  take_chisel(tab, "Straight", 20)
  tap_at(tab, 50.0, 70.0)
  wait(past_double_press)
  tab
}

fn is_blade_at(tab: BrowserTab, x: F64, y: F64) -> Bool {
  point_to(tab, x, y)
  tab.attribute(css("#bench"), "class") == "over-blade"
}

fn drag(tab: BrowserTab, from: (F64, F64), to: (F64, F64)) {
  start_drag(tab, from, to)
  tab.pointer_up()
}

test "a chisel is dragged by wherever it's held, and stays when it's let go" {
  set_time_limit(120s)
  tab = with_straight_chisel()
  drag(tab, (50.0, 78.0), (30.0, 58.0))
  expect not is_blade_at(tab, 50.0, 70.0) and not is_blade_at(tab, 30.0, 74.0)
  expect is_blade_at(tab, 30.0, 42.0)
  expect tab.is_disabled("Undo")  // Letting go doesn't cut.
}

test "one knob turns the chisel, and the other sizes it" {
  set_time_limit(120s)
  tab = with_straight_chisel()
  drag(tab, (50.0, 53.0), (70.0, 70.0))
  drag(tab, (33.0, 70.0), (28.0, 70.0))
  expect tab.texts(css(".reading"))[..2] == ["30 mm", "90°"]
}

test "a chisel that's dragged off the bench stops at the packet's side" {
  set_time_limit(120s)
  tab = with_straight_chisel()
  drag(tab, (50.0, 70.0), (-40.0, 70.0))
  expect is_blade_at(tab, 0.0, 70.0)
}

test "a second finger is ignored, and an interrupted drag puts the chisel back" {
  set_time_limit(120s)
  tab = with_straight_chisel()
  (x, y) = on_bench(tab, 50.0, 53.0)
  tab.finger_down(css("#bench"), x, y)
  tab.finger_down(css("#bench"), x - 90.0, y, finger: 2)
  tab.finger_move(css("#bench"), x - 90.0, y + 60.0, finger: 2)
  tab.finger_up(finger: 2)
  expect tab.texts(css(".reading"))[..2] == ["20 mm", "0°"]
  tab.finger_move(css("#bench"), x + 80.0, on_bench(tab, 50.0, 70.0).1)
  expect tab.texts(css(".reading"))[..2] == ["20 mm", "90°"]
  tab.cancel_touch()
  expect tab.texts(css(".reading"))[..2] == ["20 mm", "0°"]
}

test "a key turns a chisel that's being dragged, and Escape puts it back" {
  set_time_limit(120s)
  tab = with_straight_chisel()
  start_drag(tab, (50.0, 70.0), (40.0, 70.0))
  tab.press("r")
  point_to(tab, 30.0, 70.0)
  expect tab.texts(css(".reading"))[1] == "15°"
  tab.press("escape")
  tab.pointer_up()
  expect is_blade_at(tab, 50.0, 78.0) and tab.is_disabled("Undo")
}

test "Escape from a drag brings back the tool that was picked up, though another has been picked" {
  set_time_limit(120s)
  tab = with_straight_chisel()
  start_drag(tab, (50.0, 70.0), (40.0, 70.0))
  tab.press_in(each("Words", "Petal"), "enter")
  expect not settings(tab).contains("Straight")
  tab.press_in(css("#bench"), "escape")
  tab.pointer_up()
  expect settings(tab) == "Rosette, Straight, 20 mm, 0°, 2 mm" and is_blade_at(tab, 50.0, 78.0)
}

test "the wheel turns the chisel only when it's near" {
  set_time_limit(120s)
  tab = with_straight_chisel()
  tap_at(tab, 20.0, 85.0)
  tab.scroll_by(css("#bench"), 0.0, -100.0)
  tap_at(tab, 60.0, 50.0)
  tab.scroll_by(css("#bench"), 0.0, -100.0)
  expect tab.texts(css(".reading"))[1] == "355°"
}

test "a chisel that's picked up, turned by a key and let go doesn't cut" {
  set_time_limit(120s)
  tab = open_page()
  hold_at(tab, 89.0, 83.0)
  tab.press("r")
  tab.pointer_up()
  expect tab.texts(css(".reading"))[1] == "218°" and tab.is_disabled("Undo")
}

test "whatever is done while the chisel is held, letting go changes nothing, and a new tap cuts" {
  set_time_limit(240s)
  tab = open_page()
  tab.click("Green")
  tap_at(tab, 60.0, 48.0)  // The wheel is turned here, at the bench's middle.
  wait(past_double_press)
  hold_at(tab, 60.0, 48.0)
  match each("wheel", "shift+r", "]", "left", "b", "ctrl+z") {
    "wheel" => tab.scroll_by(css("#bench"), 0.0, 100.0)
    key => tab.press(key)
  }

  before = tab.stored(:local, "garland")
  tab.pointer_up()
  is_unchanged = tab.stored(:local, "garland") == before
  expect is_unchanged

  wait(past_double_press)
  tap_at(tab, 60.0, 48.0)
  expect tab.is_disabled("Cut")
}

test "a pinch with one finger resting on the chisel doesn't cut, and a tap after it does" {
  set_time_limit(120s)
  tab = open_page(screen: phone)
  if each(false, true) { tab.click(every_switch) }
  scroll_to(tab, 0.0)
  wait(past_double_press)
  (x, y) = on_bench(tab, 89.0, 83.0)
  tab.finger_down(css("#bench"), x, y)
  tab.finger_down(css("#bench"), x - 60.0, y - 40.0, finger: 2)
  wait(500ms)
  tab.finger_move(css("#bench"), x - 150.0, y - 103.0, finger: 2)
  tab.finger_up(finger: 2)
  tab.finger_up()
  expect tab.is_disabled("Undo")
  wait(past_double_press)
  touch_at(tab, 89.0, 83.0)
  expect tab.is_enabled("Undo")
}

test "no touch of two fingers cuts or leaves a bridge, wherever they land and in whatever order" {
  set_time_limit(240s)
  tab = open_page(screen: Screen { ..phone, height: 1100 })
  (hub, bridge) = (on_bench(tab, 89.0, 83.0), on_bench(tab, 70.5, 75.5))
  (bench, report) = (css("#bench"), css(".report"))
  (panel, button) = (tab.bounding_box(report), tab.bounding_box("Leave bridge 1"))
  offer = (button.x - panel.x + 20.0, button.y - panel.y + 15.0)
  before = findings(tab)
  for rests in [(bench, hub), (bench, bridge), (cut_button, (20.0, 20.0)), (report, offer)] {
    for other in [(bench, on_bench(tab, 20.0, 50.0)), (css("#opened"), (50.0, 50.0))] {
      for (lands_first, lifts_first) in [(1, 1), (1, 2), (2, 1), (2, 2)] {
        for finger in [lands_first, 3 - lands_first] {
          (target, (x, y)) = if finger == 1 { rests } else { other }
          tab.finger_down(target, x, y, finger: finger)
        }

        // Sliding outside the bench hands the touch to the browser, so half of them keep still.
        (target, (x, y)) = other
        if lands_first != lifts_first { tab.finger_move(target, x - 30.0, y, finger: 2) }
        for finger in [lifts_first, 3 - lifts_first] { tab.finger_up(finger: finger) }
        expect tab.is_disabled("Undo") and findings(tab) == before
        wait(just_past_double_press)
      }
    }
  }
}

test "a pinch that begins on bare paper leaves the chisel and its bridge where they were" {
  set_time_limit(120s)
  tab = open_page(screen: phone)
  touch_at(tab, 70.5, 75.5)
  wait(past_double_press)
  rest_finger_at(tab, 40.0, 60.0)
  rest_finger_at(tab, 89.0, 83.0, finger: 2)
  (x, y) = on_bench(tab, 40.0, 60.0)
  tab.finger_move(css("#bench"), x - 90.0, y - 63.0)
  for finger in [1, 2] { tab.finger_up(finger: finger) }
  expect tab.is_disabled("Undo") and tab.is_visible("Take back")
  wait(past_double_press)
  touch_at(tab, 89.0, 83.0)
  expect tab.is_enabled("Undo")
}
