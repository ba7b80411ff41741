import test_tabs { css, wait }
import ./steps { Screen, narrow_window, on_bench, open_page, point_to, touch_pixel }

with test_tabs

test "a double click on a bridge leaves it, and doesn't cut" {
  set_time_limit(120s)
  tab = open_page()
  point_to(tab, 70.5, 75.5)
  tab.double_click(css("#bench"))
  expect tab.is_disabled("Undo") and tab.is_visible("Take back")
}

test "anywhere on the bench, a double tap does just what one tap does" {
  set_time_limit(240s)

  // These are bare paper, the edge of the bridge's number, the hub and a knob.
  (x, y) = each((50.0, 70.0), (65.0, 74.0), (89.0, 83.0), (102.0, 52.0))
  tab = open_page(screen: Screen { ..narrow_window, pixel_ratio: 1.0 })
  (left, top) = on_bench(tab, x, y)
  var screens = List<Text>()
  for wobble in [0.0, 3.0] {
    touch_pixel(tab, css("#bench"), left - wobble, top)
    wait(200ms)
    screens.push(tab.screen())
  }

  is_unchanged = screens[0] == screens[1]
  expect is_unchanged
}

test "a double click on an offer doesn't take the bridge back" {
  set_time_limit(120s)
  tab = open_page()
  tab.double_click("Leave bridge 1")
  expect tab.is_visible("Take back")
}
