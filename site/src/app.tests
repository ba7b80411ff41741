import test_tabs { css }
import ./steps { narrow_window, open_page, touch_at }

with test_tabs

test "the page fits a phone, where a finger can cut" {
  set_time_limit(120s)
  tab = open_page(screen: narrow_window)
  expect not tab.overflows_horizontally(css("html"))
  touch_at(tab, 89.0, 83.0)
  expect tab.is_enabled("Undo")
}

test "nothing that's pressed at random makes the page panic" {
  set_time_limit(120s)
  open_page().run_random_steps(40)
}
