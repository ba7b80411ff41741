import test_tabs { css }
import ./steps { on_bench, open_page }

with test_tabs

test "the page fits a phone, where a finger can cut" {
  set_time_limit(120s)
  tab = open_page()
  tab.resize(360, 740, pixel_ratio: 2.0)
  expect not tab.overflows_horizontally(css("html"))
  (x, y) = on_bench(tab, 89.0, 83.0)
  tab.finger_down(css("#bench"), x, y)
  tab.finger_up()
  expect tab.is_enabled("Undo")
}

test "nothing that's pressed at random makes the page panic" {
  set_time_limit(120s)
  open_page().run_random_steps(40)
}
