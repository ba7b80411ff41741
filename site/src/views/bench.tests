import test_tabs { css }
import ../steps {
  bench_color, desktop, every_switch, open_page, opened_at, opened_at_daisy, start_drag,
  take_chisel, tap_at, tissue_of, touch_at,
}

with test_tabs

test "the packet is clear where every layer has a hole, and faint where some have" {
  set_time_limit(120s)
  tab = open_page()
  expect tab.texts(css(".bench h2 small")) == ["8 layers"]
  expect tissue_of(bench_color(tab, 55.0, 90.0)) == "pink"
  expect bench_color(tab, 97.0, 94.0).a == 0  // This is in one of the daisy's petals.

  // That petal is now in the two inner layers, at 120 - 97 mm, and the outer two are whole.
  tab.click("Pleats")
  expect tab.texts(css(".bench h2 small")) == ["4 layers"]
  expect 200 < bench_color(tab, 23.0, 94.0).a < 230
  expect bench_color(tab, 23.0, 150.0).a > 245
}

test "the line under the bench says how to cut, or what the other banners would lose" {
  set_time_limit(120s)
  (tab, line) = (open_page(screen: desktop), css(".bench .hint"))
  expect tab.texts(line) == ["Drag the chisel, turn and size it by its knobs, then tap it to cut."]
  tab.click(every_switch)
  expect tab.texts(line) == ["The blow cuts every banner. 206.0 cm² will drop from 4 others."]
  expect tab.is_visible("Leave bridge 1")

  start_drag(tab, (89.0, 83.0), (90.0, 84.0))
  expect tab.texts(line) == ["The blow cuts every banner. The others aren't checked yet."]
  expect tab.count(css(".drop")) == 1 and not tab.is_visible("Leave bridge 1")
  tab.pointer_up()
  expect tab.is_visible("Leave bridge 1")

  tab.click("Fan")
  take_chisel(tab, "Round", 4)
  tap_at(tab, 15.0, 7.0)
  expect tab.texts(line) == ["The blow cuts every banner. Nothing will drop from the others."]
  for control in [every_switch, "Words"] { tab.click(control) }
  expect tab.texts(line) == ["Drag the words, turn and size them by their knobs, then tap to cut."]
}

test "the bench, the open sheet and the pointer all follow a change in the window's size" {
  set_time_limit(120s)
  tab = open_page()
  tab.resize(360, 740)
  expect tissue_of(bench_color(tab, 55.0, 90.0)) == "pink" and bench_color(tab, 97.0, 94.0).a == 0
  expect opened_at_daisy(tab) == "dropping" and opened_at(tab, 200.0, 120.0) == "pink"
  touch_at(tab, 89.0, 83.0)
  expect tab.is_enabled("Undo")
}
