import test_tabs { css, wait }
import ../steps { bench_color, open_page, tissue_of }

with test_tabs

test "the packet is clear where every layer has a hole, and faint where some have" {
  set_time_limit(120s)
  tab = open_page()
  expect tab.texts(css(".bench h2 small")) == ["8 layers"]
  expect tissue_of(bench_color(tab, 55.0, 90.0)) == "pink"
  expect bench_color(tab, 97.0, 94.0).a == 0  // This is in one of the daisy's petals.

  // That petal is now in the two inner layers, at 120 - 97 mm, and the outer two are whole.
  tab.click("Pleats")
  expect tab.texts(css(".bench h2 small")) == ["4 layers"]
  expect 200 < bench_color(tab, 23.0, 94.0).a < 230
  expect bench_color(tab, 23.0, 150.0).a > 245
}
