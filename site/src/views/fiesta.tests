import test_tabs { css, wait }
import ../steps { open_page, tissue_of }

with test_tabs

test "the fiesta has the chosen banner at the front, until it's closed" {
  set_time_limit(120s)
  tab = open_page()
  tab.click("Green banner")
  tab.click("Fiesta")
  wait(300ms)
  expect tissue_of(tab.color_at(css("#strings"), 640.0, 51.0)) == "green"
  tab.press("escape")
  expect not tab.is_visible(css("#strings"))
}
