import test_tabs { BrowserTab, css, wait }
import ../steps { click_pixel, middle_of_string, open_page }

with test_tabs

fn hems(tab: BrowserTab) -> List<Int> {
  wait(500ms)
  List.filled_by(12, i => tab.color_at(css("#sky"), 400.0 + 9.0 * F64(i), 130.0).a)
}

test "clicking a banner slides it to the middle" {
  set_time_limit(120s)
  tab = open_page()
  tab.click("Breeze")
  expect middle_of_string(tab) == "pink"
  click_pixel(tab, css("#sky"), 450.0, 80.0)
  expect middle_of_string(tab) == "blue"
}

test "the banners flutter until the breeze is turned off" {
  set_time_limit(120s)
  tab = open_page()
  tab.click("Breeze")
  earlier = hems(tab)
  expect hems(tab) != earlier
  tab.click("Breeze")
  still = hems(tab)
  expect hems(tab) == still
}

test "a cut shows on the string once it's made" {
  set_time_limit(120s)
  tab = open_page()

  // This is between two of the daisy's petals.
  expect tab.color_at(css("#sky"), 657.0, 104.0).a == 255
  tab.click("Cut and let it drop")
  wait(300ms)
  expect tab.color_at(css("#sky"), 657.0, 104.0).a == 0
}
