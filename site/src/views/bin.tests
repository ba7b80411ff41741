import test_tabs { css, wait }
import ../steps {
  chosen, click_pixel, findings, new_banner, notices, open_page, opened_at, order,
  past_double_press, picture_of, take_chisel, take_down,
}

with test_tabs

const bin = "Take this banner down"
const all_five = "Pink Orange Yellow Green Blue"

test "the bin shows the banner first, and Enter or Escape keeps it" {
  set_time_limit(120s)
  tab = open_page()
  for key in ["enter", "escape"] {
    tab.click(bin)
    expect tab.attribute(css("dialog path"), "d") == picture_of(tab, "Pink")
    expect tab.is_focused("Keep it")
    tab.press(key)
    expect not tab.is_visible("Keep it") and order(tab) == all_five and tab.is_disabled("Undo")
  }
}

test "a double click only asks, and Undo brings back what's taken down" {
  set_time_limit(120s)
  tab = open_page()
  tab.click("Yellow banner")
  before = tab.stored(:local, "garland")
  tab.double_click(bin)
  expect tab.is_focused("Keep it") and tab.stored(:local, "garland") == before
  tab.click("Take it down")
  expect order(tab) == "Pink Orange Green Blue"
  tab.click("Undo")
  expect order(tab) == all_five and tab.stored(:local, "garland") == before
}

test "a double click on an answer neither moves the chisel under it, nor cuts" {
  set_time_limit(240s)
  answer = each("Keep it", "Take it down")
  tab = open_page()
  new_banner(tab, "Copy of this banner")
  tab.click("Pink")
  tab.click("Flat")
  take_chisel(tab, "Round", 30)
  if each(false, true) {
    tab.click(bin)
    (button, bench) = (tab.bounding_box(answer), tab.bounding_box(css("#bench")))
    tab.press("escape")
    click_pixel(tab, css("#bench"), button.x + button.width / 2.0 - bench.x, button.y - bench.y)
    wait(past_double_press)
  }

  before = (findings(tab), opened_at(tab, 89.0, 75.0))
  tab.click(bin)
  tab.double_click(answer)
  expect (findings(tab), opened_at(tab, 89.0, 75.0)) == before
}

test "no key works behind the question, wherever the focus has gone" {
  set_time_limit(240s)
  tab = open_page(saved: "hello")
  tab.click("Purple")
  before = findings(tab)
  tab.click(bin)
  match each("answer", "picture", "notice", "nowhere", "outside") {
    "picture" => tab.click(css("dialog svg"))
    "notice" => tab.focus("Dismiss")
    "nowhere" => tab.click("Dismiss")
    "outside" => { click_pixel(tab, css("dialog"), -100.0, 50.0) }
    else => {}
  }

  for key in ["r", "]", "left", "b", "ctrl+z"] { tab.press(key) }
  tab.click("Keep it")
  expect findings(tab) == before and chosen(tab) == "Purple banner"
  expect tab.texts(css(".reading")) == ["40 mm", "203°", "2 mm"]
}

test "only the banner that's shown comes down, though another tab has chosen another" {
  set_time_limit(120s)
  (first, second) = (open_page(), open_page())
  first.click(bin)
  second.click("Orange banner")
  wait(300ms)
  expect first.name_of(css("dialog [role=img]")) == "Pink banner"
  first.click("Take it down")
  expect order(first) == "Orange Yellow Green Blue" and chosen(first) == "Orange banner"
}

test "nothing comes down if another tab has cut the banner, or given its id to a new one" {
  set_time_limit(240s)
  (first, second) = (open_page(), open_page())
  first.click(bin)
  if each(false, true) {
    second.click("Cut and let it drop")
  } else {
    take_down(second)
    new_banner(second, "Sun")
  }

  wait(300ms)
  before = second.stored(:local, "garland")
  first.click("Take it down")
  expect first.stored(:local, "garland") == before and first.count(css(".thumbnail")) == 5
  expect notices(first)
    == ["The string has changed since you were asked, so nothing was taken down."]
}

test "after a failed save, the bin works unless it would erase another tab's new banner" {
  set_time_limit(240s)
  (first, second) = (open_page(), open_page())
  first.set_storage_full(true)
  first.click("Green")
  first.set_storage_full(false)
  first.click(bin)
  adds = each(false, true)
  if adds { new_banner(second, "Sun") } else { second.click("Orange banner") }
  first.click("Take it down")
  wait(300ms)
  expect order(second) == "{if adds { "Pink Purple " } else { "" }}Orange Yellow Green Blue"
}
