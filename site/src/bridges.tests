import test_tabs { TestColor, css, role, wait }
import ./steps {
  aim_across_fringe, bench_color, findings, new_banner, open_page, opened_at, opened_at_daisy,
  opened_color, past_double_press, take_down, tap_at,
}

with test_tabs

test "a bridge that's left keeps the daisy on, even if the chisel is struck twice" {
  set_time_limit(120s)
  tab = open_page()
  tab.click("Leave bridge 1")
  expect tab.texts(css(".safe")) == ["Nothing will drop."]
  tap_at(tab, 89.0, 83.0)
  wait(past_double_press)
  tap_at(tab, 89.0, 83.0)
  expect opened_at_daisy(tab) == "pink" and opened_at(tab, 70.0, 90.0) == "hole"
}

test "a bridge is made wider when the limit for necks is raised" {
  set_time_limit(120s)
  tab = open_page()
  tab.type(role(:field, "Under"), "5")
  tab.click("Leave bridge 1")
  expect tab.texts(css(".neck")) == ["The paper already has 32 thin necks, down to 3.5 mm."]
}

test "a bridge that has been left is warned of before the cut, if it's under the limit" {
  set_time_limit(120s)
  tab = open_page()
  tab.click("Leave bridge 1")
  tab.type(role(:field, "Under"), "5")

  // There's one in each layer. It's a 4 mm strip, but on a slant the grid's steps pinch it to 3.6.
  expect tab.texts(css(".neck"))[0] == "This cut leaves 8 thin necks, down to 3.5 mm."
}

test "tapping a suggested bridge leaves it, and doesn't cut" {
  set_time_limit(120s)
  tab = open_page()
  expect opened_color(tab, 169.5, 116.5) == TestColor { r: 18, g: 224, b: 165, a: 255 }
  tap_at(tab, 70.5, 75.5)
  expect opened_at(tab, 169.5, 116.5) == "pink" and opened_at(tab, 70.0, 90.0) == "blade"
}

test "so does tapping its green paper, away from its number" {
  set_time_limit(120s)
  tab = open_page()
  expect bench_color(tab, 67.5, 75.5) == TestColor { r: 59, g: 225, b: 181, a: 255 }
  tap_at(tab, 67.5, 75.5)
  expect tab.is_disabled("Undo") and tab.is_visible("Take back")
}

test "bridges go when they're taken back, or the fold or the chisel changes" {
  set_time_limit(120s)
  tab = open_page()
  tab.click("Leave bridge 1")
  tab.click("Take back")
  tab.click("Leave bridge 1")
  tab.click("Rosette")
  expect tab.is_visible("Take back")
  tab.click("Half")
  tab.click("Rosette")
  tab.click("Leave bridge 1")
  tab.type(role(:field, "Size"), "41")
  expect tab.is_visible("Cut and let it drop") and not tab.is_visible("Take back")
}

test "a bridge that's left on one banner isn't left on a new sheet" {
  set_time_limit(120s)
  tab = open_page()
  tab.click("Leave bridge 1")
  expect opened_at(tab, 169.5, 116.5) == "pink"
  new_banner(tab, "Blank sheet")
  expect tab.is_visible("Leave bridge 1") and not tab.is_visible("Take back")
  tab.click("Cut and let it drop")
  expect opened_at(tab, 169.5, 116.5) == "hole"
}

test "bridges go however another banner comes to the bench" {
  set_time_limit(120s)
  tab = open_page()
  new_banner(tab, "Copy of this banner")
  tab.click("Leave bridge 1")
  match each("Pink banner", "take down", "Undo") {
    "take down" => take_down(tab)
    control => tab.click(control)
  }

  expect tab.is_visible("Cut and let it drop") and not tab.is_visible("Take back")
}

test "bridges go if another tab changes the banner" {
  set_time_limit(120s)
  (first, second) = (open_page(), open_page())
  first.click("Leave bridge 1")
  new_banner(second, "Copy of this banner")
  wait(300ms)
  expect first.is_visible("Cut and let it drop") and not first.is_visible("Take back")
}

test "bridges stay while their banner is colored, moved, cut and uncut" {
  set_time_limit(120s)
  tab = open_page()
  tab.click("Leave bridge 1")
  tab.click("Purple")
  tab.drag("Purple banner", "Yellow banner")
  tab.click("Cut")
  tab.click("Undo")
  expect findings(tab) == ["Nothing will drop.", "The cut will skip your bridges. Take back"]
}

test "two bridges both hold, whether they're left one by one or together" {
  set_time_limit(120s)
  tab = aim_across_fringe()
  if each(false, true) {
    tab.press("b")
  } else {
    tab.click("Leave bridge 2")
    wait(past_double_press)
    tab.click("Leave bridge 1")
  }

  tab.click("Cut")
  expect [18.0, 63.0, 123.0, 183.0, 228.0].all(x => opened_at(tab, x, 170.0) == "purple")
  expect opened_at(tab, 26.0, 159.0) == "hole" and tab.is_disabled("Cut")
}
