import test_tabs { css }
import ./steps { open_page, opened_at, opened_at_daisy, take_chisel, tap_at }

with test_tabs

test "a cut can be aimed, bridged, made and undone by the keys alone" {
  set_time_limit(120s)
  tab = open_page()
  tab.focus(css("#bench"))
  for key in ["left", "]", "]", "[", "shift+r", "b", "enter"] { tab.press(key) }
  expect tab.texts(css(".reading"))[..2] == ["41 mm", "188°"]
  expect opened_at_daisy(tab) == "pink" and tab.is_disabled("Cut")
  tab.press("ctrl+z")
  expect tab.is_enabled("Cut") and tab.is_enabled("Redo")
}

test "Enter on a button doesn't cut, and no key works behind the help" {
  set_time_limit(120s)
  tab = open_page()
  tab.press_in("Help", "enter")
  tab.press("r")
  tab.click("Back to the bench")
  expect tab.is_disabled("Undo") and tab.texts(css(".reading"))[1] == "203°"
}

test "each arrow moves the chisel a millimeter its own way" {
  set_time_limit(120s)
  tab = open_page()
  take_chisel(tab, "Round", 3)
  tap_at(tab, 60.0, 80.0)
  for (key, x, y) in [
    ("left", 56.0, 80.0), ("up", 56.0, 76.0), ("right", 60.0, 76.0), ("down", 60.0, 80.0),
  ] {
    for _ in 0..4 { tab.press(key) }
    expect opened_at(tab, x, y) == "blade"
  }
}

test "the keys can make a cut that the mouse puts on a half millimeter" {
  set_time_limit(120s)
  tab = open_page()
  take_chisel(tab, "Round", 6)
  tap_at(tab, 60.5, 79.5)
  tab.click("Cut")
  by_mouse = tab.stored(:local, "garland")
  tab.click("Undo")

  tap_at(tab, 66.0, 80.0)
  for _ in 0..5 { tab.press("left") }
  for key in ["shift+left", "shift+up", "enter"] { tab.press(key) }
  is_same = tab.stored(:local, "garland") == by_mouse
  expect is_same
}
