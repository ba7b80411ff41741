import test_tabs { css }
import ./steps { open_page, opened_at }

with test_tabs

test "a cut can be aimed, bridged, made and undone by the keys alone" {
  set_time_limit(120s)
  tab = open_page()
  tab.focus(css("#bench"))
  for key in ["left", "]", "]", "[", "shift+r", "b", "enter"] { tab.press(key) }
  expect tab.texts(css(".reading"))[..2] == ["41 mm", "188°"]
  expect opened_at(tab, 143.0, 105.5) == "pink" and tab.is_disabled("Cut")
  tab.press("ctrl+z")
  expect tab.is_enabled("Cut") and tab.is_enabled("Redo")
}

test "Enter on a button doesn't cut, and no key works behind the help" {
  set_time_limit(120s)
  tab = open_page()
  tab.press_in("Help", "enter")
  tab.press("r")
  tab.click("Back to the bench")
  expect tab.is_disabled("Undo") and tab.texts(css(".reading"))[1] == "203°"
}
