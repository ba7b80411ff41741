import test_tabs { wait }
import ./steps { open_page, opened_at, opened_at_daisy }

with test_tabs

test "undo brings back what a cut dropped, and redo drops it again" {
  set_time_limit(120s)
  tab = open_page()
  expect tab.is_disabled("Undo")
  tab.click("Cut and let it drop")
  tab.click("Undo")
  expect opened_at_daisy(tab) == "dropping" and tab.is_disabled("Undo")
  tab.click("Redo")
  expect opened_at_daisy(tab) == "hole" and tab.is_disabled("Redo")
}

test "two tabs keep each other's changes, and one can't undo the other's" {
  set_time_limit(120s)
  (first, second) = (open_page(), open_page())
  first.click("Green")
  wait(300ms)
  second.click("Cut and let it drop")
  wait(300ms)
  expect first.is_disabled("Undo")
  expect opened_at_daisy(first) == "hole" and opened_at(first, 200.0, 120.0) == "green"
}
