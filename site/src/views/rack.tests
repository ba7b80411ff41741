import test_tabs { css }
import ../steps {
  desktop, middle_of_string, new_banner, open_page, opened_at_daisy, order, picture_of, take_down,
}

with test_tabs

test "a copy hangs next to its original, and is cut by itself" {
  set_time_limit(120s)
  tab = open_page()
  new_banner(tab, "Copy of this banner")
  expect order(tab) == "Pink Purple Orange Yellow Green Blue"
  expect middle_of_string(tab) == "purple"
  expect picture_of(tab, "Purple") == picture_of(tab, "Pink")
  tab.click("Cut and let it drop")
  expect picture_of(tab, "Purple") != picture_of(tab, "Pink")
  tab.click("Pink banner")
  expect opened_at_daisy(tab) == "dropping"
}

test "all but one banner can be taken down, and Undo hangs one up again" {
  set_time_limit(120s)
  tab = open_page()
  for _ in 0..4 { take_down(tab) }
  expect order(tab) == "Blue" and tab.is_disabled("Take this banner down")
  tab.click("Undo")
  expect order(tab) == "Green Blue" and middle_of_string(tab) == "green"
}

test "a banner is moved along the string" {
  set_time_limit(120s)
  tab = open_page()
  tab.drag("Pink banner", "Yellow banner")
  expect order(tab) == "Orange Yellow Pink Green Blue" and middle_of_string(tab) == "pink"
}

test "a string of twelve is said to be full, until Undo makes room" {
  set_time_limit(120s)
  tab = open_page(screen: desktop)
  for _ in 0..7 { new_banner(tab, "Blank sheet") }
  expect tab.is_disabled("String is full") and not tab.is_visible("New banner")
  expect tab.texts(css(".rack h2 small"))
    == ["12 of 12 banners. Pick one to cut, or drag to reorder."]
  tab.click("Undo")
  expect tab.is_enabled("New banner") and not tab.is_visible("String is full")
}
