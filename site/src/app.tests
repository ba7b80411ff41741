import test_tabs { css }
import ./rules/outline { path_of }
import ./steps {
  chosen, findings, narrow_window, new_banner, open_page, opened_at, opened_at_daisy, saved_paper,
  settings, touch_at,
}

with test_tabs

test "README.md's first banner is made and printed as it says" {
  set_time_limit(120s)
  tab = open_page()
  new_banner(tab, "Blank sheet")
  expect chosen(tab) == "Purple banner" and settings(tab).starts_with("Rosette, Crescent")
  expect findings(tab)[0] == "1 piece will drop (71.7 cm²)."
  tab.click("Leave bridge 1")
  expect findings(tab)[0] == "Nothing will drop."
  tab.click("Cut")
  expect opened_at_daisy(tab) == "purple" and opened_at(tab, 70.0, 90.0) == "hole"
  tab.click("Print")
  tab.click("This banner's pattern")
  tab.set_printing(true)
  expect tab.attribute(css(".patterns path"), "d") == path_of(saved_paper(tab))
  expect tab.has_text(css("figcaption"), "Lay this on purple tissue, and cut out the gray.")
}

test "the page fits a phone, where a finger can cut" {
  set_time_limit(120s)
  tab = open_page(screen: narrow_window)
  expect not tab.overflows_horizontally(css("html"))
  touch_at(tab, 89.0, 83.0)
  expect tab.is_enabled("Undo")
}

test "nothing that's pressed at random makes the page panic" {
  set_time_limit(120s)
  open_page().run_random_steps(40)
}
