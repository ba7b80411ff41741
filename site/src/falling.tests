import test_tabs { becomes_true, wait }
import ./steps { open_page, opened_at }

with test_tabs

test "a piece that drops is seen to fall, and is then gone" {
  set_time_limit(120s)
  tab = open_page()
  tab.set_reduced_motion(false)
  tab.click("Cut and let it drop")
  expect becomes_true(1s, () => opened_at(tab, 130.0, 135.0) == "pink")
  wait(2s)
  expect opened_at(tab, 130.0, 135.0) == "hole"
}
