import test_tabs { BrowserTab, css, role, wait }
import ./steps { open_page, scroll_to, take_chisel, tap_at }

with test_tabs

const back = "Back to the bench"

// The chisel's place and the rest of the bench, as they're saved.
fn setup(tab: BrowserTab) -> Text? { tab.stored(:local, "bench") }

test "a double tap that closes Help doesn't cut the words under its button" {
  set_time_limit(120s)
  tab = open_page(has_touch_screen: true)
  tab.resize(375, 667)
  tab.click("Flat")
  tap_at(tab, 120.0, 90.0)
  take_chisel(tab, "Words", 30)
  tab.type("Your words", "FELIZ")
  wait(1s)
  expect tab.is_disabled("Undo")
  before = setup(tab)
  scroll_to(tab, 0.0)
  tab.tap("Help")
  wait(1s)
  tab.scroll_by(css(".help"), 0.0, 9999.0)
  button = tab.bounding_box(back)
  tab.tap(back)
  wait(150ms)
  tab.finger_down(css("html"), button.x + button.width / 2.0, button.y + button.height / 2.0)
  tab.finger_up()
  expect not tab.is_visible(back) and tab.is_disabled("Undo") and setup(tab) == before
}

test "a double click that closes Help, Fiesta or a menu leaves the chisel where it was" {
  set_time_limit(240s)
  (width, height, opener, closer) = each(
    (1366, 650, "Help", back),
    (375, 667, "Fiesta", back),
    (820, 1180, "New banner", "Copy of this banner"),
  )
  tab = open_page()
  tab.resize(width, height)
  tab.click("Leave bridge 1")
  scroll_to(tab, 0.0)
  before = setup(tab)
  tab.click(opener)
  wait(1s)
  if closer != back { tab.point_at(closer, 8.0, 14.0) }
  tab.double_click(closer)
  expect not tab.is_visible(closer) and setup(tab) == before
  expect tab.count(css(".thumbnail")) == if closer == back { 5 } else { 6 }

  // A new banner clears the bridges, as ever.
  expect tab.is_visible("Take back") == (closer == back)
}
