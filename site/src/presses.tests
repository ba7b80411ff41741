import test_tabs { BrowserTab, css, role, wait }
import ./rules/designs { first_garland }
import ./rules/grid
import ./steps {
  Screen, click_pixel, cut_button, desktop, just_past_double_press, on_bench, open_page,
  past_double_press, saved_paper, scroll_to, short_phone, take_chisel, tap_at, touch_pixel,
}

with test_tabs

const back = "Back to the bench"

// The chisel's place and the rest of the bench, as they're saved.
fn setup(tab: BrowserTab) -> Text? { tab.stored(:local, "bench") }

test "a double tap that closes Help doesn't cut the words under its button" {
  set_time_limit(120s)
  tab = open_page(screen: short_phone)
  tab.click("Flat")
  tap_at(tab, 120.0, 90.0)
  take_chisel(tab, "Words", 30)
  tab.type("Your words", "FELIZ")
  wait(past_double_press)
  expect tab.is_disabled("Undo")
  before = setup(tab)
  scroll_to(tab, 0.0)
  tab.tap("Help")
  wait(past_double_press)
  tab.scroll_by(css(".help"), 0.0, 9999.0)
  (x, y) = middle_of(tab, back)
  tab.tap(back)
  wait(150ms)
  touch_pixel(tab, css("html"), x, y)
  expect not tab.is_visible(back) and tab.is_disabled("Undo") and setup(tab) == before
}

test "a double click that closes Help, Fiesta or a menu leaves the chisel where it was" {
  set_time_limit(240s)
  (width, height, opener, closer) = each(
    (1366, 650, "Help", back),
    (375, 667, "Fiesta", back),
    (820, 1180, "New banner", "Copy of this banner"),
  )
  tab = open_page(screen: Screen { width, height })
  tab.click("Leave bridge 1")
  scroll_to(tab, 0.0)
  before = setup(tab)
  tab.click(opener)
  wait(past_double_press)
  if closer != back { tab.point_at(closer, 8.0, 14.0) }
  tab.double_click(closer)
  expect not tab.is_visible(closer) and setup(tab) == before
  expect tab.count(css(".thumbnail")) == if closer == back { 5 } else { 6 }

  // A new banner clears the bridges, as ever.
  expect tab.is_visible("Take back") == (closer == back)
}

// This is a point of the window. A dialog's backdrop counts as part of it.
fn press_at(tab: BrowserTab, x: F64, y: F64, is_by_finger: Bool) {
  top = css(if tab.count(css("dialog")) > 0 { "dialog" } else { "html" })
  box = tab.bounding_box(top)
  if is_by_finger {
    touch_pixel(tab, top, x - box.x, y - box.y)
  } else {
    click_pixel(tab, top, x - box.x, y - box.y)
  }
}

fn middle_of(tab: BrowserTab, target: Str) -> (F64, F64) {
  box = tab.bounding_box(target)
  (box.x + box.width / 2.0, box.y + box.height / 2.0)
}

// The first visit's chisel has its middle at this point of the window.
fn hub_of(tab: BrowserTab) -> (F64, F64) {
  (bench, (left, top)) = (tab.bounding_box(css("#bench")), on_bench(tab, 89.0, 83.0))
  (bench.x + left, bench.y + top)
}

test "whatever lies under a press that closes a dialog or a menu, its second half does nothing" {
  set_time_limit(240s)
  is_by_finger = each(false, true)
  tab = open_page(screen: Screen { ..desktop, height: 1000, is_touch: is_by_finger })
  hub = hub_of(tab)
  controls = [
    cut_button,
    css(".report label"),
    role(:field, "Size"),
    "Flat",
    "Green",
    "Leave bridge 1",
  ]
  beside_help = controls.map(target => middle_of(tab, target)) + [(100.0, 120.0), (300.0, 500.0)]
  before = tab.screen()
  for (opener, places) in [("Help", beside_help), ("Print", beside_help + [hub])] {
    for (x, y) in places {
      tab.click(opener)
      wait(just_past_double_press)
      press_at(tab, x, y, is_by_finger)
      wait(150ms)

      // A finger seldom lands twice on one spot.
      press_at(tab, x + if is_by_finger { 10.0 } else { 1.0 }, y, is_by_finger)
      expect setup(tab) is none and tab.is_focused(opener)
      expect tab.screen() == before
    }
  }

  wait(past_double_press)
  press_at(tab, hub.0, hub.1, is_by_finger)
  expect tab.is_enabled("Undo")
}

test "a double tap that dismisses a notice doesn't reach the bench, though the finger slips" {
  set_time_limit(120s)
  tab = open_page(saved: "hello", screen: short_phone)
  scroll_to(tab, 420.0)
  (bench, (x, y)) = (tab.bounding_box(css("#bench")), middle_of(tab, "Dismiss"))
  tab.tap("Dismiss")
  wait(150ms)
  touch_pixel(tab, css("#bench"), x - bench.x - 30.0, y - bench.y)
  expect setup(tab) is none
}

test "a press that closes a menu holds back only those that are both near it and soon after" {
  set_time_limit(120s)
  tab = open_page(screen: desktop)
  (x, y) = hub_of(tab)
  tab.click("Print")
  press_at(tab, x - 200.0, y, false)
  wait(150ms)
  press_at(tab, x, y, false)
  lost = first_garland().chosen().sheet().paper.without(saved_paper(tab))
  expect (grid.in_square_mm(lost.cells().size) / 100.0).to_fixed(1) == "79.5"

  tab.click("Undo")
  tab.click("Print")
  press_at(tab, x, y, false)
  expect tab.is_disabled("Undo") and not tab.is_visible("This banner's pattern")
  wait(past_double_press)
  press_at(tab, x, y, false)
  expect tab.is_enabled("Undo")
}
