import test_tabs { BrowserTab, TestColor, becomes_true, css, role, wait }
import ./steps {
  aim_at_marigold, bench_color, findings, mark_of, new_banner, open_page, opened_at,
  opened_at_daisy, opened_color, past_double_press, reload, settings, take_chisel, take_down,
  tap_at,
}

with test_tabs

test "a cut is previewed in all eight layers, and then made in them" {
  set_time_limit(120s)
  tab = open_page()
  take_chisel(tab, "Round", 12)
  tap_at(tab, 70.0, 76.0)
  places = [
    (70.0, 76.0), (170.0, 76.0), (70.0, 116.0), (170.0, 116.0), (100.0, 46.0), (140.0, 46.0),
    (100.0, 146.0), (140.0, 146.0),
  ]
  expect findings(tab) == ["Nothing will drop."]
  expect places.all(((x, y)) => opened_at(tab, x, y) == "blade")

  wait(past_double_press)
  tap_at(tab, 70.0, 76.0)
  wait(2s)
  expect places.all(((x, y)) => opened_at(tab, x, y) == "hole")
  expect opened_at(tab, 50.0, 116.0) == "pink"
  expect tab.is_disabled("Cut")
}

test "what's marked as dropping is what drops" {
  set_time_limit(120s)
  tab = open_page()
  expect opened_at_daisy(tab) == "dropping" and opened_at(tab, 200.0, 120.0) == "pink"
  expect mark_of(bench_color(tab, 79.0, 88.0)) == "dropping"
  tab.click("Cut and let it drop")
  wait(2s)
  expect opened_at_daisy(tab) == "hole" and opened_at(tab, 200.0, 120.0) == "pink"
}

test "the preview follows a change of fold" {
  set_time_limit(120s)
  tab = open_page()
  expect tab.texts(css(".drop strong")) == ["1 piece will drop"]
  tab.click("Flat")
  expect tab.texts(css(".safe")) == ["Nothing will drop."]
  expect opened_at_daisy(tab) == "pink"
}

test "a thin neck is marked and measured before the cut, and still reported after it" {
  set_time_limit(120s)
  tab = open_page()
  tab.click("Quarters")
  take_chisel(tab, "Round", 20)
  tap_at(tab, 13.0, 70.0)
  expect findings(tab) == ["Nothing will drop."]

  // The hole comes within 3 mm of the sheet's side, in each of four layers. The daisy's eight
  // petals are 3.5 mm from its eye, and so are the eight scallops' dots from their rims.
  tab.type(role(:field, "Under"), "4")
  expect findings(tab)[1..] == [
    "This cut leaves 4 thin necks, down to 3 mm.",
    "The paper already has 16 thin necks, down to 3.5 mm.",
  ]
  expect opened_at(tab, 238.5, 122.0) == "new neck"
  expect mark_of(bench_color(tab, 1.5, 70.0)) == "new neck"
  tab.click("Cut")
  expect findings(tab)[1..] == ["The paper already has 20 thin necks, down to 3 mm."]
}

test "a bridge that's left keeps the daisy on, even if the chisel is struck twice" {
  set_time_limit(120s)
  tab = open_page()
  tab.click("Leave bridge 1")
  expect tab.texts(css(".safe")) == ["Nothing will drop."]
  tap_at(tab, 89.0, 83.0)
  wait(past_double_press)
  tap_at(tab, 89.0, 83.0)
  expect opened_at_daisy(tab) == "pink" and opened_at(tab, 70.0, 90.0) == "hole"
}

test "a bridge is made wider when the limit for necks is raised" {
  set_time_limit(120s)
  tab = open_page()
  tab.type(role(:field, "Under"), "5")
  tab.click("Leave bridge 1")
  expect tab.texts(css(".neck")) == ["The paper already has 32 thin necks, down to 3.5 mm."]
}

test "a bridge that has been left is warned of before the cut, if it's under the limit" {
  set_time_limit(120s)
  tab = open_page()
  tab.click("Leave bridge 1")
  tab.type(role(:field, "Under"), "5")

  // There's one in each layer. It's a 4 mm strip, but on a slant the grid's steps pinch it to 3.6.
  expect tab.texts(css(".neck"))[0] == "This cut leaves 8 thin necks, down to 3.5 mm."
}

test "tapping a suggested bridge leaves it, and doesn't cut" {
  set_time_limit(120s)
  tab = open_page()
  expect opened_color(tab, 169.5, 116.5) == TestColor { r: 18, g: 224, b: 165, a: 255 }
  tap_at(tab, 70.5, 75.5)
  expect opened_at(tab, 169.5, 116.5) == "pink" and opened_at(tab, 70.0, 90.0) == "blade"
}

test "so does tapping its green paper, away from its number" {
  set_time_limit(120s)
  tab = open_page()
  expect bench_color(tab, 67.5, 75.5) == TestColor { r: 59, g: 225, b: 181, a: 255 }
  tap_at(tab, 67.5, 75.5)
  expect tab.is_disabled("Undo") and tab.is_visible("Take back")
}

test "bridges go when they're taken back, or the fold or the chisel changes" {
  set_time_limit(120s)
  tab = open_page()
  tab.click("Leave bridge 1")
  tab.click("Take back")
  tab.click("Leave bridge 1")
  tab.click("Rosette")
  expect tab.is_visible("Take back")
  tab.click("Half")
  tab.click("Rosette")
  tab.click("Leave bridge 1")
  tab.type(role(:field, "Size"), "41")
  expect tab.is_visible("Cut and let it drop") and not tab.is_visible("Take back")
}

test "a bridge that's left on one banner isn't left on a new sheet" {
  set_time_limit(120s)
  tab = open_page()
  tab.click("Leave bridge 1")
  expect opened_at(tab, 169.5, 116.5) == "pink"
  new_banner(tab, "Blank sheet")
  expect tab.is_visible("Leave bridge 1") and not tab.is_visible("Take back")
  tab.click("Cut and let it drop")
  expect opened_at(tab, 169.5, 116.5) == "hole"
}

test "bridges go however another banner comes to the bench" {
  set_time_limit(120s)
  tab = open_page()
  new_banner(tab, "Copy of this banner")
  tab.click("Leave bridge 1")
  match each("Pink banner", "take down", "Undo") {
    "take down" => take_down(tab)
    control => tab.click(control)
  }

  expect tab.is_visible("Cut and let it drop") and not tab.is_visible("Take back")
}

test "bridges go if another tab changes the banner" {
  set_time_limit(120s)
  (first, second) = (open_page(), open_page())
  first.click("Leave bridge 1")
  new_banner(second, "Copy of this banner")
  wait(300ms)
  expect first.is_visible("Cut and let it drop") and not first.is_visible("Take back")
}

test "bridges stay while their banner is colored, moved, cut and uncut" {
  set_time_limit(120s)
  tab = open_page()
  tab.click("Leave bridge 1")
  tab.click("Purple")
  tab.drag("Purple banner", "Yellow banner")
  tab.click("Cut")
  tab.click("Undo")
  expect findings(tab) == ["Nothing will drop.", "The cut will skip your bridges. Take back"]
}

// Four slits come up from the bottom, and a level cut is aimed across the whole sheet at 160 mm.
fn aim_across_fringe() -> BrowserTab {
  tab = open_page()
  new_banner(tab, "Blank sheet")
  tab.click("Pleats")
  take_chisel(tab, "Straight", 80)
  tap_at(tab, 30.0, 180.0)
  tab.click("Cut")
  tab.type(role(:field, "Turn"), "90")
  tap_at(tab, 30.0, 159.0)
  tab
}

test "two bridges both hold, whether they're left one by one or together" {
  set_time_limit(120s)
  tab = aim_across_fringe()
  if each(false, true) {
    tab.press("b")
  } else {
    tab.click("Leave bridge 2")
    wait(past_double_press)
    tab.click("Leave bridge 1")
  }

  tab.click("Cut")
  expect [18.0, 63.0, 123.0, 183.0, 228.0].all(x => opened_at(tab, x, 170.0) == "purple")
  expect opened_at(tab, 26.0, 159.0) == "hole" and tab.is_disabled("Cut")
}

test "the report counts and measures what will drop" {
  set_time_limit(120s)
  tab = aim_across_fringe()

  // That's (240 - 4 * 2) by 20 mm. A bridge on one side of the packet's slit saves half of it.
  expect tab.texts(css(".finding span")) == [
    "5 pieces will drop (46.4 cm²).",
    "A bridge here saves 23.2 cm².",
    "A bridge here saves 23.2 cm².",
  ]
  tab.click("Leave bridge 2")
  expect findings(tab)[0] == "2 pieces will drop (23.2 cm²)."
}

test "a piece that drops is seen to fall, and is then gone" {
  set_time_limit(120s)
  tab = open_page()
  tab.set_reduced_motion(false)
  tab.click("Cut and let it drop")
  expect becomes_true(1s, () => opened_at(tab, 130.0, 135.0) == "pink")
  wait(2s)
  expect opened_at(tab, 130.0, 135.0) == "hole"
}

test "a double click on an offer doesn't take the bridge back" {
  set_time_limit(120s)
  tab = open_page()
  tab.double_click("Leave bridge 1")
  expect tab.is_visible("Take back")
}

test "a crumb is reported too, though it's offered no bridge" {
  set_time_limit(120s)
  tab = open_page()
  new_banner(tab, "Blank sheet")
  tab.click("Flat")
  take_chisel(tab, "Straight", 20, angle: 135)
  tap_at(tab, 0.0, 180.0)
  for key in ["right", "right", "up", "up"] { tab.press(key) }

  // The corner is a triangle whose short sides are 4 - √2 mm, which makes 3.3 mm².
  expect findings(tab) == ["1 piece will drop (4 mm²).", "Crumbs this small aren't worth a bridge."]
}

test "a reload leaves the bench as it was, with its bridge on offer again" {
  set_time_limit(120s)
  tab = open_page()
  aim_at_marigold(tab)
  before = findings(tab)
  tab.click("Leave bridge 1")
  reload(tab)
  expect settings(tab) == "Rosette, Crescent, 30 mm, 40°, 5 mm"
  expect findings(tab) == before and tab.is_visible("Leave bridge 1")
}

test "each setting is saved by itself, and so is a chisel that a fold has pushed aside" {
  set_time_limit(120s)
  tab = open_page()
  tab.click("Round")
  reload(tab)
  tab.click("Half")
  reload(tab)
  tab.type(role(:field, "Under"), "3")
  reload(tab)
  expect settings(tab) == "Half, Round, 40 mm, 203°, 3 mm"
  tab.click("Pleats")
  reload(tab)
  expect opened_at(tab, 60.0, 83.0) == "blade" and tab.stored(:local, "garland") is none
}

test "aiming in one tab leaves another's chisel and Undo alone, until that's reloaded" {
  set_time_limit(120s)
  (first, second) = (open_page(), open_page())
  second.click("Green")
  second.click("Leave bridge 1")
  before = second.screen()
  first.click("Half")
  take_chisel(first, "Petal", 12, angle: 90)
  tap_at(first, 30.0, 60.0)
  wait(300ms)
  expect second.screen() == before and second.is_enabled("Undo")
  reload(second)
  expect settings(second) == "Half, Petal, 12 mm, 90°, 2 mm"
  expect opened_at(second, 30.0, 60.0) == "blade"
}

test "settings that can't be read or saved get no notice, and do the banners no harm" {
  set_time_limit(120s)
  tab = open_page()
  tab.click("Green")
  reload(tab)
  before = tab.screen()
  tab.store(:local, "bench", "hello")
  reload(tab)
  tab.set_storage_full(true)
  for shape in ["Petal", "Crescent"] { tab.click(shape) }
  expect tab.screen() == before
}
