import test_tabs { css, role }
import ../steps {
  aim_across_fringe, bench_color, cut_button, desktop, every_switch, findings, mark_of, new_banner,
  open_page, opened_at, order, take_chisel, take_down, tap_at,
}

with test_tabs

test "the report counts and measures what will drop" {
  set_time_limit(120s)
  tab = aim_across_fringe()

  // That's (240 - 4 * 2) by 20 mm. A bridge on one side of the packet's slit saves half of it.
  expect tab.texts(css(".finding span")) == [
    "5 pieces will drop (46.4 cm²).",
    "A bridge here saves 23.2 cm².",
    "A bridge here saves 23.2 cm².",
  ]
  tab.click("Leave bridge 2")
  expect findings(tab)[0] == "2 pieces will drop (23.2 cm²)."
}

test "a crumb is reported too, though it's offered no bridge" {
  set_time_limit(120s)
  tab = open_page()
  new_banner(tab, "Blank sheet")
  tab.click("Flat")
  take_chisel(tab, "Straight", 20, angle: 135)
  tap_at(tab, 0.0, 180.0)
  for key in ["right", "right", "up", "up"] { tab.press(key) }

  // The corner is a triangle whose short sides are 4 - √2 mm, which makes 3.3 mm².
  expect findings(tab) == ["1 piece will drop (4 mm²).", "Crumbs this small aren't worth a bridge."]
}

test "a thin neck is marked and measured before the cut, and still reported after it" {
  set_time_limit(120s)
  tab = open_page()
  tab.click("Quarters")
  take_chisel(tab, "Round", 20)
  tap_at(tab, 13.0, 70.0)
  expect findings(tab) == ["Nothing will drop."]

  // The hole comes within 3 mm of the sheet's side, in each of four layers. The daisy's eight
  // petals are 3.5 mm from its eye, and so are the eight scallops' dots from their rims.
  tab.type(role(:field, "Under"), "4")
  expect findings(tab)[1..] == [
    "This cut leaves 4 thin necks, down to 3 mm.",
    "The paper already has 16 thin necks, down to 3.5 mm.",
  ]
  expect opened_at(tab, 238.5, 122.0) == "new neck"
  expect mark_of(bench_color(tab, 1.5, 70.0)) == "new neck"
  tab.click("Cut")
  expect findings(tab)[1..] == ["The paper already has 20 thin necks, down to 3 mm."]
}

test "the report and the button speak of several pieces, and of no others if there are none" {
  set_time_limit(120s)
  tab = open_page(screen: desktop)
  tab.click("Orange banner")
  expect findings(tab)[0] == "9 pieces will drop (52.0 cm²)."
  expect tab.texts(cut_button) == ["Cut and let them drop"]
  for _ in 0..4 { take_down(tab) }
  tab.click(every_switch)
  expect order(tab) == "Blue"
  expect findings(tab)[0] == "5 pieces will drop from this banner (56.9 cm²)."
  expect not findings(tab).any(finding => finding.contains("other"))
}
