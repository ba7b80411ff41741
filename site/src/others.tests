import json
import test_tabs { BrowserTab, css, role, wait }
import ./rules/banner { to_runs }
import ./rules/garland { Garland }
import ./rules/samples { blank_runs, sheet_with_flap }
import ./steps {
  chosen, cut_button, every_switch, findings, notices, open_page, opened_at, others_check_time,
  past_double_press, reading_time, saved_string, start_drag, take_chisel, tap_at,
}
import ./rules/grid

with test_tabs

// A pink and a yellow blank sheet, and an orange and a green one with a flap. Pink is chosen.
fn flaps_and_blanks() -> Garland {
  flap = to_runs(sheet_with_flap().paper)
  var string = Garland(:pink, blank_runs)
  for runs in [flap, blank_runs, flap] { string.add(runs) }
  string.choose(0)
  string
}

// A level slit, 2 mm wide, is aimed at the place where the flaps are.
fn aim_across_flaps(length: Int) -> BrowserTab {
  tab = open_page(saved: json.encode(flaps_and_blanks()))
  tab.click("Flat")
  take_chisel(tab, "Straight", length, angle: 90)
  tab.click(every_switch)
  tap_at(tab, 50.0, 55.0)
  tab
}

fn pictures(tab: BrowserTab) -> List<Text> {
  [".drop + .others", ".neck + .others"].flat_map(
    row => List.filled_by(
      tab.count(css("{row} button")),
      i => tab.name_of(css("{row} button:nth-of-type({i + 1})")),
    )
  )
}

// The lower 14 mm of a flap that's 20 mm wide.
const both_flaps_drop: List<Text> = [
  "Nothing will drop from this banner.",
  "Paper will drop from 2 others (5.6 cm²).",
]

test "what the other banners would lose is shown before the cut, and is what they lose" {
  set_time_limit(120s)
  tab = aim_across_flaps(30)
  expect findings(tab) == both_flaps_drop
  expect pictures(tab) == [
    "Banner 2, orange: 1 piece will drop (2.8 cm²)",
    "Banner 4, green: 1 piece will drop (2.8 cm²)",
  ]
  expect tab.texts(cut_button) == ["Cut every banner and let paper drop"]

  striped = tab.attribute(css(".others button:first-of-type .loose"), "d")
  wait(reading_time)
  tab.click(cut_button)
  struck = saved_string(tab).banners.map(hung => hung.sheet().paper)
  slit = grid.Mask.full().without(struck[0])
  expect striped == path_of(sheet_with_flap().paper.without(slit).without(struck[1]))
  expect pictures(tab) == [] and notices(tab) == []
}

test "with the switch off, the other banners get no warning" {
  set_time_limit(120s)
  tab = aim_across_flaps(30)
  tab.click(every_switch)
  expect findings(tab) == ["Nothing will drop."] and pictures(tab) == []
}

test "a picture brings its banner to the bench, where a bridge can be left for them all" {
  set_time_limit(120s)
  tab = aim_across_flaps(30)
  tab.click(pictures(tab)[1])
  expect chosen(tab) == "Green banner" and opened_at(tab, 50.0, 63.0) == "dropping"
  expect pictures(tab) == ["Banner 2, orange: 1 piece will drop (2.8 cm²)"]
  wait(past_double_press)
  tab.click("Leave bridge 1")
  expect findings(tab)[..2]
    == ["Nothing will drop from this banner.", "Nothing will drop from the others."]
  tab.click(cut_button)
  expect saved_string(tab).banners.all(hung => hung.sheet().paper.has(grid.cell_at(100, 126)))
}

test "the warning follows what another tab does to a banner that isn't on the bench" {
  set_time_limit(120s)
  tab = aim_across_flaps(30)
  var changed = flaps_and_blanks()
  changed.take_down(copy changed.banners[1])
  tab.store(:local, "garland", json.encode(changed))
  expect pictures(tab) == ["Banner 3, green: 1 piece will drop (2.8 cm²)"]
}

const waiting = "The others are checked when the chisel rests."

test "the others wait for a drag to end, or for a pause in sliding" {
  set_time_limit(120s)
  tab = aim_across_flaps(30)
  wait(past_double_press)
  start_drag(tab, (150.0, 120.0), (50.0, 55.0))
  wait(others_check_time)
  expect findings(tab) == ["Nothing will drop from this banner.", waiting]
  tab.pointer_up()
  expect findings(tab) == both_flaps_drop

  tab.type(role(:field, "Size"), "10")
  expect findings(tab)[1] == waiting and pictures(tab) == []
  wait(others_check_time)
  expect findings(tab)[1] == "Nothing will drop from the others."
}

test "a blow that comes before its preview drops nothing, but shows it" {
  set_time_limit(120s)
  tab = aim_across_flaps(30)
  wait(past_double_press)
  if each(false, true) { start_drag(tab, (150.0, 120.0), (50.0, 55.0)) } else { tab.press("left") }

  tab.press("enter")
  expect tab.is_disabled("Undo") and findings(tab) == both_flaps_drop
  expect notices(tab)
    == ["Nothing was cut yet, since paper would drop from other banners. Look, and cut again."]
  wait(reading_time)
  tab.press("enter")
  expect tab.is_enabled("Undo") and tab.is_disabled(cut_button)
}

test "such a blow is made at once if the others would drop nothing" {
  set_time_limit(120s)
  tab = aim_across_flaps(10)
  tab.press("left")
  expect findings(tab)[1] == waiting
  tab.press("enter")
  expect tab.is_enabled("Undo") and tab.is_disabled(cut_button) and notices(tab) == []
}

test "thin necks that only the other banners would get are warned of, at the limit that's set" {
  set_time_limit(120s)

  // This leaves 2.5 mm on each side of a flap.
  tab = aim_across_flaps(15)
  wait(others_check_time)
  expect tab.texts(css(".neck")) == []
  tab.type(role(:field, "Under"), "3")
  wait(others_check_time)
  expect tab.texts(css(".neck")) == ["In 2 others it leaves 4 thin necks, down to 2.5 mm."]
  expect pictures(tab) == ["Banner 2, orange: 2 thin necks", "Banner 4, green: 2 thin necks"]

  // The warning goes with the switch, and once the necks are no longer this cut's.
  tab.click(each(every_switch, cut_button))
  expect tab.texts(css(".neck")) == [] and pictures(tab) == []
  wait(others_check_time)
  expect tab.texts(css(".neck")) == []
}

test "in lace, each banner gets the warnings that it would get on the bench" {
  set_time_limit(120s)
  tab = open_page()
  tab.type(role(:field, "Under"), "3")
  var drops = List<Text>(), necks = List<Text>()
  for i, color in ["Orange", "Yellow", "Green", "Blue"] {
    tab.click("{color} banner")
    name = "Banner {i + 2}, {color.lower_ascii()}"
    drops += tab.texts(css(".drop span")).map(text => "{name}: {text.replace(").", ")")}")
    necks += tab.texts(css(".neck.new strong")).map(text => "{name}: {text}")
  }

  tab.click("Pink banner")
  tab.click(every_switch)
  wait(others_check_time)
  expect drops.size == 4 and necks.size > 0 and pictures(tab) == drops + necks
}
