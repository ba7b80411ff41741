import json
import test_tabs { BrowserTab, css, wait }
import ./rules/designs { first_garland }
import ./rules/garland { Garland }
import ./rules/grid { cell_at }
import ./rules/outline { path_of, trace_loops }
import ./rules/point { Point }
import ./rules/samples { block_of }
import ./steps {
  Screen, chosen, cut_button, every_switch, findings, new_banner, open_page, order,
  past_double_press, phone, picture_of, reading_time, reload, saved_string, settings, string_of,
  take_chisel, take_down, tap_at,
}

with test_tabs

fn aim_along_top(tab: BrowserTab) {
  tab.click("Fan")
  take_chisel(tab, "Round", 4)
  tap_at(tab, 15.0, 7.0)
}

// For each banner, how many separate holes it has gained, and how many mm² it has lost.
fn losses(before: Garland, after: Garland) -> List<(Int, F64)> {
  List.filled_by(before.banners.size, i => {
    lost = before.banners[i].sheet().paper.without(after.banners[i].sheet().paper)
    (trace_loops(lost).size, grid.in_square_mm(lost.cells().size))
  })
}

// The pictures on the rack are those of this string.
fn shows(tab: BrowserTab, string: Garland) -> Bool {
  tab.count(css(".thumbnail")) == string.banners.size
    and string.banners.all(
      hung => tab.count(css(".thumbnail path[d='{path_of(hung.sheet().paper)}']")) > 0
    )
}

test "the button, Enter and a tap each cut every banner, as one step to undo" {
  set_time_limit(240s)
  tab = open_page()
  expect not tab.is_checked(every_switch)
  tab.click(every_switch)
  aim_along_top(tab)
  expect tab.texts(cut_button) == ["Cut every banner"]
  wait(past_double_press)
  match each("button", "enter", "tap") {
    "button" => tab.click(cut_button)
    "enter" => tab.press_in(css("#bench"), "enter")
    else => tap_at(tab, 15.0, 7.0)
  }

  struck = saved_string(tab)
  expect losses(first_garland(), struck) == List.filled(5, (8, 104.0))
  is_along_top = struck.banners.all(hung => {
    paper = hung.sheet().paper
    List.filled_by(8, i => cell_at(30 + 60 * i, 14)).all(cell => not paper.has(cell))
  })

  expect is_along_top
  expect order(tab) == "Pink Orange Yellow Green Blue" and chosen(tab) == "Pink banner"

  tab.click("Undo")
  is_undone = saved_string(tab) == first_garland()
  expect is_undone and tab.is_disabled("Undo")
  tab.click("Redo")
  is_redone = saved_string(tab) == struck
  expect is_redone and tab.is_disabled("Redo")
}

test "a cut that was tried on one banner can be given to the rest, but only once" {
  set_time_limit(120s)
  tab = open_page()
  tab.click("Flat")
  take_chisel(tab, "Round", 6)
  tap_at(tab, 120.0, 7.0)
  tab.click("Cut")
  only_pink = [(1, 28.0)] + List.filled(4, (0, 0.0))
  expect losses(first_garland(), saved_string(tab)) == only_pink and tab.is_disabled("Cut")

  tab.click(every_switch)
  expect findings(tab)
    == ["Only other banners have paper under the blade.", "Nothing will drop from the others."]
  tab.click(cut_button)
  expect losses(first_garland(), saved_string(tab)) == List.filled(5, (1, 28.0))
  expect tab.is_disabled(cut_button)
  expect findings(tab) == ["There's no paper under the blade. Move the chisel for your next cut."]

  tab.press_in(css("#bench"), "enter")
  tab.click("Undo")
  expect losses(first_garland(), saved_string(tab)) == only_pink
  tab.click("Undo")
  is_mended = saved_string(tab) == first_garland()
  expect is_mended and tab.is_disabled("Undo")
}

test "words are cut in every banner of a spelled name, and are in all the patterns" {
  set_time_limit(120s)
  tab = open_page(saved: string_of([:frame]))
  take_chisel(tab, "Words", 16)
  tab.type("Your words", "ANA")
  tab.click("Spell it along the string")
  spelled = saved_string(tab)
  tab.click(every_switch)
  tab.click("Flat")
  tab.type("Your words", "♥")
  tap_at(tab, 120.0, 50.0)
  tab.click(cut_button)

  heart = block_of("♥", :holes).placed(Point(120.0, 50.0), 16).blade()
  struck = saved_string(tab)
  expect struck.banners.size == 4 and heart.has(cell_at(240, 100))
  tab.click("Print")
  tab.click("Patterns for the whole string")
  for i, hung in struck.banners {
    (before, after) = (spelled.banners[i].sheet().paper, hung.sheet().paper)
    has_heart = before.without(after) == heart and after == before.without(heart)
    is_shown = picture_of(tab, hung.tissue.label) == path_of(after)
      and tab.attribute(css(".patterns figure:nth-of-type({i + 1}) path"), "d") == path_of(after)
    expect has_heart and is_shown
  }
}

test "flipping the switch keeps the aim and the bridge, which is then left in every banner" {
  set_time_limit(120s)
  tab = open_page(saved: string_of([:blank, :blank, :blank]))
  tab.click("Half")
  take_chisel(tab, "Crescent", 40, angle: 180)
  tap_at(tab, 120.0, 90.0)
  tab.click("Leave bridge 1")
  tab.click(every_switch)
  expect tab.is_visible("Take back") and tab.is_disabled("Undo")
  expect settings(tab) == "Half, Crescent, 40 mm, 180°, 2 mm"
  tab.click(cut_button)

  struck = saved_string(tab)
  are_same = struck.banners.all(hung => hung.runs == struck.banners[0].runs)
  expect are_same and struck.banners[0].sheet().paper.has(cell_at(240, 180))

  // The two bridges part the ring in two.
  expect losses(json.decode<Garland>(string_of([:blank])), struck)[0].0 == 2
}

test "the switch outlasts a choice and a color, which only one banner gets, but not a reload" {
  set_time_limit(120s)
  tab = open_page()
  for control in [every_switch, "Yellow banner", "Purple"] { tab.click(control) }
  expect tab.is_checked(every_switch) and order(tab) == "Pink Orange Purple Green Blue"
  aim_along_top(tab)
  tab.click(cut_button)
  reload(tab)
  expect not tab.is_checked(every_switch) and chosen(tab) == "Purple banner"
  expect losses(first_garland(), saved_string(tab)) == List.filled(5, (8, 104.0))
  expect shows(tab, saved_string(tab))
}

test "spelling, the bin and the keys do as ever while the switch is on" {
  set_time_limit(120s)
  tab = open_page()
  tab.click(every_switch)
  tab.press_in(every_switch, "r")
  expect settings(tab) == "Rosette, Crescent, 40 mm, 218°, 2 mm"
  tab.click("Words")
  tab.type("Your words", "A")
  tab.click("Spell it along the string")
  expect tab.count(css(".thumbnail")) == 6
  take_down(tab)
  is_as_at_first = saved_string(tab) == first_garland()
  expect is_as_at_first and tab.is_checked(every_switch)
}

test "a finger cuts twelve banners on a phone, and another tab sees them but keeps its switch" {
  set_time_limit(240s)
  first = open_page(screen: Screen { ..phone, is_touch: false })
  for _ in 0..7 { new_banner(first, "Lace frame") }
  before = saved_string(first)
  second = open_page()
  (switch, button) = (first.bounding_box(css(".report label")), first.bounding_box(cut_button))
  expect switch.height >= 44.0 and switch.y == button.y and not switch.overlaps(button)
  first.tap(css(".report label"))
  aim_along_top(first)
  first.tap(cut_button)
  wait(300ms)

  struck = saved_string(first)
  expect losses(before, struck) == List.filled(12, (8, 104.0))
  expect shows(first, struck) and shows(second, struck)
  expect first.is_checked(every_switch) and not second.is_checked(every_switch)
  expect not first.overflows_horizontally(css("html"))
}

test "a tab that slept through another's save doesn't strike a string that it hasn't shown" {
  set_time_limit(120s)
  tab = open_page()
  tab.click(every_switch)
  wait(reading_time)
  tab.store(:local, "garland", string_of([:blank, :blank]), is_heard: false)
  tab.click(cut_button)
  expect tab.stored(:local, "garland") == string_of([:blank, :blank])
  expect order(tab) == "Pink Orange" and tab.is_disabled("Undo")
}

test "Help explains the switch" {
  set_time_limit(120s)
  tab = open_page()
  tab.click("Help")
  expect tab.has_text(css(".help"), "Cut every banner. While this switch is on")
  expect tab.has_text(css(".help"), "has been on the screen for half a second")
}
