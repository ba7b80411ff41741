import test_tabs { role, wait }
import ./steps {
  aim_at_marigold, findings, open_page, opened_at, reload, settings, take_chisel, tap_at,
}

with test_tabs

test "a reload leaves the bench as it was, with its bridge on offer again" {
  set_time_limit(120s)
  tab = open_page()
  aim_at_marigold(tab)
  before = findings(tab)
  tab.click("Leave bridge 1")
  reload(tab)
  expect settings(tab) == "Rosette, Crescent, 30 mm, 40°, 5 mm"
  expect findings(tab) == before and tab.is_visible("Leave bridge 1")
}

test "each setting is saved by itself, and so is a chisel that a fold has pushed aside" {
  set_time_limit(120s)
  tab = open_page()
  tab.click("Round")
  reload(tab)
  tab.click("Half")
  reload(tab)
  tab.type(role(:field, "Under"), "3")
  reload(tab)
  expect settings(tab) == "Half, Round, 40 mm, 203°, 3 mm"
  tab.click("Pleats")
  reload(tab)
  expect opened_at(tab, 60.0, 83.0) == "blade" and tab.stored(:local, "garland") is none
}

test "aiming in one tab leaves another's chisel and Undo alone, until that's reloaded" {
  set_time_limit(120s)
  (first, second) = (open_page(), open_page())
  second.click("Green")
  second.click("Leave bridge 1")
  before = second.screen()
  first.click("Half")
  take_chisel(first, "Petal", 12, angle: 90)
  tap_at(first, 30.0, 60.0)
  wait(300ms)
  expect second.screen() == before and second.is_enabled("Undo")
  reload(second)
  expect settings(second) == "Half, Petal, 12 mm, 90°, 2 mm"
  expect opened_at(second, 30.0, 60.0) == "blade"
}

test "settings that can't be read or saved get no notice, and do the banners no harm" {
  set_time_limit(120s)
  tab = open_page()
  tab.click("Green")
  reload(tab)
  before = tab.screen()
  tab.store(:local, "bench", "hello")
  reload(tab)
  tab.set_storage_full(true)
  for shape in ["Petal", "Crescent"] { tab.click(shape) }
  expect tab.screen() == before
}
