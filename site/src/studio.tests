import test_tabs { css, wait }
import ./steps { middle_of_string, new_banner, open_page, opened_at }

with test_tabs

test "undo brings back what a cut dropped, and redo drops it again" {
  set_time_limit(120s)
  tab = open_page()
  expect tab.is_disabled("Undo")
  tab.click("Cut and let it drop")
  tab.click("Undo")
  expect opened_at(tab, 143.0, 105.5) == "dropping" and tab.is_disabled("Undo")
  tab.click("Redo")
  expect opened_at(tab, 143.0, 105.5) == "hole" and tab.is_disabled("Redo")
}

test "cuts and colors are still there after a reload" {
  set_time_limit(120s)
  tab = open_page()
  tab.click("Cut and let it drop")
  tab.click("Purple")
  expect middle_of_string(tab) == "purple"
  tab.reload()
  wait(300ms)
  expect opened_at(tab, 143.0, 105.5) == "hole" and opened_at(tab, 200.0, 120.0) == "purple"
}

test "two tabs keep each other's changes, and one can't undo the other's" {
  set_time_limit(120s)
  (first, second) = (open_page(), open_page())
  first.click("Green")
  wait(300ms)
  second.click("Cut and let it drop")
  wait(300ms)
  expect first.is_disabled("Undo")
  expect opened_at(first, 143.0, 105.5) == "hole" and opened_at(first, 200.0, 120.0) == "green"
}

test "the page starts afresh if what's saved is damaged" {
  set_time_limit(120s)
  tab = open_page()
  tab.store(:local, "garland", `{"banners":[{"id":0,"tissue":"blue","runs":[5]}],"chosen_at":0}`)
  tab.reload()
  expect middle_of_string(tab) == "pink"
}

test "cutting goes on when the browser has no room to save, and the page says so" {
  set_time_limit(120s)
  tab = open_page()
  tab.set_storage_full(true)
  tab.click("Cut and let it drop")
  wait(2s)
  expect opened_at(tab, 143.0, 105.5) == "hole"
  expect tab.screen().contains("save")
}

// One uncut banner, in purple.
const other_string = `{"banners":[{"id":0,"tissue":"purple","runs":[172800]}],"chosen_at":0}`

test "a tab that slept through another's save doesn't erase it by choosing a banner" {
  set_time_limit(120s)
  tab = open_page()
  tab.store(:local, "garland", other_string, is_heard: false)
  tab.click("Green banner")
  tab.reload()
  expect middle_of_string(tab) == "purple"
}

test "whatever is pressed in a tab that's behind, it keeps the newer string and shows it" {
  set_time_limit(240s)
  tab = open_page()
  for control in ["Green", "Blue", "Undo"] { tab.click(control) }
  tab.store(:local, "garland", other_string, is_heard: false)
  match each(
    "Cut and let it drop",
    "Orange",
    "Take this banner down",
    "Undo",
    "Redo",
    "add",
    "move",
  ) {
    "add" => new_banner(tab, "Sun")
    "move" => tab.drag("Orange banner", "Yellow banner")
    control => tab.click(control)
  }

  is_kept = tab.stored(:local, "garland") == other_string
  expect is_kept
  expect opened_at(tab, 200.0, 120.0) == "purple"
  expect tab.is_disabled("Undo") and tab.is_disabled("Redo")
  expect tab.count(css("[data-kind]")) == 1 and tab.has_text(css("[data-kind]"), "Another tab")

  tab.click("Yellow")
  expect tab.stored(:local, "garland") == other_string.replace("purple", "yellow")
}

test "changes that couldn't be saved build on each other, and are saved once there's room" {
  set_time_limit(120s)
  tab = open_page()
  tab.click("Blue")
  tab.set_storage_full(true)
  tab.click("Cut and let it drop")
  tab.click("Green")
  tab.set_storage_full(false)
  tab.click("Purple")
  tab.reload()
  wait(300ms)
  expect opened_at(tab, 143.0, 105.5) == "hole" and opened_at(tab, 200.0, 120.0) == "purple"
}
