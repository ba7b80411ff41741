import test_tabs { wait }
import ./steps { middle_of_string, open_page, opened_at }

with test_tabs

test "undo brings back what a cut dropped, and redo drops it again" {
  set_time_limit(120s)
  tab = open_page()
  expect tab.is_disabled("Undo")
  tab.click("Cut and let it drop")
  tab.click("Undo")
  expect opened_at(tab, 143.0, 105.5) == "dropping" and tab.is_disabled("Undo")
  tab.click("Redo")
  expect opened_at(tab, 143.0, 105.5) == "hole" and tab.is_disabled("Redo")
}

test "cuts and colors are still there after a reload" {
  set_time_limit(120s)
  tab = open_page()
  tab.click("Cut and let it drop")
  tab.click("Purple")
  expect middle_of_string(tab) == "purple"
  tab.reload()
  wait(300ms)
  expect opened_at(tab, 143.0, 105.5) == "hole" and opened_at(tab, 200.0, 120.0) == "purple"
}

test "two tabs keep each other's changes, and one can't undo the other's" {
  set_time_limit(120s)
  (first, second) = (open_page(), open_page())
  first.click("Green")
  wait(300ms)
  second.click("Cut and let it drop")
  wait(300ms)
  expect first.is_disabled("Undo")
  expect opened_at(first, 143.0, 105.5) == "hole" and opened_at(first, 200.0, 120.0) == "green"
}

test "the page starts afresh if what's saved is damaged" {
  set_time_limit(120s)
  tab = open_page()
  tab.store(:local, "garland", `{"banners":[{"id":0,"tissue":"blue","runs":[5]}],"chosen_at":0}`)
  tab.reload()
  expect middle_of_string(tab) == "pink"
}

test "cutting goes on when the browser has no room to save, and the page says so" {
  set_time_limit(120s)
  tab = open_page()
  tab.set_storage_full(true)
  tab.click("Cut and let it drop")
  wait(2s)
  expect opened_at(tab, 143.0, 105.5) == "hole"
  expect tab.screen().contains("save")
}

// One uncut banner, in purple.
const other_string = `{"banners":[{"id":0,"tissue":"purple","runs":[172800]}],"chosen_at":0}`

test "a tab that slept through another's save doesn't erase it by choosing a banner" {
  set_time_limit(120s)
  tab = open_page()
  tab.store(:local, "garland", other_string, is_heard: false)
  tab.click("Green banner")
  tab.reload()
  expect middle_of_string(tab) == "purple"
}
