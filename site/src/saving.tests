import random
import test_tabs { css, wait }
import ./rules/samples { save_of }
import ./steps {
  chosen, middle_of_string, new_banner, notice_time, notices, open_page, opened_at, opened_at_daisy,
  order, picture_of, reload,
}

with test_tabs

test "cuts and colors are still there after a reload" {
  set_time_limit(120s)
  tab = open_page()
  tab.click("Cut and let it drop")
  tab.click("Purple")
  expect middle_of_string(tab) == "purple"
  tab.reload()
  wait(300ms)
  expect opened_at_daisy(tab) == "hole" and opened_at(tab, 200.0, 120.0) == "purple"
}

test "the page starts afresh if what's saved is damaged" {
  set_time_limit(120s)
  tab = open_page()
  tab.store(:local, "garland", `{"banners":[{"id":0,"tissue":"blue","runs":[5]}],"chosen_at":0}`)
  tab.reload()
  expect middle_of_string(tab) == "pink"
}

test "cutting goes on when the browser has no room to save, and the page says so" {
  set_time_limit(120s)
  tab = open_page()
  tab.set_storage_full(true)
  tab.click("Cut and let it drop")
  wait(2s)
  expect opened_at_daisy(tab) == "hole"
  expect tab.screen().contains("save")
}

// One uncut banner, in purple.
const other_string = `{"banners":[{"id":0,"tissue":"purple","runs":[172800]}],"chosen_at":0}`

test "a tab that slept through another's save doesn't erase it by choosing a banner" {
  set_time_limit(120s)
  tab = open_page()
  tab.store(:local, "garland", other_string, is_heard: false)
  tab.click("Green banner")
  tab.reload()
  expect middle_of_string(tab) == "purple"
}

test "whatever is pressed in a tab that's behind, it keeps the newer string and shows it" {
  set_time_limit(240s)
  tab = open_page()
  for control in ["Green", "Blue", "Undo"] { tab.click(control) }
  tab.store(:local, "garland", other_string, is_heard: false)
  match each("Cut and let it drop", "Orange", "take down", "Undo", "Redo", "add", "move") {
    "add" => new_banner(tab, "Sun")
    "take down" => steps.take_down(tab)
    "move" => tab.drag("Orange banner", "Yellow banner")
    control => tab.click(control)
  }

  is_kept = tab.stored(:local, "garland") == other_string
  expect is_kept
  expect opened_at(tab, 200.0, 120.0) == "purple"
  expect tab.is_disabled("Undo") and tab.is_disabled("Redo")
  expect tab.count(css("[data-kind]")) == 1 and tab.has_text(css("[data-kind]"), "Another tab")

  tab.click("Yellow")
  expect tab.stored(:local, "garland") == other_string.replace("purple", "yellow")
}

test "changes that couldn't be saved build on each other, and are saved once there's room" {
  set_time_limit(120s)
  tab = open_page()
  tab.click("Blue")
  tab.set_storage_full(true)
  tab.click("Cut and let it drop")
  tab.click("Green")
  tab.set_storage_full(false)
  tab.click("Purple")
  tab.reload()
  wait(300ms)
  expect opened_at_daisy(tab) == "hole" and opened_at(tab, 200.0, 120.0) == "purple"
}

// Each has a hole of its own length. Their ids aren't their places.
const six_banners: List<Text> = [
  `{"id":3,"tissue":"purple","runs":[48100,10,124690]}`,
  `{"id":0,"tissue":"blue","runs":[48100,20,124680]}`,
  `{"id":5,"tissue":"green","runs":[48100,30,124670]}`,
  `{"id":1,"tissue":"yellow","runs":[48100,40,124660]}`,
  `{"id":2,"tissue":"orange","runs":[48100,50,124650]}`,
  `{"id":4,"tissue":"pink","runs":[48100,60,124640]}`,
]

fn with_fifth_cut_short() -> Text { save_of(six_banners, chosen_at: 1).replace(",124650", "") }

test "a banner whose paper stops short is lost alone, and its text is kept" {
  set_time_limit(120s)
  tab = open_page(saved: with_fifth_cut_short())
  expect order(tab) == "Purple Blue Green Yellow Pink" and chosen(tab) == "Blue banner"
  expect notices(tab) == ["1 banner couldn't be read. The rest are on your string."]

  tab.click("Orange")
  reload(tab)
  expect order(tab) == "Purple Orange Green Yellow Pink" and notices(tab) == []
  expect tab.stored(:local, "garland")
    == save_of(six_banners[..4] + six_banners[5..], chosen_at: 1).replace("blue", "orange")
  expect tab.stored(:local, "garland.unread") == with_fifth_cut_short()
}

// Each replaces some of a banner's text. Only those that spoil its paper or its color lose it.
table Harm    | part: Str    | spoiled: Str      | loses_it: Bool {
  unharmed    | `"id"`       | `"id"`            | false
  no_id       | `"id"`       | `"di"`            | false
  odd_id      | `"id":`      | `"id":"x","was":` | false
  shared_id   | `"id":`      | `"id":0,"was":`   | false
  short_paper | "48100,"     | ""                | true
  long_paper  | "48100"      | "48101"           | true
  odd_paper   | "48100"      | "48101,-1"        | true
  odd_color   | `"tissue":"` | `"tissue":"off-`  | true
  no_color    | `"tissue"`   | `"issue"`         | true
}

test "whatever is wrong with the others, a banner that can be read comes back" {
  set_time_limit(240s)
  colors = ["Purple", "Blue", "Green", "Yellow", "Orange", "Pink"]
  tab = open_page(saved: save_of(six_banners, chosen_at: 0))
  pictures = colors.map(color => picture_of(tab, color))
  var dice = random.new(1)
  for chosen_at in -1..=6 {
    // Six different harms always lose some banners, and leave some.
    var harms = Harm.all.map(harm => harm)
    dice.shuffle(edit harms)
    harmed = List.filled_by(6, i => six_banners[i].replace(harms[i].part, harms[i].spoiled))
    tab.store(:local, "garland", save_of(harmed, chosen_at: chosen_at), is_heard: false)
    reload(tab)

    left = [0, 1, 2, 3, 4, 5].filter(i => not harms[i].loses_it)
    expect order(tab) == left.map(i => colors[i]).join(" ")
    expect left.all(i => picture_of(tab, colors[i]) == pictures[i])
    expect chosen(tab) == "{colors[if left.has(chosen_at) { chosen_at } else { left[0] }]} banner"
    expect notices(tab)
      == ["{6 - left.size} banners couldn't be read. The rest are on your string."]
  }
}

test "when the chosen banner is lost too, the first is chosen, and the notice stays" {
  set_time_limit(120s)
  tab = open_page(saved: with_fifth_cut_short().replace("blue", "mauve"))
  expect order(tab) == "Purple Green Yellow Pink" and chosen(tab) == "Purple banner"
  tab.click("Cut and let it drop")
  wait(30s)
  expect notices(tab) == ["2 banners couldn't be read. The rest are on your string."]
  tab.click("Dismiss")
  wait(notice_time)
  expect notices(tab) == []
}

test "a save that can't be read at all gets a notice, and a first visit doesn't" {
  set_time_limit(120s)
  tab = open_page()
  expect order(tab) == "Pink Orange Yellow Green Blue" and notices(tab) == []
  tab.store(:local, "garland", "hello", is_heard: false)
  reload(tab)
  expect order(tab) == "Pink Orange Yellow Green Blue"
  expect notices(tab) == ["Your save couldn't be read, so the string has started afresh."]
}

test "an open tab takes the banners that it lacks from a damaged save, and can't erase them" {
  set_time_limit(240s)
  tab = open_page(saved: each(other_string, "hello"))
  tab.click(if tab.is_visible("Dismiss") { "Dismiss" } else { "Green" })
  is_heard = each(false, true)
  tab.store(:local, "garland", with_fifth_cut_short(), is_heard: is_heard)
  if not is_heard { tab.click("Yellow") }
  wait(notice_time)
  expect order(tab) == "Purple Blue Green Yellow Pink" and tab.is_disabled("Undo")
  expect notices(tab).has("1 banner couldn't be read. The rest are on your string.")
}

test "an open tab that has all of a damaged save's banners loses none, and mends it" {
  set_time_limit(120s)
  tab = open_page(saved: save_of(six_banners, chosen_at: 1))
  tab.store(:local, "garland", each(with_fifth_cut_short(), "hello"))
  tab.click("Green banner")
  expect tab.stored(:local, "garland") == save_of(six_banners, chosen_at: 2) and notices(tab) == []
}

test "the damaged text is still kept if the first saves after it fail" {
  set_time_limit(120s)
  tab = open_page(saved: with_fifth_cut_short())
  tab.set_storage_full(true)
  tab.click("Orange")
  tab.click("Pink banner")
  expect tab.stored(:local, "garland") == with_fifth_cut_short()
  tab.set_storage_full(false)
  tab.click("Blue")
  expect notices(tab).size == 1
  reload(tab)
  expect order(tab) == "Purple Orange Green Yellow Blue"
  expect tab.stored(:local, "garland.unread") == with_fifth_cut_short()
}

test "the browser asks before a change that couldn't be saved is left" {
  set_time_limit(120s)
  tab = open_page(saved: other_string)
  tab.set_storage_full(true)
  new_banner(tab, "Marigold")
  if each(false, true) { tab.click("Purple banner") }
  expect tab.screen().contains("couldn't be saved")
  tab.reload()
  expect tab.browser_messages() == ["Leave site?"]
}

test "it stops asking once a save succeeds" {
  set_time_limit(120s)
  tab = open_page(saved: other_string)
  tab.set_storage_full(true)
  new_banner(tab, "Marigold")
  marigold = picture_of(tab, "Pink")
  tab.set_storage_full(false)
  tab.click("Blue")
  reload(tab)
  expect tab.browser_messages() == [] and picture_of(tab, "Blue") == marigold
}

test "it doesn't ask while the banners are all saved, even if there's no room" {
  set_time_limit(120s)
  tab = open_page(saved: save_of(six_banners, chosen_at: 0))
  tab.click("Blue")
  tab.set_storage_full(true)
  for control in ["Half", "Petal", "Blue", "Green banner"] { tab.click(control) }
  tab.reload()
  expect tab.browser_messages() == []
}
