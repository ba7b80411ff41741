import ./designs { first_garland }
import ./samples { blank_runs, random_cuts, sheet_after, slot }

fn garland_of(count: Int) -> Garland {
  var made = Garland(:pink, blank_runs)
  for _ in 1..count { made.add(blank_runs) }
  made
}

fn ids(of: Garland) -> List<Int> { of.banners.map(hung => hung.id) }

test "a cut sheet comes back from being saved, and the other banner is left alone" {
  var saved = garland_of(2)
  cut_sheet = sheet_after(random_cuts(u32(each(0..4)), 5))
  saved.set_sheet(cut_sheet)
  loaded = json.decode<Garland>(json.encode(saved))
  expect loaded.chosen().sheet() == cut_sheet
  expect loaded.banners[0].sheet() == Sheet.uncut()
}

test "a damaged garland is refused" {
  text = json.encode(garland_of(1))
  expect json.try_decode<Garland>(text.replace("172800", "172801")) is none
  expect json.try_decode<Garland>(text.replace(`"chosen_at":0`, `"chosen_at":1`)) is none
}

test "a garland is refused if two banners share an id, since one couldn't be chosen" {
  expect json.try_decode<Garland>(json.encode(garland_of(2)).replace(`"id":1`, `"id":0`)) is none
}

test "a new banner hangs after the chosen one, in a new color" {
  var string = garland_of(2)
  string.choose(0)
  string.add(blank_runs)
  expect ids(string) == [0, 2, 1] and string.chosen().tissue == :yellow
}

test "a string holds from one to twelve banners" {
  var string = garland_of(14)
  expect string.banners.size == 12
  for _ in 0..14 { string.take_down(copy string.chosen()) }
  expect ids(string) == [0]
}

test "moving a banner doesn't change which is chosen" {
  var string = garland_of(3)
  string.move(0, 2)
  expect ids(string) == [1, 2, 0] and string.chosen().id == 2
}

test "one blow does what choosing and cutting each banner in turn does" {
  set_time_limit(120s)
  var stacked = first_garland()
  stacked.choose(2)
  var by_turns = copy stacked
  for cut in random_cuts(u32(each(0..3)), 3) {
    stacked.cut_all(cut)
    for id in ids(by_turns) {
      by_turns.choose(id)
      by_turns.set_sheet(by_turns.chosen().sheet().outcome_of(cut).kept)
    }
  }

  by_turns.choose(2)
  is_same = stacked == by_turns and stacked != first_garland()
  expect is_same
}

test "a banner that the blade misses isn't even written another way" {
  // Its top ten rows are paper, in two runs where one would do.
  var string = Garland(:pink, [4000, 0, 800, 168000])
  string.add(blank_runs)
  string.cut_all(slot(0.0, 90.0, 240.0, 92.0))
  expect string.banners.map(hung => hung.runs.value) == [[4000, 0, 800, 168000], [86400, 86400]]
}
