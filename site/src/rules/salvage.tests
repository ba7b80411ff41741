import ./designs { first_garland }
import ./samples { blank_runs, save_of }

const plain = `{"id":0,"tissue":"blue","runs":[172800]}`

test "a sound save loses nothing" {
  var sound = first_garland()
  sound.move(0, 3)
  expect salvage(json.encode(sound)) == Salvage { garland: sound, lost: 0 }
}

test "nothing comes of a save that can't be read as a whole, or has no banner that can" {
  expect salvage(each("", "hello", "null", "[]", `{"banners":7}`)) is none
  expect salvage(save_of([])) is none and salvage(save_of(["7"])) is none
  expect salvage(save_of([plain]).replace("]}]}", "]}")) is none
}

test "any value at all can stand beside a banner" (sample: json.Sample) {
  expect salvage(save_of([sample.tree().json(), plain]))
    == Salvage { garland: Garland(:blue, blank_runs), lost: 1 }
}

test "so can one that a strict reader of JSON would refuse" {
  odd = each(`{"id":1,"id":2}`, `"\ud800"`, "1e999", "[".repeat(5000) + "]".repeat(5000))
  expect salvage(save_of([plain, odd]))?.lost == 1
}

test "the first is chosen if the choice can't be told" {
  for choice in ["", `,"chosen_at":null`, `,"chosen_at":"1"`, `,"chosen_at":1.5`] {
    found = salvage(`{"banners":[` + "{plain},{plain}]{choice}}") else panic("both can be read")
    expect found.garland.chosen_at == 0 and found.lost == 0
  }
}

test "the string still holds only twelve, and the rest count as lost" {
  found = salvage(save_of(List.filled_by(15, i => if i == 2 { "null" } else { plain })))
  expect found?.garland.banners.size == 12 and found?.lost == 3
}
