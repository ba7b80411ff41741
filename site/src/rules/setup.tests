const sound =
  `{"fold":"fan","neck_limit":5,"shape":"petal","at":{"x":30,"y":75.5},"length":12,"angle":40}`

test "a setup comes back from being saved, anywhere that the chisel can go" {
  way = Fold.all[each(0..Fold.all.size)]
  at = each(Point(0.0, 0.0), Point(12.5, 90.5), way.size())
  tool = Chisel { shape: :tooth, at, length: 90, angle: 359 }
  loaded = json.decode<Setup>(json.encode(Setup(way, tool, 3)))
  expect (loaded.fold, loaded.tool(), loaded.neck_limit) == (way, tool, 3)
}

test "a setup that the controls couldn't have made is refused" {
  expect json.try_decode<Setup>(sound) is not none
  (part, spoiled) = each(
    ("fan", "crane"),
    (":5,", ":6,"),
    (":5,", ":1,"),
    ("petal", "star"),
    (":30,", ":30.5,"),
    (":30,", `:"NaN",`),
    ("75.5", "-1"),
    ("75.5", "1e300"),
    (":12,", ":91,"),
    (":40", ":360"),
    (`,"angle":40`, ""),
  )
  expect json.try_decode<Setup>(sound.replace(part, spoiled)) is none
}

test "a setup from before there were words opens with the chisel picked" {
  loaded = json.decode<Setup>(sound)
  expect not loaded.wording.is_picked and loaded.wording.typed == ""
  expect loaded.tool() == Chisel { shape: :petal, at: Point(30.0, 75.5), length: 12, angle: 40 }
}

test "words come back as they were typed, unless their size couldn't have been set" {
  wording = Wording { is_picked: true, typed: " ñ [\n\"♥", style: :paper, size: 12, angle: 359 }
  text = json.encode(Setup { ..json.decode<Setup>(sound), wording })
  expect json.decode<Setup>(text).wording == wording
  expect json.try_decode<Setup>(text.replace(`"size":12`, `"size":11`)) is none
}
