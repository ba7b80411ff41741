const sound =
  `{"fold":"fan","neck_limit":5,"shape":"petal","at":{"x":30,"y":75.5},"length":12,"angle":40}`

test "a setup comes back from being saved, anywhere that the chisel can go" {
  way = Fold.all[each(0..Fold.all.size)]
  at = each(Point(0.0, 0.0), Point(12.5, 90.5), way.size())
  left = Setup { fold: way, neck_limit: 3, shape: :tooth, at, length: 90, angle: 359 }
  expect json.decode<Setup>(json.encode(left)) == left
}

test "a setup that the controls couldn't have made is refused" {
  expect json.try_decode<Setup>(sound) is not none
  (part, spoiled) = each(
    ("fan", "crane"),
    (":5,", ":6,"),
    (":5,", ":1,"),
    ("petal", "star"),
    (":30,", ":30.5,"),
    (":30,", `:"NaN",`),
    ("75.5", "-1"),
    ("75.5", "1e300"),
    (":12,", ":91,"),
    (":40", ":360"),
    (`,"angle":40`, ""),
  )
  expect json.try_decode<Setup>(sound.replace(part, spoiled)) is none
}

test "a setup from before there were words opens with the chisel picked" {
  loaded = json.decode<Setup>(sound)
  expect not loaded.wording.is_picked and loaded.wording.typed == ""
  expect loaded.chisel() == Chisel { shape: :petal, at: Point(30.0, 75.5), length: 12, angle: 40 }
}

test "words come back as they were typed, unless their size couldn't have been set" {
  wording = Wording { is_picked: true, typed: " ñ [\n\"♥", style: :paper, size: 12, angle: 359 }
  text = json.encode(Setup { ..json.decode<Setup>(sound), wording })
  expect json.decode<Setup>(text).wording == wording
  expect json.try_decode<Setup>(text.replace(`"size":12`, `"size":11`)) is none
}

test "a pose goes to the tool that's picked, and the other shares just its place" {
  first = json.decode<Setup>(sound)
  pose = Pose { at: Point(10.0, 20.0), length: 50, angle: 90 }
  with_chisel = first.posed(pose)
  expect with_chisel.chisel() == Chisel { shape: :petal, at: pose.at, length: 50, angle: 90 }
  expect with_chisel.wording == first.wording

  with_words = first.picking_words().posed(pose)
  expect with_words.words_pose() == pose and with_words.wording.is_picked
  expect with_words.chisel() == Chisel { ..first.chisel(), at: pose.at }
}
