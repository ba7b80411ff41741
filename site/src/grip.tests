import ./keys
import ./rules/chisel { Chisel }
import ./rules/samples { sheet_of }
import ./rules/stencil { Stencil }
import ./rules/tool { PlacedWords }

const round_chisel = Tool.chisel(Chisel { shape: :round, at: Point(20.0, 50.0), length: 10 })

// At 4 pixels to the millimeter, a fold pulls from 1.25 mm away.
fn dropped_at(x: F64, y: F64) -> Point {
  frame = Framing(Point(480.0, 384.0), Fold.rosette.size(), 0.0)
  held = Grip(round_chisel, [], round_chisel.pose().at, frame)
  held.dragged_to(round_chisel, Point(x, y), :rosette, frame).at
}

test "a chisel is pulled onto a fold or a corner that's near" {
  expect dropped_at(60.0, 95.0) == Point(60.0, 96.0)
  expect dropped_at(73.5, 50.5) == Point(74.0, 50.0)
  expect dropped_at(119.0, 95.7) == Point(120.0, 96.0)
  expect dropped_at(60.1, 93.9) == Point(60.0, 94.0)
}

test "keys can step to wherever a chisel is dropped, from any side" (x: u8, y: u8) {
  at = dropped_at(F64(x) * 0.47, F64(y) * 0.37)
  for heading in [Point(1.0, 0.0), Point(-1.0, 0.0), Point(0.0, 1.0), Point(0.0, -1.0)] {
    steps = keys.bench_commands.map(command => if command.id is :nudge(right, down) {
      Point(right, down).dot(heading)
    } else {
      0.0
    })

    expect steps.any(step => step > 0.0 and at.dot(heading).floor_mod(step) == 0.0)
  }
}

test "a press anywhere on a bridge finds that bridge, and is never taken for the blade" {
  set_time_limit(120s)
  (way, held) = each(
    (Fold.rosette, Chisel { shape: :crescent, at: Point(89.0, 83.0), length: 40, angle: 203 }),
    (Fold.fan, Chisel { shape: :round, at: Point(15.0, 60.0), length: 50 }),
    (Fold.fan, Chisel { shape: :tooth, at: Point(15.0, 0.0), length: 70 }),
    (Fold.pleats, Chisel { shape: :straight, at: Point(30.0, 140.0), length: 70, angle: 80 }),
  )
  tool = Tool.chisel(held)
  (before, cut) = (sheet_of(:marigold), tool.cut(way))
  outcome = before.outcome_of(cut)
  offers = bridge.suggest(before, cut, outcome, outcome.pieces(), each(4.0, 7.0))
  expect not offers.is_empty()

  frame = Framing(each(Point(320.0, 270.0), Point(920.0, 770.0)), way.size(), 36.0)
  for place in offers.flat_map(offer => offer.gap) {
    at = point.center_of(place)
    expect part_at(tool, offers, at, frame) is :bridge | :turn_knob | :size_knob

    // Another bridge's number may lie over it.
    expect offer_at(offers, at, frame) is some(found)
      and (found.gap.has(place) or at.distance_to(found.middle()) * frame.scale < 14.0)
  }
}

test "a knob can be dragged even where it lies over a bridge" {
  frame = Framing(Point(480.0, 384.0), Fold.rosette.size(), 0.0)
  offer = Bridge { gap: cells_inside(polygon.rectangle(18.0, 30.0, 22.0, 70.0)), saves: [] }
  expect part_at(round_chisel, [offer], turn_knob(round_chisel, frame), frame) == :turn_knob
  expect part_at(round_chisel, [offer], size_knob(round_chisel, frame), frame) == :size_knob
}

fn words_at(pose: Pose) -> Tool {
  :words(PlacedWords { pose, proportions: Point(6.0, 3.0), stencil: Stencil {} })
}

// It's 120 by 60 mm, and turned to lie along the sheet's height.
const block = words_at(Pose { at: Point(120.0, 90.0), length: 20, angle: 90 })

fn flat_frame() -> Framing { Framing(Point(480.0, 360.0), Fold.flat.size(), 0.0) }

test "a block of words is held anywhere in its box, and has its knobs above and below" {
  frame = flat_frame()
  expect part_at(block, [], Point(148.0, 148.0), frame) == :blade
  expect part_at(block, [], Point(154.0, 148.0), frame) == :paper
  expect part_at(block, [], Point(148.0, 154.0), frame) == :paper
  expect part_at(block, [], Point(165.0, 90.0), frame) == :turn_knob
  expect part_at(block, [], Point(75.0, 90.0), frame) == :size_knob
}

test "a block's size knob follows the pointer, from 12 to 90 mm" {
  frame = flat_frame()
  held = Grip(block, [], size_knob(block, frame), frame)
  larger = held.dragged_to(block, Point(60.0, 90.0), :flat, frame)
  expect larger.length == 30
  expect size_knob(words_at(larger), frame).distance_to(Point(60.0, 90.0)) < 0.01
  expect held.dragged_to(block, block.pose().at, :flat, frame).length == 12
  expect held.dragged_to(block, Point(-200.0, 90.0), :flat, frame).length == 90
}
