// At 4 pixels to the millimeter, a fold pulls from 1.25 mm away.
fn dropped_at(x: F64, y: F64) -> Point {
  frame = Framing(Point(480.0, 384.0), Fold.rosette.size(), 0.0)
  tool = Chisel { shape: :round, at: Point(20.0, 50.0), length: 10 }
  Grip(tool, [], tool.at, frame).dragged_to(tool, Point(x, y), :rosette, frame).at
}

test "a chisel is pulled onto a fold or a corner that's near" {
  expect dropped_at(60.0, 95.0) == Point(60.0, 96.0)
  expect dropped_at(73.5, 50.5) == Point(74.0, 50.0)
  expect dropped_at(119.0, 95.7) == Point(120.0, 96.0)
  expect dropped_at(60.1, 93.9) == Point(60.0, 94.0)
}
