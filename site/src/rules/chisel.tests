import ./flood { flood }
import ./grid { Mask }
import ./polygon { cells_inside }

const middle = Point(120.0, 90.0)

fn covers(chisel: Chisel, right: F64, down: F64) -> Bool {
  cells_inside(chisel.outline()).has(chisel.at.plus(Point(right, down)).nearest_cell())
}

fn area_of(shape: Shape, angle: Angle) -> F64 {
  F64(cells_inside(Chisel { shape, at: middle, length: 40, angle }.outline()).size) / 4.0
}

test "a blade cuts the area that geometry gives, however it's turned" {
  angle = each(0, 30, 90, 217)
  expect (area_of(:straight, angle) - 40.0 * 2.0).abs() < 2.0
  expect (area_of(:round, angle) - pi * 20.0 * 20.0).abs() < 6.0
  expect (area_of(:diamond, angle) - 40.0 * 24.0 / 2.0).abs() < 4.0
  expect (area_of(:tooth, angle) - 40.0 * 40.0 / 2.0).abs() < 4.0
}

test "a crescent is hollow, and turns clockwise" {
  upright = Chisel { shape: :crescent, at: middle, length: 40 }
  expect covers(upright, 20.0, 0.0)
  expect not covers(upright, 0.0, 0.0) and not covers(upright, -20.0, 0.0)

  turned = Chisel { ..upright, angle: 90 }
  expect covers(turned, 0.0, 20.0) and not covers(turned, 0.0, -20.0)
}

test "a petal is fuller toward its heel" {
  petal = Chisel { shape: :petal, at: middle, length: 40 }
  expect covers(petal, 5.5, 10.0) and not covers(petal, 5.5, -10.0)
}

test "every blade cuts one unbroken hole" (shape: Shape, length: Length, angle: Angle, shift: u8) {
  at = middle.plus(Point(F64(shift) / 100.0, F64(shift) / 37.0))
  cells = cells_inside(Chisel { shape, at, length, angle }.outline())

  // Cells that meet at a corner are one hole, so each is given a neighbor to join them by.
  var hole = Mask.empty()
  for cell in cells {
    hole.add(cell)
    hole.add(cell + 1)
  }

  reached = flood(hole, [cells[0]])
  expect cells.all(cell => reached.mask.has(cell))
}
