import ./grid { Cell, Mask }
import ./point { center_of }
import ./samples { block_of }

const middle = Point(120.0, 90.0)

data Bounds { left: F64, top: F64, right: F64, bottom: F64 }

fn bounds_of(cells: [Cell]) -> Bounds {
  (xs, ys) = (cells.map(cell => center_of(cell).x).sorted(), cells.map(cell => center_of(cell).y))
  Bounds {
    left: xs[0] - 0.25,
    top: ys[0] - 0.25,
    right: xs[xs.size - 1] + 0.25,
    bottom: ys[ys.size - 1] + 0.25,
  }
}

fn holes_of(drawn: Stencil) -> List<Cell> { Mask.full().without(drawn.paper()).cells() }

test "the size is a capital's height" {
  size = each(12, 30, 47, 90)
  box = bounds_of(holes_of(block_of("F", :holes).placed(middle, size)))
  expect (box.bottom - box.top - F64(size)).abs() <= 0.5
}

test "a block fills its proportions, about its middle, and turns clockwise" {
  words = block_of(each("sofía", "I", "¡FELIZ\nCUMPLEAÑOS\nJOSÉ!"), each(Style.all))
  half = words.proportions().times(10.0)
  box = bounds_of(holes_of(words.placed(middle, 20)))
  for (found, meant) in [
    (box.left, 120.0 - half.x),
    (box.right, 120.0 + half.x),
    (box.top, 90.0 - half.y),
    (box.bottom, 90.0 + half.y),
  ] {
    expect (found - meant).abs() <= 0.75
  }

  // An L's stem goes from the left to the top.
  turned = block_of("L", :holes).placed(middle, 60, angle: 90).paper()
  expect not Point(140.0, 77.0).is_on(turned) and Point(140.0, 103.0).is_on(turned)
}

test "lines are centered on each other, and come in order" {
  holes = holes_of(block_of("HI\nMAMA\nI", each(Style.all)).placed(middle, 20))
  (top, bottom) = (bounds_of(holes).top, bounds_of(holes).bottom)
  lines = [top + 10.0, 90.0, bottom - 10.0].map(
    y => bounds_of(holes.filter(cell => (center_of(cell).y - y).abs() < 11.0))
  )
  for line in lines { expect (line.left + line.right - 240.0).abs() <= 0.5 }
  expect lines[1].left < lines[0].left < lines[2].left
}

test "what Holes cuts out is what Paper leaves standing" {
  holes = holes_of(block_of("LUZ 15", :holes).placed(middle, 30))
  standing = block_of("LUZ 15", :paper).placed(middle, 30).paper()
  expect holes.all(cell => standing.has(cell))
}

test "a window is clear all through, but for its letters and ties" {
  paper = block_of("Í    I", :paper).placed(middle, 30).paper()
  expect List.filled_by(52, i => Point(120.0, 64.5 + F64(i))).all(at => not at.is_on(paper))
}

test "no words cut nothing" {
  expect holes_of(Block(each([], [[' ']]), each(Style.all)).placed(middle, 30)) == []
}
