import ./point { center_of }
import ./polygon { cells_inside }

// This model folds as hands do, by moving piles of paper onto other piles.
// It has a list of rows, each of which is a list of piles.
type Piles = List<List<List<Cell>>>

fn open_sheet() -> Piles {
  List.filled_by(360, row => List.filled_by(480, column => List.filled(1, cell_at(column, row))))
}

fn fold_right_over_left(edit piles: Piles) {
  for edit row in piles {
    for column in 0..row.size / 2 {
      lifted = row.remove(row.size - 1)
      row[column].append(lifted)
    }
  }
}

fn fold_bottom_up_to_hem(edit piles: Piles) {
  for row in 24..192 {
    lifted = piles.remove(piles.size - 1)
    for column, pile in lifted { piles[row][column].extend(pile) }
  }
}

// This lays the packet's right edge along its bottom edge.
fn fold_corner_down(edit piles: Piles) {
  for up in 0..192 {
    for left in 0..up {
      lifted = replace(edit piles[191 - up][239 - left], [])
      piles[191 - left][239 - up].append(lifted)
    }
  }
}

fn folded_by_hand(fold: Fold) -> Piles {
  var piles = open_sheet()
  if fold is not :flat { fold_right_over_left(edit piles) }
  if fold is :pleats | :fan { fold_right_over_left(edit piles) }
  if fold is :fan { fold_right_over_left(edit piles) }
  if fold is :quarters | :rosette { fold_bottom_up_to_hem(edit piles) }
  if fold is :rosette { fold_corner_down(edit piles) }
  piles
}

test "every cell lands where folding by hand puts it" {
  fold = Fold.all[each(0..6)]
  var landed = 0, thickest = 0
  for row, piles in folded_by_hand(fold) {
    for column, pile in piles {
      landed += pile.count(cell => fold.landing(cell) == cell_at(column, row))
      thickest = max(thickest, pile.size)
    }
  }

  expect landed == 480 * 360
  expect thickest == fold.layer_count()
}

expect Fold.fan.corners()[2] == Point(30.0, 180.0)
expect Fold.rosette.corners()[1..] == [Point(24.0, 0.0), Point(120.0, 96.0), Point(0.0, 96.0)]

// The bench draws its layers by these creases, and clips them to these corners.
test "folding along the creases takes each cell to its landing, which is within the corners" {
  fold = Fold.all[each(0..6)]
  creases = fold.creases()

  // A wedge's slanted side runs through the centers of cells, so it's moved just past them.
  packet = grid.Mask.of(cells_inside(fold.corners().map(corner => corner.plus(Point(0.1, 0.0)))))
  for cell in 0..480 * 360 {
    var at = center_of(cell)
    for crease in creases {
      along = crease.to.minus(crease.from)
      foot = crease.from.plus(along.times(at.minus(crease.from).dot(along) / along.dot(along)))

      // The side that moves is the one away from the top left corner.
      if at.minus(foot).dot(foot) > 0.0 { at = at.toward(foot, 2.0) }
    }

    expect at.nearest_cell() == fold.landing(cell)
    expect packet.has(cell) == (fold.landing(cell) == cell)
  }
}
