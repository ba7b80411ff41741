import ./samples { random_cuts, sheet_after, sheet_with_flap, slot }

fn area(mask: Mask) -> F64 { F64(mask.cells().size) / 4.0 }

test "a hole drops nothing, and is cut once in each layer" {
  (way, layers) = each((Fold.flat, 1.0), (Fold.pleats, 4.0), (Fold.fan, 8.0), (Fold.quarters, 4.0))
  outcome = Sheet.uncut().outcome_of(slot(10.0, 40.0, 20.0, 50.0, fold: way))
  expect area(outcome.chips) == 100.0 * layers
  expect outcome.pieces().is_empty()
}

test "closing a window drops what's inside it" {
  outcome = sheet_with_flap().outcome_of(slot(38.0, 48.0, 62.0, 50.0))
  expect area(outcome.loose) == 400.0 and area(outcome.chips) == 40.0
}

test "one cell is enough to hold a flap" {
  expect area(sheet_with_flap().outcome_of(slot(40.5, 48.0, 62.0, 50.0)).loose) == 0.0
}

test "the side edges hold nothing up, even the larger part" {
  outcome = Sheet.uncut().outcome_of(slot(-1.0, 20.0, 31.0, 22.0, fold: :fan))
  expect area(outcome.kept.paper) == 240.0 * 20.0 and area(outcome.loose) == 240.0 * 158.0
}

test "a sheet that's split from top to bottom hangs as two" {
  expect area(Sheet.uncut().outcome_of(slot(50.0, -1.0, 52.0, 181.0)).loose) == 0.0
}

test "cutting off the hanging edge drops everything" {
  expect area(sheet_after([slot(-1.0, -1.0, 241.0, 0.5)]).paper) == 0.0
}

test "pieces are listed largest first" {
  split = sheet_after([slot(50.0, 100.0, 52.0, 181.0)])
  pieces = split.outcome_of(slot(-1.0, 168.0, 241.0, 170.0)).pieces()
  expect pieces.map(piece => piece.size / 4) == [1880, 500]
}

// The slow way: sweep down and up the sheet, holding whatever is beside held paper, until done.
fn held_by_sweeping(paper: Mask) -> Mask {
  var held = Mask.empty(), has_grown = true
  while has_grown {
    has_grown = false
    for step in 0..2 * cell_count {
      cell = min(step, 2 * cell_count - 1 - step)
      if held.has(cell) or not paper.has(cell) { continue }
      (x, y) = (cell % 480, cell / 480)
      if y == 0
          or held.has(cell - 480)
          or (y < 359 and held.has(cell + 480))
          or (x > 0 and held.has(cell - 1))
          or (x < 479 and held.has(cell + 1)) {
        held.add(cell)
        has_grown = true
      }
    }
  }

  held
}

test "random cuts and refolds agree with the slow way, and their pieces add up" {
  var current = Sheet.uncut()
  for cut in random_cuts(u32(each(0..10)), 8) {
    outcome = current.outcome_of(cut)
    expect outcome.kept.paper == held_by_sweeping(current.pierced(cut))
    expect outcome.pieces().flat_map(piece => piece).sorted() == outcome.loose.cells()
    current = outcome.kept
  }
}

test "the blade meets a stack if any sheet has paper in any layer beneath it" {
  left_hole = slot(10.0, 10.0, 20.0, 20.0)
  both_holes = slot(10.0, 10.0, 20.0, 20.0, fold: :half)
  (holed_once, holed_twice) = (sheet_after([left_hole]), sheet_after([both_holes]))
  expect not left_hole.meets_any([holed_once, holed_twice])
  expect both_holes.meets_any([holed_twice, holed_once])
}
