import ./samples { random_cuts, sheet_after, slot }

test "a sheet has a loop for its border, and one for each hole" {
  expect trace_loops(sheet_after([slot(10.0, 40.0, 20.0, 50.0, fold: :pleats)]).paper).size == 5
  expect trace_loops(Mask.empty()).is_empty()
}

test "cells that meet at a corner are drawn apart" {
  expect trace_loops(Mask.of([cell_at(5, 5), cell_at(6, 6)])).size == 2
}

test "a straight side needs no points along it" { expect outlines_of(Mask.full())[0].size == 8 }

test "filling the outlines gives back exactly the paper" {
  paper = sheet_after(random_cuts(u32(each(0..8)), 6)).paper
  var filled = Mask.empty()
  for corners in outlines_of(paper) {
    for cell in polygon.cells_inside(corners) {
      if filled.has(cell) { filled.remove(cell) } else { filled.add(cell) }
    }
  }

  expect List
      .filled_by(cell_count, cell => filled.has(cell) != paper.has(cell))
      .count(differs => differs)
    == 0
}

expect path_data([[Point(1.5, 2.254), Point(3.25, 4.5)]]) == "M1.5 2.25L3.25 4.5Z"
