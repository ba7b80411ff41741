import ./grid { cell_at }

test "a flood follows paper round corners, in all four directions" {
  hook = [(5, 5), (5, 6), (5, 7), (6, 7), (7, 7), (8, 7), (8, 6), (8, 5), (7, 5)]
  cells = hook.map(((column, row)) => cell_at(column, row))
  expect flood(Mask.of(cells), [cell_at(5, 5)]).cells == cells
}

test "paper that meets only at a corner isn't connected" {
  expect flood(Mask.of([cell_at(5, 5), cell_at(6, 6)]), [cell_at(5, 5)]).cells.size == 1
}

test "the end of one row isn't connected to the start of the next" {
  ends = [cell_at(479, 3), cell_at(0, 4)]
  expect flood(Mask.of(ends), [ends[each(0, 1)]]).cells.size == 1
}

test "a flood that starts in a hole reaches nothing" {
  expect flood(Mask.of([cell_at(5, 5)]), [cell_at(5, 6)]).cells.is_empty()
}
