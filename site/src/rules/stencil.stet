// Words where they lie on the packet, and the blade that they make.
import ./flood { flood }
import ./fold { Fold }
import ./grid { Cell, Mask, cell_at, columns, rows, touches }
import ./point { Point }
import ./sheet { Cut, Sheet, hanging_edge, hangs }
import ./stroke { Stroke, each_cell, reach_of }
import ./trails { is_joined, surrounds }

// The blade goes through what `cut` covers, except where `spared` does.
pub data Stencil { cut: List<Stroke> = [], spared: List<Stroke> = [] }

// The paper that's meant to stay.
pub fn Stencil.paper(self) -> Mask {
  claim never panics
  claim terminates

  var paper = Mask.full()
  each_cell(@cut, cell => paper.remove(cell))
  each_cell(@spared, cell => paper.add(cell))
  paper
}

// A packet has no dents, so whatever is off it is beyond one of its sides.
pub fn Stencil.runs_off(self, way: Fold) -> Bool {
  corners = way.corners()
  for i, from in corners {
    along = corners[(i + 1) % corners.size].minus(from)
    outward = Point(along.y, -along.x).times(1.0 / along.length())

    // Words that just touch a side are on the packet, whichever way their sums are rounded.
    if reach_of(@cut, outward) > from.dot(outward) + 0.001 { return true }
  }

  false
}

pub fn Stencil.blade(self) -> Mask {
  claim never panics
  claim terminates

  Mask.full().without(with_specks_joined(@paper()))
}

// Words never lose a part of themselves. If they keep off the outermost cells of a flat, uncut
// sheet, then nothing drops, and all the paper that they're drawn with still hangs.
pub proof fn words_drop_nothing(words: Stencil, uncut: Sheet) {
  require words.blade() returns _
  require every cell: Cell { uncut.paper.has(cell) }
  require every cell: Cell {
    if is_outermost(cell) { words.paper().has(cell) }
  }

  spec outcome = uncut.outcome_of(Cut { fold: :flat, blade: words.blade() })
  claim every cell: Cell { not outcome.loose.has(cell) }
  claim every cell: Cell {
    if words.paper().has(cell) { outcome.kept.paper.has(cell) }
  }

  left = with_specks_joined(words.paper())
  pierced = uncut.pierced(Cut { fold: :flat, blade: words.blade() })
  trails.trails_carry_over(left, pierced, border.cells)
  what_reaches_a_whole_border_hangs(pierced)
}

fn is_outermost(cell: Cell) -> Bool { [0, 479].has(cell % 480) or [0, 359].has(cell / 480) }

proof fn what_reaches_a_whole_border_hangs(paper: Mask) {
  require every cell: Cell {
    if is_outermost(cell) { paper.has(cell) }
  }

  claim every cell: Cell {
    if is_joined(paper, border.cells, cell) { hangs(paper, cell) }
  }

  kept = Sheet(paper).paper
  prove every cell: Cell {
    if kept.has(cell) { surrounds(paper, kept, cell) }
  } by {
    trails.neighbors_are_joined(paper, hanging_edge, cell)
  }

  // The top hangs, then each side from the top down, and then the bottom.
  prove every cell: Cell {
    if cell < columns { kept.has(cell) }
  } by {
    if cell < columns { trails.start_is_joined(paper, hanging_edge, cell) }
  }

  prove every row in 0..rows { kept.has(cell_at(0, row)) }
  prove every row in 0..rows { kept.has(cell_at(columns - 1, row)) }
  prove every column in 0..columns { kept.has(cell_at(column, rows - 1)) }
  prove every cell: Cell {
    if is_outermost(cell) { kept.has(cell) }
  } by {
    prove cell == cell_at(cell % columns, cell / columns)
  }

  trails.closed_region_has_all(paper, border.cells, kept)
}

// Paper that reaches any side counts as held, since its tie may lie off the sheet. If it then
// drops, that's the edge's doing, and it's shown like any other piece.
type Border { cells: List<Cell> }
  claim every cell: Cell { @cells.has(cell) == is_outermost(cell) }

const border = Border { cells: Mask.full().cells().filter(is_outermost) }

spec fn is_all_held(paper: Mask) -> Bool {
  every cell: Cell {
    if paper.has(cell) { is_joined(paper, border.cells, cell) }
  }
}

// On the grid, the tip of a sharp notch such as a V's can come out as a loose speck. A hair of
// paper is left to join each one on.
fn with_specks_joined(meant: Mask) -> Mask {
  claim never panics
  claim terminates
  claim is_all_held(result)
  claim every cell: Cell {
    if meant.has(cell) { result.has(cell) }
  }

  // If there are no specks, no paper is added.
  claim if is_all_held(meant) {
    every cell: Cell { result.has(cell) == meant.has(cell) }
  }

  var held = flood(meant, border.cells).mask
  proof trails.trails_carry_over(meant, held, border.cells)
  specks = meant.without(held).cells()
  for speck in specks { join_on(edit held, speck) }
  held
}

// The hair runs from the nearest paper that's held, or failing that from the hanging edge.
fn join_on(edit held: Mask, speck: Cell) {
  proved require is_all_held(held)
  claim is_all_held(held) and held.has(speck)
  claim every cell: Cell {
    if (old held).has(cell) { held.has(cell) }
  }

  var cell: Cell = nearest_held(held, speck) else speck % columns
  hold(edit held, cell, cell)
  while cell != speck {
    decreases (speck % columns - cell % columns).abs() + (speck / columns - cell / columns).abs()

    (right, down) = (speck % columns - cell % columns, speck / columns - cell / columns)
    next = cell + if right.abs() > down.abs() { right.sign() } else { down.sign() * columns }
    hold(edit held, next, cell)
    cell = next
  }
}

fn hold(edit held: Mask, added: Cell, beside: Cell) {
  proved require is_all_held(held)
  proved require added < columns
    or (held.has(beside) and (added == beside or touches(beside, added)))
  claim is_all_held(held)
  claim every cell: Cell { held.has(cell) == ((old held).has(cell) or cell == added) }

  spec before = held
  held.add(added)
  proof trails.trails_carry_over(before, held, border.cells)
  proof if added < columns {
    trails.start_is_joined(held, border.cells, added)
  } else {
    trails.neighbors_are_joined(held, border.cells, beside)
  }
}

// In cells. A speck is never more than a few from its notch.
const search_reach = 8

fn nearest_held(held: Mask, speck: Cell) -> Cell? {
  claim if result is some(cell) { held.has(cell) }

  (column, row) = (speck % columns, speck / columns)
  var nearest: Cell? = none, fewest_steps = Int.max_value()
  for y in max(row - search_reach, 0)..min(row + search_reach + 1, rows) {
    for x in max(column - search_reach, 0)..min(column + search_reach + 1, columns) {
      steps = (x - column).abs() + (y - row).abs()
      if steps < fewest_steps and held.has(cell_at(x, y)) {
        nearest = cell_at(x, y)
        fewest_steps = steps
      }
    }
  }

  nearest
}
