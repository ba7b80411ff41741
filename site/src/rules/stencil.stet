// Words where they lie on the packet, and the blade that they make.
import ./flood { flood }
import ./fold { Fold }
import ./grid { Cell, Mask, cell_at, columns, rows }
import ./point { Point, center_of }
import ./sheet { hanging_edge }
import ./stroke { Stroke, each_cell, reach_of }
import ./trails { is_joined }

// The blade goes through what `cut` covers, except where `spared` does.
pub data Stencil { cut: List<Stroke> = [], spared: List<Stroke> = [] }

// The paper that's meant to stay.
pub fn Stencil.paper(self) -> Mask {
  var paper = Mask.full()
  each_cell(@cut, cell => paper.remove(cell))
  each_cell(@spared, cell => paper.add(cell))
  paper
}

// A packet has no dents, so whatever is off it is beyond one of its sides.
pub fn Stencil.runs_off(self, way: Fold) -> Bool {
  corners = way.corners()
  for i, from in corners {
    along = corners[(i + 1) % corners.size].minus(from)
    outward = Point(along.y, -along.x).times(1.0 / along.length())

    // Words that just touch a side are on the packet, whichever way their sums are rounded.
    if reach_of(@cut, outward) > from.dot(outward) + 0.001 { return true }
  }

  false
}

pub fn Stencil.blade(self) -> Mask { blade_around(@paper()) }

// Paper that reaches any side counts as held, since its tie may lie off the sheet. If it then
// drops, that's the edge's doing, and it's shown like any other piece.
const border: List<Cell> = hanging_edge
  + List.filled_by(rows, row => cell_at(0, row))
  + List.filled_by(rows, row => cell_at(columns - 1, row))
  + List.filled_by(columns, column => cell_at(column, rows - 1))

// On the grid, the tip of a sharp notch such as a V's can come out as a loose speck. A hair of
// paper is left to join each one on.
fn blade_around(meant: Mask) -> Mask {
  claim every cell: Cell {
    if meant.has(cell) { not result.has(cell) }
  }

  claim every cell: Cell {
    result.has(cell) or is_joined(Mask.full().without(result), border, cell)
  }

  var paper = meant
  loop {
    held = flood(paper, border).mask
    specks = paper.without(held).cells()
    if specks.is_empty() { return Mask.full().without(paper) }
    for speck in specks { each_cell([hair_from(speck, held)], cell => paper.add(cell)) }
  }
}

// A hair is wider than a cell's diagonal, so its cells share sides.
const hair_radius = 0.36

// It goes to the nearest paper that's held, or failing that to the hanging edge.
fn hair_from(speck: Cell, held: Mask) -> Stroke {
  from = center_of(speck)
  var near = List<Cell>(), reach = 1.0
  while near.is_empty() {
    each_cell([Stroke { points: [from, from], radius: reach }], cell => {
      if held.has(cell) or cell < columns { near.push(cell) }
    })

    reach *= 2.0
  }

  to = near.map(center_of).min_by(at => at.distance_to(from)) else panic("there's a near cell")
  Stroke { points: [from, to], radius: hair_radius }
}
