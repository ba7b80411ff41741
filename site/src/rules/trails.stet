// What it means for paper to be connected. Nothing here runs: these are the definitions that the
// claims are written in, and the lemmas that their proofs use.
import ./grid { Cell, Mask, touches }

pub spec data Trail { cells: List<Cell> }

// The trail goes over paper from one of the starts to the end, each step to a cell that touches.
pub spec fn leads(paper: Mask, trail: Trail, starts: [Cell], end: Cell) -> Bool {
  cells = trail.cells
  cells.size > 0
    and starts.has(cells[0])
    and cells[cells.size - 1] == end
    and (every i in 0..cells.size { paper.has(cells[i]) })
    and (every i in 1..cells.size { touches(cells[i - 1], cells[i]) })
}

pub spec fn is_joined(paper: Mask, starts: [Cell], cell: Cell) -> Bool {
  opaque

  claim if result { paper.has(cell) }

  any trail: Trail { leads(paper, trail, starts, cell) }
}

// The region has all the paper that touches this cell.
pub spec fn surrounds(paper: Mask, region: Mask, cell: Cell) -> Bool {
  every next: Cell {
    if paper.has(next) and touches(cell, next) { region.has(next) }
  }
}

pub proof fn start_is_joined(paper: Mask, starts: [Cell], cell: Cell) {
  require starts.has(cell)
  claim if paper.has(cell) { is_joined(paper, starts, cell) }

  prove if paper.has(cell) { leads(paper, Trail { cells: [cell] }, starts, cell) }
}

pub proof fn neighbors_are_joined(paper: Mask, starts: [Cell], cell: Cell) {
  require is_joined(paper, starts, cell)
  claim every next: Cell {
    if paper.has(next) and touches(cell, next) { is_joined(paper, starts, next) }
  } by {
    prove every trail: Trail {
      if leads(paper, trail, starts, cell) { is_joined(paper, starts, next) }
    } by {
      prove leads(paper, Trail { cells: trail.cells + [next] }, starts, next)
    }
  }
}

// No trail can leave a region that surrounds each of its own cells.
pub proof fn closed_region_has_all(paper: Mask, starts: [Cell], region: Mask) {
  require every start in starts {
    if paper.has(start) { region.has(start) }
  }

  require every cell: Cell {
    if region.has(cell) { surrounds(paper, region, cell) }
  }

  claim every cell: Cell {
    if is_joined(paper, starts, cell) { region.has(cell) }
  } by {
    prove every trail: Trail {
      if leads(paper, trail, starts, cell) { region.has(cell) }
    } by {
      prove every i in 0..trail.cells.size { region.has(trail.cells[i]) }
    }
  }
}

// Nor can a trail enter such a region from outside.
pub proof fn no_trail_enters(paper: Mask, region: Mask, start: Cell) {
  require not region.has(start)
  require every cell: Cell {
    if region.has(cell) { surrounds(paper, region, cell) }
  }

  claim every cell: Cell {
    if is_joined(paper, [start], cell) { not region.has(cell) }
  }

  outside = paper.without(region)
  prove every cell: Cell {
    if outside.has(cell) { surrounds(paper, outside, cell) }
  } by {
    prove every next: Cell {
      if paper.has(next) and touches(cell, next) { outside.has(next) }
    }
  }

  closed_region_has_all(paper, [start], outside)
}

// If other paper has every cell that's joined in this paper, then the same trails join them there.
pub proof fn trails_carry_over(paper: Mask, other: Mask, starts: [Cell]) {
  require every cell: Cell {
    if is_joined(paper, starts, cell) { other.has(cell) }
  }

  claim every cell: Cell {
    if is_joined(paper, starts, cell) { is_joined(other, starts, cell) }
  } by {
    prove every trail: Trail {
      if leads(paper, trail, starts, cell) { is_joined(other, starts, cell) }
    } by {
      prove every i in 0..trail.cells.size { is_joined(paper, starts, trail.cells[i]) } by {
        prove leads(paper, Trail { cells: trail.cells[..i + 1] }, starts, trail.cells[i])
      }
    }
  }
}
