// The flood fill, which decides what is connected to what.
import ./grid { Cell, Mask, cell_count, columns, no_cells }
import ./trails { is_joined, surrounds }

// A set of cells, kept both to look up and to loop over.
pub type Region { pub readonly mask: Mask, pub readonly cells: List<Cell> }
  claim every cell: Cell { @mask[cell] == @cells.has(cell) }

fn Region.spread_to(edit self, cell: Cell, paper: Mask) {
  if paper[cell] and not @mask[cell] {
    @mask[cell] = true
    @cells.push(cell)
  }
}

fn Region.spread_around(edit self, cell: Cell, paper: Mask) {
  claim every other: Cell {
    @mask[other] == ((old @mask)[other] or (paper[other] and grid.touches(cell, other)))
  }

  claim (old @cells).is_prefix_of(@cells)

  if cell >= columns { @spread_to(cell - columns, paper) }
  if cell < cell_count - columns { @spread_to(cell + columns, paper) }
  if cell % columns > 0 { @spread_to(cell - 1, paper) }
  if cell % columns < columns - 1 { @spread_to(cell + 1, paper) }
}

// All the paper that can be reached from the starts, and nothing else.
pub fn flood(paper: Mask, starts: [Cell]) -> Region {
  claim every cell: Cell { result.mask[cell] == is_joined(paper, starts, cell) }

  var region = Region { mask: no_cells(), cells: [] }
  for at, start in starts {
    invariant every cell: Cell {
      if region.mask[cell] { is_joined(paper, starts, cell) }
    }

    invariant every i in 0..at {
      if paper[starts[i]] { region.mask[starts[i]] }
    }

    proof trails.start_is_joined(paper, starts, start)
    region.spread_to(start, paper)
  }

  var done = 0
  while done < region.cells.size {
    invariant 0 <= done <= region.cells.size
    invariant every cell: Cell {
      if region.mask[cell] { is_joined(paper, starts, cell) }
    }

    invariant every start in starts {
      if paper[start] { region.mask[start] }
    }

    invariant every i in 0..done { surrounds(paper, region.mask, region.cells[i]) }

    next = region.cells[done]
    proof trails.neighbors_are_joined(paper, starts, next)
    region.spread_around(next, paper)
    done += 1
  }

  proof trails.closed_region_has_all(paper, starts, region.mask)
  region
}
