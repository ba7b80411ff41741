// The flood fill, which decides what is connected to what.
import ./grid { Cell, Mask, cell_count, columns }
import ./trails { is_joined, surrounds }

// A set of cells, kept both to look up and to loop over.
pub type Region { pub readonly mask: Mask, pub readonly cells: List<Cell> }
  claim every cell: Cell { @mask.has(cell) == @cells.has(cell) }
  claim @cells.all_distinct(cell => cell)

fn Region.spread_to(edit self, cell: Cell, paper: Mask) {
  if paper.has(cell) and not @mask.has(cell) {
    @mask.add(cell)
    @cells.push(cell)
  }
}

fn Region.spread_around(edit self, cell: Cell, paper: Mask) {
  claim every other: Cell {
    @mask.has(other) == ((old @mask).has(other) or (paper.has(other) and grid.touches(cell, other)))
  }

  claim (old @cells).is_prefix_of(@cells)

  if cell >= columns { @spread_to(cell - columns, paper) }
  if cell < cell_count - columns { @spread_to(cell + columns, paper) }
  if cell % columns > 0 { @spread_to(cell - 1, paper) }
  if cell % columns < columns - 1 { @spread_to(cell + 1, paper) }
}

// All the paper that can be reached from the starts, and nothing else.
pub fn flood(paper: Mask, starts: [Cell]) -> Region {
  claim never panics
  claim terminates
  claim every cell: Cell { result.mask.has(cell) == is_joined(paper, starts, cell) }
  claim if starts.size > 0 and paper.has(starts[0]) { result.cells.first() == starts[0] }

  var region = Region { mask: Mask.empty(), cells: [] }
  for at, start in starts {
    invariant every i in 0..at {
      if paper.has(starts[i]) { region.mask.has(starts[i]) }
    }

    proof trails.start_is_joined(paper, starts, start)
    region.spread_to(start, paper)
  }

  var done = 0
  while done < region.cells.size {
    // The region has only joined paper, and has all the neighbors of the cells that are done.
    invariant every cell: Cell {
      if region.mask.has(cell) { is_joined(paper, starts, cell) }
    }

    invariant every i in 0..done { surrounds(paper, region.mask, region.cells[i]) }
    decreases cell_count - done

    proof pigeonhole_in_range(region.cells, cell => cell, 0, cell_count)
    next = region.cells[done]
    proof trails.neighbors_are_joined(paper, starts, next)
    region.spread_around(next, paper)
    done += 1
  }

  proof trails.closed_region_has_all(paper, starts, region.mask)
  region
}
