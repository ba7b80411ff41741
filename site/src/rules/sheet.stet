// A sheet of tissue, and what a cut does to it.
import ./flood { flood }
import ./fold { Fold }
import ./grid { Cell, Mask, cell_count, columns }
import ./point { Point }
import ./polygon
import ./trails { is_joined, surrounds }

pub const hanging_edge: List<Cell> = List.filled_by(columns, column => grid.cell_at(column, 0))

// The claims below share this list with the code, so it's pinned to the whole of the top row.
claim every cell: Cell { hanging_edge.has(cell) == (cell < 480) }

// A trail over this paper leads from the hanging edge to the cell.
pub spec fn hangs(paper: Mask, cell: Cell) -> Bool { is_joined(paper, hanging_edge, cell) }

pub type Sheet { pub readonly paper: Mask }
  // No paper ever floats in the air.
  claim every cell: Cell {
    if @paper.has(cell) { hangs(@paper, cell) }
  }

// Hangs this paper up, and keeps what doesn't fall.
pub fn Sheet.new(paper: Mask) -> Sheet {
  claim never panics
  claim terminates
  claim every cell: Cell { result.paper.has(cell) == hangs(paper, cell) }

  held = flood(paper, hanging_edge)
  proof trails.trails_carry_over(paper, held.mask, hanging_edge)
  Sheet { paper: held.mask }
}

pub fn Sheet.uncut() -> Sheet { Sheet(Mask.full()) }

// `blade` has the places on the folded packet that the chisel goes through.
pub data Cut { fold: Fold, blade: Mask }

pub fn Cut.new(fold: Fold, outline: [Point]) -> Cut {
  Cut { fold, blade: Mask.of(polygon.cells_inside(outline)) }
}

// The cell is one of the layers at some place that the blade goes through.
pub spec fn Cut.is_over(self, cell: Cell) -> Bool {
  opaque

  any place: Cell { @blade.has(place) and @fold.is_layer_at(place, cell) }
}

pub spec fn Cut.meets(self, sheet: Sheet) -> Bool {
  any cell: Cell { sheet.paper.has(cell) and @is_over(cell) }
}

// Some sheet has paper under the blade. One pass does for them all, so this can follow a drag.
pub fn Cut.meets_any(self, sheets: [Sheet]) -> Bool {
  claim result == any sheet in sheets { @meets(sheet) }

  for cell in 0..cell_count {
    invariant every sheet in sheets {
      every done in 0..cell { not (sheet.paper.has(done) and @is_over(done)) }
    }

    if @blade.has(@fold.landing(cell)) and sheets.any(sheet => sheet.paper.has(cell)) {
      return true
    }
  }

  false
}

// The paper just after the blade has gone through, and before anything falls.
pub fn Sheet.pierced(self, cut: Cut) -> Mask {
  // Every layer that lies beneath the blade is cut, and no other paper is.
  claim every cell: Cell {
    result.has(cell) == (@paper.has(cell) and not cut.blade.has(cut.fold.landing(cell)))
  }

  var left = Mask.empty()
  for cell in 0..cell_count {
    if @paper.has(cell) and not cut.blade.has(cut.fold.landing(cell)) { left.add(cell) }
  }

  left
}

// `chips` is what the blade punches out, and `loose` is what then falls because nothing holds it.
pub data Outcome { kept: Sheet, chips: Mask, loose: Mask }

// What this cut would do. The page shows this as its preview, and to cut is to take its `kept`.
pub fn Sheet.outcome_of(self, cut: Cut) -> Outcome {
  // Paper falls exactly when it has no connection left to the hanging edge.
  claim every cell: Cell { result.kept.paper.has(cell) == hangs(@pierced(cut), cell) }
  claim every cell: Cell {
    result.loose.has(cell) == (@pierced(cut).has(cell) and not hangs(@pierced(cut), cell))
  }

  claim every cell: Cell {
    result.chips.has(cell) == (@paper.has(cell) and cut.blade.has(cut.fold.landing(cell)))
  }

  // Every cut goes through all the layers beneath it, and through no other paper.
  claim every cell: Cell {
    result.chips.has(cell) == (@paper.has(cell) and cut.is_over(cell))
  }

  // No paper goes without warning, and none comes back.
  claim every cell: Cell {
    @paper.has(cell)
      == (result.kept.paper.has(cell) or result.chips.has(cell) or result.loose.has(cell))
  }

  // There are no false alarms.
  claim every cell: Cell {
    if result.kept.paper.has(cell) { not result.chips.has(cell) and not result.loose.has(cell) }
  }

  pierced = @pierced(cut)
  kept = Sheet(pierced)
  Outcome { chips: @paper.without(pierced), loose: pierced.without(kept.paper), kept }
}

// These are all the cells that trails over this paper join to the first of them, and no others.
pub spec fn is_piece_of(paper: Mask, piece: [Cell]) -> Bool {
  piece.size > 0 and every cell: Cell { piece.has(cell) == is_joined(paper, [piece[0]], cell) }
}

// The separate pieces that fall, largest first.
pub fn Outcome.pieces(self) -> List<List<Cell>> {
  claim every piece in result { is_piece_of(@loose, piece) }

  // Each cell that falls is counted once, so the report's count and area are right.
  claim every cell: Cell {
    result.count(piece => piece.has(cell)) == if @loose.has(cell) { 1 } else { 0 }
  }

  claim every piece in result { piece.all_distinct(cell => cell) }
  claim every i in 1..result.size { result[i - 1].size >= result[i].size }

  var pieces = List<List<Cell>>(), is_counted = Mask.empty()
  starts = @loose.cells()
  for at, start in starts {
    invariant every cell: Cell {
      pieces.count(piece => piece.has(cell)) == if is_counted.has(cell) { 1 } else { 0 }
    }

    // Only whole pieces have been counted, so the next flood can't run into one.
    invariant every cell: Cell {
      if is_counted.has(cell) { @loose.has(cell) and surrounds(@loose, is_counted, cell) }
    }

    invariant every i in 0..at { is_counted.has(starts[i]) }

    if is_counted.has(start) { continue }
    proof trails.no_trail_enters(@loose, is_counted, start)
    prove every cell: Cell {
      if is_joined(@loose, [start], cell) {
        every next: Cell {
          if @loose.has(next) and grid.touches(cell, next) { is_joined(@loose, [start], next) }
        }
      }
    } by {
      trails.neighbors_are_joined(@loose, [start], cell)
    }

    piece = flood(@loose, [start])
    spec counted_before = is_counted
    for cell in piece.cells { is_counted.add(cell) }
    prove every cell: Cell {
      is_counted.has(cell) == (counted_before.has(cell) or piece.cells.has(cell))
    }

    pieces.push(piece.cells)
  }

  pieces.sort_by(piece => -piece.size)
  pieces
}
