// A sheet of tissue, and what a cut does to it.
import ./flood { flood }
import ./fold { Fold }
import ./grid { Cell, Mask, cell_count, columns }
import ./point { Point }
import ./polygon
import ./trails { is_joined }

pub const hanging_edge: List<Cell> = List.filled_by(columns, column => grid.cell_at(column, 0))

// A trail over this paper leads from the hanging edge to the cell.
pub spec fn hangs(paper: Mask, cell: Cell) -> Bool { is_joined(paper, hanging_edge, cell) }

pub type Sheet { pub readonly paper: Mask }
  // No paper ever floats in the air.
  claim every cell: Cell {
    if @paper[cell] { hangs(@paper, cell) }
  }

// Hangs this paper up, and keeps what doesn't fall.
pub fn Sheet.new(paper: Mask) -> Sheet {
  claim every cell: Cell { result.paper[cell] == hangs(paper, cell) }

  held = flood(paper, hanging_edge)
  proof trails.trails_carry_over(paper, held.mask, hanging_edge)
  Sheet { paper: held.mask }
}

pub fn Sheet.uncut() -> Sheet { Sheet(grid.all_cells()) }

// `blade` has the places on the folded packet that the chisel goes through.
pub data Cut { fold: Fold, blade: Mask }

pub fn Cut.new(fold: Fold, outline: [Point]) -> Cut {
  Cut { fold, blade: grid.mask_of(polygon.cells_inside(outline)) }
}

// The paper just after the blade has gone through, and before anything falls.
pub fn Sheet.pierced(self, cut: Cut) -> Mask {
  // Every layer that lies beneath the blade is cut, and no other paper is.
  claim every cell: Cell {
    result[cell] == (@paper[cell] and not cut.blade[cut.fold.landing(cell)])
  }

  List.filled_by(cell_count, cell => @paper[cell] and not cut.blade[cut.fold.landing(cell)])
}

// `chips` is what the blade punches out, and `loose` is what then falls because nothing holds it.
pub data Outcome { kept: Sheet, chips: Mask, loose: Mask }

// What this cut would do. The page shows this as its preview, and to cut is to take its `kept`.
pub fn Sheet.outcome_of(self, cut: Cut) -> Outcome {
  // Paper falls exactly when it has no connection left to the hanging edge.
  claim every cell: Cell { result.kept.paper[cell] == hangs(@pierced(cut), cell) }
  claim every cell: Cell {
    result.loose[cell] == (@pierced(cut)[cell] and not hangs(@pierced(cut), cell))
  }

  claim every cell: Cell {
    result.chips[cell] == (@paper[cell] and cut.blade[cut.fold.landing(cell)])
  }

  // No paper goes without warning, and none comes back.
  claim every cell: Cell {
    @paper[cell] == (result.kept.paper[cell] or result.chips[cell] or result.loose[cell])
  }

  // There are no false alarms.
  claim every cell: Cell {
    if result.kept.paper[cell] { not result.chips[cell] and not result.loose[cell] }
  }

  pierced = @pierced(cut)
  kept = Sheet(pierced)
  Outcome { chips: difference(@paper, pierced), loose: difference(pierced, kept.paper), kept }
}

fn difference(whole: Mask, part: Mask) -> Mask {
  List.filled_by(cell_count, cell => whole[cell] and not part[cell])
}

// The separate pieces that fall, largest first.
pub fn Outcome.pieces(self) -> List<List<Cell>> {
  var pieces = List<List<Cell>>(), is_counted = grid.no_cells()
  for start in grid.cells_of(@loose) {
    if is_counted[start] { continue }
    piece = flood(@loose, [start])
    for cell in piece.cells { is_counted[cell] = true }
    pieces.push(piece.cells)
  }

  pieces.sort_by(piece => -piece.size)
  pieces
}
