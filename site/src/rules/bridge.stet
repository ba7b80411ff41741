// A bridge is a gap left in a cut, so that the paper there stays whole and holds a piece on.
// bridge_sites.stet proposes gaps, and this file decides which of them may be offered.
import ./bridge_sites
import ./grid { Cell, Mask }
import ./point { Point }
import ./sheet { Cut, Outcome, Sheet, hanging_edge, hangs }
import ./trails

// A piece of fewer square millimeters than this would be no bigger than its own bridge.
const crumb_area = 8.0

// Each offer costs a flood of the whole sheet. Once these are taken, the next ones are offered.
const most_offers = 4

// A bridge is wider than the limit for necks, so that in open paper it isn't one itself. An older
// hole or another stretch of the cut can still narrow it, and it's then marked like any other neck.
pub fn width_for(neck_limit: Int) -> F64 { F64(neck_limit) + 2.0 }

// `gap` has places on the packet, so a bridge is left in every layer, like any other part of a cut.
// `saves` has the cells of the open sheet that it's offered for.
pub data Bridge { gap: List<Cell>, saves: List<Cell> }

// A place near the middle of the gap, on the packet.
pub fn Bridge.middle(self) -> Point {
  point.most_central(@gap.map(point.center_of)) else panic("a bridge that saves paper has a gap")
}

pub fn leave_gap(take cut: Cut, gap: [Cell]) -> Cut {
  claim result.fold == cut.fold
  claim every cell: Cell {
    result.blade.has(cell) == (cut.blade.has(cell) and not gap.has(cell))
  }

  var blade = cut.blade
  for cell in gap { blade.remove(cell) }
  Cut { fold: cut.fold, blade }
}

// All that the bridge is offered for would fall without it, and hangs with it.
pub spec fn reattaches(bridge: Bridge, sheet: Sheet, cut: Cut, outcome: Outcome) -> Bool {
  every cell in bridge.saves {
    outcome.loose.has(cell) and hangs(sheet.pierced(leave_gap(cut, bridge.gap)), cell)
  }
}

// Tries the cut with this gap in it, and gives none unless that saves the whole piece.
fn try_gap(sheet: Sheet, cut: Cut, outcome: Outcome, piece: [Cell], gap: [Cell]) -> Bridge? {
  claim if result is some(bridge) {
    reattaches(bridge, sheet, cut, outcome) and (every cell in piece { bridge.saves.has(cell) })
  }

  kept = Sheet(sheet.pierced(leave_gap(cut, gap))).paper
  if not piece.all(cell => outcome.loose.has(cell) and kept.has(cell)) { return none }
  Bridge { gap, saves: outcome.loose.cells().filter(cell => kept.has(cell)) }
}

// A bridge for one piece, `width` millimeters wide where there's that much paper.
pub fn bridge_for(sheet: Sheet, cut: Cut, outcome: Outcome, piece: [Cell], width: F64) -> Bridge? {
  claim if result is some(bridge) {
    reattaches(bridge, sheet, cut, outcome) and (every cell in piece { bridge.saves.has(cell) })
  }

  if bridge_sites.straight(sheet, cut.fold, outcome, piece, width) is some(site) {
    if try_gap(sheet, cut, outcome, piece, gap_at(cut, site)) is some(bridge) { return bridge }
  }

  try_gap(
    sheet,
    cut,
    outcome,
    piece,
    gap_at(cut, bridge_sites.winding(sheet, outcome, piece, width)),
  )
}

// The part of the blade that lies over these cells of the open sheet.
fn gap_at(cut: Cut, site: [Cell]) -> List<Cell> {
  site.map(cell => cut.fold.landing(cell)).filter(place => cut.blade.has(place))
}

// Bridges for the first few pieces. One that's saved along with an earlier piece, as its mirror
// images usually are, doesn't get another.
pub fn suggest(
  sheet: Sheet,
  cut: Cut,
  outcome: Outcome,
  pieces: [List<Cell>],
  width: F64,
) -> List<Bridge> {
  claim every bridge in result { reattaches(bridge, sheet, cut, outcome) }

  var bridges = List<Bridge>(), searches = 0
  for piece in pieces {
    if searches == most_offers or is_crumb(piece) { continue }
    if bridges.any(bridge => bridge.saves.has(piece[0])) { continue }
    searches += 1
    found = bridge_for(sheet, cut, outcome, piece, width) else continue

    // An earlier bridge is needless if this one saves all that it does.
    saved = Mask.of(found.saves)
    bridges.retain(earlier => not earlier.saves.all(cell => saved.has(cell)))
    bridges.push(found)
  }

  bridges
}

pub fn is_crumb(piece: [Cell]) -> Bool { grid.in_square_mm(piece.size) < crumb_area }

// Leaving another bridge never drops paper, so bridges can be taken in any combination.
pub proof fn a_bridge_does_no_harm(sheet: Sheet, cut: Cut, gap: [Cell], cell: Cell) {
  require hangs(sheet.pierced(cut), cell)
  claim hangs(sheet.pierced(leave_gap(cut, gap)), cell)

  trails.trails_carry_over(sheet.pierced(cut), sheet.pierced(leave_gap(cut, gap)), hanging_edge)
}
