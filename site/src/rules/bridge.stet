// A bridge is a gap left in a cut, so that the paper there stays whole and holds a piece on.
// bridge_sites.stet proposes gaps, and this file decides which of them may be offered.
import ./bridge_sites
import ./grid { Cell, Mask }
import ./point { Point }
import ./sheet { Cut, Outcome, Sheet, hanging_edge, hangs, is_piece_of }
import ./trails

// A piece of fewer square millimeters than this would be no bigger than its own bridge.
pub const crumb_area = 8.0

// Each offer costs a flood of the whole sheet. Once these are taken, the next ones are offered.
const most_offers = 4

// A bridge is wider than the limit for necks, so that in open paper it isn't one itself. An older
// hole or another stretch of the cut can still narrow it, and it's then marked like any other neck.
pub fn width_for(neck_limit: Int) -> F64 { F64(neck_limit) + 2.0 }

// `gap` has places on the packet, so a bridge is left in every layer, like any other part of a cut.
// `saves` has the cells of the open sheet that it's offered for.
pub data Bridge { gap: List<Cell>, saves: List<Cell> }

// A place near the middle of the gap, on the packet.
pub fn Bridge.middle(self) -> Point {
  point.most_central(@gap.map(point.center_of)) else panic("a bridge that saves paper has a gap")
}

pub fn leave_gap(take cut: Cut, gap: [Cell]) -> Cut {
  claim result.fold == cut.fold
  claim every cell: Cell {
    result.blade.has(cell) == (cut.blade.has(cell) and not gap.has(cell))
  }

  var blade = cut.blade
  for cell in gap { blade.remove(cell) }
  Cut { fold: cut.fold, blade }
}

// The bridge is offered for exactly the paper that would fall without it, and hangs with it. It
// lists each cell once, so the area that it's said to save is right.
pub spec fn reattaches(bridge: Bridge, sheet: Sheet, cut: Cut, outcome: Outcome) -> Bool {
  bridge.saves.all_distinct(cell => cell) and every cell: Cell {
    bridge.saves.has(cell)
      == (outcome.loose.has(cell) and hangs(sheet.pierced(leave_gap(cut, bridge.gap)), cell))
  }
}

pub spec fn Bridge.saves_all_of(self, piece: [Cell]) -> Bool {
  every cell in piece { @saves.has(cell) }
}

// Tries the cut with this gap in it, and gives none unless that saves the whole piece.
fn try_gap(sheet: Sheet, cut: Cut, outcome: Outcome, piece: [Cell], gap: [Cell]) -> Bridge? {
  claim if result is some(bridge) {
    reattaches(bridge, sheet, cut, outcome) and bridge.saves_all_of(piece)
  }

  kept = Sheet(sheet.pierced(leave_gap(cut, gap))).paper
  if not piece.all(cell => outcome.loose.has(cell) and kept.has(cell)) { return none }
  Bridge { gap, saves: outcome.loose.cells().filter(cell => kept.has(cell)) }
}

// A bridge for one piece, `width` millimeters wide where there's that much paper.
pub fn bridge_for(sheet: Sheet, cut: Cut, outcome: Outcome, piece: [Cell], width: F64) -> Bridge? {
  claim if result is some(bridge) {
    reattaches(bridge, sheet, cut, outcome) and bridge.saves_all_of(piece)
  }

  if bridge_sites.straight(sheet, cut.fold, outcome, piece, width) is some(site) {
    if try_gap(sheet, cut, outcome, piece, gap_at(cut, site)) is some(bridge) { return bridge }
  }

  try_gap(
    sheet,
    cut,
    outcome,
    piece,
    gap_at(cut, bridge_sites.winding(sheet, outcome, piece, width)),
  )
}

// The part of the blade that lies over these cells of the open sheet.
fn gap_at(cut: Cut, site: [Cell]) -> List<Cell> {
  site.map(cell => cut.fold.landing(cell)).filter(place => cut.blade.has(place))
}

// Bridges for the first few pieces. One that's saved along with an earlier piece, as its mirror
// images usually are, doesn't get another.
pub fn suggest(
  sheet: Sheet,
  cut: Cut,
  outcome: Outcome,
  pieces: [List<Cell>],
  width: F64,
) -> List<Bridge> {
  claim every bridge in result { reattaches(bridge, sheet, cut, outcome) }
  claim result.size <= 4

  // Each saves the whole of a piece of 8 mm² or more.
  claim every bridge in result {
    any piece in pieces { piece.size >= 8 * 4 and bridge.saves_all_of(piece) }
  }

  var bridges = List<Bridge>(), searches = 0
  for piece in pieces {
    invariant every bridge in bridges {
      any one in pieces { one.size >= 8 * 4 and bridge.saves_all_of(one) }
    }

    if searches == most_offers or is_crumb(piece) { continue }
    if bridges.any(bridge => bridge.saves.has(piece[0])) { continue }
    searches += 1
    found = bridge_for(sheet, cut, outcome, piece, width) else continue

    // An earlier bridge is needless if this one saves all that it does.
    saved = Mask.of(found.saves)
    bridges.retain(earlier => not earlier.saves.all(cell => saved.has(cell)))
    bridges.push(found)
  }

  bridges
}

pub fn is_crumb(piece: [Cell]) -> Bool {
  claim result == (piece.size < 8 * 4)

  grid.in_square_mm(piece.size) < crumb_area
}

// Leaving another bridge never drops paper, so bridges can be taken in any combination.
pub proof fn a_bridge_does_no_harm(sheet: Sheet, cut: Cut, gap: [Cell], cell: Cell) {
  require hangs(sheet.pierced(cut), cell)
  claim hangs(sheet.pierced(leave_gap(cut, gap)), cell)

  trails.trails_carry_over(sheet.pierced(cut), sheet.pierced(leave_gap(cut, gap)), hanging_edge)
}

// A bridge often saves other pieces too, but never just a part of one.
pub proof fn no_piece_is_half_saved(bridge: Bridge, sheet: Sheet, cut: Cut, piece: [Cell]) {
  require reattaches(bridge, sheet, cut, sheet.outcome_of(cut))
  require is_piece_of(sheet.outcome_of(cut).loose, piece)
  claim every cell in piece { bridge.saves.has(cell) == bridge.saves.has(piece[0]) }

  loose = sheet.outcome_of(cut).loose
  bridged = sheet.pierced(leave_gap(cut, bridge.gap))
  kept = Sheet(bridged).paper
  prove every cell: Cell {
    if loose.has(cell) { bridged.has(cell) }
  }

  prove every cell: Cell {
    if kept.has(cell) { trails.surrounds(loose, kept, cell) }
  } by {
    trails.neighbors_are_joined(bridged, hanging_edge, cell)
  }

  if kept.has(piece[0]) {
    trails.closed_region_has_all(loose, [piece[0]], kept)
  } else {
    trails.no_trail_enters(loose, kept, piece[0])
  }
}

// The page keeps one list of gaps. Whatever else is added to it along with an offer's, the paper
// that was offered would have been lost, and is on the sheet after the cut.
pub proof fn a_taken_offer_holds(
  bridge: Bridge,
  sheet: Sheet,
  bare: Cut,
  gaps: [Cell],
  later_gaps: [Cell],
  cell: Cell,
) {
  require reattaches(bridge, sheet, leave_gap(bare, gaps), sheet.outcome_of(leave_gap(bare, gaps)))
  require every place in gaps + bridge.gap { later_gaps.has(place) }
  require bridge.saves.has(cell)
  claim not sheet.outcome_of(leave_gap(bare, gaps)).kept.paper.has(cell)
  claim sheet.outcome_of(leave_gap(bare, later_gaps)).kept.paper.has(cell)

  tried = leave_gap(leave_gap(bare, gaps), bridge.gap)
  trails.trails_carry_over(
    sheet.pierced(tried),
    sheet.pierced(leave_gap(bare, later_gaps)),
    hanging_edge,
  )
}
