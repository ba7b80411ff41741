// Looks for good places to leave a bridge, as cells of the open sheet. Nothing here is trusted,
// since bridge.stet tries each site before it's offered.
import math { tau }
import ./flood { flood }
import ./fold { Fold }
import ./grid { Cell, Mask, columns, neighbors }
import ./point { Point, center_of, most_central, sheet_height, sheet_width }
import ./polygon { Polygon, cells_inside }
import ./sheet { Outcome, Sheet }

const most_starts = 60
const directions = 24
const step = 0.4

// A strip runs this many millimeters past the cut at each end, so that its corners reach paper too.
const overlap = 2.0

// These weigh a site's faults against a millimeter of its length.
const cost_of_missing_cell = 0.5
const cost_per_mm_off_center = 0.5
const cost_per_mm_down = 0.02

// A short, straight strip from the piece to paper that stays. It's best if it's clear of older
// holes, and near the middle of the cut, so that the piece hangs level.
pub fn straight(
  sheet: Sheet,
  way: Fold,
  outcome: Outcome,
  piece: [Cell],
  width: F64,
) -> List<Cell>? {
  shore = piece.filter(cell => neighbors(cell).any(next => outcome.chips.has(next)))
  middle = try most_central(shore.map(cell => center_of(way.landing(cell))))
  var best: List<Cell>? = none, lowest_cost = F64.infinity()
  for i in 0..shore.size by shore.size.ceil_div(most_starts) {
    from = center_of(shore[i])
    to = shortest_crossing(sheet, outcome, from) else continue
    site = cells_inside(strip(from, to, width))
    cost = from.distance_to(to)
      + cost_of_missing_cell * F64(site.count(cell => not sheet.paper.has(cell)))
      + cost_per_mm_off_center * center_of(way.landing(shore[i])).distance_to(middle)
      + cost_per_mm_down * from.y
    if cost < lowest_cost {
      lowest_cost = cost
      best = site
    }
  }

  best
}

// The nearest place that stays and that a straight line reaches without crossing an older hole.
fn shortest_crossing(sheet: Sheet, outcome: Outcome, from: Point) -> Point? {
  var rays =
    List.filled_by(directions, i => Point(step, 0.0).turned(tau * F64(i) / F64(directions)))
  var steps = 0.0
  while not rays.is_empty() {
    steps += 1.0
    rays.retain(ray => from.plus(ray.times(steps)).is_on(sheet.paper))
    arrived =
      rays.map(ray => from.plus(ray.times(steps))).filter(end => end.is_on(outcome.kept.paper))

    // Several rays often arrive together, and the middle one is the one that's square to the cut.
    if most_central(arrived) is some(end) { return end }
  }

  none
}

fn strip(from: Point, to: Point, width: F64) -> Polygon {
  ahead = to.minus(from).times(1.0 / from.distance_to(to))
  aside = Point(-ahead.y, ahead.x).times(width / 2.0)
  (back, front) = (from.minus(ahead.times(overlap)), to.plus(ahead.times(overlap)))
  [back.plus(aside), front.plus(aside), front.minus(aside), back.minus(aside)]
}

// Follows the paper as it lies, round any corners, by the shortest way from the piece to paper that
// stays or to the hanging edge. The piece hung before the cut, so there's always such a way.
pub fn winding(sheet: Sheet, outcome: Outcome, piece: [Cell], width: F64) -> List<Cell> {
  // A flood lists cells in the order that it reaches them, so the way back runs through earlier
  // ones.
  reached = flood(sheet.paper, piece).cells
  end = reached.find_where(cell => outcome.kept.paper.has(cell) or cell < columns) else return []
  var site = Mask.empty(), last = reached[end]
  for i in reverse piece.size..=end {
    if reached[i] != last and not neighbors(last).has(reached[i]) { continue }
    last = reached[i]
    for cell in square_around(center_of(last), width / 2.0) { site.add(cell) }
  }

  site.cells()
}

// At the sheet's border the square moves inward, so that the bridge keeps its width.
fn square_around(place: Point, reach: F64) -> List<Cell> {
  at = place.clamp(Point(reach, reach), Point(sheet_width - reach, sheet_height - reach))
  cells_inside(polygon.rectangle(at.x - reach, at.y - reach, at.x + reach, at.y + reach))
}
