import ./chisel { Chisel }
import ./necks { Neck, find_necks }
import ./point { center_of }
import ./samples { random_cuts, sheet_after, sheet_of, sheet_with_flap, slot }

fn offers(before: Sheet, cut: Cut) -> List<Bridge> {
  outcome = before.outcome_of(cut)
  suggest(before, cut, outcome, outcome.pieces(), 4.0)
}

test "a cut that drops nothing is offered no bridge" {
  expect offers(Sheet.uncut(), slot(10.0, 40.0, 20.0, 50.0)).is_empty()
}

test "a bridge goes square across the middle of the cut, as wide as was asked" {
  [offer] = offers(sheet_with_flap(), slot(38.0, 48.0, 62.0, 50.0)) else panic("expected one offer")
  expect offer.saves.size == 400 * 4
  expect offer.gap.size == 4 * 2 * 4
  expect offer.gap.all(cell => 47.0 < center_of(cell).x < 53.0)
}

test "one bridge through the packet saves a piece's mirror images too" {
  flaps = sheet_after([
    slot(10.0, 160.0, 12.0, 181.0, fold: :pleats),
    slot(32.0, 160.0, 34.0, 181.0, fold: :pleats),
  ])
  found = offers(flaps, slot(10.0, 160.0, 34.0, 162.0, fold: :pleats))
  expect found.map(offer => offer.saves.size) == [4 * 20 * 18 * 4]
}

test "pieces that are apart get a bridge each, largest first" {
  split = sheet_after([slot(50.0, 100.0, 52.0, 181.0)])
  found = offers(split, slot(-1.0, 168.0, 241.0, 170.0))
  expect found.map(offer => offer.saves.size / 4) == [1880, 500]
}

test "a bridge follows a crooked stem that no straight line can" {
  crooked = sheet_after([
    slot(38.0, 30.0, 40.0, 72.0), slot(60.0, 30.0, 62.0, 72.0), slot(38.0, 70.0, 62.0, 72.0),
    slot(40.0, 40.0, 57.0, 42.0), slot(43.0, 45.0, 60.0, 47.0), slot(40.0, 50.0, 57.0, 52.0),
  ])

  expect offers(crooked, slot(38.0, 38.0, 62.0, 55.0)).map(offer => offer.saves.size / 4) == [300]
}

test "a bridge saves a sheet whose whole hanging edge would be cut off" {
  found = offers(Sheet.uncut(), slot(-1.0, -1.0, 241.0, 3.0))
  expect found.map(offer => offer.saves.size / 4) == [240 * 177]
}

test "taking the offers saves every piece of a random cut, apart from crumbs" {
  var current = Sheet.uncut()
  for cut in random_cuts(u32(each(0..16)), 10) {
    var bridged = cut
    while offers(current, bridged).first() is some(offer) {
      bridged = leave_gap(bridged, offer.gap)
      kept = current.outcome_of(bridged).kept
      expect offer.saves.all(cell => kept.paper.has(cell))
    }

    expect current.outcome_of(bridged).pieces().all(piece => piece.size < 8 * 4)
    current = current.outcome_of(cut).kept
  }
}

test "a bridge isn't offered if another saves all that it would" {
  flower = sheet_of(:marigold)
  tool = Chisel { shape: :crescent, at: Point(89.0, 83.0), length: 40, angle: 203 }

  // The middle and two sets of tips would drop, and either set's bridge holds the middle too.
  expect offers(flower, Cut(:rosette, tool.outline())).size == 2
}

// The necks that are marked once a cut's only offer has been taken, and the chips that it makes.
fn take_offer(before: Sheet, cut: Cut, limit: Int) -> (List<Neck>, Mask) {
  outcome = before.outcome_of(cut)
  [offer] = suggest(before, cut, outcome, outcome.pieces(), width_for(limit))
    else panic("expected one offer")
  bridged = before.outcome_of(leave_gap(cut, offer.gap))
  paper = bridged.kept.paper
  (find_necks(paper, F64(limit)), bridged.chips)
}

// Those that the cut is said to leave.
fn necks_when_bridged(before: Sheet, cut: Cut, limit: Int) -> List<Neck> {
  (marked, chips) = take_offer(before, cut, limit)
  marked.filter(neck => neck.is_beside(chips))
}

test "a bridge in open paper isn't a thin neck, at any limit or slant" {
  set_time_limit(120s)
  half = Chisel { shape: :crescent, at: Point(100.1, 90.2), length: 40, angle: 13 * each(0..14) }
  before = sheet_after([Cut(:flat, half.outline())])
  other_half = Chisel { ..half, angle: half.angle + 180 }
  expect necks_when_bridged(before, Cut(:flat, other_half.outline()), each(2..6)).size == 0
}

test "nor is a bridge up to the hanging edge" {
  expect necks_when_bridged(Sheet.uncut(), slot(-1.0, -1.0, 241.0, 3.0), each(2..6)).size == 0
}

test "a bridge that has to pass between older holes is still offered, and is marked as thin" {
  // These slits leave 1.5 mm of paper in every 2.5 mm of the flap's top.
  var combed = sheet_with_flap()
  for i in 0..8 {
    left = 41.5 + 2.5 * F64(i)
    combed = combed.outcome_of(slot(left, 46.0, left + 1.0, 52.0)).kept
  }

  found = necks_when_bridged(combed, slot(38.0, 48.0, 62.0, 50.0), 2)
  expect found.any(neck => neck.tears.any(tear => 48.0 < tear.middle().y < 50.0))
}

// A leaf 8 mm wide hangs in a window by a stem, which runs from y = 50 to 50.5.
fn sheet_with_leaf(area: F64, stem: F64) -> Sheet {
  sheet_after([
    slot(38.0, 50.0, 41.0, 50.5),
    slot(41.0 + stem, 50.0, 50.0, 50.5),
    slot(38.0, 50.0, 40.0, 60.0),
    slot(48.0, 50.0, 50.0, 60.0),
    slot(38.0, 50.5 + area / 8.0, 50.0, 60.0),
  ])
}

test "a thin bridge to a piece of 12 mm² is marked" {
  (found, _) = take_offer(sheet_with_leaf(12.0, 0.5), slot(38.0, 50.0, 50.0, 50.5), 2)
  expect found.map(neck => neck.width()) == [0.5]
}

test "however small a piece is offered a bridge, that's marked just when it's under the limit" {
  set_time_limit(120s)
  (area, stem, limit) = (4.0 * F64(each(1..7)), each(0.5, 1.5, 2.0, 4.5, 5.0), each(2, 5))
  (before, cut) = (sheet_with_leaf(area, stem), slot(38.0, 50.0, 50.0, 50.5))
  if offers(before, cut).is_empty() {
    expect area < 8.0
    return
  }

  (marked, _) = take_offer(before, cut, limit)
  is_marked = marked.any(neck => neck.tears.any(tear => tear.middle().y == 50.25))
  expect is_marked == (stem < F64(limit))
}
