import random
import tasks
import ./chisel { Chisel, Shape }
import ./designs { Design }
import ./polygon { cells_inside, rectangle }
import ./samples { random_cuts, sheet_after, sheet_of, sheet_with_flap, slot }
import ./sheet { Cut, Sheet }
import ./tearing { Rip, Swatch }

fn necks_of(cut_sheet: Sheet, limit: F64 = 2.0) -> List<Neck> { find_necks(cut_sheet.paper, limit) }

fn widths(cuts: [Cut], limit: F64 = 2.0) -> List<F64> {
  necks_of(sheet_after(cuts), limit: limit).map(neck => neck.width())
}

test "neither a corner nor a narrow slit is a neck" {
  expect widths([slot(40.0, 40.0, 41.0, 90.0)]).is_empty()
}

test "a long, thin strip is one neck, and only if it's under the limit" {
  cuts = [slot(40.0, 40.0, 50.0, 90.0), slot(52.0, 40.0, 60.0, 90.0)]
  expect widths(cuts, limit: 3.0) == [2.0]
  expect widths(cuts, limit: 2.0).is_empty()
}

test "a neck is put down to a cut on either side of it, and to no other" {
  cuts = [slot(40.0, 40.0, 50.0, 60.0), slot(51.0, 40.0, 60.0, 60.0), slot(70.0, 40.0, 80.0, 60.0)]
  [neck] = necks_of(sheet_after(cuts)) else panic("expected one neck")
  expect cuts.map(cut => neck.is_beside(cut.blade)) == [true, true, false]
}

test "a hole makes a neck beside a free edge, but not beside the glued one" {
  expect widths([slot(1.0, 40.0, 20.0, 60.0)]) == [1.0]
  expect widths([slot(40.0, 1.0, 60.0, 20.0)]).is_empty()
}

test "a flap that hangs by a thread has a neck at the thread" {
  threaded = sheet_with_flap().outcome_of(slot(40.5, 48.0, 62.0, 50.0)).kept
  [neck] = necks_of(threaded) else panic("expected one neck")
  expect neck.width() == 0.5 and neck.narrowest.middle().distance_to(Point(40.25, 49.0)) < 1.5
}

test "a sheet that hangs by one stub of its top edge has a neck there" {
  expect widths([slot(-1.0, -1.0, 100.0, 3.0), slot(101.0, -1.0, 241.0, 3.0)]) == [1.0]
}

test "a thin finger is only a neck if it's long enough to miss" {
  (top, count) = each((173.0, 0), (170.0, 1), (140.0, 1))
  expect widths([slot(40.0, top, 50.0, 181.0), slot(51.0, top, 60.0, 181.0)]).size == count
}

test "a hole near a fold makes a neck twice that wide when it's opened" {
  expect widths([slot(50.0, 40.0, 59.5, 60.0, fold: :pleats)]) == [1.0, 1.0]
}

test "the neck between two round holes is measured at any angle" {
  (degrees, gap) = (each(0.0, 20.0, 45.0, 77.0, 90.0, 130.0), each(1.0, 2.0, 3.5))
  first = Chisel { shape: :round, at: Point(100.1, 90.2), length: 20 }
  second = Chisel {
    ..first,
    at: first.at.plus(Point(20.0 + gap, 0.0).turned(degrees.to_radians())),
  }

  found = widths([Cut(:flat, first.outline()), Cut(:flat, second.outline())], limit: 3.0)
  expect found.size == if gap < 3.0 { 1 } else { 0 }
  expect found.all(width => (width - gap).abs() <= 0.5)
}

test "a sheet that was folded in half has as many necks on its left as on its right" {
  cuts = random_cuts(u32(each(0..20)), 10).filter(cut => cut.fold is not :flat)
  found = necks_of(sheet_after(cuts), limit: each(2.0, 5.0))
  on_left = found.count(neck => neck.tears.all(tear => tear.middle().x < 120.0))
  on_right = found.count(neck => neck.tears.all(tear => tear.middle().x > 120.0))
  expect on_left == on_right
}

// A piece of 24 by 20 mm with a few small cuts, which is little enough to tear in every way.
fn random_swatch(seed: u32) -> Swatch {
  var dice = random.new(seed)
  left = dice.below(433)
  x = F64(left) / 2.0
  var paper = Mask.of(cells_inside(rectangle(x, 0.0, x + 24.0, 20.0)))
  for _ in 0..5 {
    tool = Chisel {
      shape: Shape.all[dice.below(Shape.all.size)],
      at: Point(x + 24.0 * dice.float(), 20.0 * dice.float()),
      length: 3 + dice.below(14),
      angle: dice.below(360),
    }

    for cell in cells_inside(tool.outline()) { paper.remove(cell) }
  }

  Swatch { paper: Sheet(paper).paper, left, width: 48, height: 40 }
}

// A tear's ends are on a grid of quarter millimeters, so this loses nothing.
fn spot(at: Point) -> (Int, Int) {
  ((at.x * 4.0).to_int_clamped(), (at.y * 4.0).to_int_clamped())
}

// Those of the model's rips that the page would paint. It may paint nothing else.
fn marked_among(rips: [Rip], paper: Mask, limit: F64) -> List<Rip> {
  tears = find_necks(paper, limit).flat_map(neck => neck.tears)
  ends = Set.of(tears.map(tear => [spot(tear.from.at), spot(tear.to.at)].sorted()))
  marked = rips.filter(rip => ends.has([spot(rip.from.at), spot(rip.to.at)].sorted()))
  expect marked.size == ends.size
  marked
}

// For each two holes that these rips join, the width of the narrowest.
fn gaps_between_holes(rips: [Rip]) -> Map<List<Int>, F64> {
  var gaps = Map<List<Int>, F64>()
  for rip in rips.filter(one => one.joins_holes()) {
    edit gap = gaps.get_or_insert([rip.from.hole, rip.to.hole].sorted(), rip.width())
    gap = min(gap, rip.width())
  }

  gaps
}

fn expect_same_gaps(swatch: Swatch, limit: F64) {
  rips = swatch.rips(limit)
  expect gaps_between_holes(marked_among(rips, swatch.paper, limit))
    == gaps_between_holes(rips.filter(rip => swatch.is_under(rip)))
}

test "after random cuts, two holes have a neck just when the model says, and as narrow" {
  set_time_limit(120s)
  expect_same_gaps(
    Swatch { paper: sheet_after(random_cuts(u32(each(0..12)), 8)).paper },
    each(2.0, 5.0),
  )
}

// In lace, a hole's nearest neighbors once hid its necks with the others.
test "in each design, two holes have a neck just when the model says, and as narrow" {
  set_time_limit(120s)
  expect_same_gaps(Swatch { paper: sheet_of(Design.all[each(0..7)]).paper }, each(4.0, 5.0))
}

test "each tear that would do harm is marked at one end, and no harmless one is marked" {
  set_time_limit(120s)
  (swatch, limit) = (random_swatch(u32(each(0..60))), each(2.0, 4.0))
  expect_same_gaps(swatch, limit)
  rips = swatch.rips(limit)
  marked = marked_among(rips, swatch.paper, limit)
  expect marked.filter(rip => not rip.joins_holes() and swatch.loss(rip).at_most < 8.0) == []

  ends = Set.of(marked.flat_map(rip => [spot(rip.from.at), spot(rip.to.at)]))
  unmarked = rips.filter(
    rip => swatch.is_under(rip)
      and not ends.has(spot(rip.from.at))
      and not ends.has(spot(rip.to.at))
  )
  expect unmarked.filter(rip => rip.joins_holes() or swatch.loss(rip).at_least >= 8.0) == []
}

// A test measures this time in steps, so it's the same on any machine.
fn count_necks_within(time: Duration, cut_sheet: Sheet, limit: F64) -> Int {
  tasks.isolated(
    limits: tasks.Limits { cpu: :total(time) },
    () => necks_of(cut_sheet, limit: limit).size,
  )
}

test "a fringe's necks are found quickly" {
  slits =
    List.filled_by(8, i => slot(1.5 + 3.5 * F64(i), 92.0, 3.5 + 3.5 * F64(i), 181.0, fold: :fan))

  // Each layer has seven strips between its slits, and there's one at each side of the sheet.
  expect count_necks_within(1s, sheet_after(slits), 2.0) == 8 * 7 + 2
}

test "however finely a sheet is cut, the work is in proportion to the length of its outline" {
  set_time_limit(120s)
  (pattern, limit) = (each("fringe", "comb", "slats", "net"), each(2.0, 5.0))
  var paper = Mask.full()
  for cell in 480 * 180..480 * 360 {
    (x, y) = (cell % 480, cell / 480)
    is_cut = match pattern {
      "fringe" => x % 7 > 2
      "comb" => y % 7 > 2 and x > 9
      "slats" => (x + y) % 8 > 3 and y < 350
      else => x % 9 > 2 and y % 9 > 2
    }

    if is_cut { paper.remove(cell) }
  }

  lace = Sheet(paper)
  edge_count = outline.trace_loops(lace.paper).sum(edges => edges.size)
  expect count_necks_within(1s * edge_count / 10000, lace, limit) > 20
}
