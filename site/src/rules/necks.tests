import ./chisel { Chisel }
import ./samples { random_cuts, sheet_after, sheet_with_flap, slot }
import ./sheet { Cut, Sheet }

fn necks_of(cut_sheet: Sheet, limit: F64 = 2.0) -> List<Neck> {
  find_necks(cut_sheet.paper, outline.trace_loops(cut_sheet.paper), limit)
}

fn widths(cuts: [Cut], limit: F64 = 2.0) -> List<F64> {
  necks_of(sheet_after(cuts), limit: limit).map(neck => neck.width())
}

test "neither a corner nor a narrow slit is a neck" {
  expect widths([slot(40.0, 40.0, 41.0, 90.0)]).is_empty()
}

test "a long, thin strip is one neck, and only if it's under the limit" {
  cuts = [slot(40.0, 40.0, 50.0, 90.0), slot(52.0, 40.0, 60.0, 90.0)]
  expect widths(cuts, limit: 3.0) == [2.0]
  expect widths(cuts, limit: 2.0).is_empty()
}

test "a hole makes a neck beside a free edge, but not beside the glued one" {
  expect widths([slot(1.0, 40.0, 20.0, 60.0)]) == [1.0]
  expect widths([slot(40.0, 1.0, 60.0, 20.0)]).is_empty()
}

test "a flap that hangs by a thread has a neck at the thread" {
  threaded = sheet_with_flap().outcome_of(slot(40.5, 48.0, 62.0, 50.0)).kept
  [neck] = necks_of(threaded) else panic("expected one neck")
  expect neck.width() == 0.5 and neck.narrowest.middle().distance_to(Point(40.25, 49.0)) < 1.5
}

test "a sheet that hangs by one stub of its top edge has a neck there" {
  expect widths([slot(-1.0, -1.0, 100.0, 3.0), slot(101.0, -1.0, 241.0, 3.0)]) == [1.0]
}

test "a thin finger is only a neck if it's long enough to miss" {
  (top, count) = each((170.0, 0), (140.0, 1))
  expect widths([slot(40.0, top, 50.0, 181.0), slot(51.0, top, 60.0, 181.0)]).size == count
}

test "a hole near a fold makes a neck twice that wide when it's opened" {
  expect widths([slot(50.0, 40.0, 59.5, 60.0, fold: :pleats)]) == [1.0, 1.0]
}

test "the neck between two round holes is measured at any angle" {
  (degrees, gap) = (each(0.0, 20.0, 45.0, 77.0, 90.0, 130.0), each(1.0, 2.0, 3.5))
  first = Chisel { shape: :round, at: Point(100.1, 90.2), length: 20 }
  second = Chisel {
    ..first,
    at: first.at.plus(Point(20.0 + gap, 0.0).turned(degrees.to_radians())),
  }

  found = widths([Cut(:flat, first.outline()), Cut(:flat, second.outline())], limit: 3.0)
  expect found.size == if gap < 3.0 { 1 } else { 0 }
  expect found.all(width => (width - gap).abs() <= 0.5)
}

test "a sheet that was folded in half has as many necks on its left as on its right" {
  cuts = random_cuts(u32(each(0..20)), 10).filter(cut => cut.fold is not :flat)
  found = necks_of(sheet_after(cuts), limit: each(2.0, 5.0))
  on_left = found.count(neck => neck.tears.all(tear => tear.middle().x < 120.0))
  on_right = found.count(neck => neck.tears.all(tear => tear.middle().x > 120.0))
  expect on_left == on_right
}
