import ./grid { Mask, cell_count }

test "a path's lines and curves are read, and each M begins a stroke" {
  found = strokes_of("M1 2L3 -4M0 0C0 8 8 8 8 0L9 9", 1.0)
  expect found.size == 2 and found[0].points == [Point(1.0, 2.0), Point(3.0, -4.0)]
  expect found[1].points[6] == Point(4.0, 6.0)
  expect found[1].points[12..] == [Point(8.0, 0.0), Point(9.0, 9.0)]
  expect strokes_of("", 1.0) == []
}

test "a stroke inks the cells that are within its radius, on the sheet or partly off it" (
  ends: [u8; 4],
  width: u8,
) {
  from = Point(F64(ends[0]) * 1.1 - 9.0, F64(ends[1]) * 0.8 - 9.0)
  to = Point(F64(ends[2]) * 1.1 - 9.0, F64(ends[3]) * 0.8 - 9.0)
  radius = 0.6 + F64(width) / 9.0
  var inked = Mask.empty()
  each_cell([Stroke { points: [from, to], radius }], cell => inked.add(cell))

  var wrong = 0
  for cell in 0..cell_count {
    at = point.center_of(cell)
    beyond = at.distance_to(at.nearest_between(from, to)) - radius
    if beyond.abs() > 1e-6 and inked.has(cell) != (beyond < 0.0) { wrong += 1 }
  }

  expect wrong == 0
}

test "reach and span are measured to the edge of the ink" {
  posts = strokes_of("M0 0L0 10M20 0L20 4", 2.0)
  expect reach_of(posts, Point(0.0, 1.0)) == 12.0 and reach_of(posts, Point(-1.0, 0.0)) == 2.0
  expect span_at(posts, 3.0) == Span { left: -2.0, right: 22.0 }
  expect span_at(posts, 8.0) == Span { left: -2.0, right: 2.0 }
  expect span_at(posts, 13.0).is_empty()
}
