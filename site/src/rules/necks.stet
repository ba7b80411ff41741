// Finds where the paper is too thin. A neck is a place where a short, straight tear would join two
// holes, or would drop a piece. The tip of a spike is narrow too, but nothing depends on it.
import ./bridge { crumb_area }
import ./grid { Cell, Mask, cells_per_mm, columns }
import ./outline { Edge, trace_loops }
import ./point { Point, sheet_height, sheet_width }
import ./sheet { Outcome }

// Tears whose middles are within this many millimeters belong to the same neck.
const same_neck_distance = 2.5

// A line across thin paper, between the two loops that `loops` numbers.
pub data Tear { from: Edge, to: Edge, loops: (Int, Int) }

pub fn Tear.length(self) -> F64 { @from.at.distance_to(@to.at) }
pub fn Tear.middle(self) -> Point { @from.at.toward(@to.at, 0.5) }

pub data Neck { tears: List<Tear>, narrowest: Tear }

// To the nearest cell, which is as well as it's known.
pub fn Neck.width(self) -> F64 {
  max((@narrowest.length() * cells_per_mm).round(), 1.0) / cells_per_mm
}

// Whether a cut that punches out these chips has a hand in this neck.
pub fn Neck.is_beside(self, chips: Mask) -> Bool {
  @tears.any(
    tear => [tear.from, tear.to].any(end => grid.neighbors(end.cell).any(cell => chips.has(cell)))
  )
}

// An edge, with running totals from the start of its loop: the area that the outline has swept, and
// how many of its edges are on the hanging edge. Their differences describe what a tear cuts off.
data Post { edge: Edge, loop_number: Int, swept: F64, hung: Int }

// The necks that are narrower than `limit` millimeters.
pub fn find_necks(paper: Mask, limit: F64) -> List<Neck> {
  // A width is rounded to whole cells, and this is the most that rounds to less than the limit.
  survey = Survey(trace_loops(paper), limit - 0.501 / cells_per_mm)
  var tears = List<Tear>()
  for index in 0..survey.posts.size { tears.append(survey.shortest_tears(paper, index)) }
  group_into_necks(tears)
}

// The necks in the paper that a cut keeps: those that it has a hand in, and those that it hasn't.
pub data CutNecks { new: List<Neck> = [], older: List<Neck> = [] }

pub fn necks_after(outcome: Outcome, limit: F64) -> CutNecks {
  var found = CutNecks {}
  for neck in take find_necks(outcome.kept.paper, limit) {
    if neck.is_beside(outcome.chips) { found.new.push(neck) } else { found.older.push(neck) }
  }

  found
}

// A neck spreads from tear to near tear, so the order of the tears doesn't matter.
fn group_into_necks(tears: [Tear]) -> List<Neck> {
  middles = tears.map(tear => tear.middle())
  var squares = Squares(same_neck_distance)
  for index, middle in middles { squares.add(middle, index) }

  var necks = List<Neck>(), is_grouped = List.filled(tears.size, false)
  for start in 0..tears.size {
    if is_grouped[start] { continue }
    is_grouped[start] = true
    var group = List<Tear>(), waiting: List<Int> = [start]
    while waiting.pop() is some(index) {
      group.push(tears[index])
      for square in squares.around(middles[index]) {
        for other in squares.contents[square] {
          if is_grouped[other] or tears[other].loops != tears[index].loops { continue }
          if middles[other].distance_to(middles[index]) >= same_neck_distance { continue }
          is_grouped[other] = true
          waiting.push(other)
        }
      }
    }

    narrowest = group.min_by(tear => tear.length()) else panic("a group has its first tear")
    necks.push(Neck { narrowest, tears: group })
  }

  necks
}

// Numbered places on the sheet, sorted into squares. Two that are no more than `width` apart are in
// the same square, or in two that touch.
type Squares { width: F64, across: Int, contents: List<List<Int>> }

fn Squares.new(width: F64) -> Squares {
  (across, down) = (square_at(sheet_width, width) + 2, square_at(sheet_height, width) + 2)
  Squares { width, across, contents: List.filled(across * down, []) }
}

// There's a margin of empty squares all round, so that each of the others has eight neighbors.
fn square_at(position: F64, width: F64) -> Int { (position / width).floor().to_int_clamped() + 1 }

fn Squares.square_of(self, at: Point) -> Int {
  square_at(at.y, @width) * @across + square_at(at.x, @width)
}

fn Squares.add(edit self, at: Point, number: Int) { @contents[@square_of(at)].push(number) }

// A place's own square, and the eight around it.
fn Squares.around(self, at: Point) -> List<Int> {
  home = @square_of(at)
  List.filled_by(9, i => home + (i / 3 - 1) * @across + i % 3 - 1)
}

// The posts of every loop, sorted into squares as wide as the longest tear, which is `reach`.
// `totals` has the last post of each loop.
type Survey { posts: List<Post>, totals: List<Post>, reach: F64, squares: Squares }

fn Survey.new(loops: [List<Edge>], reach: F64) -> Survey {
  var survey = Survey { posts: [], totals: [], reach, squares: Squares(reach) }
  for loop_number, edges in loops {
    var swept = 0.0, hung = 0, previous = edges[edges.size - 1].at
    for edge in edges {
      swept += previous.cross(edge.at) / 2.0
      previous = edge.at
      if edge.at.y == 0.0 { hung += 1 }
      survey.squares.add(edge.at, survey.posts.size)
      survey.posts.push(Post { edge, loop_number, swept, hung })
    }

    survey.totals.push(survey.posts[survey.posts.size - 1])
  }

  survey
}

// The shortest harmful tear from a post to each loop, so that a near hole doesn't hide a farther
// one. If several tie, it gives them all, so that no side is favored.
fn Survey.shortest_tears(self, paper: Mask, index: Int) -> List<Tear> {
  var best = List<Tear>()
  for square in @squares.around(@posts[index].edge.at) {
    for other in @squares.contents[square] {
      from = @posts[min(index, other)]
      to = @posts[max(index, other)]
      if not @would_do_harm(from, to) { continue }
      length = from.edge.at.distance_to(to.edge.at)
      if length > @reach { continue }
      loops = (from.loop_number, to.loop_number)
      shortest = best.first_where(tear => tear.loops == loops)?.length() else @reach
      if length > shortest or not is_paper_between(paper, from.edge.cell, to.edge.cell) { continue }
      if length < shortest { best.retain(tear => tear.loops != loops) }
      best.push(Tear { from: from.edge, to: to.edge, loops })
    }
  }

  best
}

fn Survey.would_do_harm(self, from: Post, to: Post) -> Bool {
  // The hanging edge is glued to the string, so no tear starts there.
  if from.edge.at.y == 0.0 or to.edge.at.y == 0.0 { return false }
  if from.loop_number != to.loop_number { return true }

  // A tear between two places on one loop parts the paper in two. It's harmless if one is a scrap.
  total = @totals[from.loop_number]
  area = to.swept - from.swept + to.edge.at.cross(from.edge.at) / 2.0
  hung = to.hung - from.hung
  not is_scrap(area, hung) and not is_scrap(total.swept - area, total.hung - hung)
}

// Whatever is worth a bridge is worth a warning.
fn is_scrap(area: F64, hung: Int) -> Bool { hung == 0 and area.abs() < crumb_area }

// Walks from the upper cell to the lower, as near to a straight line as steps between neighbors
// can.
fn is_paper_between(paper: Mask, a: Cell, b: Cell) -> Bool {
  (from, to) = (min(a, b), max(a, b))
  (dx, dy) = (to % columns - from % columns, to / columns - from / columns)
  var cell = from, across = 0, down = 0
  while cell != to {
    if (2 * across + 1) * dy.abs() < (2 * down + 1) * dx.abs() {
      cell += dx.sign()
      across += 1
    } else {
      cell += dy.sign() * columns
      down += 1
    }

    if not paper.has(cell) { return false }
  }

  true
}
