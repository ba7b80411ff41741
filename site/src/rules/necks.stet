// Finds where the paper is too thin. A neck is a place where a short, straight tear would join two
// holes, or would drop a piece. The tip of a spike is narrow too, but nothing depends on it.
import ./bridge { crumb_area }
import ./grid { Cell, Mask, cells_per_mm, columns }
import ./outline { Edge }
import ./point { Point, sheet_height, sheet_width }

// Tears whose middles are within this many millimeters belong to the same neck.
const same_neck_distance = 2.5

// A line across thin paper, between the two loops that `loops` numbers.
pub data Tear { from: Edge, to: Edge, loops: (Int, Int) }

pub fn Tear.length(self) -> F64 { @from.at.distance_to(@to.at) }
pub fn Tear.middle(self) -> Point { @from.at.toward(@to.at, 0.5) }

pub data Neck { tears: List<Tear>, narrowest: Tear }

// To the nearest cell, which is as well as it's known.
pub fn Neck.width(self) -> F64 {
  max((@narrowest.length() * cells_per_mm).round(), 1.0) / cells_per_mm
}

// Whether a cut that punches out these chips has a hand in this neck.
pub fn Neck.is_beside(self, chips: Mask) -> Bool {
  @tears.any(
    tear => [tear.from, tear.to].any(end => grid.neighbors(end.cell).any(cell => chips.has(cell)))
  )
}

// An edge, with running totals from the start of its loop: the area that the outline has swept, and
// how many of its edges are on the hanging edge. Their differences describe what a tear cuts off.
data Post { edge: Edge, loop_number: Int, swept: F64, hung: Int }

// The necks that are narrower than `limit` millimeters. `loops` are this paper's outlines.
pub fn find_necks(paper: Mask, loops: [List<Edge>], limit: F64) -> List<Neck> {
  // A width is rounded to whole cells, and this is the most that rounds to less than the limit.
  survey = Survey(loops, limit - 0.501 / cells_per_mm)
  var necks = List<Neck>()
  for index in 0..survey.posts.size {
    for tear in survey.shortest_tears(paper, index) { add_tear(edit necks, tear) }
  }

  necks
}

// A tear that's near several necks makes them one, so the order of the tears doesn't matter.
fn add_tear(edit necks: List<Neck>, tear: Tear) {
  var joined = Neck { tears: [tear], narrowest: tear }
  for i in reverse 0..necks.size {
    if not necks[i].is_near(tear) { continue }
    smaller = replace(edit joined, necks.remove(i))
    joined.tears.extend(smaller.tears)
    if smaller.narrowest.length() < joined.narrowest.length() {
      joined.narrowest = smaller.narrowest
    }
  }

  necks.push(joined)
}

// The search goes backward, since the latest tear is the likeliest to be near.
fn Neck.is_near(self, tear: Tear) -> Bool {
  if @narrowest.loops != tear.loops { return false }
  middle = tear.middle()
  @tears.find_last_where(other => middle.distance_to(other.middle()) < same_neck_distance)
    is not none
}

// The posts of every loop, sorted into squares as wide as `reach`. A tear that's shorter than that
// can only end in its own square or the eight around it. `totals` has the last post of each loop.
type Survey {
  posts: List<Post>,
  totals: List<Post>,
  reach: F64,
  across: Int,
  squares: List<List<Int>>,
}

fn Survey.new(loops: [List<Edge>], reach: F64) -> Survey {
  (across, down) = (square_at(sheet_width, reach) + 2, square_at(sheet_height, reach) + 2)
  var survey = Survey {
    posts: [],
    totals: [],
    reach,
    across,
    squares: List.filled(across * down, []),
  }

  for loop_number, edges in loops {
    var swept = 0.0, hung = 0, previous = edges[edges.size - 1].at
    for edge in edges {
      swept += previous.cross(edge.at) / 2.0
      previous = edge.at
      if edge.at.y == 0.0 { hung += 1 }
      survey.squares[survey.square_of(edge.at)].push(survey.posts.size)
      survey.posts.push(Post { edge, loop_number, swept, hung })
    }

    survey.totals.push(survey.posts[survey.posts.size - 1])
  }

  survey
}

// There's a margin of empty squares all round, so that each of the others has eight neighbors.
fn square_at(position: F64, reach: F64) -> Int { (position / reach).floor().to_int_clamped() + 1 }

fn Survey.square_of(self, at: Point) -> Int {
  square_at(at.y, @reach) * @across + square_at(at.x, @reach)
}

// The shortest harmful tear from a post to each loop, so that a near hole doesn't hide a farther
// one. If several tie, it gives them all, so that no side is favored.
fn Survey.shortest_tears(self, paper: Mask, index: Int) -> List<Tear> {
  home = @square_of(@posts[index].edge.at)
  var best = List<Tear>()
  for around in 0..9 {
    for other in @squares[home + (around / 3 - 1) * @across + around % 3 - 1] {
      from = @posts[min(index, other)]
      to = @posts[max(index, other)]
      if not @would_do_harm(from, to) { continue }
      length = from.edge.at.distance_to(to.edge.at)
      if length > @reach { continue }
      loops = (from.loop_number, to.loop_number)
      shortest = best.first_where(tear => tear.loops == loops)?.length() else @reach
      if length > shortest or not is_paper_between(paper, from.edge.cell, to.edge.cell) { continue }
      if length < shortest { best.retain(tear => tear.loops != loops) }
      best.push(Tear { from: from.edge, to: to.edge, loops })
    }
  }

  best
}

fn Survey.would_do_harm(self, from: Post, to: Post) -> Bool {
  // The hanging edge is glued to the string, so no tear starts there.
  if from.edge.at.y == 0.0 or to.edge.at.y == 0.0 { return false }
  if from.loop_number != to.loop_number { return true }

  // A tear between two places on one loop parts the paper in two. It's harmless if one is a scrap.
  total = @totals[from.loop_number]
  area = to.swept - from.swept + to.edge.at.cross(from.edge.at) / 2.0
  hung = to.hung - from.hung
  not is_scrap(area, hung) and not is_scrap(total.swept - area, total.hung - hung)
}

// Whatever is worth a bridge is worth a warning.
fn is_scrap(area: F64, hung: Int) -> Bool { hung == 0 and area.abs() < crumb_area }

// Walks from the upper cell to the lower, as near to a straight line as steps between neighbors
// can.
fn is_paper_between(paper: Mask, a: Cell, b: Cell) -> Bool {
  (from, to) = (min(a, b), max(a, b))
  (dx, dy) = (to % columns - from % columns, to / columns - from / columns)
  var cell = from, across = 0, down = 0
  while cell != to {
    if (2 * across + 1) * dy.abs() < (2 * down + 1) * dx.abs() {
      cell += dx.sign()
      across += 1
    } else {
      cell += dy.sign() * columns
      down += 1
    }

    if not paper.has(cell) { return false }
  }

  true
}
