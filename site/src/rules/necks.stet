// Finds where the paper is too thin. A neck is a place where a short, straight tear would join two
// holes, or would drop a piece. The tip of a spike is narrow too, but nothing depends on it.
import ./grid { Cell, Mask, cells_per_mm, columns }
import ./outline { Edge }
import ./point { Point, sheet_height, sheet_width }

// A tear that would drop fewer square millimeters than this isn't worth a warning.
const least_loss = 20.0

// Tears whose middles are within this many millimeters belong to the same neck.
const same_neck_distance = 2.5

// A line across thin paper, between the two loops that `loops` numbers.
pub data Tear { from: Edge, to: Edge, loops: (Int, Int) }

pub fn Tear.length(self) -> F64 { @from.at.distance_to(@to.at) }
pub fn Tear.middle(self) -> Point { @from.at.toward(@to.at, 0.5) }

pub data Neck { tears: List<Tear>, narrowest: Tear }

// To the nearest cell, which is as well as it's known.
pub fn Neck.width(self) -> F64 {
  max((@narrowest.length() * cells_per_mm).round(), 1.0) / cells_per_mm
}

// Whether a cut that punches out these chips has a hand in this neck.
pub fn Neck.is_beside(self, chips: Mask) -> Bool {
  @tears.any(
    tear => [tear.from, tear.to].any(end => grid.neighbors(end.cell).any(cell => chips.has(cell)))
  )
}

// An edge, with running totals from the start of its loop: the area that the outline has swept, and
// how many of its edges are on the hanging edge. Their differences describe what a tear cuts off.
data Post { edge: Edge, loop_number: Int, swept: F64, hung: Int }

// The necks that are narrower than `limit` millimeters. `loops` are this paper's outlines.
pub fn find_necks(paper: Mask, loops: [List<Edge>], limit: F64) -> List<Neck> {
  survey = Survey(loops, limit - 0.5 / cells_per_mm)
  var necks = List<Neck>()
  for index in 0..survey.posts.size {
    if survey.shortest_tear(paper, index) is some(tear) { add_tear(edit necks, tear) }
  }

  necks
}

fn add_tear(edit necks: List<Neck>, tear: Tear) {
  index = necks.find_last_where(neck => {
    tear.is_beside(neck.tears[neck.tears.size - 1]) or tear.is_beside(neck.tears[0])
  }) else {
    necks.push(Neck { tears: [tear], narrowest: tear })
    return
  }

  edit neck = necks[index]
  neck.tears.push(tear)
  if tear.length() < neck.narrowest.length() { neck.narrowest = tear }
}

fn Tear.is_beside(self, other: Tear) -> Bool {
  @loops == other.loops and @middle().distance_to(other.middle()) < same_neck_distance
}

// The posts of every loop, sorted into squares as wide as `reach`. A tear that's shorter than that
// can only end in its own square or the eight around it. `totals` has the last post of each loop.
type Survey {
  posts: List<Post>,
  totals: List<Post>,
  reach: F64,
  across: Int,
  squares: List<List<Int>>,
}

fn Survey.new(loops: [List<Edge>], reach: F64) -> Survey {
  (across, down) = (square_at(sheet_width, reach) + 2, square_at(sheet_height, reach) + 2)
  var survey = Survey {
    posts: [],
    totals: [],
    reach,
    across,
    squares: List.filled(across * down, []),
  }

  for loop_number, edges in loops {
    var swept = 0.0, hung = 0, previous = edges[edges.size - 1].at
    for edge in edges {
      swept += previous.cross(edge.at) / 2.0
      previous = edge.at
      if edge.at.y == 0.0 { hung += 1 }
      survey.squares[survey.square_of(edge.at)].push(survey.posts.size)
      survey.posts.push(Post { edge, loop_number, swept, hung })
    }

    survey.totals.push(survey.posts[survey.posts.size - 1])
  }

  survey
}

// There's a margin of empty squares all round, so that each of the others has eight neighbors.
fn square_at(position: F64, reach: F64) -> Int { (position / reach).floor().to_int_clamped() + 1 }

fn Survey.square_of(self, at: Point) -> Int {
  square_at(at.y, @reach) * @across + square_at(at.x, @reach)
}

// Only later posts are tried, so that a neck is found from just one of its sides.
fn Survey.shortest_tear(self, paper: Mask, index: Int) -> Tear? {
  from = @posts[index]
  home = @square_of(from.edge.at)
  var best: Tear? = none, shortest = @reach
  for around in 0..9 {
    for other in @squares[home + (around / 3 - 1) * @across + around % 3 - 1] {
      if other <= index { continue }
      to = @posts[other]
      if not @would_do_harm(from, to) { continue }
      length = from.edge.at.distance_to(to.edge.at)
      if length >= shortest or not is_paper_between(paper, from.edge.cell, to.edge.cell) {
        continue
      }

      shortest = length
      best = Tear { from: from.edge, to: to.edge, loops: (from.loop_number, to.loop_number) }
    }
  }

  best
}

fn Survey.would_do_harm(self, from: Post, to: Post) -> Bool {
  // The hanging edge is glued to the string, so no tear starts there.
  if from.edge.at.y == 0.0 or to.edge.at.y == 0.0 { return false }
  if from.loop_number != to.loop_number { return true }

  // A tear between two places on one loop parts the paper in two. It's harmless if one is a scrap.
  total = @totals[from.loop_number]
  area = to.swept - from.swept + to.edge.at.cross(from.edge.at) / 2.0
  hung = to.hung - from.hung
  not is_scrap(area, hung) and not is_scrap(total.swept - area, total.hung - hung)
}

fn is_scrap(area: F64, hung: Int) -> Bool { hung == 0 and area.abs() < least_loss }

// Walks from one cell to the other, as near to a straight line as steps between neighbors can.
fn is_paper_between(paper: Mask, from: Cell, to: Cell) -> Bool {
  (dx, dy) = (to % columns - from % columns, to / columns - from / columns)
  var cell = from, across = 0, down = 0
  while cell != to {
    if (2 * across + 1) * dy.abs() < (2 * down + 1) * dx.abs() {
      cell += dx.sign()
      across += 1
    } else {
      cell += dy.sign() * columns
      down += 1
    }

    if not paper.has(cell) { return false }
  }

  true
}
