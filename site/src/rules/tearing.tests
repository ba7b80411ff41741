// A slow model of thin necks, which tries every short tear and looks at what happens to the paper.
// It shares nothing with necks.stet, outline.stet or flood.stet. Its places are (column, row).
import ./grid { Mask }
import ./point { Point }

const sides = [(0, -1), (-1, 0), (1, 0), (0, 1)]

// The paper lies within the top `height` rows, and the `width` columns from `left`.
pub data Swatch { paper: Mask, left: Int = 0, width: Int = 480, height: Int = 360 }

// The middle of a side of a cell of paper, in millimeters, and the hole that's beyond it.
pub data Shore { at: Point, hole: Int }
pub data Rip { from: Shore, to: Shore }

// To the nearest half millimeter.
pub fn Rip.width(self) -> F64 { (2.0 * @from.at.distance_to(@to.at)).round() / 2.0 }

// The air round the free edges counts as a hole.
pub fn Rip.joins_holes(self) -> Bool { @from.hole != @to.hole }

fn Swatch.has(self, x: Int, y: Int) -> Bool {
  0 <= x < 480 and 0 <= y < 360 and @paper.has(y * 480 + x)
}

// There's a cell of air at each side and below, but none above, where the string is.
fn Swatch.index_of(self, x: Int, y: Int) -> Int? {
  if not (@left - 1 <= x <= @left + @width and 0 <= y <= @height) { return none }
  y * (@width + 2) + x - @left + 1
}

// Gives each hole a number. Air gets through a corner, since paper doesn't hold by one.
fn Swatch.hole_numbers(self) -> List<Int> {
  var numbers = List.filled((@width + 2) * (@height + 1), -1)
  for start in 0..numbers.size {
    var waiting: List<(Int, Int)> = [(start % (@width + 2) + @left - 1, start / (@width + 2))]
    while waiting.pop() is some((x, y)) {
      index = @index_of(x, y) else continue
      if @has(x, y) or numbers[index] >= 0 { continue }
      numbers[index] = start
      for around in 0..9 { waiting.push((x + around % 3 - 1, y + around / 3 - 1)) }
    }
  }

  numbers
}

// From the top down.
fn Swatch.shores(self) -> List<Shore> {
  numbers = @hole_numbers()
  var shores = List<Shore>()
  for cell in @paper.cells() {
    (x, y) = (cell % 480, cell / 480)
    for (dx, dy) in sides {
      beyond = @index_of(x + dx, y + dy) else continue
      if @has(x + dx, y + dy) { continue }
      at = Point(F64(2 * x + 1 + dx) / 4.0, F64(2 * y + 1 + dy) / 4.0)
      shores.push(Shore { at, hole: numbers[beyond] })
    }
  }

  shores.sorted_by(shore => shore.at.y)
}

// Every line between two shores that's under the limit, whatever it crosses.
pub fn Swatch.rips(self, limit: F64) -> List<Rip> {
  shores = @shores()
  var rips = List<Rip>()
  for i, from in shores {
    for to in shores[i + 1..] {
      if to.at.y > from.at.y + limit { break }
      rip = Rip { from, to }
      if rip.width() < limit { rips.push(rip) }
    }
  }

  rips
}

// The cells under many points along it, so most are listed several times.
fn Rip.cells(self) -> List<(Int, Int)> {
  List.filled_by(40, i => {
    at = @from.at.toward(@to.at, (F64(i) + 0.5) / 40.0).times(2.0)
    (at.x.floor().to_int_clamped(), at.y.floor().to_int_clamped())
  })
}

// It's over paper all the way, and doesn't slip between two holes that meet at a corner.
pub fn Swatch.is_under(self, rip: Rip) -> Bool {
  cells = rip.cells()
  for i, (x, y) in cells {
    (last_x, last_y) = cells[max(i - 1, 0)]
    if not @has(x, y) or not (@has(last_x, y) or @has(x, last_y)) { return false }
  }

  true
}

// How many square millimeters fall, without and with the cells that are torn through.
pub data Loss { at_least: F64, at_most: F64 }

pub fn Swatch.loss(self, rip: Rip) -> Loss {
  var is_left = List.filled_by(
    (@width + 2) * (@height + 1),
    i => @has(i % (@width + 2) + @left - 1, i / (@width + 2)),
  )
  var torn = 0
  for (x, y) in rip.cells() {
    index = @index_of(x, y) else continue
    if replace(edit is_left[index], false) { torn += 1 }
  }

  var waiting = List.filled_by(@width, x => (@left + x, 0))
  while waiting.pop() is some((x, y)) {
    index = @index_of(x, y) else continue
    if not replace(edit is_left[index], false) { continue }
    for (dx, dy) in sides { waiting.push((x + dx, y + dy)) }
  }

  fallen = is_left.count(it => it)
  Loss { at_least: F64(fallen) / 4.0, at_most: F64(fallen + torn) / 4.0 }
}
