// Banners to start from. Each is made with the same folds and chisels that a person has.
import ./banner { Runs, to_runs }
import ./chisel { Angle, Chisel, Length, Shape }
import ./fold { Fold }
import ./garland { Garland }
import ./grid { Mask }
import ./point { Point }
import ./polygon { cells_inside }
import ./sheet { Cut, Sheet }

pub table Design | label: Str {
  blank          | "Blank sheet"
  frame          | "Lace frame"
  daisy          | "Daisy"
  marigold       | "Marigold"
  sun            | "Sun"
  calavera       | "Calavera"
  garden         | "Garden"
}

pub fn Design.runs(self) -> Runs { to_runs(@cut_out().paper) }

// What's on the string at a first visit. The daisy is chosen, since it has room for more.
pub fn first_garland() -> Garland {
  var first = Garland(:pink, Design.daisy.runs())
  for design in [Design.marigold, Design.sun, Design.garden, Design.calavera] {
    first.add(design.runs())
  }

  first.choose(0)
  first
}

pub fn Design.cut_out(self) -> Sheet {
  match self {
    :blank => Sheet.uncut()
    :frame => framed(:diamond)
    :daisy => struck(scalloped(), :rosette, daisy())
    :marigold => struck(framed(:petal), :rosette, daisy() + marigold())
    :sun => struck(framed(:round), :rosette, sun())
    :calavera => struck(framed(:diamond), :half, calavera())
    :garden => struck(scalloped(), :fan, garden())
  }
}

fn struck(before: Sheet, fold: Fold, chisels: [Chisel]) -> Sheet {
  blade = Mask.of(chisels.flat_map(tool => cells_inside(tool.outline())))
  Sheet(before.pierced(Cut { fold, blade }))
}

const middle = Point(120.0, 96.0)

fn strike(shape: Shape, x: Int, y: Int, length: Length, angle: Angle = 0) -> Chisel {
  Chisel { shape, at: Point(F64(x), F64(y)), length, angle }
}

// A ring of chisels that point outward, unless they're turned further. The first is `start` degrees
// clockwise from the top.
fn ring(
  shape: Shape,
  count: Int,
  radius: F64,
  length: Length,
  center: Point = middle,
  start: F64 = 0.0,
  turn: Int = 0,
) -> List<Chisel> {
  List.filled_by(count, i => {
    degrees = start + 360.0 * F64(i) / F64(count)
    at = center.plus(Point(0.0, -radius).turned(degrees.to_radians()))
    Chisel { shape, at, length, angle: (degrees.round().to_int_clamped() + turn) % 360 }
  })
}

fn scalloped() -> Sheet {
  bottom = [strike(:crescent, 15, 162, 34, angle: 90), strike(:round, 15, 169, 6)]
  top = [
    strike(:diamond, 15, 21, 16, angle: 90),
    strike(:round, 0, 21, 5),
    strike(:round, 30, 21, 5),
  ]
  struck(Sheet.uncut(), :fan, bottom[..] + top)
}

// A lattice of one shape, around a plain disc.
fn framed(shape: Shape) -> Sheet {
  var lattice = List<Chisel>()
  for row in 0..5 {
    for column in 0..9 {
      angle = if row % 2 == 0 { [135, 225][column % 2] } else { [45, 315][column % 2] }
      length = if shape is :round { 9 } else { 14 }
      lattice.push(strike(shape, 12 + 13 * column, 37 + 13 * row, length, angle: angle))
    }
  }

  struck(scalloped(), :quarters, lattice.filter(tool => tool.at.distance_to(middle) > 67.0))
}

fn daisy() -> List<Chisel> {
  ring(:petal, 8, 21.0, 25, turn: 180)
    + [strike(:round, 120, 96, 10)]
    + ring(:round, 8, 35.0, 5, start: 22.5)
}

fn marigold() -> List<Chisel> {
  ring(:crescent, 8, 35.0, 15, turn: 270)
    + ring(:petal, 8, 50.0, 18, start: 22.5, turn: 180)
    + ring(:crescent, 8, 48.0, 20, turn: 270)
    + ring(:round, 8, 50.0, 5)
}

fn sun() -> List<Chisel> {
  ring(:tooth, 8, 47.0, 24)
    + ring(:diamond, 8, 51.0, 17, start: 22.5)
    + ring(:round, 16, 28.0, 6)
    + ring(:petal, 8, 15.0, 12)
    + [strike(:round, 120, 96, 11)]
}

// Only the left half is struck, and the fold makes the right.
fn calavera() -> List<Chisel> {
  eye = Point(101.0, 88.0)
  skull = [
    strike(:petal, 104, 44, 27, angle: 254),
    strike(:petal, 80, 62, 29, angle: 212),
    strike(:petal, 75, 93, 28, angle: 170),
    strike(:petal, 86, 116, 18, angle: 130),
    strike(:petal, 95, 136, 20, angle: 170),
    strike(:petal, 109, 151, 18, angle: 100),
  ]

  teeth = [104, 112, 120].flat_map(x => [
    strike(:petal, x, 125, 11),
    strike(:petal, x, 139, 10, angle: 180),
  ])
  ring(:petal, 8, 11.5, 9, center: eye, start: 22.5, turn: 180)
    + ring(:petal, 6, 7.0, 9, center: Point(120.0, 62.0), turn: 180)
    + [strike(:round, 101, 88, 9), strike(:tooth, 120, 109, 12)]
    + skull
    + teeth
}

fn garden() -> List<Chisel> {
  flower(Point(30.0, 55.0))
    + flower(Point(0.0, 95.0))
    + flower(Point(30.0, 135.0))
    + [strike(:diamond, 0, 42, 18), strike(:diamond, 30, 95, 14), strike(:diamond, 0, 148, 14)]
}

fn flower(center: Point) -> List<Chisel> {
  ring(:petal, 8, 15.0, 17, center: center, start: 22.5, turn: 180)
    + [Chisel { shape: :round, at: center, length: 7 }]
}
