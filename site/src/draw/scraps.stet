// The paper that a cut has freed, as it tumbles out of the picture.
import browser
import ../rules/grid { Cell, Mask }
import ../rules/outline { outlines_of, path_data }
import ../rules/point { Point, most_central }
import ../rules/polygon { Polygon }
import ./canvas { Pen, fill, ink, stroke }

pub const fall_seconds = 1.5

// Tracing a piece takes a pass over the whole sheet, so any beyond these just vanish.
const most_pieces = 16

// In millimeters a second, each second. Tissue falls slowly.
const gravity = 220.0

pub data Scrap { path: Text, center: Point }

pub fn scraps_of(chips: Mask, pieces: [List<Cell>]) -> List<Scrap> {
  outlines_of(chips).filter_map(corners => scrap_of([corners]))
    + pieces[..min(pieces.size, most_pieces)].filter_map(
      piece => scrap_of(outlines_of(Mask.of(piece)))
    )
}

fn scrap_of(outlines: [Polygon]) -> Scrap? {
  Scrap {
    path: path_data(outlines),
    center: try most_central(outlines.flat_map(corners => corners)),
  }
}

pub fn draw_falling(pen: Pen, falling: [Scrap], color: Str, seconds: F64, pixel: F64) {
  for i, scrap in falling {
    // This is spread between -1 and 1, so that no two scraps fall alike.
    whim = (F64(i) * 2.4 + 1.0).sin()
    drop = gravity * (1.0 + 0.25 * whim) * seconds * seconds / 2.0
    pen.save()
    pen.translate(
      scrap.center.x + 14.0 * whim * seconds * (5.0 * seconds).sin(),
      scrap.center.y + drop,
    )
    pen.rotate(1.2 * whim * seconds)
    pen.scale((seconds * (2.0 + whim)).cos(), 1)
    pen.translate(-scrap.center.x, -scrap.center.y)
    shape = Path2D(scrap.path)
    stroke(pen, shape, ink, 2.0 * pixel)
    fill(pen, shape, color)
    pen.restore()
  }
}
