// The marks that show what a cut would do. They're drawn in the open sheet's millimeters.
import browser
import ../rules/bridge { Bridge }
import ../rules/necks { Neck }
import ../rules/point { sheet_height, sheet_width }
import ./canvas { Pen, circle, fill, ink, stroke }

// The report's swatches, in style.css, have the same colors.
const steel = "#dfe6f5"
pub const dark_red = "#5c0a1c"
pub const salmon = "#ff9d8f"
pub const white = "#ffffff"
pub const cobalt = "#1f3dff"
const mint = "#12e0a5"

pub fn draw_chips(pen: Pen, chips: Path2D, pixel: F64) {
  fill(pen, chips, steel)
  stroke(pen, chips, ink, pixel)
}

// Paper that would drop is dark with pale stripes, which stands out on every color of tissue.
pub fn draw_loose(pen: Pen, loose: Path2D, pixel: F64) {
  stripes = Path2D()
  var x = 0.0
  while x < sheet_width + sheet_height {
    stripes.move_to(x, 0)
    stripes.line_to(x - sheet_height, sheet_height)
    x += 8.0 * pixel
  }

  fill(pen, loose, dark_red)
  pen.save()
  pen.clip(loose, :nonzero)
  stroke(pen, stripes, salmon, 1.6 * pixel)
  pen.restore()
  stroke(pen, loose, salmon, pixel)
}

// Lace has hundreds of older necks, so each gets just a dot. A dark one would pass for a hole.
pub fn dot_necks(pen: Pen, thin: [Neck], pixel: F64) {
  dots = circles_at(thin, min(0.3 + 0.8 * pixel, 1.1))
  stroke(pen, dots, ink, min(1.6 * pixel, 1.2))
  fill(pen, dots, white)
}

// Shows all the paper that this cut leaves thin.
pub fn paint_necks(pen: Pen, thin: [Neck]) {
  tears = Path2D()
  for neck in thin {
    for tear in neck.tears {
      tears.move_to(tear.from.at.x, tear.from.at.y)
      tears.line_to(tear.to.at.x, tear.to.at.y)
    }
  }

  stroke(pen, tears, cobalt, 0.7)
}

// A ring's cobalt shows against every tissue, and its white edges against holes and stripes. On a
// small sheet it shrinks, so as not to hide the design.
pub fn ring_necks(pen: Pen, thin: [Neck], pixel: F64) {
  unit = min(pixel, 0.8)
  rings = circles_at(thin, 2.0 + 3.5 * unit)
  stroke(pen, rings, white, 5.0 * unit)
  stroke(pen, rings, cobalt, 2.8 * unit)
}

fn circles_at(thin: [Neck], radius: F64) -> Path2D {
  circles = Path2D()
  for neck in thin { circles.add_path(circle(neck.narrowest.middle(), radius)) }
  circles
}

pub fn draw_offers(pen: Pen, spared: Path2D, pixel: F64) {
  stroke(pen, spared, ink, 2.0 * pixel)
  fill(pen, spared, mint)
}

// Unlike the other marks, these go on the packet.
pub fn number_offers(pen: Pen, offers: [Bridge], pixel: F64) {
  for i, offer in offers {
    fill(pen, circle(offer.middle(), 10.0 * pixel), ink)
    fill(pen, circle(offer.middle(), 8.5 * pixel), mint)
    canvas.write(pen, "{i + 1}", offer.middle(), ink, pixel)
  }
}
