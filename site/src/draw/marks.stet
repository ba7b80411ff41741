// The marks that show what a cut would do. They're drawn in the open sheet's millimeters.
import browser
import ../rules/bridge { Bridge }
import ../rules/necks { Neck }
import ../rules/point { sheet_height, sheet_width }
import ./canvas { Pen, circle, fill, ink, stroke }

// The report's swatches, in style.css, have the same colors.
const steel = "#dfe6f5"
const dark_red = "#5c0a1c"
const salmon = "#ff9d8f"
const yellow = "#fff78a"
const mint = "#12e0a5"

pub fn draw_chips(pen: Pen, chips: Path2D, pixel: F64) {
  fill(pen, chips, steel)
  stroke(pen, chips, ink, pixel)
}

// Paper that would drop is dark with pale stripes, which stands out on every color of tissue.
pub fn draw_loose(pen: Pen, loose: Path2D, pixel: F64) {
  stripes = Path2D()
  var x = 0.0
  while x < sheet_width + sheet_height {
    stripes.move_to(x, 0)
    stripes.line_to(x - sheet_height, sheet_height)
    x += 8.0 * pixel
  }

  fill(pen, loose, dark_red)
  pen.save()
  pen.clip(loose, :nonzero)
  stroke(pen, stripes, salmon, 1.6 * pixel)
  pen.restore()
  stroke(pen, loose, salmon, pixel)
}

// Thin paper is painted yellow, and its narrowest place is ringed.
pub fn draw_necks(pen: Pen, thin: [Neck], pixel: F64) {
  (tears, rings) = (Path2D(), Path2D())
  for neck in thin {
    rings.add_path(circle(neck.narrowest.middle(), 2.0 + 4.0 * pixel))
    for tear in neck.tears {
      tears.move_to(tear.from.at.x, tear.from.at.y)
      tears.line_to(tear.to.at.x, tear.to.at.y)
    }
  }

  stroke(pen, tears, yellow, 0.7)
  stroke(pen, rings, ink, 4.0 * pixel)
  stroke(pen, rings, yellow, 2.0 * pixel)
}

pub fn draw_offers(pen: Pen, spared: Path2D, pixel: F64) {
  stroke(pen, spared, ink, 2.0 * pixel)
  fill(pen, spared, mint)
}

// Unlike the other marks, these go on the packet.
pub fn number_offers(pen: Pen, offers: [Bridge], pixel: F64) {
  for i, offer in offers {
    fill(pen, circle(offer.middle(), 10.0 * pixel), ink)
    fill(pen, circle(offer.middle(), 8.5 * pixel), mint)
    canvas.write(pen, "{i + 1}", offer.middle(), ink, pixel)
  }
}
