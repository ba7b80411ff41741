// A town square at dusk, with strings of banners across it.
import browser
import random
import ../rules/point { Point }
import ./bunting { Line, Sprite, draw_string }
import ./canvas { Pen, circle, fill }

const wall = "#24103c"
const lamplight = "#ffcf70"

// The town is measured in hundredths of its height, from the foot of the church.
const church = """
  M-34 0V-58H-32V-74H-30Q-30 -84 -24.6 -86V-93H-23.4V-86Q-18 -84 -18 -74H-16V-58H-14V-46
  Q-8 -46 -7 -52Q-5 -57 -.7 -58V-63H-3V-64.4H-.7V-67H.7V-64.4H3V-63H.7V-58Q5 -57 7 -52Q8 -46 14 -46
  V-58H16V-74H18Q18 -84 23.4 -86V-93H24.6V-86Q30 -84 30 -74H32V-58H34V0Z
  """

pub fn draw_town(pen: Pen, size: Point) {
  var dice = random.new(16)
  for _ in 0..70 {
    star = Point(size.x * dice.float(), size.y * 0.55 * dice.float())
    fill(pen, circle(star, 0.5 + dice.float()), "#ffffff99")
  }

  pen.translate(size.x / 2.0, size.y)
  pen.scale(size.y * 0.0027, size.y * 0.0027)
  fill(pen, Path2D(church), wall)
  for (x, y, width) in [
    (0, 0, 12), (0, -32, 5), (-24, -61, 6), (24, -61, 6), (-24, -34, 4), (24, -34, 4),
  ] {
    draw_arch(pen, x, y, width)
  }

  for house in 0..16 {
    for side in [-1, 1] {
      draw_house(pen, side * (51 + 36 * house), 22 + dice.below(20), dice.below(8))
    }
  }
}

// Each of the three bits of `lamps` lights a window.
fn draw_house(pen: Pen, x: Int, height: Int, lamps: Int) {
  fill(pen, Path2D("M{x - 19} 0v{-height}h-1.5l4 -4h33l4 4h-1.5V0Z"), wall)
  for i in 0..3 {
    if (lamps >> i) % 2 == 1 { draw_arch(pen, x + 10 * (i - 1), 12 - height, 4) }
  }
}

fn draw_arch(pen: Pen, x: Int, bottom: Int, width: Int) {
  radius = F64(width) / 2.0
  fill(
    pen,
    Path2D("M{x} {bottom}h{-radius}v{-width}a{radius} {radius} 0 0 1 {width} 0v{width}Z"),
    lamplight,
  )
}

// The strings from the farthest to the nearest: the height of each end, and the width of a banner,
// as shares of the picture's height.
const strings = [(0.64, 0.6, 0.065), (0.48, 0.56, 0.1), (0.37, 0.25, 0.17), (-0.03, 0.04, 0.3)]

pub fn draw_strings(pen: Pen, size: Point, sprites: [Sprite], middle: Int, seconds: F64) {
  for i, (left, right, width) in strings {
    line = Line {
      from: Point(0.0, left * size.y),
      to: Point(size.x, right * size.y),
      sag: 0.05 * min(size.x, size.y),
      banner_width: width * size.y,
    }

    distance = F64(strings.size - 1 - i)
    draw_string(pen, line, sprites, F64(middle) + 1.6 * distance, seconds - distance)
  }
}
