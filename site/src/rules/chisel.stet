// The chisels, and the shapes that their blades cut.
import math { pi }
import ./point { Point }
import ./polygon { Polygon }

pub table Shape | label: Str {
  crescent      | "Crescent"
  petal         | "Petal"
  straight      | "Straight"
  round         | "Round"
  diamond       | "Diamond"
  tooth         | "Tooth"
}

pub const shortest = 3
pub const longest = 90

// In millimeters, from tip to tip.
pub type Length = Int where shortest <= it <= longest

// In degrees clockwise. At 0, the blade's tip points up.
pub type Angle = Int where 0 <= it < 360

pub data Chisel { shape: Shape, at: Point, length: Length, angle: Angle = 0 }

// Even a tip is wider than a cell's diagonal, so that a cut never comes out as a row of dots.
const tip_half_width = 0.4
const steps_per_side = 32

// A crescent is a little over half a circle, so two that face each other close a ring.
const crescent_half_sweep = 0.53 * pi

// The blade's edge, where the chisel now stands.
pub fn Chisel.outline(self) -> Polygon {
  List.filled_by(2 * (steps_per_side + 1), i => {
    side = if i <= steps_per_side { 1.0 } else { -1.0 }

    // A cosine crowds the points toward the tips, where the edge bends most.
    along = side * (pi * F64(i % (steps_per_side + 1)) / F64(steps_per_side)).cos()
    @at.plus(edge_point(@shape, F64(@length), along, side).turned(F64(@angle).to_radians()))
  })
}

// `along` runs from 1 at the tip to -1 at the heel, and `side` is 1 for right or -1 for left.
fn edge_point(shape: Shape, length: F64, along: F64, side: F64) -> Point {
  radius = length / 2.0
  across = side * max(half_width(shape, radius, along), tip_half_width)
  if shape is :crescent {
    return Point(radius + across, 0.0).turned(-along * crescent_half_sweep)
  }

  Point(across, -along * radius)
}

fn half_width(shape: Shape, radius: F64, along: F64) -> F64 {
  belly = 1.0 - along * along
  match shape {
    :crescent => tip_half_width + 0.17 * radius * belly
    :petal => 0.36 * radius * belly.pow(0.8) * (1.0 - 0.4 * along)
    :straight => 1.0
    :round => radius * belly.sqrt()
    :diamond => 0.6 * radius * (1.0 - along.abs())
    :tooth => 0.5 * radius * (1.0 - along)
  }
}
