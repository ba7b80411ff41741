// The chisels, and the shapes that their blades cut.
import math { pi }
import ./point { Point }
import ./polygon { Polygon, rectangle }

pub table Shape | label: Str {
  crescent      | "Crescent"
  petal         | "Petal"
  straight      | "Straight"
  round         | "Round"
  diamond       | "Diamond"
  tooth         | "Tooth"
}

pub const shortest = 3
pub const shortest_words = 12
pub const longest = 90

// In millimeters, from tip to tip. For words, it's a capital's height.
pub type Length = Int where shortest <= it <= longest

// In degrees clockwise. At 0, the blade's tip points up.
pub type Angle = Int where 0 <= it < 360

// Words are aimed as a chisel whose `block` stands in for its shape. That has their width and
// height, as multiples of the length.
pub data Chisel { shape: Shape, at: Point, length: Length, angle: Angle = 0, block: Point? = none }

pub fn Chisel.least_length(self) -> Length {
  if @block is none { shortest } else { shortest_words }
}

// From the middle to the side and to the tip, in millimeters.
pub fn Chisel.half_size(self) -> Point { (@block else Point(1.0, 1.0)).times(F64(@length) / 2.0) }

// How far a place is outside a block, or outside the circle that a blade turns in.
pub fn Chisel.distance_beyond(self, place: Point) -> F64 {
  half = @half_size()
  if @block is none { return place.distance_to(@at) - half.y }
  upright = place.minus(@at).turned(-F64(@angle).to_radians())
  max(upright.x.abs() - half.x, upright.y.abs() - half.y)
}

pub fn Chisel.moved_by(self, right: F64, down: F64) -> Chisel {
  Chisel { ..self, at: @at.plus(Point(right, down)) }
}

pub fn Chisel.turned_by(self, degrees: Int) -> Chisel {
  Chisel { ..self, angle: (@angle + degrees).floor_mod(360) }
}

pub fn Chisel.grown_by(self, millimeters: Int) -> Chisel {
  Chisel { ..self, length: (@length + millimeters).clamp(@least_length(), longest) }
}

// Even a tip is wider than a cell's diagonal, so that a cut never comes out as a row of dots.
const tip_half_width = 0.4
const steps_per_side = 32

// A crescent is a little over half a circle, so two that face each other close a ring.
const crescent_half_sweep = 0.53 * pi

// The blade's edge, or the box around a block, where the chisel now stands.
pub fn Chisel.outline(self) -> Polygon {
  if @block is not none {
    half = @half_size()
    box = rectangle(-half.x, -half.y, half.x, half.y)
    return box.map(corner => @at.plus(corner.turned(F64(@angle).to_radians())))
  }

  List.filled_by(2 * (steps_per_side + 1), i => {
    side = if i <= steps_per_side { 1.0 } else { -1.0 }

    // A cosine crowds the points toward the tips, where the edge bends most.
    along = side * (pi * F64(i % (steps_per_side + 1)) / F64(steps_per_side)).cos()
    @at.plus(edge_point(@shape, F64(@length), along, side).turned(F64(@angle).to_radians()))
  })
}

// `along` runs from 1 at the tip to -1 at the heel, and `side` is 1 for right or -1 for left.
fn edge_point(shape: Shape, length: F64, along: F64, side: F64) -> Point {
  radius = length / 2.0
  across = side * max(half_width(shape, radius, along), tip_half_width)
  if shape is :crescent {
    return Point(radius + across, 0.0).turned(-along * crescent_half_sweep)
  }

  Point(across, -along * radius)
}

fn half_width(shape: Shape, radius: F64, along: F64) -> F64 {
  belly = 1.0 - along * along
  match shape {
    :crescent => tip_half_width + 0.17 * radius * belly
    :petal => 0.36 * radius * belly.pow(0.8) * (1.0 - 0.4 * along)
    :straight => 1.0
    :round => radius * belly.sqrt()
    :diamond => 0.6 * radius * (1.0 - along.abs())
    :tooth => 0.5 * radius * (1.0 - along)
  }
}
