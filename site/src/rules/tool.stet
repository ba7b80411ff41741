// What's aimed on the bench, which is either a chisel or the person's words.
import ./block { Block }
import ./chisel { Angle, Chisel, Length, longest, shortest }
import ./fold { Fold }
import ./point { Point }
import ./polygon { Polygon, rectangle }
import ./sheet { Cut }
import ./stencil { Stencil }

pub const shortest_words = 12

pub type Tool = chisel(Chisel) | words(PlacedWords)

// Where a tool's middle is, and how it's sized and turned. The length of words is a capital's
// height.
pub data Pose { at: Point, length: Length, angle: Angle }

// `proportions` are the width and height of their box, as multiples of the length.
pub data PlacedWords { pose: Pose, proportions: Point, stencil: Stencil }

pub fn PlacedWords.new(words: Block, pose: Pose) -> PlacedWords {
  PlacedWords {
    pose,
    proportions: words.proportions(),
    stencil: words.placed(pose.at, pose.length, angle: pose.angle),
  }
}

pub fn Tool.pose(self) -> Pose {
  match self {
    :chisel(held) => Pose { at: held.at, length: held.length, angle: held.angle }
    :words(placed) => placed.pose
  }
}

pub fn Tool.cut(self, way: Fold) -> Cut {
  match self {
    :chisel(held) => Cut(way, held.outline())
    :words(placed) => Cut { fold: way, blade: placed.stencil.blade() }
  }
}

pub fn Tool.least_length(self) -> Length {
  match self {
    :chisel(_) => shortest
    :words(_) => shortest_words
  }
}

// How many lengths it is from its heel to its tip.
pub fn Tool.height_in_lengths(self) -> F64 {
  match self {
    :chisel(_) => 1.0
    :words(placed) => placed.proportions.y
  }
}

// From the middle to the tip, in millimeters.
pub fn Tool.half_height(self) -> F64 { @height_in_lengths() * (F64(@pose().length) / 2.0) }

// How far a place is outside the circle that a chisel turns in, or outside the box around words.
pub fn Tool.distance_beyond(self, place: Point) -> F64 {
  match self {
    :chisel(held) => place.distance_to(held.at) - @half_height()
    :words(placed) => {
      upright = place.minus(placed.pose.at).turned(-placed.pose.radians())
      half = placed.half_size()
      max(upright.x.abs() - half.x, upright.y.abs() - half.y)
    }
  }
}

// Its pose at this length, or as near to that as it can be sized.
pub fn Tool.sized_to(self, length: Int) -> Pose {
  Pose { ..@pose(), length: length.clamp(@least_length(), longest) }
}

pub fn Pose.radians(self) -> F64 { F64(@angle).to_radians() }

pub fn Pose.moved_by(self, right: F64, down: F64) -> Pose {
  Pose { ..self, at: @at.plus(Point(right, down)) }
}

pub fn Pose.turned_by(self, degrees: Int) -> Pose {
  Pose { ..self, angle: (@angle + degrees).floor_mod(360) }
}

pub fn PlacedWords.box(self) -> Polygon {
  half = @half_size()
  upright = rectangle(-half.x, -half.y, half.x, half.y)
  upright.map(corner => @pose.at.plus(corner.turned(@pose.radians())))
}

fn PlacedWords.half_size(self) -> Point { @proportions.times(F64(@pose.length) / 2.0) }
