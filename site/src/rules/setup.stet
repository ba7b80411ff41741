// How the bench is set up, in the form that's saved. It remembers both the chisel and the words,
// whichever is picked. Bridges aren't part of it.
import json { Json }
import ./block { Style }
import ./chisel { Angle, Chisel, Length, Shape, longest }
import ./fold { Fold }
import ./point { Point }
import ./tool { Pose, shortest_words }

pub const lowest_limit = 2
pub const highest_limit = 5

// Paper that's narrower than this many millimeters gets a warning.
pub type NeckLimit = Int where lowest_limit <= it <= highest_limit

pub type WordSize = Int where shortest_words <= it <= longest

// Words share the chisel's place, but keep their own size and turn. `typed` is as it stands in the
// box, even if it can't be cut.
pub data Wording {
  is_picked: Bool = false,
  typed: Text = "",
  style: Style = :holes,
  size: WordSize = 30,
  angle: Angle = 0,
}

pub data Setup {
  fold: Fold,
  neck_limit: NeckLimit,
  shape: Shape,
  at: Point,
  length: Length,
  angle: Angle,
  wording: Wording = Wording {},
} where 0.0 <= at.x <= fold.size().x and 0.0 <= at.y <= fold.size().y

pub Setup is Json

pub fn Setup.chisel(self) -> Chisel {
  Chisel { shape: @shape, at: @at, length: @length, angle: @angle }
}

pub fn Setup.words_pose(self) -> Pose {
  Pose { at: @at, length: @wording.size, angle: @wording.angle }
}

pub fn Setup.picking_chisel(self, shape: Shape) -> Setup {
  Setup { ..self, shape, wording: Wording { ..@wording, is_picked: false } }
}

pub fn Setup.picking_words(self) -> Setup {
  Setup { ..self, wording: Wording { ..@wording, is_picked: true } }
}

// Moves, sizes and turns whichever tool is picked.
pub fn Setup.posed(self, pose: Pose) -> Setup {
  at = kept_on(@fold, pose.at)
  if @wording.is_picked {
    Setup { ..self, at, wording: Wording { ..@wording, size: pose.length, angle: pose.angle } }
  } else {
    Setup { ..self, at, length: pose.length, angle: pose.angle }
  }
}

pub fn Setup.refolded(self, way: Fold) -> Setup {
  Setup { ..self, fold: way, at: kept_on(way, @at) }
}

// A tool's middle is kept within the packet's width and height, so that it can't be lost.
fn kept_on(way: Fold, at: Point) -> Point { at.clamp(Point(0.0, 0.0), way.size()) }
