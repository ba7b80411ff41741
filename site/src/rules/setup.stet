// How the bench was left, as it's saved. Bridges aren't part of it.
import json { Json }
import ./block { Style }
import ./chisel { Angle, Chisel, Length, Shape, longest, shortest_words }
import ./fold { Fold }
import ./point { Point }

pub const lowest_limit = 2
pub const highest_limit = 5

// Paper that's narrower than this many millimeters gets a warning.
pub type NeckLimit = Int where lowest_limit <= it <= highest_limit

pub type WordSize = Int where shortest_words <= it <= longest

// Words share the chisel's place, but keep their own size and turn. `typed` is as it stands in the
// box, even if it can't be cut.
pub data Wording {
  is_picked: Bool = false,
  typed: Text = "",
  style: Style = :holes,
  size: WordSize = 30,
  angle: Angle = 0,
}

pub data Setup {
  fold: Fold,
  neck_limit: NeckLimit,
  shape: Shape,
  at: Point,
  length: Length,
  angle: Angle,
  wording: Wording = Wording {},
} where 0.0 <= at.x <= fold.size().x and 0.0 <= at.y <= fold.size().y

pub Setup is Json

pub fn Setup.new(
  fold: Fold,
  tool: Chisel,
  neck_limit: NeckLimit,
  wording: Wording = Wording {},
) -> Setup {
  Chisel { shape, at, length, angle, block: _ } = tool
  Setup { fold, neck_limit, shape, at, length, angle, wording }
}

pub fn Setup.tool(self) -> Chisel {
  Chisel { shape: @shape, at: @at, length: @length, angle: @angle }
}
