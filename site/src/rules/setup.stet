// How the bench was left, as it's saved. Bridges aren't part of it.
import json { Json }
import ./chisel { Angle, Chisel, Length, Shape }
import ./fold { Fold }
import ./point { Point }

pub const lowest_limit = 2
pub const highest_limit = 5

// Paper that's narrower than this many millimeters gets a warning.
pub type NeckLimit = Int where lowest_limit <= it <= highest_limit

pub data Setup {
  fold: Fold,
  neck_limit: NeckLimit,
  shape: Shape,
  at: Point,
  length: Length,
  angle: Angle,
} where 0.0 <= at.x <= fold.size().x and 0.0 <= at.y <= fold.size().y

pub Setup is Json

pub fn Setup.new(fold: Fold, tool: Chisel, neck_limit: NeckLimit) -> Setup {
  Chisel { shape, at, length, angle, block: _ } = tool
  Setup { fold, neck_limit, shape, at, length, angle }
}

pub fn Setup.tool(self) -> Chisel {
  Chisel { shape: @shape, at: @at, length: @length, angle: @angle }
}
