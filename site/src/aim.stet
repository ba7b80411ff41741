// The cut that's being lined up.
import ./rules/chisel { Chisel }
import ./rules/fold { Fold }
import ./rules/point { Point }

// At a first visit, this would drop the whole daisy, which shows at once what bridges are for.
pub var folding = Fold.rosette
pub var tool = Chisel { shape: :crescent, at: Point(89.0, 83.0), length: 40, angle: 203 }

// The chisel's middle is kept within the packet's width and height, so that it can't be lost.
pub fn hold(placed: Chisel) {
  @tool = Chisel { ..placed, at: placed.at.clamp(Point(0.0, 0.0), @folding.size()) }
}

pub fn refold(way: Fold) {
  @folding = way
  hold(@tool)
}
