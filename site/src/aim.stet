// The cut that's being lined up, and what it would do.
import ./rules/chisel { Chisel }
import ./rules/fold { Fold }
import ./rules/necks { find_necks }
import ./rules/outline { path_of, trace_loops }
import ./rules/point { Point }
import ./rules/sheet { Cut }
import ./studio

// At a first visit, this would drop the whole daisy, which shows at once what bridges are for.
pub var folding = Fold.rosette
pub var tool = Chisel { shape: :crescent, at: Point(89.0, 83.0), length: 40, angle: 203 }

// Paper that's narrower than this many millimeters gets a warning.
pub var neck_limit = 2

live cut = Cut(@folding, @tool.outline())

// Every warning comes from this one value, and so does the cut itself.
live outcome = studio.sheet.outcome_of(@cut)

pub live pieces = @outcome.pieces()
pub live chips_path = path_of(@outcome.chips)
pub live loose_path = path_of(@outcome.loose)
pub live is_over_paper = not @chips_path.is_empty()

pub live thin_necks =
  find_necks(@outcome.kept.paper, trace_loops(@outcome.kept.paper), F64(@neck_limit))

pub live new_necks = @thin_necks.filter(neck => neck.is_beside(@outcome.chips))
pub live old_necks = @thin_necks.filter(neck => not neck.is_beside(@outcome.chips))

pub fn set_neck_limit(limit: Int) { @neck_limit = limit }

pub fn strike() {
  if not @is_over_paper { return }
  studio.set_sheet(@outcome.kept)
}

// The chisel's middle is kept within the packet's width and height, so that it can't be lost.
pub fn hold(placed: Chisel) {
  @tool = Chisel { ..placed, at: placed.at.clamp(Point(0.0, 0.0), @folding.size()) }
}

pub fn refold(way: Fold) {
  @folding = way
  hold(@tool)
}
