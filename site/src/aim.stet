// The cut that's being lined up, and what it would do.
import storage
import ./falling
import ./rules/bridge { Bridge, leave_gap }
import ./rules/chisel { Chisel }
import ./rules/fold { Fold }
import ./rules/grid { Cell, Mask }
import ./rules/necks { Neck, find_necks }
import ./rules/outline { path_of, trace_loops }
import ./rules/point { Point }
import ./rules/setup { NeckLimit, Setup }
import ./rules/sheet { Cut }
import ./studio

// At a first visit, this would drop the whole daisy, which shows at once what bridges are for.
const first_setup = Setup {
  fold: :rosette,
  neck_limit: 2,
  shape: :crescent,
  at: Point(89.0, 83.0),
  length: 40,
  angle: 203,
}

// Every tab saves its setup here, but reads it only on opening, so no tab moves another's chisel.
live last_left = storage.slot("bench", first_setup, shows_notice: false)

pub var folding = @last_left.value.fold
pub var tool = @last_left.value.tool()
pub var neck_limit: NeckLimit = @last_left.value.neck_limit

// The bridges that have been left in this cut. They stay after it's made, so that a second blow
// doesn't cut through them, and go when the chisel moves.
var gaps = List<Cell>()

// A bridge is left for a piece of one banner, and on another it would only be a break in the cut.
task clear_bridges_for_next_banner {
  restart on studio.garland.chosen().id

  clear_bridges()
}

// To keep a drag quick, bridges aren't looked for and older necks aren't marked until it ends.
var is_resting = true

live cut = leave_gap(Cut(@folding, @tool.outline()), @gaps)

// Every warning comes from this one value, and so does the cut itself.
live outcome = studio.sheet.outcome_of(@cut)

pub live pieces = @outcome.pieces()
pub live chips_path = path_of(@outcome.chips)
pub live loose_path = path_of(@outcome.loose)
pub live is_over_paper = not @chips_path.is_empty()

live thin_necks =
  find_necks(@outcome.kept.paper, trace_loops(@outcome.kept.paper), F64(@neck_limit))

pub live new_necks = @thin_necks.filter(neck => neck.is_beside(@outcome.chips))
pub live old_necks = @thin_necks.filter(neck => not neck.is_beside(@outcome.chips))
pub live marked_old_necks = if @is_resting { @old_necks } else { List<Neck>() }

pub live offers = if @is_resting {
  bridge.suggest(studio.sheet, @cut, @outcome, @pieces, bridge.width_for(@neck_limit))
} else {
  List<Bridge>()
}

pub live offers_path = if @offers.is_empty() { "" } else { path_of(spared_by(@offers)) }
pub live has_bridges = not @gaps.is_empty()

// The paper that these bridges would be made of, in every layer.
fn spared_by(bridges: [Bridge]) -> Mask {
  places = Mask.of(bridges.flat_map(offer => offer.gap))
  Mask.of(@outcome.chips.cells().filter(cell => places.has(@folding.landing(cell))))
}

pub fn leave_bridges(bridges: [Bridge]) { @gaps += bridges.flat_map(offer => offer.gap) }
pub fn clear_bridges() { @gaps = [] }
pub fn set_resting(rests: Bool) { @is_resting = rests }

pub fn set_neck_limit(limit: NeckLimit) {
  @neck_limit = limit
  save_setup()
}

pub fn strike() {
  if not @is_over_paper { return }
  (chips, dropped) = (@outcome.chips, @pieces)
  if studio.set_sheet(@outcome.kept) { falling.release(chips, dropped, studio.tissue) }
}

// The chisel's middle is kept within the packet's width and height, so that it can't be lost.
pub fn hold(placed: Chisel) {
  on_packet = Chisel { ..placed, at: placed.at.clamp(Point(0.0, 0.0), @folding.size()) }
  if on_packet == @tool { return }
  @tool = on_packet
  clear_bridges()
  save_setup()
}

pub fn refold(way: Fold) {
  if way == @folding { return }
  @folding = way
  clear_bridges()
  hold(@tool)
  save_setup()
}

fn save_setup() { @last_left.set(Setup(@folding, @tool, @neck_limit)) }
