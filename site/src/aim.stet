// The cut that's being lined up, and what it would do.
import storage
import ./falling
import ./others
import ./rules/block { Block, Style }
import ./rules/bridge { Bridge, leave_gap }
import ./rules/chisel { Chisel }
import ./rules/fold { Fold }
import ./rules/grid { Cell, Mask }
import ./rules/necks { Neck, find_necks }
import ./rules/outline { path_of, trace_loops }
import ./rules/point { Point }
import ./rules/setup { NeckLimit, Setup, Wording }
import ./rules/sheet { Cut }
import ./rules/words
import ./studio
import ./warning

// At a first visit, this would drop the whole daisy, which shows at once what bridges are for.
const first_setup = Setup {
  fold: :rosette,
  neck_limit: 2,
  shape: :crescent,
  at: Point(89.0, 83.0),
  length: 40,
  angle: 203,
}

// Every tab saves its setup here, but reads it only on opening, so no tab moves another's chisel.
live last_left = storage.slot("bench", first_setup, shows_notice: false)

pub var folding = @last_left.value.fold
pub var last_chisel = @last_left.value.tool()
pub var wording = @last_left.value.wording
pub var neck_limit: NeckLimit = @last_left.value.neck_limit

// Whether a blow goes through every banner. It isn't saved, so it's off whenever the page opens.
pub var cuts_all = false

// These keep the words from being read and laid out again at every move.
live typed = @wording.typed
live style = @wording.style
pub live reading = words.read(@typed)
live block = Block(@reading.words.lines, @style)

pub live words_tool = Chisel {
  ..@last_chisel,
  length: @wording.size,
  angle: @wording.angle,
  block: @block.proportions(),
}

pub live tool = if @wording.is_picked { @words_tool } else { @last_chisel }

// The words where they lie, if they're picked.
pub live stencil = if @wording.is_picked {
  some(@block.placed(@tool.at, @tool.length, angle: @tool.angle))
} else {
  none
}

// The bridges that have been left in this cut. They stay after it's made, so that a second blow
// doesn't cut through them, and go when the chisel moves.
pub var gaps = List<Cell>()

// A bridge is left for a piece of one banner, and on another it would only be a break in the cut.
task clear_bridges_for_next_banner {
  restart on studio.garland.chosen().id

  clear_bridges()
}

// To keep a drag quick, bridges aren't looked for and older necks aren't marked until it ends.
var is_resting = true

// A slider, the wheel and a held key have no end to wait for, so a pause stands in for one.
action settle() {
  restart if running

  // Drawing a step can itself take longer than the pause.
  _ = await Window.next_frame()
  await sleep(200ms)
}

pub live is_still = @is_resting and not settle.running

live bare_cut = match @stencil {
  some(drawn) => Cut { fold: @folding, blade: drawn.blade() }
  none => Cut(@folding, @tool.outline())
}

pub live cut = leave_gap(@bare_cut, @gaps)

// Every warning comes from this one value, and so does the cut itself.
live outcome = studio.sheet.outcome_of(@cut)

pub live pieces = @outcome.pieces()
pub live chips_path = path_of(@outcome.chips)
pub live loose_path = path_of(@outcome.loose)
pub live is_over_paper = not @chips_path.is_empty()
pub live can_cut = @is_over_paper or (@cuts_all and @cut.meets_any(studio.sheets))

// Many letters can make a thousand necks, which take too long to find and draw at every move.
const most_letters_checked_in_motion = 16

live necks_wait = not @is_resting
  and @wording.is_picked
  and @reading.words.characters().size * @folding.layer_count() > most_letters_checked_in_motion

live thin_necks = if @necks_wait {
  List<Neck>()
} else {
  find_necks(@outcome.kept.paper, trace_loops(@outcome.kept.paper), F64(@neck_limit))
}

pub live new_necks = @thin_necks.filter(neck => neck.is_beside(@outcome.chips))
pub live old_necks = @thin_necks.filter(neck => not neck.is_beside(@outcome.chips))
pub live marked_old_necks = if @is_resting { @old_necks } else { List<Neck>() }

pub live offers = if @is_resting {
  bridge.suggest(studio.sheet, @cut, @outcome, @pieces, bridge.width_for(@neck_limit))
} else {
  List<Bridge>()
}

pub live offers_path = if @offers.is_empty() { "" } else { path_of(spared_by(@offers)) }
pub live has_bridges = not @gaps.is_empty()

// The paper that these bridges would be made of, in every layer.
fn spared_by(bridges: [Bridge]) -> Mask {
  places = Mask.of(bridges.flat_map(offer => offer.gap))
  Mask.of(@outcome.chips.cells().filter(cell => places.has(@folding.landing(cell))))
}

pub fn leave_bridges(bridges: [Bridge]) { @gaps += bridges.flat_map(offer => offer.gap) }
pub fn restore_bridges(left: [Cell]) { @gaps = left }
pub fn clear_bridges() { @gaps = [] }
pub fn set_cuts_all(is_on: Bool) { @cuts_all = is_on }

pub fn set_resting(rests: Bool) {
  @is_resting = rests
  settle.stop()
}

pub fn set_neck_limit(limit: NeckLimit) {
  @neck_limit = limit
  save_setup()
}

// `at` is when the person struck, which on a busy page can be well before now.
pub fn strike(at: F64) {
  if not @can_cut { return }
  (chips, dropped) = (@outcome.chips, @pieces)
  is_made = if @cuts_all { strike_all(at) } else { studio.set_sheet(@outcome.kept) }
  if not is_made { return }
  warning.ask_to_look.stop()
  falling.release(chips, dropped, studio.tissue)
}

// No paper drops before the preview has shown it, so a blow that comes too soon only shows it.
fn strike_all(at: F64) -> Bool {
  set_resting(true)
  outlook = others.outlook else panic("the others are checked once the chisel rests")
  blow = outlook.allowed_blow(warning.seen(), at) else {
    warning.ask_to_look()
    warning.bring_into_view()
    return false
  }

  studio.cut_all(blow)
}

// The chisel's middle is kept within the packet's width and height, so that it can't be lost.
pub fn hold(placed: Chisel) {
  on_packet = Chisel { ..placed, at: placed.at.clamp(Point(0.0, 0.0), @folding.size()) }
  if on_packet == @tool { return }
  if on_packet.block is none {
    @last_chisel = on_packet
    @wording.is_picked = false
  } else {
    @last_chisel.at = on_packet.at
    @wording = Wording { ..@wording, is_picked: true, size: placed.length, angle: placed.angle }
  }

  settle()
  clear_bridges()
  save_setup()
}

pub fn retype(text: Str) { reword(Wording { ..@wording, typed: text }) }
pub fn restyle(chosen: Style) { reword(Wording { ..@wording, style: chosen }) }

fn reword(changed: Wording) {
  if changed == @wording { return }
  @wording = changed
  settle()
  clear_bridges()
  save_setup()
}

pub fn refold(way: Fold) {
  if way == @folding { return }
  @folding = way
  clear_bridges()
  hold(@tool)
  save_setup()
}

fn save_setup() {
  @last_left.set(Setup(@folding, @last_chisel, @neck_limit, wording: @wording))
}
