// The cut that's being lined up, and what it would do.
import storage
import ./falling
import ./others
import ./rules/block { Block, Style }
import ./rules/bridge { Bridge, leave_gap }
import ./rules/chisel { Shape }
import ./rules/fold { Fold }
import ./rules/grid { Cell, Mask }
import ./rules/necks { CutNecks, Neck, necks_after }
import ./rules/outline { path_of }
import ./rules/point { Point }
import ./rules/setup { NeckLimit, Setup, Wording }
import ./rules/tool { PlacedWords, Pose, Tool }
import ./rules/words
import ./studio
import ./warning

// At a first visit, this would drop the whole daisy, which shows at once what bridges are for.
const first_setup = Setup {
  fold: :rosette,
  neck_limit: 2,
  shape: :crescent,
  at: Point(89.0, 83.0),
  length: 40,
  angle: 203,
}

// Every tab saves its setup here, but reads it only on opening, so no tab moves another's chisel.
live last_left = storage.slot("bench", first_setup, shows_notice: false)

var setup = @last_left.value
pub live folding = @setup.fold
pub live neck_limit = @setup.neck_limit

// Whether a blow goes through every banner. It isn't saved, so it's off whenever the page opens.
pub var cuts_all = false

// These keep the words from being read and laid out again at every move.
pub live typed = @setup.wording.typed
pub live style = @setup.wording.style
pub live reading = words.read(@typed)
live block = Block(@reading.words.lines, @style)

pub live tool: Tool = if @setup.wording.is_picked {
  :words(PlacedWords(@block, @setup.words_pose()))
} else {
  :chisel(@setup.chisel())
}

pub live pose = @tool.pose()

// The bridges that have been left in this cut. They stay after it's made, so that a second blow
// doesn't cut through them, and go when the chisel moves.
pub var gaps = List<Cell>()

// A bridge is left for a piece of one banner, and on another it would only be a break in the cut.
task clear_bridges_for_next_banner {
  restart on studio.garland.chosen().id

  clear_bridges()
}

// To keep a drag quick, bridges aren't looked for and older necks aren't marked until it ends.
var is_resting = true

// A slider, the wheel and a held key have no end to wait for, so a pause stands in for one.
action settle() {
  restart if running

  // Drawing a step can itself take longer than the pause.
  _ = await Window.next_frame()
  await sleep(200ms)
}

pub live is_still = @is_resting and not settle.running

live bare_cut = @tool.cut(@folding)
pub live cut = leave_gap(@bare_cut, @gaps)

// Every warning comes from this one value, and so does the cut itself.
live outcome = studio.sheet.outcome_of(@cut)

pub live pieces = @outcome.pieces()
pub live chips_path = path_of(@outcome.chips)
pub live loose_path = path_of(@outcome.loose)
pub live is_over_paper = not @chips_path.is_empty()
pub live can_cut = @is_over_paper or (@cuts_all and @cut.meets_any(studio.sheets))

// Many letters can make a thousand necks, which take too long to find and draw at every move.
const most_letters_checked_in_motion = 16

live necks_wait = not @is_resting
  and @tool is :words(_)
  and @reading.words.characters().size * @folding.layer_count() > most_letters_checked_in_motion

live necks = if @necks_wait { CutNecks {} } else { necks_after(@outcome, F64(@neck_limit)) }
pub live new_necks = @necks.new
pub live old_necks = @necks.older
pub live marked_old_necks = if @is_resting { @old_necks } else { List<Neck>() }

pub live offers = if @is_resting {
  bridge.suggest(studio.sheet, @cut, @outcome, @pieces, bridge.width_for(@neck_limit))
} else {
  List<Bridge>()
}

pub live offers_path = if @offers.is_empty() { "" } else { path_of(spared_by(@offers)) }
pub live has_bridges = not @gaps.is_empty()

// The paper that these bridges would be made of, in every layer.
fn spared_by(bridges: [Bridge]) -> Mask {
  places = Mask.of(bridges.flat_map(offer => offer.gap))
  Mask.of(@outcome.chips.cells().filter(cell => places.has(@folding.landing(cell))))
}

pub fn leave_bridges(bridges: [Bridge]) { @gaps += bridges.flat_map(offer => offer.gap) }
pub fn restore_bridges(left: [Cell]) { @gaps = left }
pub fn clear_bridges() { @gaps = [] }
pub fn set_cuts_all(is_on: Bool) { @cuts_all = is_on }

pub fn set_resting(rests: Bool) {
  @is_resting = rests
  settle.stop()
}

// `at` is when the person struck, which on a busy page can be well before now.
pub fn strike(at: F64) {
  if not @can_cut { return }
  (chips, dropped) = (@outcome.chips, @pieces)
  is_made = if @cuts_all { strike_all(at) } else { studio.set_sheet(@outcome.kept) }
  if not is_made { return }
  warning.ask_to_look.stop()
  falling.release(chips, dropped, studio.tissue)
}

// No paper drops before the preview has shown it, so a blow that comes too soon only shows it.
fn strike_all(at: F64) -> Bool {
  set_resting(true)
  outlook = others.outlook else panic("the others are checked once the chisel rests")
  blow = outlook.allowed_blow(warning.seen(), at) else {
    warning.ask_to_look()
    warning.bring_into_view()
    return false
  }

  studio.cut_all(blow)
}

pub fn pick_chisel(shape: Shape) { adjust(@setup.picking_chisel(shape)) }
pub fn pick_words() { adjust(@setup.picking_words()) }
pub fn place(posed: Pose) { adjust(@setup.posed(posed)) }

// Another tool may have been picked since, so this picks the earlier one again.
pub fn put_back(earlier: Tool) {
  picked = match earlier {
    :chisel(held) => @setup.picking_chisel(held.shape)
    :words(_) => @setup.picking_words()
  }

  adjust(picked.posed(earlier.pose()))
}

pub fn retype(text: Str) { reword(Wording { ..@setup.wording, typed: text }) }
pub fn restyle(chosen: Style) { reword(Wording { ..@setup.wording, style: chosen }) }
fn reword(wording: Wording) { adjust(Setup { ..@setup, wording }) }

// A fold is one press, so there's no next step to wait for, unless it has pushed the tool aside.
pub fn refold(way: Fold) {
  if way == @folding { return }
  refolded = @setup.refolded(way)
  if refolded.at != @setup.at { settle() }
  clear_bridges()
  keep(refolded)
}

pub fn set_neck_limit(limit: NeckLimit) { keep(Setup { ..@setup, neck_limit: limit }) }

fn adjust(changed: Setup) {
  if changed == @setup { return }
  settle()
  clear_bridges()
  keep(changed)
}

fn keep(changed: Setup) {
  @setup = changed
  @last_left.set(changed)
}
