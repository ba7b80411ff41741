// How the bench is set up: the fold, the tool and the limit for necks. Every change is saved.
import storage
import ./bridges
import ./motion
import ./rules/block { Block, Style }
import ./rules/chisel { Shape }
import ./rules/fold { Fold }
import ./rules/point { Point }
import ./rules/setup { NeckLimit, Setup, Wording }
import ./rules/tool { PlacedWords, Pose, Tool }
import ./rules/words

// At a first visit, this would drop the whole daisy, which shows at once what bridges are for.
const first_setup = Setup {
  fold: :rosette,
  neck_limit: 2,
  shape: :crescent,
  at: Point(89.0, 83.0),
  length: 40,
  angle: 203,
}

// Every tab saves its setup here, but reads it only on opening, so no tab moves another's chisel.
live last_left = storage.slot("bench", first_setup, shows_notice: false)

var setup = @last_left.value
pub live folding = @setup.fold
pub live neck_limit = @setup.neck_limit

// Each of these takes just its own part of the setup, so that a move doesn't lay the words out
// again, and a new limit for necks doesn't place them again.
pub live typed = @setup.wording.typed
pub live style = @setup.wording.style
pub live reading = words.read(@typed)
live block = Block(@reading.words.lines, @style)
live words_pose = @setup.words_pose()
live placed_words = PlacedWords(@block, @words_pose)

pub live tool: Tool = if @setup.wording.is_picked {
  :words(@placed_words)
} else {
  :chisel(@setup.chisel())
}

pub live pose = @tool.pose()

pub fn pick_chisel(shape: Shape) { adjust(@setup.picking_chisel(shape)) }
pub fn pick_words() { adjust(@setup.picking_words()) }
pub fn place(posed: Pose) { adjust(@setup.posed(posed)) }

// Another tool may have been picked since, so this picks the earlier one again.
pub fn put_back(earlier: Tool) {
  picked = match earlier {
    :chisel(held) => @setup.picking_chisel(held.shape)
    :words(_) => @setup.picking_words()
  }

  adjust(picked.posed(earlier.pose()))
}

pub fn retype(text: Str) { reword(Wording { ..@setup.wording, typed: text }) }
pub fn restyle(chosen: Style) { reword(Wording { ..@setup.wording, style: chosen }) }
fn reword(wording: Wording) { adjust(Setup { ..@setup, wording }) }

// A fold is one press, so there's no next step to wait for, unless it has pushed the tool aside.
pub fn refold(way: Fold) {
  if way == @folding { return }
  refolded = @setup.refolded(way)
  if refolded.at != @setup.at { motion.note_step() }
  bridges.clear()
  keep(refolded)
}

pub fn set_neck_limit(limit: NeckLimit) { keep(Setup { ..@setup, neck_limit: limit }) }

fn adjust(changed: Setup) {
  if changed == @setup { return }
  motion.note_step()
  bridges.clear()
  keep(changed)
}

fn keep(changed: Setup) {
  @setup = changed
  @last_left.set(changed)
}
