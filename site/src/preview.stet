// What the cut that's being lined up would do to the banner on the bench.
import ./aim
import ./bridges
import ./motion
import ./rules/bridge { Bridge, leave_gap }
import ./rules/grid { Mask }
import ./rules/necks { CutNecks, Neck, necks_after }
import ./rules/outline { path_of }
import ./studio

live bare_cut = aim.tool.cut(aim.folding)
pub live cut = leave_gap(@bare_cut, bridges.gaps)

// Every warning comes from this one value, and so does the cut itself.
pub live outcome = studio.sheet.outcome_of(@cut)

pub live pieces = @outcome.pieces()
pub live chips_path = path_of(@outcome.chips)
pub live loose_path = path_of(@outcome.loose)
pub live is_over_paper = not @chips_path.is_empty()

// Many letters can make a thousand necks, which take too long to find and draw at every move.
const most_letters_checked_in_a_drag = 16

live necks_wait = motion.is_dragging
  and aim.tool is :words(_)
  and aim.reading.words.characters().size * aim.folding.layer_count()
    > most_letters_checked_in_a_drag

live necks = if @necks_wait { CutNecks {} } else { necks_after(@outcome, F64(aim.neck_limit)) }
pub live new_necks = @necks.new
pub live old_necks = @necks.older

// To keep a drag quick, older necks aren't marked and bridges aren't looked for until it ends.
pub live marked_old_necks = if motion.is_dragging { List<Neck>() } else { @old_necks }

pub live offers = if motion.is_dragging {
  List<Bridge>()
} else {
  bridge.suggest(studio.sheet, @cut, @outcome, @pieces, bridge.width_for(aim.neck_limit))
}

pub live offers_path = if @offers.is_empty() { "" } else { path_of(spared_by(@offers)) }

// The paper that these bridges would be made of, in every layer.
fn spared_by(offered: [Bridge]) -> Mask {
  (places, way) = (Mask.of(offered.flat_map(offer => offer.gap)), aim.folding)
  Mask.of(@outcome.chips.cells().filter(cell => places.has(way.landing(cell))))
}
