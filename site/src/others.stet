// What a blow would do to the banners that aren't on the bench, while it goes through them all.
import ./aim
import ./motion
import ./preview
import ./rules/necks { Neck, necks_after }
import ./rules/outline { path_of }
import ./rules/planned_blow { PlannedBlow }
import ./studio

// The switch Cut every banner. It isn't saved, so it's off whenever the page opens.
pub var are_cut_too = false

pub fn set_switch(is_on: Bool) { @are_cut_too = is_on }

// Eleven more sheets are too slow to work out at every move, so they wait for the aim to rest.
pub live are_checked = @are_cut_too and not motion.is_changing

// This is worked out only when it's read, which a blow does without waiting.
pub live planned = PlannedBlow(studio.garland, preview.cut)
live forecasts = if @are_checked { @planned.forecasts } else { [] }

// A banner that paper would drop from. `area` is in cells.
pub data Loss { key place: Int, pieces: Int, area: Int, loose_path: Text }

pub live losses = @forecasts.filter_map(made => {
  pieces = made.outcome.pieces()
  if pieces.is_empty() { return none }
  some(Loss {
    place: made.place,
    pieces: pieces.size,
    area: pieces.sum(piece => piece.size),
    loose_path: path_of(made.outcome.loose),
  })
})

// What the bench and the report both say of the others. `area` is in cells.
pub type Verdict = unchecked | nothing_drops | drops(banners: Int, area: Int)

pub live verdict: Verdict = if not @are_checked {
  :unchecked
} else if @losses.is_empty() {
  :nothing_drops
} else {
  :drops(@losses.size, @losses.sum(loss => loss.area))
}

// A banner that the blow would leave new thin necks in.
pub data Thinning { key place: Int, necks: List<Neck> }

var found = List<Thinning>()
pub live thinnings = if @are_checked { @found } else { List<Thinning>() }

// Necks can be slow to find, so the page gets a frame between one banner and the next.
task find_thinnings {
  run while @are_checked

  // The forecasts follow from these, and would take far longer to compare at each frame.
  restart on studio.garland, preview.cut, aim.neck_limit

  @found = []
  for made in @forecasts {
    _ = await Window.next_frame()
    necks = necks_after(made.outcome, F64(aim.neck_limit)).new
    if not necks.is_empty() { @found.push(Thinning { place: made.place, necks }) }
  }
}
