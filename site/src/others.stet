// What a blow would do to the banners that aren't on the bench, while it goes through them all.
import ./aim
import ./rules/necks { Neck, necks_after }
import ./rules/outline { path_of }
import ./rules/outlook { Outlook }
import ./studio

// Eleven more sheets are too slow to work out at every move, so they wait for the aim to be still.
pub live are_waiting = aim.cuts_all and not aim.is_still
live are_shown = aim.cuts_all and aim.is_still

pub live outlook = if @are_shown { some(Outlook(studio.garland, aim.cut)) } else { none }
live forecasts = @outlook?.forecasts else []

// A banner that paper would drop from. `area` is in cells.
pub data Loss { key place: Int, pieces: Int, area: Int, loose_path: Text }

pub live losses = @forecasts.filter_map(made => {
  pieces = made.outcome.pieces()
  if pieces.is_empty() { return none }
  some(Loss {
    place: made.place,
    pieces: pieces.size,
    area: pieces.sum(piece => piece.size),
    loose_path: path_of(made.outcome.loose),
  })
})

pub live lost_area = @losses.sum(loss => loss.area)

// A banner that the blow would leave new thin necks in.
pub data Thinning { key place: Int, necks: List<Neck> }

var found = List<Thinning>()
pub live thinnings = if @are_shown { @found } else { List<Thinning>() }

// Necks can be slow to find, so the page gets a frame between one banner and the next.
task find_thinnings {
  run while @are_shown

  // The forecasts follow from these, and would take far longer to compare at each frame.
  restart on studio.garland, aim.cut, aim.neck_limit

  @found = []
  for made in @forecasts {
    _ = await Window.next_frame()
    necks = necks_after(made.outcome, F64(aim.neck_limit)).new
    if not necks.is_empty() { @found.push(Thinning { place: made.place, necks }) }
  }
}
