// What a blow would do to the banners that aren't on the bench, while it goes through them all.
import ./aim
import ./rules/forecast { Forecast, forecasts_for }
import ./rules/outline { path_of }
import ./studio

// Eleven more sheets are too slow to work out at every move, so they wait for the aim to be still.
pub live are_waiting = aim.cuts_all and not aim.is_still

live forecasts = if aim.cuts_all and aim.is_still {
  forecasts_for(studio.garland, aim.cut)
} else {
  List<Forecast>()
}

// A banner that paper would drop from. `area` is in cells.
pub data Loss { key place: Int, pieces: Int, area: Int, loose_path: Text }

pub live losses = @forecasts.filter_map(made => {
  pieces = made.outcome.pieces()
  if pieces.is_empty() { return none }
  some(Loss {
    place: made.place,
    pieces: pieces.size,
    area: pieces.sum(piece => piece.size),
    loose_path: path_of(made.outcome.loose),
  })
})
