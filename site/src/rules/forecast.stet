// What a blow through every banner would do to those that aren't on the bench.
import ./garland { Garland }
import ./grid { Cell }
import ./sheet { Cut, Outcome }

// What the cut would do to one banner. `place` counts along the string, from 0.
pub data Forecast { key place: Int, outcome: Outcome }

// There's one for each of them that has paper under the blade.
pub fn forecasts_for(string: Garland, cut: Cut) -> List<Forecast> {
  claim every made in result {
    0 <= made.place < string.banners.size
      and made.place != string.chosen_at
      and made.outcome == string.banners[made.place].sheet().outcome_of(cut)
  }

  claim every place, hung in string.banners {
    if place != string.chosen_at and cut.meets(hung.sheet()) {
      any made in result { made.place == place }
    }
  }

  var forecasts = List<Forecast>()
  for place, hung in string.banners {
    if place == string.chosen_at { continue }
    before = hung.sheet()
    if cut.meets_any([before]) {
      forecasts.push(Forecast { place, outcome: before.outcome_of(cut) })
    }
  }

  forecasts
}

// Nobody loses paper unawares from a banner that they aren't looking at. A cell goes in the blow
// if and only if that banner's forecast marks it.
pub proof fn no_paper_goes_unseen(string: Garland, cut: Cut, place: Int, cell: Cell) {
  require 0 <= place < string.banners.size and place != string.chosen_at

  spec hung = string.banners[place]
  claim (hung.sheet().paper.has(cell) and not hung.after(cut).sheet().paper.has(cell))
    == any made in forecasts_for(string, cut) {
      made.place == place and (made.outcome.chips.has(cell) or made.outcome.loose.has(cell))
    }
}
