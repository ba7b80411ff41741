// When a blow through every banner may be made. Times are in milliseconds.
import ./forecast { Forecast, forecasts_for }
import ./garland { Garland }
import ./grid { Cell }
import ./sheet { Cut }

const look_ms = 500.0

// A cut that's aimed through a whole string, with a forecast for each other banner that it meets.
// They're kept together, so that the forecasts can't be taken for another cut's.
pub type PlannedBlow {
  pub readonly string: Garland,
  pub readonly cut: Cut,
  pub readonly forecasts: List<Forecast>,
}
  claim @forecasts == forecasts_for(@string, @cut)

pub fn PlannedBlow.new(take string: Garland, take cut: Cut) -> PlannedBlow {
  PlannedBlow { forecasts: forecasts_for(string, cut), string, cut }
}

// The warning for this cut in this string has been on the screen ever `since`.
pub data Sighting { string: Garland, cut: Cut, since: F64 }

// A banner that's off the bench would lose paper that the blade doesn't touch.
spec fn drops_from_others(string: Garland, cut: Cut) -> Bool {
  any place, hung in string.banners {
    place != string.chosen_at and any cell: Cell {
      hung.sheet().paper.has(cell)
        and not cut.is_over(cell)
        and not hung.after(cut).sheet().paper.has(cell)
    }
  }
}

// A cut that may go through the whole string. Only `PlannedBlow.allow` makes one.
pub type AllowedBlow { pub readonly cut: Cut }

pub fn PlannedBlow.allow(self, seen: Sighting?, at: F64) -> AllowedBlow? {
  spec has_had_time = seen is some(warning)
    and warning.string == @string
    and warning.cut == @cut
    and at - warning.since >= 500.0

  // Nobody loses such paper until they've had half a second to read the warning of that very loss.
  claim if result is some(blow) {
    blow.cut == @cut and (has_had_time or not drops_from_others(@string, blow.cut))
  }

  // No other blow is held back.
  claim if result is none { drops_from_others(@string, @cut) and not has_had_time }

  is_read = seen is some(warning)
    and at - warning.since >= look_ms
    and warning.string == @string
    and warning.cut == @cut
  if is_read or @forecasts.all(made => made.outcome.loose.cells().is_empty()) {
    AllowedBlow { cut: @cut }
  } else {
    none
  }
}
