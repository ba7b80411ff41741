// Sheets and cuts that several files of tests use.
import random
import ./banner { Banner }
import ./chisel { Angle, Chisel, Shape }
import ./designs { Design }
import ./fold { Fold }
import ./point { Point }
import ./polygon { rectangle }
import ./sheet { Cut, Sheet }

pub fn slot(left: F64, top: F64, right: F64, bottom: F64, fold: Fold = :flat) -> Cut {
  Cut(fold, rectangle(left, top, right, bottom))
}

pub fn sheet_after(cuts: [Cut]) -> Sheet {
  var result = Sheet.uncut()
  for cut in cuts { result = result.outcome_of(cut).kept }
  result
}

pub fn sheet_of(design: Design) -> Sheet {
  Banner { id: 0, tissue: :pink, runs: Frozen.of(design.runs()) }.sheet()
}

// Three sides of a window, which leave a flap of 20 by 20 mm that hangs from y = 50.
pub fn sheet_with_flap() -> Sheet {
  sheet_after([
    slot(38.0, 48.0, 40.0, 72.0), slot(60.0, 48.0, 62.0, 72.0), slot(38.0, 70.0, 62.0, 72.0),
  ])
}

// These are long, and all fall on the packet, so that they often cross and drop pieces.
pub fn random_cuts(seed: u32, count: Size) -> List<Cut> {
  var dice = random.new(seed), cuts = List<Cut>()
  for _ in 0..count {
    way = Fold.all[dice.below(Fold.all.size)]
    corner = way.size()
    tool = Chisel {
      shape: if dice.below(2) == 0 { :crescent } else { Shape.all[dice.below(Shape.all.size)] },
      at: Point(corner.x * dice.float(), corner.y * (0.2 + 0.8 * dice.float())),
      length: 15 + dice.below(40),
      angle: dice.below(360),
    }

    cuts.push(Cut(way, tool.outline()))
  }

  cuts
}
