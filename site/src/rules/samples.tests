// Sheets, cuts, words and saves that several files of tests use.
import random
import ./banner { Banner, Runs }
import ./block { Block, Style }
import ./chisel { Angle, Chisel, Shape }
import ./designs { Design }
import ./fold { Fold }
import ./point { Point }
import ./polygon { rectangle }
import ./sheet { Cut, Sheet }
import ./words

// An uncut sheet, as it's saved.
pub const blank_runs: Runs = [480 * 360]

pub fn slot(left: F64, top: F64, right: F64, bottom: F64, fold: Fold = :flat) -> Cut {
  Cut(fold, rectangle(left, top, right, bottom))
}

pub fn sheet_after(cuts: [Cut]) -> Sheet {
  var result = Sheet.uncut()
  for cut in cuts { result = result.outcome_of(cut).kept }
  result
}

pub fn sheet_of(design: Design) -> Sheet {
  Banner { id: 0, tissue: :pink, runs: Frozen.of(design.runs()) }.sheet()
}

// Three sides of a window, which leave a flap of 20 by 20 mm that hangs from y = 50.
pub fn sheet_with_flap() -> Sheet {
  sheet_after([
    slot(38.0, 48.0, 40.0, 72.0), slot(60.0, 48.0, 62.0, 72.0), slot(38.0, 70.0, 62.0, 72.0),
  ])
}

// These are long, and all fall on the packet, so that they often cross and drop pieces.
pub fn random_cuts(seed: u32, count: Size) -> List<Cut> {
  var dice = random.new(seed), cuts = List<Cut>()
  for _ in 0..count {
    way = Fold.all[dice.below(Fold.all.size)]
    corner = way.size()
    tool = Chisel {
      shape: if dice.below(2) == 0 { :crescent } else { Shape.all[dice.below(Shape.all.size)] },
      at: Point(corner.x * dice.float(), corner.y * (0.2 + 0.8 * dice.float())),
      length: 15 + dice.below(40),
      angle: dice.below(360),
    }

    cuts.push(Cut(way, tool.outline()))
  }

  cuts
}

pub fn block_of(typed: Str, style: Style) -> Block { Block(words.read(typed).words.lines, style) }

// The text of a save, from that of each banner. Without `chosen_at`, it doesn't say which is
// chosen.
pub fn save_of(banners: [Text], chosen_at: Int? = none) -> Text {
  choice = if chosen_at is some(at) { `,"chosen_at":` + "{at}" } else { "" }
  `{"banners":[` + banners.join(",") + "]{choice}}"
}
