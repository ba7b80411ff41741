// Spells words along the string, with a lace frame for each character.
import ./banner { to_runs }
import ./block { Block, Style }
import ./designs { Design }
import ./garland { Garland, adds_after_chosen }
import ./point { Point }
import ./sheet { Cut, Sheet }

// In millimeters. At this size and level, the windows of a W and an Ñ both clear the lace.
const letter_size = 54
const baseline = 128.0

fn lettered(frame: Sheet, character: Char, style: Style) -> Sheet {
  letter = Block([[character]], style)
  at = Point(120.0, baseline - letter.baseline_depth() * F64(letter_size))
  frame.outcome_of(Cut { fold: :flat, blade: letter.placed(at, letter_size).blade() }).kept
}

pub fn spell(edit string: Garland, characters: [Char], style: Style) {
  claim if characters.is_empty() or old string.banners.size + characters.size > 12 {
    string == old string
  } else {
    adds_after_chosen(old string, string, characters.size) and every i, character in characters {
      string.banners[string.chosen_at + i].runs.value
          == to_runs(lettered(Design.frame.cut_out(), character, style).paper)
        and string.stands_out(string.chosen_at + i)
    }
  }

  // Cutting letters that won't fit would only keep the person waiting.
  if characters.size > string.free_places() { return }
  frame = Design.frame.cut_out()
  string.add_all(characters.map(character => to_runs(lettered(frame, character, style).paper)))
}
