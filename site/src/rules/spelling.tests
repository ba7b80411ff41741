import ./banner { Tissue }
import ./designs { first_garland }
import ./grid { Mask }
import ./necks { find_necks }
import ./point { center_of }
import ./samples { blank_runs }
import ./words { alphabet }

test "every character is whole in its frame, and at least 3 mm clear of the lace" {
  set_time_limit(120s)
  (frame, style) = (Design.frame.cut_out(), each(Style.all))
  for character in alphabet {
    paper = lettered(frame, character, style).paper
    on_blank = lettered(Sheet.uncut(), character, style).paper
    gone = frame.paper.without(paper)
    is_whole = gone == Mask.full().without(on_blank)
    expect (character, is_whole, gone.cells().is_empty()) == (character, true, character == ' ')

    // No neck joins the letter to the lace, or is within the letter.
    necks = find_necks(paper, 3.0).filter(neck => neck.is_beside(gone))
    expect (character, necks.size) == (character, 0)
  }
}

// The top and the bottom of what's cut from the frame, within a band across it.
fn levels_of(character: Char, below: F64) -> (F64, F64) {
  frame = Design.frame.cut_out()
  gone = frame.paper.without(lettered(frame, character, :holes).paper)
  ys = gone.cells().map(cell => center_of(cell).y).filter(y => y > below)
  (ys[0] - 0.25, ys[ys.size - 1] + 0.25)
}

test "letters have one size and one baseline, with an accent or without" {
  expect levels_of(each('E', 'H', '7'), 0.0) == (74.0, 128.0)
  expect levels_of(each('É', 'Ñ', 'Í'), 70.0) == (74.0, 128.0)
  expect levels_of('.', 0.0).1 == 128.0
}

test "spelling fills the string to the last place, or adds nothing" {
  var string = first_garland()
  spell(edit string, "ABCDEFGH".chars.list(), :holes)
  spell(edit string, [], :holes)
  expect string == first_garland()
  spell(edit string, "ABCDEFG".chars.list(), :paper)
  expect string.is_full() and string.chosen_at == 1
}

test "no new banner has a neighbor's color, whatever hangs there" (colors: [Tissue; 4], at: u8) {
  var string = Garland(colors[0], blank_runs)
  for color in colors[1..] {
    string.add(blank_runs)
    string.set_tissue(color)
  }

  string.choose(Int(at) % 4)
  count = 1 + Int(at) / 4 % 8
  string.add_all(List.filled(count, blank_runs))
  tissues = string.banners.map(hung => hung.tissue)
  for i in string.chosen_at..string.chosen_at + count {
    expect tissues[i] != tissues[i - 1] and tissues[i] != tissues[(i + 1) % tissues.size]
  }
}
