import random
import ./block { Block, Style }
import ./necks { find_necks }
import ./point { Point }
import ./polygon
import ./samples { block_of }
import ./sheet { Cut, Outcome, Sheet }
import ./words { alphabet }

const middle = Point(120.0, 90.0)

fn cut_flat(drawn: Stencil) -> Outcome {
  Sheet.uncut().outcome_of(Cut { fold: :flat, blade: drawn.blade() })
}

fn necks_in(outcome: Outcome, limit: F64 = 2.0) -> List<Point> {
  paper = outcome.kept.paper
  find_necks(paper, limit).map(neck => neck.narrowest.middle())
}

// The paper that was left to join specks on.
fn added_cells(drawn: Stencil, outcome: Outcome) -> Int {
  outcome.kept.paper.without(drawn.paper()).cells().size
}

test "each character alone drops nothing, and upright from 20 mm it makes no neck" {
  set_time_limit(120s)
  (style, size, angle) = (each(Style.all), each(12, 20, 60), each(0, 37, 90))
  for character in alphabet {
    drawn = Block([[character]], style).placed(middle, size, angle: angle)
    outcome = cut_flat(drawn)
    expect (character, outcome.pieces()) == (character, [])

    // So it's the ties that hold it together, and the mending is too small to see.
    expect added_cells(drawn, outcome) <= 8
    if angle == 0 and size >= 20 { expect (character, necks_in(outcome)) == (character, []) }
  }
}

test "at 20 mm no character makes a neck, however it lies on the grid" {
  set_time_limit(120s)
  lines = List.filled_by(6, i => alphabet[9 * i..min(9 * i + 9, alphabet.size)].list())
  words = Block(each(lines[..3], lines[3..]), each(Style.all))
  for step in 0..25 {
    at = middle.plus(Point(F64(step % 5), F64(step / 5)).times(0.1))
    expect necks_in(cut_flat(words.placed(at, 20))) == []
  }
}

// As many random characters as lie 5 mm inside the sheet, at a random place.
fn random_words(seed: u32, style: Style, size: Int, angle: Int) -> Stencil {
  var dice = random.new(seed)
  var lines = List.filled_by(3, _ => List.filled_by(16, _ => alphabet[dice.below(alphabet.size)]))
  at = middle.plus(Point(dice.float(), dice.float()))
  loop {
    drawn = Block(lines, style).placed(at, size, angle: angle)
    if [(1.0, 0.0, 235.0), (-1.0, 0.0, -5.0), (0.0, 1.0, 175.0), (0.0, -1.0, -5.0)].all(
      ((x, y, side)) => stroke.reach_of(drawn.cut, Point(x, y)) <= side
    ) {
      return drawn
    }

    if lines.size > 1 and lines.size * 3 > lines[0].size {
      _ = lines.pop()
    } else {
      for edit line in lines { _ = line.pop() }
    }
  }
}

type WordSize = Int where 12 <= it <= 90

test "any words drop nothing, at any size, place and turn" (
  seed: u32,
  style: Style,
  size: WordSize,
  turn: u16,
) {
  set_time_limit(120s)
  drawn = random_words(seed, style, size, Int(turn) % 360)
  outcome = cut_flat(drawn)
  expect outcome.pieces() == [] and added_cells(drawn, outcome) <= 60
}

test "any upright words of 20 mm or more make no neck" (seed: u32, style: Style, larger: u8) {
  set_time_limit(120s)
  expect necks_in(cut_flat(random_words(seed, style, 20 + Int(larger) % 71, 0))) == []
}

test "ties are necks like any other paper, under a higher limit" {
  expect necks_in(cut_flat(block_of("O", :holes).placed(middle, 20)), limit: 3.0).size == 2
  expect necks_in(cut_flat(block_of("I", :paper).placed(middle, 60)), limit: 5.0).size == 1
}

test "a speck in a notch is joined on" {
  var meant = Mask.full()
  for cell in polygon.cells_inside(polygon.rectangle(50.0, 50.0, 60.0, 60.0)) { meant.remove(cell) }
  meant.add(cell_at(110, 101))
  blade = Mask.full().without(with_specks_joined(meant))
  expect blade.cells().size == 400 - 2 and not blade.has(cell_at(110, 100))
}

test "what an edge cuts off isn't mended" {
  // The O's left half is off the sheet, and both its ties with it.
  drawn = block_of("O", :holes).placed(Point(-6.0, 90.0), 60)
  expect cut_flat(drawn).pieces().size == 1 and added_cells(drawn, cut_flat(drawn)) == 0
}

fn is_off(x: F64, y: F64, way: Fold, style: Style = :holes, angle: Int = 0) -> Bool {
  block_of("I", style).placed(Point(x, y), 60, angle: angle).runs_off(way)
}

// This I is 13 mm wide, and its window is 12 mm larger all round.
test "words run off when any part of them passes any side of the packet" {
  for (x, y) in [(7.0, 90.0), (233.0, 90.0), (120.0, 30.0), (120.0, 150.0)] {
    expect not is_off(x, y, :flat) and is_off(x, y, :flat, style: :paper)
  }

  for (x, y) in [(6.0, 90.0), (234.0, 90.0), (120.0, 29.5), (120.0, 150.5)] {
    expect is_off(x, y, :flat)
  }

  expect is_off(25.0, 90.0, :flat, angle: 90) and not is_off(25.0, 90.0, :flat)
  expect is_off(115.0, 90.0, :half) and not is_off(113.0, 90.0, :half)
  expect is_off(55.0, 60.0, :rosette) and not is_off(50.0, 60.0, :rosette)
  expect not block_of("", :paper).placed(Point(0.0, 0.0), 90).runs_off(:fan)
}
