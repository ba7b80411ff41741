// Tells the second half of a double click or tap from a press of its own. Four parts of the page
// ask, and each has a different harm to prevent, so each has its own question here.
//
// The half second for reading the others' warning is another rule, in rules/planned_blow.stet.
import ./rules/point { Point }
import ./rules/sheet { Cut }

// The halves of a double press are within this time and this many pixels of each other.
const longest_gap = 500ms
const click_reach = 20.0

// A finger's second tap can land much further from its first than a mouse's second click.
const tap_reach = 48.0

fn is_soon_after(first_ms: F64, ms: F64) -> Bool { ms - first_ms < F64(longest_gap.ms()) }

data BenchPress { pixel: Point, ms: F64 }

var last_single_on_bench: BenchPress? = none

// On the bench, the first half may have changed the cut, and nobody has seen its preview yet. The
// bench acts on a pointer going down and up, which the browser doesn't count, so they're timed.
// Even a finger gets the short reach, since a tap further off may be meant to aim the tool there.
// The time runs from the last single press, so that tapping on and on doesn't put off a cut.
pub fn judge_on_bench(press: PointerEvent) -> Bool {
  now = BenchPress { pixel: Point(press.client_x, press.client_y), ms: press.time_stamp }
  is_double = @last_single_on_bench is some(first)
    and is_soon_after(first.ms, now.ms)
    and now.pixel.distance_to(first.pixel) < click_reach
  if not is_double { @last_single_on_bench = now }
  is_double
}

data CutClick { cut: Cut, ms: F64 }

var last_single_on_cut: CutClick? = none

// On the Cut button, a double click is one blow, unless the aim has changed between its halves. Not
// every browser counts a finger's taps, so the click after a blow that was held back is timed too,
// since it could make the very cut that was refused. After a cut that was made, it meets no paper.
pub fn judge_on_cut(click: PointerEvent, cut: Cut, is_held_back: Bool) -> Bool {
  is_by_key = click.click_count == 0
  is_double = @last_single_on_cut is some(first)
    and not is_by_key
    and first.cut == cut
    and (is_counted_double(click) or (is_held_back and is_soon_after(first.ms, click.time_stamp)))
  if not is_double { @last_single_on_cut = CutClick { cut, ms: click.time_stamp } }
  is_double
}

// The browser's own count is all that Spell goes by. A second spelling that slips past it only adds
// banners, and drops no paper.
pub fn is_counted_double(click: PointerEvent) -> Bool { click.click_count > 1 }

// Where a dialog, a menu or a notice was last clicked, which may have closed it.
var clicked_above = Point(0.0, 0.0)

pub live may_follow_click_above = note_click_above.running

// This is a wait, and not a time to compare, since presses.stet has to listen for as long as it
// lasts. A busy page hears of a press late, so it's given a frame to catch up at each end.
pub action note_click_above(pixel: Point) {
  restart if running

  @clicked_above = pixel
  _ = await Window.next_frame()
  await sleep(longest_gap)
  _ = await Window.next_frame()
}

// After a click that closes something above the page, the second half lands on whatever was under
// it, which nobody aimed at. So all but a mouse get the long reach.
pub fn follows_click_above(pixel: Point, is_by_mouse: Bool) -> Bool {
  reach = if is_by_mouse { click_reach } else { tap_reach }
  @may_follow_click_above and pixel.distance_to(@clicked_above) < reach
}
