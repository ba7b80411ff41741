// Sets glyphs in a line, so that the gaps between them look even.
import ./font { Glyph, glyph_of }
import ./point { Point }
import ./stroke { Span, Stroke, span_at, strokes_of }

// These are in the font's units. No two glyphs come closer than `clearance`, and flat sides that
// face each other get `flat_extra` more, since they look closer than round or open ones.
const clearance = font.least_paper + 1.5
const flat_extra = 7.0

// A gap that's wider than this adds no more to how far apart two glyphs look.
const deepest_seen = 14.0

// One glyph may reach this far under or over the next, which is too little to meet the one beyond.
const most_overlap = 6.0

// A space is set as if it were a thin I.
const space = strokes_of("M0 0L0 80", 8.0)

// A glyph's sides, with half the clearance around them, at levels from the accents down.
data Profile { levels: List<Span>, left: F64, right: F64 }

fn Profile.new(ink: [Stroke]) -> Profile {
  padded = ink.map(line => Stroke { ..line, radius: line.radius + clearance / 2.0 })
  Profile {
    levels: List.filled_by(54, i => span_at(padded, 3.0 * F64(i) - 62.0)),
    left: -stroke.reach_of(ink, Point(-1.0, 0.0)),
    right: stroke.reach_of(ink, Point(1.0, 0.0)),
  }
}

// How far the next glyph's origin is from this one's.
fn Profile.advance_to(self, next: Profile) -> F64 {
  var needed = List<F64>()
  for i, level in @levels {
    if level.is_empty() or next.levels[i].is_empty() { continue }
    needed.push(level.right - next.levels[i].left)
  }

  tucked = @right - next.left - most_overlap
  closest = needed.max() else return tucked
  openness = needed.sum(one => min(closest - one, deepest_seen)) / F64(needed.size) / deepest_seen
  max(closest + flat_extra * (1.0 - openness), tucked)
}

// The line's glyphs, each in its place, with the first at the origin.
pub fn set_line(characters: [Char]) -> List<Glyph> {
  var line = List<Glyph>(), x = 0.0, previous: Profile? = none
  for character in characters {
    glyph = glyph_of(character)
    profile = Profile(if glyph.ink.is_empty() { space } else { glyph.ink })
    if previous is some(before) { x += before.advance_to(profile) }
    line.push(glyph.moved_by(Point(x, 0.0)))
    previous = profile
  }

  line
}
