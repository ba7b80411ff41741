// Lays words out as one block, with their windows and ties.
import ./font { Glyph, accent_level, capital_height, foot_level, pen_radius }
import ./point { Point }
import ./polygon
import ./spacing { set_line }
import ./stencil { Stencil }
import ./stroke { Stroke, reach_of }

pub table Style | label: Str {
  holes         | "Holes"
  paper         | "Paper"
}

// These are in the font's units. A window reaches `margin` beyond its letters.
const margin = 20.0
const line_gap = 26.0

// In the font's units, about the block's middle. `posts` are the ties of standing letters, whose
// width is set later. `baseline` is that of the first line.
pub type Block { drawing: Stencil, posts: List<Stroke>, extent: Point, baseline: F64 }

pub fn Block.new(lines: [List<Char>], style: Style) -> Block {
  if lines.all(line => line.all(character => character == ' ')) {
    square = Point(capital_height, capital_height)
    return Block { drawing: Stencil {}, posts: [], extent: square, baseline: 0.0 }
  }

  rows = lines.map(line => Row(line))
  border = if style is :paper { pen_radius + margin } else { pen_radius }

  // Windows are equally far apart. Without them it's the baselines that are, whichever of the lower
  // lines have accents.
  highest = rows[1..].map(row => row.top).min() else 0.0
  var levels: List<F64> = [0.0]
  for row in rows[1..] {
    headroom = -(if style is :paper { row.top } else { highest })
    levels.push(levels[levels.size - 1] + foot_level + 2.0 * border + line_gap + headroom)
  }

  (top, bottom) = (rows[0].top, levels[levels.size - 1] + foot_level)
  width = rows.map(row => row.right - row.left).max() else panic("there's a line")

  var drawing = Stencil {}, posts = List<Stroke>()
  for i, row in rows {
    offset = Point(-(row.left + row.right) / 2.0, levels[i] - (top + bottom) / 2.0)
    ink = stroke.moved(row.glyphs.flat_map(glyph => glyph.ink), offset)
    match style {
      :holes => {
        drawing.cut += ink
        drawing.spared += stroke.moved(row.glyphs.flat_map(glyph => glyph.ties), offset)
      }
      :paper => {
        drawing.cut += stroke.moved([row.window()], offset)
        drawing.spared += ink
        posts += stroke.moved(row.posts(), offset)
      }
    }
  }

  Block {
    drawing,
    posts,
    extent: Point(width + 2.0 * border, bottom - top + 2.0 * border),
    baseline: foot_level + pen_radius - (top + bottom) / 2.0,
  }
}

// The block's width and height, and how far its first baseline is below its middle, when a
// capital is 1 mm tall.
pub fn Block.proportions(self) -> Point { @extent.times(1.0 / capital_height) }
pub fn Block.baseline_depth(self) -> F64 { @baseline / capital_height }

// `size` is a capital's height in millimeters, and `angle` is in degrees clockwise.
pub fn Block.placed(self, at: Point, size: Int, angle: Int = 0) -> Stencil {
  (scale, radians) = (F64(size) / capital_height, F64(angle).to_radians())

  // A post is just over 2 mm wide at a size of 20. From there it grows more slowly than its letter.
  post_width = min(0.105 * F64(size), 1.3 + 0.04 * F64(size))
  posts = @posts.map(post => Stroke { ..post, radius: post_width / 2.0 / scale })
  Stencil {
    cut: @drawing.cut.map(line => line.times(scale).turned(radians).moved_by(at)),
    spared: (@drawing.spared + posts).map(line => line.times(scale).turned(radians).moved_by(at)),
  }
}

// One line of glyphs. Its bounds are those of the pen's middle.
data Row { glyphs: List<Glyph>, left: F64, right: F64, top: F64 }

fn Row.new(characters: [Char]) -> Row {
  glyphs = set_line(characters)
  ink = glyphs.flat_map(glyph => glyph.ink)
  has_accent = reach_of(ink, Point(0.0, -1.0)) > 2.0 * pen_radius
  Row {
    glyphs,
    left: pen_radius - reach_of(ink, Point(-1.0, 0.0)),
    right: reach_of(ink, Point(1.0, 0.0)) - pen_radius,
    top: if has_accent { accent_level } else { 0.0 },
  }
}

// A broad pen goes round the line's bounds, and then to and fro to fill them.
fn Row.window(self) -> Stroke {
  corners = polygon.rectangle(@left, @top, @right, foot_level)
  (upper, lower) = (@top + (foot_level - @top) / 3.0, foot_level - (foot_level - @top) / 3.0)
  filling = polygon.rectangle(@left, upper, @right, lower)
  Stroke { points: corners + [corners[0]] + filling, radius: pen_radius + margin }
}

fn Row.posts(self) -> List<Stroke> {
  (ceiling, floor) = (@top - pen_radius - margin, foot_level + pen_radius + margin)
  @glyphs.flat_map(
    glyph => glyph.feet.map(foot => post(foot, floor))
      + glyph.hooks.map(hook => post(hook, ceiling))
  )
}

fn post(from: Point, y: F64) -> Stroke { Stroke { points: [from, Point(from.x, y)], radius: 0.0 } }
