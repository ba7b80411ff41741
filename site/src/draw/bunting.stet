// Draws a string of banners in the wind.
import browser
import ../rules/banner { Banner }
import ../rules/outline { path_of }
import ../rules/point { Point, sheet_height, sheet_width }
import ./canvas { Pen }

const sprite_scale = 2.0
const sprite_width = sheet_width * sprite_scale
const sprite_height = sheet_height * sprite_scale

// A banner bends by being drawn as this many level strips, each skewed a little.
const strips = 12

// From one banner's middle to the next, as a share of a banner's width.
const spacing = 1.09

// A picture of a banner, which is drawn once and then used in every frame.
pub data Sprite { shows: Banner, image: ImageBitmap }

pub fn Sprite.new(shows: Banner) -> Sprite {
  surface = OffscreenCanvas(sprite_width, sprite_height)
  pen = surface.get_context("2d") else panic("a new canvas has a 2D context")
  pen.scale(sprite_scale, sprite_scale)
  pen.fill_style = shows.tissue.color
  pen.fill(Path2D(path_of(shows.sheet().paper)), :nonzero)

  // Faint bands of light and shade make it look like tissue that has been pleated.
  sheen = pen.create_linear_gradient(0, 0, sheet_width, 0)
  for band in 0..=8 {
    sheen.add_color_stop(F64(band) / 8.0, if band % 2 == 0 { "#ffffff18" } else { "#30004014" })
  }

  pen.global_composite_operation = :source_atop
  pen.fill_style = sheen
  pen.fill_rect(0, 0, sheet_width, sheet_height)
  Sprite { shows, image: surface.transfer_to_image_bitmap() }
}

// A string between two points, in pixels. Its middle hangs lower by `sag`.
pub data Line { from: Point, to: Point, sag: F64, banner_width: F64 }

fn Line.point_at(self, x: F64) -> Point {
  share = (x - @from.x) / (@to.x - @from.x)
  @from.toward(@to, share).plus(Point(0.0, 4.0 * @sag * share * (1.0 - share)))
}

// How many banners' places this is to the right of the string's middle.
pub fn Line.places_from_middle(self, x: F64) -> F64 {
  (x - (@from.x + @to.x) / 2.0) / (@banner_width * spacing)
}

// The banners repeat to fill the string. `middle` is the number of the one at its middle, and has
// a fraction while they slide along.
pub fn draw_string(pen: Pen, line: Line, sprites: [Sprite], middle: F64, seconds: F64) {
  if line.banner_width <= 0.0 { return }
  reach = line.places_from_middle(line.to.x)
  for place in (middle - reach).floor().to_int_clamped()..=(middle + reach).ceil()
      .to_int_clamped() {
    x = (line.from.x + line.to.x) / 2.0 + (F64(place) - middle) * line.banner_width * spacing
    left = line.point_at(x - line.banner_width / 2.0)
    right = line.point_at(x + line.banner_width / 2.0)
    phase = seconds * 2.1 - x / line.banner_width * 0.9
    draw_banner(pen, sprites[place.floor_mod(sprites.size)], left, right, phase)
  }

  pen.begin_path()
  for step in 0..=40 {
    at = line.point_at(line.from.toward(line.to, F64(step) / 40.0).x)
    pen.line_to(at.x, at.y)
  }

  pen.stroke_style = "#f6e7cb"
  pen.line_width = line.banner_width / 110.0
  pen.stroke()
}

fn draw_banner(pen: Pen, sprite: Sprite, left: Point, right: Point, phase: F64) {
  width = left.distance_to(right)
  across = right.minus(left).times(1.0 / sprite_width)
  height = sprite_height / F64(strips)
  var corner = left
  for strip in 0..strips {
    down = flutter(F64(strip) / F64(strips), phase).times(width / sprite_width)

    // Each strip runs a pixel under the next, which hides the seam.
    top = F64(strip) * height
    drawn = min(height + 1.5 * sprite_width / width, sprite_height - top)
    pen.save()
    pen.transform(across.x, across.y, down.x, down.y, corner.x, corner.y)
    pen.draw_image(sprite.image, 0, top, sprite_width, drawn, 0, 0, sprite_width, drawn)
    pen.restore()
    corner = corner.plus(down.times(height))
  }
}

// Which way the paper runs at this share of the way down a banner. It's shorter where it has lifted
// toward the viewer. Ripples travel down the paper, and a slow gust swells them.
fn flutter(depth: F64, phase: F64) -> Point {
  freedom = depth.sqrt() * (0.75 + 0.25 * (phase * 0.27).sin())
  sway = 0.26 * (phase - 2.8 * depth).sin() + 0.09 * (phase * 2.3 - 7.0 * depth).sin()
  lift = 0.4 + 0.45 * (phase * 0.8 - 3.4 * depth + 1.0).sin()
  Point(sway * freedom, (lift * freedom).cos())
}
