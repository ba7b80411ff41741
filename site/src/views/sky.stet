// The string of banners across the top of the page. The chosen one is at its middle.
import browser
import ../draw/bunting { Line, Sprite }
import ../draw/canvas
import ../rules/banner { Banner }
import ../rules/point { Point }
import ../studio

pub var is_breezy = not Window.matches_media("(prefers-reduced-motion: reduce)")
pub var sprites = List<Sprite>()

// This clock stands still while the air does.
pub var wind_seconds = 0.0

pub fn toggle_breeze() { @is_breezy = not @is_breezy }

task keep_sprites {
  restart on studio.garland.banners

  before = @sprites
  @sprites = studio.garland.banners.map(
    banner => before.first_where(sprite => sprite.shows == banner) else Sprite(banner)
  )
}

// Times are in milliseconds. A hidden tab gets no frames, so the gap is limited.
fn seconds_between(earlier: F64, later: F64) -> F64 { min(later - earlier, 100.0) / 1000.0 }

fn line_across(size: Point) -> Line {
  Line {
    from: Point(0.0, 3.0),
    to: Point(size.x, 3.0),
    sag: min(size.x * 0.02, size.y * 0.15),
    banner_width: size.y * 1.08,
  }
}

fn animate(element: HTMLCanvasElement) {
  var last_frame = await Window.next_frame(), middle = F64(studio.garland.chosen_at)
  var last_scene: (Line, List<Banner>, F64, F64)? = none
  loop {
    now = await Window.next_frame()
    seconds = seconds_between(last_frame, now)
    last_frame = now
    if @is_breezy { @wind_seconds += seconds }
    middle = slid_toward_chosen(middle, if @is_breezy { 7.0 * seconds } else { 1.0 })
    line = line_across(canvas.size_of(element))
    scene = (line, @sprites.map(sprite => sprite.shows), middle, @wind_seconds)
    if last_scene == scene { continue }
    last_scene = scene
    bunting.draw_string(canvas.fresh_pen(element), line, @sprites, middle, @wind_seconds)
  }
}

// The banners repeat, so this heads for the nearest copy of the chosen one.
fn slid_toward_chosen(middle: F64, share: F64) -> F64 {
  count = F64(studio.garland.banners.size)
  gap = (F64(studio.garland.chosen_at) - middle + count / 2.0).floor_mod(count) - count / 2.0
  middle + gap * share
}

fn choose_under(click: PointerEvent) {
  places = line_across(Point(click.width, click.height)).places_from_middle(click.x)
  banners = studio.garland.banners
  studio.choose(
    banners[(studio.garland.chosen_at + places.round().to_int_clamped()).floor_mod(banners.size)].id
  )
}

pub view Sky() {
  <div role="presentation" on.click={choose_under(event)}>
    <canvas
      id="sky"
      role="img"
      aria-label="A string of {studio.garland.banners.size.with_noun("banner", "banners")}"
      on.mount={await animate(element)}
    ></canvas>
  </div>
}
