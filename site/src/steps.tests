// Steps and questions that the page's tests share.
import json
import test_tabs { BrowserTab, TestColor, css, open_blank_tab, role, wait }
import ./rules/designs { Design }
import ./rules/garland { Garland }
import ./rules/grid { Mask }

// A finger works on any of these, but only with `is_touch` can the page tell that it's on a phone.
pub data Screen { width: Int, height: Int, pixel_ratio: F64 = 1.0, is_touch: Bool = false }

pub const laptop = Screen { width: 1280, height: 800 }
pub const desktop = Screen { width: 1440, height: 900 }
pub const phone = Screen { width: 390, height: 844, is_touch: true }
pub const short_phone = Screen { width: 375, height: 667, is_touch: true }
pub const narrow_window = Screen { width: 360, height: 740, pixel_ratio: 2.0 }

// The air is still, which saves drawing a frame at every step. `saved` is the string's text.
pub fn open_page(saved: Str? = none, screen: Screen = laptop) -> BrowserTab {
  tab = open_blank_tab()
  if screen.is_touch { tab.add_touch_screen() }
  tab.resize(screen.width, screen.height, pixel_ratio: screen.pixel_ratio)
  if saved is not none { tab.store(:local, "garland", saved) }
  tab.set_frame_rate(10)
  tab.set_reduced_motion(true)
  tab.visit("/")
  wait(300ms)
  tab
}

// What a test waits for. These are spelled out here, and not taken from the code that they check.

// After either of these, a press in the same place is no longer the second half of a double one.
pub const past_double_press = 1s
pub const just_past_double_press = 600ms

// The aim has come to rest, and the other banners' losses and necks have been found.
pub const others_check_time = 1s

// The warning of what would drop from them has had its half second on the screen.
pub const reading_time = 1s

// A notice has come or gone.
pub const notice_time = 1s

// A save of these designs, which are pink, orange, yellow and so on. The first is chosen.
pub fn string_of(designs: [Design]) -> Text {
  var string = Garland(:pink, designs[0].runs())
  for design in designs[1..] { string.add(design.runs()) }
  string.choose(0)
  json.encode(string)
}

// While the switch is on, the two can have the same label.
pub const every_switch = role(:switch, "Cut every banner")
pub const cut_button = css(".report footer button")

// Names the tissue that a pixel shows, whatever the shading.
pub fn tissue_of(pixel: TestColor) -> Text {
  known = [
    ("pink", 255, 61, 154), ("orange", 255, 138, 43), ("yellow", 255, 210, 63),
    ("green", 79, 209, 99), ("blue", 34, 195, 230), ("purple", 181, 123, 255),
  ]
  for (name, r, g, b) in known {
    if pixel.a > 200 and (pixel.r - r).abs() + (pixel.g - g).abs() + (pixel.b - b).abs() < 45 {
      return name
    }
  }

  "none"
}

// The tissue at the hem of the banner in the middle of the string.
pub fn middle_of_string(tab: BrowserTab) -> Text {
  wait(1s)  // A banner that has just been chosen is still sliding there.
  tissue_of(tab.color_at(css("#sky"), tab.bounding_box(css("#sky")).width / 2.0, 33.0))
}

// Where a place on the packet is on the bench's canvas, worked out from the fold that's pressed.
pub fn on_bench(tab: BrowserTab, x: F64, y: F64) -> (F64, F64) {
  (width, height) = match tab.texts(css(".choices [aria-pressed=true]"))[0] {
    "Flat" => (240.0, 180.0)
    "Half" => (120.0, 180.0)
    "Pleats" => (60.0, 180.0)
    "Fan" => (30.0, 180.0)
    else => (120.0, 96.0)
  }

  box = tab.bounding_box(css("#bench"))
  scale = min((box.width - 72.0) / width, (box.height - 72.0) / height)
  (box.width / 2.0 + (x - width / 2.0) * scale, box.height / 2.0 + (y - height / 2.0) * scale)
}

pub fn bench_color(tab: BrowserTab, x: F64, y: F64) -> TestColor {
  (left, top) = on_bench(tab, x, y)
  tab.color_at(css("#bench"), left, top)
}

pub fn point_to(tab: BrowserTab, x: F64, y: F64) {
  (left, top) = on_bench(tab, x, y)
  tab.point_at(css("#bench"), left, top)
}

// These two take pixels from the target's top left corner.
pub fn click_pixel(tab: BrowserTab, target: Str, x: F64, y: F64) {
  tab.point_at(target, x, y)
  tab.pointer_down()
  tab.pointer_up()
}

pub fn touch_pixel(tab: BrowserTab, target: Str, x: F64, y: F64) {
  tab.finger_down(target, x, y)
  tab.finger_up()
}

// The rest take a place on the packet. A tap is by the mouse, and a touch by a finger.
pub fn tap_at(tab: BrowserTab, x: F64, y: F64) {
  (left, top) = on_bench(tab, x, y)
  click_pixel(tab, css("#bench"), left, top)
}

pub fn touch_at(tab: BrowserTab, x: F64, y: F64) {
  (left, top) = on_bench(tab, x, y)
  touch_pixel(tab, css("#bench"), left, top)
}

pub fn hold_at(tab: BrowserTab, x: F64, y: F64) {
  point_to(tab, x, y)
  tab.pointer_down()
}

// The button stays down until `pointer_up`.
pub fn start_drag(tab: BrowserTab, from: (F64, F64), to: (F64, F64)) {
  hold_at(tab, from.0, from.1)
  point_to(tab, to.0, to.1)
}

// The finger stays down until `finger_up`.
pub fn rest_finger_at(tab: BrowserTab, x: F64, y: F64, finger: Int = 1) {
  (left, top) = on_bench(tab, x, y)
  tab.finger_down(css("#bench"), left, top, finger: finger)
}

// Scrolls the page to this many pixels from its top.
pub fn scroll_to(tab: BrowserTab, y: F64) {
  tab.scroll_by(css("h1"), 0.0, -9999.0)
  if y > 0.0 { tab.scroll_by(css("h1"), 0.0, y) }
}

pub fn opened_color(tab: BrowserTab, x: F64, y: F64) -> TestColor {
  box = tab.bounding_box(css("#opened"))
  scale = min((box.width - 24.0) / 240.0, (box.height - 24.0) / 180.0)
  tab.color_at(
    css("#opened"),
    box.width / 2.0 + (x - 120.0) * scale,
    box.height / 2.0 + (y - 90.0) * scale,
  )
}

// What the open sheet shows at a place: "hole", the name of a mark, or that of its tissue.
pub fn opened_at(tab: BrowserTab, x: F64, y: F64) -> Text { mark_of(opened_color(tab, x, y)) }

// The same, between two petals of the daisy that the first visit's cut would drop.
pub fn opened_at_daisy(tab: BrowserTab) -> Text { opened_at(tab, 143.0, 105.5) }

pub fn mark_of(pixel: TestColor) -> Text {
  if pixel.a == 0 { return "hole" }
  if (pixel.r, pixel.g, pixel.b) == (223, 230, 245) { return "blade" }
  if (pixel.r, pixel.g, pixel.b) == (255, 255, 255) { return "old neck" }

  // Thin paper is painted in overlapping strokes, and their blend is rounded.
  if (pixel.r - 31).abs() + (pixel.g - 61).abs() + 255 - pixel.b <= 3 { return "new neck" }

  // Both colors of the stripes, and so any blend of them, have about 90 more red than green.
  if 78 <= pixel.r - pixel.g <= 102 { "dropping" } else { tissue_of(pixel) }
}

pub fn take_chisel(tab: BrowserTab, shape: Str, length: Int, angle: Int = 0) {
  tab.click(shape)
  tab.type(role(:field, "Size"), "{length}")
  tab.type(role(:field, "Turn"), "{angle}")
}

// On a new blank sheet, which is purple, flat, with upright words at (120, 90).
pub fn aim_words(tab: BrowserTab, typed: Str, style: Str, size: Int) {
  new_banner(tab, "Blank sheet")
  tab.click("Flat")
  take_chisel(tab, "Words", 12)
  tap_at(tab, 120.0, 90.0)
  tab.type("Your words", typed)
  tab.click(style)
  tab.type(role(:field, "Size"), "{size}")
}

pub fn settings(tab: BrowserTab) -> Text {
  tab.texts(css(".choices [aria-pressed=true], .reading")).join(", ")
}

pub fn saved_string(tab: BrowserTab) -> Garland {
  json.try_decode<Garland>(tab.stored(:local, "garland") else "") else panic("nothing is saved")
}

pub fn saved_paper(tab: BrowserTab) -> Mask { saved_string(tab).chosen().sheet().paper }

pub fn findings(tab: BrowserTab) -> List<Text> { tab.texts(css(".finding")) }

pub fn new_banner(tab: BrowserTab, design: Str) {
  tab.click("New banner")
  tab.click(design)
}

// The colors of the banners on the rack, from left to right.
pub fn order(tab: BrowserTab) -> Text {
  names = List.filled_by(
    tab.count(css(".thumbnail")),
    i => tab.name_of(css(".rack li:nth-of-type({i + 1}) .thumbnail")),
  )
  names.join(" ").replace(" banner", "")
}

pub fn picture_of(tab: BrowserTab, color: Str) -> Text? {
  tab.attribute(css(".thumbnail[aria-label='{color} banner'] path"), "d")
}

pub fn chosen(tab: BrowserTab) -> Text { tab.name_of(css(".thumbnail[aria-pressed=true]")) }

pub fn notices(tab: BrowserTab) -> List<Text> {
  tab.texts(css(".toast")).map(text => text.replace(" ×", ""))
}

pub fn reload(tab: BrowserTab) {
  tab.reload()
  wait(300ms)
}

pub fn take_down(tab: BrowserTab) {
  tab.click("Take this banner down")
  tab.click("Take it down")
}

// This cut leaves 16 necks among 260 older ones, and is offered one bridge.
pub fn aim_at_marigold(tab: BrowserTab) {
  take_chisel(tab, "Crescent", 30, angle: 40)
  tap_at(tab, 85.0, 75.0)
  tab.type(role(:field, "Under"), "5")
  new_banner(tab, "Marigold")
}

// Four slits come up from the bottom, and a level cut is aimed across the whole sheet at 160 mm.
pub fn aim_across_fringe() -> BrowserTab {
  tab = open_page()
  new_banner(tab, "Blank sheet")
  tab.click("Pleats")
  take_chisel(tab, "Straight", 80)
  tap_at(tab, 30.0, 180.0)
  tab.click("Cut")
  tab.type(role(:field, "Turn"), "90")
  tap_at(tab, 30.0, 159.0)
  tab
}
