// How a pointer holds the tool, and where a drag takes it. Points are in millimeters.
import ./draw/framing { Framing }
import ./rules/bridge { Bridge }
import ./rules/fold { Fold }
import ./rules/point { Point }
import ./rules/polygon { cells_inside }
import ./rules/tool { Pose, Tool }

// These are in pixels.
const knob_reach = 18.0
const knob_clearance = 30.0
const hub_reach = 14.0
const blade_reach = 5.0
const crease_pull = 5.0

const degrees_per_notch = 5.0

// The blade includes the hub at the tool's middle. A press on the paper brings the tool there.
pub type Part = blade | turn_knob | size_knob | bridge | paper

// `before` is the tool as it was when the pointer went down.
pub data Grip { part: Part, pressed_at: Point, before: Tool }

pub fn Grip.new(tool: Tool, offers: [Bridge], at: Point, frame: Framing) -> Grip {
  Grip { part: part_at(tool, offers, at, frame), pressed_at: at, before: tool }
}

pub fn turn_knob(tool: Tool, frame: Framing) -> Point { knob(tool, frame, -1.0) }
pub fn size_knob(tool: Tool, frame: Framing) -> Point { knob(tool, frame, 1.0) }

// A knob is just past one end of the blade, but never leaves the canvas.
fn knob(tool: Tool, frame: Framing, end: F64) -> Point {
  reach = tool.half_height() + knob_clearance * frame.pixel()
  at = tool.pose().at.plus(Point(0.0, end * reach).turned(tool.pose().radians()))
  inset = Point(hub_reach, hub_reach)
  at.clamp(frame.to_paper(inset), frame.to_paper(frame.canvas_size.minus(inset)))
}

// A bridge is tapped by its number, which is drawn on top, or by its paper.
pub fn offer_at(offers: [Bridge], at: Point, frame: Framing) -> Bridge? {
  numbered = try offers.min_by(offer => at.distance_to(offer.middle()))
  if at.distance_to(numbered.middle()) * frame.scale < hub_reach { return numbered }
  nearest = try offers.min_by(offer => distance_to_gap(offer, at))
  if distance_to_gap(nearest, at) * frame.scale < blade_reach { nearest } else { none }
}

fn distance_to_gap(offer: Bridge, at: Point) -> F64 {
  offer.gap.map(place => at.distance_to(point.center_of(place))).min()
    else panic("a bridge that saves paper has a gap")
}

pub fn part_at(tool: Tool, offers: [Bridge], at: Point, frame: Framing) -> Part {
  is_on_hub = at.distance_to(tool.pose().at) * frame.scale < hub_reach
  if not is_on_hub {
    if at.distance_to(turn_knob(tool, frame)) * frame.scale < knob_reach { return :turn_knob }
    if at.distance_to(size_knob(tool, frame)) * frame.scale < knob_reach { return :size_knob }
  }

  if offer_at(offers, at, frame) is not none { return :bridge }
  if is_on_hub or is_on_blade(tool, at, frame) { :blade } else { :paper }
}

// A chisel is held by its steel, and words anywhere in their box.
fn is_on_blade(tool: Tool, at: Point, frame: Framing) -> Bool {
  match tool {
    :chisel(held) => {
      edge = held.outline()
      steel = edge + cells_inside(edge).map(point.center_of)
      steel.any(place => at.distance_to(place) * frame.scale < blade_reach)
    }
    :words(_) => tool.distance_beyond(at) * frame.scale < blade_reach
  }
}

// A drag changes one thing about the tool, so the keys or the wheel can change another meanwhile.
pub fn Grip.dragged_to(self, tool: Tool, to: Point, way: Fold, frame: Framing) -> Pose {
  start = @before.pose()
  (was, now) = (@pressed_at.minus(start.at), to.minus(start.at))
  match @part {
    :paper => Pose { ..tool.pose(), at: snapped(to, way, frame) }
    :blade | :bridge => Pose { ..tool.pose(), at: snapped(to.minus(was), way, frame) }
    :size_knob => {
      // The knob stays under the pointer, however many lines tall the words are.
      growth = 2.0 * (now.length() - was.length()) / tool.height_in_lengths()
      tool.sized_to(start.length + growth.round().to_int_clamped())
    }
    :turn_knob => {
      degrees = F64(start.angle) + (now.direction() - was.direction()).to_degrees()
      notched = (degrees / degrees_per_notch).round() * degrees_per_notch
      Pose { ..tool.pose(), angle: notched.to_int_clamped().floor_mod(360) }
    }
  }
}

// The packet's corners and sides pull the tool onto them, since a shape that's centered on a fold
// opens out whole.
fn snapped(at: Point, way: Fold, frame: Framing) -> Point {
  corners = way.corners()
  on_sides = List.filled_by(4, i => at.nearest_between(corners[i], corners[(i + 1) % 4]))
  pulled = (corners + on_sides).first_where(
    near => at.distance_to(near) * frame.scale < crease_pull
  ) else at
  Point((pulled.x * 2.0).round() / 2.0, (pulled.y * 2.0).round() / 2.0)
}
