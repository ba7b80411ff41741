// Follows a pointer on the bench. Only one holds the chisel at a time.
import ./aim
import ./blow
import ./bridges
import ./double_press
import ./draw/framing { Framing }
import ./grip { Grip, Part }
import ./motion
import ./preview
import ./rules/grid { Cell }
import ./rules/point { Point }

// A press that strays fewer pixels than this is still a tap.
const tap_slack = 4.0

const wheel_reach = 45.0
const wheel_pixels_per_degree = 20.0

// A tap acts when it's lifted, and a rest doesn't. A jump brings the chisel to bare paper. Each
// becomes a drag if it strays.
type Gesture = tap | rest | jump | drag

// `gaps` are the bridges that had been left when the pointer went down.
data Hold { pointer: Int, grasp: Grip, gesture: Gesture, gaps: List<Cell> }

var held: Hold? = none
pub var part_under = Part.paper

fn place_of(event: PointerEvent, frame: Framing) -> Point {
  frame.to_paper(Point(event.x, event.y))
}

pub fn press(event: PointerEvent, frame: Framing) {
  if event.button != 0 or (@held is some(other) and other.pointer != event.id) { return }
  grasp = Grip(aim.tool, preview.offers, place_of(event, frame), frame)
  is_double = double_press.judge_on_bench(event)
  gesture: Gesture = if is_double { :rest } else if grasp.part is :paper { :jump } else { :tap }
  @held = Hold { pointer: event.id, grasp, gesture, gaps: bridges.gaps }
  move(event, frame)
}

pub fn move(event: PointerEvent, frame: Framing) {
  at = place_of(event, frame)
  hold = @held else {
    @part_under = grip.part_at(aim.tool, preview.offers, at, frame)
    return
  }

  if hold.pointer != event.id { return }
  strays = at.distance_to(hold.grasp.pressed_at) * frame.scale > tap_slack
  if strays { @held = Hold { ..hold, gesture: :drag } }
  if strays or hold.gesture is :jump | :drag {
    motion.note_drag()
    aim.place(hold.grasp.dragged_to(aim.tool, at, aim.folding, frame))
  }
}

pub fn lift(event: PointerEvent, frame: Framing) {
  hold = @held else return
  if hold.pointer != event.id { return }
  let_go()
  if hold.gesture is not :tap { return }
  if grip.offer_at(preview.offers, hold.grasp.pressed_at, frame) is some(offer) {
    bridges.leave([offer])
  } else if hold.grasp.part is :blade {
    blow.strike(event.time_stamp)
  }
}

// Whoever uses a key or the wheel during a press is still aiming, so letting go mustn't cut.
pub fn call_off_tap() {
  if @held is some(hold) and hold.gesture is :tap { @held = Hold { ..hold, gesture: :rest } }
}

// Two fingers are no tap, on the chisel or on bare paper. A drag goes on.
pub fn meet_second_finger() {
  call_off_tap()
  if @held is some(hold) and hold.gesture is :jump {
    cancel()
    bridges.restore(hold.gaps)
  }
}

// The wheel turns the chisel if the pointer is near it, and otherwise scrolls the page.
pub fn roll(event: PointerEvent, frame: Framing) {
  beyond_tip = aim.tool.distance_beyond(place_of(event, frame))
  if event.ctrl or beyond_tip * frame.scale > wheel_reach { return }
  event.prevent_default()
  call_off_tap()
  degrees = (event.dy.abs() / wheel_pixels_per_degree).ceil().copysign(event.dy)
  aim.place(aim.pose.turned_by(degrees.to_int_clamped(-45, 45)))
}

// Puts the chisel back where it was picked up.
pub fn cancel() {
  if @held is some(hold) { aim.put_back(hold.grasp.before) }
  let_go()
}

fn let_go() {
  @held = none
  motion.come_to_rest()
}
