// Turns the mouse, pens and fingers into strokes and moves of the camera. A mouse counts as a pen.
// The picture hears an event first, if it's there, and the page then hears every one.
import extra/gestures
import ../studio
import ./clicks
import ./keyboard
import ./viewport { can_use_tool, in_view, position_at }

// A second finger that lands this soon after the first means that a pinch was meant all along.
const pinch_milliseconds = 300.0

// A pointer that's down. There's never a `finger` while there's a pen of either kind.
type Contact =
  | finger          // It's on the picture, and is followed.
  | resting_finger  // It has shared the picture with a pen, and is ignored until it lifts.
  | pen             // It pressed on the stage, and is followed.
  | idle_pen        // It pressed elsewhere, or while another pen had the tool.

// What the pointers that are followed are doing.
type Job =
  | move_camera                 // This is also the job while there are none.
  | touch_overlay(finger: Int)  // A lone finger may tap a button, and pans only with Move.
  | use_tool(press: PointerEvent, has_dragged: Bool)
  | pinch(first_finger: Int)  // It was using the tool, and has it until it lifts.

var down = Map<Int, Contact>()
var job = Job.move_camera

// This only works out how the pointers that are followed have moved.
var motions = gestures.Pointers.new()

// The id of the pointer that has the tool.
fn holder() -> Int? {
  match @job {
    :use_tool(press, _) => press.id
    :pinch(first_finger) => first_finger
    :move_camera | :touch_overlay(_) => none
  }
}

pub fn have_tool() -> Bool { holder() is not none }

// A second use of `Map.count` would make Chromium slower at counting the cords, at each move.
fn count_of(kind: Contact) -> Int {
  var count = 0
  for _, contact in @down {
    if contact == kind { count += 1 }
  }

  count
}

pub fn picture_down(event: PointerEvent, is_on_overlay: Bool = false) {
  clicks.forget_tap()
  if not admit(event) { return }
  @motions.press(event)
  if holder() is some(id) and id != event.id {
    begin_pinch(event)
  } else {
    begin_job(event, is_on_overlay)
  }
}

// Notes a press on the picture, and returns whether it's to be followed.
fn admit(event: PointerEvent) -> Bool {
  if event.touch {
    is_resting = count_of(:pen) + count_of(:idle_pen) > 0
    @down[event.id] = if is_resting { :resting_finger } else { :finger }
    return not is_resting
  }

  take_over_from_fingers()
  if holder() is some(id) and id != event.id { return false }
  @down[event.id] = :pen
  true
}

fn take_over_from_fingers() {
  if count_of(:finger) == 0 { return }
  clicks.forget_tap()
  if have_tool() { studio.give_up_stroke() }
  @job = :move_camera
  @motions = gestures.Pointers.new()
  for _, edit contact in @down {
    if contact == :finger { contact = :resting_finger }
  }
}

// Only a pointer that's alone can use the tool or a button. A pen doesn't mind a resting hand.
fn begin_job(event: PointerEvent, is_on_overlay: Bool) {
  is_alone = if event.touch { @down.size == 1 } else { count_of(:pen) == 1 }
  at = position_at(event.x, event.y)
  if is_alone and is_on_overlay {
    @job = :touch_overlay(event.id)
    clicks.begin_tap(event)
  } else if is_alone and event.button == 0 and can_use_tool(at) {
    @job = :use_tool(event, false)
    studio.begin_stroke(at, in_view())
  } else {
    @job = :move_camera
  }
}

// What the first finger did is taken back, unless it was a stroke. Even then it isn't kept until
// that finger lifts, since a pen may yet show that both were part of a hand.
fn begin_pinch(second: PointerEvent) {
  :use_tool(first, has_dragged) = @job else return
  was_stroke = has_dragged and second.time_stamp - first.time_stamp >= pinch_milliseconds
  @job = :pinch(first.id)
  if was_stroke { studio.set_stroke_aside() } else { studio.give_up_stroke() }
}

pub fn picture_move(event: PointerEvent) {
  if event.touch and @down.get(event.id) != :finger { return }
  at = position_at(event.x, event.y)
  if not keyboard.holds_tool { viewport.place_cursor(at) }
  motion = @motions.move(event)
  match @job {
    :use_tool(press, _) => if press.id == event.id {
      if motion is not none { @job = :use_tool(press, true) }
      studio.drag(at, in_view())
    }
    :touch_overlay(_) if studio.tool != :move => {}
    else => if motion is some(step) {
      clicks.forget_tap()
      viewport.follow(step)
    }
  }
}

// Only a release that the picture hears lifts the tool, which is what places a stone or a tree.
pub fn picture_up(event: PointerEvent) {
  if holder() != event.id { return }
  @job = :move_camera
  studio.lift_and_keep_stroke(position_at(event.x, event.y), in_view())
}

pub fn picture_leave() {
  if not keyboard.holds_tool { viewport.place_cursor(none) }
}

pub fn wheel(event: PointerEvent) {
  event.prevent_default()
  if not studio.is_tool_down() { viewport.follow(gestures.wheel(event)) }
}

// Notes a pen that the picture hasn't admitted. A right click isn't counted as down, since its
// release can be lost to its menu.
pub fn page_down(event: PointerEvent) {
  clicks.note_pointer(event)
  if event.touch or @down.get(event.id) == :pen { return }
  take_over_from_fingers()
  if event.pen or event.button == 0 { @down[event.id] = :idle_pen }
}

// Forgets a pointer that has been lifted or canceled. That's done here because the picture doesn't
// hear the release of a finger whose tag has gone from under it. If the pointer still has the tool,
// its stroke was cut short, and is kept as far as it got.
pub fn page_end(event: PointerEvent) {
  clicks.note_pointer(event)
  _ = @down.swap_remove(event.id)
  @motions.cancel(event)
  had_tool = holder() == event.id
  if had_tool or @job == :touch_overlay(event.id) { @job = :move_camera }
  if had_tool { studio.keep_stroke() }
}

// A mouse that leaves the window may be let go out there, where only the stage would hear of it.
pub fn page_leave(event: PointerEvent) {
  if @down.get(event.id) == :idle_pen { _ = @down.swap_remove(event.id) }
}
