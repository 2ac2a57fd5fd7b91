// Turns the mouse, pens and fingers into strokes and moves of the camera.
import browser
import extra/gestures
import ../studio
import ./keyboard
import ./viewport { can_use_tool, in_view, position_at }

// A second finger that lands this soon after the first means that a pinch was meant all along.
const pinch_milliseconds = 300.0

var pointers = gestures.Pointers.new()

// The presses that `pointers` is following. Either all of them are fingers, or none is. Any other
// finger is part of a resting hand, and is ignored until it lifts.
var followed = List<PointerEvent>()

// The ids of all the fingers on the picture, followed or not, and of each pen or mouse that's down
// anywhere on the page.
var fingers = Set<Int>()
var pens = Set<Int>()

// Whether the latest pointer to press or lift was a finger. Not every browser's click says so.
var was_finger = false

// The button that the latest touch began on, if that touch has been alone and has moved nothing.
var tapped: Element? = none

// The press that's using the tool. Any other pointer that's down moves the camera.
var holder: PointerEvent? = none

// Whether the holder has gone farther than a tap does.
var has_dragged = false

// Whether the only finger that's down landed on the overlay. It can pan only with the Move tool.
var is_lone_on_overlay = false

// Once a second finger has joined the holder, both move the camera.
var is_pinching = false

pub fn have_tool() -> Bool { @holder is not none }

// Hears each press anywhere on the page. A right click's release can be lost to its menu.
pub fn page_down(event: PointerEvent) {
  @was_finger = event.touch
  if event.pen or (not event.touch and event.button == 0) { @pens.add(event.id) }
  take_over(event)
}

pub fn page_up(event: PointerEvent) {
  @was_finger = event.touch
  _ = @fingers.swap_remove(event.id)
  page_leave(event)

  // The picture doesn't hear the release of a finger whose tag has gone from under it.
  pointer_cancel(event)
}

// A mouse that leaves the window may be let go out there.
pub fn page_leave(event: PointerEvent) { _ = @pens.swap_remove(event.id) }

// A browser makes a click of any brief touch, on whatever is under it once it has lifted.
pub fn is_stray_click(event: MouseEvent) -> Bool {
  is_from_keys = event.detail == 0
  is_tap = @tapped is some(button) and button.is_same_node(button_of(event))
  @was_finger and not is_from_keys and not is_tap
}

fn button_of(event: Event) -> Element? {
  target = try event.target?.as<Element>()
  target.closest("button")
}

// A pen or a mouse takes over from the fingers on the picture.
fn take_over(event: PointerEvent) {
  if event.touch or not @followed.any(press => press.touch) { return }
  @tapped = none
  if @holder.take() is not none { studio.abandon() }
  @pointers = gestures.Pointers.new()
  @followed.clear()
}

pub fn pointer_down(event: PointerEvent, is_on_overlay: Bool = false) {
  @tapped = none
  if event.touch {
    @fingers.add(event.id)
    if @pens.size > 0 or @followed.any(press => not press.touch) { return }
  }

  take_over(event)
  if @holder is some(first) and first.id != event.id {
    if not first.touch { return }
    @is_pinching = true
    if not @has_dragged or event.time_stamp - first.time_stamp < pinch_milliseconds {
      studio.abandon()
    } else {
      studio.suspend()
    }
  } else {
    @holder = none
  }

  @pointers.press(event)
  @followed.push(event)
  at = position_at(event.x, event.y)
  is_alone = @pointers.count() == 1 and (not event.touch or @fingers.size == 1)
  @is_lone_on_overlay = is_alone and is_on_overlay
  if @is_lone_on_overlay and browser.event_of(event.handle) is some(touch) {
    @tapped = button_of(touch)
  }

  if is_alone and not is_on_overlay and event.button == 0 and can_use_tool(at) {
    @holder = event
    @has_dragged = false
    @is_pinching = false
    studio.press(at, in_view())
  }
}

pub fn pointer_move(event: PointerEvent) {
  if event.touch and not @followed.any(press => press.id == event.id) { return }
  at = position_at(event.x, event.y)
  if not keyboard.holds_tool { viewport.place_cursor(at) }
  motion = @pointers.move(event)
  if @holder is some(held) and not @is_pinching {
    if motion is not none { @has_dragged = true }
    if held.id == event.id { studio.drag(at, in_view()) }
  } else if motion is some(step) and (studio.tool == :move or not @is_lone_on_overlay) {
    @tapped = none
    viewport.follow(step)
  }
}

pub fn pointer_up(event: PointerEvent) {
  @pointers.lift(event)
  @followed.retain(press => press.id != event.id)
  if @holder?.id != event.id { return }
  @holder = none
  studio.release(is_on_stage: in_view().has(position_at(event.x, event.y)))
}

pub fn pointer_cancel(event: PointerEvent) {
  @pointers.cancel(event)
  @followed.retain(press => press.id != event.id)
  if @holder?.id != event.id { return }
  @holder = none
  studio.interrupt()
}

pub fn pointer_leave() {
  if not keyboard.holds_tool { viewport.place_cursor(none) }
}

pub fn wheel(event: PointerEvent) {
  event.prevent_default()
  if studio.gesture is none { viewport.follow(gestures.wheel(event)) }
}
