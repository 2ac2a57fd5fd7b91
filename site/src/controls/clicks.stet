// A browser makes a click of any brief touch, on whatever is under it once it has lifted. This
// tells a tap that was meant for a button on the picture from such a stray click.
import browser

// Whether the latest pointer to press or lift was a finger. Not every browser's click says so.
var was_finger = false

// The button that the latest touch began on, if that touch has been alone and has moved nothing.
// It outlasts the touch, since the click comes afterward.
var tapped: Element? = none

pub fn note_pointer(event: PointerEvent) { @was_finger = event.touch }

pub fn begin_tap(event: PointerEvent) {
  if browser.event_of(event.handle) is some(touch) { @tapped = button_of(touch) }
}

pub fn forget_tap() { @tapped = none }

pub fn is_stray(event: MouseEvent) -> Bool {
  is_from_keys = event.detail == 0
  is_tap = @tapped is some(button) and button.is_same_node(button_of(event))
  @was_finger and not is_from_keys and not is_tap
}

fn button_of(event: Event) -> Element? {
  target = try event.target?.as<Element>()
  target.closest("button")
}
