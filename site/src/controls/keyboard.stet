// Turns the keys that are pressed on the stage into strokes and moves of the camera. The shortcuts
// that work anywhere are in commands.stet.
import browser
import extra/gestures { Motion }
import ../studio
import ../tools { Position }
import ./pointers
import ./viewport { can_use_tool, in_view, position_at }

// How many pixels an arrow key moves the cursor.
const key_step = 12.0

// While the keyboard has the tool down, only the keyboard moves the cursor.
pub live holds_tool = not pointers.have_tool() and studio.is_tool_down()

// The arrows move the cursor, and Space or Enter puts the tool down and picks it up again.
pub fn key_down(event: KeyEvent) {
  if event.ctrl or event.meta or event.alt or pointers.have_tool() { return }
  match event.key {
    "ArrowLeft" => nudge(-key_step, 0.0)
    "ArrowRight" => nudge(key_step, 0.0)
    "ArrowUp" => nudge(0.0, -key_step)
    "ArrowDown" => nudge(0.0, key_step)
    " " | "Enter" => if not event.repeat { toggle_tool() }
    else => {
      motion = gestures.key(event, viewport.camera.width, viewport.camera.height) else return
      viewport.follow(motion)
    }
  }

  event.prevent_default()
}

// A stroke from the keyboard ends if the focus moves on. Going to another tab doesn't move it.
pub fn blur() {
  keeps_focus = document.active_element?.matches(".stage") else false
  if @holds_tool and not keeps_focus { studio.keep_stroke() }
}

fn cursor_or_middle() -> Position {
  viewport.cursor else position_at(viewport.camera.width / 2.0, viewport.camera.height / 2.0)
}

// At the edge of the stage, the picture moves under the cursor.
fn nudge(across: F64, down: F64) {
  (from, camera) = (cursor_or_middle(), viewport.camera)
  (x, y) = camera.pixel_of(from.x, from.y)
  (to_x, to_y) = ((x + across).clamp(0.0, camera.width), (y + down).clamp(0.0, camera.height))
  viewport.follow(Motion { x, y, dx: to_x - x - across, dy: to_y - y - down })
  to = position_at(to_x, to_y)
  viewport.place_cursor(to)
  studio.drag(to, in_view())
}

fn toggle_tool() {
  at = cursor_or_middle()
  viewport.place_cursor(at)
  if studio.is_tool_down() {
    studio.lift_and_keep_stroke(at, in_view())
  } else if can_use_tool(at) {
    studio.begin_stroke(at, in_view())

    // Tending a tree is a click, with nothing to drag.
    if studio.tool == :tree or at.is_in_sky() { studio.lift_and_keep_stroke(at, in_view()) }
  }
}
