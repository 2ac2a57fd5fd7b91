// What the stage shows: the camera on the picture, and the cursor.
import extra/gestures { Motion }
import ../advice
import ../camera { Camera }
import ../studio
import ../tools { Area, Position }

// A drawing opens with the tree that its first hint names in view.
pub var camera = Camera.filling(1280.0, 720.0, subject: advice.cut_off_tree(studio.forest))

// Where the pointer is while it's over the stage, or where the arrow keys have moved it to.
pub var cursor: Position? = none

pub fn place_cursor(at: Position?) { @cursor = at }

pub fn follow(motion: Motion) { @camera.follow(motion) }

pub fn zoom(scale: F64) {
  follow(Motion { x: @camera.width / 2.0, y: @camera.height / 2.0, scale })
}

pub fn resize(width: F64, height: F64) { @camera = @camera.resized(width, height) }

pub fn frame_new_scene() {
  if @camera.is_moved { return }
  subject = advice.cut_off_tree(studio.forest)
  @camera = Camera.filling(@camera.width, @camera.height, subject: subject)
}

// The position in the picture that's under this pixel of the stage.
pub fn position_at(x: F64, y: F64) -> Position {
  (across, down) = @camera.position_under(x, y)
  Position { x: across, y: down }
}

// All that the stage covers, with any margins.
pub fn in_view() -> Area {
  (first, last) = (position_at(0.0, 0.0), position_at(@camera.width, @camera.height))
  Area { left: first.x, top: first.y, right: last.x, bottom: last.y }
}

pub fn can_use_tool(at: Position) -> Bool { studio.tool != :move and in_view().shows(at) }
