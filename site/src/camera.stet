// Which part of the picture the window shows.
import extra/gestures { Motion }
import ./rules/ground

const picture_width = F64(ground.width)
const picture_height = F64(ground.height)

// How far in the camera zooms, compared with covering the stage.
const most_zoom = 4.0

// Until someone pans or zooms, the picture shows at least this far down.
const least_depth = 800.0

// A pan of fewer pixels than this is only an error of rounding.
const least_pan = 0.001

// How much of the picture is kept in view on each side of the subject. It fits a tree's crown.
const subject_room = 100.0

// The stage is `width` by `height` pixels. The picture's top left corner is drawn at (`x`, `y`),
// and each of its units takes `scale` pixels.
pub data Camera {
  width: F64,
  height: F64,
  x: F64 = 0.0,
  y: F64 = 0.0,
  scale: F64 = 1.0,
  is_moved: Bool = false,  // Whether someone has panned or zoomed it.
  subject: Int? = none,    // Until then, it keeps in view the tree that stands this far across.
}

// Fills as much of a stage of this size as it can, while it shows the picture from its top down to
// the least depth. It's as near to the middle as it can be while it shows the subject.
pub fn Camera.filling(width: F64, height: F64, subject: Int? = none) -> Camera {
  scale = min(covering_scale(width, height), height / least_depth)
  spare = width - picture_width * scale
  var x = spare / 2.0
  if subject is some(across) {
    (pixel, room) = (F64(across) * scale, min(subject_room * scale, width / 2.0))
    x = kept_in_view((x + pixel).clamp(room, width - room) - pixel, spare)
  }

  Camera { width, height, x, scale, subject }
}

// At this scale the picture just covers the stage.
fn covering_scale(width: F64, height: F64) -> F64 {
  max(width / picture_width, height / picture_height)
}

// At this scale the whole picture shows.
pub fn Camera.least_scale(self) -> F64 { min(@width / picture_width, @height / picture_height) }
pub fn Camera.most_scale(self) -> F64 { covering_scale(@width, @height) * most_zoom }

// Pans and zooms, but never so far that the picture leaves the stage.
pub fn Camera.follow(edit self, motion: Motion) {
  var place = gestures.Placement { x: @x, y: @y, scale: @scale }
  place.follow(motion, min_scale: @least_scale(), max_scale: @most_scale())
  x = kept_in_view(place.x, @width - picture_width * place.scale)
  y = kept_in_view(place.y, @height - picture_height * place.scale)
  if place.scale == @scale and (x - @x).hypot(y - @y) < least_pan { return }
  self = Camera { ..self, x, y, scale: place.scale, is_moved: true }
}

// Once it's been moved, it keeps its scale and the spot in its middle, as far as it can.
pub fn Camera.resized(self, width: F64, height: F64) -> Camera {
  filling = Camera.filling(width, height, subject: @subject)
  if not @is_moved { return filling }
  scale = @scale.clamp(filling.least_scale(), filling.most_scale())
  (across, down) = @position_under(@width / 2.0, @height / 2.0)
  x = kept_in_view(width / 2.0 - across * scale, width - picture_width * scale)
  y = kept_in_view(height / 2.0 - down * scale, height - picture_height * scale)
  Camera { ..self, width, height, x, y, scale }
}

// Each way, the picture covers the stage, or else is in the middle of it.
fn kept_in_view(offset: F64, spare: F64) -> F64 {
  if spare >= 0.0 { spare / 2.0 } else { offset.clamp(spare, 0.0) }
}

// The position in the picture that's under this pixel of the stage.
pub fn Camera.position_under(self, x: F64, y: F64) -> (F64, F64) {
  ((x - @x) / @scale, (y - @y) / @scale)
}

pub fn Camera.pixel_of(self, x: F64, y: F64) -> (F64, F64) { (@x + x * @scale, @y + y * @scale) }

test "a wide stage shows the whole width, and a tall one the whole height" {
  expect Camera.filling(800.0, 400.0).position_under(800.0, 400.0) == (1600.0, 800.0)
  expect Camera.filling(200.0, 480.0).position_under(0.0, 480.0) == (600.0, 960.0)
}

test "a very wide stage shows down to 800 between equal margins, and zooms in as far as any" {
  camera = Camera.filling(1200.0, 400.0, subject: each(none, some(65), some(1535)))
  expect camera.pixel_of(0.0, 0.0) == (200.0, 0.0)
  expect camera.pixel_of(1600.0, 800.0) == (1000.0, 400.0)
  expect camera.most_scale() == 3.0
}

type Pixels = Int where 1 <= it <= 4000

test "any stage shows down to 800, and has margins only if it shows no farther" (
  width: Pixels,
  height: Pixels,
  subject: ground.Across?,
) {
  camera = Camera.filling(F64(width), F64(height), subject: subject.map(x => Int(x)))
  (left, top) = camera.position_under(0.0, 0.0)
  (right, bottom) = camera.position_under(F64(width), F64(height))
  expect top == 0.0 and 799.999 < bottom < 960.001
  if width > 2 * height {
    expect bottom < 800.001 and (left + right - 1600.0).abs() < 0.001
  } else {
    expect left > -0.001 and right < 1600.001 and (right - left > 1599.999 or bottom > 959.999)
  }
}

test "zooming keeps what's under the pointer in place, and panning stops at the edge" {
  var camera = Camera.filling(800.0, 400.0)
  camera.follow(Motion { x: 200.0, y: 100.0, scale: 2.0 })
  expect camera.scale == 1.0 and camera.position_under(200.0, 100.0) == (400.0, 200.0)
  camera.follow(Motion { x: 0.0, y: 0.0, dx: 9000.0, dy: -9000.0 })
  expect camera.position_under(0.0, 400.0) == (0.0, 960.0)
}

test "zooming all the way out centers the whole picture" {
  var camera = Camera.filling(400.0, 640.0)
  camera.follow(Motion { x: 0.0, y: 0.0, scale: 0.0 })
  expect camera.pixel_of(0.0, 0.0) == (0.0, 200.0)
    and camera.pixel_of(1600.0, 960.0) == (400.0, 440.0)
}
