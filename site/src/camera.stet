// Which part of the picture the window shows.
import ./rules/ground

const picture_width = F64(ground.width)
const picture_height = F64(ground.height)

// The stage is `width` by `height` pixels. The picture's top left corner is drawn at (`x`, `y`),
// and each of its units takes `scale` pixels.
pub data Camera { width: F64, height: F64, x: F64 = 0.0, y: F64 = 0.0, scale: F64 = 1.0 }

// Fills a stage of this size with the picture, keeping its top and its middle in view.
pub fn Camera.filling(width: F64, height: F64) -> Camera {
  scale = max(width / picture_width, height / picture_height)
  Camera { width, height, x: (width - picture_width * scale) / 2.0, scale }
}

// The position in the picture that's under this pixel of the stage.
pub fn Camera.position_under(self, x: F64, y: F64) -> (F64, F64) {
  ((x - @x) / @scale, (y - @y) / @scale)
}

pub fn Camera.pixel_of(self, x: F64, y: F64) -> (F64, F64) { (@x + x * @scale, @y + y * @scale) }

test "a wide stage shows the whole width, and a tall one the whole height" {
  expect Camera.filling(800.0, 400.0).position_under(800.0, 400.0) == (1600.0, 800.0)
  expect Camera.filling(200.0, 480.0).position_under(0.0, 480.0) == (600.0, 960.0)
}
