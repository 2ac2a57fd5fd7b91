// Paints each stone as a pebble that fits inside the circle that the rules use.
import browser
import math { tau }
import ../growth/noise { Dice }
import ../rules/ground { Stone }
import ./pen { Pen, circle }

const corner_count = 11

pub fn paint(pen: Pen, stone: Stone) {
  (x, y, radius) = (F64(stone.center.x), F64(stone.center.y), F64(stone.radius))
  var dice = Dice(stone.first_center().x * 1000 + stone.first_center().y)
  hue = dice.between(205.0, 250.0)
  shading = pen.create_radial_gradient(x - radius * 0.35, y - radius * 0.5, 0, x, y, radius * 1.15)
  shading.add_color_stop(0, "hsl({hue} 7% 43%)")
  shading.add_color_stop(0.6, "hsl({hue} 9% 28%)")
  shading.add_color_stop(1, "hsl({hue} 13% 16%)")
  pen.fill_style = shading
  trace_outline(pen, corners_of(stone, edit dice))
  pen.fill()

  for color in ["rgb(255 255 255 / 0.09)", "rgb(0 0 0 / 0.16)"] {
    pen.fill_style = color
    pen.begin_path()
    for _ in 0..Int(stone.radius) * stone.radius / 70 {
      (angle, distance) = (dice.between(0.0, tau), radius * 0.78 * dice.between(0.0, 1.0).sqrt())
      circle(pen, x + angle.cos() * distance, y + angle.sin() * distance, dice.between(0.4, 1.7))
    }

    pen.fill()
  }
}

// An uneven polygon.
fn corners_of(stone: Stone, edit dice: Dice) -> List<(F64, F64)> {
  (x, y, radius) = (F64(stone.center.x), F64(stone.center.y), F64(stone.radius) - 1.0)
  List.filled_by(corner_count, i => {
    angle = tau * (F64(i) + dice.between(-0.3, 0.3)) / F64(corner_count)
    distance = radius * dice.between(0.88, 1.0)
    (x + angle.cos() * distance, y + angle.sin() * distance)
  })
}

// Rounds off the corners, so the outline stays inside any circle that they're in.
fn trace_outline(pen: Pen, corners: [(F64, F64)]) {
  pen.begin_path()
  for i in 0..=corner_count {
    (corner, next) = (corners[i % corner_count], corners[(i + 1) % corner_count])
    (to_x, to_y) = ((corner.0 + next.0) / 2.0, (corner.1 + next.1) / 2.0)
    if i == 0 {
      pen.move_to(to_x, to_y)
    } else {
      pen.quadratic_curve_to(corner.0, corner.1, to_x, to_y)
    }
  }
}

test "a pebble nearly fills its circle, and leaves room for a hair that skims it" (
  stone: Stone,
  seed: u32,
) {
  var dice = Dice(seed)
  for (x, y) in corners_of(stone, edit dice) {
    distance = (x - F64(stone.center.x)).hypot(y - F64(stone.center.y))
    expect 0.8 * F64(stone.radius) < distance < F64(stone.radius) - 0.5
  }
}
