// The parts of the picture that never change: the sky, the hills, the soil and the grass.
import browser
import ../growth/noise { Dice }
import ../rules/ground
import ./pen { Pen, circle, downward }

const width = F64(ground.width)
const height = F64(ground.height)
const surface = F64(ground.surface)

pub fn paint(pen: Pen) {
  pen.fill_style = downward(pen, 0.0, surface, ["#7fb2c4", "#b9d5cf", "#f3e6c0"])
  pen.fill_rect(0, 0, width, surface)
  paint_band(pen, surface - 78.0, 26.0, surface, "#b9ccb4")
  paint_band(pen, surface - 46.0, 18.0, surface, "#a1bb9b")
  paint_band(pen, surface - 19.0, 9.0, surface, "#86a67e")
  paint_soil(pen)
  paint_grass(pen)
}

// Fills from a rolling line, which strays up to `swell` from `level`, down to `bottom`.
fn paint_band(pen: Pen, level: F64, swell: F64, bottom: F64, color: Str) {
  pen.fill_style = color
  pen.begin_path()
  pen.move_to(0, bottom)
  for step in 0..=ground.width by 10 {
    x = F64(step)
    roll = 0.65 * (x / 170.0 + level).sin() + 0.35 * (x / 67.0 + level * 1.7).sin()
    pen.line_to(x, level + swell * roll)
  }

  pen.line_to(width, bottom)
  pen.fill()
}

fn paint_soil(pen: Pen) {
  pen.fill_style = downward(pen, surface, height, ["#33231a", "#211714", "#181214", "#110e12"])
  pen.fill_rect(0, surface, width, height - surface)
  for depth in [34.0, 150.0, 310.0, 480.0] {
    paint_band(pen, surface + depth, 8.0 + depth / 22.0, height, "rgb(6 3 6 / 0.11)")
  }

  var dice = Dice(11)
  for color in ["rgb(214 170 120 / 0.05)", "rgb(214 180 140 / 0.09)", "rgb(0 0 0 / 0.2)"] {
    pen.fill_style = color
    pen.begin_path()
    for _ in 0..500 {
      circle(
        pen,
        dice.between(0.0, width),
        dice.between(surface + 4.0, height),
        dice.between(0.4, 1.9),
      )
    }

    pen.fill()
  }
}

fn paint_grass(pen: Pen) {
  var dice = Dice(12)
  for color in ["#6f9653", "#557d42", "#3f6335"] {
    pen.fill_style = color
    pen.begin_path()
    for _ in 0..520 {
      x = dice.between(0.0, width)
      pen.move_to(x - 1.6, surface)
      pen.line_to(x + dice.between(-4.0, 4.0), surface - dice.between(4.0, 13.0))
      pen.line_to(x + 1.6, surface)
    }

    pen.fill()
  }

  pen.fill_rect(0, surface - 3.0, width, 4)
}
