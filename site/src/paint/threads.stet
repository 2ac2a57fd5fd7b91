// Paints the threads: hairs that add up to soft shading where they crowd, and glowing cords.
import browser
import ../growth/watering { Gain }
import ../rules/web { Web, hair_strength, most_strength }
import ./curves { Curve, Curves }
import ./pen { Pen, mix }

// There are thousands of threads, so they're sorted into grades that are each painted at once.
const hair_grades = 12
const cord_grades = 24

// Paints the hairs that were thrown by the knots from `first` on.
pub fn paint_hairs(pen: Pen, web: Web, curves: Curves, first: Int = 0) {
  var grades = List.filled(hair_grades, List<Curve>())
  for thread, strength in web.threads {
    if strength > hair_strength or thread.later < first { continue }
    grades[(strength - 1) * hair_grades / hair_strength].push(curves.along(web, thread, strength))
  }

  stroke_hairs(pen, grades)
}

// Paints just what watering has added to each hair, so that one which was there isn't doubled.
pub fn paint_gains(pen: Pen, web: Web, curves: Curves, gains: [Gain]) {
  var grades = List.filled(hair_grades, List<Curve>())
  for gain in gains {
    grade = (gain.strength - 1) * hair_grades / hair_strength
    if grade > 0 {
      grades[grade].push(curves.along(web, gain.thread, gain.strength))
    }
  }

  stroke_hairs(pen, grades)
}

fn stroke_hairs(pen: Pen, grades: [List<Curve>]) {
  pen.line_width = 0.6
  for grade, hairs in grades {
    pen.stroke_style = "rgb(200 226 230 / {0.05 + 0.043 * F64(grade)})"
    stroke_all(pen, hairs)
  }
}

pub fn paint_cords(pen: Pen, web: Web, curves: Curves) {
  var grades = List.filled(cord_grades, List<Curve>())
  for thread, strength in web.threads {
    if strength <= hair_strength { continue }
    share = F64(strength - hair_strength) / F64(most_strength - hair_strength)
    grade = (share.sqrt() * F64(cord_grades)).to_int_clamped(0, cord_grades - 1)
    grades[grade].push(curves.along(web, thread, strength))
  }

  // All the glow goes down first, so that it never dulls a cord.
  for grade, cords in grades {
    pen.stroke_style = "rgb(255 176 70 / {0.02 + 0.06 * share_of(grade)})"
    for spread in [14.0, 6.0] {
      pen.line_width = width_of(grade) + spread * (0.4 + share_of(grade))
      stroke_all(pen, cords)
    }
  }

  for grade, cords in grades {
    share = share_of(grade)
    (hue, lightness, opacity) =
      (mix(50.0, 38.0, share), mix(86.0, 68.0, share), min(0.55 + share, 1.0))
    pen.stroke_style = "hsl({hue} 90% {lightness}% / {opacity})"
    pen.line_width = width_of(grade)
    stroke_all(pen, cords)
  }
}

fn share_of(grade: Int) -> F64 { F64(grade) / F64(cord_grades - 1) }
fn width_of(grade: Int) -> F64 { mix(0.7, 7.0, share_of(grade).pow(1.25)) }

fn stroke_all(pen: Pen, curves: [Curve]) {
  pen.begin_path()
  for curve in curves {
    pen.move_to(curve.from.x, curve.from.y)
    pen.bezier_curve_to(
      curve.first.0, curve.first.1, curve.second.0, curve.second.1, curve.to.x, curve.to.y,
    )
  }

  pen.stroke()
}
