// Paints the threads: hairs that add up to soft shading where they crowd, and glowing cords.
import browser
import ../growth/spinning { fresh_strength }
import ../rules/web { Web, most_strength }
import ./curves { Curve, Curves }
import ./pen { Pen, mix }

// There are thousands of threads, so they're sorted into grades that are each painted at once.
const hair_grades = 12
const cord_grades = 24

pub fn paint_hairs(pen: Pen, web: Web, curves: Curves) {
  var grades = List.filled(hair_grades, List<Curve>())
  for thread, strength in web.threads {
    if strength > fresh_strength { continue }
    grades[(strength - 1) * hair_grades / fresh_strength].push(curves.along(web, thread, strength))
  }

  pen.line_width = 0.6
  for grade, hairs in grades {
    pen.stroke_style = "rgb(208 226 228 / {0.025 + 0.03 * F64(grade)})"
    stroke_all(pen, hairs)
  }
}

pub fn paint_cords(pen: Pen, web: Web, curves: Curves) {
  var grades = List.filled(cord_grades, List<Curve>())
  for thread, strength in web.threads {
    if strength <= fresh_strength { continue }
    share = F64(strength - fresh_strength) / F64(most_strength - fresh_strength)
    grade = (share.sqrt() * F64(cord_grades)).to_int_clamped(0, cord_grades - 1)
    grades[grade].push(curves.along(web, thread, strength))
  }

  // All the glow goes down first, so that it never dulls a cord.
  for grade, cords in grades {
    pen.stroke_style = "rgb(255 176 70 / {0.012 + 0.05 * share_of(grade)})"
    for spread in [14.0, 6.0] {
      pen.line_width = width_of(grade) + spread * (0.4 + share_of(grade))
      stroke_all(pen, cords)
    }
  }

  for grade, cords in grades {
    share = share_of(grade)
    pen.stroke_style =
      "hsl({mix(50.0, 42.0, share)} {mix(45.0, 130.0, share)}% 82% / {mix(0.42, 1.6, share)})"
    pen.line_width = width_of(grade)
    stroke_all(pen, cords)
  }
}

fn share_of(grade: Int) -> F64 { F64(grade) / F64(cord_grades - 1) }
fn width_of(grade: Int) -> F64 { mix(0.75, 7.0, share_of(grade).pow(1.6)) }

fn stroke_all(pen: Pen, curves: [Curve]) {
  pen.begin_path()
  for curve in curves {
    pen.move_to(curve.from.x, curve.from.y)
    pen.bezier_curve_to(
      curve.first.0, curve.first.1, curve.second.0, curve.second.1, curve.to.x, curve.to.y,
    )
  }

  pen.stroke()
}
