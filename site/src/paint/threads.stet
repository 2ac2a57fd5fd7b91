// Paints the threads as fine hairs, which add up to soft shading where they crowd.
import browser
import ../growth/noise
import ../growth/spinning { fresh_strength }
import ../rules/web { Thread, Web }
import ./pen { Pen }

// There are thousands of hairs, so they're sorted into a few shades that are each painted at once.
const shade_count = 10

pub fn paint(pen: Pen, web: Web) {
  var shades = List.filled(shade_count, List<Thread>())
  for thread, strength in web.threads {
    shades[min(strength * shade_count / fresh_strength, shade_count - 1)].push(thread)
  }

  pen.line_width = 0.55
  for shade, threads in shades {
    pen.stroke_style = "rgb(214 228 226 / {0.04 + 0.034 * F64(shade)})"
    pen.begin_path()
    for thread in threads { trace(pen, web, thread) }
    pen.stroke()
  }
}

fn trace(pen: Pen, web: Web, thread: Thread) {
  (from, to) = (web.knots[thread.earlier].at, web.knots[thread.later].at)
  sag = (noise.unit(thread.earlier, thread.later) - 0.5) * 0.16
  pen.move_to(from.x, from.y)
  pen.quadratic_curve_to(
    F64(from.x + to.x) / 2.0 - F64(to.y - from.y) * sag,
    F64(from.y + to.y) / 2.0 + F64(to.x - from.x) * sag,
    to.x,
    to.y,
  )
}
