// Paints each unit of sugar that's on its way as one spark.
import browser
import ../rules/forest { Forest, Parcel, parcel_speed }
import ../rules/web { Thread, Web }
import ./curves { Curves }
import ./pen { Pen, circle, mix }

// `ahead` is how much of the next tick has gone by, which keeps sparks moving between ticks.
pub fn paint(pen: Pen, forest: Forest, curves: Curves, ahead: F64) {
  places = forest.parcels.filter_map(parcel => place_of(parcel, forest.web, curves, ahead))
  for (radius, color) in [
    (13.0, "rgb(255 160 40 / 0.1)"),
    (8.0, "rgb(255 160 40 / 0.22)"),
    (5.2, "rgb(255 225 150 / 0.5)"),
    (3.3, "#fffef6"),
  ] {
    pen.fill_style = color
    pen.begin_path()
    for (x, y) in places { circle(pen, x, y, radius) }
    pen.fill()
  }
}

// It's none once the parcel is at the end of its route.
fn place_of(parcel: Parcel, web: Web, curves: Curves, ahead: F64) -> (F64, F64)? {
  var left = F64(parcel.traveled) + ahead * F64(parcel_speed)
  for i in 1..parcel.route.size {
    (a, b) = (parcel.route[i - 1], parcel.route[i])
    (from, to) = (web.knots[a].at, web.knots[b].at)
    length = from.distance_to(to)
    if left < length {
      share = left / length
      strength = web.threads.get(Thread.between(a, b))
        else return (mix(F64(from.x), F64(to.x), share), mix(F64(from.y), F64(to.y), share))
      return curves.along(web, Thread.between(a, b), strength)
        .at(if a < b { share } else { 1.0 - share })
    }

    left -= length
  }

  none
}
