import ../rules/ground { Point }
import ../rules/web { Knot }

test "a spark moves along its route at a steady speed, round a corner and against the ids" {
  var web = Web()
  for step in 0..=20 {
    at = Point { x: max(200 - 10 * step, 100), y: min(500 - 10 * step, 400) }
    _ = web.add_knot(Knot { at, reach: 100, parent: step - 1 })
  }

  route = web.knots.keys().reversed()
  parcel = Parcel { from: 100, to: 200, route, length: 200, traveled: 50 }
  curves = Curves.of(web)
  expect place_of(parcel, web, curves, 0.0) == (100.0, 350.0)
  expect place_of(Parcel { ..parcel, traveled: 108 }, web, curves, 1.0) == (125.0, 400.0)

  // These are off the middle of a step, where a spark that ran backward would be in the same place.
  expect place_of(Parcel { ..parcel, traveled: 52 }, web, curves, 0.0) == (100.0, 352.0)
  expect place_of(Parcel { ..parcel, traveled: 122 }, web, curves, 0.0) == (122.0, 400.0)
  expect place_of(Parcel { ..parcel, traveled: 199 }, web, curves, 0.5) is none
}

test "a spark sets out from the right end of a thread, whichever way it's going" {
  var web = Web()
  for x in [100, 200] {
    _ = web.add_knot(Knot { at: Point { x, y: 400 }, reach: 100 })
  }

  web.spin(Thread.between(0, 1), 500)
  for (route, expected) in [([0, 1], 125.0), ([1, 0], 175.0)] {
    parcel = Parcel { from: 100, to: 200, route, length: 100, traveled: 25 }
    expect place_of(parcel, web, Curves.of(web), 0.0) is some((x, _))
      and (x - expected).abs() < 0.01
  }
}
