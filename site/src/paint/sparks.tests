import ../rules/ground { Point }
import ../rules/web { Knot }

test "a spark moves along its route at a steady speed, round a corner and against the ids" {
  var web = Web()
  for (x, y) in [(200, 400), (100, 400), (100, 300)] {
    _ = web.add_knot(Knot { at: Point { x, y }, reach: 100, parent: web.next_id - 1 })
  }

  parcel = Parcel { from: 100, to: 200, route: [2, 1, 0], length: 200, traveled: 50 }
  curves = Curves.of(web)
  expect place_of(parcel, web, curves, 0.0) == (100.0, 350.0)
  expect place_of(Parcel { ..parcel, traveled: 108 }, web, curves, 1.0) == (125.0, 400.0)
  expect place_of(Parcel { ..parcel, traveled: 199 }, web, curves, 0.5) is none
}
