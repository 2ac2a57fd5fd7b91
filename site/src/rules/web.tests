// A web with a knot at each of these places along one level, each with a reach of 60.
fn row_of(places: [ground.Across]) -> Web {
  var web = Web()
  for x in places {
    _ = web.add_knot(Knot { at: Point { x, y: 500 }, reach: 60 })
  }

  web
}

fn stone_at(x: ground.Across, y: ground.Down) -> Stone {
  Stone { center: Point { x, y }, radius: 20 }
}

test "a thread reaches as far as the brush does, and no farther" {
  var web = row_of([100, 160, 221])
  expect web.spin(Thread.between(0, 1), 500)
  expect not web.spin(Thread.between(1, 2), 500)
  expect web.joins(1, 0) and not web.joins(1, 2)
}

test "a thread needs two different knots, and isn't spun twice" {
  var web = row_of([100, 160])
  expect not web.spin(Thread.between(1, 1), 500) and not web.spin(Thread.between(1, 7), 500)
  expect web.spin(Thread.between(1, 0), 500) and not web.spin(Thread.between(0, 1), 900)
  expect web.threads.values() == [500]
}

test "a stone cuts the thread under it, and keeps it cut until the stone is removed" {
  var web = row_of([100, 160, 220])
  web.spin(Thread.between(0, 1), 500)
  web.spin(Thread.between(1, 2), 500)
  web.add_stone(stone_at(130, 510))
  expect web.threads.keys() == [Thread.between(1, 2)]
  expect not web.spin(Thread.between(0, 1), 500)
  web.remove_stone(stone_at(130, 510))
  expect web.spin(Thread.between(0, 1), 500)
}

test "a busy thread swells into a cord, while an idle one fades away" {
  var web = row_of([100, 160, 220])
  web.spin(Thread.between(0, 1), 500)
  web.spin(Thread.between(1, 2), 500)
  for tick in 0..500 {
    if tick % 5 == 0 { web.feed([0, 1]) }
    web.fade()
  }

  expect web.threads.keys() == [Thread.between(0, 1)] and web.cord_count() == 1
  expect web.knots.size == 3
}

test "a root joins its knots, until one of them is removed" {
  var web = row_of([100, 150])
  tip = web.add_knot(Knot { at: Point { x: 100, y: 510 }, reach: 60, parent: 0 })
  web.spin(Thread.between(0, 1), 500)
  web.spin(Thread.between(tip, 1), 500)
  expect web.joins(0, tip) and web.joins(tip, 0)
  web.remove_knots(Set.of([0]))
  expect not web.joins(tip, 0) and web.threads.keys() == [Thread.between(1, tip)]
}

test "a knot whose parent is missing, or more than a step away, starts a root of its own" {
  var web = row_of([100])
  for (x, parent) in [(111, 0), (123, 1), (124, 3), (125, 9)] {
    _ = web.add_knot(Knot { at: Point { x, y: 500 }, reach: 60, parent })
  }

  expect web.knots.values().map(knot => knot.parent) == [none, 0, none, none, none]
}
