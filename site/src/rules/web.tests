// A web with a knot at each of these places along one level, each with a reach of 60.
fn row_of(places: [ground.Across]) -> Web {
  var web = Web()
  for x in places {
    _ = web.add_knot(Knot { at: Point { x, y: 500 }, reach: 60 })
  }

  web
}

fn stone_at(x: ground.Across, y: ground.Down) -> Stone {
  Stone { center: Point { x, y }, radius: 20 }
}

test "a thread reaches as far as the brush does, and no farther" {
  var web = row_of([100, 160, 221])
  expect web.spin(Thread.between(0, 1), 500)
  expect not web.spin(Thread.between(1, 2), 500)
  expect web.joins(1, 0) and not web.joins(1, 2)
}

test "a thread needs two different knots, and isn't spun twice" {
  var web = row_of([100, 160])
  expect not web.spin(Thread.between(1, 1), 500) and not web.spin(Thread.between(1, 7), 500)
  expect web.spin(Thread.between(1, 0), 500) and not web.spin(Thread.between(0, 1), 900)
  expect web.threads.values() == [500]
}

test "a stone cuts the thread under it, and keeps it cut until the stone is removed" {
  var web = row_of([100, 160, 220])
  web.spin(Thread.between(0, 1), 500)
  web.spin(Thread.between(1, 2), 500)
  web.add_stone(stone_at(130, 510))
  expect web.threads.keys() == [Thread.between(1, 2)]
  expect not web.spin(Thread.between(0, 1), 500)
  web.remove_stone(stone_at(130, 510))
  expect web.spin(Thread.between(0, 1), 500)
}

test "a moved stone goes on top and leaves its twin, and cuts only where it lands" {
  var web = row_of([100, 160, 220, 280])
  for id in 1..4 { web.water(id, [id - 1]) }
  for stone in [stone_at(20, 500), stone_at(20, 500), stone_at(900, 900)] { web.add_stone(stone) }
  web.move_stone(1, Point { x: 250, y: 500 })
  expect web.stones.map(stone => stone.center.x) == [20, 900, 250]
  expect web.threads.keys() == [Thread.between(0, 1), Thread.between(1, 2)]
  expect web.wet.values() == [[0], [1], []]
  web.move_stone(2, Point { x: 700, y: 500 })
  expect web.threads.size == 2 and web.spin(Thread.between(2, 3), 500)
}

test "a busy thread swells into a cord, while an idle one fades away" {
  var web = row_of([100, 160, 220])
  web.spin(Thread.between(0, 1), 500)
  web.spin(Thread.between(1, 2), 500)
  for tick in 0..500 {
    if tick % 5 == 0 { web.feed([0, 1]) }
    web.fade()
  }

  expect web.threads.keys() == [Thread.between(0, 1)] and web.cord_count() == 1
  expect web.knots.size == 3
}

test "a root joins its knots, until one of them is removed" {
  var web = row_of([100, 150])
  tip = web.add_knot(Knot { at: Point { x: 100, y: 510 }, reach: 60, parent: 0 })
  web.spin(Thread.between(0, 1), 500)
  web.spin(Thread.between(tip, 1), 500)
  expect web.joins(0, tip) and web.joins(tip, 0)
  web.remove_knots(Set.of([0]))
  expect not web.joins(tip, 0) and web.threads.keys() == [Thread.between(1, tip)]
}

test "a knot whose parent is missing, or more than a step away, starts a root of its own" {
  var web = row_of([100])
  for (x, parent) in [(111, 0), (123, 1), (124, 3), (125, 9)] {
    _ = web.add_knot(Knot { at: Point { x, y: 500 }, reach: 60, parent })
  }

  expect web.knots.values().map(knot => knot.parent) == [none, 0, none, none, none]
}

test "the brush's strength falls from 1,800 to 720 as a thread uses more of its reach" {
  knot = Knot { at: Point { x: 100, y: 500 }, reach: 60 }
  expect [100, 130, 160].map(x => knot.strength_to(Point { x, y: 500 })) == [1800, 1530, 720]
}

test "watering spins a missing thread, brings up a faint one, and thins no cord" {
  var web = row_of([100, 130, 130, 160])
  web.spin(Thread.between(1, 3), 200)
  web.spin(Thread.between(2, 3), 9000)
  web.water(3, [1, 2, 0])
  expect web.threads.values() == [1530, 9000, 720] and web.wet[3] == [1, 2, 0]
}

test "a kept thread thins back to the brush's hair and stays, until it's dried" {
  var web = row_of([100, 130, 160])
  web.water(2, [1])
  web.spin(Thread.between(0, 2), 1500)
  for _ in 0..70 { web.feed([1, 2]) }
  expect web.cord_count() == 1
  for _ in 0..4000 { web.fade() }
  expect web.threads.values() == [1530]
  web.dry(2)
  expect web.threads.values() == [1530] and web.wet.is_empty()
  for _ in 0..1530 { web.fade() }
  expect web.threads.is_empty()
}

test "a knot keeps six threads at most, or three if it's a tree's, and none that breaks a rule" {
  (tree, kept) = each((none, [1, 2, 3, 4, 5, 6]), (some(160), [1, 2, 3]))
  var web = row_of([99, 100, 101, 102, 103, 104, 105, 106])
  id = web.add_knot(Knot { at: Point { x: 160, y: 500 }, reach: 60, tree })
  web.water(id, [0, id, 99, 1, 1])
  for _ in 0..2 { web.water(id, [1, 2, 3, 4, 5, 6, 7]) }
  web.water(99, [1])
  expect web.wet.values() == [kept] and web.threads.size == kept.size
}

test "a kept thread goes with a stone or either end, and isn't kept if it's spun again" {
  var web = row_of([100, 160, 220, 280])
  for id in 1..4 { web.water(id, [id - 1]) }
  web.add_stone(stone_at(130, 510))
  web.remove_stone(stone_at(130, 510))
  web.spin(Thread.between(0, 1), 5)
  web.remove_knots(Set.of([2]))
  for _ in 0..5 { web.fade() }
  expect web.threads.is_empty() and web.wet.keys() == [1, 3]
  expect web.wet.all((_, ends) => ends.is_empty())
}
