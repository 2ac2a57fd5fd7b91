import ../rules/ground { Across, Down }

fn line(edit forest: Forest, from: (Across, Down), to: (Across, Down), reach: Reach = 60) {
  draw(edit forest, reach, [Point { x: from.0, y: from.1 }, Point { x: to.0, y: to.1 }])
}

fn places(forest: Forest) -> List<Point> { forest.web.knots.values().map(knot => knot.at) }

fn stone_at(x: Across, y: Down) -> Stone { Stone { center: Point { x, y }, radius: 50 } }

test "a straight stroke is an even chain of knots, with no threads of its own" {
  var forest = Forest()
  line(edit forest, (100, 500), (400, 500))
  expect places(forest) == List.filled_by(31, i => Point { x: 100 + 10 * i, y: 500 })
  expect forest.web.joins(0, 1) and forest.web.joins(29, 30) and forest.web.threads.is_empty()
}

test "every knot of a stroke throws a thread to an earlier one that's just within reach" {
  var forest = Forest()
  line(edit forest, (100, 500), (400, 500))
  line(edit forest, (100, 560), (400, 560))
  expect forest.web.threads.keys() == List.filled_by(31, i => web.Thread.between(i, i + 31))
  line(edit forest, (100, 621), (400, 621))
  expect forest.web.threads.size == 31
}

test "a stroke that curls back catches its own earlier part" {
  var forest = Forest()
  draw(edit forest, 60, [(100, 500), (400, 500), (100, 540)].map(((x, y)) => Point { x, y }))
  expect forest.web.threads.size > 100
}

test "a root that's drawn straight through a stone goes round it" {
  var forest = Forest()
  forest.add_stone(stone_at(250, 500))
  draw(edit forest, 60, List.filled_by(101, i => Point { x: 100 + 3 * i, y: 500 }))
  path = places(forest)
  for i in 1..path.size {
    expect not stone_at(250, 500).is_between(path[i - 1], path[i])
  }

  expect path[path.size - 1].x > 390 and path.size < 42
}

test "a wall of stones stops a root" {
  var forest = Forest()
  for y in 320..=960 by 80 { forest.add_stone(stone_at(250, y)) }
  draw(edit forest, 60, List.filled_by(101, i => Point { x: 100 + 3 * i, y: 600 }))
  expect places(forest).all(at => at.x < 250) and places(forest).size < 14
}

test "a stroke that starts on a stone begins where it leaves it" {
  var forest = Forest()
  forest.add_stone(stone_at(250, 500))
  line(edit forest, (250, 500), (301, 500))
  expect places(forest) == [Point { x: 301, y: 500 }]
}

// The web would break a root at any step that was too long.
test "a stroke is one unbroken root, whichever way it goes and whatever it goes round" (
  points: [Point; 4],
  stones: [Stone; 3],
) {
  var forest = Forest()
  for stone in stones { forest.add_stone(stone) }
  draw(edit forest, 30, points)
  for id in 1..forest.web.next_id {
    expect forest.web.knots[id].parent == id - 1
    expect forest.web.is_clear(forest.web.knots[id - 1].at, forest.web.knots[id].at)
  }
}

test "a step is short enough for the web at every heading" {
  from = Point { x: 500, y: 500 }
  for turn in 0..3600 {
    expect step(from, pi * F64(turn) / 1800.0, [], 1.0) is some(to)
      and from.is_within(web.longest_step, to)
  }
}
