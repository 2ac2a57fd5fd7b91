const stone = Stone { center: Point { x: 500, y: 500 }, radius: 30 }

fn blocks(from: (Across, Down), to: (Across, Down)) -> Bool {
  stone.is_between(Point { x: from.0, y: from.1 }, Point { x: to.0, y: to.1 })
}

test "a stone blocks a line through it, or one that just grazes it" {
  expect blocks((440, 500), (560, 500))
  expect blocks((440, 530), (560, 530))
  expect not blocks((440, 531), (560, 531))
}

test "a stone doesn't block a line that stops short of it" {
  expect not blocks((400, 500), (469, 500)) and not blocks((531, 500), (600, 500))
  expect blocks((400, 500), (470, 500))
}

test "a stone blocks a line that's wholly under it, even one with no length" {
  expect blocks((495, 500), (505, 500)) and blocks((500, 500), (500, 500))
  expect not blocks((400, 400), (400, 400))
}

test "a distance includes its limit" {
  here = Point { x: 100, y: 400 }
  expect here.is_within(50, Point { x: 130, y: 440 })
  expect not here.is_within(50, Point { x: 131, y: 440 })
  expect here.distance_to(Point { x: 130, y: 440 }) == 50.0
}

test "a position outside the soil moves to its edge" {
  expect Point.nearest(-40.0, 12.0) == Point { x: 0, y: 300 }
  expect Point.nearest(1e9, 1e9) == Point { x: 1600, y: 960 }
  expect Point.nearest(10.6, 400.4) == Point { x: 11, y: 400 }
}
