import ./ground { Point }

// A rich tree at 100 and a poor one at 300. Their feet are knots 0 and 2, and threads join each of
// those to knot 1, halfway between them.
fn two_trees() -> Forest {
  var forest = Forest()
  for x in 100..=300 by 100 {
    _ = forest.add_knot(Knot { at: Point { x, y: 300 }, reach: 100, tree: x })
  }

  forest.spin(Thread.between(0, 1), 500)
  forest.spin(Thread.between(1, 2), 500)
  forest.add_tree(100, Tree { foot: 0, light: :sun, sugar: 50 })
  forest.add_tree(300, Tree { foot: 2, light: :shade, sugar: 10 })
  forest
}

fn sugars(forest: Forest) -> List<Int> { forest.trees.values().map(tree => Int(tree.sugar)) }

test "a unit of sugar leaves at once, thickens its threads, and arrives when it has gone the distance" {
  var forest = two_trees()
  expect forest.send(100, 300, [0, 1, 2])
  expect sugars(forest) == [49, 10] and forest.web.threads.values() == [1200, 1200]
  for _ in 0..11 { forest.carry() }
  expect sugars(forest) == [49, 10] and forest.parcels.size == 1
  forest.carry()
  expect sugars(forest) == [49, 11] and forest.parcels.is_empty()
  expect forest.trees[100].given == 1 and forest.trees[300].received == 1
}

test "sugar doesn't go from poor to rich, jump a gap, or stop short of the trunk" {
  var forest = two_trees()
  expect not forest.send(300, 100, [2, 1, 0])
  expect not forest.send(100, 300, [0, 2])
  expect not forest.send(100, 300, [0, 1]) and not forest.send(100, 300, [1, 2])
  expect not forest.send(100, 300, []) and not forest.send(100, 100, [0])
  expect forest == two_trees()
}

test "a tree stops giving once enough is on its way" {
  var forest = two_trees()
  while forest.send(100, 300, [0, 1, 2]) {}
  expect forest.sent == 14 and forest.wealth(100) == 36 and forest.wealth(300) == 24
}

test "sugar whose way is cut arrives at once, and no more can follow" {
  var forest = two_trees()
  forest.send(100, 300, [0, 1, 2])
  match each("stone", "moved stone", "eraser", "fading") {
    "stone" => forest.add_stone(Stone { center: Point { x: 250, y: 310 }, radius: 20 })
    "moved stone" => {
      forest.add_stone(Stone { center: Point { x: 900, y: 900 }, radius: 20 })
      forest.move_stone(0, Point { x: 250, y: 310 })
    }
    "eraser" => forest.remove_knots(Set.of([1]))
    else => for _ in 0..1200 { forest.fade() }
  }

  expect sugars(forest) == [49, 11] and forest.parcels.is_empty()
  expect not forest.send(100, 300, [0, 1, 2])
}

test "sugar stays on its way while a stone is moved from one side of its route to the other" {
  var forest = two_trees()
  forest.add_stone(Stone { center: Point { x: 40, y: 300 }, radius: 20 })
  forest.send(100, 300, [0, 1, 2])
  forest.move_stone(0, Point { x: 360, y: 300 })
  expect sugars(forest) == [49, 10] and forest.parcels.size == 1
  expect forest.web.threads.values() == [1200, 1200]
}

test "sugar from a tree that's removed still arrives" {
  var forest = two_trees()
  forest.send(100, 300, [0, 1, 2])
  forest.remove_tree(100)
  expect sugars(forest) == [11] and forest.arrived == 1
}

test "a tree's foot can't be removed until the tree has been" {
  var forest = two_trees()
  forest.remove_knots(Set.of([0, 1, 2]))
  expect forest.web.knots.keys() == [0, 2]
  forest.remove_tree(100)
  forest.remove_knots(Set.of([0, 2]))
  expect forest.web.knots.keys() == [2]
}

test "sugar on a very long and winding root arrives, and not a tick early" {
  // The root zigzags down by steps of 10, along 31 rows that are each 1,400 long.
  var forest = Forest(), at = Point { x: 100, y: 300 }
  var route: List<Int> = [forest.add_knot(Knot { at, reach: 30, tree: 100 })]
  for row in 0..31 {
    for (across, down, steps) in [(0, 10, 2), (if row % 2 == 0 { 10 } else { -10 }, 0, 140)] {
      for _ in 0..steps {
        at = Point { x: at.x + across, y: at.y + down }
        route.push(forest.add_knot(Knot { at, reach: 30, parent: route.last() }))
      }
    }
  }

  // It then climbs 620 back to the surface, which makes 44,640 in all, or 2,625.9 ticks.
  for y in reverse 30..92 {
    route.push(forest.add_knot(Knot {
      at: Point { x: 1500, y: 10 * y },
      reach: 30,
      parent: route.last(),
      tree: 1500,
    }))
  }

  forest.add_tree(100, Tree { foot: 0, light: :sun, sugar: 50 })
  forest.add_tree(1500, Tree { foot: route.size - 1, light: :shade, sugar: 10 })
  expect forest.send(100, 1500, route)
  for _ in 0..2625 { forest.carry() }
  expect sugars(forest) == [49, 10]
  forest.carry()
  expect sugars(forest) == [49, 11] and forest.parcels.is_empty()
}
