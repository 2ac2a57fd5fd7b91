import ../rules/ground { Down, Point }
import ./brush
import ./planting

fn rule_lines(edit forest: Forest, depths: [Down], from: ground.Across, to: ground.Across) {
  for y in depths {
    brush.draw(edit forest, 70, [Point { x: from, y }, Point { x: to, y }])
  }
}

// A tree in the sun at 300 and one in the shade at 900, over a band of webbed lines that ends at
// `end`. A patch in the far corner is out of reach of both.
fn grove(end: ground.Across = 900) -> Forest {
  var forest = Forest()
  rule_lines(edit forest, [400, 440, 480], 300, end)
  rule_lines(edit forest, [850, 890], 1300, 1400)
  planting.plant(edit forest, 300.0, :sun) catch _ { panic("there's room") }
  planting.plant(edit forest, 900.0, :shade) catch _ { panic("there's room") }
  forest
}

fn pass(edit forest: Forest, seconds: Int) {
  var life = Life(forest)
  for _ in 0..seconds * ticks_per_second { life.tick(edit forest) }
}

fn strengths_below(forest: Forest, y: Int) -> List<Int> {
  forest.web.threads.keys()
    .filter(thread => forest.web.knots[thread.later].at.y > y)
    .map(thread => Int(forest.web.threads[thread]))
}

test "a tree in the sun keeps one in the shade fed, and cords grow between them" {
  var forest = grove()
  pass(edit forest, 40)
  (sunny, shaded) = (forest.trees[300], forest.trees[900])
  expect shaded.sugar > 30 and sunny.sugar > shaded.sugar
  expect sunny.received == 0 and shaded.given == 0 and shaded.received > 40
  expect sunny.given == shaded.received + forest.parcels.size
  expect forest.web.cord_count() > 10
}

test "a shaded tree that's out of reach gets nothing, and no cords grow" {
  var forest = grove(end: 700)
  pass(edit forest, 40)
  expect forest.sent == 0 and forest.trees[900].is_hungry() and forest.web.cord_count() == 0
}

test "idle threads fade to a few faint feelers, and leave every root where it was" {
  var forest = grove()
  before = copy forest
  pass(edit forest, 180)
  expect strengths_below(before, 800).size == 66
  expect strengths_below(forest, 800).size < 11
  expect strengths_below(forest, 800).all(strength => strength <= feeler_strength)
  expect forest.web.knots == before.web.knots
}

test "nothing fades until there's a tree" {
  var forest = Forest()
  rule_lines(edit forest, [400, 440], 300, 400)
  before = copy forest
  pass(edit forest, 300)
  expect forest == before and forest.web.threads.size == 66
}

test "cords fade when both trees are in the sun, and come back when one is shaded again" {
  var forest = grove()
  pass(edit forest, 40)
  forest.set_light(900, :sun)
  pass(edit forest, 420)
  expect forest.web.cord_count() == 0 and forest.parcels.is_empty()
  forest.set_light(300, :shade)
  pass(edit forest, 60)
  expect forest.web.cord_count() > 10 and forest.trees[300].received > 40
}

test "trees share along one long and winding root, and all that they send arrives" {
  var forest = Forest(), corners = List<Point>()
  for lap in 0..5 {
    left = 300 + 200 * lap
    corners += [(left, 400), (left, 900), (left + 100, 900), (left + 100, 500)].map(
      ((x, y)) => Point { x, y }
    )
  }

  // It's over 5,000 long, which is half a minute's journey.
  brush.draw(edit forest, 30, corners + [Point { x: 1200, y: 400 }])
  planting.plant(edit forest, 240.0, :sun) catch _ { panic("there's room") }
  planting.plant(edit forest, 1260.0, :shade) catch _ { panic("there's room") }
  pass(edit forest, 20)
  sent = forest.sent
  expect sent > 30 and forest.arrived == 0 and forest.parcels.all(parcel => parcel.length > 4000)
  pass(edit forest, 40)
  expect forest.trees[1260].received >= sent
}
