import ../advice
import ../rules/ground { Point, Stone }
import ../rules/tree { Light, Tree }
import ../rules/web { Knot, Reach, hair_strength }
import ./brush
import ./erasing
import ./fixtures { draw_level_roots, live_on, pass_time, plant_tree }
import ./scenes { Scene }
import ./watering

// A tree in the sun at 300 and one in the shade at 900, over a band of webbed lines that ends at
// `end`. A patch in the far corner is out of reach of both.
fn pair_over_lines(end: ground.Across = 900) -> Forest {
  var forest = Forest()
  draw_level_roots(edit forest, 300, end, [400, 440, 480], reach: 70)
  draw_level_roots(edit forest, 1300, 1400, [850, 890], reach: 70)
  plant_tree(edit forest, 300, :sun)
  plant_tree(edit forest, 900, :shade)
  forest
}

fn strengths_below(forest: Forest, y: Int) -> List<Int> {
  forest.web.threads.keys()
    .filter(thread => forest.web.knots[thread.later].at.y > y)
    .map(thread => Int(forest.web.threads[thread]))
}

test "a tree in the sun keeps one in the shade fed, and cords grow between them" {
  var forest = pair_over_lines()
  pass_time(edit forest, 40s)
  (sunny, shaded) = (forest.trees[300], forest.trees[900])
  expect shaded.sugar > 30 and sunny.sugar > shaded.sugar
  expect sunny.received == 0 and shaded.given == 0 and shaded.received > 40
  expect sunny.given == shaded.received + forest.parcels.size
  expect forest.web.cord_count() > 10
}

test "a shaded tree that's out of reach gets nothing, and no cords grow" {
  var forest = pair_over_lines(end: 700)
  pass_time(edit forest, 40s)
  expect forest.sent == 0 and forest.trees[900].is_hungry() and forest.web.cord_count() == 0
}

test "idle threads fade to a few faint feelers, and leave every root where it was" {
  var forest = pair_over_lines()
  before = copy forest
  pass_time(edit forest, 180s)
  expect strengths_below(before, 800).size == 66
  expect strengths_below(forest, 800).size < 11
  expect strengths_below(forest, 800).all(strength => strength <= feeler_strength)
  expect forest.web.knots == before.web.knots
}

test "nothing fades until there's a tree" {
  var forest = Forest()
  draw_level_roots(edit forest, 300, 400, [400, 440], reach: 70)
  before = copy forest
  pass_time(edit forest, 300s)
  expect forest == before and forest.web.threads.size == 66
}

test "cords fade when both trees are in the sun, and come back when one is shaded again" {
  var forest = pair_over_lines()
  pass_time(edit forest, 40s)
  forest.set_light(900, :sun)
  pass_time(edit forest, 420s)
  expect forest.web.cord_count() == 0 and forest.parcels.is_empty()
  forest.set_light(300, :shade)
  pass_time(edit forest, 60s)
  expect forest.web.cord_count() > 10 and forest.trees[300].received > 40
}

test "trees share along one long and winding root, and all that they send arrives" {
  var forest = Forest(), corners = List<Point>()
  for lap in 0..5 {
    left = 300 + 200 * lap
    corners += [(left, 400), (left, 900), (left + 100, 900), (left + 100, 500)].map(
      ((x, y)) => Point { x, y }
    )
  }

  // It's over 5,000 long, which is half a minute's journey.
  brush.draw(edit forest, 30, corners + [Point { x: 1200, y: 400 }])
  plant_tree(edit forest, 240, :sun)
  plant_tree(edit forest, 1260, :shade)
  pass_time(edit forest, 20s)
  sent = forest.sent
  expect sent > 30 and forest.arrived == 0 and forest.parcels.all(parcel => parcel.length > 4000)
  pass_time(edit forest, 40s)
  expect forest.trees[1260].received >= sent
}

// Two trees in the sun, over three roots in a row. The first root ends at 560, and the second gap
// is 80 wide.
fn three_roots(middle_start: ground.Across) -> Forest {
  var forest = Forest()
  for (from, to) in [(380, 560), (middle_start, 760), (840, 1020)] {
    draw_level_roots(edit forest, from, to, [440])
  }

  for x in [400, 1000] { plant_tree(edit forest, x, :sun) }
  forest
}

test "a tree that's shaded after its threads have faded is joined again, and fed" {
  var forest = three_roots(640)
  var life = Life(forest)
  live_on(edit life, edit forest, 240s)
  forest.set_light(1000, :shade)
  live_on(edit life, edit forest, 30s)
  expect Chart.of(forest.web).connects(forest.trees[400].foot, forest.trees[1000].foot)
  live_on(edit life, edit forest, 30s)
  expect forest.trees[1000].received > 0
}

test "joining a tree takes one hair for each gap, and brings no other shading back" {
  var forest = three_roots(640)
  draw_level_roots(edit forest, 660, 740, [500, 540], reach: 70)
  pass_time(edit forest, 240s)
  expect forest.web.threads.all((_, strength) => strength <= feeler_strength)
  forest.set_light(1000, :shade)

  // That's too soon for any sugar to set out. There's a gap under each tree, and two between roots.
  pass_time(edit forest, 1s)
  lifelines = forest.web.threads.values().filter(strength => strength > feeler_strength)
  expect joined_trees(forest) == [1000] and forest.sent == 0
  expect 1 <= lifelines.size <= 4 and lifelines.all(strength => strength <= hair_strength)
}

test "a tree stays cut off behind a gap that's too wide, or that has a stone in it" {
  has_stone = each(false, true)
  var forest = three_roots(if has_stone { 640 } else { 660 })
  if has_stone {
    forest.add_stone(Stone { center: Point { x: 600, y: 440 }, radius: 42 })
  }

  var life = Life(forest)
  live_on(edit life, edit forest, 240s)
  forest.set_light(1000, :shade)
  live_on(edit life, edit forest, 300s)
  expect forest.sent == 0 and advice.for_forest(forest).contains("in the middle is cut off")
}

test "once the one gap that was too wide has been drawn across, threads cross the others" {
  var forest = three_roots(660)
  forest.set_light(1000, :shade)
  var life = Life(forest)
  live_on(edit life, edit forest, 240s)
  brush.draw(edit forest, 85, [Point { x: 610, y: 440 }])
  expect joined_trees(forest).is_empty()
  live_on(edit life, edit forest, 2s)
  expect joined_trees(forest) == [1000]
}

test "the grove's last birch gets nothing if nobody draws" {
  set_time_limit(120s)
  var forest = Scene.grove.grow()
  pass_time(edit forest, 300s)
  expect forest.trees[1470].received == 0
}

// A tree with no roots but its foot.
fn stand(edit forest: Forest, x: ground.Across, light: Light, reach: Reach) {
  foot = forest.add_knot(Knot { at: Point { x, y: 300 }, reach, tree: x })
  forest.add_tree(x, Tree { foot, light, sugar: 100 })
}

// The shaded trees from which a chain of links leads to a sunny one, found the slow way.
fn linked_to_sun(forest: Forest, is_link: fn(Thread) -> Bool) -> List<Int> {
  var waiting = forest.trees.values().filter(tree => tree.light == :sun).map(tree => tree.foot)
  var found = Set.of(waiting)
  while waiting.pop() is some(id) {
    for other, _ in forest.web.knots {
      if not found.has(other) and is_link(Thread.between(id, other)) {
        found.add(other)
        waiting.push(other)
      }
    }
  }

  trees = forest.trees
  trees.keys().filter(id => trees[id].light == :shade and found.has(trees[id].foot))
}

fn joined_trees(forest: Forest) -> List<Int> {
  linked_to_sun(forest, link => forest.web.joins(link.earlier, link.later))
}

fn joinable_trees(forest: Forest) -> List<Int> {
  linked_to_sun(forest, link => {
    (from, to) = (forest.web.knots[link.later], forest.web.knots[link.earlier])
    from.parent == link.earlier
      or (from.at.distance_to(to.at) <= F64(from.reach)
        and forest.web.stones.all(stone => not stone.is_between(from.at, to.at)))
  })
}

fn somewhere(edit dice: Dice) -> Point {
  Point.nearest(dice.between(50.0, 1100.0), dice.between(300.0, 520.0))
}

// Eight trees, over scraps of root that are only just close enough to join some of them. All their
// threads have faded.
fn scraps(edit dice: Dice) -> Forest {
  var forest = Forest()
  for i in 0..8 {
    stand(edit forest, 100 + 135 * i, if dice.below(3) == 0 { :sun } else { :shade }, 90)
    for _ in 0..9 {
      knot = Knot { at: somewhere(edit dice), reach: u8(30 + dice.below(91)) }
      parent = forest.add_knot(knot)
      _ = forest.add_knot(Knot { ..knot, at: Point { ..knot.at, x: knot.at.x + 10 }, parent })
    }
  }

  forest
}

type Upset = nothing | light | stone | lifted_stones | rub | felling | dot

fn Upset.befall(self, edit forest: Forest, edit dice: Dice) {
  (at, id) = (somewhere(edit dice), forest.trees.keys()[dice.below(forest.trees.size)])
  match self {
    :nothing => {}
    :light => forest.set_light(id, forest.trees[id].light.opposite())
    :stone => forest.add_stone(Stone { center: at, radius: u8(20 + dice.below(91)) })
    :lifted_stones => for stone in copy forest.web.stones { forest.remove_stone(stone) }
    :rub => for y in 300..520 by 20 { erasing.rub(edit forest, Point { ..at, y }) }
    :felling => erasing.fell(edit forest, id)
    :dot => brush.draw(edit forest, 120, [at])
  }
}

test "whatever cuts trees off, hairs join just those that can be joined, within 30 seconds" (
  seed: u16,
  upsets: [Upset; 3],
) {
  set_time_limit(120s)
  var dice = Dice(seed)
  var forest = scraps(edit dice)
  var life = Life(forest)
  for upset in upsets {
    upset.befall(edit forest, edit dice)
    var joined = Set<Int>()
    for tick in 1..=30 * ticks_per_second {
      before = copy forest.web.threads
      life.tick(edit forest)
      expect forest.web.threads.all((thread, now) => before.has(thread) or now <= hair_strength)
      if tick % 15 == 0 {
        for id in joined_trees(forest) { joined.add(id) }
      }
    }

    expect joined == Set.of(joinable_trees(forest))
  }
}

// Dots that are just within reach of each other wind to and fro over the whole of the soil.
test "a tree is joined across 900 gaps, though a feeler on the way fades at every tick" {
  set_time_limit(120s)
  var forest = Forest()
  stand(edit forest, 100, :sun, 30)
  for column in 0..44 {
    (x, is_down) = (100 + 31 * column, column % 2 == 0)
    depths = List.filled_by(21, row => if is_down { 330 + 30 * row } else { 930 - 30 * row })
    for y in depths { _ = forest.add_knot(Knot { at: Point { x, y }, reach: 30 }) }
    turn = Point { x: x + 15, y: if is_down { 950 } else { 310 } }
    _ = forest.add_knot(Knot { at: turn, reach: 30 })
  }

  stand(edit forest, 1470, :sun, 30)
  var life = Life(forest)
  live_on(edit life, edit forest, 40s)
  forest.set_light(1470, :shade)
  expect joined_trees(forest).is_empty() and joinable_trees(forest) == [1470]
  live_on(edit life, edit forest, 30s)
  expect joined_trees(forest) == [1470] and forest.sent > 0
}

test "veins form in a drawing that's wet all over from the start, and most of it stays hairs" {
  var forest = pair_over_lines()
  watering.water(edit forest, Set.of(forest.web.knots.keys()))
  pass_time(edit forest, 300s)
  expect 10 < forest.web.cord_count() < forest.web.threads.size / 10
  expect forest.web.threads.any((_, strength) => strength > 15_000)
}
