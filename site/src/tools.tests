import ./growth/chart { Chart, Whim }
import ./growth/fixtures { draw_level_roots, live_on, pass_time, plant_tree }
import ./growth/life { Life }
import ./sketch { Sketch }

// Positions on a coarse grid, so that gestures often meet. Some are in the sky or off the edge.
type Cell = Int where 0 <= it <= 8
data Spot { column: Cell, row: Cell }

type Step = gesture(Tool, Spot, Spot) | click(Tool, Spot) | pass_time

fn Spot.position(self) -> Position {
  Position { x: 55.0 * F64(@column) - 20.0, y: 250.0 + 35.0 * F64(@row) }
}

fn use_tool(
  edit forest: Forest,
  tool: Tool,
  from: Position,
  to: Position,
  view: Area = whole_picture,
) fails Obstacle {
  var gesture = Gesture(tool, from, 70)
  gesture.move(edit forest, from, view)
  gesture.move(edit forest, to, view)
  gesture.finish(edit forest, to, view)
}

fn take_step(edit forest: Forest, edit life: Life, step: Step) fails Obstacle {
  match step {
    :gesture(tool, from, to) => use_tool(edit forest, tool, from.position(), to.position())
    :click(tool, at) => use_tool(edit forest, tool, at.position(), at.position())
    :pass_time => live_on(edit life, edit forest, 1.5s)
  }
}

// A rich tree and a poor one, with a root between them and sugar on its way.
fn busy_pair() -> Forest {
  var forest = Forest()
  plant_tree(edit forest, 90, :sun)
  plant_tree(edit forest, 350, :shade)
  draw_level_roots(edit forest, 90, 350, [400], reach: 70)
  pass_time(edit forest, 4s)
  forest
}

// The knots that are connected to this one, found the slow way.
fn web_around(forest: Forest, start: Int) -> Set<Int> {
  var links = forest.web.threads.keys().map(thread => (thread.earlier, thread.later))
  for id, knot in forest.web.knots {
    if knot.parent is some(parent) and forest.web.knots.has(parent) { links.push((parent, id)) }
  }

  var found = Set.of([start])
  loop {
    size = found.size
    for (a, b) in links {
      if found.has(a) or found.has(b) {
        found.add(a)
        found.add(b)
      }
    }

    if found.size == size { return found }
  }
}

fn expect_routes_wherever_connected(forest: Forest) {
  chart = Chart.of(forest.web)
  whim = Whim { lure: Point { x: 200, y: 600 }, seed: 1 }
  for _, giver in forest.trees {
    reached = web_around(forest, giver.foot)
    for _, taker in forest.trees {
      route = chart.route(giver.foot, taker.foot, whim)
      expect (route is not none) == reached.has(taker.foot)
      ids = route else continue
      expect ids.first() == giver.foot and ids.last() == taker.foot
      for i in 1..ids.size { expect forest.web.joins(ids[i - 1], ids[i]) }
    }
  }
}

test "in any session, only the eraser removes a root, connected trees have a route, and a save is whole" (
  steps: [Step; 8],
) {
  set_time_limit(120s)
  var forest = busy_pair(), life = Life(forest)
  expect not forest.parcels.is_empty()
  for step in steps {
    before = copy forest
    take_step(edit forest, edit life, step) catch _ {}
    if step is not (:gesture(:eraser, _, _) | :click(:eraser, _)) {
      expect before.web.knots.all((id, knot) => forest.web.knots.get(id) == knot)
    }

    // Another tab has to tell an edit from growth by the saves alone.
    expect Sketch.of(before).is_same_drawing_as(Sketch.of(forest)) != was_edited(before, forest)
  }

  expect_routes_wherever_connected(forest)

  // Opening a save leaves out whatever breaks a rule, and nothing that a tool has made does.
  saved = Sketch.of(forest)
  expect Sketch.of(saved.restore()) == saved
}

test "when the soil is full, a stroke stops and says so, until something is erased" {
  var forest = Forest()
  for _ in 0..brush.most_knots - 5 {
    _ = forest.add_knot(web.Knot { at: Point { x: 1500, y: 900 }, reach: 30 })
  }

  (from, to) = (Position { x: 100.0, y: 500.0 }, Position { x: 300.0, y: 500.0 })
  expect use_tool(edit forest, :root, from, to) fails Obstacle.full
  expect forest.web.knots.size == 6000
  use_tool(edit forest, :eraser, Position { x: 1500.0, y: 900.0 }, Position { x: 1500.0, y: 900.0 })
  use_tool(edit forest, :root, from, to)
  expect forest.web.knots.size == 5 + 21
}

test "a root breaks off at the edge of the picture, and doesn't run along it" {
  var forest = Forest(), gesture = Gesture(:root, Position { x: 20.0, y: 500.0 }, 70)
  for (x, y) in [(20.0, 500.0), (-30.0, 500.0), (-30.0, 800.0), (20.0, 800.0)] {
    gesture.move(edit forest, Position { x, y }, whole_picture)
  }

  expect forest.web.knots.values().map(knot => knot.at.y) == [500, 800]
}

test "an eraser that's dragged off the picture doesn't rub along its edge" {
  var forest = Forest(), gesture = Gesture(:eraser, Position { x: 200.0, y: 340.0 }, 70)
  brush.draw(edit forest, 70, [Point { x: 10, y: 400 }, Point { x: 10, y: 800 }])
  for (x, y) in [(200.0, 340.0), (-200.0, 340.0), (-200.0, 850.0)] {
    gesture.move(edit forest, Position { x, y }, whole_picture)
  }

  expect forest.web.knots.size == 41
}

// Positions all round the bottom left corner of the picture, and up into the sky.
type Offset = Int where -300 <= it <= 300
data Place { across: Offset, down: Offset }

fn Place.position(self) -> Position { Position { x: F64(@across), y: 650.0 + 1.6 * F64(@down) } }

// Evenly spaced positions along a straight drag, with both of its ends. The tests choose `steps` so
// that there's one to each unit or so. This is kept apart from the tools' own geometry.
fn way_of(from: Position, to: Position, steps: Int) -> List<Position> {
  List.filled_by(steps + 1, i => {
    share = F64(i) / F64(steps)
    Position { x: from.x + (to.x - from.x) * share, y: from.y + (to.y - from.y) * share }
  })
}

// How close a way comes to a point. It's none if the way is empty.
fn closest_pass(way: [Position], point: Point) -> F64? {
  way.map(at => (at.x - F64(point.x)).hypot(at.y - F64(point.y))).min()
}

test "wherever a drag of the eraser goes, it removes the roots on its way and no others" (
  from: Place,
  to: Place,
) {
  set_time_limit(120s)
  var forest = Forest()
  for y in 300..=960 by 30 {
    for x in [0, 15, 150] {
      _ = forest.add_knot(web.Knot { at: Point { x, y }, reach: 30 })
    }
  }

  before = copy forest.web.knots
  use_tool(edit forest, :eraser, from.position(), to.position())
  way = way_of(from.position(), to.position(), 1200)
  for id, knot in before {
    distance = closest_pass(way, knot.at) else panic("the way is whole")

    // The eraser's radius is 18. It rubs every 9 units or so, and so can miss the soil's very edge.
    if distance > 20.0 { expect forest.web.knots.has(id) }
    if distance < 16.0 and knot.at.x == 150 and 330 <= knot.at.y <= 930 {
      expect not forest.web.knots.has(id)
    }
  }
}

test "the Tree tool plants only if it's let go inside the picture" (to: Place) {
  var forest = Forest()
  use_tool(edit forest, :tree, Position { x: 200.0, y: 200.0 }, to.position())
  expect forest.trees.size == (if to.across >= 0 and to.down <= 193 { 1 } else { 0 })
}

test "the eraser takes a stone by the part that sticks up, and leaves the tree beside it" {
  var forest = Forest()
  plant_tree(edit forest, 400, :sun)
  forest.add_stone(Stone { center: Point { x: 460, y: 310 }, radius: 110 })
  top = Position { x: 462.0, y: 250.0 }
  use_tool(edit forest, :eraser, top, top)
  expect forest.trees.size == 1 and forest.web.stones.is_empty()
}

// Places round a tree at 400, above and below the surface.
type Near = Int where -120 <= it <= 120
type Shallow = Int where 300 <= it <= 420

test "a click of the eraser takes the stone that it's on, or else the tree, and never both" (
  click: (Near, Near),
  center: (Near, Shallow),
  radius: ground.Radius,
) {
  var forest = Forest()
  foot = forest.add_knot(web.Knot { at: Point { x: 400, y: 300 }, reach: 60, tree: 400 })
  forest.add_tree(400, tree.Tree { foot, light: :sun })
  forest.add_stone(Stone { center: Point { x: 400 + center.0, y: center.1 }, radius })
  at = Position { x: F64(400 + click.0), y: F64(300 + click.1) }
  use_tool(edit forest, :eraser, at, at)

  (across, down) = (click.0 - center.0, 300 + click.1 - center.1)
  is_on_stone = across * across + down * down <= Int(radius) * radius
  is_on_tree = click.1 < 0 and click.0.abs() < 65
  expect forest.web.stones.is_empty() == is_on_stone
  expect forest.trees.is_empty() == (is_on_tree and not is_on_stone)
}

fn is_in_soil(at: Position) -> Bool { 0.0 <= at.x <= 1600.0 and 300.0 <= at.y <= 960.0 }

test "wherever a drag of Water or Dry goes, it takes the points within 60 of its way through the soil" (
  from: Place,
  to: Place,
) {
  set_time_limit(120s)
  var forest = Forest()
  for y in 300..=960 by 30 {
    for x in [0, 40, 150] {
      _ = forest.add_knot(web.Knot { at: Point { x, y }, reach: 30 })
    }
  }

  (start, end) = (from.position(), to.position())
  way = way_of(start, end, 1200).filter(is_in_soil)
  var soaked = copy forest
  watering.water(edit soaked, Set.of(soaked.web.knots.keys()))
  before = copy forest.web.knots
  use_tool(edit forest, :water, start, end)
  use_tool(edit soaked, :dry, start, end)
  for id, knot in before {
    expect forest.web.wet.has(id) != soaked.web.wet.has(id)

    // The ends of a drag are rounded to whole units, and `way` has one position to each unit or so.
    distance = closest_pass(way, knot.at) else continue
    if distance < 59.0 { expect forest.web.wet.has(id) }
    if distance > 62.0 { expect soaked.web.wet.has(id) }
  }
}

fn sweep(edit forest: Forest, tool: Tool, from: (Int, Int), to: (Int, Int)) {
  (start, end) =
    (Position { x: F64(from.0), y: F64(from.1) }, Position { x: F64(to.0), y: F64(to.1) })
  use_tool(edit forest, tool, start, end) catch _ { panic("there's room") }
}

test "a quick drag takes a point that's exactly 60 from its middle, and none that's 61" {
  var forest = Forest()
  for (x, y) in [(536, 552), (536, 551), (464, 648), (463, 648)] {
    _ = forest.add_knot(web.Knot { at: Point { x, y }, reach: 30 })
  }

  sweep(edit forest, :water, (100, 300), (900, 900))
  expect forest.web.wet.keys() == [0, 2]
}

test "a click of Water or Dry in the sky tends a tree and wets nothing, and one that slips into the soil doesn't" {
  tool = each(Tool.water, Tool.dry)
  var forest = Forest()
  sweep(edit forest, tool, (400, 295), (400, 299))
  expect forest.trees.size == 1 and forest.web.wet.is_empty()
  sweep(edit forest, tool, (400, 295), (400, 305))
  expect forest.trees[400].light == :sun and forest.web.wet.is_empty() == (tool == :dry)
}

// The threads that the hand-drawn points have thrown.
fn drawn_threads(forest: Forest) -> Map<web.Thread, web.Strength> {
  forest.web.threads.filter((thread, _) => forest.web.knots[thread.later].tree is none)
}

fn kept_count(forest: Forest) -> Int { forest.web.wet.values().sum(ends => ends.size) }

test "a faded pair gets its shading back, keeps it through time and a reload, and loses it once it's dry" {
  set_time_limit(120s)
  var forest = Forest()
  draw_level_roots(edit forest, 200, 600, [700, 760])
  plant_tree(edit forest, 1400, :sun)
  pass_time(edit forest, 4m)
  expect 0 < drawn_threads(forest).size < 40
  sweep(edit forest, :water, (200, 730), (600, 730))
  watered = drawn_threads(forest)
  expect watered.size == 246 and kept_count(forest) == 246 and forest.web.cord_count() == 0
  for _ in 0..2 {
    pass_time(edit forest, 10m)
    expect watered.all((thread, strength) => forest.web.threads.get(thread) == strength)
    expect kept_count(forest) == 246 and drawn_threads(forest).size < 246 + 40
    forest = Sketch.of(forest).restore()
  }

  before = copy forest.web.threads
  sweep(edit forest, :dry, (200, 730), (600, 730))
  expect forest.web.threads == before and forest.web.wet.is_empty()
  pass_time(edit forest, 4m)
  expect drawn_threads(forest).size < 40
}

test "kept threads swell into cords, and thin back to just what they were once the tree is felled" {
  set_time_limit(120s)
  var forest = Forest()
  draw_level_roots(edit forest, 380, 820, [420, 460])
  sweep(edit forest, :water, (380, 440), (820, 440))
  watered = copy forest.web.threads
  expect watered.size == 270 and kept_count(forest) == 270
  for x in [400, 800, 800] { sweep(edit forest, :tree, (x, 200), (x, 200)) }
  expect forest.web.wet.size == 90
  pass_time(edit forest, 3m)
  expect forest.trees[800].received > 0
  expect watered.any((thread, _) => forest.web.threads[thread] >= web.cord_strength)
  sweep(edit forest, :eraser, (800, 200), (800, 200))
  pass_time(edit forest, 10m)
  expect forest.web.cord_count() == 0
  expect watered.all((thread, strength) => forest.web.threads.get(thread) == strength)
}

test "a felled tree takes the kept threads that end on its roots, and time doesn't replace them" {
  var forest = Forest()
  plant_tree(edit forest, 400, :sun)
  plant_tree(edit forest, 1400, :sun)
  draw_level_roots(edit forest, 380, 420, [440])
  brush.draw(edit forest, 85, [Point { x: 380, y: 500 }])
  sweep(edit forest, :water, (400, 300), (400, 500))
  expect kept_count(forest) > 100
  sweep(edit forest, :eraser, (400, 200), (400, 200))
  left = kept_count(forest)
  pass_time(edit forest, 4m)
  expect forest.web.wet.size == 6 and left <= 5 and kept_count(forest) == left
}

fn places_of(forest: Forest) -> List<(Int, Int, Int)> {
  forest.web.stones.map(stone => (Int(stone.center.x), Int(stone.center.y), Int(stone.radius)))
}

// The stones crowd round the corner of the soil, so that they overlap and stick out of it.
type Inset = Int where 0 <= it <= 120

test "wherever the Stone tool presses and lets go, it moves the top stone by as much, or leaves it" (
  stones: [(Inset, Inset, ground.Radius); 3],
  press: (Near, Near),
  drag: (Near, Near),
) {
  is_flipped = each(false, true)
  var forest = Forest()
  for (across, down, radius) in stones {
    center = if is_flipped {
      Point { x: 1600 - across, y: 960 - down }
    } else {
      Point { x: across, y: 300 + down }
    }

    forest.add_stone(Stone { center, radius })
  }

  before = places_of(forest)
  (x, y) = (before[0].0 + press.0 / 2, before[0].1 + press.1 / 2)
  (from, to) =
    (Position { x: F64(x), y: F64(y) }, Position { x: F64(x + drag.0), y: F64(y + drag.1) })

  // A click in the sky tries to plant a tree, which a stone can be in the way of.
  use_tool(edit forest, :stone, from, to) catch obstacle { expect obstacle == :stony and y < 300 }

  var expected = copy before, top: Int? = none
  for i, (at_x, at_y, radius) in before {
    if (x - at_x).pow(2) + (y - at_y).pow(2) <= radius * radius { top = i }
  }

  if not (0 <= x <= 1600 and 300 <= y <= 960) {
    expect places_of(forest) == before
  } else if top is some(i) {
    moved = (before[i].0 + drag.0, before[i].1 + drag.1, before[i].2)
    is_on_picture = 0 <= x + drag.0 <= 1600 and 0 <= y + drag.1 <= 960
    if drag != (0, 0) and is_on_picture and 0 <= moved.0 <= 1600 and 300 <= moved.1 <= 960 {
      _ = expected.remove(i)
      expected.push(moved)
    }

    expect places_of(forest) == expected and forest.trees.is_empty()
  } else {
    expect places_of(forest)[..3] == before and forest.web.stones[3].center == Point { x, y }
  }
}

test "a stone can be moved along the very edge of the soil, but not past it or from off the picture" {
  (from, to, center) = each(
    ((500.0, 320.0), (600.0, 319.9999), (600, 300)),
    ((500.0, 320.0), (600.0, 319.0), (500, 300)),
    ((500.0, 320.0), (501.0, 320.0), (501, 300)),
    ((500.0, 320.0), (0.0, 960.0), (0, 940)),
    ((500.0, 320.0), (0.0, 961.0), (500, 300)),
    ((480.0, 300.0), (1580.0, 960.0), (1600, 960)),
    ((480.0, 300.0), (1581.0, 960.0), (500, 300)),
    ((480.0, 300.0), (-1.0, 500.0), (500, 300)),
  )
  var forest = Forest()
  forest.add_stone(Stone { center: Point { x: 500, y: 300 }, radius: 42 })
  use_tool(edit forest, :stone, Position { x: from.0, y: from.1 }, Position { x: to.0, y: to.1 })
  expect places_of(forest) == [(center.0, center.1, 42)]
}

test "a click on the part of a stone that sticks up into the sky is still meant for a tree" {
  var forest = Forest()
  forest.add_stone(Stone { center: Point { x: 500, y: 310 }, radius: 110 })
  (from, to) = (Position { x: 590.0, y: 290.0 }, Position { x: 595.0, y: 290.0 })
  expect use_tool(edit forest, :stone, from, to) fails Obstacle.stony
  expect places_of(forest) == [(500, 310, 110)]
}

// A view of the middle of the soil, from its center to each side.
type Extent = Int where 5 <= it <= 150

test "whichever side of any view a drag leaves by, a tool acts along the part in view and nowhere else" (
  extents: [Extent; 4],
  to: (Offset, Offset),
) {
  set_time_limit(120s)
  (tool, radius) = each((Tool.eraser, 18.0), (Tool.water, 60.0), (Tool.dry, 60.0))
  [left, up, right, down] = extents
  view = Area {
    left: F64(800 - left),
    top: F64(630 - up),
    right: F64(800 + right),
    bottom: F64(630 + down),
  }

  var forest = Forest()
  for i in 0..21 * 21 {
    at = Point { x: 500 + 30 * (i % 21), y: 330 + 30 * (i / 21) }
    id = forest.add_knot(web.Knot { at, reach: 30 })
    if tool == :dry { forest.water(id, []) }
  }

  before = copy forest.web
  (start, end) =
    (Position { x: 800.0, y: 630.0 }, Position { x: F64(800 + to.0), y: F64(630 + to.1) })
  use_tool(edit forest, tool, start, end, view: view)
  way = way_of(start, end, 300)
    .filter(at => view.left <= at.x <= view.right and view.top <= at.y <= view.bottom)

  for id, knot in before.knots {
    distance = closest_pass(way, knot.at) else panic("the drag starts in view")
    is_changed = not forest.web.knots.has(id) or forest.web.wet.has(id) != before.wet.has(id)

    // The eraser rubs every 9 units or so, and so can stop that far short of the edge.
    slack = if tool == :eraser { 10.0 } else { 1.0 }
    if distance < radius - slack { expect is_changed }
    if distance > radius + 2.5 { expect not is_changed }
  }
}

test "a click in the sky that slips out of view plants and fells nothing" {
  tool = each(Tool.root, Tool.eraser)
  var forest = Forest()
  if tool == :eraser { plant_tree(edit forest, 400, :sun) }
  (from, to) = (Position { x: 400.0, y: 104.0 }, Position { x: 400.0, y: 98.0 })
  trees = forest.trees.size
  use_tool(edit forest, tool, from, to, view: Area { ..whole_picture, top: 100.0 })
  expect forest.trees.size == trees
  use_tool(edit forest, tool, from, to)
  expect forest.trees.size == 1 - trees
}

test "a release that comes with no move has to be on the stage, and acts where the tool last moved" {
  (y, trees) = each((150.0, [400]), (90.0, List<Int>()))
  start = Position { x: 400.0, y: 200.0 }
  var forest = Forest()
  Gesture(:tree, start, 70)
    .finish(edit forest, Position { x: 900.0, y }, Area { ..whole_picture, top: 100.0 })
  expect forest.trees.keys() == trees
}
