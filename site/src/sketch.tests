import ./growth/erasing
import ./growth/fixtures { pass_time }
import ./growth/scenes { Scene }
import ./growth/watering

fn parent_place(knots: Map<Int, Knot>, knot: Knot) -> Point? { knots.get(try knot.parent)?.at }

// Each root's and thread's ends, which don't depend on how the knots are numbered.
fn lines_of(forest: Forest) -> List<(Point, Point?, Int)> {
  knots = forest.web.knots
  knots.values().map(knot => (knot.at, parent_place(knots, knot), 0)) + forest.web.threads.map(
    (thread, strength) => (knots[thread.later].at, some(knots[thread.earlier].at), Int(strength))
  )
}

fn reaches_of(forest: Forest) -> List<(Reach, Across?)> {
  forest.web.knots.values().map(knot => (knot.reach, knot.tree))
}

test "a forest comes back as it was saved, even with gaps where roots were erased" {
  var forest = Scene.whorl.grow()
  for x in 500..700 by 10 { erasing.rub(edit forest, Point { x, y: 700 }) }
  restored = json.decode<Sketch>(json.encode(Sketch.of(forest))).restore()
  expect restored.age == forest.age and forest.age == 300
  expect restored.web.next_id < forest.web.next_id and not forest.parcels.is_empty()
  expect lines_of(restored) == lines_of(forest) and restored.web.stones == forest.web.stones
  expect reaches_of(restored) == reaches_of(forest) and restored.trees.keys() == forest.trees.keys()
  for id, tree in restored.trees {
    expect tree.sugar == forest.wealth(id) and tree.light == forest.trees[id].light
    expect restored.web.knots[tree.foot].at == Point { x: id, y: 300 }
  }
}

test "a saved thread that's too long, or a tree with no foot, is left out" {
  sketch = Sketch {
    knots: [(100, 400, 50, none, none), (150, 400, 50, none, none), (201, 400, 50, 7, none)],
    threads: [(0, 1, 900), (1, 2, 900), (2, 9, 900)],
    trees: [SavedTree { foot: 9, light: :sun, sugar: 5 }],
  }

  forest = sketch.restore()
  expect forest.web.threads.keys() == [Thread.between(0, 1)] and forest.trees.is_empty()
  expect forest.web.knots[2].parent is none
}

test "whatever is saved can be opened, lived in and saved again" (sketch: Sketch) {
  var forest = sketch.restore()
  pass_time(edit forest, 2s)
  expect Sketch.of(forest).knots.size == sketch.knots.size
}

test "a saved root that leaps across the soil is broken there, so no sugar can take the leap" {
  sketch = Sketch {
    knots: [(100, 300, 60, none, 100), (900, 300, 60, 0, 900)],
    trees: [
      SavedTree { foot: 0, light: :sun, sugar: 90 },
      SavedTree { foot: 1, light: :shade, sugar: 5 },
    ],
  }

  var forest = sketch.restore()
  pass_time(edit forest, 2s)
  expect forest.trees.size == 2 and forest.sent == 0
}

test "a saved tree is left out if its foot isn't under its trunk" {
  sketch = Sketch {
    knots: [(100, 300, 60, none, 500), (700, 400, 60, none, 700), (900, 300, 60, none, 900)],
    trees: [0, 1, 2].map(foot => SavedTree { foot, light: :sun, sugar: 5 }),
  }

  expect sketch.restore().trees.keys() == [900]
}

// Where each wet point is, and where its kept threads end.
fn wet_places(forest: Forest) -> Map<(Point, List<Point>), Int> {
  var places = Map<(Point, List<Point>), Int>()
  for id, ends in forest.web.wet {
    places.increment((forest.web.knots[id].at, ends.map(end => forest.web.knots[end].at)))
  }

  places
}

test "wet points and kept threads come back as they were saved, even after erasing" {
  var forest = Scene.whorl.grow()
  watering.water(edit forest, Set.of(forest.web.knots.keys().filter(id => id % 3 > 0).reversed()))
  for x in 500..700 by 10 { erasing.rub(edit forest, Point { x, y: 700 }) }
  saved = Sketch.of(forest)
  restored = json.decode<Sketch>(json.encode(saved)).restore()
  expect forest.web.wet.size > 500 and wet_places(restored) == wet_places(forest)
  expect lines_of(restored) == lines_of(forest) and Sketch.of(restored) == saved
}

test "a save from before there was water opens dry, and so does every scene" {
  text = `{"knots":[[100,400,50,null,null],[150,400,50,null,null]],"threads":[[0,1,900]],"stones":[],"trees":[]}`
  forest = json.decode<Sketch>(text).restore()
  expect forest.web.threads.values() == [900] and forest.web.wet.is_empty() and forest.age == 0
  for scene in Scene.all { expect scene.grow().web.wet.is_empty() }
}

test "a saved kept thread is left out if it's too long, crosses a stone or is one too many" {
  sketch = Sketch {
    knots: [100, 230, 160, 161, 162, 163, 164, 165, 166, 170].map(
      x => (x, 400, u8(60), none, none)
    ),
    stones: [(200, 400, 20)],
    wet: [(9, [0, 1, 9, 99, 2, 3, 4]), (9, [4, 5, 6, 7, 8]), (99, [0])],
  }

  expect Sketch.of(sketch.restore()).wet == [(9, [2, 3, 4, 5, 6, 7])]
}

test "an older save's stones are where they were first put, and a moved one's origin is saved" {
  var forest = json.decode<Sketch>(`{"stones":[[100,400,50],[300,500,20]]}`).restore()
  expect forest.web.stones.all(stone => stone.first_center() == stone.center)
  for (index, x) in [(0, 700), (1, 900)] { forest.move_stone(index, Point { x, y: 600 }) }
  saved = json.decode<Sketch>(json.encode(Sketch.of(forest)))
  expect saved.stones == [(300, 500, 20), (900, 600, 50)] and saved.origins == [(1, 100, 400)]
  expect saved.restore() == forest
}
