import ../rules/web { Knot, Thread }
import ./brush
import ./erasing
import ./fixtures { draw_level_roots, pass_time, plant_tree }

fn water_all(edit forest: Forest) { water(edit forest, Set.of(forest.web.knots.keys())) }

fn thrown_by(forest: Forest, id: Int) -> List<Int> {
  forest.web.threads.keys().filter(thread => thread.later == id).map(thread => thread.earlier)
}

// The slow way: the real brush draws the knot again, on a web of just the knots before it.
fn brush_would_throw(forest: Forest, id: Int) -> Int {
  var bare = Forest(), erased = Set<Int>()
  for stone in forest.web.stones { bare.add_stone(stone) }
  for earlier in 0..id {
    _ = bare.add_knot(forest.web.knots.get(earlier) else forest.web.knots[id])
    if not forest.web.knots.has(earlier) { erased.add(earlier) }
  }

  bare.remove_knots(erased)
  _ = spinning.grow_knot(edit bare, forest.web.knots[id])
  bare.web.threads.size
}

fn near(corner: Point, edit dice: Dice) -> Point {
  Point.nearest(
    F64(corner.x) + dice.between(-150.0, 150.0),
    F64(corner.y) + dice.between(-150.0, 150.0),
  )
}

// A tree, and strokes of many reaches. Time has passed, and stones and the eraser have come since.
fn doodle(corner: Point, edit dice: Dice) -> Forest {
  var forest = Forest()
  for stroke in 0..5 {
    reach = u8(30 + dice.below(91))
    brush.draw(edit forest, reach, [near(corner, edit dice), near(corner, edit dice)])
    if stroke == 2 { plant_tree(edit forest, corner.x, :sun) }
  }

  if dice.below(2) == 0 { water_all(edit forest) }
  for _ in 0..dice.below(4) * 550 { forest.fade() }
  pass_time(edit forest, 10s)
  for _ in 0..2 {
    forest.add_stone(Stone { center: near(corner, edit dice), radius: u8(20 + dice.below(91)) })
    erasing.rub(edit forest, near(corner, edit dice))
  }

  forest
}

test "a watered point keeps as many threads as the brush would throw, and makes up just what it lacks" (
  corner: Point,
  seed: u16,
) {
  set_time_limit(120s)
  var dice = Dice(seed)
  before = doodle(corner, edit dice)
  ids = Set.of(before.web.knots.keys().filter(_ => dice.below(4) == 0))
  var forest = copy before
  water(edit forest, ids)
  for id, knot in forest.web.knots {
    (had, has) = (thrown_by(before, id), thrown_by(forest, id))
    if not ids.has(id) {
      expect has == had and forest.web.wet.get(id) == before.web.wet.get(id)
      continue
    }

    (due, kept, was_kept) =
      (brush_would_throw(before, id), forest.web.wet[id], before.web.wet.get(id) else [])
    expect kept.size == max(due, was_kept.size) and was_kept.all(earlier => kept.has(earlier))
    expect has.size == max(due, had.size) and Set.of(kept).size == kept.size
    for earlier in has {
      thread = Thread { earlier, later: id }
      least = if kept.has(earlier) { knot.strength_to(forest.web.knots[earlier].at) } else { 1 }
      expect forest.web.threads[thread] == max(before.web.threads.get(thread) else 1, least)
      expect had.has(earlier) or not spinning.just_behind(forest.web, knot).has(earlier)
    }
  }

  once = copy forest
  water(edit forest, ids)
  expect forest == once
}

test "a thread at the longest reach is found, wherever in its patch the knot is" {
  for x in 240..=360 by 7 {
    for (across, down) in [(-120, 0), (120, 0), (0, 120), (-72, -96), (84, 85), (-85, -84)] {
      var forest = Forest()
      (from, to) = (Point { x, y: x + 240 }, Point { x: x + across, y: x + 240 + down })
      for at in [to, from] { _ = forest.add_knot(Knot { at, reach: 120 }) }
      water_all(edit forest)
      expect forest.web.wet[1] == [0]
    }
  }
}

test "a point with threads to spare keeps its oldest, and loses none" {
  var forest = Forest()
  for x in 100..=190 by 10 {
    _ = forest.add_knot(Knot { at: Point { x, y: 500 }, reach: 100 })
  }

  for earlier in [8, 1, 7, 2, 6, 3, 5, 4] { forest.spin(Thread { earlier, later: 9 }, 100) }
  water(edit forest, Set.of([9]))
  expect forest.web.wet[9] == [8, 1, 7, 2, 6, 3]
  expect forest.web.threads.size == 8 and forest.web.threads.values().count(it => it == 100) == 2
}

test "a large drawing counts as mostly faded from about when half of its threads have gone" {
  var forest = Forest()
  for y in 400..900 by 40 { draw_level_roots(edit forest, 100, 1500, [y]) }
  at_first = forest.web.threads.size
  while forest.web.threads.size * 100 > at_first * 54 { forest.fade() }
  expect forest.web.knots.size > 3 * most_sampled and not has_mostly_faded(forest.web)
  while forest.web.threads.size * 100 > at_first * 46 { forest.fade() }
  expect has_mostly_faded(forest.web)
}
