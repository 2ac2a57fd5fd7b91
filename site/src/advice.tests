import ./growth/fixtures { draw_level_roots, live_on }
import ./growth/life { Life }
import ./growth/scenes { Scene }
import ./rules/ground { Across, Point }
import ./rules/tree { Light, Tree }
import ./rules/web { Knot, Thread }
import ./sketch { Sketch }

fn suggests_water(forest: Forest) -> Bool { for_forest(forest).contains("Water") }

// Trees with no roots but their feet, which one root along the surface joins unless `is_cut`.
fn bare_trees(lights: [Light], is_cut: Bool = false) -> Forest {
  var forest = Forest(), parent: Int? = none
  for x in 100..=300 by 10 {
    tree: Across? = if x % 100 == 0 { x } else { none }
    if is_cut and x == 150 { parent = none }
    foot = forest.add_knot(Knot { at: Point { x, y: 300 }, reach: 30, parent, tree })
    parent = foot
    if tree is some(id) and lights.get(id / 100 - 1) is some(light) {
      forest.add_tree(id, Tree { foot, light })
    }
  }

  forest
}

// Ten pairs of dots, each with room for one thread. This many still have theirs.
fn add_shading(edit forest: Forest, left: Int) {
  for i in 0..10 {
    (a, b) = (Point { x: 100 + 100 * i, y: 800 }, Point { x: 100 + 100 * i, y: 820 })
    earlier = forest.add_knot(Knot { at: a, reach: 30 })
    later = forest.add_knot(Knot { at: b, reach: 30 })
    if i < left { forest.spin(Thread { earlier, later }, 900) }
  }
}

test "Water is suggested once more than half of the shading has gone, if nothing is wet" {
  left = each(0..=10)
  var forest = bare_trees([:sun, :shade])
  add_shading(edit forest, left)
  expect suggests_water(forest) == (left < 5)
  forest.water(0, [])
  expect for_forest(forest) == all_is_well
  forest.dry(0)
  expect suggests_water(Sketch.of(forest).restore()) == (left < 5)
}

test "a drawing that never had any shading isn't said to have lost it" {
  expect for_forest(bare_trees([:sun, :shade])) == all_is_well
}

test "only a missing or cut-off tree comes before Water" {
  cases: List<(List<Light>, Bool, Str)> = [
    ([], false, "Draw another root"),
    ([:sun], false, "Click the sky to plant a second tree."),
    ([:sun, :shade], true, "The "),
    ([:sun, :sun], true, "Most of the shading has faded."),
    ([:shade, :shade], false, "Most of the shading has faded."),
  ]
  for (lights, is_cut, start) in cases {
    var forest = bare_trees(lights, is_cut: is_cut)
    add_shading(edit forest, 0)
    expect for_forest(forest).starts_with(start)
  }
}

test "no scene suggests Water as it opens" { expect not suggests_water(each(Scene.all).grow()) }

// How many threads there are below the veins.
fn deep_threads(forest: Forest) -> Int {
  forest.web.threads.count((thread, _) => forest.web.knots[thread.later].at.y > 650)
}

test "the rescued grove suggests Water, and then keeps both its deep shading and its veins" {
  set_time_limit(240s)
  var forest = Scene.grove.grow()
  at_first = deep_threads(forest)
  draw_level_roots(edit forest, 1460, 1150, [400])
  expect for_forest(forest) == all_is_well
  var life = Life(forest)
  live_on(edit life, edit forest, 4m)
  expect suggests_water(forest) and deep_threads(forest) * 4 < at_first
  watering.water(edit forest, Set.of(forest.web.knots.keys()))
  live_on(edit life, edit forest, 5m)
  expect for_forest(forest) == all_is_well
  expect (deep_threads(forest) - at_first).abs() * 10 < at_first
  expect 100 < forest.web.cord_count() < 200
}
