import ../rules/ground { Stone }
import ./fixtures { draw_level_roots }

test "a tree's roots all lead back to the foot of its trunk" {
  var forest = Forest()
  plant(edit forest, 400.0, :shade)
  tree = forest.trees[400]
  expect tree.light == :shade and forest.web.knots[tree.foot].at == Point { x: 400, y: 300 }
  expect forest.web.knots.size > 50
  for id, knot in forest.web.knots {
    expect knot.tree == 400
      and (id == tree.foot or (knot.parent is some(parent) and forest.web.joins(id, parent)))
  }
}

test "a tree's roots throw threads to a line that was drawn before it" {
  var forest = Forest()
  draw_level_roots(edit forest, 300, 500, [440], reach: 60)
  plant(edit forest, 400.0, :sun)
  expect forest.web.threads.any((thread, _) => forest.web.knots[thread.earlier].tree is none)
}

test "a tree needs room, and soil that isn't stone" {
  var forest = Forest()
  forest.add_stone(Stone { center: Point { x: 900, y: 320 }, radius: 40 })
  plant(edit forest, 400.0, :sun)
  expect plant(edit forest, 529.0, :sun) fails Obstacle.crowded
  expect plant(edit forest, 910.0, :sun) fails Obstacle.stony
  plant(edit forest, 530.0, :sun)
  plant(edit forest, -20.0, :sun)
  expect forest.trees.keys() == [400, 530, 65]
}

test "a tree is joined to a line whenever any of its roots comes within reach" {
  for x in 600..760 {
    var forest = Forest()
    brush.draw(edit forest, 60, [Point { x, y: 330 }, Point { x, y: 430 }])
    plant(edit forest, 570.0, :sun)
    knots = forest.web.knots
    is_near = knots.any(
      (_, a) => a.tree is none and knots.any((_, b) => b.tree == 570 and b.at.is_within(60, a.at))
    )
    expect is_near == forest.web.threads.any((thread, _) => knots[thread.earlier].tree is none)
  }
}

test "a click on the outer leaves of an oak finds the oak, and not its neighbor" {
  var forest = Forest()
  for x in [800.0, 670.0] { plant(edit forest, x, :sun) }
  expect species_at(800) == :oak and species_at(670) == :birch
  expect tree_near(forest, 870.0) == 800 and tree_near(forest, 732.0) == 800
}
