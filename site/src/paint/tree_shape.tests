import ../rules/forest { Forest }
import ../rules/ground { Point }
import ../rules/tree { Tree }
import ../rules/web { Knot }

test "wherever a tree stands, a click on any of its leaves finds it" {
  set_time_limit(120s)
  for id in 65..=1535 {
    var forest = Forest()
    foot = forest.add_knot(Knot { at: Point { x: id, y: 300 }, reach: 60, tree: id })
    forest.add_tree(id, Tree { foot, light: :sun })
    for leaf in shape_of(id).leaves { expect planting.tree_near(forest, F64(id) + leaf.x) == id }
  }
}
