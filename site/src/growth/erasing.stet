// The eraser, which is the only thing that removes a root, a stone or a tree.
import ../rules/accounts { holding, keeps_all_sugar }
import ../rules/forest { Forest }
import ../rules/ground { Point }

pub const radius: u8 = 18

// Rubs out the hand-drawn roots that are under the eraser. A tree's own roots stay for as long as
// the tree does.
pub fn rub(edit forest: Forest, at: Point) {
  claim keeps_all_sugar(old forest, forest)
  claim every id, _ in forest.web.knots { (old forest.web.knots).has(id) }
  claim every id, knot in old forest.web.knots {
    forest.web.knots.get(id)
      == (if knot.tree is none and at.is_within(radius, knot.at) { none } else { some(knot) })
  }

  var ids = Set<Int>()
  for id, knot in forest.web.knots {
    if knot.tree is none and at.is_within(radius, knot.at) { ids.add(id) }
  }

  prove every id, knot in forest.web.knots {
    ids.has(id) == (knot.tree is none and at.is_within(radius, knot.at))
  }

  prove every _, tree in forest.trees { not ids.has(tree.foot) }
  if ids.size > 0 { forest.remove_knots(ids) }
}

// Removes the stones that are at this position. It may be in the sky, where a stone can stick up.
pub fn lift_stones(edit forest: Forest, x: F64, y: F64) {
  claim keeps_all_sugar(old forest, forest) and identical(forest.web.knots, old forest.web.knots)

  under = forest.web.stones.filter(stone => stone.is_at(x, y))
  for stone in under { forest.remove_stone(stone) }
}

// Removes a tree, with its own roots.
pub fn fell(edit forest: Forest, tree: Int) {
  claim not forest.trees.has(tree)
  claim every id, _ in old forest.trees {
    id == tree or (forest.trees.has(id) and holding(forest, id) == holding(old forest, id))
  }

  claim every id, knot in old forest.web.knots {
    forest.web.knots.get(id) == (if knot.tree == tree { none } else { some(knot) })
  }

  forest.remove_tree(tree)
  ids = Set.of(forest.web.knots.keys().filter(id => forest.web.knots[id].tree == tree))
  prove every id, knot in forest.web.knots { ids.has(id) == (knot.tree == tree) }
  prove every _, other in forest.trees { not ids.has(other.foot) }
  forest.remove_knots(ids)
}
