// The eraser, which is the only thing that removes a root, a stone or a tree.
import ../rules/forest { Forest }
import ../rules/ground { Point }

pub const radius: u8 = 18

// Rubs out the hand-drawn roots and the stones that are under the eraser. A tree's own roots stay
// for as long as the tree does.
pub fn rub(edit forest: Forest, at: Point) {
  var ids = Set<Int>()
  for id, knot in forest.web.knots {
    if knot.tree is none and at.is_within(radius, knot.at) { ids.add(id) }
  }

  if ids.size > 0 { forest.remove_knots(ids) }
  if forest.web.stones.any(stone => stone.covers(at)) { forest.remove_stones_at(at) }
}

// Removes a tree, with its own roots.
pub fn fell(edit forest: Forest, tree: Int) {
  forest.remove_tree(tree)
  forest.remove_knots(
    Set.of(forest.web.knots.keys().filter(id => forest.web.knots[id].tree == tree))
  )
}
