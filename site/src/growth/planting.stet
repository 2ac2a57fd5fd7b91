// Planting a tree, which puts down roots of its own.
import math { pi }
import ../rules/accounts { only_adds }
import ../rules/forest { Forest }
import ../rules/ground { Point }
import ../rules/tree { Light, Tree }
import ../rules/web { Knot }
import ./brush
import ./noise { Dice }
import ./spinning

// No two trunks are closer than this, and none is closer than half of it to the picture's side.
pub const tree_spacing = 130

const root_reach = 60

pub table Obstacle | message: Str {
  crowded          | "There's no room for a tree there. Try a little farther along."
  stony            | "A tree can't take root on a stone."
  full             | "The soil can't hold any more of that. Erase something to make room."
}

// A click within its `spread` of the trunk is a click on the tree.
pub table Species | title: Str | spread: F64 {
  oak             | "oak"      | 100.0
  birch           | "birch"    | 65.0
  fir             | "fir"      | 65.0
}

// What grows depends on the spot, so a tree is the same each time that it's painted.
pub fn species_at(id: Int) -> Species { Species.all[Dice(id / 40).below(Species.all.size)] }

// Where a tree would stand if it were planted at `x`.
pub fn spot_for(x: F64) -> Point {
  margin = F64(tree_spacing / 2)
  Point.nearest(x.clamp(margin, F64(ground.width) - margin), 0.0)
}

pub fn obstacle_at(forest: Forest, spot: Point) -> Obstacle? {
  if forest.trees.any((id, _) => (id - spot.x).abs() < tree_spacing) { return :crowded }
  if forest.web.stones.any(stone => stone.covers(spot)) { return :stony }
  none
}

// The tree whose trunk or crown is over `x`. Where crowns overlap, it's the one that `x` is deeper
// in.
pub fn tree_near(forest: Forest, x: F64) -> Int? {
  forest.trees.keys().filter(id => way_out(id, x) < 1.0).min_by(id => way_out(id, x))
}

// How far `x` is from a tree's trunk, where 1 is the edge of its crown.
fn way_out(id: Int, x: F64) -> F64 { (F64(id) - x).abs() / species_at(id).spread }

pub fn plant(edit forest: Forest, x: F64, light: Light) fails Obstacle {
  claim only_adds(old forest, forest)

  spot = spot_for(x)
  if obstacle_at(forest, spot) is some(obstacle) { fail obstacle }
  foot = forest.add_knot(Knot { at: spot, reach: root_reach, tree: spot.x })
  forest.add_tree(spot.x, Tree { foot, light })

  var dice = Dice(spot.x)
  taproot = grow_root(edit forest, foot, pi / 2.0, 13, edit dice)
  for i, fork in taproot {
    if i % 2 == 0 or i > 8 { continue }
    for side in [-1.0, 1.0] {
      heading = pi / 2.0 + side * (dice.between(1.1, 1.45) - 0.06 * F64(i))
      _ = grow_root(edit forest, fork, heading, 9 - i / 2 + dice.below(2), edit dice)
    }
  }
}

// Grows a root that wanders and sags as it goes, and returns the ids of its knots.
fn grow_root(
  edit forest: Forest,
  from: Int,
  heading: F64,
  length: Int,
  edit dice: Dice,
) -> List<Int> {
  claim only_adds(old forest, forest)

  var ids = List<Int>(), angle = heading
  for _ in 0..length {
    parent = ids.last() else from
    knot = copy forest.web.knots[parent]
    angle += dice.between(-0.24, 0.24) + 0.06 * (pi / 2.0 - angle)
    at = brush.step(knot.at, angle, forest.web.stones, 1.0) else break
    ids.push(spinning.grow_knot(edit forest, Knot { ..knot, at, parent }))
  }

  ids
}
