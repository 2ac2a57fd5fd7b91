// Paints all the trees, and remembers what it needs to from one frame to the next.
import browser
import ../rules/forest { Forest }
import ./pen { Pen }
import ./tree_shape { Shape }
import ./trees

const seconds_to_spring_up = 0.7

data Sapling { shape: Shape, first_seen: F64 }

pub type Grove { saplings: Map<Int, Sapling> = Map() }

pub fn Grove.new() -> Grove { Grove {} }

// With no time, the picture is a still one, in which every tree is full grown.
pub fn Grove.paint(edit self, pen: Pen, forest: Forest, time: F64?) {
  seconds = time else 0.0
  @saplings.retain((id, _) => forest.trees.has(id))
  for id, tree in forest.trees { trees.paint_light(pen, id, tree, seconds) }
  for id, tree in forest.trees {
    if not @saplings.has(id) {
      @saplings[id] = Sapling { shape: tree_shape.shape_of(id), first_seen: seconds }
    }

    age = (seconds - @saplings[id].first_seen) / seconds_to_spring_up
    left = if time is none { 0.0 } else { max(1.0 - age, 0.0) }
    trees.paint(pen, id, tree, @saplings[id].shape, 1.0 - left * left * left, seconds)
  }
}
