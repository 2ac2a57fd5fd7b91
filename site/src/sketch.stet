// A forest in the form in which it's saved.
import json { Json }
import ./rules/forest { Forest }
import ./rules/ground { Across, Down, Point, Radius, Stone }
import ./rules/tree { Light, Tree }
import ./rules/web { Knot, Reach, Strength, Thread }

// There are thousands of knots and threads, so they're tuples, which JSON writes without names. A
// knot or a stone is named by its position in its list.
pub data Sketch {
  knots: List<(Across, Down, Reach, Size?, Across?)> = [],  // The last two are its parent and tree.
  threads: List<(Size, Size, Strength)> = [],
  stones: List<(Across, Down, Radius)> = [],
  trees: List<SavedTree> = [],
  wet: List<(Size, List<Size>)> = [],  // A wet knot, and the earlier ends of its kept threads.
  origins: List<(Size, Across, Down)> = [],  // A moved stone, and where it was first put.
  age: Age = 0,

  // This changes at each edit, even one that leaves the same drawing at an earlier time.
  edition: u32 = 0,
}

// That's three million years of ticks. A forest that's been given it by hand is saved as no older.
const oldest = 1_000_000_000_000_000

type Age = Int where 0 <= it <= oldest

// A tree can pass 100 if much arrives at once, but never comes near this. The limit only refuses
// text that's been changed by hand.
type Sugar = Int where 0 <= it <= 1_000_000

pub data SavedTree { foot: Size, light: Light, sugar: Sugar }

Sketch is Json
SavedTree is Json

// Sugar that's on its way is saved as having arrived.
pub fn Sketch.of(forest: Forest) -> Sketch {
  // Every thread's ends and every tree's foot are found. Only a huge amount of sugar could stop it.
  claim never panics except [saved_sugar, Forest.wealth]

  var sketch = Sketch { age: forest.age.clamp(0, oldest) }, positions = Map<Int, Size>()
  for id, knot in forest.web.knots {
    positions[id] = sketch.knots.size
    parent = if knot.parent is some(before) { positions.get(before) } else { none }
    sketch.knots.push((knot.at.x, knot.at.y, knot.reach, parent, knot.tree))
  }

  // These go in the knots' order, so that the same drawing always gives the same list.
  for id, _ in forest.web.knots {
    ends = forest.web.wet.get(id) else continue
    sketch.wet.push((positions[id], ends.map(earlier => positions[earlier])))
  }

  for thread, strength in forest.web.threads {
    sketch.threads.push((positions[thread.earlier], positions[thread.later], strength))
  }

  for index, stone in forest.web.stones {
    sketch.stones.push((stone.center.x, stone.center.y, stone.radius))
    if stone.origin is some(origin) { sketch.origins.push((index, origin.x, origin.y)) }
  }

  for id, tree in forest.trees {
    sketch.trees.push(SavedTree {
      foot: positions[tree.foot],
      light: tree.light,
      sugar: saved_sugar(forest, id),
    })
  }

  sketch
}

fn saved_sugar(forest: Forest, id: Int) -> Sugar { forest.wealth(id) }

// Whether the two differ only in what time changes, which is the threads, the sugar and the age.
// Time never changes which threads are kept.
pub fn Sketch.is_same_drawing_as(self, other: Sketch) -> Bool {
  @edition == other.edition
    and @knots == other.knots
    and @stones == other.stones
    and @origins == other.origins
    and @wet == other.wet
    and @plantings() == other.plantings()
}

fn Sketch.plantings(self) -> List<(Size, Light)> { @trees.map(tree => (tree.foot, tree.light)) }

// Saved text can be changed by hand, so this leaves out any part that breaks the rules.
pub fn Sketch.restore(self) -> Forest {
  var forest = Forest(age: @age)
  origins = Map.of(@origins, ((index, x, y)) => (index, Point { x, y }))
  for index, (x, y, radius) in @stones {
    forest.add_stone(Stone { center: Point { x, y }, radius, origin: origins.get(index) })
  }

  for (x, y, reach, before, tree) in @knots {
    parent = before.map(position => Int(position))
    _ = forest.add_knot(Knot { at: Point { x, y }, reach, parent, tree })
  }

  for (earlier, later, strength) in @threads { forest.spin(Thread { earlier, later }, strength) }
  for (id, ends) in @wet { forest.water(id, ends.map(position => Int(position))) }
  for tree in @trees {
    id = forest.web.knots.get(tree.foot)?.tree else continue
    forest.add_tree(id, Tree { foot: tree.foot, light: tree.light, sugar: tree.sugar })
  }

  forest
}
