// One tree, and how it makes and burns sugar.
import json { Json }

// Left alone, a tree's sugar settles at the level that its light supports.
pub table Light | level: Int {
  sun           | 100
  shade         | 5
}

Light is Json

pub fn Light.opposite(self) -> Light {
  if self == :sun { :shade } else { :sun }
}

pub const seedling_sugar = 30

// A tree with less sugar than this is losing its leaves.
pub const hungry_below = 20

// How much surplus adds up to one unit of sugar. The more it takes, the slower trees change.
const surplus_per_unit = 160

pub type Surplus = Int where -surplus_per_unit < it < surplus_per_unit
pub type Amount = Int where it >= 0

pub data Tree {
  foot: Int,  // The id of the knot at the foot of its trunk.
  light: Light,
  sugar: Amount = seedling_sugar,
  surplus: Surplus = 0,
  given: Amount = 0,
  received: Amount = 0,
}

pub fn Tree.is_hungry(self) -> Bool { @sugar < hungry_below }

// What the next tick will add to its sugar.
pub spec fn Tree.growth(self) -> Int {
  surplus = @surplus + @light.level - @sugar
  if surplus >= surplus_per_unit {
    1
  } else if surplus <= -surplus_per_unit and @sugar > 0 {
    -1
  } else {
    0
  }
}

// One tick of making and burning, which returns the change in its sugar. The richer a tree is, the
// more it burns.
pub fn Tree.live(edit self) -> ignorable Int {
  claim identical(self, Tree { ..old self, sugar: @sugar, surplus: @surplus })
  claim (@sugar - old @sugar).abs() <= 1
  claim result == (old self).growth() and @sugar == old @sugar + result

  // It never burns sugar that its light could support, or makes more than that.
  claim if result < 0 { @sugar >= @light.level }
  claim if result > 0 { @sugar <= @light.level }

  // It can burn only one unit a tick. If it owed the rest, it would go on burning until it starved.
  surplus = max(@surplus + @light.level - @sugar, 1 - 2 * surplus_per_unit)
  change = surplus / surplus_per_unit
  @surplus = surplus % surplus_per_unit
  @sugar += change
  change
}

test "a tree that's left alone settles at the level of its light" (light: Light, sugar: u8) {
  var tree = Tree { foot: 0, light, sugar }
  for _ in 0..2000 { tree.live() }
  expect tree.sugar == (if light == :sun { 100 } else { 5 })
}

test "a very rich tree burns down to the level of its light, and doesn't go on to starve" {
  var tree = Tree { foot: 0, light: :sun, sugar: 1000 }
  for _ in 0..4000 {
    tree.live()
    expect tree.sugar >= 100
  }

  expect tree.sugar == 100
}
