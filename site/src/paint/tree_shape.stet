// The branches and leaves of each kind of tree. The foot of the trunk is at the origin.
import math { pi }
import ../growth/noise { Dice }
import ../growth/planting

const up = -pi / 2.0

pub data Branch { x: F64 = 0.0, y: F64 = 0.0, angle: F64 = up, length: F64, width: F64 }

// As a tree goes hungry, the leaves with the highest `need` are the first to fall.
pub data Leaf { x: F64, y: F64, size: F64, tilt: F64, need: F64, tone: Int }

// How a bunch of leaves grows. Without a tilt, they point every way.
data Tuft { count: Int, spread: F64, size: F64, tilt: F64? = none }

pub data Shape { branches: List<Branch> = [], leaves: List<Leaf> = [] }

pub const tone_count = 3

pub fn Branch.end(self) -> (F64, F64) { (@x + @angle.cos() * @length, @y + @angle.sin() * @length) }

fn Branch.fork(self, angle: F64, length: F64, width: F64) -> Branch {
  (x, y) = @end()
  Branch { x, y, angle, length, width }
}

pub fn shape_of(id: Int) -> Shape {
  var shape = Shape {}, dice = Dice(id)
  match planting.species_at(id) {
    :oak =>
      shape.grow_oak(Branch { x: 0.0, y: 0.0, angle: up, length: 56.0, width: 13.0 }, edit dice)
    :birch => shape.grow_birch(edit dice)
    :fir => shape.grow_fir(edit dice)
  }

  shape
}

fn Shape.grow_oak(edit self, branch: Branch, edit dice: Dice) {
  @branches.push(branch)
  if branch.width < 5.0 {
    @add_tuft(branch, Tuft { count: 6, spread: 15.0, size: 8.0 }, edit dice)
  }

  if branch.width < 2.5 { return }
  for turn in [-0.68, 0.0, 0.68] {
    angle = branch.angle + turn + dice.between(-0.22, 0.22)
    length = branch.length * dice.between(0.56, 0.76)
    @grow_oak(branch.fork(angle, length, branch.width * 0.54), edit dice)
  }
}

fn Shape.grow_birch(edit self, edit dice: Dice) {
  var trunk = Branch { length: 44.0, width: 8.0 }
  @branches.push(trunk)
  for level in 1..11 {
    trunk = trunk.fork(up + dice.between(-0.09, 0.09), 13.0, trunk.width - 0.65)
    @branches.push(trunk)
    for side in [-1.0, 1.0] {
      length = dice.between(0.7, 1.1) * (48.0 - 3.8 * F64(level))
      twig = trunk.fork(up + side * dice.between(0.55, 1.0), length, 1.4)
      @add_leafy(twig, Tuft { count: 5, spread: 10.0, size: 4.8 }, edit dice)
    }
  }
}

fn Shape.grow_fir(edit self, edit dice: Dice) {
  height = dice.between(175.0, 195.0)
  @branches.push(Branch { length: height * 0.45, width: 9.0 })
  @branches.push(Branch { length: height, width: 3.5 })
  for level in 0..11 {
    y = -height + F64(level) * (height - 55.0) / 10.0
    for side in [-1.0, 1.0] {
      angle = up + side * dice.between(1.85, 2.1)
      length = 5.0 + F64(level) * dice.between(4.4, 5.2)
      needles = Tuft {
        count: 2 + level / 3,
        spread: 4.0,
        size: 5.5 + 0.3 * F64(level),
        tilt: angle + side * 0.3,
      }

      @add_leafy(Branch { y, angle, length, width: 1.6 }, needles, edit dice)
    }
  }
}

// Adds a branch that has leaves all along it.
fn Shape.add_leafy(edit self, branch: Branch, tuft: Tuft, edit dice: Dice) {
  @branches.push(branch)
  for share in [0.25, 0.6, 1.0] {
    @add_tuft(Branch { ..branch, length: branch.length * share }, tuft, edit dice)
  }
}

// Scatters leaves round the end of a branch.
fn Shape.add_tuft(edit self, branch: Branch, tuft: Tuft, edit dice: Dice) {
  (x, y) = branch.end()
  for _ in 0..tuft.count {
    @leaves.push(Leaf {
      x: x + dice.between(-tuft.spread, tuft.spread),
      y: y + dice.between(-tuft.spread, tuft.spread),
      size: tuft.size * dice.between(0.7, 1.2),
      tilt: (tuft.tilt else dice.between(0.0, pi)) + dice.between(-0.3, 0.3),
      need: dice.between(0.0, 1.0),
      tone: dice.below(tone_count),
    })
  }
}
