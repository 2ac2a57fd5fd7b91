// Chooses which threads a knot throws. The web has the last word on whether each is allowed.
import ../rules/forest { Forest }
import ../rules/web { Knot, Strength, Thread, Web }
import ./noise { Dice }

// How far apart the knots of a root are.
pub const knot_spacing = 10

// A thread that the brush has just spun lasts for about a minute and a half without sugar.
pub const fresh_strength = 1300

const threads_per_knot = 6

// Adds a knot and throws its threads, and returns its id. The first goes to the closest knot, so
// that a line which passes within reach of another is sure to be joined to it.
pub fn grow_knot(edit forest: Forest, knot: Knot) -> Int {
  id = forest.add_knot(knot)
  var targets = targets_of(forest.web, id)
  var dice = Dice(id)
  for thrown in 0..min(threads_per_knot, targets.size) {
    // Squaring the roll favors close knots, which shades the narrow gaps most.
    roll = if thrown == 0 { 0.0 } else { dice.between(0.0, 1.0) }
    pick = (roll * roll.sqrt() * F64(targets.size)).floor().to_int_clamped(0, targets.size - 1)
    forest.spin(Thread.between(targets.remove(pick), id), fresh_strength - dice.below(500))
  }

  id
}

// Throws one more thread from a knot that's already there.
pub fn sprout(edit forest: Forest, id: Int, strength: Strength, edit dice: Dice) {
  claim identical(forest.web.knots, old forest.web.knots)

  targets = targets_of(forest.web, id)
  if targets.is_empty() { return }
  forest.spin(Thread.between(targets[dice.below(targets.size)], id), strength)
}

// The earlier knots that this one could throw a thread to, with the closest first.
fn targets_of(web: Web, id: Int) -> List<Int> {
  knot = web.knots.get(id) else return []
  behind = just_behind(web, knot)
  var found = List<(F64, Int)>()
  for other_id, other in web.knots {
    if other_id >= id or not knot.at.is_within(knot.reach, other.at) { continue }
    if behind.has(other_id) or web.stones.any(stone => stone.is_between(knot.at, other.at)) {
      continue
    }

    found.push((knot.at.distance_to(other.at), other_id))
  }

  found.sorted_by(target => target.0).map(target => target.1)
}

// The stretch of its own root that leads up to a knot. Threads to that would only double the line,
// but a root that curls back on itself does catch its earlier part.
fn just_behind(web: Web, knot: Knot) -> List<Int> {
  var ids = List<Int>(), next = knot.parent
  while next is some(id) and ids.size * knot_spacing < Int(knot.reach) * 3 / 2 {
    ids.push(id)
    next = web.knots.get(id)?.parent
  }

  ids
}
