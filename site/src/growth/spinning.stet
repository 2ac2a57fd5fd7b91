// Chooses which threads a knot throws. The web has the last word on whether each is allowed.
import ../rules/accounts { only_adds, only_shares }
import ../rules/forest { Forest }
import ../rules/web { Knot, Strength, Thread, Web }
import ./noise { Dice }

// How far apart the knots of a root are.
pub const knot_spacing = 10

// Adds a knot and throws its threads, and returns its id. The first goes to the best target, and
// the rest go to any.
pub fn grow_knot(edit forest: Forest, knot: Knot) -> Int {
  claim only_adds(old forest, forest)

  id = forest.add_knot(knot)
  var targets = targets_of(forest.web, id), dice = Dice(id)
  for thrown in 0..min(knot.most_threads(), targets.size) {
    target = targets.remove(if thrown == 0 { 0 } else { dice.below(targets.size) })
    forest.spin(Thread.between(target, id), knot.strength_to(forest.web.knots[target].at))
  }

  id
}

// Throws one more thread from a knot that's already there.
pub fn sprout(edit forest: Forest, id: Int, strength: Strength, edit dice: Dice) {
  claim only_shares(old forest, forest)

  targets = targets_of(forest.web, id)
  if targets.is_empty() { return }
  forest.spin(Thread.between(targets[dice.below(targets.size)], id), strength)
}

// The earlier knots that this one could throw a thread to. The closest come first, except that a
// tree prefers any other line to its own roots.
fn targets_of(web: Web, id: Int) -> List<Int> {
  knot = web.knots.get(id) else return []
  behind = just_behind(web, knot)
  var found = List<(Bool, F64, Int)>()
  for other_id, other in web.knots {
    if other_id >= id or not knot.at.is_within(knot.reach, other.at) { continue }
    if behind.has(other_id) or not web.is_clear(knot.at, other.at) { continue }
    is_own = knot.tree is not none and knot.tree == other.tree
    found.push((is_own, knot.at.distance_to(other.at), other_id))
  }

  found.sorted().map(target => target.2)
}

// The stretch of its own root that leads up to a knot. Threads to that would only double the line,
// but a root that curls back on itself does catch its earlier part.
pub fn just_behind(web: Web, knot: Knot) -> List<Int> {
  var ids = List<Int>(), next = knot.parent
  while next is some(id) and ids.size * knot_spacing < Int(knot.reach) * 3 / 2 {
    ids.push(id)
    next = web.knots.get(id)?.parent
  }

  ids
}
