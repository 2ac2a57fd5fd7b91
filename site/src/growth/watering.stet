// Chooses which threads a watered knot keeps. The web has the last word on whether each is allowed.
import ../rules/accounts { only_shades, only_touches_threads }
import ../rules/forest { Forest }
import ../rules/ground { Point, Stone }
import ../rules/web { Thread, Web, longest_reach }
import ./noise { Dice }
import ./spinning

// How far from the pointer Water and Dry act.
pub const radius: u8 = 60

// How much stronger watering has made a thread, which may be a new one.
pub data Gain { thread: Thread, strength: Int }

// Gives each of these knots as many kept threads as the brush would throw from it now. Those that
// it keeps already come first, then the others that it has, from the oldest on, and then new ones.
pub fn water(edit forest: Forest, ids: Set<Int>) -> ignorable List<Gain> {
  claim only_touches_threads(old forest, forest) and only_shades(old forest.web, forest.web)

  if ids.size == 0 { return [] }
  var thrown = Map<Int, List<Int>>(), survey = Survey {}, gains = List<Gain>()
  for thread, _ in forest.web.threads {
    if ids.has(thread.later) { thrown.get_or_insert(thread.later, []).push(thread.earlier) }
  }

  for id in ids {
    targets = survey.targets_of(forest.web, id)
    var ends = copy forest.web.wet.get(id) else []
    for earlier in (thrown.get(id) else []) + targets {
      if ends.size < targets.size and not ends.has(earlier) { ends.push(earlier) }
    }

    threads = ends.map(earlier => Thread { earlier, later: id })
    before = threads.map(thread => strength_of(forest.web, thread))
    forest.water(id, ends)
    for i, thread in threads {
      gain = Gain { thread, strength: strength_of(forest.web, thread) - before[i] }
      if gain.strength > 0 { gains.push(gain) }
    }
  }

  gains
}

fn strength_of(web: Web, thread: Thread) -> Int { web.threads.get(thread) else 0 }

// The hint asks about fading all the time, so a larger drawing is judged by an even sample.
const most_sampled = 500

// Whether the knots have less than half of the threads that watering would give them. Threads that
// one knot has to spare don't make up for another's.
pub fn has_mostly_faded(web: Web) -> Bool {
  var thrown = List.filled(web.next_id, 0), survey = Survey {}, due = 0, left = 0
  for thread, _ in web.threads { thrown[thread.later] += 1 }
  for position in 0..web.knots.size by 1 + web.knots.size / most_sampled {
    id = web.knots.key_at(position)
    count = survey.targets_of(web, id).size
    due += count
    left += min(thrown[id], count)
  }

  left * 2 < due
}

// The brush ranks every target of one knot at a time. That's too slow for the thousands that one
// click can wet, so this divides the soil into square patches, and stops once it has found enough.
type Survey { patches: Map<Point, Patch> = Map() }

const patch_size = 120

// All that a thread from anywhere in one patch could touch. The knots are shuffled.
data Patch { knots: List<(Int, Point)>, stones: List<Stone> }

fn Patch.around(middle: Point, web: Web) -> Patch {
  range = F64(longest_reach) + 0.75 * F64(patch_size)
  var knots = List<(Int, Point)>(), dice = Dice(middle.x * ground.height + middle.y)
  for id, knot in web.knots {
    if middle.distance_to(knot.at) > range { continue }
    knots.push((id, knot.at))
    knots.swap(knots.size - 1, dice.below(knots.size))
  }

  stones = web.stones.filter(stone => middle.distance_to(stone.center) <= range + F64(stone.radius))
  Patch { knots, stones }
}

fn middle_of_patch(at: Point) -> Point {
  (left, top) = (at.x - at.x % patch_size, at.y - at.y % patch_size)
  Point.nearest(F64(left + patch_size / 2), F64(top + patch_size / 2))
}

// As many of a knot's targets as the brush would throw threads to, picked at random.
fn Survey.targets_of(edit self, web: Web, id: Int) -> List<Int> {
  knot = web.knots[id]
  middle = middle_of_patch(knot.at)
  patch = @patches.get_or_insert_by(middle, () => Patch.around(middle, web))
  if patch.stones.any(stone => stone.covers(knot.at)) { return [] }
  behind = spinning.just_behind(web, knot)
  first = Dice(id).below(patch.knots.size)
  var found = List<Int>()
  for i in first..first + patch.knots.size {
    (other, at) = patch.knots[i % patch.knots.size]
    if other >= id or not knot.at.is_within(knot.reach, at) or behind.has(other) { continue }
    if patch.stones.any(stone => stone.is_between(knot.at, at)) { continue }
    found.push(other)
    if found.size == knot.most_threads() { break }
  }

  found
}
