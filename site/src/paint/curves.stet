// The shape of each thread. A hair only sags a little, but cords bend to meet each other smoothly,
// so that a chain of them reads as one vein.
import ../growth/noise
import ../rules/ground { Point }
import ../rules/web { Thread, Web, cord_strength, hair_strength }
import ./pen { mix }

// No control point is farther than this from the straight line that the rules are about. Stones are
// painted a little small, so a curve doesn't seem to run into one.
const widest_bend = 6.0

// A cubic Bézier curve.
pub data Curve { from: Point, first: (F64, F64), second: (F64, F64), to: Point }

pub fn Curve.at(self, share: F64) -> (F64, F64) {
  (
    bezier(F64(@from.x), @first.0, @second.0, F64(@to.x), share),
    bezier(F64(@from.y), @first.1, @second.1, F64(@to.y), share),
  )
}

fn bezier(a: F64, b: F64, c: F64, d: F64, share: F64) -> F64 {
  middle = mix(b, c, share)
  mix(mix(mix(a, b, share), middle, share), mix(middle, mix(c, d, share), share), share)
}

// The grain at a knot is the angle along which its cords mostly run.
pub type Curves { grain: Map<Int, F64> = Map() }

pub fn Curves.of(web: Web) -> Curves {
  // Angles are doubled as they're added up, so that opposite ways count as the same grain.
  var sums = Map<Int, (F64, F64)>()
  for thread, strength in web.threads {
    if strength <= hair_strength { continue }
    angle = 2.0 * angle_of(web.knots[thread.earlier].at, web.knots[thread.later].at)
    for id in [thread.earlier, thread.later] {
      edit sum = sums.get_or_insert(id, (0.0, 0.0))
      sum.0 += F64(strength - hair_strength) * angle.cos()
      sum.1 += F64(strength - hair_strength) * angle.sin()
    }
  }

  var curves = Curves {}
  for id, sum in sums { curves.grain[id] = sum.1.atan2(sum.0) / 2.0 }
  curves
}

// The curve from a thread's earlier knot to its later one.
pub fn Curves.along(self, web: Web, thread: Thread, strength: Int) -> Curve {
  (from, to) = (web.knots[thread.earlier].at, web.knots[thread.later].at)
  sag = (noise.unit(thread.earlier, thread.later) - 0.5) * 0.4
  ripeness = (F64(strength - hair_strength) / F64(cord_strength - hair_strength)).clamp(0.0, 1.0)
  first = control_point(from, to, mix(sag, @turn_at(thread.earlier, from, to, ripeness), ripeness))
  second = control_point(to, from, mix(-sag, @turn_at(thread.later, to, from, ripeness), ripeness))
  Curve { from, first, second, to }
}

// How far a thread has to turn aside as it leaves a knot, to follow the grain there.
fn Curves.turn_at(self, id: Int, from: Point, to: Point, ripeness: F64) -> F64 {
  if ripeness == 0.0 { return 0.0 }
  grain = @grain.get(id) else return 0.0
  (grain - angle_of(from, to)).tan().clamp(-1.0, 1.0)
}

fn control_point(from: Point, to: Point, turn: F64) -> (F64, F64) {
  (across, down) = (F64(to.x - from.x) / 3.0, F64(to.y - from.y) / 3.0)
  most = widest_bend * 3.0 / max(from.distance_to(to), 1.0)
  aside = turn.clamp(-most, most)
  (F64(from.x) + across - down * aside, F64(from.y) + down + across * aside)
}

fn angle_of(from: Point, to: Point) -> F64 { F64(to.y - from.y).atan2(F64(to.x - from.x)) }
