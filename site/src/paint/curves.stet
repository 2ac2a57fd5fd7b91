// The shape of each thread. A hair only sags a little, but cords bend to meet each other smoothly,
// so that a chain of them reads as one vein.
import ../growth/noise
import ../rules/ground { Point, Stone }
import ../rules/web { Thread, Web, cord_strength, hair_strength, longest_reach }
import ./pen { mix }

// No control point is farther than this from the straight line that the rules are about.
const widest_bend = 6

// A cubic Bézier curve.
pub data Curve { from: Point, first: (F64, F64), second: (F64, F64), to: Point }

pub fn Curve.at(self, share: F64) -> (F64, F64) {
  (
    bezier(F64(@from.x), @first.0, @second.0, F64(@to.x), share),
    bezier(F64(@from.y), @first.1, @second.1, F64(@to.y), share),
  )
}

fn bezier(a: F64, b: F64, c: F64, d: F64, share: F64) -> F64 {
  middle = mix(b, c, share)
  mix(mix(mix(a, b, share), middle, share), mix(middle, mix(c, d, share), share), share)
}

// The picture is divided into square cells, so that each thread is checked against only a few
// stones.
const cell_size = 50
const cell_columns = ground.width / cell_size + 1
const cell_rows = ground.height / cell_size + 1

// The grain at a knot is the angle along which its cords mostly run. Each cell lists the stones
// that a thread could bend into, if its middle is in that cell.
pub type Curves { grain: Map<Int, F64> = Map(), cells: List<List<Stone>> }

pub fn Curves.of(web: Web) -> Curves {
  // Angles are doubled as they're added up, so that opposite ways count as the same grain.
  var sums = Map<Int, (F64, F64)>()
  for thread, strength in web.threads {
    if strength <= hair_strength { continue }
    angle = 2.0 * angle_of(web.knots[thread.earlier].at, web.knots[thread.later].at)
    for id in [thread.earlier, thread.later] {
      edit sum = sums.get_or_insert(id, (0.0, 0.0))
      sum.0 += F64(strength - hair_strength) * angle.cos()
      sum.1 += F64(strength - hair_strength) * angle.sin()
    }
  }

  var curves = Curves { cells: cells_of(web.stones) }
  for id, sum in sums { curves.grain[id] = sum.1.atan2(sum.0) / 2.0 }
  curves
}

fn cells_of(stones: [Stone]) -> List<List<Stone>> {
  var cells = List.filled(cell_columns * cell_rows, List<Stone>())
  for stone in stones {
    span = Int(stone.radius) + longest_reach / 2 + widest_bend + 1
    (x, y) = (stone.center.x, stone.center.y)
    for row in max(y - span, 0) / cell_size..=min(y + span, ground.height) / cell_size {
      for column in max(x - span, 0) / cell_size..=min(x + span, ground.width) / cell_size {
        cells[row * cell_columns + column].push(stone)
      }
    }
  }

  cells
}

// The curve from a thread's earlier knot to its later one.
pub fn Curves.along(self, web: Web, thread: Thread, strength: Int) -> Curve {
  (from, to) = (web.knots[thread.earlier].at, web.knots[thread.later].at)
  sag = (noise.unit(thread.earlier, thread.later) - 0.5) * 0.4
  ripeness = (F64(strength - hair_strength) / F64(cord_strength - hair_strength)).clamp(0.0, 1.0)
  leaving = mix(sag, @turn_at(thread.earlier, from, to, ripeness), ripeness)
  arriving = mix(-sag, @turn_at(thread.later, to, from, ripeness), ripeness)
  (column, row) = ((from.x + to.x) / 2 / cell_size, (from.y + to.y) / 2 / cell_size)
  bend = room_to_bend(from, to, @cells[row * cell_columns + column])
  Curve {
    from,
    first: control_point(from, to, leaving, bend),
    second: control_point(to, from, arriving, bend),
    to,
  }
}

// A curve is never farther from its line than its control points are. So if those are no farther
// from it than the nearest stone is, the curve misses every stone.
fn room_to_bend(from: Point, to: Point, stones: [Stone]) -> F64 {
  (across, down) = (F64(to.x - from.x), F64(to.y - from.y))
  var room = F64(widest_bend)
  for stone in stones {
    (x, y) = (F64(stone.center.x - from.x), F64(stone.center.y - from.y))
    closest = ((x * across + y * down) / max(across * across + down * down, 1.0)).clamp(0.0, 1.0)
    (gap_x, gap_y) = (x - across * closest, y - down * closest)
    room = min(room, (gap_x * gap_x + gap_y * gap_y).sqrt() - F64(stone.radius))
  }

  room
}

// How far a thread has to turn aside as it leaves a knot, to follow the grain there.
fn Curves.turn_at(self, id: Int, from: Point, to: Point, ripeness: F64) -> F64 {
  if ripeness == 0.0 { return 0.0 }
  grain = @grain.get(id) else return 0.0
  (grain - angle_of(from, to)).tan().clamp(-1.0, 1.0)
}

fn control_point(from: Point, to: Point, turn: F64, bend: F64) -> (F64, F64) {
  (across, down) = (F64(to.x - from.x) / 3.0, F64(to.y - from.y) / 3.0)
  most = bend * 3.0 / max(from.distance_to(to), 1.0)
  aside = turn.clamp(-most, most)
  (F64(from.x) + across - down * aside, F64(from.y) + down + across * aside)
}

fn angle_of(from: Point, to: Point) -> F64 { F64(to.y - from.y).atan2(F64(to.x - from.x)) }
