// A chart of the web, on which to find routes. It only proposes them: the forest checks each route
// before any sugar takes it, so a chart that's a little out of date does no harm.
import ../rules/ground { Point }
import ../rules/web { Web, cord_strength }
import ./noise

// Sugar moves more easily through a thread than through a root, and most easily through a cord.
// That draws it to threads which have carried it before, and is what makes veins.
const root_resistance = 2.4
const hair_resistance = 1.0
const cord_resistance = 0.6

data Link { to: Int, cost: F64 }

// Two knots have the same `island` if they're connected.
data Junction { at: Point, links: List<Link> = [], island: Int? = none }

// It's indexed by the knots' ids, with gaps for those that have been erased.
pub type Chart { junctions: List<Junction> }

pub fn Chart.of(web: Web) -> Chart {
  nowhere = Point.nearest(0.0, 0.0)
  junctions = List.filled_by(web.next_id, id => Junction { at: web.knots.get(id)?.at else nowhere })
  var chart = Chart { junctions }
  for id, knot in web.knots {
    if knot.parent is some(parent) and web.knots.has(parent) {
      chart.link(id, parent, root_resistance)
    }
  }

  for thread, strength in web.threads {
    ripeness = min(F64(strength) / F64(cord_strength * 2), 1.0)
    chart.link(
      thread.earlier,
      thread.later,
      hair_resistance + (cord_resistance - hair_resistance) * ripeness,
    )
  }

  for id, _ in web.knots { chart.flood_from(id) }
  chart
}

// A long link costs more than two short ones, so that veins bend and don't run in straight lines.
fn Chart.link(edit self, a: Int, b: Int, resistance: F64) {
  length = @junctions[a].at.distance_to(@junctions[b].at)
  cost = (2.0 + length + length * length / 120.0) * resistance
  @junctions[a].links.push(Link { to: b, cost })
  @junctions[b].links.push(Link { to: a, cost })
}

fn Chart.flood_from(edit self, start: Int) {
  if @junctions[start].island is not none { return }
  @junctions[start].island = start
  var waiting: List<Int> = [start]
  while waiting.pop() is some(id) {
    for i in 0..@junctions[id].links.size {
      next = @junctions[id].links[i].to
      if @junctions[next].island is none {
        @junctions[next].island = start
        waiting.push(next)
      }
    }
  }
}

pub fn Chart.island_of(self, id: Int) -> Int {
  @junctions[id].island else panic("the knot is on the chart")
}

pub fn Chart.connects(self, a: Int, b: Int) -> Bool {
  island = @junctions.get(a)?.island else return false
  @junctions.get(b)?.island == island
}

// The easiest route between two knots, for a parcel with this whim.
pub fn Chart.route(self, from: Int, to: Int, whim: Whim) -> List<Int>? {
  if not @connects(from, to) { return none }
  var best = List.filled(@junctions.size, F64.infinity())
  var came_from = List.filled(@junctions.size, from)
  var frontier = Heap<(F64, Int)>()
  best[from] = 0.0
  frontier.push((0.0, from), is_closer)
  while frontier.pop(is_closer) is some((cost, id)) and id != to {
    if cost > best[id] { continue }
    dislike = whim.dislike_of(id, @junctions[id].at)
    for link in @junctions[id].links {
      total = cost + link.cost * dislike
      if total < best[link.to] {
        best[link.to] = total
        came_from[link.to] = id
        frontier.push((total, link.to), is_closer)
      }
    }
  }

  var route: List<Int> = [to], here = to
  while here != from {
    here = came_from[here]
    route.push(here)
  }

  route.reversed()
}

fn is_closer(a: (F64, Int), b: (F64, Int)) -> Bool { a.0 < b.0 }

// Each parcel is drawn toward a lure, and has its own small likes and dislikes on the way. Without
// those, all the sugar would take the one shortest route, and there would be no side veins.
pub data Whim { lure: Point, seed: Int }

fn Whim.dislike_of(self, id: Int, at: Point) -> F64 {
  away = at.distance_to(@lure) / 300.0
  (0.03 + away * away * away) * (1.0 + 0.5 * noise.unit(@seed, id))
}
