// Finds the threads that would join each shaded tree that's cut off to a sunny one. It only
// proposes them, and the web has the last word on whether each is allowed.
import ../rules/forest { Forest }
import ../rules/ground { Point, Stone }
import ../rules/tree { Light }
import ../rules/web { Knot, Reach, Thread, Web, longest_reach }
import ./chart { Chart }

// A knot, with the island of the chart that it's on.
data Site { id: Int, at: Point, reach: Reach, island: Int }

// How the search got to an island: by this thread, from that other island.
data Crossing { thread: Thread, from: Int }

// All that decides whether there's a way. The trees are given by their feet.
data Plight { knots: Map<Int, Knot>, stones: List<Stone>, sunny: List<Int>, cut_off: List<Int> }

// Searching a crowded drawing is slow, so a search that found nothing isn't made twice running.
pub type Scout { hopeless: Plight? = none }

pub fn Scout.new() -> Scout { Scout {} }

// Each tree's way crosses as few gaps as it can. The chart has to be up to date.
pub fn Scout.lifelines(edit self, forest: Forest, chart: Chart) -> List<Thread> {
  sunny = feet_in(:sun, forest)
  cut_off =
    feet_in(:shade, forest).filter(foot => not sunny.any(other => chart.connects(foot, other)))
  if cut_off.is_empty() { return [] }
  plight = Plight { knots: forest.web.knots, stones: forest.web.stones, sunny, cut_off }
  if @hopeless == plight { return [] }

  var crossings = explore(sunny.map(foot => chart.island_of(foot)), forest.web, chart)
  var threads = List<Thread>()
  for foot in cut_off {
    var island = chart.island_of(foot)
    while crossings.swap_remove(island) is some(crossing) {
      threads.push(crossing.thread)
      island = crossing.from
    }
  }

  if threads.is_empty() { @hopeless = plight }
  threads
}

fn feet_in(light: Light, forest: Forest) -> List<Int> {
  forest.trees.values().filter(tree => tree.light == light).map(tree => tree.foot)
}

// Spreads out from these islands a gap at a time, and says how it got to each of the others.
fn explore(starts: [Int], web: Web, chart: Chart) -> Map<Int, Crossing> {
  var islands = Map<Int, List<Site>>(), squares = Map<(Int, Int), List<Site>>()
  for id, knot in web.knots {
    site = Site { id, at: knot.at, reach: knot.reach, island: chart.island_of(id) }
    islands.get_or_insert(site.island, []).push(site)
    if not starts.has(site.island) { squares.get_or_insert(square_of(knot.at), []).push(site) }
  }

  var crossings = Map<Int, Crossing>(), waiting = Deque<Int>(), stones = copy web.stones
  var is_reached = List.filled(web.next_id, false)
  for island in starts { waiting.push_back(island) }
  while waiting.pop_front() is some(from) {
    for site in islands.swap_remove(from) else [] {
      for square in squares_around(site.at) {
        edit others = squares.get(square) else continue
        others.retain(other => not is_reached[other.island])
        for other in others {
          if is_reached[other.island] or not can_join(site, other, edit stones) { continue }
          is_reached[other.island] = true
          crossings[other.island] = Crossing { thread: Thread.between(site.id, other.id), from }
          waiting.push_back(other.island)
        }
      }
    }
  }

  crossings
}

// A stone that's in the way is moved to the front, since it's likely to be in the next one's too.
fn can_join(a: Site, b: Site, edit stones: List<Stone>) -> Bool {
  if not a.at.is_within(if a.id > b.id { a.reach } else { b.reach }, b.at) { return false }
  in_the_way = stones.find_where(stone => stone.is_between(a.at, b.at)) else return true
  stones.swap(0, in_the_way)
  false
}

// The soil is cut into squares so large that no thread goes farther than the next one.
fn square_of(at: Point) -> (Int, Int) { (at.x / longest_reach, at.y / longest_reach) }

fn squares_around(at: Point) -> List<(Int, Int)> {
  (column, row) = square_of(at)
  List.filled_by(9, i => (column + i % 3 - 1, row + i / 3 - 1))
}
