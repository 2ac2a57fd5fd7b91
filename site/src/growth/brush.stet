// Turns the path of the pointer into a root, which finds its way round any stones.
import math { pi }
import ../rules/accounts { only_adds, only_draws }
import ../rules/forest { Forest }
import ../rules/ground { Point, Stone }
import ../rules/web { Knot, Reach }
import ./spinning { knot_spacing }

// More knots than this would make the page slow. It's a line about 37 pictures wide.
pub const most_knots = 6000

// How many steps out of its way a root will go, which is enough to round the largest stone.
const longest_detour = 30

// A stroke that's being drawn. Its tip is the id of its latest knot.
pub data Stroke { reach: Reach, tip: Int? = none }

pub fn is_full(forest: Forest) -> Bool { forest.web.knots.size >= most_knots }

// Grows the root toward the pointer. It waits while the pointer is over a stone or behind a wall.
pub fn Stroke.extend(edit self, edit forest: Forest, target: Point) {
  claim only_adds(old forest, forest) and only_draws(old forest, forest, @reach)

  for at in @points_toward(forest, target) {
    if is_full(forest) { return }
    @tip = spinning.grow_knot(edit forest, Knot { at, reach: @reach, parent: @tip })
  }
}

fn Stroke.points_toward(self, forest: Forest, target: Point) -> List<Point> {
  if forest.web.stones.any(stone => stone.covers(target)) { return [] }
  tip = @tip else return [target]
  ways = [1.0, -1.0].filter_map(
    side => way_to(forest.web.knots[tip].at, target, forest.web.stones, side)
  )
  ways.min_by(way => way.size) else []
}

// Draws a whole stroke through these points.
pub fn draw(edit forest: Forest, reach: Reach, points: [Point]) {
  var stroke = Stroke { reach }
  for point in points { stroke.extend(edit forest, point) }
}

// The steps that lead to within one step of the target, keeping to one side of any stones.
fn way_to(start: Point, target: Point, stones: [Stone], side: F64) -> List<Point>? {
  var steps = List<Point>(), at = start
  while at.distance_to(target) >= F64(knot_spacing) {
    if F64((steps.size - longest_detour) * knot_spacing) > start.distance_to(target) { return none }
    at = try step(at, F64(target.y - at.y).atan2(F64(target.x - at.x)), stones, side)
    steps.push(at)
  }

  steps
}

// One step along a heading, turned to one side by as little as it takes to miss every stone.
pub fn step(from: Point, heading: F64, stones: [Stone], side: F64) -> Point? {
  for turn in 0..=8 {
    angle = heading + side * F64(turn) * pi / 12.0
    to = Point.nearest(
      F64(from.x) + angle.cos() * F64(knot_spacing),
      F64(from.y) + angle.sin() * F64(knot_spacing),
    )
    if to != from and not stones.any(stone => stone.is_between(from, to)) { return to }
  }

  none
}
