// Drawings to start from. They're made with the same brush and the same rules as anyone's own.
import math { pi, tau }
import ../rules/forest { Forest }
import ../rules/ground { Across, Down, Point, Radius, Stone }
import ../rules/tree { Light }
import ./brush
import ./life { Life, ticks_per_second }
import ./noise { Dice }
import ./planting

pub table Scene | title: Str {
  bare          | "Bare soil"
  grove         | "Old grove"
  whorl         | "Two whorls"
  wall          | "The stone wall"
}

// A scene opens this far into its life, when its first veins are showing.
const head_start_seconds = 30

pub fn Scene.grow(self) -> Forest {
  var forest = Forest()
  match self {
    :bare => {}
    :grove => draw_grove(edit forest)
    :whorl => draw_whorls(edit forest)
    :wall => draw_wall(edit forest)
  }

  var life = Life(forest)
  for _ in 0..head_start_seconds * ticks_per_second { life.tick(edit forest) }
  forest
}

// The last tree is left out of reach, for someone to rescue.
fn draw_grove(edit forest: Forest) {
  place_stones(edit forest, [(368, 372, 42), (640, 600, 46), (1012, 385, 48), (1420, 690, 50)])
  place_stones(edit forest, [(1490, 732, 26)])
  var dice = Dice(8)
  for x in [245.0, 490.0, 700.0, 900.0, 1120.0] {
    for turn in [-0.95, 0.95, -0.5, 0.5, 0.0] {
      room = if turn < 0.0 { 1290.0 - x } else { x - 160.0 }
      length = min(dice.between(430.0, 540.0), 150.0 + room * 0.6 / max(turn.abs(), 0.1))
      start = (x - turn * 60.0, 420.0 - turn.abs() * 40.0)
      draw_tendril(edit forest, start, pi / 2.0 + turn + dice.between(-0.1, 0.1), length, edit dice)
    }
  }

  plant_all(edit forest, :sun, [245, 490, 900])
  plant_all(edit forest, :shade, [700, 1120, 1470])
}

fn draw_whorls(edit forest: Forest) {
  place_stones(edit forest, [(520, 590, 36), (1080, 590, 36), (800, 370, 54)])
  for (x, spin) in [(520.0, 1.0), (1080.0, -1.0)] {
    for arm in 0..9 {
      brush.draw(edit forest, 64, List.filled_by(60, i => {
        share = F64(i) / 59.0
        angle = tau * F64(arm) / 9.0 + 3.6 * share
        distance = 320.0 - 268.0 * share.pow(0.8)
        Point.nearest(x + spin * angle.cos() * distance, 590.0 + angle.sin() * distance * 0.7)
      }))
    }
  }

  plant_all(edit forest, :sun, [330, 590])
  plant_all(edit forest, :shade, [1010, 1290])
}

fn draw_wall(edit forest: Forest) {
  place_stones(edit forest, [
    (800, 322, 62), (788, 415, 48), (812, 492, 54), (796, 568, 40), (806, 770, 58), (790, 860, 50),
    (804, 935, 56),
  ])
  for row in 0..7 {
    brush.draw(edit forest, 80, List.filled_by(131, i => {
      x = 150.0 + 10.0 * F64(i)
      pinch = (-((x - 800.0) / 190.0).pow(2.0)).exp()
      level = 410.0 + 55.0 * F64(row) + 20.0 * (x / 75.0 + F64(row) * 1.3).sin()
      Point.nearest(x, level + (630.0 + 9.0 * F64(row) - level) * pinch)
    }))
  }

  plant_all(edit forest, :sun, [200, 370, 530])
  plant_all(edit forest, :shade, [1070, 1245, 1395])
}

// A root that meanders, and ends in a curl.
fn draw_tendril(
  edit forest: Forest,
  start: (F64, F64),
  heading: F64,
  length: F64,
  edit dice: Dice,
) {
  (phase, curl) = (dice.between(0.0, tau), if heading > pi / 2.0 { 1.0 } else { -1.0 })
  var x = start.0, y = start.1, angle = heading, points = List<Point>()
  steps = (length / 5.0).to_int_clamped(1, 1000)
  for step in 0..steps {
    points.push(Point.nearest(x, y))
    curling = max(1.0 - F64(steps - step) / 44.0, 0.0)
    angle += 0.028 * (F64(step) / 9.0 + phase).sin() + curl * 0.36 * curling * curling
    x += 5.0 * angle.cos()
    y += 5.0 * angle.sin()
  }

  brush.draw(edit forest, 85, points)
}

fn place_stones(edit forest: Forest, stones: [(Across, Down, Radius)]) {
  for (x, y, radius) in stones { forest.add_stone(Stone { center: Point { x, y }, radius }) }
}

fn plant_all(edit forest: Forest, light: Light, places: [Int]) {
  for x in places {
    planting.plant(edit forest, F64(x), light) catch _ {
      panic("a scene leaves room for its trees")
    }
  }
}

test "in every scene sugar is flowing, and only the grove's last tree is out of its reach" {
  forest = each(Scene.grove, Scene.whorl, Scene.wall).grow()
  expect forest.parcels.size > 0 and forest.web.cord_count() > 0
  for id, tree in forest.trees { expect (tree.given + tree.received == 0) == (id == 1470) }
}
