// The passing of time. Trees make sugar and share it, and threads sprout, swell and fade.
import ../rules/forest { Forest }
import ./chart { Chart }
import ./noise { Dice }
import ./spinning

pub const ticks_per_second = 10

// Charting a large web takes a few milliseconds, so it isn't done at every tick.
const ticks_per_chart = 5

// At most this many routes are searched for in one tick.
const parcels_per_tick = 3

// The fungus lives on the sugar that it carries, and spins new threads along each route.
const sprouts_per_parcel = 5
const sprout_strength = 750

// Each knot also tries a faint thread about this often, so that a web which has faded right away
// can come back once it's needed.
const ticks_per_feeler = 900
const feeler_strength = 260

pub type Life { dice: Dice, chart: Chart, ticks: Int = 0 }

pub fn Life.new(forest: Forest) -> Life { Life { dice: Dice(1), chart: Chart.of(forest.web) } }

pub fn Life.tick(edit self, edit forest: Forest) {
  // Time never removes or moves any part of a root.
  claim identical(forest.web.knots, old forest.web.knots)

  // Until there's a tree, the drawing keeps all its shading, however long it takes to draw.
  if forest.trees.is_empty() { return }
  if @ticks % ticks_per_chart == 0 { @chart = Chart.of(forest.web) }
  @ticks += 1
  forest.feed_trees()
  forest.carry()
  for _ in 0..min(forest.trees.size / 2, parcels_per_tick) { @share(edit forest) }
  @put_out_feelers(edit forest)
  forest.fade()
}

// Picks one tree that can spare sugar and one that needs it, and sends a unit between them.
fn Life.share(edit self, edit forest: Forest) {
  claim identical(forest.web.knots, old forest.web.knots)

  pairs = @possible_gifts(forest)
  if pairs.is_empty() { return }
  (from, to) = pairs[@dice.below(pairs.size)]
  route =
    @chart.route(forest.trees[from].foot, forest.trees[to].foot, @dice.below(1 << 30)) else return
  if not forest.send(from, to, route) { return }
  for _ in 0..sprouts_per_parcel {
    spinning.sprout(edit forest, route[@dice.below(route.size)], sprout_strength, edit @dice)
  }
}

fn Life.possible_gifts(self, forest: Forest) -> List<(Int, Int)> {
  var pairs = List<(Int, Int)>()
  for from, giver in forest.trees {
    for to, taker in forest.trees {
      if @chart.connects(giver.foot, taker.foot) and forest.would_give(from, to) {
        pairs.push((from, to))
      }
    }
  }

  pairs
}

// The knots take turns, in an order that's scattered over the drawing.
fn Life.put_out_feelers(edit self, edit forest: Forest) {
  claim identical(forest.web.knots, old forest.web.knots)

  first = (@ticks * 557) % ticks_per_feeler
  for id in first..forest.web.next_id by ticks_per_feeler {
    spinning.sprout(edit forest, id, feeler_strength, edit @dice)
  }
}
