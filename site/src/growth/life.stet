// The passing of time. Trees make sugar and share it, and threads sprout, swell and fade.
import ../rules/accounts { gained, holding, only_shares, traffic }
import ../rules/forest { Forest, Parcel, parcel_speed }
import ../rules/ground { Point }
import ../rules/web { Thread, brush_strength, hair_strength, meal }
import ./chart { Chart, Whim }
import ./lifelines { Scout }
import ./noise { Dice }
import ./spinning

pub const ticks_per_second = 10

// Charting a large web takes a few milliseconds, so it isn't done at every tick.
const ticks_per_chart = 5

// At most this many routes are searched for in one tick.
const parcels_per_tick = 3

// Between any two trees there are a few patches of damp soil, at different depths, that draw their
// parcels. Each patch lasts for three minutes, so the veins slowly shift.
const patch_count = 4
const ticks_per_patch = 180 * ticks_per_second

// The fungus lives on the sugar that it carries, and spins new threads beside the routes in use.
// It spins one a tick for each so many knots in the drawing, up to a limit.
const knots_per_sprout = 250
const most_sprouts = 6
const sprout_strength = 1500

// Each knot also tries a faint thread about this often, so that sugar can find new ways through a
// web which has faded.
const ticks_per_feeler = 900
const feeler_strength = 300

// Each tick's turn is this many knots on from the last. It shares no factor with
// `ticks_per_feeler`, so every knot gets a turn, and it's about 0.618 of that, the golden ratio
// that spreads them evenly.
const feeler_stride = 557

// This often, each shaded tree that's cut off is joined to a sunny one, if threads can do it. That
// takes a chart that's just been made.
const ticks_per_search = 4 * ticks_per_chart

// A lifeline has room for just one meal before it's thicker than a hair.
const lifeline_strength = hair_strength - meal

// A meal can't take a thread past the most strength, of 45,000, and fading then takes 145 from
// that. So a busy thread is only sure to thicken while it's under this round number.
const nearly_full_strength = 44_000

pub type Life { dice: Dice, chart: Chart, scout: Scout = Scout(), ticks: Int = 0 }

pub fn Life.new(forest: Forest) -> Life { Life { dice: Dice(1), chart: Chart.of(forest.web) } }

pub fn Life.tick(edit self, edit forest: Forest) {
  // Time never removes or moves any part of a root, or a stone.
  claim identical(forest.web.knots, old forest.web.knots)
  claim identical(forest.web.stones, old forest.web.stones)

  // Apart from what it makes or burns, a tree loses just what it sends, and gains what it's sent.
  claim every id, was in old forest.trees {
    forest.trees.has(id)
      and holding(forest, id) == holding(old forest, id) + was.growth() + gained(forest, id)
  }

  // Time never removes a kept thread, or thins it below the strength that the brush would give it.
  claim identical(forest.web.wet, old forest.web.wet)
  claim every thread, _ in old forest.web.threads {
    if (old forest.web).keeps(thread) {
      forest.web.threads.get(thread) is some(now)
        and now >= brush_strength(forest.web.knots, thread)
    }
  }

  // Every other idle thread gets thinner, but only a little. Every busy one gets thicker, unless
  // it's nearly as thick as it can be, and by no more than the sugar that it has carried. The
  // 300 is explained in web.stet, at `thinning_ticks`.
  claim if not old forest.trees.is_empty() {
    every thread, was in old forest.web.threads {
      now = forest.web.threads.get(thread) else 0
      meals = traffic(forest, thread)
      if meals == 0 and (old forest.web).is_at_rest(thread) {
        now == was
      } else if meals == 0 {
        was - 1 - was / 300 <= now < was
      } else {
        min(was, nearly_full_strength) < now < was + meal * meals
      }
    }
  }

  // The forest ages while any sugar is on its way, so by `every_journey_ends` all of it arrives.
  claim if not old forest.parcels.is_empty() { forest.age == old forest.age + 1 }
  claim every parcel in forest.parcels {
    parcel.sent_at == forest.age
      or (old forest.parcels).has(Parcel { ..parcel, traveled: parcel.traveled - parcel_speed })
  }

  // Until there's a tree, the drawing keeps all its shading, however long it takes to draw.
  claim if old forest.trees.is_empty() { identical(forest, old forest) }

  if forest.trees.is_empty() { return }
  if @ticks % ticks_per_chart == 0 { @chart = Chart.of(forest.web) }
  is_search_due = @ticks % ticks_per_search == 0
  @ticks += 1
  forest.feed_trees()
  forest.carry()
  spec carried = forest
  prove accounts.gifts(carried).is_empty()
  prove every parcel in carried.parcels {
    (old forest.parcels).has(Parcel { ..parcel, traveled: parcel.traveled - parcel_speed })
  }

  // A tick that throws lifelines sends one unit at most. A second along the same way would swell
  // them past hairs at once. With none, a faint feeler on that way could fade, and cut it again.
  has_new_way = is_search_due and @throw_lifelines(edit forest)
  for _ in 0..min(forest.trees.size / 2, if has_new_way { 1 } else { parcels_per_tick }) {
    invariant only_shares(carried, forest)

    @share(edit forest)
  }

  for _ in 0..min(1 + forest.web.knots.size / knots_per_sprout, most_sprouts) {
    invariant only_shares(carried, forest)

    @sprout(edit forest)
  }

  @put_out_feelers(edit forest)
  prove every thread, _ in old forest.web.threads {
    forest.web.is_at_rest(thread)
      == (traffic(forest, thread) == 0 and (old forest.web).is_at_rest(thread))
  }

  forest.fade()
}

// Returns whether there were any to throw.
fn Life.throw_lifelines(edit self, edit forest: Forest) -> Bool {
  claim only_shares(old forest, forest)
  claim every thread, strength in forest.web.threads {
    (old forest.web.threads).has(thread) or strength <= hair_strength
  }

  threads = @scout.lifelines(forest, @chart)
  if threads.is_empty() { return false }
  for thread in threads { forest.spin(thread, lifeline_strength) }
  @chart = Chart.of(forest.web)
  true
}

// Picks one tree that can spare sugar and one that needs it, and sends a unit between them.
fn Life.share(edit self, edit forest: Forest) {
  claim only_shares(old forest, forest)

  pairs = @possible_gifts(forest)
  if pairs.is_empty() { return }
  (from, to) = pairs[@dice.below(pairs.size)]
  whim = Whim { lure: @damp_patch(from, to, @dice.below(patch_count)), seed: @dice.below(1 << 30) }
  route = @chart.route(forest.trees[from].foot, forest.trees[to].foot, whim) else return
  forest.send(from, to, route)
}

fn Life.damp_patch(self, from: Int, to: Int, number: Int) -> Point {
  seed = (from + to) * patch_count + number
  era = (@ticks + Dice(seed).below(ticks_per_patch)) / ticks_per_patch
  across = F64(from) + F64(to - from) * (0.15 + 0.7 * noise.unit(seed, 2 * era))
  depth = 40.0 + 125.0 * (F64(number) + noise.unit(seed, 2 * era + 1))
  Point.nearest(across, F64(ground.surface) + depth)
}

fn Life.possible_gifts(self, forest: Forest) -> List<(Int, Int)> {
  var pairs = List<(Int, Int)>()
  for from, giver in forest.trees {
    for to, taker in forest.trees {
      if @chart.connects(giver.foot, taker.foot) and forest.would_give(from, to) {
        pairs.push((from, to))
      }
    }
  }

  pairs
}

// Most sprouts go any way. Some cut a corner of the route, which lets a vein straighten, and lets
// it run on beside a root that has no other line near it.
fn Life.sprout(edit self, edit forest: Forest) {
  claim only_shares(old forest, forest)

  if forest.parcels.is_empty() { return }
  route = copy forest.parcels[@dice.below(forest.parcels.size)].route
  step = @dice.below(route.size)
  if @dice.below(3) > 0 {
    spinning.sprout(edit forest, route[step], sprout_strength, edit @dice)
  } else if route.get(step + 1 + @dice.below(4)) is some(ahead) {
    forest.spin(Thread.between(route[step], ahead), sprout_strength)
  }
}

// The knots take turns, in an order that's scattered over the drawing.
fn Life.put_out_feelers(edit self, edit forest: Forest) {
  claim only_shares(old forest, forest)

  first = (@ticks * feeler_stride) % ticks_per_feeler
  for id in first..forest.web.next_id by ticks_per_feeler {
    invariant only_shares(old forest, forest)

    spinning.sprout(edit forest, id, feeler_strength, edit @dice)
  }
}
