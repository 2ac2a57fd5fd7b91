// The trees, the web beneath them, and the sugar that's on its way from one tree to another.
import ./accounts {
  gifts, gifts_are_safe, holding, keeps_all_sugar, only_adds, only_moves_stone, only_shares,
  outlasts_a_fade,
}
import ./ground { Point, Stone, surface }
import ./tree { Light, Tree }
import ./web {
  Knot, Strength, Thread, Web, crossings, longest_reach, may_join, meal, most_strength,
}

// How far a parcel moves in one tick.
pub const parcel_speed = 17

// A tree gives only to one that's poorer by more than this, so sugar doesn't go to and fro.
pub const giving_margin = 12

// One unit of sugar on its way. Its route lists the ids of the knots that it passes.
pub data Parcel {
  from: Int,
  to: Int,
  route: List<Int>,
  length: Int,
  traveled: Int = 0,
  sent_at: Int = 0,  // The forest's age when it set out.
}

// A tree's id is how far across the picture it stands.
pub type Forest {
  pub readonly web: Web = Web(),
  pub readonly trees: Map<Int, Tree> = Map(),
  pub readonly parcels: List<Parcel> = [],
  pub readonly sent: Int = 0,
  pub readonly arrived: Int = 0,
  pub readonly age: Int = 0,  // In ticks.

  // All the sugar that trees have been planted with or have made, less all that they've burned or
  // been felled with.
  supply: Int = 0,
}
  // All of that is in a tree, or on its way to one.
  claim @supply == @trees.values().sum(tree => tree.sugar) + @parcels.size
  // Every unit that has left a tree has arrived, or is still on its way.
  claim @sent == @arrived + @parcels.size
  // Each one that's on its way is going to another tree, in the same connected web.
  claim every parcel in @parcels { has_a_way(@web, @trees, parcel) }
  // Each one has moved at every tick since it set out, and is gone once it's past its route's end.
  claim every parcel in @parcels { is_on_time(parcel, @age) }
  // Every tree's foot is in the web, on the surface under its trunk.
  claim every id, tree in @trees { is_foot_of(@web.knots, tree.foot, id) }

spec fn is_on_time(parcel: Parcel, age: Int) -> Bool {
  parcel.traveled == (age - parcel.sent_at) * parcel_speed
    and 0 <= parcel.traveled <= parcel.length <= longest_reach * (parcel.route.size - 1)
}

// However long a route is, no unit stays underground for more than eight ticks a step.
pub proof fn every_journey_ends(forest: Forest) {
  claim every parcel in forest.parcels {
    forest.age - parcel.sent_at <= 8 * (parcel.route.size - 1)
  }
}

spec fn is_foot_of(knots: Map<Int, Knot>, foot: Int, id: Int) -> Bool {
  knots.get(foot) is some(knot) and knot.tree == id and knot.at.x == id and knot.at.y == surface
}

spec fn has_a_way(web: Web, trees: Map<Int, Tree>, parcel: Parcel) -> Bool {
  giver = trees.get(parcel.from) else return false
  taker = trees.get(parcel.to) else return false
  parcel.from != parcel.to
    and parcel.route.first() == giver.foot
    and parcel.route.last() == taker.foot
    and (every i in 1..parcel.route.size { web.joins(parcel.route[i - 1], parcel.route[i]) })
}

pub fn Forest.new(age: Int = 0) -> Forest { Forest { age } }

// A tree's sugar, with what's on its way to it.
pub fn Forest.wealth(self, id: Int) -> Int {
  claim result == holding(self, id)

  (@trees.get(id)?.sugar else 0) + count_for(id, @parcels)
}

pub fn Forest.would_give(self, from: Int, to: Int) -> Bool {
  claim result
    == (@trees.has(from)
      and @trees.has(to)
      and @trees[from].sugar > holding(self, to) + giving_margin)

  giver = @trees.get(from) else return false
  @trees.has(to) and giver.sugar > @wealth(to) + giving_margin
}

// Starts one unit of sugar along a route, which thickens its threads. Returns false if the giver
// isn't rich enough, or the route doesn't lead through the web from one trunk to the other.
pub fn Forest.send(edit self, from: Int, to: Int, take route: List<Int>) -> ignorable Bool {
  spec parcel = Parcel { from, to, route: old route, length: 0 }
  claim result == ((old self).would_give(from, to) and has_a_way(old @web, old @trees, parcel))
  claim if not result { identical(self, old self) }
  claim if result {
    every id, _ in old @trees {
      holding(self, id) - holding(old self, id)
        == (if id == from { -1 } else if id == to { 1 } else { 0 })
    }
  }

  // However long the route is, each of its threads gets a meal, and no other thread does.
  claim if result {
    every thread, was in old @web.threads {
      @web.threads.get(thread) == min(was + meal * crossings(old route, thread), most_strength)
    }
  }

  claim if result {
    gifts(self).last() is some(gift)
      and (gift.from, gift.to) == (from, to)
      and gift.route == old route
  }

  // Giving never leaves a tree poorer than the one that it gave to.
  claim if result { @trees[from].sugar > @trees[to].sugar }
  claim only_shares(old self, self)

  if not @would_give(from, to) or not is_unbroken(@web, route) { return false }
  if route.first() != @trees[from].foot or route.last() != @trees[to].foot { return false }
  @web.feed(route)
  prove outlasts_a_fade(@web, route)
  prove every gift in gifts(old self) {
    if outlasts_a_fade(old @web, gift.route) { outlasts_a_fade(@web, gift.route) }
  }

  @trees[from].sugar -= 1
  @trees[from].given += 1
  @sent += 1
  @parcels.push(Parcel { from, to, length: length_of(@web, route), route, sent_at: @age })
  prove gifts(self) == gifts(old self) + [@parcels[@parcels.size - 1]]
  true
}

// Moves each parcel on by one tick, and delivers those that have got there.
pub fn Forest.carry(edit self) {
  claim keeps_all_sugar(old self, self) and identical(@web, old @web)
  claim every parcel in @parcels { parcel.traveled < parcel.length }
  claim @age == old @age + 1
  claim @parcels
    == (old @parcels)
      .map(parcel => Parcel { ..parcel, traveled: parcel.traveled + parcel_speed })
      .filter(parcel => parcel.traveled < parcel.length)

  @age += 1
  for edit parcel in @parcels { parcel.traveled += parcel_speed }
  @arrived += deliver(edit @parcels, edit @trees, parcel => parcel.traveled >= parcel.length)
}

// Each tree makes or burns its own sugar, and nothing else changes.
pub fn Forest.feed_trees(edit self) {
  claim identical(@web, old @web) and identical(@parcels, old @parcels)
  claim every id, was in old @trees { @trees.get(id)?.sugar == was.sugar + was.growth() }

  for _, edit tree in @trees { @supply += tree.live() }
}

pub fn Forest.fade(edit self) {
  claim keeps_all_sugar(old self, self) and identical(@web.knots, old @web.knots)
  claim every parcel in @parcels { (old @parcels).has(parcel) }
  claim if gifts_are_safe(old self) { gifts(self) == gifts(old self) }
  claim identical(@web.wet, old @web.wet)
  claim every thread, was in old @web.threads {
    now = @web.threads.get(thread) else 0
    if (old @web).is_at_rest(thread) { now == was } else { was - 1 - was / 300 <= now < was }
  }

  @web.fade()
  prove if gifts_are_safe(old self) {
    every parcel in @parcels {
      if parcel.sent_at == @age { is_unbroken(@web, parcel.route) }
    }
  }

  proof filter_keeps(
    @parcels,
    parcel => is_unbroken(@web, parcel.route),
    parcel => parcel.sent_at == @age,
  )
  @arrived += deliver_stranded(edit @parcels, edit @trees, @web)
}

pub fn Forest.add_knot(edit self, knot: Knot) -> Int {
  claim only_adds(old self, self)

  @web.add_knot(knot)
}

pub fn Forest.spin(edit self, thread: Thread, strength: Strength) -> ignorable Bool {
  claim keeps_all_sugar(old self, self) and only_shares(old self, self)
  claim result == (may_join(@web.knots, @web.stones, thread) and not (old @web.threads).has(thread))
  claim if result { @web.threads.get(thread) == strength }

  @web.spin(thread, strength)
}

pub fn Forest.water(edit self, id: Int, ends: [Int]) {
  @web.water(id, ends)
  prove every a: Int, b: Int {
    if (old @web).joins(a, b) { @web.joins(a, b) }
  }
}

pub fn Forest.dry(edit self, id: Int) { @web.dry(id) }

pub fn Forest.add_stone(edit self, stone: Stone) {
  claim keeps_all_sugar(old self, self) and identical(@web.knots, old @web.knots)
  claim @web.stones == old @web.stones + [stone]

  @web.add_stone(stone)
  @arrived += deliver_stranded(edit @parcels, edit @trees, @web)
}

pub fn Forest.move_stone(edit self, index: Size, center: Point) {
  require index < @web.stones.size
  claim only_moves_stone(old self, self, index) and @web.stones.last()?.center == center

  @web.move_stone(index, center)
  @arrived += deliver_stranded(edit @parcels, edit @trees, @web)
}

pub fn Forest.remove_stone(edit self, stone: Stone) {
  claim keeps_all_sugar(old self, self) and identical(@web.knots, old @web.knots)

  @web.remove_stone(stone)
}

// The foot of a standing tree stays, even if it's among these.
pub fn Forest.remove_knots(edit self, ids: Set<Int>) {
  spec feet = (old @trees).values().map(tree => tree.foot)
  claim keeps_all_sugar(old self, self)
  claim every id, knot in old @web.knots {
    @web.knots.get(id) == (if ids.has(id) and not feet.has(id) { none } else { some(knot) })
  }

  var loose = copy ids
  loose.retain(id => not @trees.any((_, tree) => tree.foot == id))
  @web.remove_knots(loose)
  @arrived += deliver_stranded(edit @parcels, edit @trees, @web)
}

// Does nothing if a tree already has this id, or the tree's foot isn't under its trunk.
pub fn Forest.add_tree(edit self, id: Int, tree: Tree) {
  claim keeps_all_sugar(old self, self) and identical(@web, old @web)
  claim if not (old @trees).has(id) and is_foot_of(@web.knots, tree.foot, id) {
    @trees.get(id) == tree
  } else {
    identical(self, old self)
  }

  foot = @web.knots.get(tree.foot) else return
  if foot.tree != id or foot.at.x != id or foot.at.y != surface { return }
  if @trees.has(id) { return }
  @trees[id] = tree
  @supply += tree.sugar
}

pub fn Forest.set_light(edit self, id: Int, light: Light) {
  claim keeps_all_sugar(old self, self) and identical(@web, old @web)

  if edit @trees.get(id) is some(tree) { tree.light = light }
}

// Whatever the tree has sent, or has been sent, arrives before it goes.
pub fn Forest.remove_tree(edit self, id: Int) {
  claim not @trees.has(id) and identical(@web, old @web)
  claim every other, _ in old @trees {
    other == id or holding(self, other) == holding(old self, other)
  }

  @arrived += deliver(edit @parcels, edit @trees, parcel => parcel.from == id or parcel.to == id)
  prove every parcel in @parcels { parcel.from != id and parcel.to != id }
  if @trees.swap_remove(id) is some(tree) { @supply -= tree.sugar }
}

// A parcel whose route has just been cut arrives at once, as if it had slipped through ahead of
// the cut. So no sugar is lost, and none is seen to cross a gap.
fn deliver_stranded(edit parcels: List<Parcel>, edit trees: Map<Int, Tree>, web: Web) -> Size {
  claim every parcel in parcels {
    (old parcels).has(parcel)
      and (every i in 1..parcel.route.size { web.joins(parcel.route[i - 1], parcel.route[i]) })
  }

  deliver(edit parcels, edit trees, parcel => not is_unbroken(web, parcel.route))
}

// Hands each parcel that's due to its tree, and returns how many there were.
fn deliver(
  edit parcels: List<Parcel>,
  edit trees: Map<Int, Tree>,
  is_due: pure fn(Parcel) -> Bool,
) -> Size {
  claim identical(parcels, (old parcels).filter(parcel => not is_due(parcel)))
  claim result == (old parcels).size - parcels.size
  claim trees.values().sum(tree => tree.sugar)
    == (old trees).values().sum(tree => tree.sugar) + result
  claim every id, was in old trees {
    trees.get(id) is some(now)
      and now.foot == was.foot
      and now.sugar + count_for(id, parcels) == was.sugar + count_for(id, old parcels)
  }

  spec all = parcels
  count = parcels.size
  for at, parcel in take replace(edit parcels, []) {
    invariant identical(parcels, all[..at].filter(other => not is_due(other)))
    invariant trees.values().sum(tree => tree.sugar) + parcels.size
      == (old trees).values().sum(tree => tree.sugar) + at
    invariant every id, was in old trees {
      trees.get(id) is some(now)
        and now.foot == was.foot
        and now.sugar + count_for(id, parcels) == was.sugar + count_for(id, all[..at])
    }

    if is_due(parcel) {
      trees[parcel.to].sugar += 1
      trees[parcel.to].received += 1
    } else {
      parcels.push(parcel)
    }
  }

  count - parcels.size
}

fn count_for(id: Int, parcels: [Parcel]) -> Size { parcels.count(parcel => parcel.to == id) }

fn is_unbroken(web: Web, route: [Int]) -> Bool {
  claim result == (every i in 1..route.size { web.joins(route[i - 1], route[i]) })

  for i in 1..route.size {
    if not web.joins(route[i - 1], route[i]) { return false }
  }

  true
}

fn length_of(web: Web, route: [Int]) -> Int {
  proved require route.size > 0 and (every i in 1..route.size { web.joins(route[i - 1], route[i]) })
  claim 0 <= result <= longest_reach * (route.size - 1)

  // This is in thousandths, so that a long route loses next to nothing by rounding.
  var length = 0
  for i in 1..route.size {
    invariant 0 <= length <= 1000 * longest_reach * (i - 1)

    (from, to) = (web.knots[route[i - 1]].at, web.knots[route[i]].at)
    (across, down) = (to.x - from.x, to.y - from.y)
    square = across * across + down * down
    prove square <= longest_reach * longest_reach
    length += (square * 1000 * 1000).isqrt()
  }

  length / 1000
}

// A filter that keeps all the wanted parcels makes no difference to a list of those.
proof fn filter_keeps(
  parcels: [Parcel],
  is_kept: fn(Parcel) -> Bool,
  is_wanted: fn(Parcel) -> Bool,
) {
  claim if every parcel in parcels {
    if is_wanted(parcel) { is_kept(parcel) }
  } {
    parcels.filter(is_kept).filter(is_wanted) == parcels.filter(is_wanted)
  }

  if parcels.size > 0 {
    filter_keeps(parcels[..parcels.size - 1], is_kept, is_wanted)
  }
}
