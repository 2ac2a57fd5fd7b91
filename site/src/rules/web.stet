// Everything that's underground. A root is a chain of knots, and a thread joins two knots.
import ./accounts { only_cuts_under, only_shades }
import ./ground { Across, Point, Stone }

pub const shortest_reach = 30
pub const longest_reach = 120

pub type Reach = u8 where shortest_reach <= it <= longest_reach

// No knot of a root is farther than this from the one before it.
pub const longest_step = 11

pub data Knot {
  at: Point,
  reach: Reach,          // How far the brush could throw a thread when it drew this knot.
  parent: Int? = none,   // The id of the knot before this one on its root.
  tree: Across? = none,  // The tree that grew it, if it wasn't drawn by hand.
}

// The ids of a thread's two ends. A thread is always thrown from the later knot.
pub data Thread { earlier: Int, later: Int }

pub fn Thread.between(a: Int, b: Int) -> Thread {
  claim result.earlier <= result.later
  claim (result.earlier, result.later) == (a, b) or (result.earlier, result.later) == (b, a)

  Thread { earlier: min(a, b), later: max(a, b) }
}

// A thread is a hair up to the first of these strengths, and counts as a cord from the second.
pub const hair_strength = 1800
pub const cord_strength = 3000
pub const most_strength = 45_000

// What a thread gains from each unit of sugar that it carries.
pub const meal = 700

// Each tick takes 1 from a thread, and one part in this many of what it has above a hair. So an
// idle cord loses about two thirds of that in 30 seconds. The claims spell the number out, so that
// they hold the code to it.
const thinning_ticks = 300

pub type Strength = Int where 1 <= it <= most_strength

// The brush throws this many threads from a knot, if it can find that many targets.
pub fn Knot.most_threads(self) -> Size {
  if @tree is none { 6 } else { 3 }
}

// The strength that the brush gives a new thread. It's fainter the more of its reach it uses, which
// gives the shading a soft edge.
pub fn Knot.strength_to(self, target: Point) -> Strength {
  claim result <= hair_strength

  stretch = @at.distance_to(target) / F64(@reach)
  (F64(hair_strength) * (1.0 - 0.6 * stretch * stretch)).to_int_clamped(1, hair_strength)
}

pub type Web {
  pub readonly knots: Map<Int, Knot> = Map(),
  pub readonly threads: Map<Thread, Strength> = Map(),
  pub readonly stones: List<Stone> = [],
  pub readonly next_id: Int = 0,

  // Each wet knot's id, with the earlier ends of the threads that it keeps.
  pub readonly wet: Map<Int, List<Int>> = Map(),
}
  // Threads join only points within reach that have no stone between them.
  claim every thread, _ in @threads { may_join(@knots, @stones, thread) }
  // A root grows by short steps, so it can't leap from one web to another.
  claim every id, knot in @knots { follows_its_parent(@knots, id, knot) }
  // An id is never used twice, so a new knot can't take the place of an old one.
  claim @next_id >= 0
  claim every id, _ in @knots { 0 <= id < @next_id }
  // No point keeps more threads than the brush throws from one.
  claim every id, ends in @wet { @knots.has(id) and ends.size <= @knots[id].most_threads() }
  // Every kept thread is there, and is at least as strong as the brush would make it.
  claim every later, ends in @wet {
    every earlier in ends {
      is_full_strength(@knots, @threads, Thread { earlier, later })
    }
  }

spec fn is_full_strength(
  knots: Map<Int, Knot>,
  threads: Map<Thread, Strength>,
  thread: Thread,
) -> Bool {
  threads.get(thread) is some(strength) and strength >= brush_strength(knots, thread)
}

pub spec fn brush_strength(knots: Map<Int, Knot>, thread: Thread) -> Int {
  from = knots.get(thread.later) else return 0
  to = knots.get(thread.earlier) else return 0
  from.strength_to(to.at)
}

pub spec fn Web.keeps(self, thread: Thread) -> Bool {
  @wet.get(thread.later) is some(ends) and ends.has(thread.earlier)
}

// Whether a thread is kept, and has thinned as far as it ever will.
pub spec fn Web.is_at_rest(self, thread: Thread) -> Bool {
  @keeps(thread) and @threads.get(thread) == brush_strength(@knots, thread)
}

pub spec fn may_join(knots: Map<Int, Knot>, stones: [Stone], thread: Thread) -> Bool {
  from = knots.get(thread.later) else return false
  to = knots.get(thread.earlier) else return false
  thread.earlier < thread.later
    and are_within(from.reach, from.at, to.at)
    and (every stone in stones { not stone.is_between(from.at, to.at) })
}

// A parent that's been erased joins nothing, and its id never comes back.
spec fn follows_its_parent(knots: Map<Int, Knot>, id: Int, knot: Knot) -> Bool {
  parent = knot.parent else return true
  parent < id
    and (if knots.get(parent) is some(before) { are_within(longest_step, knot.at, before.at) })
}

spec fn are_within(distance: Int, from: Point, to: Point) -> Bool {
  (across, down) = (to.x - from.x, to.y - from.y)
  across * across + down * down <= distance * distance
}

pub fn Web.new() -> Web { Web {} }

// The knot before this one on its root. It's none if this starts the root, or that has been erased.
pub fn Web.parent_of(self, knot: Knot) -> read Knot? { @knots.get(try knot.parent) }

// Returns the new knot's id. Unless its parent is within a step of it, it starts a root of its own.
pub fn Web.add_knot(edit self, knot: Knot) -> Int {
  spec is_a_step = knot.parent is some(id)
    and (old @knots).get(id) is some(before)
    and are_within(longest_step, knot.at, before.at)
  claim result == old @next_id
  claim @knots.get(result) == (if is_a_step { knot } else { Knot { ..knot, parent: none } })
  claim every id, other in old @knots { @knots.get(id) == other }
  claim identical(@threads, old @threads)

  follows = @parent_of(knot) is some(parent) and knot.at.is_within(longest_step, parent.at)
  @knots[@next_id] = Knot { ..knot, parent: if follows { knot.parent } else { none } }
  @next_id += 1
  @next_id - 1
}

pub fn Web.is_clear(self, a: Point, b: Point) -> Bool {
  not @stones.any(stone => stone.is_between(a, b))
}

// Returns false if the thread is there already, or the rules don't allow it.
pub fn Web.spin(edit self, thread: Thread, strength: Strength) -> ignorable Bool {
  claim result == (may_join(@knots, @stones, thread) and not (old @threads).has(thread))
  claim if result { @threads.get(thread) == strength }
  claim every other, was in old @threads { @threads.get(other) == was }
  claim identical(@knots, old @knots)

  from = @knots.get(thread.later) else return false
  to = @knots.get(thread.earlier) else return false
  if thread.earlier >= thread.later or @threads.has(thread) { return false }
  if not from.at.is_within(from.reach, to.at) { return false }
  if not @is_clear(from.at, to.at) { return false }
  @threads[thread] = strength
  true
}

// Thickens each thread of a route that carries a unit of sugar, and no others.
pub fn Web.feed(edit self, route: [Int]) {
  claim every thread, was in old @threads {
    @threads.get(thread) == min(was + meal * crossings(route, thread), most_strength)
  }

  claim every i in 1..route.size {
    if @threads.get(Thread.between(route[i - 1], route[i])) is some(now) { now > meal }
  }

  claim identical(@knots, old @knots)
  claim every a: Int, b: Int { @joins(a, b) == (old self).joins(a, b) }

  if route.is_empty() { return }
  for i in 1..route.size {
    invariant every thread, _ in @threads { (old @threads).has(thread) }
    invariant every thread, was in old @threads {
      @threads.get(thread) == min(was + meal * crossings(route[..i], thread), most_strength)
    }

    invariant every step in 1..i {
      if @threads.get(Thread.between(route[step - 1], route[step])) is some(now) { now > meal }
    }

    if edit @threads.get(Thread.between(route[i - 1], route[i])) is some(strength) {
      strength = min(strength + meal, most_strength)
    }
  }
}

// How many times a route goes along a thread.
pub spec fn crossings(route: [Int], thread: Thread) -> Int {
  claim result >= 0

  if route.size < 2 { return 0 }
  is_last = Thread.between(route[route.size - 2], route[route.size - 1]) == thread
  crossings(route[..route.size - 1], thread) + (if is_last { 1 } else { 0 })
}

// Wets a knot, and has it keep its threads to these earlier knots, as far as the rules allow.
pub fn Web.water(edit self, id: Int, ends: [Int]) {
  claim identical(@knots, old @knots) and identical(@stones, old @stones)
  claim only_shades(old self, self) and @wet.has(id) == @knots.has(id)
  claim every thread: Thread {
    if (old self).keeps(thread) { @keeps(thread) }
  }

  if not @knots.has(id) { return }
  if not @wet.has(id) { @wet[id] = [] }
  for earlier in ends { @keep(Thread { earlier, later: id }) }
}

// Spins a wet knot's thread, or else brings it up to the brush's strength, and keeps it there.
fn Web.keep(edit self, thread: Thread) {
  ends = @wet.get(thread.later) else return
  from = @knots[thread.later]
  to = @knots.get(thread.earlier) else return
  if ends.size >= from.most_threads() or ends.has(thread.earlier) { return }
  least = from.strength_to(to.at)
  if edit @threads.get(thread) is some(strength) {
    strength = max(strength, least)
  } else if not @spin(thread, least) {
    return
  }

  @wet[thread.later].push(thread.earlier)
}

pub fn Web.dry(edit self, id: Int) {
  claim identical(self, Web { ..old self, wet: @wet }) and not @wet.has(id)
  claim every other, ends in old @wet { other == id or @wet.get(other) == ends }

  @wet.swap_remove(id)
}

// Thins every thread a little, and removes those that have nothing left. A cord loses more than a
// hair does, so each thread settles at a thickness that matches its traffic. A kept thread stops at
// the strength that the brush would give it.
pub fn Web.fade(edit self) {
  // Fading never removes a hand-drawn line.
  claim identical(@knots, old @knots) and identical(@stones, old @stones)
  claim identical(@wet, old @wet)
  claim every thread, now in @threads {
    (old @threads).get(thread) is some(was)
      and (if (old self).is_at_rest(thread) { now == was } else { now < was })
  }

  claim every thread, was in old @threads { @threads.has(thread) == (was > 1 or @keeps(thread)) }
  claim every thread, now in @threads {
    now >= (old @threads)[thread] - 1 - (old @threads)[thread] / 300
  }

  @threads.retain((thread, strength) => strength > 1 or is_kept(@wet, thread))
  for thread, edit strength in @threads {
    strength = max(thinned(strength), least_strength(@knots, @wet, thread))
  }
}

fn thinned(strength: Strength) -> Int {
  strength - 1 - max(strength - hair_strength, 0) / thinning_ticks
}

fn least_strength(knots: Map<Int, Knot>, wet: Map<Int, List<Int>>, thread: Thread) -> Strength {
  if not is_kept(wet, thread) { return 1 }
  knots[thread.later].strength_to(knots[thread.earlier].at)
}

fn is_kept(wet: Map<Int, List<Int>>, thread: Thread) -> Bool {
  wet.get(thread.later) is some(ends) and ends.has(thread.earlier)
}

// A stone cuts the threads that it lands on, and no others. Roots carry on behind it.
pub fn Web.add_stone(edit self, stone: Stone) {
  claim @stones == old @stones + [stone] and identical(@knots, old @knots)
  claim every thread, _ in old @threads {
    @threads.has(thread) == may_join(@knots, @stones, thread)
  }

  claim only_cuts_under(stone, old self, self)

  knots = @knots
  @threads.retain(
    (thread, _) => not stone.is_between(knots[thread.later].at, knots[thread.earlier].at)
  )
  forget_lost(edit @wet, thread => not @threads.has(thread))
  prove every thread, strength in @threads { (old @threads).get(thread) == strength }
  @stones.push(stone)
}

// Takes up the stone at this index, and lays it on top of the others. Like a new one, it cuts the
// threads that it lands on.
pub fn Web.move_stone(edit self, index: Size, center: Point) {
  require index < @stones.size
  spec was = (old @stones)[index]
  spec moved = Stone { center, radius: was.radius, origin: was.first_center() }
  claim @stones == (old @stones)[..index] + (old @stones)[index + 1..] + [moved]
  claim identical(@knots, old @knots) and only_cuts_under(moved, old self, self)

  stone = @stones.remove(index)
  @add_stone(Stone { ..stone, center, origin: stone.first_center() })
}

pub fn Web.remove_stone(edit self, stone: Stone) {
  claim @stones == (old @stones).filter(other => other != stone)
  claim identical(@knots, old @knots) and identical(@threads, old @threads)

  @stones.retain(other => other != stone)
}

// Removes these knots, and the threads that hang from them.
pub fn Web.remove_knots(edit self, ids: Set<Int>) {
  claim every id, knot in old @knots {
    @knots.get(id) == (if ids.has(id) { none } else { some(knot) })
  }

  @threads.retain((thread, _) => not ids.has(thread.earlier) and not ids.has(thread.later))
  @knots.retain((id, _) => not ids.has(id))
  @wet.retain((id, _) => not ids.has(id))
  forget_lost(edit @wet, thread => ids.has(thread.earlier))
  prove every later, ends in @wet {
    every earlier in ends {
      (old self).keeps(Thread { earlier, later }) and not ids.has(earlier) and not ids.has(later)
    }
  }

  prove every thread, strength in old @threads {
    if not ids.has(thread.earlier) and not ids.has(thread.later) {
      @threads.get(thread) == strength
        and brush_strength(@knots, thread) == brush_strength(old @knots, thread)
    }
  }

  prove every later, ends in @wet {
    every earlier in ends {
      is_full_strength(old @knots, old @threads, Thread { earlier, later })
    }
  }
}

// A kept thread that has gone isn't kept if it's spun again. Its knot stays wet.
fn forget_lost(edit wet: Map<Int, List<Int>>, is_lost: pure fn(Thread) -> Bool) {
  claim every later, ends in wet {
    (old wet).get(later) is some(had)
      and ends == had.filter(earlier => not is_lost(Thread { earlier, later }))
  }

  claim every later, ends in wet {
    every earlier in ends {
      (old wet)[later].has(earlier) and not is_lost(Thread { earlier, later })
    }
  }

  claim every id, _ in old wet { wet.has(id) }

  for later, edit ends in wet {
    ends.retain(earlier => not is_lost(Thread { earlier, later }))
  }
}

// Whether sugar can pass straight between two knots, along a root or a thread.
pub fn Web.joins(self, a: Int, b: Int) -> Bool {
  claim result
    == (@knots.has(a)
      and @knots.has(b)
      and (@knots[a].parent == b or @knots[b].parent == a or @threads.has(Thread.between(a, b))))

  // Sugar never leaps. It takes a root's short step, or a thread that keeps the rule for threads.
  claim if result {
    are_within(longest_step, @knots[a].at, @knots[b].at)
      or may_join(@knots, @stones, Thread.between(a, b))
  }

  first = @knots.get(a) else return false
  second = @knots.get(b) else return false
  first.parent == b or second.parent == a or @threads.has(Thread.between(a, b))
}

pub fn Web.cord_count(self) -> Size { @threads.count((_, strength) => strength >= cord_strength) }
