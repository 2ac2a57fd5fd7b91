// The terms in which claims describe a change to a forest. None of this runs, and the code that it
// judges doesn't use it.
import ./forest { Forest, Parcel }
import ./ground { Stone }
import ./web { Thread, Web, brush_strength, crossings, hair_strength, meal, most_strength }

// A tree's sugar, with what's on its way to it.
pub spec fn holding(forest: Forest, id: Int) -> Int {
  (forest.trees.get(id)?.sugar else 0) + forest.parcels.count(parcel => parcel.to == id)
}

// Every tree has as much sugar as it had, counting what's on its way to it. So whatever has left
// the list of parcels has gone to the tree that it was meant for.
pub spec fn keeps_all_sugar(before: Forest, after: Forest) -> Bool {
  every id, _ in before.trees {
    after.trees.has(id) and holding(after, id) == holding(before, id)
  }
}

// Every point of every root is still there, just as it was drawn.
pub spec fn keeps_all_roots(before: Forest, after: Forest) -> Bool {
  every id, knot in before.web.knots { after.web.knots.get(id) == knot }
}

pub spec fn keeps_all_stones(before: Forest, after: Forest) -> Bool {
  every stone in before.web.stones { after.web.stones.has(stone) }
}

// Things may have been added, but no root, no stone and no sugar has gone.
pub spec fn only_adds(before: Forest, after: Forest) -> Bool {
  keeps_all_roots(before, after)
    and keeps_all_stones(before, after)
    and keeps_all_sugar(before, after)
}

// One tree at most is felled. That takes no root but its own, and no other tree's sugar.
pub spec fn fells_one_at_most(before: Forest, after: Forest) -> Bool {
  (every a, _ in before.trees {
    every b, _ in before.trees { a == b or after.trees.has(a) or after.trees.has(b) }
  })
    and (every id, knot in before.web.knots {
      (knot.tree is some(tree) and before.trees.has(tree) and not after.trees.has(tree))
        or after.web.knots.get(id) == knot
    })
    and (every id, _ in before.trees {
      not after.trees.has(id) or holding(after, id) == holding(before, id)
    })
}

// The stone at this index is now on top, at the size that it was. The other stones and the roots
// are just as they were, no sugar has gone, and nor has any thread but those under that stone.
pub spec fn only_moves_stone(before: Forest, after: Forest, index: Int) -> Bool {
  stones = before.web.stones
  was = stones.get(index) else return false
  moved = after.web.stones.last() else return false
  after.web.stones == stones[..index] + stones[index + 1..] + [moved]
    and moved.radius == was.radius
    and moved.first_center() == was.first_center()
    and identical(after.web.knots, before.web.knots)
    and keeps_all_sugar(before, after)
    and only_cuts_under(moved, before.web, after.web)
}

// The threads that touch this stone have gone. Every other is as strong as it was, and is kept if
// it was kept. None is new, and the same points are wet.
pub spec fn only_cuts_under(stone: Stone, before: Web, after: Web) -> Bool {
  (every thread, _ in after.threads { before.threads.has(thread) })
    and (every thread, was in before.threads {
      if stone.is_between(before.knots[thread.later].at, before.knots[thread.earlier].at) {
        not after.threads.has(thread)
      } else {
        after.threads.get(thread) == was and after.keeps(thread) == before.keeps(thread)
      }
    })
    and (every id: Int { after.wet.has(id) == before.wet.has(id) })
}

// Every point that's new counts as drawn by hand, with this reach.
pub spec fn only_draws(before: Forest, after: Forest, reach: Int) -> Bool {
  every id, knot in after.web.knots {
    before.web.knots.has(id) or (knot.reach == reach and knot.tree is none)
  }
}

// No root, stone, tree or unit of sugar has changed.
pub spec fn only_touches_threads(before: Forest, after: Forest) -> Bool {
  identical(after.web.knots, before.web.knots)
    and identical(after.web.stones, before.web.stones)
    and identical(after.trees, before.trees)
    and identical(after.parcels, before.parcels)
}

// No thread has gone or got thinner. Any that's new or stronger is now the brush's hair, and kept.
pub spec fn only_shades(before: Web, after: Web) -> Bool {
  (every thread, was in before.threads { after.threads.get(thread) is some(now) and now >= was })
    and (every thread, now in after.threads {
      before.threads.get(thread) == now
        or (after.keeps(thread)
          and now == brush_strength(after.knots, thread)
          and now <= hair_strength)
    })
}

// The units that have set out in the latest tick.
pub spec fn gifts(forest: Forest) -> [Parcel] {
  forest.parcels.filter(parcel => parcel.sent_at == forest.age)
}

// How many of those are for this tree, less how many are from it.
pub spec fn gained(forest: Forest, id: Int) -> Int {
  gifts(forest).count(gift => gift.to == id) - gifts(forest).count(gift => gift.from == id)
}

// How many times those gifts go along a thread.
pub spec fn traffic(forest: Forest, thread: Thread) -> Int {
  claim result >= 0

  gifts(forest).sum(gift => crossings(gift.route, thread))
}

// One step of fading would cut none of their routes.
pub spec fn gifts_are_safe(forest: Forest) -> Bool {
  every gift in gifts(forest) { outlasts_a_fade(forest.web, gift.route) }
}

pub spec fn outlasts_a_fade(web: Web, route: [Int]) -> Bool {
  every i in 1..route.size { is_sturdy(web, route[i - 1], route[i]) }
}

pub spec fn is_sturdy(web: Web, a: Int, b: Int) -> Bool {
  web.knots.get(a)?.parent == b
    or web.knots.get(b)?.parent == a
    or (web.threads.get(Thread.between(a, b)) else 0) > 1
}

// All that has happened is that some gifts have set out, and some threads have been spun.
pub spec fn only_shares(before: Forest, after: Forest) -> Bool {
  identical(after.web.knots, before.web.knots)
    and identical(after.web.stones, before.web.stones)
    and identical(after.web.wet, before.web.wet)
    and after.age == before.age
    and (every parcel in after.parcels {
      parcel.sent_at == after.age or before.parcels.has(parcel)
    })
    and (every id, _ in before.trees {
      after.trees.has(id)
        and holding(after, id) - gained(after, id) == holding(before, id) - gained(before, id)
    })
    and (every thread, was in before.web.threads {
      meals = traffic(after, thread) - traffic(before, thread)
      meals >= 0 and after.web.threads.get(thread) == min(was + meal * meals, most_strength)
    })
    and (if gifts_are_safe(before) { gifts_are_safe(after) })
}
