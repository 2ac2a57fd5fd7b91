import ../growth/scenes { Scene }
import ../rules/ground { Stone }
import ../rules/web { Knot, Strength }

fn spots_on(curve: Curve) -> List<(F64, F64)> { List.filled_by(25, i => curve.at(F64(i) / 24.0)) }

fn expect_true_to_the_rule(web: Web) {
  curves = Curves.of(web)
  for thread, strength in web.threads {
    curve = curves.along(web, thread, strength)
    (from, to) = (web.knots[thread.earlier].at, web.knots[thread.later].at)
    expect curve.from == from and curve.to == to
    (across, down) = (F64(to.x - from.x), F64(to.y - from.y))
    for (x, y) in spots_on(curve) {
      aside = (x - F64(from.x)) * down - (y - F64(from.y)) * across
      expect aside.abs() <= 4.51 * across.hypot(down)
      for stone in web.stones {
        expect (x - F64(stone.center.x)).hypot(y - F64(stone.center.y)) >= F64(stone.radius)
      }
    }
  }
}

test "in every scene, threads bend only a little, and never into a stone" {
  expect_true_to_the_rule(each(Scene.grove, Scene.whorl, Scene.wall).grow().web)
}

type Offset = Int where -80 <= it <= 80

// The second thread sets the grain at the first one's end, and so which way that bends.
test "a thread that only just misses a stone doesn't bend into it" (
  ends: [(Offset, Offset); 2],
  center: (Offset, Offset),
  strength: Strength,
) {
  var web = Web()
  for (x, y) in [(0, 0), ends[0], ends[1]] {
    _ = web.add_knot(Knot { at: Point { x: 500 + x, y: 600 + y }, reach: 120 })
  }

  web.spin(Thread.between(0, 1), strength)
  web.spin(Thread.between(0, 2), 45_000)
  stones = List.filled_by(91, i => Stone {
    center: Point { x: 500 + center.0, y: 600 + center.1 },
    radius: u8(20 + i),
  })

  if stones.last_where(stone => not stone.is_between(web.knots[0].at, web.knots[1].at))
      is some(largest) {
    web.add_stone(largest)
  }

  expect_true_to_the_rule(web)
}

test "a stone just past the end of the longest thread is noticed, wherever they are" {
  for x in 140..240 {
    for (across, down) in [(1, 0), (-1, 0), (0, 1), (0, -1)] {
      var web = Web()
      at = [0, 120, 141].map(far => Point { x: x + 10 + across * far, y: x + 400 + down * far })
      for end in at[..2] { _ = web.add_knot(Knot { at: end, reach: 120 }) }

      web.add_stone(Stone { center: at[2], radius: 20 })
      (aside_x, aside_y) = Curves.of(web).along(web, Thread.between(0, 1), 500).first
      expect (if down == 0 { aside_y - F64(at[0].y) } else { aside_x - F64(at[0].x) }).abs() <= 1.01
    }
  }
}
