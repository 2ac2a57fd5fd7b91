// `Stone.is_between` takes a short cut. This proves that it means what it says: that some spot on
// the line, however finely the line is divided, lies under the stone.
import ./ground { Point, Stone }

// Below, `line` is the offset from a line's start to its end, and `center` is the offset from its
// start to the stone's center.
spec data Offset { x: Int, y: Int }

spec fn offset(from: Point, to: Point) -> Offset { Offset { x: to.x - from.x, y: to.y - from.y } }
spec fn minus(a: Offset, b: Offset) -> Offset { Offset { x: a.x - b.x, y: a.y - b.y } }
spec fn dot(a: Offset, b: Offset) -> Int { a.x * b.x + a.y * b.y }
spec fn cross(a: Offset, b: Offset) -> Int { a.x * b.y - a.y * b.x }
spec fn squared(n: Int) -> Int { n * n }

// The square of the distance from the stone's center to the spot that's `part / whole` of the way
// along the line. The distance is multiplied by `whole`, so that nothing is rounded.
spec fn gap(line: Offset, center: Offset, part: Int, whole: Int) -> Int {
  squared(line.x * part - center.x * whole) + squared(line.y * part - center.y * whole)
}

// Whether the stone covers the spot that's `part / whole` of the way from `a` to `b`.
spec fn covers_spot(stone: Stone, a: Point, b: Point, part: Int, whole: Int) -> Bool {
  0 <= part <= whole
    and whole > 0
    and gap(offset(a, b), offset(a, stone.center), part, whole) <= squared(stone.radius * whole)
}

// A line that's called clear has no spot at all under the stone.
pub proof fn clear_lines_miss(stone: Stone, a: Point, b: Point, part: Int, whole: Int) {
  claim if not stone.is_between(a, b) { not covers_spot(stone, a, b, part, whole) }

  if stone.is_between(a, b) or whole <= 0 or not 0 <= part <= whole { return }
  (line, center) = (offset(a, b), offset(a, stone.center))
  if dot(line, center) <= 0 {
    behind_the_start(line, center, stone.radius, part, whole)
  } else if dot(line, center) >= dot(line, line) {
    // A stone that's past the end is behind the start of the same line, drawn backward.
    behind_the_start(offset(b, a), minus(center, line), stone.radius, whole - part, whole)
  } else {
    beside_the_line(line, center, stone.radius, part, whole)
  }
}

// A line that's called blocked has such a spot: an end, or else the closest to the stone's center.
pub proof fn blocked_lines_hit(stone: Stone, a: Point, b: Point) {
  spec line = offset(a, b)
  spec center = offset(a, stone.center)
  claim if stone.is_between(a, b) {
    covers_spot(stone, a, b, 0, 1)
      or covers_spot(stone, a, b, 1, 1)
      or covers_spot(stone, a, b, dot(line, center), dot(line, line))
  }

  if stone.is_between(a, b) and not stone.covers(a) and not stone.covers(b) {
    closest_spot(line, center, stone.radius)
  }
}

proof fn behind_the_start(line: Offset, center: Offset, radius: Int, part: Int, whole: Int) {
  require whole > 0, part >= 0, dot(line, center) <= 0, dot(center, center) > squared(radius)
  claim gap(line, center, part, whole) > squared(radius * whole)

  prove dot(line, center) * (part * whole) <= 0
  prove dot(center, center) * squared(whole) > squared(radius) * squared(whole)
}

proof fn beside_the_line(line: Offset, center: Offset, radius: Int, part: Int, whole: Int) {
  spec length = dot(line, line)
  spec aside = cross(line, center)

  require whole > 0, squared(aside) > squared(radius) * length

  claim gap(line, center, part, whole) > squared(radius * whole)

  // By Pythagoras, the gap has a part along the line, and a part that's square to it.
  slide = length * part - dot(line, center) * whole
  prove gap(line, center, part, whole) * length == squared(slide) + squared(aside) * squared(whole)
  prove squared(aside) * squared(whole) > squared(radius) * length * squared(whole)
  prove gap(line, center, part, whole) * length > squared(radius * whole) * length
}

proof fn closest_spot(line: Offset, center: Offset, radius: Int) {
  spec length = dot(line, line)
  spec aside = cross(line, center)

  require squared(aside) <= squared(radius) * length

  claim gap(line, center, dot(line, center), length) <= squared(radius * length)

  prove gap(line, center, dot(line, center), length) == squared(aside) * length
}
