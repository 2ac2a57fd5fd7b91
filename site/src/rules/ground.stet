// Places in the picture, and what stands between them. Positions are whole numbers, so that the
// rules about reach and stones are exact.

pub const width = 1600
pub const height = 960

// The sky is above this line, and the soil is below it.
pub const surface = 300

pub type Across = Int where 0 <= it <= width
pub type Down = Int where surface <= it <= height

// A place in the soil.
pub data Point { x: Across, y: Down }

// The place in the soil that's closest to any position.
pub fn Point.nearest(x: F64, y: F64) -> Point {
  Point { x: x.round().to_int_clamped(0, width), y: y.round().to_int_clamped(surface, height) }
}

pub fn Point.is_within(self, distance: u8, other: Point) -> Bool {
  (across, down) = (other.x - @x, other.y - @y)
  across * across + down * down <= Int(distance) * distance
}

pub fn Point.distance_to(self, other: Point) -> F64 {
  (across, down) = (other.x - @x, other.y - @y)
  F64(across * across + down * down).sqrt()
}

pub const smallest_stone = 20
pub const largest_stone = 110

pub type Radius = u8 where smallest_stone <= it <= largest_stone

pub data Stone {
  center: Point,
  radius: Radius,
  origin: Point? = none,  // Where it was first put, if it's been moved since.
}

// This decides a stone's shape and color, so that it looks the same wherever it's moved.
pub fn Stone.first_center(self) -> Point { @origin else @center }

pub fn Stone.covers(self, point: Point) -> Bool { @center.is_within(@radius, point) }

// Whether the stone's circle, with its edge, holds this position. It needn't be in the soil.
pub fn Stone.is_at(self, x: F64, y: F64) -> Bool {
  (across, down) = (x - F64(@center.x), y - F64(@center.y))
  across * across + down * down <= F64(@radius) * F64(@radius)
}

// Whether the straight line from `a` to `b` touches the stone.
pub fn Stone.is_between(self, a: Point, b: Point) -> Bool {
  if @covers(a) or @covers(b) { return true }
  (line_x, line_y) = (b.x - a.x, b.y - a.y)
  (stone_x, stone_y) = (@center.x - a.x, @center.y - a.y)
  length_squared = line_x * line_x + line_y * line_y
  along = line_x * stone_x + line_y * stone_y
  aside = line_x * stone_y - line_y * stone_x
  0 < along < length_squared and aside * aside <= Int(@radius) * @radius * length_squared
}
