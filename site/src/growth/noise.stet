// Numbers that look random, but are the same each time for the same arguments. They let a drawing
// be painted again, or grown again in a test, exactly as it was.

// A number from 0 up to 1.
pub fn unit(seed: Int, index: Int) -> F64 {
  var bits = u32.wrap(seed) *% 0x9E37_79B1 +% u32.wrap(index) *% 0x85EB_CA6B +% 0x27D4_EB2F
  bits = (bits ^ (bits >> 16)) *% 0x7FEB_352D
  bits = (bits ^ (bits >> 15)) *% 0x846C_A68B
  F64(bits ^ (bits >> 16)) / 4294967296.0
}

// A run of such numbers.
pub type Dice { seed: Int, rolls: Int = 0 }

pub fn Dice.new(seed: Int) -> Dice { Dice { seed } }

pub fn Dice.between(edit self, low: F64, high: F64) -> F64 {
  @rolls += 1
  low + (high - low) * unit(@seed, @rolls)
}

// A whole number from 0 up to `limit`, and never `limit` itself.
pub fn Dice.below(edit self, limit: Int) -> Int {
  require limit > 0

  @between(0.0, F64(limit)).floor().to_int_clamped(0, limit - 1)
}

test "each face of a die comes up about as often as the others" {
  var dice = Dice(7), counts = [0; 6]
  for _ in 0..6000 { counts[dice.below(6)] += 1 }
  expect counts.all(count => 900 < count < 1100)
}
