// How loud each axle is from the seat. Both are placed in feet behind the train's nose.

pub const full_loudness = 10_000

// An axle this far from the seat is half as loud as one that's under it.
const halving_feet = 32

// No train is longer than this.
const earshot_feet = 300

pub fn loudness(seat: Size, axle: Size) -> Int {
  claim result <= full_loudness
  claim if (axle - seat).abs() <= earshot_feet { result >= full_loudness / 12 }

  full_loudness * halving_feet / (halving_feet + (axle - seat).abs())
}

pub proof fn nearer_is_louder(seat: Size, near: Size, far: Size) {
  require (near - seat).abs() < (far - seat).abs() <= earshot_feet
  claim loudness(seat, near) > loudness(seat, far)
}

// The loudness, from 0 to 1.
pub fn volume(seat: Size, axle: Size) -> F64 { F64(loudness(seat, axle)) / F64(full_loudness) }

// Where the axle is heard, from -1 on the left to 1 on the right. The engine is on the left, as it
// is in the picture.
pub fn pan(seat: Size, axle: Size) -> F64 {
  feet = F64(axle - seat)
  feet / (feet.abs() + 2.0 * F64(halving_feet))
}
