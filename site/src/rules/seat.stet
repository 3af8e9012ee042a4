// How loud each axle is from the seat. Both are placed in feet behind the train's nose.
import ./train { Train }

const full_loudness = 10_000

// An axle this far from the seat is half as loud as one that's under it.
const halving_feet = 32

// No train is longer than this.
const earshot_feet = 300

pub proof fn whole_train_is_in_earshot(train: Train) { claim train.length() <= earshot_feet }

fn loudness(seat: Size, axle: Size) -> Int {
  claim result <= full_loudness
  claim if (axle - seat).abs() <= earshot_feet { result >= full_loudness / 12 }

  full_loudness * halving_feet / (halving_feet + (axle - seat).abs())
}

// The loudness, from 0 to 1.
pub fn volume(seat: Size, axle: Size) -> F64 {
  claim 0.0 <= result <= 1.0
  claim if axle == seat { result == 1.0 }
  claim if (axle - seat).abs() <= earshot_feet { result >= 0.08 }

  F64(loudness(seat, axle)) / F64(full_loudness)
}

pub proof fn nearer_is_louder(seat: Size, near: Size, far: Size) {
  require (near - seat).abs() < (far - seat).abs() <= earshot_feet
  claim loudness(seat, near) > loudness(seat, far)
  claim volume(seat, near) > volume(seat, far)
}

pub proof fn as_near_is_as_loud(seat: Size, ahead: Size, behind: Size) {
  require seat - ahead == behind - seat
  claim volume(seat, ahead) == volume(seat, behind)
}

// Where the axle is heard, from -1 on the left to 1 on the right. The engine is on the left, as it
// is in the picture.
pub fn pan(seat: Size, axle: Size) -> F64 {
  feet = F64(axle - seat)
  feet / (feet.abs() + 2.0 * F64(halving_feet))
}
