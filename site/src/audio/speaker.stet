// The page makes all its sound through this port, so that a test can listen.
import ../rules/stock { Vehicle }

// `time` is a millisecond of the ride.
pub data Hit { vehicle: Vehicle, time: Int, volume: F64, pan: F64 }

pub port Speaker {
  // A browser allows sound only if it's started during a click or a key press.
  wake()

  // `now` is the millisecond that the ride has reached.
  play(hits: [Hit], now: Int)
}
