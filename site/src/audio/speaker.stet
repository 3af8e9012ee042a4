// The page makes all its sound through this port, so that a test can listen.
import ../rules/stock { Vehicle }

// `time` is a millisecond of the ride.
pub data Hit { vehicle: Vehicle, time: Int, volume: F64, pan: F64, is_accented: Bool = false }

// The horn's five chimes, which make the chord of an American passenger engine.
pub table Chime | note: Str | hertz: F64 | key_cap: Str {
  low           | "D♯4"     | 311.1      | "A"
  low_middle    | "F♯4"     | 370.0      | "S"
  middle        | "G♯4"     | 415.3      | "D"
  high_middle   | "B4"      | 493.9      | "F"
  high          | "D♯5"     | 622.3      | "G"
}

// Sound that hasn't been started yet is stopped. It's missing in a browser that has no Web Audio.
pub type Sound = running | stopped | missing

pub port Speaker {
  sound() -> Sound

  // A browser allows sound only if it's started during a click or a key press.
  wake()

  // `now` is the millisecond that the ride has reached.
  play(hits: [Hit], now: Int)

  // How many of the next `ms` the ride may go without leaving its sound behind.
  allow(ms: Size, now: Int) -> Size

  // Sounds these chimes, and stops the others.
  set_horn(chimes: [Chime])
  hiss()
}
