// Frames come unevenly, so a clack that was played as its frame came would wobble. Instead each is
// booked on the audio clock, a fixed time after its own millisecond of the ride.

// How far the sound runs behind the ride. A step of the ride can be this long and still be on time.
pub const lag_ms = 100

// The audio clock is read in coarse steps, so a smaller difference than this isn't drift.
const slack_seconds = 0.05

// What to add to a time of the ride to get a time on the audio clock, in seconds. It's kept as it
// was unless the clocks have come apart, as they do after a stop or a stall.
pub fn clock_offset(kept: F64?, ride_ms: Int, audio_now: F64) -> F64 {
  ideal = audio_now + seconds(lag_ms - ride_ms)
  if kept is some(offset) and (offset - ideal).abs() <= slack_seconds { return offset }
  ideal
}

pub fn seconds(ms: Int) -> F64 { F64(ms) / 1000.0 }
