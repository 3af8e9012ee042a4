// Frames come unevenly, so a clack that was played as its frame came would wobble. Instead each is
// booked on the audio clock, a fixed time after its own millisecond of the ride.

// How far the sound runs behind the ride. A step of the ride can be this long and still be on time.
pub const lag_ms = 100

// The audio clock is read in coarse steps, so a smaller difference than this isn't drift.
const slack_seconds = 0.05

// What to add to a time of the ride to get a time on the audio clock, in seconds. It's kept as it
// was unless the clocks have come apart, as they do after a stop or a stall. `first_ms` is the time
// of the earliest clack that's to be booked.
pub fn clock_offset(kept: F64?, first_ms: Int, ride_ms: Int, audio_now: F64) -> F64 {
  // No clack is booked for the past, where it would sound late and crowd the next one. The limits
  // are about three years, and only bound the rounding.
  claim if 0 <= first_ms <= ride_ms <= 100_000_000_000 and 0.0 <= audio_now <= 1e8 {
    if ride_ms - first_ms < lag_ms { result + seconds(first_ms) >= audio_now }
  }

  // No clack is pulled back toward those that are booked already, whatever the clocks have done.
  claim if kept is some(earlier) { not (result < earlier) }

  ideal = audio_now + seconds(lag_ms - ride_ms)
  offset = kept else return ideal
  is_in_time = offset + seconds(first_ms) >= audio_now
  if is_in_time and (offset - ideal).abs() <= slack_seconds { offset } else { ideal }
}

pub fn seconds(ms: Int) -> F64 { F64(ms) / 1000.0 }
