// Frames come unevenly, so a clack that was played as its frame came would wobble. Instead each is
// booked on the audio clock, a fixed time after its own millisecond of the ride.

// How far the sound runs behind the ride. A step of the ride can be this long and still be on time.
pub const lag_ms = 100

const jitter_seconds = 0.05

// A reading in seconds. The clock moves a buffer at a time, so `now` may be up to `step` out of
// date.
pub data AudioClock { now: F64, step: F64 }

// What to add to a time of the ride to get a time on the audio clock, in seconds. It's kept as it
// was unless the ride has fallen behind, as it does after a stop or a stall. `first_ms` is the time
// of the earliest clack that's to be booked.
pub fn clock_offset(kept: F64?, first_ms: Int, ride_ms: Int, clock: AudioClock) -> F64 {
  // No clack is booked for the past, where it would sound late and crowd the next one. The limits
  // are about three years, and only bound the rounding.
  claim if 0 <= first_ms <= ride_ms <= 100_000_000_000 and 0.0 <= clock.now <= 1e8 {
    if ride_ms - first_ms < lag_ms and 0.0 <= clock.step <= 1e8 {
      result + seconds(first_ms) >= clock.now
    }
  }

  // No clack is pulled back toward those that are booked already, whatever the clocks have done.
  claim if kept is some(earlier) { not (result < earlier) }

  ideal = clock.ideal_offset(ride_ms)
  offset = kept else return ideal
  if offset >= ideal { return offset }
  is_in_time = offset + seconds(first_ms) >= clock.now
  if is_in_time and ideal - offset <= clock.slack() { offset } else { ideal }
}

// How many of the next `ms` the ride may go. Since the offset can't go back, a ride that didn't
// wait for a slow or stuck audio clock would leave its sound ever further behind.
pub fn allowed_ms(ms: Size, offset: F64, ride_ms: Int, clock: AudioClock) -> Size {
  spare_seconds = clock.ideal_offset(ride_ms) + clock.slack() - offset
  (spare_seconds * 1000.0).to_int_clamped(0, ms)
}

fn AudioClock.ideal_offset(self, ride_ms: Int) -> F64 { @now + @step + seconds(lag_ms - ride_ms) }

// A smaller difference than this comes from reading the clock, and isn't drift.
fn AudioClock.slack(self) -> F64 { @step + jitter_seconds }

pub fn seconds(ms: Int) -> F64 { F64(ms) / 1000.0 }
