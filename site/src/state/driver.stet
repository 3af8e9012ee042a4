// Runs the ride against the clock.
import ../audio/speaker { Hit, Speaker }
import ../audio/timing
import ../rules/ride { Clack, Ride }
import ../rules/seat
import ../rules/speed { Controls, Notch }
import ./depot
import ./hands

// If the page stalls for longer than this, the train stalls with it. Catching up would sound all
// the missed clacks at once.
const longest_step_ms = timing.lag_ms

pub var notch: Notch = 0
pub var journey = Ride {}
var clock_ms = 0

live controls = Controls { notch: @notch, is_braking: hands.is_held(:brake) }
live is_running = @journey.speed > 0 or @controls.steady_speed() > 0

pub fn set_throttle(next: Notch) {
  Speaker.wake()
  @notch = next
}

task follow_frames {
  run while @is_running

  @clock_ms = read_clock()
  loop {
    _ = await Window.next_frame()
    catch_up()
  }
}

// A hidden tab gets no frames, and this keeps the beat going there.
task follow_timer {
  run while @is_running

  loop {
    await sleep(40ms)
    if not Window.is_visible() { catch_up() }
  }
}

fn read_clock() -> Int { Clock.monotonic_micros() / 1000 }

fn catch_up() {
  now = read_clock()
  step = min(now - @clock_ms, longest_step_ms)
  @clock_ms = now
  clacks = @journey.advance(step, @controls, depot.axles, depot.chosen.track)
  if not clacks.is_empty() {
    Speaker.play(clacks.map(clack => heard_from_seat(clack)), @journey.time)
  }
}

fn heard_from_seat(clack: Clack) -> Hit {
  axle = depot.axles[clack.axle]
  Hit {
    vehicle: axle.vehicle,
    time: clack.time,
    volume: seat.volume(depot.chosen.seat, axle.offset),
    pan: seat.pan(depot.chosen.seat, axle.offset),
  }
}
