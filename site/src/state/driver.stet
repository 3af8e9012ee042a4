// Runs the ride against the clock.
import ../rules/ride { Ride }
import ../rules/speed { Controls, Notch }
import ./depot
import ./hands

// If the page stalls for longer than this, the train stalls with it. Catching up would sound all
// the missed clacks at once.
const longest_step_ms = 100

pub var notch: Notch = 0
pub var journey = Ride {}
var clock_ms = 0

live controls = Controls { notch: @notch, is_braking: hands.is_held(:brake) }
live is_running = @journey.speed > 0 or @controls.steady_speed() > 0

pub fn set_throttle(next: Notch) { @notch = next }

task follow_frames {
  run while @is_running

  @clock_ms = read_clock()
  loop {
    _ = await Window.next_frame()
    catch_up()
  }
}

// A hidden tab gets no frames, and this keeps the beat going there.
task follow_timer {
  run while @is_running

  loop {
    await sleep(40ms)
    if not Window.is_visible() { catch_up() }
  }
}

fn read_clock() -> Int { Clock.monotonic_micros() / 1000 }

fn catch_up() {
  now = read_clock()
  step = min(now - @clock_ms, longest_step_ms)
  @clock_ms = now
  _ = @journey.advance(step, @controls, depot.axles, depot.chosen.track)
}
