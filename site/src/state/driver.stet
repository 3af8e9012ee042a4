// Runs the ride against the clock. It's ahead of what's seen and heard, so for where the train is,
// views ask position.stet.
import ../audio/playing
import ../audio/speaker { Speaker }
import ../audio/timing
import ../rules/ride { Ride }
import ../rules/route { Route }
import ../rules/speed { Controls, Notch }
import ./depot
import ./flashes
import ./hands
import ./position

// If the page stalls for longer than this, the train stalls with it. Catching up would sound all
// the missed clacks at once.
const longest_step_ms = timing.lag_ms

const easy_notch = 3

pub var notch: Notch = 0
pub var is_accenting = false
pub var journey = Ride {}
var clock_ms = 0

live controls = Controls { notch: @notch, is_braking: hands.is_held(:brake) }
pub live is_running = @journey.speed > 0 or @controls.steady_speed() > 0 or not flashes.have_faded

pub fn set_throttle(next: Notch) {
  Speaker.wake()
  @notch = next
}

pub fn get_going() {
  if @notch == 0 { set_throttle(easy_notch) }
}

pub fn set_accenting(is_on: Bool) { @is_accenting = is_on }

pub fn change_route(from: Route, to: Route) { jump((edit ride) => ride.change_route(from, to)) }
pub fn go_from_the_top() { jump((edit ride) => ride.restart()) }

fn jump(move: fn(edit Ride)) {
  before = @journey.distance
  move(edit @journey)
  position.jump_back(before - @journey.distance)
}

task follow_frames {
  run while @is_running

  @clock_ms = read_clock()
  loop {
    _ = await Window.next_frame()
    catch_up()
  }
}

// A hidden tab gets no frames, and this keeps the beat going there.
task follow_timer {
  run while @is_running

  loop {
    await sleep(40ms)
    if not Window.is_visible() { catch_up() }
  }
}

fn read_clock() -> Int { Clock.monotonic_micros() / 1000 }

fn catch_up() {
  now = read_clock()
  step = Speaker.allow(min(now - @clock_ms, longest_step_ms), @journey.time)
  @clock_ms = now
  clacks = playing.play_stretch(
    edit @journey,
    step,
    @controls,
    depot.setups.showing,
    depot.bars,
    @is_accenting,
  )
  flashes.follow(clacks, @journey.time)
  position.follow(@journey)
}
