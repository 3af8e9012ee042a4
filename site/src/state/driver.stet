// Runs the ride against the clock.
import ../audio/playing
import ../audio/speaker { Speaker }
import ../audio/timing
import ../rules/ride { Clack, Ride, specks_per_foot }
import ../rules/route { Route }
import ../rules/speed { Controls, Notch }
import ../rules/tune { Note }
import ./depot
import ./hands

// If the page stalls for longer than this, the train stalls with it. Catching up would sound all
// the missed clacks at once.
const longest_step_ms = timing.lag_ms

const easy_notch = 3
const glow_ms = 180

// An axle's clack, which is kept until it has been heard and its glow has faded. `foot` is its
// place in its bar.
data Flash { offset: Size, foot: Size, time: Int }

pub var notch: Notch = 0
pub var is_accenting = false
pub var journey = Ride {}
var clock_ms = 0
var flashes = List<Flash>()

// How many feet the pictures show the nose to have gone. They lag the ride just as the sound does.
pub var travel = 0.0

// How many feet of that the ride has lost in its jumps, which the wheels and the landscape don't
// make.
var feet_lost = 0.0

// Where the pictures show the nose to be, in feet from the route's start.
pub live place = @travel - @feet_lost

live controls = Controls { notch: @notch, is_braking: hands.is_held(:brake) }
pub live is_running = @journey.speed > 0 or @controls.steady_speed() > 0 or not @flashes.is_empty()

pub fn set_throttle(next: Notch) {
  Speaker.wake()
  @notch = next
}

pub fn get_going() {
  if @notch == 0 { set_throttle(easy_notch) }
}

pub fn set_accenting(is_on: Bool) { @is_accenting = is_on }

pub fn change_route(from: Route, to: Route) { jump((edit ride) => ride.change_route(from, to)) }
pub fn go_from_the_top() { jump((edit ride) => ride.restart()) }

fn jump(move: fn(edit Ride)) {
  before = @journey.distance
  move(edit @journey)
  @feet_lost += in_feet(before - @journey.distance)
}

fn in_feet(specks: Int) -> F64 { F64(specks) / F64(specks_per_foot) }

// How brightly an axle is lit, from 1 as its clack is heard down to 0.
pub fn glow(offset: Size) -> F64 {
  flash = @flashes.last_where(flash => flash.offset == offset and age_ms(flash, @journey) >= 0)
    else return 0.0
  1.0 - F64(age_ms(flash, @journey)) / F64(glow_ms)
}

// In a fill an axle may have several notes, and only the one that it's playing is lit.
pub fn is_lit(note: Note) -> Bool {
  @flashes.any(
    flash => flash.offset == note.axle.offset
      and flash.foot == note.foot
      and age_ms(flash, @journey) >= 0
  )
}

fn age_ms(flash: Flash, now: Ride) -> Int { now.time - timing.lag_ms - flash.time }

task follow_frames {
  run while @is_running

  @clock_ms = read_clock()
  loop {
    _ = await Window.next_frame()
    catch_up()
  }
}

// A hidden tab gets no frames, and this keeps the beat going there.
task follow_timer {
  run while @is_running

  loop {
    await sleep(40ms)
    if not Window.is_visible() { catch_up() }
  }
}

fn read_clock() -> Int { Clock.monotonic_micros() / 1000 }

fn catch_up() {
  now = read_clock()
  step = Speaker.allow(min(now - @clock_ms, longest_step_ms), @journey.time)
  @clock_ms = now
  clacks = playing.play_stretch(
    edit @journey,
    step,
    @controls,
    depot.setups.showing,
    depot.bars,
    @is_accenting,
  )
  update_pictures(clacks)
}

fn update_pictures(clacks: [Clack]) {
  now = @journey
  for clack in clacks {
    offset = depot.axles[clack.axle].offset
    foot = tune.playing_at(depot.route, clack.joint + offset).feet
    @flashes.push(Flash { offset, foot, time: clack.time })
  }

  @flashes.retain(flash => age_ms(flash, now) < glow_ms)

  // This overstates the lag while the train gathers speed, and it mustn't seem to roll backward.
  lag_feet = now.feet_a_second() * timing.seconds(timing.lag_ms)
  @travel = max(@travel, in_feet(now.distance) + @feet_lost - lag_feet)
}
