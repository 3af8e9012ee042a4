// The train's motion, and the clacks that it makes. Time passes in whole milliseconds and distance
// in whole specks, so no rounding builds up however long the ride is.
import ./route { Route }
import ./speed { Controls, Speed }
import ./track { Track }
import ./train { Axle }

// A mile an hour is 22/15 feet a second. A speck is the unit that makes one millisecond's travel
// whole at every speed.
pub const specks_per_foot = 15_000_000
const specks_per_speed = 22

// The axle with this index reached the joint that's `joint` feet along the line, at this
// millisecond of the ride.
pub data Clack { axle: Size, joint: Int, time: Int }

// `distance` is how far the train's nose is from the route's start, in specks, over all its laps.
pub data Ride { time: Int = 0, distance: Int = 0, speed: Speed = 0 } where distance >= 0

// The last whole foot of the line that the nose has reached.
pub fn Ride.foot(self) -> Int { @distance / specks_per_foot }

pub fn Ride.feet_a_second(self) -> F64 {
  F64(@speed * specks_per_speed * 1000) / F64(specks_per_foot)
}

pub fn Ride.bars_a_minute(self, track: Track) -> F64 { @feet_a_second() * 60.0 / F64(track.rail) }

// Puts the train on another route.
pub fn Ride.change_route(edit self, from: Route, to: Route) {
  // The nose keeps its distance into the lap, less whole laps if the route is now too short.
  claim @distance % lap_specks(to) == old @distance % lap_specks(from) % lap_specks(to)
  claim @speed == old @speed and @time == old @time
  claim if from.lap() == to.lap() { self == old self }

  // A ride that has been round once never seems to be starting, and one that hasn't is left as it
  // is.
  claim if old @distance >= lap_specks(from) { @distance >= lap_specks(to) }
  claim if old @distance < lap_specks(from) { self == old self }

  @distance = @distance / lap_specks(from) * lap_specks(to) + @distance % lap_specks(from)
}

// Puts the train back where a ride starts.
pub fn Ride.restart(edit self) {
  claim self == Ride { speed: old @speed, time: old @time }

  @distance = 0
}

fn lap_specks(route: Route) -> Int { route.lap() * specks_per_foot }

// Lets time pass, and gives the clacks that it brings.
pub fn Ride.advance(
  edit self,
  ms: Size,
  controls: Controls,
  axles: [Axle],
  route: Route,
) -> List<Clack> {
  // Each axle sounds exactly once for each joint that it crosses, and nothing else sounds.
  claim sounds_once_each(result, axles, route, old @foot(), @foot())

  // At a steady speed, a clack's time is its distance divided by that speed. Which clacks there are
  // depends only on distance, so another speed stretches the same rhythm.
  claim if old @speed == controls.steady_speed() {
    has_kept_pace(old self, self) and every clack in result { is_on_time(clack, axles, old self) }
  }

  claim @time == old @time + ms and @distance >= old @distance
  claim every clack in result { old @time < clack.time <= @time }

  var clacks = List<Clack>()
  for done in 0..ms {
    invariant if old @speed == controls.steady_speed() {
      @speed == old @speed
        and @distance == old @distance + done * @speed * specks_per_speed
        and every clack in clacks { is_on_time(clack, axles, old self) }
    }

    last_foot = @foot()
    @time += 1
    @speed = controls.next_speed(@speed)
    @distance += @speed * specks_per_speed

    // A foot takes ten milliseconds at the top speed, so none is ever skipped.
    if @foot() > last_foot { clacks.extend(@clacks_here(axles, route)) }
  }

  clacks
}

fn Ride.clacks_here(self, axles: [Axle], route: Route) -> List<Clack> {
  claim sounds_once_each(result, axles, route, @foot() - 1, @foot())
  claim every clack in result {
    clack.time == @time and clack.joint + axles[clack.axle].offset == @foot()
  }

  var clacks = List<Clack>()
  for index, axle in axles {
    place = @foot() - axle.offset
    if route.has_joint_at(place) {
      clacks.push(Clack { axle: index, joint: place, time: @time })
    }
  }

  clacks
}

// Whether these are just the clacks that are due as the nose moves from one foot to another.
pub spec fn sounds_once_each(
  clacks: [Clack],
  axles: [Axle],
  route: Route,
  from: Int,
  to: Int,
) -> Bool {
  (every clack in clacks { clack.axle < axles.size }) and every index, axle in axles {
    every place: Int {
      times_sounded(clacks, index, place)
        == Int(route.is_joint(place) and from - axle.offset < place <= to - axle.offset)
    }
  }
}

pub spec fn times_sounded(clacks: [Clack], axle: Int, joint: Int) -> Int {
  clacks.count(clack => clack.axle == axle and clack.joint == joint)
}

// Whether the train has kept its speed, and gone just as far as that speed takes it.
pub spec fn has_kept_pace(start: Ride, end: Ride) -> Bool {
  end.speed == start.speed
    and end.distance - start.distance == (end.time - start.time) * start.speed * specks_per_speed
}

// Whether the clack comes in the millisecond in which its axle gets to its joint, for a train that
// keeps the speed that it had at `start`.
pub spec fn is_on_time(clack: Clack, axles: [Axle], start: Ride) -> Bool {
  if clack.axle >= axles.size { return false }
  way = (clack.joint + axles[clack.axle].offset) * specks_per_foot - start.distance
  pace = start.speed * specks_per_speed
  (clack.time - start.time - 1) * pace < way <= (clack.time - start.time) * pace
}
