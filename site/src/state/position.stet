// Where the train is, as the player sees and hears it. That's a tenth of a second behind the
// driver's journey, since the pictures lag the ride just as the sound does.
import ../audio/timing
import ../rules/ride { Ride, specks_per_foot }
import ../rules/tune
import ./depot

// How many feet the wheels have rolled. They and the landscape go by this, so they never jump.
pub var travel = 0.0

// How many feet the ride has jumped back in all, for another route or to start from the top. A
// jump forward takes away from it.
var jumped_back = 0.0

// The nose, in feet from the route's start, and the last whole foot that it has reached.
pub live nose = @travel - @jumped_back
pub live nose_foot = @nose.floor().to_int() else panic("no ride is that long")

live spot = tune.playing_at(depot.route, @nose_foot)

// The bar that's playing, and how many feet of it have been played.
pub live bar_index = @spot.index
pub live bar = depot.bars[@bar_index]
pub live feet_played = F64(@spot.feet) + @nose - F64(@nose_foot)

pub fn follow(journey: Ride) {
  // This overstates the lag while the train gathers speed, and it mustn't seem to roll backward.
  lag_feet = journey.feet_a_second() * timing.seconds(timing.lag_ms)
  @travel = max(@travel, in_feet(journey.distance) + @jumped_back - lag_feet)
}

pub fn jump_back(specks: Int) { @jumped_back += in_feet(specks) }

fn in_feet(specks: Int) -> F64 { F64(specks) / F64(specks_per_foot) }
