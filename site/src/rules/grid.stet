// A grid places clacks in a bar, counting from its downbeat. One rail is one bar, so a clack's
// place in it is a distance, and speed has no part in it.
import ./track { Track }

// The grid begins at the clack that sounds when the train has gone `downbeat_foot` feet.
pub data Grid { track: Track, downbeat_foot: Size }

// Every rail's length and every pattern's step divides this, so they compare in whole numbers.
pub const ticks_per_bar = 576

pub type Tick = Int where 0 <= it < ticks_per_bar

// How far past the downbeat a clack is, if it sounds when the train has gone this many feet. One
// that's before the downbeat comes round to the end.
pub fn Grid.foot_of(self, feet: Size) -> Int {
  claim 0 <= result < @track.rail
  claim (feet - @downbeat_foot - result) % @track.rail == 0

  (feet - @downbeat_foot).floor_mod(@track.rail)
}

pub fn Grid.tick_of(self, offset: Size) -> Tick {
  claim result * @track.rail == @foot_of(offset) * ticks_per_bar

  @foot_of(offset) * (ticks_per_bar / @track.rail)
}

// A forecast is for rails of one length, and places each axle by its offset. There an axle is on a
// joint just when the bar has been played up to that place.
pub proof fn forecast_has_axles_on_joints(grid: Grid, nose: Size, offset: Size) {
  claim ((nose - offset) % grid.track.rail == 0) == (grid.foot_of(nose) == grid.foot_of(offset))
}
