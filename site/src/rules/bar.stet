// One rail is one bar. Every axle meets one joint in that distance, so the bar has a note for each
// axle, and speed has no part in it.
import ./track { Track }

// The bar starts when the axle that's `downbeat` feet behind the nose meets a joint.
pub data Bar { track: Track, downbeat: Size }

// Every rail's length and every pattern's step divides this, so they compare in whole numbers.
pub const ticks_per_bar = 576

pub type Tick = Int where 0 <= it < ticks_per_bar

// How many feet into the bar an axle with this offset sounds. Given the nose's place on the line
// instead, it says how much of the bar has been played.
pub fn Bar.foot_of(self, feet: Size) -> Int {
  claim 0 <= result < @track.rail
  claim (feet - @downbeat - result) % @track.rail == 0

  (feet - @downbeat).floor_mod(@track.rail)
}

pub fn Bar.tick_of(self, offset: Size) -> Tick {
  claim result * @track.rail == @foot_of(offset) * ticks_per_bar

  @foot_of(offset) * (ticks_per_bar / @track.rail)
}

// An axle is on a joint just when the bar has been played up to that axle's note.
pub proof fn written_bar_is_what_sounds(bar: Bar, nose: Size, offset: Size) {
  claim ((nose - offset) % bar.track.rail == 0) == (bar.foot_of(nose) == bar.foot_of(offset))
}
