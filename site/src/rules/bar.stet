// One rail is one bar, so a clack's place in it is a distance, and speed has no part in it.
import ./track { Track }

// The bar is drawn from the clack that sounds when the train has gone `downbeat` feet.
pub data Bar { track: Track, downbeat: Size }

// Every rail's length and every pattern's step divides this, so they compare in whole numbers.
pub const ticks_per_bar = 576

pub type Tick = Int where 0 <= it < ticks_per_bar

// How far past the downbeat a clack is, if it sounds when the train has gone this many feet. One
// that's before the downbeat comes round to the end.
pub fn Bar.foot_of(self, feet: Size) -> Int {
  claim 0 <= result < @track.rail
  claim (feet - @downbeat - result) % @track.rail == 0

  (feet - @downbeat).floor_mod(@track.rail)
}

pub fn Bar.tick_of(self, offset: Size) -> Tick {
  claim result * @track.rail == @foot_of(offset) * ticks_per_bar

  @foot_of(offset) * (ticks_per_bar / @track.rail)
}

// On rails of one length, an axle is on a joint just when the bar has been played up to that axle's
// note.
pub proof fn written_bar_is_what_sounds(bar: Bar, nose: Size, offset: Size) {
  claim ((nose - offset) % bar.track.rail == 0) == (bar.foot_of(nose) == bar.foot_of(offset))
}
