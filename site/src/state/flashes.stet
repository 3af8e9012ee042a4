// Lights each clack's wheel and dot as it's heard.
import ../audio/timing
import ../rules/ride { Clack }
import ../rules/tune { Note }
import ./depot

const glow_ms = 180

// An axle's clack, which is kept until it has been heard and its glow has faded. `foot` is its
// place in its bar.
data Flash { offset: Size, foot: Size, time: Int }

var flashes = List<Flash>()

// The millisecond of the ride that the sound has reached.
var heard_ms = 0

pub live have_faded = @flashes.is_empty()

// Takes the clacks of a stretch that ended at this millisecond of the ride.
pub fn follow(clacks: [Clack], now: Int) {
  for clack in clacks {
    offset = depot.axles[clack.axle].offset
    foot = tune.playing_at(depot.route, clack.joint + offset).feet
    @flashes.push(Flash { offset, foot, time: clack.time })
  }

  @heard_ms = now - timing.lag_ms
  @flashes.retain(flash => age_ms(flash) < glow_ms)
}

// How brightly an axle is lit, from 1 as its clack is heard down to 0.
pub fn glow(offset: Size) -> F64 {
  flash =
    @flashes.last_where(flash => flash.offset == offset and age_ms(flash) >= 0) else return 0.0
  1.0 - F64(age_ms(flash)) / F64(glow_ms)
}

// In a fill an axle may have several notes, and only the one that it's playing is lit.
pub fn is_lit(note: Note) -> Bool {
  @flashes.any(
    flash => flash.offset == note.axle.offset and flash.foot == note.foot and age_ms(flash) >= 0
  )
}

fn age_ms(flash: Flash) -> Int { @heard_ms - flash.time }
