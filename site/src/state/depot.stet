// The train, track and seat that the player has chosen, and what follows from them.
import ../rules/bar { Bar }
import ../rules/naming
import ../rules/setup
import ../rules/stock { Car }
import ../rules/track { Track }
import ../rules/train { Train }

pub var chosen = setup.opening

pub live axles = @chosen.train.axles()
pub live fit = naming.name_feel(@chosen.train, @chosen.track)
pub live written = Bar { track: @chosen.track, downbeat: @fit?.downbeat else @axles[0].offset }

pub fn couple(car: Car) {
  if @chosen.train.coupled(car) is some(longer) { set_train(longer) }
}

pub fn uncouple(index: Size) { set_train(@chosen.train.uncoupled(index)) }
pub fn shunt(from: Size, to: Size) { set_train(@chosen.train.shunted(from, to)) }
pub fn switch_to(next: Track) { @chosen = @chosen.with_track(next) }
pub fn sit_at(seat: Int) { @chosen = @chosen.with_seat(seat) }

fn set_train(next: Train) { @chosen = @chosen.with_train(next) }
