// The train, track and seat that the player has chosen, and what follows from them.
import ../rules/naming
import ../rules/setup
import ../rules/stock { Car }
import ../rules/track { Track }
import ../rules/train { Train }

pub var chosen = setup.opening

pub live axles = @chosen.train.axles()
pub live fit = naming.name_feel(@chosen.train, @chosen.track)

pub fn couple(car: Car) {
  if @chosen.train.coupled(car) is some(longer) { set_train(longer) }
}

pub fn uncouple(index: Size) { set_train(@chosen.train.uncoupled(index)) }
pub fn shunt(from: Size, to: Size) { set_train(@chosen.train.shunted(from, to)) }
pub fn switch_to(next: Track) { @chosen = @chosen.with_track(next) }

fn set_train(next: Train) { @chosen = @chosen.with_train(next) }
