// The setup that's showing, and the one that the player has set aside. Only this file can change
// either, so its claims say all that can become of them.
import ./setup { Setup }

// `is_example` says that the setup that's showing is the pattern book's, and not the player's.
pub type Roster {
  pub readonly showing: Setup,
  pub readonly aside: Setup?,
  pub readonly is_example: Bool,
}
  claim if @is_example { @aside is not none }

pub fn Roster.new(showing: Setup, aside: Setup?, is_example: Bool) -> Roster {
  require aside is not none or not is_example
  claim result.showing == showing and result.aside == aside and result.is_example == is_example

  Roster { showing, aside, is_example }
}

// Another train or route makes an example the player's own.
pub fn Roster.rearrange(edit self, next: Setup) {
  claim @showing == next and @aside == old @aside
  claim @is_example == (old @is_example and next == old @showing)

  if next == @showing { return }
  @showing = next
  @is_example = false
}

pub fn Roster.sit_at(edit self, seat: Int) {
  claim self == Roster { ..old self, showing: (old @showing).with_seat(seat) }

  @showing = (copy @showing).with_seat(seat)
}

pub fn Roster.show_example(edit self, example: Setup) {
  claim @showing == example and @is_example
  claim @aside == if old @is_example { old @aside } else { some(old @showing) }

  if not @is_example { @aside = @showing }
  @showing = example
  @is_example = true
}

// Shows the setup that's set aside. One of the player's takes its place, and an example doesn't.
pub fn Roster.take_back(edit self) {
  claim @showing == (old @aside else old @showing) and not @is_example
  claim (@aside is none) == (old @is_example or old @aside is none)

  // The player loses no setup, and gains none.
  claim every setup: Setup { @is_players(setup) == (old self).is_players(setup) }

  next = @aside else return
  @aside = if @is_example { none } else { @showing }
  @showing = next
  @is_example = false
}

spec fn Roster.is_players(self, setup: Setup) -> Bool {
  @aside == setup or (@showing == setup and not @is_example)
}
