// The train, route and seat that the player has chosen, and what follows from them.
import router
import ../rules/examples
import ../rules/link
import ../rules/naming
import ../rules/patterns { Feel }
import ../rules/plan { Plan }
import ../rules/roster { Roster }
import ../rules/route { RailCount }
import ../rules/setup { Setup }
import ../rules/stock { Car }
import ../rules/track { Track }
import ../rules/train { Train }
import ../rules/tune
import ./driver
import ./stamps

pub var setups = read_address()
var selected: Size = 0

// The parts of the setup that's showing. Read them here, since whatever reads `setups` is worked
// out again each time that the seat is dragged, and the tune is slow to write.
pub live train = @setups.showing.train
pub live route = @setups.showing.route
pub live seat = @setups.showing.seat

pub live planned = Plan { route: @route, selected: @selected }
pub live selected_track = @planned.section().track
pub live axles = @train.axles()
pub live bars = tune.write(@train, @route)

pub fn couple(car: Car) {
  if @train.coupled(car) is some(longer) { set_train(longer) }
}

pub fn uncouple(index: Size) { set_train(@train.uncoupled(index)) }
pub fn shunt(from: Size, to: Size) { set_train(@train.shunted(from, to)) }
pub fn sit_at(feet: Int) { @setups.sit_at(feet) }

pub fn switch_to(next: Track) {
  if next == @selected_track { return }
  lay(@planned.with_track(next))
  earn_stamp()
}

pub fn select(index: Size) { lay(Plan { route: @route, selected: index }) }
pub fn set_rails(rails: RailCount) { lay(@planned.with_rails(rails)) }
pub fn add_section() { lay(@planned.with_copy()) }
pub fn remove_section(index: Size) { lay(@planned.without(index)) }
pub fn move_section(from: Size, to: Size) { lay(@planned.moved(from, to)) }

pub fn borrow_example(feel: Feel) {
  @selected = 0
  change((edit roster) => roster.show_example(examples.example(feel)))
}

pub fn take_back() {
  @selected = 0
  change((edit roster) => roster.take_back())
}

fn read_address() -> Roster {
  showing = from_address("ride") else setup.opening
  if from_address("mine") is some(own) { return Roster(showing, own, is_example: true) }
  Roster(showing, from_address("other"), is_example: false)
}

fn from_address(name: Str) -> Setup? { link.parse(try router.query(name)) }

fn set_train(next: Train) {
  if next == @train { return }
  rearrange(@setups.showing.with_train(next))
  earn_stamp()
}

fn lay(next: Plan) {
  rearrange(@setups.showing.with_route(next.route))
  @selected = next.selected
}

fn rearrange(next: Setup) { change((edit roster) => roster.rearrange(next)) }

// It goes by the selected section's track, as if that were the whole route.
fn earn_stamp() {
  if naming.name_feel(@train, @selected_track) is some(fit) { stamps.award(fit.pattern.feel) }
}

// Whatever may bring another route goes through here, so that the nose keeps its place in the lap.
fn change(step: fn(edit Roster)) {
  before = copy @route
  step(edit @setups)
  driver.change_route(before, @route)
}
