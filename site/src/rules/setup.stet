// All that the player chooses, apart from how to drive.
import ./route { Route }
import ./train { Train, Unit }

// `seat` is in feet behind the train's nose.
pub type Setup { pub readonly train: Train, pub readonly route: Route, pub readonly seat: Size }
  claim @seat <= @train.length()

// A seat that's off the train moves to its nearer end, as when its car has been uncoupled.
pub fn Setup.new(train: Train, route: Route, seat: Int) -> Setup {
  claim result.train == train and result.route == route
  claim if 0 <= seat <= train.length() { result.seat == seat }
  claim if seat < 0 { result.seat == 0 }
  claim if seat > train.length() { result.seat == train.length() }

  Setup { train, route, seat: seat.clamp(0, train.length()) }
}

pub const opening = Setup(Train { cars: [:boxcar] }, route.plain(:prairie), 20)

// The seat keeps its distance from the front, unless the train gets too short for it.
pub fn Setup.with_train(self, train: Train) -> Setup {
  claim result.train == train and result.route == @route
  claim result.seat == min(@seat, train.length())

  Setup(train, @route, @seat)
}

pub fn Setup.with_route(self, route: Route) -> Setup {
  claim result.train == @train and result.route == route and result.seat == @seat

  Setup(@train, route, @seat)
}

pub fn Setup.with_seat(self, seat: Int) -> Setup {
  claim result.train == @train and result.route == @route
  claim if 0 <= seat <= @train.length() { result.seat == seat }

  Setup(@train, @route, seat)
}

pub fn Setup.seated_unit(self) -> Unit {
  @train.units().last_where(unit => unit.front <= @seat) else panic("the engine starts at 0")
}
