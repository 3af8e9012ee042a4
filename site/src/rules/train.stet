// A train is the engine and the cars that are coupled behind it.
import ./stock { Car, Vehicle }

pub const max_cars = 5

pub data Train { cars: List<Car> = [] } where cars.size <= max_cars

// A vehicle in its train. The engine is number 0, and `front` is in feet behind the train's nose.
pub data Unit { number: Int, vehicle: Vehicle, front: Int }

// `offset` is in feet behind the train's nose, and `unit` is the number of the unit that it
// carries.
pub data Axle { offset: Size, unit: Int, vehicle: Vehicle }

pub fn Train.units(self) -> List<Unit> {
  claim result.size == @cars.size + 1
  claim every number, unit in result {
    unit.number == number
      and unit.vehicle == @vehicle_at(number)
      and unit.front == @front_of(number)
  }

  var units: List<Unit> = [Unit { number: 0, vehicle: :engine, front: 0 }]
  var front = Vehicle.engine.length
  for index, car in @cars {
    units.push(Unit { number: index + 1, vehicle: car, front })
    front += car.length
  }

  units
}

pub fn Train.length(self) -> Int { Vehicle.engine.length + @cars.sum(car => car.length) }

// Every axle, from the nose to the tail.
pub fn Train.axles(self) -> List<Axle> {
  // Each is a real axle of its vehicle, none is listed twice, and none is left out.
  claim every axle in result { @has_axle(axle) }
  claim every i in 1..result.size { result[i - 1].offset < result[i].offset }
  claim result.size == Vehicle.engine.axles.size + @cars.sum(car => car.axles.size)

  claim result.size > 0 and result[0].offset == Vehicle.engine.axles[0]
  claim every axle in result { 0 < axle.offset < @length() }

  @units().flat_map(unit => unit.axles())
}

pub fn Train.offsets(self) -> List<Size> {
  claim result.size == @axles().size
  claim every index, axle in @axles() { result[index] == axle.offset }

  @axles().map(axle => axle.offset)
}

pub fn Unit.axles(self) -> List<Axle> {
  @vehicle.axles.map(place => Axle { offset: @front + place, unit: @number, vehicle: @vehicle })
}

// The train with one more car at its tail, or none if it's full.
pub fn Train.coupled(self, car: Car) -> Train? {
  claim (result is none) == (@cars.size == max_cars)
  claim if result is some(longer) { longer.cars == @cars + [car] }

  if @cars.size == max_cars { return none }
  Train { cars: @cars + [car] }
}

pub fn Train.uncoupled(self, index: Size) -> Train {
  require index < @cars.size
  claim result.cars == @cars[..index] + @cars[index + 1..]

  var cars = @cars
  _ = cars.remove(index)
  Train { cars }
}

// The train with one car moved to another place in it.
pub fn Train.shunted(self, from: Size, to: Size) -> Train {
  require from < @cars.size, to < @cars.size
  claim is_permutation(result.cars, @cars) and result.cars[to] == @cars[from]

  var cars = @cars
  car = cars.remove(from)
  cars.insert(to, car)
  Train { cars }
}

spec fn Train.vehicle_at(self, number: Int) -> Vehicle {
  if 1 <= number <= @cars.size { @cars[number - 1] } else { :engine }
}

// A vehicle begins where all those that are ahead of it end.
spec fn Train.front_of(self, number: Int) -> Int {
  if not 1 <= number <= @cars.size + 1 { return 0 }
  Vehicle.engine.length + @cars[..number - 1].sum(car => car.length)
}

spec fn Train.has_axle(self, axle: Axle) -> Bool {
  0 <= axle.unit <= @cars.size
    and axle.vehicle == @vehicle_at(axle.unit)
    and any place in axle.vehicle.axles { axle.offset == @front_of(axle.unit) + place }
}
