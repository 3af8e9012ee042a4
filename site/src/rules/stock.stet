// The rolling stock. Every distance is a whole number of feet, and an axle's place is measured from
// the front of its vehicle.

pub table Vehicle | label: Str | length: Int | axles: List<Int> {
  engine          | "Engine"   | 40          | [8, 32]
  tanker          | "Tanker"   | 32          | [4, 16, 28]
  boxcar          | "Boxcar"   | 40          | [8, 32]
  ore             | "Ore car"  | 20          | [4, 16]
  caboose         | "Caboose"  | 32          | [8, 24]
  logs            | "Log car"  | 44          | [10, 34]
  hopper          | "Hopper"   | 48          | [8, 16, 32, 40]
  coach           | "Coach"    | 50          | [10, 16, 34, 40]
  diner           | "Diner"    | 52          | [8, 12, 16, 36, 40, 44]
}

pub type Car = Vehicle where it != :engine

pub const cars: List<Car> = Vehicle.all.filter_map(vehicle => Car.of(vehicle))
