test "axles are measured from the nose, through every vehicle ahead of them" {
  train = Train { cars: [:ore, :tanker] }
  expect train.length() == 92
  expect train.axles().map(axle => axle.offset) == [8, 32, 44, 56, 64, 76, 88]
  expect train.axles().map(axle => axle.unit) == [0, 0, 1, 1, 2, 2, 2]
}

test "every axle is listed once, in order, and is under the train" (train: Train) {
  offsets = train.axles().map(axle => axle.offset)
  expect offsets.size == 2 + train.cars.sum(car => car.axles.size)
  expect offsets.all(offset => 0 < offset < train.length())
  for i in 1..offsets.size { expect offsets[i - 1] < offsets[i] }
}

test "cars are coupled, uncoupled and shunted" {
  train = Train { cars: [:ore, :tanker, :diner] }
  expect train.coupled(:ore)?.cars == [:ore, :tanker, :diner, :ore]
  expect train.uncoupled(1).cars == [:ore, :diner]
  expect train.shunted(0, 2).cars == [:tanker, :diner, :ore]
  expect train.shunted(2, 1).cars == [:ore, :diner, :tanker]
}

test "a sixth car is refused" {
  expect Train { cars: [:ore, :ore, :ore, :ore, :ore] }.coupled(:ore) is none
}
