fn energy(samples: [F32]) -> F64 { samples.sum(sample => F64(sample) * F64(sample)) }

test "a clack is one strike that dies away, and never clips" {
  samples = clack(each(Vehicle.all))
  expect samples.all(sample => -1.0 <= sample <= 1.0)
  expect samples.first() == 0.0 and samples.last() == 0.0

  stretches = samples.chunks(sample_rate / 40).map(stretch => energy(stretch))
  expect stretches[0] > 30.0
  for i in 1..stretches.size { expect stretches[i] < stretches[i - 1] }
}

test "each kind of vehicle has its own tone" {
  clacks = Vehicle.all.map(vehicle => clack(vehicle))
  for i, samples in clacks { expect not clacks[..i].has(samples) }
}

test "the brake's hiss never clips, and has died away by its end" {
  samples = hiss()
  expect samples.all(sample => -1.0 <= sample <= 1.0)
  expect energy(samples[..1000]) > 50.0 and energy(samples[samples.size - 1000..]) < 0.01
}
