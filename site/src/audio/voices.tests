import ../rules/seat
import ../rules/train { Train }

fn energy(samples: [F32]) -> F64 { samples.sum(sample => F64(sample) * F64(sample)) }
fn peak(samples: [F32]) -> F64 { samples.map(sample => F64(sample).abs()).max() else 0.0 }

test "a clack is one strike that dies away, and never clips" {
  samples = clack(each(Vehicle.all))
  expect samples.all(sample => -1.0 <= sample <= 1.0)
  expect samples.first() == 0.0 and samples.last() == 0.0

  stretches = samples.chunks(sample_rate / 40).map(stretch => energy(stretch))
  expect stretches[0] > 30.0 * peak(samples) * peak(samples)
  for i in 1..stretches.size { expect stretches[i] < stretches[i - 1] }
}

test "the clacks are as loud as they can be without clipping" {
  expect Vehicle.all.map(vehicle => peak(clack(vehicle))).max() == 1.0
}

// This is 1 for two sounds that differ only in volume.
fn likeness(a: [F32], b: [F32]) -> F64 {
  var product = 0.0
  for i, sample in a { product += F64(sample) * F64(b[i]) }

  product.abs() / (energy(a) * energy(b)).sqrt()
}

test "each kind of vehicle has its own tone" {
  clacks = Vehicle.all.map(vehicle => clack(vehicle))
  for i, samples in clacks {
    for other in clacks[..i] { expect likeness(samples, other) < 0.5 }
  }
}

// The A curve of IEC 61672, which is how the ear weighs a pitch, as a ratio of powers.
fn a_weight(hertz: F64) -> F64 {
  square = hertz * hertz
  poles = [20.6, 107.7, 737.9, 12_194.0].map(pole => square + pole * pole)
  gain =
    12_194.0 * 12_194.0 * square * square / (poles[0] * (poles[1] * poles[2]).sqrt() * poles[3])
  gain * gain
}

fn decibels(power: F64) -> F64 { 10.0 * power.log10() }

test "the curve has the standard's values" {
  (hertz, weight) = each((63.0, -26.2), (250.0, -8.6), (4000.0, 1.0), (16_000.0, -6.7))
  expect decibels(a_weight(hertz) / a_weight(1000.0)).is_near(weight, 0.1)
}

// Adds up the spectrum, finding the power at each pitch by Goertzel's recurrence.
fn a_weighted_energy(samples: [F32]) -> F64 {
  var total = 0.0
  for bin in 1..samples.size / 2 {
    cycles = F64(bin) / F64(samples.size)
    turn = 2.0 * (tau * cycles).cos()
    var last = 0.0, older = 0.0
    for sample in samples { (last, older) = (F64(sample) + turn * last - older, last) }

    power = last * last + older * older - turn * last * older
    total += power * a_weight(cycles * F64(sample_rate))
  }

  total
}

// The next two tests make a nearer axle the louder, whichever voices the two have.
const least_step_db = 0.08

test "the vehicles and the bell are all as loud as each other, to the ear" {
  set_time_limit(120s)
  voices = Vehicle.all.map(vehicle => clack(vehicle)) + [bell()]
  levels = voices.map(samples => decibels(a_weighted_energy(samples)))
  for level in levels {
    for other in levels { expect level - other < least_step_db }
  }
}

test "a nearer axle's volume is higher by more than any two voices differ" (train: Train) {
  offsets = train.offsets()
  for place in 0..=train.length() {
    ranked = offsets.sorted_by(offset => (offset - place).abs())
    for i in 1..ranked.size {
      if (ranked[i] - place).abs() == (ranked[i - 1] - place).abs() { continue }
      step = seat.volume(place, ranked[i - 1]) / seat.volume(place, ranked[i])
      expect decibels(step * step) > least_step_db
    }
  }
}

test "the bell is one strike that never clips, and is unlike any clack" {
  set_time_limit(120s)
  samples = bell()
  expect peak(samples) <= 1.0 and samples.first() == 0.0 and samples.last() == 0.0

  stretches = samples.chunks(sample_rate / 40).map(stretch => energy(stretch))
  for i in 1..stretches.size { expect stretches[i] < stretches[i - 1] }
  for vehicle in Vehicle.all { expect likeness(samples, clack(vehicle)) < 0.1 }
}

test "the brake's hiss never clips, and has died away by its end" {
  samples = hiss()
  expect samples.all(sample => -1.0 <= sample <= 1.0)
  expect energy(samples[..1000]) > 50.0 and energy(samples[samples.size - 1000..]) < 0.01
}
