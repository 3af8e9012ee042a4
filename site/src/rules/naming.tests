import ./patterns { Feel }
import ./stock { Car }

fn named(cars: List<Car>, track: Track) -> (Feel, Int)? {
  fit = try name_feel(Train { cars }, track)
  (fit.pattern.feel, fit.miss)
}

test "one car is enough for a straight beat, a shuffle or a gallop" {
  expect named([], :prairie) == (:march, 0)
  expect named([:tanker], :prairie) == (:straight, 0)
  expect named([:boxcar], :prairie) == (:shuffle, 0)
  expect named([:ore], :prairie) == (:gallop, 0)
}

test "the same train has another feel on other rails" {
  expect named([:boxcar], :quarry) == (:gallop, 0)
  expect named([:boxcar], :coast) == (:tresillo, 0)
  expect named([:boxcar], :summit) is none
}

test "a miss of a thirty-second of the bar is named, and one of a tick more isn't" {
  // The engine's clacks are at ticks 0 and 288.
  axles = Train {}.axles()
  near = Pattern { feel: :march, text: "", notes: [0, 306] }
  far = Pattern { feel: :march, text: "", notes: [0, 307] }
  expect closest_fit([near], axles, :prairie)?.miss == 18
  expect closest_fit([far], axles, :prairie) is none
}

test "the closer pattern wins wherever it's stored, and the earlier one wins a tie" {
  axles = Train {}.axles()
  loose = Pattern { feel: :waltz, text: "", notes: [0, 298] }
  tight = Pattern { feel: :march, text: "", notes: [0, 290] }
  twin = Pattern { ..tight, feel: :jig }
  expect closest_fit([loose, tight, twin], axles, :prairie)?.pattern == tight
  expect closest_fit([twin, tight, loose], axles, :prairie)?.pattern == twin
  expect closest_fit([], axles, :prairie) is none
}

test "distance counts stray clacks and missing notes, and reaches over the bar line" {
  expect distance([0, 100], [0]) == 100
  expect distance([0], [0, 100]) == 100
  expect distance([0, 570], [0]) == 6
}

test "no two stored patterns are the same rhythm begun at different notes" {
  for index, pattern in patterns.stored {
    for start in pattern.notes {
      turned = pattern.notes.map(note => Tick((note - start).floor_mod(ticks_per_bar)))
      for other in patterns.stored[..index] { expect distance(turned, other.notes) > 0 }
    }
  }
}
