test "the first clack is booked a tenth of a second ahead" {
  expect (clock_offset(none, 2000, 2000, 7.0) + seconds(2000)).is_near(7.1, 1e-9)
}

test "an audio clock that's read coarsely doesn't shake the beat" {
  expect clock_offset(5.1, 2016, 2016, each(7.0, 7.016, 7.04)) == 5.1
}

test "the clocks are matched again after either has stood still" {
  expect clock_offset(5.1, 2000, 2000, 67.0).is_near(65.1, 1e-9)
  expect clock_offset(5.1, 3000, 3000, 7.0).is_near(4.1, 1e-9)
}

test "a short stall moves the beat back only if a clack would be late" {
  // The audio clock has gone 140 ms since the clocks were matched, and the ride just 100.
  expect clock_offset(5.1, 2050, 2100, 7.14) == 5.1
  expect clock_offset(5.1, 2010, 2100, 7.14).is_near(5.14, 1e-9)
}
