test "the first clack is booked a tenth of a second ahead" {
  expect (clock_offset(none, 2000, 7.0) + seconds(2000)).is_near(7.1, 1e-9)
}

test "an audio clock that's read coarsely doesn't shake the beat" {
  expect clock_offset(5.1, 2016, each(7.0, 7.016, 7.04)) == 5.1
}

test "the clocks are matched again after either has stood still" {
  expect clock_offset(5.1, 2000, 67.0).is_near(65.1, 1e-9)
  expect clock_offset(5.1, 3000, 7.0).is_near(4.1, 1e-9)
}
