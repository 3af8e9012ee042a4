fn at(now: F64) -> AudioClock { AudioClock { now, step: 0.0 } }

test "the first clack is booked a tenth of a second ahead" {
  expect (clock_offset(none, 2000, 2000, at(7.0)) + seconds(2000)).is_near(7.1, 1e-9)
}

test "an audio clock that's read coarsely doesn't shake the beat" {
  expect clock_offset(5.1, 2016, 2016, at(each(7.0, 7.016, 7.04))) == 5.1
}

test "the clocks are matched again after the ride has stood still" {
  expect clock_offset(5.1, 2000, 2000, at(67.0)).is_near(65.1, 1e-9)
}

test "the ride waits for an audio clock that has stood still" {
  expect clock_offset(5.1, 3000, 3000, at(7.0)) == 5.1
  expect allowed_ms(16, 5.1, 2000, at(7.0)) == 16
  expect allowed_ms(16, 5.1, 2040, at(7.0005)) == 10
  expect allowed_ms(16, 5.1, 3000, at(7.0)) == 0
}

test "a short stall moves the beat back only if a clack would be late" {
  // The audio clock has gone 140 ms since the clocks were matched, and the ride just 100.
  expect clock_offset(5.1, 2050, 2100, at(7.14)) == 5.1
  expect clock_offset(5.1, 2010, 2100, at(7.14)).is_near(5.14, 1e-9)
}

type FrameMs = Int where 1 <= it <= lag_ms

test "a clock that keeps pace never moves the beat or holds the train, however coarse it is" (
  step_ms: u8,
  start_ms: u16,
  frames: List<FrameMs>,
) {
  var ride_ms = 0, kept: F64? = none
  for ms in frames {
    audio_ms = Int(start_ms) + ride_ms + ms
    stale_ms = audio_ms % (Int(step_ms) + 1)
    clock = AudioClock { now: seconds(audio_ms - stale_ms), step: seconds(step_ms) }
    offset = clock_offset(kept, ride_ms + 1, ride_ms + ms, clock)
    expect offset == (kept else offset)
    expect allowed_ms(ms, offset, ride_ms, clock) == ms
    kept = offset
    ride_ms += ms
  }
}
