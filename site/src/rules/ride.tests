import ./speed { Notch }
import ./train { Train }

const shuffle = Train { cars: [:boxcar] }

fn cruising(notch: Notch) -> Ride { Ride { speed: Controls { notch }.steady_speed() } }

test "at 32 miles an hour, a boxcar on prairie rails clacks long and short" {
  // That's 46.93 feet a second, and the nose is at 8, 32, 48 and 72 feet, give or take a rail.
  var ride = cruising(4)
  expect ride.advance(1100, Controls { notch: 4 }, shuffle.axles(), :prairie) == [
    Clack { axle: 0, joint: 0, time: 171 },
    Clack { axle: 3, joint: -48, time: 512 },
    Clack { axle: 1, joint: 0, time: 682 },
    Clack { axle: 2, joint: 0, time: 1023 },
  ]
}

test "an axle that stands on a joint is silent" {
  // The boxcar's first axle is 48 feet back, which is just one rail.
  var ride = Ride {}
  expect ride.advance(1000, Controls {}, shuffle.axles(), :prairie).is_empty()
}

test "cutting time into frames changes nothing" (
  train: Train,
  track: Track,
  notch: Notch,
  frames: List<u8>,
) {
  controls = Controls { notch }
  var whole = Ride {}, cut = Ride {}, clacks = List<Clack>()
  for ms in frames {
    clacks.extend(cut.advance(ms, controls, train.axles(), track))
  }

  expect clacks == whole.advance(frames.sum(ms => Int(ms)), controls, train.axles(), track)
  expect cut == whole
}

test "twice the speed plays the same clacks in half the time" (train: Train, track: Track) {
  notch = each(1..=4)
  var slow = cruising(notch), fast = cruising(notch * 2)
  slow_clacks = slow.advance(3000, Controls { notch }, train.axles(), track)
  fast_clacks = fast.advance(1500, Controls { notch: notch * 2 }, train.axles(), track)
  expect fast_clacks == slow_clacks.map(clack => Clack { ..clack, time: clack.time.ceil_div(2) })
}

test "the brake stops a train that the throttle would only let roll" {
  var braked = cruising(4), rolling = cruising(4)
  _ = braked.advance(800, Controls { notch: 4, is_braking: true }, [], :prairie)
  _ = rolling.advance(800, Controls { notch: 0 }, [], :prairie)
  expect braked.speed == 0 and rolling.speed == 25_600
}
