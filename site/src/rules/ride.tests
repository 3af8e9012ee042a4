import ./route { Section }
import ./speed { Notch }
import ./train { Train }
import ./tune

const prairie = route.plain(:prairie)
const shuffle = Train { cars: [:boxcar] }

fn cruising(notch: Notch) -> Ride { Ride { speed: Controls { notch }.steady_speed() } }

test "at 32 miles an hour, a boxcar on prairie rails clacks long and short" {
  // That's 46.93 feet a second, and the nose is at 8, 32, 48 and 72 feet, give or take a rail.
  var ride = cruising(4)
  expect ride.advance(1100, Controls { notch: 4 }, shuffle.axles(), prairie) == [
    Clack { axle: 0, joint: 0, time: 171 },
    Clack { axle: 3, joint: -48, time: 512 },
    Clack { axle: 1, joint: 0, time: 682 },
    Clack { axle: 2, joint: 0, time: 1023 },
  ]
}

test "an axle that stands on a joint is silent" {
  // The boxcar's first axle is 48 feet back, which is just one rail.
  var ride = Ride {}
  expect ride.advance(1000, Controls {}, shuffle.axles(), prairie).is_empty()
}

test "cutting time into frames changes nothing" (
  train: Train,
  laid: Route,
  notch: Notch,
  frames: List<u8>,
) {
  controls = Controls { notch }
  var whole = Ride {}, cut = Ride {}, clacks = List<Clack>()
  for ms in frames {
    clacks.extend(cut.advance(ms, controls, train.axles(), laid))
  }

  expect clacks == whole.advance(frames.sum(ms => Int(ms)), controls, train.axles(), laid)
  expect cut == whole
}

test "twice the speed plays the same clacks in half the time" (train: Train, laid: Route) {
  notch = each(1..=4)
  var slow = cruising(notch), fast = cruising(notch * 2)
  slow_clacks = slow.advance(3000, Controls { notch }, train.axles(), laid)
  fast_clacks = fast.advance(1500, Controls { notch: notch * 2 }, train.axles(), laid)
  expect fast_clacks == slow_clacks.map(clack => Clack { ..clack, time: clack.time.ceil_div(2) })
}

test "the brake stops a train that the throttle would only let roll" {
  var braked = cruising(4), rolling = cruising(4)
  _ = braked.advance(800, Controls { notch: 4, is_braking: true }, [], prairie)
  _ = rolling.advance(800, Controls { notch: 0 }, [], prairie)
  expect braked.speed == 0 and rolling.speed == 25_600
}

const two_tracks = Route {
  sections: [Section { track: :prairie, rails: 4 }, Section { track: :coast, rails: 4 }],
}

// Rides on until the nose gets to `foot`, and gives the nose's place and the axle's offset for each
// clack.
fn ride_to(
  edit ride: Ride,
  foot: Int,
  notch: Notch,
  train: Train,
  laid: Route,
) -> List<(Int, Int)> {
  axles = train.axles()
  var clacks = List<Clack>()
  while ride.foot() < foot {
    clacks.extend(ride.advance(5, Controls { notch }, axles, laid))
  }

  clacks.map(clack => (clack.joint + axles[clack.axle].offset, Int(axles[clack.axle].offset)))
}

test "a ride starts with the train back along the route's end, and each lap repeats the first" {
  notch = each(2, 8)
  var ride = Ride {}
  first = ride_to(edit ride, 448, notch, shuffle, two_tracks)
  expect first.size == 32
  expect first[..6] == [(8, 8), (8, 72), (32, 32), (48, 48), (56, 8), (72, 72)]
  for laps in 1..3 {
    expect ride_to(edit ride, 448 * (laps + 1), notch, shuffle, two_tracks)
      == first.map(((nose, offset)) => (nose + 448 * laps, offset))
  }
}

test "the written tune is what sounds, lap after lap" (train: Train, laid: Route, notch: Notch) {
  set_time_limit(5m)
  bars = tune.write(train, laid)
  var due = List<(Int, Int)>(), start = 8
  for bar in bars + bars {
    due.extend(bar.notes.map(note => (start + note.foot, Int(note.axle.offset))).sorted())
    start += bar.track.rail
  }

  var ride = Ride {}
  _ = ride_to(edit ride, 7, max(notch, 1), train, laid)
  expect ride_to(edit ride, start - 1, max(notch, 1), train, laid) == due
}

test "on another route the nose keeps its distance into the lap" {
  cut = Route { sections: [Section { track: :prairie, rails: 2 }, two_tracks.sections[1]] }
  var ride = Ride { distance: (448 + 100) * specks_per_foot }
  ride.change_route(two_tracks, cut)
  expect ride_to(edit ride, 352 + 168, 4, shuffle, cut)
      .map(((nose, offset)) => (nose - 352, offset))
    == [(104, 8), (120, 72), (128, 32), (144, 48), (168, 8), (168, 72)]
}

test "a route that's too short takes off whole laps, and a longer one doesn't give them back" {
  var ride = Ride { distance: 400 * specks_per_foot + 5 }
  ride.change_route(two_tracks, prairie)
  expect ride.distance % lap_specks(prairie) == 16 * specks_per_foot + 5
  ride.change_route(prairie, two_tracks)
  expect ride.distance % lap_specks(two_tracks) == 16 * specks_per_foot + 5
}
