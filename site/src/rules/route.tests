const mixed = Route {
  sections: [Section { track: :summit, rails: 1 }, Section { track: :quarry, rails: 2 }],
}

fn joints(route: Route, from: Int, to: Int) -> List<Int> {
  List.filled_by(to - from, feet => from + feet).filter(place => route.has_joint_at(place))
}

test "sections lie end to end, and the last leads back to the first" {
  expect mixed.lap() == 136
  expect mixed.rails() == [
    Rail { track: :summit, joint: 0 },
    Rail { track: :quarry, joint: 72 },
    Rail { track: :quarry, joint: 104 },
  ]
  expect joints(mixed, -140, 280) == [-136, -64, -32, 0, 72, 104, 136, 208, 240, 272]
}

test "a track by itself has evenly spaced joints" {
  expect plain(:prairie).lap() == 192
  expect joints(plain(:prairie), -50, 250) == [-48, 0, 48, 96, 144, 192, 240]
}

test "every rail begins with a joint, and there are no others" (route: Route, laps: i8) {
  start = Int(laps) * route.lap()
  expect joints(route, start, start + route.lap()) == route.rails().map(rail => start + rail.joint)
}

fn located(place: Int) -> Spot { mixed.locate(place) }

test located {
  0   => Spot { index: 0, feet: 0 }
  71  => Spot { index: 0, feet: 71 }
  72  => Spot { index: 1, feet: 0 }
  136 => Spot { index: 0, feet: 0 }
  -1  => Spot { index: 2, feet: 31 }
}
