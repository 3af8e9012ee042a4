import ./route { Section }

fn laid(sections: [(Track, Int)]) -> Route {
  Route { sections: sections.map(((track, rails)) => Section { track, rails }) }
}

fn summary(bar: Bar) -> Text {
  feet = bar.notes.map(note => note.foot).sorted().map(foot => "{foot}").join(" ")
  "{bar.fit?.pattern.feel.label else "no name"}: {feet}"
}

// The downbeat's axle, and its foot of the bar.
fn downbeat_of(bar: Bar) -> (Int, Int) { (bar.downbeat.axle.offset, bar.downbeat.foot) }

const shuffle = Train { cars: [:boxcar] }

expect Train {}.axles()[0].offset == lead

test "four bars of shuffle and four of tresillo have a fill where each begins" {
  expect write(shuffle, laid([(:prairie, 4), (:coast, 4)])).map(summary) == [
    "Swing: 0 0 24 40",
    "Shuffle: 0 16 24 40",
    "Shuffle: 0 16 24 40",
    "Shuffle: 0 16 24 40",
    "no name: 0 16 24 40",
    "Tresillo: 0 0 24 40",
    "Tresillo: 0 0 24 40",
    "Tresillo: 0 0 24 40",
  ]
}

test "in a fill an axle may clack several times, or never" {
  bars = write(shuffle, laid([(:summit, 1), (:quarry, 2)]))
  expect bars.map(summary) == ["no name: 0 0 8 24 32 40 64", "Heartbeat: 0 24", "Gallop: 0 8 24"]
  expect bars[0].notes.filter(note => note.axle.offset == 72).map(note => note.foot) == [0, 32, 64]
  expect bars[1].notes.all(note => note.axle.vehicle == :engine)
  expect bars[2].fit?.downbeat_foot == 8
}

test "a train may be more than twice as long as its lap" {
  train = Train { cars: [:diner, :diner] }
  bars = write(train, laid([(:quarry, 1), (:forest, 1)]))
  expect bars.map(bar => (bar.fit?.pattern.feel.label else "", bar.notes.size))
    == [("Straight", 13), ("Triplets", 15)]
  notes = bars.flat_map(bar => bar.notes)
  expect train.axles().map(axle => notes.count(note => note.axle == axle)) == List.filled(14, 2)
}

test "of two clacks of one axle that tie for the downbeat, the earlier wins" {
  bar = write(Train { cars: [:tanker, :caboose, :ore] }, laid([(:forest, 1), (:prairie, 2)]))[2]

  // Four shuffles are 12 feet apart, and begin at 4, 16, 28 and 40.
  expect summary(bar) == "Shuffle: 0 0 4 12 16 24 24 28 36 40"
  expect bar.notes.filter(note => note.axle.offset == 96).map(note => note.foot) == [4, 40]
  expect bar.fit?.downbeat_foot == 4 and downbeat_of(bar) == (96, 4)
}

test "a downbeat is one axle's clack, and is the engine's first in a bar with no name" {
  // The boxcar lands with the engine in bar 1, and bar 5 has no name.
  expect write(shuffle, laid([(:prairie, 4), (:coast, 4)])).map(downbeat_of)
    == [(8, 0), (8, 0), (8, 0), (8, 0), (8, 0), (48, 40), (48, 40), (48, 40)]
  expect write(Train { cars: [:boxcar, :tanker] }, laid([(:prairie, 1)])).map(downbeat_of)
    == [(84, 28)]
}

test "a forecast is the name of every bar on a route of that track alone" (
  train: Train,
  section: Section,
) {
  forecast = naming.name_feel(train, section.track)
  for bar in write(train, Route { sections: [section] }) {
    expect bar.notes.map(note => note.axle) == train.axles()
    expect bar.fit == forecast.map(fit => Fit {
      ..fit,
      downbeat_foot: (fit.downbeat_foot - lead) % section.track.rail,
    })
  }
}

test "the first bar is playing until the engine first clacks, and on later laps the last one is" {
  route = laid([(:prairie, 4), (:coast, 4)])
  expect [-9, 0, 7, 8, 55, 56, 199, 200, 447, 448, 455, 456].map(
    nose => playing_at(route, nose).index
  ) == [0, 0, 0, 0, 0, 1, 3, 4, 7, 7, 7, 0]
  expect [7, 8, 263, 455].map(nose => playing_at(route, nose).feet) == [47, 0, 63, 63]
}

// A slow model of the rule in README.md. It lays enough laps for the longest train, rolls the train
// over them, and starts a bar whenever the first axle clacks.
fn model_bars(train: Train, route: Route) -> List<(Int, List<Note>)> {
  lengths = route.sections.flat_map(section => List.filled(section.rails, section.track.rail))
  lap = lengths.sum()
  var joints = Set<Int>(), end = -10 * lap
  for _ in 0..12 {
    for length in lengths {
      _ = joints.add(end)
      end += length
    }
  }

  axles = train.axles()
  var bars = List<(Int, List<Note>)>()
  for nose in axles[0].offset..axles[0].offset + lap {
    if joints.has(nose - axles[0].offset) { bars.push((0, [])) }
    edit bar = bars[bars.size - 1]
    for axle in axles {
      if joints.has(nose - axle.offset) { bar.1.push(Note { axle, foot: bar.0 }) }
    }

    bar.0 += 1
  }

  bars
}

fn expect_model_agrees(train: Train, route: Route) {
  (bars, due) = (write(train, route), model_bars(train, route))
  expect bars.size == due.size
  for index, (feet, notes) in due {
    preferred = notes.sorted_by(note => (note.axle.offset, note.foot))
    expect bars[index].track.rail == feet and bars[index].notes == preferred
    naming.expect_named_as_in_model(bars[index].fit, preferred.map(note => Int(note.foot)), feet)
    expect bars[index].downbeat == match bars[index].fit {
      some(fit) =>
        notes.filter(note => note.foot == fit.downbeat_foot).min_by(note => note.axle.offset)
      none => Note { axle: train.axles()[0], foot: 0 }
    }
  }
}

test "any tune is written and named as the model does it" (train: Train, route: Route) {
  set_time_limit(5m)
  expect_model_agrees(train, route)
}

test "of all the clacks in three laps, just each bar's own downbeat is taken for one" (
  train: Train,
  route: Route,
) {
  set_time_limit(5m)
  bars = write(train, route)

  // The lap that ends as the engine first clacks is the first of them.
  var start = lead - route.lap()
  for bar in bars + bars + bars {
    expect bar.notes.filter(note => is_downbeat(bars, route, note.axle, start + note.foot))
      == [bar.downbeat]
    start += bar.track.rail
  }
}
