// A whole lap, written out. Each rail makes one bar, which begins as the engine's front axle meets
// that rail's joint.
import ./grid { Grid }
import ./naming { Fit }
import ./ride { Clack }
import ./route { Rail, Route, Spot }
import ./track { Track }
import ./train { Axle, Train }

// The engine's front axle is this many feet behind the nose.
pub const lead = 8

// One clack, this many feet into its bar.
pub data Note { axle: Axle, foot: Size }

// The notes are in the order of their axles, from the nose, and one axle's are in order of time.
// `downbeat` is the one of them that the bar is counted from.
pub data Bar { track: Track, notes: List<Note>, fit: Fit?, downbeat: Note }

pub fn Bar.grid(self) -> Grid { Grid { track: @track, downbeat_foot: @downbeat.foot } }

pub fn write(train: Train, route: Route) -> List<Bar> {
  claim never panics
  claim result.size == route.rails().size
  claim every index, rail in route.rails() { is_written(result[index], train.axles(), route, rail) }

  // Each bar is named from its own clacks, and a tie goes to the one that's listed first.
  claim every bar in result {
    naming.is_named(bar.fit, bar.notes.map(note => note.foot), bar.track) and is_in_order(bar.notes)
  }

  // Each has one of them as its downbeat.
  claim every bar in result { has_its_downbeat(bar, train.axles()[0]) }

  axles = train.axles()
  route.rails().map(rail => write_bar(axles, route, rail))
}

fn write_bar(axles: [Axle], route: Route, rail: Rail) -> Bar {
  proved require every i in 1..axles.size { axles[i - 1].offset < axles[i].offset }
  proved require axles.size > 0 and axles[0].offset == lead and route.is_joint(rail.joint)
  claim is_written(result, axles, route, rail) and is_in_order(result.notes)
  claim has_its_downbeat(result, axles[0])
  claim naming.is_named(result.fit, result.notes.map(note => note.foot), result.track)

  var notes = List<Note>()
  for index, axle in axles {
    invariant every note in notes {
      axles[..index].has(note.axle) and note.foot < rail.track.rail
    }

    invariant every earlier in axles[..index] { has_its_notes(notes, earlier, route, rail) }

    prove every earlier in axles[..index] { earlier.offset < axle.offset }
    added = notes_of(axle, route, rail)
    prove every foot in 0..rail.track.rail { times_written(notes, axle, foot) == 0 }
    prove every earlier in axles[..index] {
      every foot in 0..rail.track.rail { times_written(added, earlier, foot) == 0 }
    }

    spec before = notes
    notes.extend(added)
    prove every other in axles {
      every foot in 0..rail.track.rail {
        times_written(notes, other, foot)
          == times_written(before, other, foot) + times_written(added, other, foot)
      }
    }
  }

  fit = naming.name_clacks(notes.map(note => note.foot), rail.track)

  // The front axle's note begins the bar, and every other axle is behind it.
  prove times_written(notes, axles[0], 0) == 1
  prove notes.has(Note { axle: axles[0], foot: 0 })
  prove every axle in axles { axle == axles[0] or axle.offset > lead }
  Bar { track: rail.track, notes, fit, downbeat: first_note_at(fit?.downbeat_foot else 0, notes) }
}

// Of the axles that land together, it's the note of the one that's nearest the nose.
fn first_note_at(foot: Size, notes: [Note]) -> Note {
  proved require is_in_order(notes) and any note in notes { note.foot == foot }
  claim notes.has(result) and result.foot == foot
  claim every note in notes {
    if note.foot == foot { result.axle.offset <= note.axle.offset }
  }

  notes.first_where(note => note.foot == foot) else panic("a note is there")
}

fn notes_of(axle: Axle, route: Route, rail: Rail) -> List<Note> {
  claim has_its_notes(result, axle, route, rail) and is_in_order(result)
  claim every note in result { note.axle == axle and note.foot < rail.track.rail }

  var notes = List<Note>()
  for foot in 0..rail.track.rail {
    invariant is_in_order(notes) and every note in notes { note.axle == axle and note.foot < foot }
    invariant every done in 0..foot {
      times_written(notes, axle, done)
        == Int(route.is_joint(rail.joint + lead + done - axle.offset))
    }

    if route.has_joint_at(rail.joint + lead + foot - axle.offset) {
      notes.push(Note { axle, foot })
    }
  }

  notes
}

// The bar that's playing when the nose is at this place, and how much of it has been played. Until
// the engine first clacks, the train is counting in to the first bar.
pub fn playing_at(route: Route, nose: Int) -> Spot {
  claim result.index < route.rails().size
  claim if nose < lead { result.index == 0 } else { result == route.locate(nose - lead) }

  if nose >= lead { return route.locate(nose - lead) }
  Spot { index: 0, feet: (nose - lead).floor_mod(route.sections[0].track.rail) }
}

// Whether a clack of this axle, with the nose at this place, is its bar's downbeat. One that comes
// before the engine's first is at the end of the last bar.
pub fn is_downbeat(bars: [Bar], route: Route, axle: Axle, nose: Int) -> Bool {
  spot = route.locate(nose - lead)
  bars[spot.index].downbeat == Note { axle, foot: spot.feet }
}

// Whether the bar has a note for each time that an axle is on a joint during it, and no others.
spec fn is_written(bar: Bar, axles: [Axle], route: Route, rail: Rail) -> Bool {
  bar.track == rail.track
    and (every note in bar.notes { axles.has(note.axle) and note.foot < rail.track.rail })
    and every axle in axles { has_its_notes(bar.notes, axle, route, rail) }
}

spec fn has_its_notes(notes: [Note], axle: Axle, route: Route, rail: Rail) -> Bool {
  every foot in 0..rail.track.rail {
    times_written(notes, axle, foot) == Int(route.is_joint(rail.joint + lead + foot - axle.offset))
  }
}

// Whether the downbeat is the clack that the bar is named from, and of those that land with it the
// nearest to the nose. In a bar with no name, it's the front axle's, which begins the bar.
spec fn has_its_downbeat(bar: Bar, front: Axle) -> Bool {
  bar.notes.has(bar.downbeat)
    and if bar.fit is some(fit) {
      bar.downbeat.foot == fit.downbeat_foot and every note in bar.notes {
        if note.foot == fit.downbeat_foot { bar.downbeat.axle.offset <= note.axle.offset }
      }
    } else {
      bar.downbeat == Note { axle: front, foot: 0 }
    }
}

spec fn times_written(notes: [Note], axle: Axle, foot: Int) -> Int {
  notes.count(note => note.axle == axle and note.foot == foot)
}

spec fn is_in_order(notes: [Note]) -> Bool {
  every i in 1..notes.size {
    notes[i - 1].axle.offset < notes[i].axle.offset
      or (notes[i - 1].axle == notes[i].axle and notes[i - 1].foot < notes[i].foot)
  }
}

// At each foot of a ride, on any lap and at any speed, each axle sounds just as the tune has it
// there.
pub proof fn tune_is_what_sounds(
  train: Train,
  route: Route,
  clacks: [Clack],
  from: Int,
  to: Size,
  nose: Size,
) {
  require ride.sounds_once_each(clacks, train.axles(), route, from, to), from < nose <= to

  spec spot = route.locate(nose - lead)
  claim every index, axle in train.axles() {
    ride.times_sounded(clacks, index, nose - axle.offset)
      == times_written(write(train, route)[spot.index].notes, axle, spot.feet)
  }

  // The same note is played in every lap.
  spec first_lap = route.rails()[spot.index].joint + lead + spot.feet
  prove every axle in train.axles() {
    route.is_joint(nose - axle.offset) == route.is_joint(first_lap - axle.offset)
  } by {
    laps_are_alike(route.lap(), nose - lead, lead - axle.offset)
  }
}

proof fn laps_are_alike(lap: Int, place: Int, feet: Int) {
  require lap > 0
  claim (place + feet).floor_mod(lap) == (place.floor_mod(lap) + feet).floor_mod(lap)
}

proof fn whole_laps_are_dropped(lap: Int, laps: Int, place: Int) {
  require lap > 0
  claim (laps * lap + place).floor_mod(lap) == place.floor_mod(lap)
}

// Throughout any bar of any lap, a clack is taken for a downbeat just if it's the one that the tune
// has for that bar. The clacks before the engine's first are in lap -1.
pub proof fn each_bar_has_one_downbeat(
  bars: [Bar],
  route: Route,
  lap: Int,
  index: Size,
  axle: Axle,
  nose: Size,
) {
  require bars.size == route.rails().size, index < bars.size

  spec rail = route.rails()[index]
  spec foot = nose - (lap * route.lap() + rail.joint + lead)
  claim if 0 <= foot < rail.track.rail {
    is_downbeat(bars, route, axle, nose)
      == (axle == bars[index].downbeat.axle and foot == bars[index].downbeat.foot)
  }

  if 0 <= foot < rail.track.rail {
    whole_laps_are_dropped(route.lap(), lap, rail.joint + foot)
    prove (nose - lead).floor_mod(route.lap()) == rail.joint + foot
    prove route.locate(nose - lead) == Spot { index, feet: foot }
  }
}

// That clack sounds once, at any speed, in the stretch of the ride that reaches it.
pub proof fn each_downbeat_sounds_once(
  bars: [Bar],
  train: Train,
  route: Route,
  clacks: [Clack],
  from: Int,
  to: Int,
  lap: Int,
  index: Size,
  nose: Size,
) {
  require bars == write(train, route), index < bars.size
  require ride.sounds_once_each(clacks, train.axles(), route, from, to)

  spec rail = route.rails()[index]
  spec downbeat = bars[index].downbeat
  claim downbeat.foot < rail.track.rail and train.axles().has(downbeat.axle)
  claim every number, axle in train.axles() {
    if axle == downbeat.axle and nose == lap * route.lap() + rail.joint + lead + downbeat.foot {
      ride.times_sounded(clacks, number, nose - axle.offset) == Int(from < nose <= to)
    }
  }

  // It's written, so its axle is on a joint then in the first lap, and so in every lap.
  prove is_written(bars[index], train.axles(), route, rail) and bars[index].notes.has(downbeat)
  prove times_written(bars[index].notes, downbeat.axle, downbeat.foot) > 0
  spec joint = rail.joint + lead + downbeat.foot - downbeat.axle.offset
  prove route.is_joint(joint)
  proof whole_laps_are_dropped(route.lap(), lap, joint)
}

// A bar begins just when the engine's front axle meets a joint.
pub proof fn bar_begins_with_front_axle(train: Train, route: Route, nose: Size) {
  claim (route.locate(nose - lead).feet == 0) == route.is_joint(nose - train.axles()[0].offset)
}
