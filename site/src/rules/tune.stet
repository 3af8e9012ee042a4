// A whole lap, written out. Each rail makes one bar, which begins as the engine's front axle meets
// that rail's joint.
import ./naming { Fit }
import ./route { Rail, Route, Spot }
import ./track { Track }
import ./train { Axle, Train }

// The engine's front axle is this many feet behind the nose.
pub const lead = 8

// One clack, this many feet into its bar.
pub data Note { axle: Axle, foot: Size }

// The notes are in the order of their axles, from the nose, and one axle's are in order of time.
pub data TuneBar { track: Track, notes: List<Note>, fit: Fit? }

pub fn write(train: Train, route: Route) -> List<TuneBar> {
  axles = train.axles()
  route.rails().map(rail => write_bar(axles, route, rail))
}

fn write_bar(axles: [Axle], route: Route, rail: Rail) -> TuneBar {
  var notes = List<Note>()
  for axle in axles {
    for foot in 0..rail.track.rail {
      if route.has_joint_at(rail.joint + lead + foot - axle.offset) {
        notes.push(Note { axle, foot })
      }
    }
  }

  TuneBar {
    track: rail.track,
    notes,
    fit: naming.name_clacks(notes.map(note => note.foot), rail.track),
  }
}

// The bar that's playing when the nose is at this place, and how much of it has been played. Until
// the engine first clacks, the train is counting in to the first bar.
pub fn playing_at(route: Route, nose: Int) -> Spot {
  if nose >= lead { return route.locate(nose - lead) }
  Spot { index: 0, feet: (nose - lead).floor_mod(route.sections[0].track.rail) }
}
