// Where the large bar's dots go in their vehicles' lanes. It's drawn one unit wide for each tick.
import ./grid { Grid, Tick }
import ./seat
import ./tune { Bar, Note }

// Two dots whose middles are this far apart don't touch, even with their outlines.
const spacing = 32

// This leaves a unit all round a dot for its outline.
const largest_radius = F64(spacing - 2) / 2.0

// `drop` is how far the dot is below the middle of its lane.
pub data Dot { note: Note, tick: Tick, drop: Int }

pub fn radius(place: Size, note: Note) -> F64 {
  claim result <= F64(spacing) / 2.0 - 1.0

  largest_radius * seat.volume(place, note.axle.offset).sqrt()
}

// The dots of the unit with this number.
pub fn dots(bar: Bar, unit: Int) -> List<Dot> {
  // Each of its clacks has one, at its own place in the bar. The grid is spelled out here, so that
  // a slip in `bar.grid` would be caught.
  spec clacks = bar.notes.filter(note => note.axle.unit == unit)
  claim result.size == clacks.size
  claim every index, dot in result {
    dot.note == clacks[index]
      and dot.tick
        == Grid { track: bar.track, downbeat_foot: bar.downbeat.foot }.tick_of(dot.note.foot)
  }

  // None hides any part of another.
  claim every index, dot in result {
    every other in result[..index] {
      (dot.tick - other.tick).abs() >= spacing or (dot.drop - other.drop).abs() >= spacing
    }
  }

  grid = bar.grid()
  notes = bar.notes.filter(note => note.axle.unit == unit)
  ticks = notes.map(note => grid.tick_of(note.foot))
  drops = spread(ticks)
  List.filled_by(notes.size, i => Dot { note: notes[i], tick: ticks[i], drop: drops[i] })
}

// Dots that would touch are put in rows, and the rest stay in the middle of the lane.
fn spread(ticks: [Tick]) -> List<Int> {
  claim result.size == ticks.size
  claim every later in 0..ticks.size {
    every earlier in 0..later {
      if are_close(ticks[earlier], ticks[later]) { result[later] >= result[earlier] + spacing }
    }
  }

  var rows = List<Int>()
  for index, tick in ticks {
    invariant rows.size == index and every later in 0..index {
      every earlier in 0..later {
        if are_close(ticks[earlier], ticks[later]) { rows[later] > rows[earlier] }
      }
    }

    var row = 0
    for earlier in 0..index {
      if are_close(ticks[earlier], tick) { row = max(row, rows[earlier] + 1) }
    }

    rows.push(row)
  }

  last_row = rows.max() else 0
  List.filled_by(ticks.size, index => {
    tick = ticks[index]
    is_alone = ticks.count(other => are_close(other, tick)) == 1
    if is_alone { 0 } else { rows[index] * spacing - last_row * spacing / 2 }
  })
}

fn are_close(a: Tick, b: Tick) -> Bool { (a - b).abs() < spacing }

// How high a unit's lane has to be. That goes by the whole tune, so that the lanes keep still as it
// plays.
pub fn least_height(bars: [Bar], unit: Int) -> Int {
  reach = bars.flat_map(bar => dots(bar, unit)).map(dot => dot.drop.abs()).max() else 0
  2 * reach + spacing + 2
}
