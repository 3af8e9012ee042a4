import ./patterns { Feel }
import ./stock { Car }

fn named(cars: List<Car>, track: Track) -> (Feel, Int)? {
  fit = try name_feel(Train { cars }, track)
  (fit.pattern.feel, fit.miss)
}

test "one car is enough for a straight beat, a shuffle or a gallop" {
  expect named([], :prairie) == (:march, 0)
  expect named([:tanker], :prairie) == (:straight, 0)
  expect named([:boxcar], :prairie) == (:shuffle, 0)
  expect named([:ore], :prairie) == (:gallop, 0)
}

test "the same train has another feel on other rails" {
  expect named([:boxcar], :quarry) == (:gallop, 0)
  expect named([:boxcar], :coast) == (:tresillo, 0)
  expect named([:boxcar], :summit) is none
}

test "a miss of a thirty-second of the bar is named, and one of a tick more isn't" {
  // The engine's clacks are at ticks 0 and 288.
  clacks = Train {}.offsets()
  near = Pattern { feel: :march, text: "", notes: [0, 306] }
  far = Pattern { feel: :march, text: "", notes: [0, 307] }
  expect closest_fit([near], clacks, :prairie)?.miss == 18
  expect closest_fit([far], clacks, :prairie) is none
}

test "the closer pattern wins wherever it's stored, and the earlier one wins a tie" {
  clacks = Train {}.offsets()
  loose = Pattern { feel: :waltz, text: "", notes: [0, 298] }
  tight = Pattern { feel: :march, text: "", notes: [0, 290] }
  twin = Pattern { ..tight, feel: :jig }
  expect closest_fit([loose, tight, twin], clacks, :prairie)?.pattern == tight
  expect closest_fit([twin, tight, loose], clacks, :prairie)?.pattern == twin
  expect closest_fit([], clacks, :prairie) is none
}

test "distance counts stray clacks and missing notes, and reaches over the bar line" {
  expect distance([0, 100], [0]) == 100
  expect distance([0], [0, 100]) == 100
  expect distance([0, 570], [0]) == 6
}

test "no two stored patterns are the same rhythm begun at different notes" {
  for index, pattern in patterns.stored {
    for start in pattern.notes {
      turned = pattern.notes.map(note => Tick((note - start).floor_mod(ticks_per_bar)))
      for other in patterns.stored[..index] { expect distance(turned, other.notes) > 0 }
    }
  }
}

fn named_bar(track: Track, cars: List<Car>) -> Text {
  fit = name_feel(Train { cars }, track) else return "no name"
  "{fit.pattern.feel.label}: {fit.pattern.text}"
}

// A train for each stored bar, found by a separate program that tried them all. No train is
// closest to Swing's "x.. x.x" or "x.. x.x x..", or to Habanera's "x..x x.x.".
test named_bar {
  :prairie, [:tanker]                             => "Straight: xx xx"
  :coast, [:tanker, :coach]                       => "Straight: xx xx xx xx"
  :prairie, [:boxcar]                             => "Shuffle: x.x x.x"
  :forest, []                                     => "Shuffle: x.x"
  :forest, [:tanker, :tanker]                     => "Shuffle: x.x x.x x.x"
  :prairie, [:tanker, :tanker, :boxcar]           => "Shuffle: x.x x.x x.x x.x"
  :coast, [:caboose, :boxcar]                     => "Gallop: x.xx x.xx"
  :quarry, [:boxcar]                              => "Gallop: x.xx"
  :summit, [:diner, :coach, :hopper, :ore, :logs] => "Gallop: x.xx x.xx x.xx"
  :coast, [:diner, :coach, :ore]                  => "Gallop: x.xx x.xx x.xx x.xx"
  :prairie, []                                    => "March: x. x."
  :summit, [:ore]                                 => "Waltz: x. xx x."
  :forest, [:tanker]                              => "Waltz: x. x. x."
  :prairie, [:logs]                               => "Heartbeat: x..x x..x"
  :quarry, []                                     => "Heartbeat: x..x"
  :quarry, [:logs, :boxcar]                       => "Heartbeat: x..x x..x x..x"
  :quarry, [:coach, :boxcar]                      => "Heartbeat: x..x x..x x..x x..x"
  :prairie, [:boxcar, :boxcar]                    => "Triplets: xxx xxx"
  :forest, [:diner, :hopper]                      => "Triplets: xxx xxx xxx"
  :forest, [:coach, :diner, :diner]               => "Triplets: xxx xxx xxx xxx"
  :summit, [:tanker]                              => "Jig: xxx x.x"
  :forest, [:boxcar, :diner]                      => "Jig: xxx x.x x.x"
  :forest, [:hopper, :diner]                      => "Jig: xxx xxx x.x"
  :prairie, [:tanker, :tanker, :hopper]           => "Jig: xxx x.x xxx x.x"
  :summit, [:tanker, :tanker, :tanker]            => "Jig: xxx xxx xxx x.x"
  :prairie, [:tanker, :hopper]                    => "Swing: x.. x.x x.. x.x"
  :summit, [:hopper]                              => "Swing: x.. x.x x.x"
  :quarry, [:tanker, :diner]                      => "Polka: xxxx xxx."
  :quarry, [:diner]                               => "Polka: xxxx x.x."
  :coast, []                                      => "Charleston: x. .x .. .."
  :quarry, [:caboose, :ore]                       => "Cha-cha: x. x. xx x."
  :coast, [:tanker, :coach, :ore]                 => "Cha-cha: x.x. xxx. x.x. xxx."
  :coast, [:boxcar]                               => "Tresillo: x..x ..x."
  :prairie, [:boxcar, :logs]                      => "Tresillo: x..x ..x. x..x ..x."
  :coast, [:hopper]                               => "Cinquillo: x.xx .xx."
  :coast, [:tanker, :coach, :tanker]              => "Cinquillo: x.xx .xx. x.xx .xx."
  :prairie, [:boxcar, :logs, :boxcar]             => "Habanera: x..x x.x. x..x x.x."
  :coast, [:tanker, :boxcar, :logs]               => "Son clave: x..x ..x. ..x. x..."
}

// A slow model of the rule in README.md, which works from the patterns' text. It measures in parts
// of the bar that are finer than the code's ticks.
const parts = 576_000

data Candidate { miss: Int, downbeat: Int, feel: Feel, text: Text }

// `offsets` has each clack's place in feet, in the order in which they win a tie.
fn model_name(offsets: [Int], rail: Int) -> Candidate? {
  var candidates = List<Candidate>()
  for feel in Feel.all {
    for text in feel.bars {
      notes = model_notes(text)
      for downbeat in offsets {
        clacks = offsets.map(offset => (offset - downbeat) * parts / rail)
        miss = max(model_miss(clacks, notes), model_miss(notes, clacks))
        candidates.push(Candidate { miss, downbeat, feel, text })
      }
    }
  }

  // The sort is stable, which breaks the ties.
  candidates.filter(it => it.miss <= parts / 32).sorted_by(it => it.miss).first()
}

fn model_notes(text: Str) -> List<Int> {
  steps = text.bytes.filter(mark => mark != ' ')
  places = List.filled_by(steps.size, step => Int(step))
  places.filter(step => steps[step] == 'x').map(step => step * parts / steps.size)
}

fn model_miss(places: [Int], others: [Int]) -> Int {
  places.map(place => others.map(other => model_gap(place, other)).min() else parts).max() else 0
}

fn model_gap(a: Int, b: Int) -> Int { min((a - b).floor_mod(parts), (b - a).floor_mod(parts)) }

pub fn expect_named_as_in_model(name: Fit?, offsets: [Int], rail: Int) {
  found = name.map(fit => Candidate {
    miss: fit.miss * parts / ticks_per_bar,
    downbeat: fit.downbeat_foot,
    feel: fit.pattern.feel,
    text: fit.pattern.text,
  })

  expect found == model_name(offsets, rail)
}

fn expect_model_agrees(train: Train, track: Track) {
  offsets = train.axles().map(axle => Int(axle.offset))
  expect_named_as_in_model(name_feel(train, track), offsets, track.rail)
}

test "every train of up to two cars is named as the model names it" {
  track = each(Track.all)
  expect_model_agrees(Train {}, track)
  for first in stock.cars {
    expect_model_agrees(Train { cars: [first] }, track)
    for second in stock.cars { expect_model_agrees(Train { cars: [first, second] }, track) }
  }
}

test "any train is named as the model names it" (train: Train, track: Track) {
  set_time_limit(120s)
  expect_model_agrees(train, track)
}
