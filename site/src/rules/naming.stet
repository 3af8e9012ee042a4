// Names a train's rhythm by the closest stored pattern. A loop has no first note of its own, so any
// axle may be the downbeat.
import ./bar { Bar, Tick, ticks_per_bar }
import ./patterns { Pattern }
import ./track { Track }
import ./train { Axle, Train }

// A pattern is too far off if it misses by more than a thirty-second of the bar.
pub const tolerance = ticks_per_bar / 32

// `downbeat` is the offset of the axle that plays the pattern's first note, and `miss` is in ticks.
pub data Fit { pattern: Pattern, downbeat: Size, miss: Int }

pub fn name_feel(train: Train, track: Track) -> Fit? {
  // The name is chosen from all the stored patterns, by all the train's axles.
  claim if result is some(fit) { is_true_fit(fit, patterns.stored, train.axles(), track) }
  claim is_unbeaten(result, patterns.stored, train.axles(), track)

  // In a tie the earlier pattern wins, and only then the downbeat that's nearer the nose.
  claim if result is some(fit) {
    has_earliest_pattern(fit, patterns.stored, train.axles(), track)
      and has_earliest_downbeat(fit, train.axles(), track)
  }

  // Every axle is near a note of the named pattern, and every note has an axle near it.
  claim if result is some(fit) { is_played_by(fit, train.axles(), track) }

  closest_fit(patterns.stored, train.axles(), track)
}

fn closest_fit(stored: [Pattern], axles: [Axle], track: Track) -> Fit? {
  claim if result is some(fit) { is_true_fit(fit, stored, axles, track) }
  claim is_unbeaten(result, stored, axles, track)
  claim if result is some(fit) {
    has_earliest_pattern(fit, stored, axles, track) and has_earliest_downbeat(fit, axles, track)
  }

  turns = axles.map(axle => ticks_of(axles, Bar { track, downbeat: axle.offset }))
  var best: Fit? = none
  for pattern in stored {
    for index, axle in axles {
      miss = distance(turns[index], pattern.notes)
      if miss < miss_to_beat(best) { best = Fit { pattern, downbeat: axle.offset, miss } }
    }
  }

  best
}

fn miss_to_beat(best: Fit?) -> Int { best?.miss else (tolerance + 1) }

fn ticks_of(axles: [Axle], bar: Bar) -> List<Tick> {
  claim result.size == axles.size
  claim every index, axle in axles { result[index] == bar.tick_of(axle.offset) }

  axles.map(axle => bar.tick_of(axle.offset))
}

// How far apart two rhythms are, which is the furthest that a note of either is from the other's.
fn distance(clacks: [Tick], notes: [Tick]) -> Int {
  claim 0 <= result <= ticks_per_bar

  // Every clack is that near to a note, and every note to a clack. They needn't pair off, so one
  // clack may stand for two notes, or several for one.
  claim every reach in 0..ticks_per_bar {
    (result <= reach) == (are_near(clacks, notes, reach) and are_near(notes, clacks, reach))
  }

  max(furthest_gap(clacks, notes), furthest_gap(notes, clacks))
}

fn furthest_gap(ticks: [Tick], others: [Tick]) -> Int {
  claim result <= ticks_per_bar
  claim every reach in 0..ticks_per_bar { (result <= reach) == are_near(ticks, others, reach) }

  var furthest = 0
  for tick in ticks { furthest = max(furthest, nearest_gap(tick, others)) }

  furthest
}

fn nearest_gap(tick: Tick, others: [Tick]) -> Int {
  claim result <= ticks_per_bar
  claim every reach in 0..ticks_per_bar { (result <= reach) == is_near(tick, others, reach) }

  var nearest = ticks_per_bar
  for other in others {
    // The bar repeats, so its end is next to its start.
    apart = (tick - other).abs()
    nearest = min(nearest, min(apart, ticks_per_bar - apart))
  }

  nearest
}

spec fn are_near(ticks: [Tick], others: [Tick], reach: Int) -> Bool {
  every tick in ticks { is_near(tick, others, reach) }
}

spec fn is_near(tick: Tick, others: [Tick], reach: Int) -> Bool {
  any other in others {
    (tick - other).floor_mod(ticks_per_bar) <= reach
      or (other - tick).floor_mod(ticks_per_bar) <= reach
  }
}

fn miss_of(pattern: Pattern, axles: [Axle], track: Track, downbeat: Size) -> Int {
  distance(ticks_of(axles, Bar { track, downbeat }), pattern.notes)
}

// Whether the fit is a true one, and is near enough.
spec fn is_true_fit(fit: Fit, stored: [Pattern], axles: [Axle], track: Track) -> Bool {
  stored.has(fit.pattern)
    and (any axle in axles { axle.offset == fit.downbeat })
    and fit.miss == miss_of(fit.pattern, axles, track, fit.downbeat)
    and fit.miss * 32 <= ticks_per_bar
}

// Whether nothing is closer than the fit, or if there's no fit, whether everything is too far off.
spec fn is_unbeaten(best: Fit?, stored: [Pattern], axles: [Axle], track: Track) -> Bool {
  every axle in axles {
    every pattern in stored {
      if best is some(fit) {
        miss_of(pattern, axles, track, axle.offset) >= fit.miss
      } else {
        miss_of(pattern, axles, track, axle.offset) * 32 > ticks_per_bar
      }
    }
  }
}

// Whether every pattern that's stored before the fit's is further off, from any downbeat.
spec fn has_earliest_pattern(fit: Fit, stored: [Pattern], axles: [Axle], track: Track) -> Bool {
  any place in 0..stored.size {
    stored[place] == fit.pattern and every earlier in 0..place {
      every axle in axles {
        miss_of(stored[earlier], axles, track, axle.offset) > fit.miss
      }
    }
  }
}

// Whether the fit's pattern is further off from every axle that's ahead of its downbeat.
spec fn has_earliest_downbeat(fit: Fit, axles: [Axle], track: Track) -> Bool {
  any place in 0..axles.size {
    axles[place].offset == fit.downbeat and every earlier in 0..place {
      miss_of(fit.pattern, axles, track, axles[earlier].offset) > fit.miss
    }
  }
}

spec fn is_played_by(fit: Fit, axles: [Axle], track: Track) -> Bool {
  clacks = ticks_of(axles, Bar { track, downbeat: fit.downbeat })
  reach = ticks_per_bar / 32
  are_near(clacks, fit.pattern.notes, reach) and are_near(fit.pattern.notes, clacks, reach)
}

// Two trains that clack out the same loop have the same name, wherever each one's bar is begun, and
// even if their rails differ.
pub proof fn same_loop_has_same_name(one: Train, one_bar: Bar, other: Train, other_bar: Bar) {
  require is_within(one.axles(), one_bar, other.axles(), other_bar)
  require is_within(other.axles(), other_bar, one.axles(), one_bar)
  claim name_feel(one, one_bar.track)?.pattern == name_feel(other, other_bar.track)?.pattern

  prove every pattern in patterns.stored {
    can_match(pattern, one.axles(), one_bar.track, other.axles(), other_bar.track)
      and can_match(pattern, other.axles(), other_bar.track, one.axles(), one_bar.track)
  } by {
    same_loop_has_same_misses(pattern, one.axles(), one_bar, other.axles(), other_bar)

    // With it both ways, each pattern is as close to one train as to the other, so the same one is
    // the earliest of the closest.
    same_loop_has_same_misses(pattern, other.axles(), other_bar, one.axles(), one_bar)
  }
}

// Whether one of the others clacks at each place in the bar where one of the axles does.
spec fn is_within(axles: [Axle], bar: Bar, others: [Axle], other_bar: Bar) -> Bool {
  every axle in axles {
    any other in others { bar.tick_of(axle.offset) == other_bar.tick_of(other.offset) }
  }
}

// Whether the others can miss the pattern by just as much as the axles do, from any downbeat.
spec fn can_match(
  pattern: Pattern,
  axles: [Axle],
  track: Track,
  others: [Axle],
  other_track: Track,
) -> Bool {
  every axle in axles {
    any other in others {
      miss_of(pattern, axles, track, axle.offset)
        == miss_of(pattern, others, other_track, other.offset)
    }
  }
}

proof fn same_loop_has_same_misses(
  pattern: Pattern,
  axles: [Axle],
  bar: Bar,
  others: [Axle],
  other_bar: Bar,
) {
  require is_within(axles, bar, others, other_bar), is_within(others, other_bar, axles, bar)
  claim can_match(pattern, axles, bar.track, others, other_bar.track)

  prove every axle in axles {
    every other in others {
      if bar.tick_of(axle.offset) == other_bar.tick_of(other.offset) {
        miss_of(pattern, axles, bar.track, axle.offset)
          == miss_of(pattern, others, other_bar.track, other.offset)
      }
    }
  } by {
    if bar.tick_of(axle.offset) == other_bar.tick_of(other.offset) {
      downbeat_turns_bar(axles, bar, axle.offset)
      downbeat_turns_bar(others, other_bar, other.offset)
      same_ticks_are_as_far(
        ticks_of(axles, Bar { ..bar, downbeat: axle.offset }),
        ticks_of(others, Bar { ..other_bar, downbeat: other.offset }),
        pattern.notes,
      )
    }
  }
}

// Another downbeat moves every clack round the bar by the same number of ticks.
proof fn downbeat_turns_bar(axles: [Axle], bar: Bar, downbeat: Size) {
  claim every axle in axles {
    Bar { ..bar, downbeat }.tick_of(axle.offset)
      == (bar.tick_of(axle.offset) - bar.tick_of(downbeat)).floor_mod(ticks_per_bar)
  }
}

proof fn same_ticks_are_as_far(ticks: [Tick], others: [Tick], notes: [Tick]) {
  require every tick in ticks { others.has(tick) }
  require every tick in others { ticks.has(tick) }
  claim distance(ticks, notes) == distance(others, notes)
}
