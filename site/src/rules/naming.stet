// Names a bar's rhythm by the closest stored pattern. A loop has no first note of its own, so any
// clack may be the downbeat. Here a clack is how many feet the train has gone when it sounds, from
// any one starting place.
import ./grid { Grid, Tick, ticks_per_bar }
import ./patterns { Pattern }
import ./track { Track }
import ./train { Train }

// A pattern is too far off if it misses by more than a thirty-second of the bar.
pub const tolerance = ticks_per_bar / 32

// The clack at `downbeat_foot` plays the pattern's first note, and `miss` is in ticks.
pub data Fit { pattern: Pattern, downbeat_foot: Size, miss: Int }

// The name on a route that has no other track. There each axle clacks once in every bar, as it
// meets the joint that the nose met `offset` feet before.
pub fn name_feel(train: Train, track: Track) -> Fit? {
  // The name is chosen by all the train's axles, and a tie goes to the one that's nearer the nose.
  claim is_named(result, train.offsets(), track)

  name_clacks(train.offsets(), track)
}

pub fn name_clacks(clacks: [Size], track: Track) -> Fit? {
  claim is_named(result, clacks, track)

  closest_fit(patterns.stored, clacks, track)
}

pub spec fn is_named(best: Fit?, clacks: [Size], track: Track) -> Bool {
  // The name is the closest of all the stored patterns, if that's near enough.
  is_unbeaten(best, patterns.stored, clacks, track)
    and if best is some(fit) {
      is_true_fit(fit, patterns.stored, clacks, track)
        // In a tie the earlier pattern wins, and only then the downbeat that's listed first.
        and has_earliest_pattern(fit, patterns.stored, clacks, track)
        and has_earliest_downbeat(fit, clacks, track)
        // Every clack is near a note of the named pattern, and every note has a clack near it.
        and is_played_by(fit, clacks, track)
    }
}

fn closest_fit(stored: [Pattern], clacks: [Size], track: Track) -> Fit? {
  claim if result is some(fit) { is_true_fit(fit, stored, clacks, track) }
  claim is_unbeaten(result, stored, clacks, track)
  claim if result is some(fit) {
    has_earliest_pattern(fit, stored, clacks, track) and has_earliest_downbeat(fit, clacks, track)
  }

  turns = clacks.map(downbeat_foot => ticks_of(clacks, Grid { track, downbeat_foot }))
  var best: Fit? = none
  for pattern in stored {
    for index, downbeat_foot in clacks {
      miss = distance_under(miss_to_beat(best), turns[index], pattern.notes)
      if miss < miss_to_beat(best) { best = Fit { pattern, downbeat_foot, miss } }
    }
  }

  best
}

fn miss_to_beat(best: Fit?) -> Int { best?.miss else (tolerance + 1) }

fn ticks_of(clacks: [Size], grid: Grid) -> List<Tick> {
  claim result.size == clacks.size
  claim every index, clack in clacks { result[index] == grid.tick_of(clack) }

  clacks.map(clack => grid.tick_of(clack))
}

// The distance, or the limit if that's less. One stray clack rules most patterns out, which keeps a
// long tune quick to name.
fn distance_under(limit: Int, clacks: [Tick], notes: [Tick]) -> Int {
  claim result == min(distance(clacks, notes), limit)

  if clacks.any(clack => nearest_gap(clack, notes) >= limit) { return limit }
  min(distance(clacks, notes), limit)
}

// How far apart two rhythms are, which is the furthest that a note of either is from the other's.
fn distance(clacks: [Tick], notes: [Tick]) -> Int {
  claim 0 <= result <= ticks_per_bar

  // Every clack is that near to a note, and every note to a clack. They needn't pair off, so one
  // clack may stand for two notes, or several for one.
  claim every reach in 0..ticks_per_bar {
    (result <= reach) == (are_near(clacks, notes, reach) and are_near(notes, clacks, reach))
  }

  max(furthest_gap(clacks, notes), furthest_gap(notes, clacks))
}

fn furthest_gap(ticks: [Tick], others: [Tick]) -> Int {
  claim result <= ticks_per_bar
  claim every reach in 0..ticks_per_bar { (result <= reach) == are_near(ticks, others, reach) }

  var furthest = 0
  for tick in ticks { furthest = max(furthest, nearest_gap(tick, others)) }

  furthest
}

fn nearest_gap(tick: Tick, others: [Tick]) -> Int {
  claim result <= ticks_per_bar
  claim every reach in 0..ticks_per_bar { (result <= reach) == is_near(tick, others, reach) }

  var nearest = ticks_per_bar
  for other in others {
    // The bar repeats, so its end is next to its start.
    apart = (tick - other).abs()
    nearest = min(nearest, min(apart, ticks_per_bar - apart))
  }

  nearest
}

spec fn are_near(ticks: [Tick], others: [Tick], reach: Int) -> Bool {
  every tick in ticks { is_near(tick, others, reach) }
}

spec fn is_near(tick: Tick, others: [Tick], reach: Int) -> Bool {
  any other in others {
    (tick - other).floor_mod(ticks_per_bar) <= reach
      or (other - tick).floor_mod(ticks_per_bar) <= reach
  }
}

fn miss_of(pattern: Pattern, clacks: [Size], track: Track, downbeat_foot: Size) -> Int {
  distance(ticks_of(clacks, Grid { track, downbeat_foot }), pattern.notes)
}

// Whether the fit is a true one, and is near enough.
spec fn is_true_fit(fit: Fit, stored: [Pattern], clacks: [Size], track: Track) -> Bool {
  stored.has(fit.pattern)
    and (any clack in clacks { clack == fit.downbeat_foot })
    and fit.miss == miss_of(fit.pattern, clacks, track, fit.downbeat_foot)
    and fit.miss * 32 <= ticks_per_bar
}

// Whether nothing is closer than the fit, or if there's no fit, whether everything is too far off.
spec fn is_unbeaten(best: Fit?, stored: [Pattern], clacks: [Size], track: Track) -> Bool {
  every clack in clacks {
    every pattern in stored {
      if best is some(fit) {
        miss_of(pattern, clacks, track, clack) >= fit.miss
      } else {
        miss_of(pattern, clacks, track, clack) * 32 > ticks_per_bar
      }
    }
  }
}

// Whether every pattern that's stored before the fit's is further off, from any downbeat.
spec fn has_earliest_pattern(fit: Fit, stored: [Pattern], clacks: [Size], track: Track) -> Bool {
  any place in 0..stored.size {
    stored[place] == fit.pattern and every earlier in 0..place {
      every clack in clacks { miss_of(stored[earlier], clacks, track, clack) > fit.miss }
    }
  }
}

// Whether the fit's pattern is further off from every clack that's listed before its downbeat.
spec fn has_earliest_downbeat(fit: Fit, clacks: [Size], track: Track) -> Bool {
  any place in 0..clacks.size {
    clacks[place] == fit.downbeat_foot and every earlier in 0..place {
      miss_of(fit.pattern, clacks, track, clacks[earlier]) > fit.miss
    }
  }
}

spec fn is_played_by(fit: Fit, clacks: [Size], track: Track) -> Bool {
  ticks = ticks_of(clacks, Grid { track, downbeat_foot: fit.downbeat_foot })
  reach = ticks_per_bar / 32
  are_near(ticks, fit.pattern.notes, reach) and are_near(fit.pattern.notes, ticks, reach)
}

// Two trains that clack out the same loop have the same name, wherever each one's bar is begun, and
// even if their rails differ.
pub proof fn same_loop_has_same_name(one: Train, one_grid: Grid, other: Train, other_grid: Grid) {
  require is_within(one.offsets(), one_grid, other.offsets(), other_grid)
  require is_within(other.offsets(), other_grid, one.offsets(), one_grid)
  claim name_feel(one, one_grid.track)?.pattern == name_feel(other, other_grid.track)?.pattern

  prove every pattern in patterns.stored {
    can_match(pattern, one.offsets(), one_grid.track, other.offsets(), other_grid.track)
      and can_match(pattern, other.offsets(), other_grid.track, one.offsets(), one_grid.track)
  } by {
    same_loop_has_same_misses(pattern, one.offsets(), one_grid, other.offsets(), other_grid)

    // With it both ways, each pattern is as close to one train as to the other, so the same one is
    // the earliest of the closest.
    same_loop_has_same_misses(pattern, other.offsets(), other_grid, one.offsets(), one_grid)
  }

  spec name = name_feel(one, one_grid.track)
  spec other_name = name_feel(other, other_grid.track)
  prove name?.miss == other_name?.miss
}

// Whether one of the others is at each place in the bar where one of the clacks is.
spec fn is_within(clacks: [Size], grid: Grid, others: [Size], other_grid: Grid) -> Bool {
  every clack in clacks {
    any other in others { grid.tick_of(clack) == other_grid.tick_of(other) }
  }
}

// Whether the others can miss the pattern by just as much as the clacks do, from any downbeat.
spec fn can_match(
  pattern: Pattern,
  clacks: [Size],
  track: Track,
  others: [Size],
  other_track: Track,
) -> Bool {
  every clack in clacks {
    any other in others {
      miss_of(pattern, clacks, track, clack) == miss_of(pattern, others, other_track, other)
    }
  }
}

proof fn same_loop_has_same_misses(
  pattern: Pattern,
  clacks: [Size],
  grid: Grid,
  others: [Size],
  other_grid: Grid,
) {
  require is_within(clacks, grid, others, other_grid), is_within(others, other_grid, clacks, grid)
  claim can_match(pattern, clacks, grid.track, others, other_grid.track)

  prove every clack in clacks {
    every other in others {
      if grid.tick_of(clack) == other_grid.tick_of(other) {
        miss_of(pattern, clacks, grid.track, clack)
          == miss_of(pattern, others, other_grid.track, other)
      }
    }
  } by {
    if grid.tick_of(clack) == other_grid.tick_of(other) {
      downbeat_turns_grid(clacks, grid, clack)
      downbeat_turns_grid(others, other_grid, other)
      same_ticks_are_as_far(
        ticks_of(clacks, Grid { ..grid, downbeat_foot: clack }),
        ticks_of(others, Grid { ..other_grid, downbeat_foot: other }),
        pattern.notes,
      )
    }
  }
}

// Another downbeat moves every clack round the bar by the same number of ticks.
proof fn downbeat_turns_grid(clacks: [Size], grid: Grid, downbeat_foot: Size) {
  claim every clack in clacks {
    Grid { ..grid, downbeat_foot }.tick_of(clack)
      == (grid.tick_of(clack) - grid.tick_of(downbeat_foot)).floor_mod(ticks_per_bar)
  }
}

proof fn same_ticks_are_as_far(ticks: [Tick], others: [Tick], notes: [Tick]) {
  require every tick in ticks { others.has(tick) }
  require every tick in others { ticks.has(tick) }
  claim distance(ticks, notes) == distance(others, notes)
}
