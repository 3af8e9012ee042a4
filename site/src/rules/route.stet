// A route is sections of track that lie end to end. The last leads back to the first, making a lap.
// A place is in feet from the route's start, and may be in any lap, or before the first.
import ./track { Track }

pub const max_sections = 8
pub const max_rails = 8

pub type RailCount = Int where 1 <= it <= max_rails

pub data Section { track: Track, rails: RailCount }

pub data Route { sections: List<Section> } where 1 <= sections.size <= max_sections

// `joint` is the place in the lap where the rail begins.
pub data Rail { track: Track, joint: Size }

// A place that's this many feet past the joint of the rail with this index.
pub data Spot { index: Size, feet: Size }

// A track by itself, which is an example's route. A link writes it as just the track's name.
pub fn plain(track: Track) -> Route { Route { sections: [Section { track, rails: 4 }] } }

fn Section.length(self) -> Int { @rails * @track.rail }

spec fn Rail.end(self) -> Int { @joint + @track.rail }

pub fn Route.lap(self) -> Int {
  claim result > 0

  @sections.sum(section => section.length())
}

pub fn Route.has_one_track(self) -> Bool {
  @sections.all(section => section.track == @sections[0].track)
}

// Every rail of the lap, in order.
pub fn Route.rails(self) -> List<Rail> {
  // Each section has its own number of rails, of its own track.
  claim result.size == @rails_before(@sections.size)
  claim every index, section in @sections {
    every number in @rails_before(index)..@rails_before(index) + section.rails {
      number < result.size and result[number].track == section.track
    }
  }

  // They lie end to end and fill the lap, and each has a joint at its beginning and nowhere else.
  claim result.size > 0 and lie_end_to_end(result, @lap())
  claim every rail in result { @has_one_joint(rail) }
  claim every rail in result { rail.end() <= @lap() and @is_joint(rail.joint) }

  var rails = List<Rail>(), joint = 0
  for index, section in @sections {
    invariant joint == @start_of(index) and rails.size == @rails_before(index)
    invariant every rail in rails { @has_one_joint(rail) }

    spec before = rails
    for laid in 0..section.rails {
      invariant joint == @start_of(index) + laid * section.track.rail
      invariant rails.size == before.size + laid and rails[..before.size] == before
      invariant every number in before.size..rails.size { rails[number].track == section.track }
      invariant lie_end_to_end(rails, joint)

      proof rail_has_one_joint(self, index, laid)
      rails.push(Rail { track: section.track, joint })
      joint += section.track.rail
    }
  }

  rails
}

pub fn Route.locate(self, place: Int) -> Spot {
  claim result.index < @rails().size and result.feet < @rails()[result.index].track.rail
  claim @rails()[result.index].joint + result.feet == place.floor_mod(@lap())
  claim (result.feet == 0) == @is_joint(place)

  feet = place.floor_mod(@lap())
  rails = @rails()
  index = rails.find_last_where(rail => rail.joint <= feet) else panic("the first joint is at 0")
  Spot { index, feet: feet - rails[index].joint }
}

// Whether two rails meet at this place.
pub fn Route.has_joint_at(self, place: Int) -> Bool {
  claim result == @is_joint(place)

  var feet = place.floor_mod(@lap())
  for index, section in @sections {
    if feet < section.length() {
      proof section_has_its_own_joints(self, index, feet)
      return section.track.has_joint_at(feet)
    }

    feet -= section.length()
  }

  panic("the sections fill the lap")
}

// Every lap has the joints of the first.
pub spec fn Route.is_joint(self, place: Int) -> Bool { @begins_a_rail(place.floor_mod(@lap())) }

spec fn Route.begins_a_rail(self, feet: Int) -> Bool {
  any index, section in @sections {
    any laid in 0..section.rails { feet == @start_of(index) + laid * section.track.rail }
  }
}

// A section begins where all those that are before it end.
spec fn Route.start_of(self, index: Int) -> Int {
  if not 0 <= index <= @sections.size { return 0 }
  @sections[..index].sum(section => section.length())
}

spec fn Route.rails_before(self, index: Int) -> Int {
  if not 0 <= index <= @sections.size { return 0 }
  @sections[..index].sum(section => section.rails)
}

spec fn lie_end_to_end(rails: [Rail], end: Int) -> Bool {
  if rails.is_empty() { return end == 0 }
  rails[0].joint == 0
    and rails[rails.size - 1].end() == end
    and every index in 1..rails.size { rails[index].joint == rails[index - 1].end() }
}

spec fn Route.has_one_joint(self, rail: Rail) -> Bool {
  every feet in rail.joint..rail.end() { @begins_a_rail(feet) == (feet == rail.joint) }
}

proof fn rail_has_one_joint(route: Route, index: Size, laid: Size) {
  require index < route.sections.size, laid < route.sections[index].rails

  spec length = route.sections[index].track.rail
  spec joint = route.start_of(index) + laid * length
  claim every feet in joint..joint + length { route.begins_a_rail(feet) == (feet == joint) }

  // The whole rail is in its section, where joints are a rail apart.
  prove every feet in joint..joint + length { route.begins_a_rail(feet) == (feet == joint) } by {
    section_has_its_own_joints(route, index, feet - route.start_of(index))
  }
}

proof fn section_has_its_own_joints(route: Route, index: Size, feet: Int) {
  require index < route.sections.size, 0 <= feet < route.sections[index].length()

  spec section = route.sections[index]
  claim route.begins_a_rail(route.start_of(index) + feet) == (feet % section.track.rail == 0)

  // The sections before it end by its start, and those after it begin at its end or later.
  prove every other in 0..index {
    route.start_of(other) + route.sections[other].length() <= route.start_of(index)
  }

  prove every other in index + 1..route.sections.size {
    route.start_of(index) + section.length() <= route.start_of(other)
  }

  spec laid = feet / section.track.rail
  prove (feet % section.track.rail == 0) == (feet == laid * section.track.rail)
}
