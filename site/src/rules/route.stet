// A route is sections of track that lie end to end. The last leads back to the first, making a lap.
// A place is in feet from the route's start, and may be in any lap, or before the first.
import ./track { Track }

pub const max_sections = 8
pub const max_rails = 8

pub type RailCount = Int where 1 <= it <= max_rails

pub data Section { track: Track, rails: RailCount }

pub data Route { sections: List<Section> } where 1 <= sections.size <= max_sections

// `joint` is the place in the lap where the rail begins.
pub data Rail { track: Track, joint: Size }

// A place that's this many feet past the joint of the rail with this index.
pub data Spot { index: Size, feet: Size }

// A track by itself, as the examples and old links have it.
pub fn plain(track: Track) -> Route { Route { sections: [Section { track, rails: 4 }] } }

fn Section.length(self) -> Int { @rails * @track.rail }

pub fn Route.lap(self) -> Int {
  claim result > 0

  @sections.sum(section => section.length())
}

pub fn Route.has_one_track(self) -> Bool {
  @sections.all(section => section.track == @sections[0].track)
}

// Every rail of the lap, in order.
pub fn Route.rails(self) -> List<Rail> {
  var rails = List<Rail>(), joint = 0
  for section in @sections {
    for _ in 0..section.rails {
      rails.push(Rail { track: section.track, joint })
      joint += section.track.rail
    }
  }

  rails
}

pub fn Route.locate(self, place: Int) -> Spot {
  claim result.index < @rails().size and result.feet < @rails()[result.index].track.rail
  claim @rails()[result.index].joint + result.feet == place.floor_mod(@lap())

  feet = place.floor_mod(@lap())
  rails = @rails()
  index = rails.find_last_where(rail => rail.joint <= feet) else panic("the first joint is at 0")
  Spot { index, feet: feet - rails[index].joint }
}

// Whether two rails meet at this place.
pub fn Route.has_joint_at(self, place: Int) -> Bool {
  claim result == @is_joint(place)

  var feet = place.floor_mod(@lap())
  for section in @sections {
    if feet < section.length() { return section.track.has_joint_at(feet) }
    feet -= section.length()
  }

  panic("the sections fill the lap")
}

// Every rail begins with a joint, and a section begins where all those that are before it end.
pub spec fn Route.is_joint(self, place: Int) -> Bool {
  any index, section in @sections {
    any rail in 0..section.rails {
      place.floor_mod(@lap())
        == @sections[..index].sum(earlier => earlier.length()) + rail * section.track.rail
    }
  }
}
