// The tracks. Each is laid with rails of one length, in feet, and one rail makes one bar of music.

pub table Track | label: Str | rail: Int {
  quarry        | "Quarry"   | 32
  forest        | "Forest"   | 36
  prairie       | "Prairie"  | 48
  coast         | "Coast"    | 64
  summit        | "Summit"   | 72
}

pub const longest_rail = Track.all.map(track => track.rail).max() else 0

// Whether two rails meet at this many feet along a section.
pub fn Track.has_joint_at(self, place: Int) -> Bool { place % @rail == 0 }
