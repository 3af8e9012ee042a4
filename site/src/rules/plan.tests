fn three(selected: Size) -> Plan {
  sections = [Track.quarry, Track.forest, Track.coast].map(track => Section { track, rails: 2 })
  Plan { route: Route { sections }, selected }
}

// The selected section has a star.
fn shown(plan: Plan) -> Text {
  var words = plan.route.sections.map(section => "{section.track.name}{section.rails}")
  words[plan.selected].add("*")
  words.join(" ")
}

test "the track and the rails are set on the selected section" {
  expect shown(three(1).with_track(:summit)) == "quarry2 summit2* coast2"
  expect shown(three(2).with_rails(8)) == "quarry2 forest2 coast8*"
}

expect shown(three(1).with_copy()) == "quarry2 forest2 forest2* coast2"

test "removing the selected section selects the next, or else the last" {
  expect shown(three(1).without(0)) == "forest2* coast2"
  expect shown(three(1).without(1)) == "quarry2 coast2*"
  expect shown(three(1).without(2)) == "quarry2 forest2*"
  expect shown(three(2).without(2)) == "quarry2 forest2*"
}

test "the selection stays with its section through a move" {
  expect shown(three(0).moved(0, 2)) == "forest2 coast2 quarry2*"
  expect shown(three(2).moved(0, 2)) == "forest2 coast2* quarry2"
  expect shown(three(0).moved(2, 0)) == "coast2 quarry2* forest2"
  expect shown(three(2).moved(1, 0)) == "forest2 quarry2 coast2*"
}
