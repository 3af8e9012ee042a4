// A setup as it's written in a link, such as "prairie4.coast2-20-boxcar-tanker". That's the route,
// the seat and then the cars. A lone section of four rails is written as just its track.
import ./route { RailCount, Route, Section, max_sections }
import ./setup { Setup }
import ./stock { Car, Vehicle }
import ./track { Track }
import ./train { Train, max_cars }

pub fn write(chosen: Setup) -> Text {
  var text = "{write_route(chosen.route)}-{chosen.seat}"
  for car in chosen.train.cars { text.add("-{car.name}") }

  text
}

pub fn parse(text: Str) -> Setup? {
  words = text.split('-').list()
  if not 2 <= words.size <= 2 + max_cars { return none }

  var cars = List<Car>()
  for word in words[2..] { cars.push(try Car.of(try Vehicle.from_name(word))) }

  Setup(Train { cars }, try parse_route(words[0]), try words[1].to_int())
}

fn write_route(laid: Route) -> Text {
  track = laid.sections[0].track
  if laid == route.plain(track) { return track.name }
  laid.sections.map(section => "{section.track.name}{section.rails}").join(".")
}

fn parse_route(text: Str) -> Route? {
  if Track.from_name(text) is some(track) { return route.plain(track) }
  words = text.split('.').list()
  if not 1 <= words.size <= max_sections { return none }

  var sections = List<Section>()
  for word in words { sections.push(try parse_section(word)) }

  Route { sections }
}

fn parse_section(word: Str) -> Section? {
  track = try Track.all.first_where(track => word.starts_with(track.name))
  digit = try word.strip_prefix(track.name)
  if digit.size != 1 { return none }
  Section { track, rails: try RailCount.of(try digit.to_int()) }
}
