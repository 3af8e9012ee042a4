// A setup as it's written in a link, such as "prairie-20-boxcar-tanker". That's the track, the seat
// and then the cars.
import ./setup { Setup }
import ./stock { Car, Vehicle }
import ./track { Track }
import ./train { Train, max_cars }

pub fn write(chosen: Setup) -> Text {
  var text = "{chosen.track.name}-{chosen.seat}"
  for car in chosen.train.cars { text.add("-{car.name}") }

  text
}

pub fn parse(text: Str) -> Setup? {
  words = text.split('-').list()
  if not 2 <= words.size <= 2 + max_cars { return none }

  var cars = List<Car>()
  for word in words[2..] { cars.push(try Car.of(try Vehicle.from_name(word))) }

  Setup(Train { cars }, try Track.from_name(words[0]), try words[1].to_int())
}
