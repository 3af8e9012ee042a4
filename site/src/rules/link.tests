test "a link gives back the setup that it was written from" (
  train: Train,
  track: Track,
  seat: Int,
) {
  chosen = Setup(train, track, seat)
  expect parse(write(chosen)) == chosen
}

test "a damaged link is refused" {
  expect parse(each("", "coast", "moon-1", "coast-x", "coast-1-", "coast-1-engine")) is none
  expect parse("coast-1-ore-ore-ore-ore-ore-ore") is none
  expect parse("coast-99999999999999999999") is none
}

expect parse("coast-999-ore")?.seat == 60
