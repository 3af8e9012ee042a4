test "a link gives back the setup that it was written from" (train: Train, laid: Route, seat: Int) {
  chosen = Setup(train, laid, seat)
  expect parse(write(chosen)) == chosen
}

test "a damaged link is refused" {
  expect parse(each("", "coast", "moon-1", "coast-x", "coast-1-", "coast-1-engine")) is none
  expect parse("coast-1-ore-ore-ore-ore-ore-ore") is none
  expect parse("coast-99999999999999999999") is none
}

expect parse("coast-999-ore")?.seat == 60

fn rewritten(text: Str) -> Text { write(parse(text) else return "damaged") }

test rewritten {
  "prairie-20-boxcar"           => "prairie-20-boxcar"
  "prairie4-20-boxcar"          => "prairie-20-boxcar"
  "prairie5-20-boxcar"          => "prairie5-20-boxcar"
  "prairie4.prairie4-20-boxcar" => "prairie4.prairie4-20-boxcar"
  "coast8.summit1-7"            => "coast8.summit1-7"
}

test "a route that's malformed or outside the limits is a damaged link" {
  text = each(
    "prairie0",
    "prairie9",
    "prairie4.",
    "prairie.coast4",
    "prairie4.moon2",
    "prairie4.coast",
    ".prairie4",
    "prairie4..coast4",
    "prairie04",
    "prairie+4",
    "prairie44",
    "prairie4coast4",
    "prairie٤",
    "prairies4",
    "4",
    ".",
    "",
  )
  expect parse("{text}-20-boxcar") is none
}

test "eight sections are read, and nine aren't" {
  expect parse("{"coast1.".repeat(7)}coast1-20")?.route.sections.size == 8
  expect parse("{"coast1.".repeat(8)}coast1-20") is none
}
