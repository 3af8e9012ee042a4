fn values(text: Str) -> List<Value> { read_beat(text).notes.map(note => note.value) }

test "notes and rests fill their beat" {
  expect values("x.xx") == [:eighth, :sixteenth, :sixteenth]
  expect values("x..x") == [:dotted_eighth, :sixteenth]
  expect values("x.x") == [:quarter, :eighth]
  expect values(".xx.") == [:sixteenth, :eighth]
  expect beats("x. .x ..").map(beat => beat.rest) == [none, :eighth, :quarter]
  expect beats(".xx. ..x.").map(beat => beat.rest) == [:sixteenth, :eighth]
}

test "a beat in three is a triplet unless it's just one note" {
  expect beats("x.. x.x xxx").map(beat => beat.is_triplet()) == [false, true, true]
}

test "sixteenths get a second beam, and a quarter gets none" {
  expect read_beat("x.x").beams().is_empty()
  expect read_beat("x.xx").beams() == [
    Beam { level: 0, from: 0.0, to: 2.0 },
    Beam { level: 0, from: 2.0, to: 3.0 },
    Beam { level: 1, from: 2.0, to: 3.0 },
  ]
  expect read_beat("x..x").beams().last() == Beam { level: 1, from: 2.6, to: 3.0 }
  expect read_beat(".xx.").beams().last() == Beam { level: 1, from: 1.0, to: 1.4 }
}
