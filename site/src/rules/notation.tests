import ./grid { ticks_per_bar }
import ./patterns

fn values(text: Str) -> List<Value> { read_beat(text).notes.map(note => note.value) }

test "notes and rests fill their beat" {
  expect values("x.xx") == [:eighth, :sixteenth, :sixteenth]
  expect values("x..x") == [:dotted_eighth, :sixteenth]
  expect values("x.x") == [:quarter, :eighth]
  expect values(".xx.") == [:sixteenth, :eighth]
  expect beats("x. .x ..").map(beat => beat.rest) == [none, :eighth, :quarter]
  expect beats(".xx. ..x.").map(beat => beat.rest) == [:sixteenth, :eighth]
}

test "a beat in three is a triplet unless it's just one note" {
  expect beats("x.. x.x xxx").map(beat => beat.is_triplet()) == [false, true, true]
}

test "sixteenths get a second beam, and a quarter gets none" {
  expect read_beat("x.x").beams().is_empty()
  expect read_beat("x.xx").beams() == [
    Beam { level: 0, from: 0.0, to: 2.0 },
    Beam { level: 0, from: 2.0, to: 3.0 },
    Beam { level: 1, from: 2.0, to: 3.0 },
  ]
  expect read_beat("x..x").beams().last() == Beam { level: 1, from: 2.6, to: 3.0 }
  expect read_beat(".xx.").beams().last() == Beam { level: 1, from: 1.0, to: 1.4 }
}

// How long a value lasts, in twelfths of a beat. Three eighths fill a triplet.
table twelfths(value: Value, is_triplet: Bool) -> Int {
  :quarter       | true => 8
  :eighth        | true => 4
  :quarter       | _    => 12
  :dotted_eighth | _    => 9
  :eighth        | _    => 6
  :sixteenth     | _    => 3
}

test "a drummer who reads the written values plays each stored pattern" {
  for pattern in patterns.stored {
    written = beats(pattern.text)
    var time = 0, played = List<Int>()
    for beat in written {
      if beat.rest is some(rest) { time += twelfths(rest, beat.is_triplet()) }
      for note in beat.notes {
        played.push(time)
        time += twelfths(note.value, beat.is_triplet())
      }
    }

    expect time == 12 * written.size
    expect played.map(start => start * ticks_per_bar / time) == pattern.notes.map(note => Int(note))
  }
}
