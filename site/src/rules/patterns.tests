expect parse(:shuffle, "x.x x.x").notes == [0, 192, 288, 480]

test "every pattern starts on a note, and has equal beats whose steps fall on whole ticks" {
  for pattern in stored {
    beats = pattern.text.split(' ').list()
    steps = beats[0].size
    expect pattern.notes.first() == 0
    expect 2 <= steps <= 4 and beats.all(beat => beat.size == steps)
    expect ticks_per_bar % (beats.size * steps) == 0
  }
}
