import ./naming

test "every feel can be played, and its example plays the bar that the book shows" {
  feel = each(Feel.all)
  chosen = example(feel)
  track = chosen.route.sections[0].track
  expect chosen.route == route.plain(track)
  expect naming.name_feel(chosen.train, track)?.pattern.text == feel.bars[0]
}
