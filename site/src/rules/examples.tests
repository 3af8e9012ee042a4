import ./naming

test "every feel can be played, and its example plays the bar that the book shows" {
  feel = each(Feel.all)
  chosen = example(feel)
  expect naming.name_feel(chosen.train, chosen.track)?.pattern.text == feel.bars[0]
}
