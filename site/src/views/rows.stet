// Rows for a list that the player puts in order. Two items may be just alike, so each row has a tag
// that moves with it, and the focus stays with the tag.

pub data Row<T> { index: Size, item: T, tag: Int }
pub data Move { from: Size, to: Size }

// The list never has more than `most` items, and `on.move` has to move the item itself. When one is
// removed the tags stay in their places, so the next item takes over its row, unless that's
// retired.
pub helper tagged_list<T: Copy + Owned>(items: [T], most: Size, on.move: Move) {
  // Those that aren't in use come last.
  var tags = List.filled_by(most, index => Int(index))

  pub live rows =
    List.filled_by(items.size, index => Row { index, item: items[index], tag: @tags[index] })

  pub fn move(from: Size, to: Size) {
    move_tag(from, to)
    on.move(Move { from, to })
  }

  // Has a row go with the item that's about to be removed.
  pub fn retire(index: Size) { move_tag(index, most - 1) }

  fn move_tag(from: Size, to: Size) {
    tag = @tags.remove(from)
    @tags.insert(to, tag)
  }
}
