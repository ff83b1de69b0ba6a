// Slides cards up or down after a change. The changed card and those that are read after it are
// lifted out of their columns, and then put back in the same order. Cards that are read before it
// can't be resting on it, so they're left alone.

part of masonry

// Gives the card at this rank a new height, or removes it if there's none. Returns the numbers of
// the cards that moved.
fn Layout.change(edit self, rank: Int, height: Length?) -> List<Size> {
  var slacks = lift(edit @columns, @positions, @reading_order, rank)
  if height is some(new_height) {
    @positions[@reading_order[rank]].height = new_height
  } else {
    _ = @reading_order.remove(rank)
    _ = slacks.remove(0)
  }

  moved = put_back(edit @columns, edit @positions, @reading_order, rank, slacks, @grid.gap)
  restore_order(edit @reading_order, @positions, rank)
  moved
}

// Takes the cards from rank `from` on out of the columns, and returns each one's slack, which is
// how far it was below its resting place.
fn lift(edit columns: List<Column>, positions: [Position], order: [Size], from: Int) -> List<Int> {
  var slacks = List.filled(order.size - from, 0)
  for rank in reverse from..order.size {
    p = positions[order[rank]]
    vacate_all(edit columns, p.column, p.span, p.y)
    slacks[rank - from] = p.y - tallest_end(columns[p.column..p.column + p.span])
  }

  slacks
}

// Puts each lifted card at the end of its columns, with the slack that it had. Returns the numbers
// of those that moved, in ascending order.
fn put_back(
  edit columns: List<Column>,
  edit positions: List<Position>,
  order: [Size],
  from: Int,
  slacks: [Int],
  gap: Gap,
) -> List<Size> {
  var moved = List<Size>()
  for rank in from..order.size {
    number = order[rank]
    p = positions[number]
    resting_place = tallest_end(columns[p.column..p.column + p.span])
    y = resting_place.checked_add(slacks[rank - from]) else too_tall()
    bottom = y.checked_add(p.height + gap) else too_tall()
    occupy_all(edit columns, p.column, p.span, y, bottom)
    if y != p.y { moved.push(number) }
    positions[number].y = y
  }

  moved.sort()
  moved
}

// Sorts the reading order again, after the cards from rank `from` on have slid. One that slid up
// may now be read before cards that didn't.
fn restore_order(edit order: List<Size>, positions: [Position], from: Int) {
  var start = from
  for number in order[from..] {
    while start > 0 and positions[number].is_read_before(positions[order[start - 1]]) { start -= 1 }
  }

  order[start..].sort_with((a, b) => positions[a].is_read_before(positions[b]))
}
