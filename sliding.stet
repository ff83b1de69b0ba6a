// Slides cards up or down after a change. The changed card and those that are read after it are
// lifted out of their columns, and then put back in the same order. Cards that are read before it
// can't be resting on it, so they're left alone.

part of masonry

// Gives the card at this rank a new height, or removes it if there's none. Returns the numbers of
// the cards that moved.
fn Layout.change(edit self, rank: Int, height: Length?) -> List<Size> {
  spec target = (old @reading_order)[rank]

  proved require 0 <= rank < @reading_order.size
  claim @is_changed_from(old self, target, height)
  claim @positions[target].y == (old @positions)[target].y
  claim if height is none {
    @stranding.is_without(old @stranding, target)
  } else {
    @stranding == old @stranding
  }

  claim if height is none { @has_removed_any() }
  claim lists_what_moved(result, old @positions, @positions)
  claim every number, p in @positions { p.y <= (old @positions)[number].y + most_height }
  claim @height() <= (old self).height() + most_rows

  spec before = self
  spec gap = @grid.gap
  proof shown_cards_are_stacked(self)
  var slacks = lift(edit @columns, @positions, @reading_order, rank, proof_only(gap))
  if height is some(new_height) {
    @positions[@reading_order[rank]].height = new_height
  } else {
    @stranding.forget_card(@reading_order.remove(rank))
    _ = slacks.remove(0)
  }

  prove are_side_records_of(@stranding.side_records, @reading_order)
  prove cards_at(@positions, @reading_order)[..rank] == before.shown()[..rank]
  proof slacks_fit_after_a_change(
    before.shown(),
    cards_at(@positions, @reading_order),
    rank,
    slacks,
    gap,
  )
  moved = put_back(edit @columns, edit @positions, @reading_order, rank, slacks, @grid.gap)
  spec stack = @reading_order
  restore_order(edit @reading_order, @positions, rank)
  proof sorts_a_stack(@positions, stack, @reading_order, @grid)
  proof records_any_order(@columns, cards_at(@positions, stack), @shown(), gap)
  proof slides_by_the_rules(before, self, stack, rank, height)
  moved
}

// Takes the cards from rank `from` on out of the columns, and returns each one's slack, which is
// how far it was below its resting place.
fn lift(
  edit columns: List<Column>,
  positions: [Position],
  order: [Size],
  from: Int,
  gap: ProofOnly<Gap>,
) -> List<Int> {
  spec cards = cards_at(positions, order)

  proved require 0 <= from <= order.size and are_numbers_in(order, positions)
  proved require every p in positions { p.y >= 0 and p.column + p.span <= columns.size }
  proved require is_stacked(cards, gap) and records(columns, cards, gap)
  claim columns.size == old columns.size and records(columns, cards[..from], gap)
  claim result.size == order.size - from
  claim every rank in from..order.size { 0 <= result[rank - from] == slack_at(cards, rank, gap) }

  var slacks = List.filled(order.size - from, 0)
  for rank in reverse from..order.size {
    invariant columns.size == old columns.size and records(columns, cards[..rank], gap)
    invariant every r in rank..order.size { 0 <= slacks[r - from] == slack_at(cards, r, gap) }

    p = positions[order[rank]]
    spec with_it = columns
    prove cards[..rank + 1] == cards[..rank] + [p]
    proof lowest_card_fills_the_ends(columns, cards[..rank], p, gap)
    vacate_all(edit columns, p.column, p.span, p.y)
    proof records_one_less(with_it, columns, cards[..rank], p, gap)
    proof tallest_end_is_end_under(columns, cards[..rank], p.column, p.span, gap)
    slacks[rank - from] = p.y - tallest_end(columns[p.column..p.column + p.span])
  }

  slacks
}

// Puts each lifted card at the end of its columns, with the slack that it had. Returns the numbers
// of those that moved, in ascending order.
fn put_back(
  edit columns: List<Column>,
  edit positions: List<Position>,
  order: [Size],
  from: Int,
  slacks: [Int],
  gap: Gap,
) -> List<Size> {
  proved require 0 <= from <= order.size
    and are_numbers_in(order, positions)
    and has_no_repeats(order)
  proved require every p in positions { p.y >= 0 and p.column + p.span <= columns.size }
  proved require slacks.size == order.size - from and every slack in slacks { slack >= 0 }
  proved require is_stacked(cards_at(positions, order)[..from], gap)
  proved require records(columns, cards_at(positions, order)[..from], gap)
  proved require slacks_fit(cards_at(positions, order), from, slacks, gap)
  claim columns.size == old columns.size and positions.size == old positions.size
  claim every number, p in positions { p.y <= (old positions)[number].y + most_height }
  claim every number, p in positions {
    p.y >= 0 and p.differs_only_in_y_from((old positions)[number])
  }

  claim every r in 0..from { positions[order[r]] == (old positions)[order[r]] }
  claim every number: Size {
    if number < positions.size and not order.has(number) {
      positions[number] == (old positions)[number]
    }
  }

  claim every r in from..order.size {
    slack_at(cards_at(positions, order), r, gap) == slacks[r - from]
  }

  claim lists_what_moved(result, old positions, positions)
  claim is_stacked(cards_at(positions, order), gap)
  claim records(columns, cards_at(positions, order), gap)

  var moved = List<Size>()
  spec cards = cards_at(positions, order)
  spec var placed = cards[..from]
  for rank in from..order.size {
    invariant placed.size == rank and every r in 0..rank { placed[r] == positions[order[r]] }

    // The columns hold just the cards before this one, each below those before it.
    invariant is_stacked(placed, gap) and records(columns, placed, gap)

    invariant every n: Size {
      if n < positions.size and not order[from..rank].has(n) { positions[n] == (old positions)[n] }
    }

    invariant every r in from..rank { slack_at(placed, r, gap) == slacks[r - from] }
    invariant has_no_repeats(moved) and are_numbers_in(moved, positions)
    invariant every n: Size {
      if n < positions.size { moved.has(n) == (positions[n].y != (old positions)[n].y) }
    }

    // A card slides down by no more than the changed one can have grown.
    invariant every r in 0..rank {
      placed[r].y <= cards[r].y + (if r > from { most_height } else { 0 })
    }

    number = order[rank]
    p = positions[number]
    resting_y = tallest_end(columns[p.column..p.column + p.span])
    proof tallest_end_is_end_under(columns, placed, p.column, p.span, gap)
    prove p == cards[rank]
    prove resting_y + slacks[rank - from] <= p.y + (if rank > from { most_height } else { 0 })
    y = resting_y.checked_add(slacks[rank - from]) else too_tall()
    bottom = y.checked_add(p.height + gap) else too_tall()
    spec without_it = columns
    occupy_all(edit columns, p.column, p.span, y, bottom)
    if y != p.y { moved.push(number) }
    positions[number].y = y
    proof records_one_more(without_it, columns, placed, positions[number], gap)
    spec placed = placed + [positions[number]]
  }

  prove placed == cards_at(positions, order)
  moved.sort()
  moved
}

// Sorts the reading order again, after the cards from rank `from` on have slid. One that slid up
// may now be read before cards that didn't.
fn restore_order(edit order: List<Size>, positions: [Position], from: Int) {
  proved require 0 <= from <= order.size and are_numbers_in(order, positions)
  proved require is_in_reading_order(cards_at(positions, order)[..from])
  claim is_permutation(order, old order) and are_numbers_in(order, positions)
  claim every j in 0..order.size {
    every i in 0..j {
      not positions[order[j]].precedes(positions[order[i]].y, positions[order[i]].column)
    }
  }

  var start = from
  for rank in from..order.size {
    invariant 0 <= start <= from
    invariant every j in from..rank {
      every i in 0..start { not positions[order[j]].is_read_before(positions[order[i]]) }
    }

    p = positions[order[rank]]
    while start > 0 and p.is_read_before(positions[order[start - 1]]) { start -= 1 }
  }

  order[start..].sort_with((a, b) => positions[a].is_read_before(positions[b]))
}
