// Shows that the rules for sliding leave only one layout, so that a new height can be undone.
// Nothing here runs.

part of masonry

internal proof fn undoes_a_new_height(
  start: Layout,
  changed: Layout,
  back: Layout,
  number: Int,
  height: Length,
) {
  require 0 <= number < start.positions.size
  require changed.is_changed_from(start, number, height)
  require back.is_changed_from(changed, number, start.positions[number].height)
  require back.grid == start.grid, back.max_distance == start.max_distance
  require back.stranding == start.stranding
  claim identical(back, start)

  prove every n in back.reading_order {
    back.shows(n) and changed.shows(n) and changed.reading_order.has(n)
  }

  same_slacks_are_same_tops(back, start, start.reading_order.size)
  same_cards_are_same_layout(back, start)
}

// Whether two layouts have the same cards, in the same order down each column and with equal slack.
spec fn Layout.is_stacked_the_same_as(self, other: Layout) -> Bool {
  @grid == other.grid
    and @positions.size == other.positions.size
    and every number, p in @positions {
      p.differs_only_in_y_from(other.positions[number])
        and @shows(number) == other.shows(number)
        and (@shows(number) or p == other.positions[number])
    }
    and every number in @reading_order {
      @slack_of(number) == other.slack_of(number) and every n in @reading_order {
        @positions[number].is_below(@positions[n])
          == other.positions[number].is_below(other.positions[n])
      }
    }
}

// A card's top follows from its slack and from the cards above it, which are read before it.
proof fn same_slacks_are_same_tops(a: Layout, b: Layout, count: Int) {
  require a.is_stacked_the_same_as(b), 0 <= count <= b.reading_order.size
  decreases count
  claim every rank in 0..count { a.positions[b.reading_order[rank]] == b.shown()[rank] }

  if count > 0 {
    same_slacks_are_same_tops(a, b, count - 1)
    number = b.reading_order[count - 1]
    in_a = a.positions[number]
    in_b = b.positions[number]
    prove every n in b.reading_order { b.shows(n) and a.shows(n) and a.reading_order.has(n) }
    prove every n in a.reading_order { a.shows(n) and b.shows(n) and b.reading_order.has(n) }
    prove every rank, n in b.reading_order {
      if in_b.is_below(b.positions[n]) { rank < count - 1 and a.positions[n] == b.positions[n] }
    }

    prove every p in a.shown() {
      if in_a.is_below(p) { in_b.is_below(p) and b.shown().has(p) }
    }

    prove every p in b.shown() {
      if in_b.is_below(p) { in_a.is_below(p) and a.shown().has(p) }
    }

    // The same cards are above it in both, so it rests in the same place.
    prove resting_place(a.shown(), in_a, a.grid.gap) == resting_place(b.shown(), in_b, b.grid.gap)
  }
}

// The reading order and the columns follow from the cards that are shown.
proof fn same_cards_are_same_layout(a: Layout, b: Layout) {
  require a.grid == b.grid, a.max_distance == b.max_distance, a.asked == b.asked
  require a.positions == b.positions, a.stranding == b.stranding
  require every number in 0..a.positions.size { a.shows(number) == b.shows(number) }
  claim identical(a, b)

  same_members_sorted(
    a.reading_order,
    b.reading_order,
    (m, n) => is_number_before(a.positions, m, n),
  )
  prove every c in 0..a.columns.size { identical(a.columns[c], b.columns[c]) } by {
    same_room_is_same_column(a.columns[c], b.columns[c])
  }
}

spec fn is_number_before(positions: [Position], m: Int, n: Int) -> Bool {
  0 <= m < positions.size
    and 0 <= n < positions.size
    and positions[m].precedes(positions[n].y, positions[n].column)
}
