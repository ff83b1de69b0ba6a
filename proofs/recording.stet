// What it means for the columns to have recorded some cards, and lemmas that keep that true as
// cards come and go. Both placing and sliding use them. Nothing here runs.

part of masonry

// Whether the columns have recorded these cards, and no others.
spec fn records(columns: [Column], cards: [Position], gap: Int) -> Bool {
  every c, column in columns {
    has_room_left_by(column, c, cards, gap) and ends_below(column, c, cards, gap)
  }
}

// Whether column number `c` has room in just the rows that the cards leave free.
spec fn has_room_left_by(column: Column, c: Int, cards: [Position], gap: Int) -> Bool {
  every top: Int, bottom: Int {
    if 0 <= top < bottom {
      column.has_room(top, bottom) == every p in cards { p.leaves_free(c, top, bottom, gap) }
    }
  }
}

// Whether column number `c` ends a gap below its lowest card.
spec fn ends_below(column: Column, c: Int, cards: [Position], gap: Int) -> Bool {
  (every p in cards {
    if p.covers(c) { p.y + p.height + gap <= column.end }
  }) and (column.end == 0 or any p in cards { p.covers(c) and p.y + p.height + gap == column.end })
}

// The columns don't record the order in which the cards came.
proof fn records_any_order(columns: [Column], a: [Position], b: [Position], gap: Int) {
  require records(columns, a, gap), has_same_cards(a, b)
  claim records(columns, b, gap)
}

// Taking a card's rows records it.
proof fn records_one_more(
  before: [Column],
  after: [Column],
  cards: [Position],
  new: Position,
  gap: Gap,
) {
  require records(before, cards, gap), after.size == before.size, new.y >= 0
  require every c in 0..after.size {
    if new.covers(c) {
      after[c].is_after_taking(before[c], new.y, new.y + new.height + gap)
    } else {
      after[c] == before[c]
    }
  }

  claim records(after, cards + [new], gap)
}

// Freeing the rows of a stack's last card leaves the others recorded.
proof fn records_one_less(
  before: [Column],
  after: [Column],
  cards: [Position],
  lowest: Position,
  gap: Gap,
) {
  require records(before, cards + [lowest], gap), after.size == before.size, lowest.y >= 0
  require every p in cards { p.y >= 0 and lowest.is_clear_below(p, gap) }
  require every c in 0..after.size {
    if lowest.covers(c) {
      after[c].is_after_freeing(before[c], lowest.y)
    } else {
      after[c] == before[c]
    }
  }

  claim records(after, cards, gap)

  prove every c, column in after { ends_below(column, c, cards, gap) } by {
    if lowest.covers(c) { room_gives_the_end(column, c, cards, gap) }
  }
}

// A column that has the right rows free also ends in the right place.
proof fn room_gives_the_end(column: Column, c: Int, cards: [Position], gap: Gap) {
  require has_room_left_by(column, c, cards, gap)
  require every p in cards {
    p.y >= 0 and (not p.covers(c) or p.y + p.height + gap <= Int.max_value())
  }

  claim ends_below(column, c, cards, gap)

  ends_at_last_taken_row(column)
  prove every p in cards {
    if p.covers(c) { p.y + p.height + gap <= column.end }
  } by {
    bottom = p.y + p.height + gap
    prove not column.has_room(bottom - 1, bottom)
  }
}

// The columns' ends give the same resting place as the cards themselves.
proof fn tallest_end_is_end_under(
  columns: [Column],
  cards: [Position],
  first: Int,
  span: Int,
  gap: Int,
) {
  require records(columns, cards, gap), 0 <= first, 1 <= span <= columns.size - first
  require columns.size <= most_list_items  // `tallest_end` is real code.
  claim tallest_end(columns[first..first + span]) == end_under(cards, first, span, gap)

  end = tallest_end(columns[first..first + span])

  prove every p in cards {
    if p.meets(first, span) { p.y + p.height + gap <= end }
  } by {
    prove p.covers(max(p.column, first))
      and p.y + p.height + gap <= columns[max(p.column, first)].end
  }
}
