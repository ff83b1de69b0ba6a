// Terms and lemmas for sliding.stet, which lifts cards out of their columns and puts them back.
// Nothing here runs.

part of masonry

// Whether each card is below all those before it that share a column with it.
spec fn is_stacked(cards: [Position], gap: Int) -> Bool {
  every j in 0..cards.size {
    every i in 0..j { cards[j].is_clear_below(cards[i], gap) }
  }
}

spec fn has_no_repeats(numbers: [Size]) -> Bool {
  every j in 0..numbers.size {
    every i in 0..j { numbers[i] != numbers[j] }
  }
}

// How far a card is below those before it in a stack.
spec fn slack_at(cards: [Position], rank: Int, gap: Int) -> Int {
  require 0 <= rank < cards.size

  cards[rank].y - end_under(cards[..rank], cards[rank].column, cards[rank].span, gap)
}

// The reading order is a stack, which is why cards can be lifted from its end.
proof fn shown_cards_are_stacked(layout: Layout) {
  claim is_stacked(layout.shown(), layout.grid.gap) and has_no_repeats(layout.reading_order)

  cards = layout.shown()
  prove every j in 0..cards.size {
    every i in 0..j { cards[j].is_clear_below(cards[i], layout.grid.gap) }
  } by {
    apart_is_clear(cards[i], cards[j], layout.grid)
  }
}

// Sorting a stack gives a reading order, in which cards are a gap apart.
proof fn sorts_a_stack(positions: [Position], stack: [Size], order: [Size], grid: Grid) {
  require are_numbers_in(stack, positions), are_numbers_in(order, positions)
  require is_permutation(order, stack), every p in positions { p.is_on(grid) }
  require is_stacked(cards_at(positions, stack), grid.gap)
  require every j in 0..order.size {
    every i in 0..j {
      not positions[order[j]].precedes(positions[order[i]].y, positions[order[i]].column)
    }
  }

  spec cards = cards_at(positions, order)
  claim is_in_reading_order(cards)
  claim every j in 0..cards.size {
    every i in 0..j { cards[i].is_apart_from(cards[j], grid.gap) }
  }

  claim has_same_cards(cards_at(positions, stack), cards)

  prove every j in 0..cards.size {
    every i in 0..j { cards[i].is_apart_from(cards[j], grid.gap) }
  } by {
    apart_is_clear(cards[i], cards[j], grid)
  }
}

// The last card of a stack is the lowest in each of its columns.
proof fn lowest_card_fills_the_ends(
  columns: [Column],
  cards: [Position],
  lowest: Position,
  gap: Gap,
) {
  require records(columns, cards + [lowest], gap), lowest.y >= 0
  require every p in cards { lowest.is_clear_below(p, gap) }
  claim every c, column in columns {
    if lowest.covers(c) { column.is_full_from(lowest.y) }
  }
}

// In a stack, the cards above one are those before it that share a column with it.
proof fn slack_in_a_stack(stack: [Position], cards: [Position], rank: Int, gap: Gap) {
  require is_stacked(stack, gap), has_same_cards(stack, cards), 0 <= rank < stack.size
  claim slack_at(stack, rank, gap) == stack[rank].y - resting_place(cards, stack[rank], gap)
}

// Putting the cards back in their old order, each with its old slack, is what the rules ask for.
proof fn slides_by_the_rules(
  before: Layout,
  after: Layout,
  stack: [Size],
  rank: Int,
  height: Length?,
) {
  spec gap = before.grid.gap
  spec target = before.reading_order[rank]
  spec skipped = if height is none { 1 } else { 0 }
  spec stacked = cards_at(after.positions, stack)

  require 0 <= rank < before.reading_order.size, after.grid == before.grid
  require after.asked == before.asked
  require after.positions.size == before.positions.size, are_numbers_in(stack, after.positions)
  require stack.size == before.reading_order.size - skipped
  require every r in 0..stack.size {
    stack[r] == before.reading_order[if r < rank { r } else { r + skipped }]
  }

  require is_permutation(after.reading_order, stack)
  require is_stacked(stacked, gap), has_same_cards(stacked, after.shown())
  require stacked[..rank] == before.shown()[..rank]
  require every r in rank..stack.size {
    slack_at(stacked, r, gap) == slack_at(before.shown(), r + skipped, gap)
  }

  require every number, was in before.positions {
    now = after.positions[number]
    now.is_in_line_with(was)
      and now.height == (if number == target { height else was.height } else { was.height })
      and (stack.has(number) or now == was)
  }

  claim after.is_changed_from(before, target, height)
  claim after.positions[target].y == before.positions[target].y

  shown_cards_are_stacked(before)
  permutation_has_same_items(after.reading_order, stack)
  was = before.shown()
  prove every r in 0..stack.size { after.slack_of(stack[r]) == before.slack_of(stack[r]) } by {
    old_rank = if r < rank { r } else { r + skipped }
    slack_in_a_stack(stacked, after.shown(), r, gap)
    slack_in_a_stack(was, was, old_rank, gap)
  }

  prove every r in 0..stack.size {
    every q in 0..stack.size {
      after.positions[stack[r]].is_below(after.positions[stack[q]])
        == before.positions[stack[r]].is_below(before.positions[stack[q]])
    }
  } by {
    prove stacked[r] == after.positions[stack[r]] and stacked[q] == after.positions[stack[q]]
    prove was[if r < rank { r } else { r + skipped }] == before.positions[stack[r]]
    prove was[if q < rank { q } else { q + skipped }] == before.positions[stack[q]]
  }

  prove every r, number in before.reading_order {
    if r != rank or skipped == 0 { after.shows(number) }
  } by {
    prove stack[if r < rank { r } else { r - skipped }] == number
  }
}

// Whether each card from rank `from` on could keep both its top and its slack, but for the card at
// that rank having grown. This limits how far any card slides down.
spec fn slacks_fit(cards: [Position], from: Int, slacks: [Int], gap: Int) -> Bool {
  0 <= from and slacks.size == cards.size - from and every j in from..cards.size {
    highest = cards[j].y - slacks[j - from]
    highest >= 0 and every i in 0..j {
      if cards[i].meets(cards[j].column, cards[j].span) {
        cards[i].y + cards[i].height + gap <= highest + (if i == from { most_height } else { 0 })
      }
    }
  }
}

// The slacks from before a change fit the cards after it, since at most one card grew.
proof fn slacks_fit_after_a_change(
  was: [Position],
  now: [Position],
  from: Int,
  slacks: [Int],
  gap: Int,
) {
  spec skipped = was.size - now.size

  require 0 <= from < was.size, 0 <= skipped <= 1, slacks.size == now.size - from
  require every r, p in now {
    other = was[if r < from { r } else { r + skipped }]
    p.is_in_line_with(other) and p.y == other.y and (r == from or p.height == other.height)
  }

  require every r in from..now.size { slacks[r - from] == slack_at(was, r + skipped, gap) }

  claim slacks_fit(now, from, slacks, gap)
}
