// The basic terms for cards, their positions and batches, which the claims and the other files in
// this folder share. Nothing here runs.

part of masonry

// The layout after `add`, or none where `add` would panic because the layout is too tall. Only
// claims call this, and it always returns, so they needn't assume that it does.
fn Layout.with_card(self, card: Card) -> Layout? {
  claim never panics
  claim terminates

  steering = @steering_for(card)
  _ = try @position_for(card, steering.side, steering.stranded).y
    .checked_add(card.height + @grid.gap)
  var next = copy self
  next.add(card)
  next
}

// The layout after some cards have been added one at a time.
pub spec fn Layout.after_each(self, cards: [Card]) -> Layout? {
  last = cards.last() else return self
  (try @after_each(cards[..cards.size - 1])).with_card(last)
}

spec fn are_numbers_in(numbers: [Size], positions: [Position]) -> Bool {
  every number in numbers { number < positions.size }
}

spec fn cards_at(positions: [Position], numbers: [Size]) -> [Position] {
  require are_numbers_in(numbers, positions)

  numbers.map(number => positions[number])
}

// The cards that aren't removed, in reading order.
spec fn Layout.shown(self) -> [Position] { cards_at(@positions, @reading_order) }

spec fn Layout.shows(self, number: Int) -> Bool {
  any shown in @reading_order { shown == number }
}

// The numbers of the cards that aren't removed, in the order that they were appended.
spec fn Layout.numbers_on_show(self) -> [Int] {
  range_list(0, @positions.size).filter(number => @shows(number))
}

spec fn Layout.has_removed_any(self) -> Bool { @reading_order.size < @positions.size }

spec fn latest<T: Exact>(items: [T], count: Size) -> [T] { items[max(items.size - count, 0)..] }

spec fn is_in_reading_order(cards: [Position]) -> Bool {
  every j in 0..cards.size {
    every i in 0..j { cards[i].precedes(cards[j].y, cards[j].column) }
  }
}

// Whether two cards have the same left and right edges.
spec fn Position.is_in_line_with(self, other: Position) -> Bool {
  @x == other.x and @width == other.width and @column == other.column and @span == other.span
}

// Whether two cards differ in nothing but their y.
spec fn Position.differs_only_in_y_from(self, other: Position) -> Bool {
  @is_in_line_with(other) and @height == other.height
}

spec fn Position.covers(self, column: Int) -> Bool { @column <= column < @column + @span }

// Whether a card is above a point, or level with it and to its left.
spec fn Position.precedes(self, y: Int, column: Int) -> Bool {
  @y < y or (@y == y and @column < column)
}

// Whether a card is in any of `span` columns, starting at `first`.
spec fn Position.meets(self, first: Int, span: Int) -> Bool {
  @column < first + span and first < @column + @span
}

// Whether a card starts lower than another, in a column that they share.
spec fn Position.is_below(self, other: Position) -> Bool {
  @meets(other.column, other.span) and @y > other.y
}

// Whether two rectangles are at least a gap apart, either across or down.
spec fn Position.is_apart_from(self, other: Position, gap: Int) -> Bool {
  @x + @width + gap <= other.x
    or other.x + other.width + gap <= @x
    or @y + @height + gap <= other.y
    or other.y + other.height + gap <= @y
}

// Whether a card is at least a gap below another, or shares no column with it.
spec fn Position.is_clear_below(self, other: Position, gap: Int) -> Bool {
  not other.meets(@column, @span) or other.y + other.height + gap <= @y
}

// Being a gap apart in pixels is the same as being clear in columns.
proof fn apart_is_clear(a: Position, b: Position, grid: Grid) {
  require a.is_on(grid), b.is_on(grid)
  claim a.is_apart_from(b, grid.gap)
    == (a.is_clear_below(b, grid.gap) or b.is_clear_below(a, grid.gap))
}

// Whether a card and the gap below it keep out of some rows of a column.
spec fn Position.leaves_free(self, column: Int, top: Int, bottom: Int, gap: Int) -> Bool {
  not @covers(column) or bottom <= @y or @y + @height + gap <= top
}

// Whether a card's pixels are those of the columns that it says it covers.
spec fn Position.is_on(self, grid: Grid) -> Bool {
  pitch = grid.column_width + grid.gap
  @column + @span <= grid.column_count
    and @x == @column * pitch
    and @width == @span * pitch - grid.gap
}

spec fn Position.is_sized_for(self, card: Card, grid: Grid) -> Bool {
  @height == card.height and @span == min(card.span, grid.column_count)
}

// The y that's a gap below all the cards in some columns, or 0 if there are none.
spec fn end_under(cards: [Position], column: Int, span: Int, gap: Int) -> Int {
  claim result >= 0
  claim every p in cards {
    if p.meets(column, span) { p.y + p.height + gap <= result }
  }

  claim result == 0 or any p in cards { p.meets(column, span) and p.y + p.height + gap == result }

  last = cards.last() else return 0
  end = end_under(cards[..cards.size - 1], column, span, gap)
  if last.meets(column, span) { max(end, last.y + last.height + gap) } else { end }
}

spec fn has_same_cards(a: [Position], b: [Position]) -> Bool {
  (every p in a { b.has(p) }) and every p in b { a.has(p) }
}
