// The terms in which masonry.stet states its claims. Nothing here runs.

part of masonry

// The most rows that a card takes up, which is the greatest height and the greatest gap.
const most_rows = 1 << 25

// The layout after `add`, or none where `add` would panic because the layout is too tall. Only
// claims call this, and it always returns, so they needn't assume that it does.
fn Layout.with_card(self, card: Card) -> Layout? {
  claim never panics
  claim terminates

  _ = try @position_for(card).y.checked_add(card.height + @grid.gap)
  var next = copy self
  next.add(card)
  next
}

// The layout after some cards have been added one at a time.
pub spec fn Layout.after_each(self, cards: [Card]) -> Layout? {
  last = cards.last() else return self
  (try @after_each(cards[..cards.size - 1])).with_card(last)
}

spec fn Position.covers(self, column: Int) -> Bool { @column <= column < @column + @span }

// Whether a card is above a point, or level with it and to its left.
spec fn Position.precedes(self, y: Int, column: Int) -> Bool {
  @y < y or (@y == y and @column < column)
}

// Whether a card is in any of `span` columns, starting at `first`.
spec fn Position.meets(self, first: Int, span: Int) -> Bool {
  @column < first + span and first < @column + @span
}

// Whether a card starts lower than another, in a column that they share.
spec fn Position.is_below(self, other: Position) -> Bool {
  @meets(other.column, other.span) and @y > other.y
}

// Whether two rectangles are at least a gap apart, either across or down.
spec fn Position.is_apart_from(self, other: Position, gap: Int) -> Bool {
  @x + @width + gap <= other.x
    or other.x + other.width + gap <= @x
    or @y + @height + gap <= other.y
    or other.y + other.height + gap <= @y
}

// Whether a card and the gap below it keep out of some rows of a column.
spec fn Position.leaves_free(self, column: Int, top: Int, bottom: Int, gap: Int) -> Bool {
  not @covers(column) or bottom <= @y or @y + @height + gap <= top
}

// Whether a card's pixels are those of the columns that it says it covers.
spec fn Position.is_on(self, grid: Grid) -> Bool {
  pitch = grid.column_width + grid.gap
  @column + @span <= grid.column_count
    and @x == @column * pitch
    and @width == @span * pitch - grid.gap
}

spec fn Position.is_sized_for(self, card: Card, grid: Grid) -> Bool {
  @height == card.height and @span == min(card.span, grid.column_count)
}

// Whether a card that went here next would be within this distance of its turn, going by the
// recorded reading order.
spec fn Layout.is_near_turn(self, column: Int, y: Int, distance: Size) -> Bool {
  every rank in 0..@reading_order.size - distance {
    @positions[@reading_order[rank]].precedes(y, column)
  }
}

spec fn Layout.is_past_ends(self, column: Int, span: Int, y: Int) -> Bool {
  every c in column..column + span { 0 <= c < @columns.size and @columns[c].end <= y }
}

// Whether a card may go here, going by what the columns have recorded.
spec fn Layout.accepts(self, column: Int, span: Int, y: Int, rows: Int) -> Bool {
  y >= 0
    and @has_room(column, span, y, rows)
    and (@is_past_ends(column, span, y) or @is_near_turn(column, y, @max_distance))
}

spec fn Layout.has_room(self, column: Int, span: Int, y: Int, rows: Int) -> Bool {
  every c in column..column + span { 0 <= c < @columns.size and @columns[c].has_room(y, y + rows) }
}

// Whether a column is stranded, going by what the columns have recorded.
spec fn Layout.is_stranded(self, column: Int) -> Bool {
  0 <= column < @columns.size
    and every c in 0..@columns.size { @columns[column].end <= @columns[c].end }
    and every c in 0..column { @columns[column].end < @columns[c].end }
    and not @is_near_turn(column, @columns[column].end, min(@max_distance, most_past_shortest))
}

// Whether a card that starts in column `first` is preferred to an equally high one at `other`.
spec fn is_preferred(first: Int, other: Int, span: Int, stranded: Int?) -> Bool {
  at = stranded else return first <= other
  covers = first <= at < first + span
  if covers == (other <= at < other + span) { first <= other } else { covers }
}
