// The terms in which masonry.stet states its claims. Nothing here runs.

part of masonry

const most_height = 1 << 24

// The most rows that a card takes up, which is the greatest height and the greatest gap.
const most_rows = 1 << 25

// The layout after `add`, or none where `add` would panic because the layout is too tall. Only
// claims call this, and it always returns, so they needn't assume that it does.
fn Layout.with_card(self, card: Card) -> Layout? {
  claim never panics
  claim terminates

  steering = @steering_for(card)
  _ = try @position_for(card, steering.side, steering.stranded).y
    .checked_add(card.height + @grid.gap)
  var next = copy self
  next.add(card)
  next
}

// The layout after some cards have been added one at a time.
pub spec fn Layout.after_each(self, cards: [Card]) -> Layout? {
  last = cards.last() else return self
  (try @after_each(cards[..cards.size - 1])).with_card(last)
}

spec fn are_numbers_in(numbers: [Size], positions: [Position]) -> Bool {
  every number in numbers { number < positions.size }
}

spec fn cards_at(positions: [Position], numbers: [Size]) -> [Position] {
  require are_numbers_in(numbers, positions)

  numbers.map(number => positions[number])
}

// The cards that aren't removed, in reading order.
spec fn Layout.shown(self) -> [Position] { cards_at(@positions, @reading_order) }

spec fn Layout.shows(self, number: Int) -> Bool {
  any shown in @reading_order { shown == number }
}

spec fn is_in_reading_order(cards: [Position]) -> Bool {
  every j in 0..cards.size {
    every i in 0..j { cards[i].precedes(cards[j].y, cards[j].column) }
  }
}

// Whether each card from number `first` on that's above an earlier one is within `max_distance` of
// its turn. If none of those is removed, its turn is as many places from the end as its number is.
spec fn Layout.are_near_their_turns(self, first: Int) -> Bool {
  every rank, number in @reading_order {
    turn = @reading_order.size - (@positions.size - number)
    every earlier in @reading_order {
      if first <= number and earlier < number and @positions[earlier].is_below(@positions[number]) {
        turn - rank <= @max_distance
      }
    }
  }
}

// Whether the columns have recorded these cards, and no others.
spec fn records(columns: [Column], cards: [Position], gap: Int) -> Bool {
  every c, column in columns {
    has_room_left_by(column, c, cards, gap) and ends_below(column, c, cards, gap)
  }
}

// Whether column number `c` has room in just the rows that the cards leave free.
spec fn has_room_left_by(column: Column, c: Int, cards: [Position], gap: Int) -> Bool {
  every top: Int, bottom: Int {
    if 0 <= top < bottom {
      column.has_room(top, bottom) == every p in cards { p.leaves_free(c, top, bottom, gap) }
    }
  }
}

// Whether column number `c` ends a gap below its lowest card.
spec fn ends_below(column: Column, c: Int, cards: [Position], gap: Int) -> Bool {
  (every p in cards {
    if p.covers(c) { p.y + p.height + gap <= column.end }
  }) and (column.end == 0 or any p in cards { p.covers(c) and p.y + p.height + gap == column.end })
}

// Whether two cards have the same left and right edges.
spec fn Position.is_in_line_with(self, other: Position) -> Bool {
  @x == other.x and @width == other.width and @column == other.column and @span == other.span
}

spec fn Position.covers(self, column: Int) -> Bool { @column <= column < @column + @span }

// Whether a card is above a point, or level with it and to its left.
spec fn Position.precedes(self, y: Int, column: Int) -> Bool {
  @y < y or (@y == y and @column < column)
}

// Whether a card is in any of `span` columns, starting at `first`.
spec fn Position.meets(self, first: Int, span: Int) -> Bool {
  @column < first + span and first < @column + @span
}

// Whether a card starts lower than another, in a column that they share.
spec fn Position.is_below(self, other: Position) -> Bool {
  @meets(other.column, other.span) and @y > other.y
}

// Whether two rectangles are at least a gap apart, either across or down.
spec fn Position.is_apart_from(self, other: Position, gap: Int) -> Bool {
  @x + @width + gap <= other.x
    or other.x + other.width + gap <= @x
    or @y + @height + gap <= other.y
    or other.y + other.height + gap <= @y
}

// Whether a card and the gap below it keep out of some rows of a column.
spec fn Position.leaves_free(self, column: Int, top: Int, bottom: Int, gap: Int) -> Bool {
  not @covers(column) or bottom <= @y or @y + @height + gap <= top
}

// Whether a card's pixels are those of the columns that it says it covers.
spec fn Position.is_on(self, grid: Grid) -> Bool {
  pitch = grid.column_width + grid.gap
  @column + @span <= grid.column_count
    and @x == @column * pitch
    and @width == @span * pitch - grid.gap
}

spec fn Position.is_sized_for(self, card: Card, grid: Grid) -> Bool {
  @height == card.height and @span == min(card.span, grid.column_count)
}

// Whether a card asked for a side, and its pixels reach that edge of the columns.
spec fn Position.is_at_edge_for(self, card: Card, grid: Grid) -> Bool {
  match card.side {
    none => false
    some(:left) => @x == 0
    some(:right) => @x + @width == grid.column_count * (grid.column_width + grid.gap) - grid.gap
  }
}

// The numbers of the cards that aren't removed, in the order that they were appended.
spec fn Layout.numbers_on_show(self) -> [Int] {
  range_list(0, @positions.size).filter(number => @shows(number))
}

spec fn Layout.has_removed_any(self) -> Bool { @reading_order.size < @positions.size }

// Whether there's a side record for each of these numbers and no other, in ascending order.
spec fn are_side_records_of(side_records: [SideRecord], numbers: [Size]) -> Bool {
  (every record in side_records { numbers.has(record.number) })
    and (every number in numbers {
      any record in side_records { record.number == number }
    })
    and are_in_order(side_records)
}

spec fn are_in_order(side_records: [SideRecord]) -> Bool {
  every j in 0..side_records.size {
    every i in 0..j { side_records[i].number < side_records[j].number }
  }
}

spec fn Layout.got_its_side(self, number: Int) -> Bool {
  0 <= number < @positions.size and @positions[number].is_at_edge_for(@asked[number], @grid)
}

// Whether the next card, if it went here, would either get any side that it asks for, or follow 13
// cards on show of which 12 got theirs. Until a card is removed, those have to be the latest 12.
spec fn Layout.is_fair_to(self, card: Card, p: Position) -> Bool {
  among = if @has_removed_any() { 13 } else { 12 }
  card.side is none
    or p.is_at_edge_for(card, @grid)
    or latest(@numbers_on_show(), among).count(number => @got_its_side(number)) >= 12
}

spec fn latest<T: Exact>(items: [T], count: Size) -> [T] { items[max(items.size - count, 0)..] }

// Whether a card that went here next would be within this distance of its turn, going by the
// recorded reading order.
spec fn Layout.is_near_turn(self, column: Int, y: Int, distance: Size) -> Bool {
  every rank in 0..@reading_order.size - distance {
    @positions[@reading_order[rank]].precedes(y, column)
  }
}

spec fn Layout.is_past_ends(self, column: Int, span: Int, y: Int) -> Bool {
  every c in column..column + span { 0 <= c < @columns.size and @columns[c].end <= y }
}

// Whether a card may go here, going by what the columns have recorded.
spec fn Layout.accepts(self, column: Int, span: Int, y: Int, rows: Int) -> Bool {
  y >= 0
    and @has_room(column, span, y, rows)
    and (@is_past_ends(column, span, y) or @is_near_turn(column, y, @max_distance))
}

spec fn Layout.has_room(self, column: Int, span: Int, y: Int, rows: Int) -> Bool {
  every c in column..column + span { 0 <= c < @columns.size and @columns[c].has_room(y, y + rows) }
}

spec fn Layout.is_stranded(self, column: Int) -> Bool {
  if @stranding.stranded_by_removal is some(held) { column == held } else { @is_lagging(column) }
}

// Whether a column lags, going by what the columns have recorded.
spec fn Layout.is_lagging(self, column: Int) -> Bool {
  0 <= column < @columns.size
    and every c in 0..@columns.size { @columns[column].end <= @columns[c].end }
    and every c in 0..column { @columns[column].end < @columns[c].end }
    and not @is_near_turn(column, @columns[column].end, min(@max_distance, most_past_shortest))
}

// Whether a card that starts in column `first` is preferred to an equally high one at `other`.
spec fn is_preferred(first: Int, other: Int, span: Int, stranded: Int?) -> Bool {
  at = stranded else return first <= other
  covers = first <= at < first + span
  if covers == (other <= at < other + span) { first <= other } else { covers }
}
