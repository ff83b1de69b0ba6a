// Lays out an endless feed of cards in columns. Each card goes as high as it can, and stays there
// when more cards are appended. Lengths are whole pixels, from the container's top left corner.

pub module

must only panic explicitly

import ./column { Column, first_shared_fit, occupy_all, shortest, tallest_end }
import ./grid { Grid }

// From 1 to 2^24 pixels. `Length.of(n)` is none for any other number.
pub type Length = grid.Length

// From 0 to 2^24 pixels.
pub type Gap = grid.Gap

// A number of columns.
pub type Span = Int where it >= 1

pub data Options {
  // The width of the container.
  width: Length,
  min_column_width: Length,

  // The space between cards, both across and down. There's none at the container's edges.
  gap: Gap = 0,

  // A card may fill a hole if that puts it at most this many places ahead of its turn in the
  // reading order. With 0, no hole is filled.
  max_distance: Size = 12,
}

// A card that spans more columns than there are is narrowed to fit.
pub data Card { height: Length, span: Span = 1 }

// A card's rectangle, and the columns that it covers.
pub data Position { x: Int, y: Int, width: Int, height: Length, column: Size, span: Span }

fn Position.is_read_before(self, other: Position) -> Bool {
  @y < other.y or (@y == other.y and @column < other.column)
}

pub type Layout {
  grid: Grid,
  max_distance: Size,

  // A card takes up its own rows and the gap below it.
  columns: List<Column>,

  // Each card's position, in the order that the cards were appended.
  pub readonly positions: List<Position>,

  // Indexes into `positions`, from top to bottom and then from left to right. A new card may go in
  // the middle, but earlier cards keep their order.
  pub readonly reading_order: List<Size>,
}
  // Cards never overlap, and never stick out of the container.
  claim every j in 0..@positions.size {
    every i in 0..j { @positions[i].is_apart_from(@positions[j], @grid.gap) }
  }
  claim every p in @positions { p.y >= 0 and p.x >= 0 and p.x + p.width <= @grid.width }

  // The reading order has every card once, from top to bottom and then from left to right.
  claim @reading_order.size == @positions.size
  claim every turn in @reading_order { turn < @positions.size }
  claim every turn in 0..@positions.size { @reading_order.has(turn) }
  claim every j in 0..@reading_order.size {
    every i in 0..j {
      @positions[@reading_order[i]].precedes(
        @positions[@reading_order[j]].y,
        @positions[@reading_order[j]].column,
      )
    }
  }

  // A card that went in above an earlier one isn't read too far ahead of its turn.
  claim every rank, turn in @reading_order {
    every earlier in 0..turn {
      if @positions[earlier].is_below(@positions[turn]) { turn - rank <= @max_distance }
    }
  }

  claim every p in @positions { p.is_on(@grid) }
  claim @columns.size == @grid.column_count

  // The columns know exactly which rows the cards have left free.
  claim every c in 0..@columns.size {
    every top: Int, bottom: Int {
      if 0 <= top < bottom {
        @columns[c].has_room(top, bottom)
          == every p in @positions { p.leaves_free(c, top, bottom, @grid.gap) }
      }
    }
  }

  // Each column ends a gap below its lowest card.
  claim every c, column in @columns {
    every p in @positions {
      if p.covers(c) { p.y + p.height + @grid.gap <= column.end }
    }
  }
  claim every c, column in @columns {
    column.end == 0
      or any p in @positions { p.covers(c) and p.y + p.height + @grid.gap == column.end }
  }

pub fn Layout.new(options: Options) -> Layout {
  claim result.positions.is_empty() and result.max_distance == options.max_distance
  claim result.grid == Grid.new(options.width, options.min_column_width, options.gap)

  grid = Grid.new(options.width, options.min_column_width, options.gap)
  columns = List.filled(grid.column_count, Column.new())
  Layout { grid, max_distance: options.max_distance, columns, positions: [], reading_order: [] }
}

pub fn Layout.column_count(self) -> Int { @grid.column_count }

// Returns how wide a card of this span will be, so that its height can be measured first.
pub fn Layout.card_width(self, span: Span) -> Int { @grid.width_of(min(span, @grid.column_count)) }

// Places a batch of cards. Their positions go on the end of `positions`.
pub fn Layout.append(edit self, cards: [Card]) {
  claim terminates

  // No earlier card moves, and each new one gets a rectangle of the size that it asked for.
  claim (old @positions).is_prefix_of(@positions)
  claim @positions.size == old @positions.size + cards.size
  claim every i, card in cards {
    @positions[old @positions.size + i].is_sized_for(card, @grid)
  }

  claim @grid == old @grid and @max_distance == old @max_distance

  // It's the same as adding the cards one at a time. proved.stet draws the rule on batches from
  // this.
  claim identical(some(self), (old self).after_each(cards))

  for at, card in cards {
    invariant identical(some(self), (old self).after_each(cards[..at]))

    @add(card)
  }
}

// Returns the y at which the shortest column ends, which is 0 while any column is empty. Load more
// cards when the bottom of the screen comes near it.
pub fn Layout.shortest_column_end(self) -> Int {
  // Every column has a card that reaches this far, and one column has no card that goes further.
  claim result >= 0
  claim result == 0 or every c in 0..@column_count() {
    any p in @positions { p.covers(c) and p.y + p.height >= result }
  }

  claim any c in 0..@column_count() {
    every p in @positions {
      if p.covers(c) { p.y + p.height <= result }
    }
  }

  @without_gap(@columns[shortest(@columns)].end)
}

// Returns the y at which the tallest column ends, which is the height to give the container.
pub fn Layout.height(self) -> Int {
  claim every p in @positions { p.y + p.height <= result }
  claim result == 0 or any p in @positions { p.y + p.height == result }

  prove every p in @positions {
    p.covers(p.column) and p.y + p.height + @grid.gap <= @columns[p.column].end
  }

  @without_gap(tallest_end(@columns))
}

fn Layout.without_gap(self, end: Int) -> Int {
  require end >= 0

  if end == 0 { 0 } else { end - @grid.gap }
}

fn Layout.add(edit self, card: Card) {
  claim @grid == old @grid and @max_distance == old @max_distance
  claim @positions.size == old @positions.size + 1 and (old @positions).is_prefix_of(@positions)
  claim @positions[old @positions.size].is_sized_for(card, @grid)

  // The card takes a place that the rules allow, and they allow none that's higher.
  claim (old self).is_highest_allowed(@positions[old @positions.size])

  position = @position_for(card)
  bottom =
    position.y.checked_add(card.height + @grid.gap) else panic("a layout is under 2^63 pixels tall")
  prove every p in @positions {
    if p.is_below(position) { @is_near_turn(position.column, position.y) }
  } by {
    prove p.covers(max(p.column, position.column))
    prove @columns[max(p.column, position.column)].end > position.y
  }

  prove every column: Int, y: Int {
    if y <= position.y {
      @allows(column, position.span, y, card.height)
        == @accepts(column, position.span, y, card.height + @grid.gap)
    }
  } by {
    accepts_what_is_allowed(self, column, position.span, y, card.height)
  }

  prove every p in @positions { p.is_apart_from(position, @grid.gap) } by {
    keeps_apart(self, p, position)
  }

  occupy_all(edit @columns, position.column, position.span, position.y, bottom)

  rank = @reading_order.partition_point(index => @positions[index].is_read_before(position))
  @reading_order.insert(rank, @positions.size)
  @positions.push(position)
}

// Returns the highest place for a card. Of several that are equally high, it's the leftmost one
// that covers a stranded column, or else just the leftmost.
fn Layout.position_for(self, card: Card) -> Position {
  claim result.is_on(@grid) and result.is_sized_for(card, @grid)
  claim @accepts(result.column, result.span, result.y, card.height + @grid.gap)
  claim every column: Int, y: Int {
    if y < result.y {
      not @accepts(column, result.span, y, card.height + @grid.gap)
    }
  }

  span = min(card.span, @grid.column_count)
  rows = card.height + @grid.gap
  stranded = @stranded_column()
  var column = 0, y = @highest_y(0, span, rows)
  for other in 1..@grid.column_count - span + 1 {
    invariant every tried in 0..other {
      every higher in 0..y { not @accepts(tried, span, higher, rows) }
    }

    invariant 0 <= column <= @grid.column_count - span and @accepts(column, span, y, rows)

    other_y = @highest_y(other, span, rows)
    wins_tie = stranded is some(at) and column + span <= at and other <= at < other + span
    if other_y < y or (other_y == y and wins_tie) { (column, y) = (other, other_y) }
  }

  x = @grid.left_of(column)
  Position { x, y, width: @grid.width_of(span), height: card.height, column, span }
}

// Returns the shortest column, if its end has fallen out of reach. Without this, a run of wide
// cards would pile up beside it, and a caller who loads until the shortest column grows would never
// stop.
fn Layout.stranded_column(self) -> Int? {
  column = shortest(@columns)
  if @columns[column].end < @reach(column) { column } else { none }
}

// Returns the highest that a card can go if it starts in this column. It may always go below the
// cards in its columns, but it only goes in a hole that's within reach.
fn Layout.highest_y(self, column: Int, span: Int, rows: Int) -> Int {
  require 0 <= column and 1 <= span <= @columns.size - column and rows > 0
  claim @accepts(column, span, result, rows)
  claim every y in 0..result { not @accepts(column, span, y, rows) }

  covered = @columns[column..column + span]
  first_shared_fit(covered, min(@reach(column), tallest_end(covered)), rows)
}

// Returns the first y at which the next card, if it starts in this column, is close enough to its
// turn. From there on, it's read after all but `max_distance` of the earlier cards.
fn Layout.reach(self, column: Int) -> Int {
  claim result >= 0
  claim every y: Int {
    if y >= 0 { @is_near_turn(column, y) == (y >= result) }
  }

  if @reading_order.size <= @max_distance { return 0 }
  barrier = @positions[@reading_order[@reading_order.size - @max_distance - 1]]
  prove barrier.covers(barrier.column) and barrier.y < @columns[barrier.column].end
  if column > barrier.column { barrier.y } else { barrier.y + 1 }
}

// Only claims call this. It's optional so that a proof can read none as a call that didn't return.
fn Layout.with_card(self, card: Card) -> Layout? {
  var next = copy self
  next.add(card)
  next
}

// The claims above are written in terms of these definitions, which are never compiled.

// The layout after some cards have been added one at a time.
pub spec fn Layout.after_each(self, cards: [Card]) -> Layout? {
  last = cards.last() else return self
  (try @after_each(cards[..cards.size - 1])).with_card(last)
}

spec fn Position.covers(self, column: Int) -> Bool { @column <= column < @column + @span }

// Whether a card is above a point, or level with it and to its left.
spec fn Position.precedes(self, y: Int, column: Int) -> Bool {
  @y < y or (@y == y and @column < column)
}

// Whether a card is in any of `span` columns, starting at `first`.
spec fn Position.meets(self, first: Int, span: Int) -> Bool {
  @column < first + span and first < @column + @span
}

// Whether a card starts lower than another, in a column that they share.
spec fn Position.is_below(self, other: Position) -> Bool {
  @meets(other.column, other.span) and @y > other.y
}

// Whether two rectangles are at least a gap apart, either across or down.
pub spec fn Position.is_apart_from(self, other: Position, gap: Int) -> Bool {
  @x + @width + gap <= other.x
    or other.x + other.width + gap <= @x
    or @y + @height + gap <= other.y
    or other.y + other.height + gap <= @y
}

// Whether a card and the gap below it keep out of some rows of a column.
spec fn Position.leaves_free(self, column: Int, top: Int, bottom: Int, gap: Int) -> Bool {
  not @covers(column) or bottom <= @y or @y + @height + gap <= top
}

// Whether a card's pixels are those of the columns that it says it covers.
spec fn Position.is_on(self, grid: Grid) -> Bool {
  pitch = grid.column_width + grid.gap
  @column + @span <= grid.column_count
    and @x == @column * pitch
    and @width == @span * pitch - grid.gap
}

spec fn Position.is_sized_for(self, card: Card, grid: Grid) -> Bool {
  @height == card.height and @span == min(card.span, grid.column_count)
}

// Whether a card that went here next would be read at most `max_distance` places ahead of its turn.
spec fn Layout.is_near_turn(self, column: Int, y: Int) -> Bool {
  every rank in 0..@reading_order.size - @max_distance {
    @positions[@reading_order[rank]].precedes(y, column)
  }
}

// Whether the rules let a card go here next, going only by the cards that are shown. It has to be
// clear of them, and near its turn unless it's below all of those in its columns.
spec fn Layout.allows(self, column: Int, span: Int, y: Int, height: Int) -> Bool {
  gap = @grid.gap
  is_clear = every p in @positions {
    not p.meets(column, span) or p.y + p.height + gap <= y or y + height + gap <= p.y
  }

  is_in_hole = any p in @positions { p.meets(column, span) and p.y > y }
  y >= 0
    and 0 <= column <= @grid.column_count - span
    and is_clear
    and (not is_in_hole or @is_near_turn(column, y))
}

spec fn Layout.is_highest_allowed(self, p: Position) -> Bool {
  @allows(p.column, p.span, p.y, p.height) and every column: Int, y: Int {
    if y < p.y { not @allows(column, p.span, y, p.height) }
  }
}

spec fn Layout.is_past_ends(self, column: Int, span: Int, y: Int) -> Bool {
  every c in column..column + span { 0 <= c < @columns.size and @columns[c].end <= y }
}

// Whether a card may go here, going by what the columns have recorded.
spec fn Layout.accepts(self, column: Int, span: Int, y: Int, rows: Int) -> Bool {
  y >= 0
    and @has_room(column, span, y, rows)
    and (@is_past_ends(column, span, y) or @is_near_turn(column, y))
}

spec fn Layout.has_room(self, column: Int, span: Int, y: Int, rows: Int) -> Bool {
  every c in column..column + span { 0 <= c < @columns.size and @columns[c].has_room(y, y + rows) }
}

// A card that has room in its columns is apart from each earlier one, in pixels.
proof fn keeps_apart(layout: Layout, earlier: Position, new: Position) {
  require layout.positions.has(earlier), new.is_on(layout.grid), new.y >= 0
  require layout.has_room(new.column, new.span, new.y, new.height + layout.grid.gap)
  require new.y + new.height + layout.grid.gap <= Int.max_value()
  claim earlier.is_apart_from(new, layout.grid.gap)

  column = max(earlier.column, new.column)
  bottom = new.y + new.height + layout.grid.gap
  if new.covers(column) {
    prove earlier.leaves_free(column, new.y, bottom, layout.grid.gap)
  }
}

// What the columns have recorded gives the same verdict as the cards themselves.
proof fn accepts_what_is_allowed(layout: Layout, column: Int, span: Int, y: Int, height: Int) {
  require span >= 1, height >= 1, y + height + layout.grid.gap <= Int.max_value()
  claim layout.allows(column, span, y, height)
    == layout.accepts(column, span, y, height + layout.grid.gap)

  gap = layout.grid.gap
  bottom = y + height + gap
  if layout.accepts(column, span, y, height + gap) {
    prove every p in layout.positions {
      if p.meets(column, span) {
        (p.y + p.height + gap <= y or bottom <= p.y)
          and (p.y <= y or not layout.is_past_ends(column, span, y))
      }
    } by {
      prove p.covers(max(p.column, column)) and p.leaves_free(max(p.column, column), y, bottom, gap)
    }
  }
}
