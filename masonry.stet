// Lays out an endless feed of cards in columns. Each card goes as high as it can, and stays there
// when more cards are appended. Lengths are whole pixels, from the container's top left corner.

pub module

import ./column { Column, first_shared_fit, shortest, tallest_end }
import ./grid { Grid }

// From 1 to 2^24 pixels. `Length.of(n)` is none for any other number.
pub type Length = grid.Length

// From 0 to 2^24 pixels.
pub type Gap = grid.Gap

// A number of columns.
pub type Span = Int where it >= 1

pub data Options {
  // The width of the container.
  width: Length,
  min_column_width: Length,

  // The space between cards, both across and down. There's none at the container's edges.
  gap: Gap = 0,

  // A card may fill a hole if that puts it at most this many places ahead of its turn in the
  // reading order. With 0, no hole is filled.
  max_distance: Size = 12,
}

// A card that spans more columns than there are is narrowed to fit.
pub data Card { height: Length, span: Span = 1 }

// A card's rectangle, and the columns that it covers.
pub data Position { x: Int, y: Int, width: Int, height: Length, column: Size, span: Span }

fn Position.is_read_before(self, other: Position) -> Bool {
  @y < other.y or (@y == other.y and @column < other.column)
}

pub type Layout {
  grid: Grid,
  max_distance: Size,

  // A card takes up its own rows and the gap below it.
  columns: List<Column>,

  // Each card's position, in the order that the cards were appended.
  pub readonly positions: List<Position>,

  // Indexes into `positions`, from top to bottom and then from left to right. A new card may go in
  // the middle, but earlier cards keep their order.
  pub readonly reading_order: List<Size>,
}

pub fn Layout.new(options: Options) -> Layout {
  grid = Grid.new(options.width, options.min_column_width, options.gap)
  columns = List.filled(grid.column_count, Column.new())
  Layout { grid, max_distance: options.max_distance, columns, positions: [], reading_order: [] }
}

pub fn Layout.column_count(self) -> Int { @grid.column_count }

// Returns how wide a card of this span will be, so that its height can be measured first.
pub fn Layout.card_width(self, span: Span) -> Int { @grid.width_of(min(span, @grid.column_count)) }

// Places a batch of cards. Their positions go on the end of `positions`.
pub fn Layout.append(edit self, cards: [Card]) {
  for card in cards { @add(card) }
}

// Returns the y at which the shortest column ends, which is 0 while any column is empty. Load more
// cards when the bottom of the screen comes near it.
pub fn Layout.shortest_column_end(self) -> Int { @without_gap(@columns[shortest(@columns)].end) }

// Returns the y at which the tallest column ends, which is the height to give the container.
pub fn Layout.height(self) -> Int { @without_gap(tallest_end(@columns)) }

fn Layout.without_gap(self, end: Int) -> Int {
  if end == 0 { 0 } else { end - @grid.gap }
}

fn Layout.add(edit self, card: Card) {
  position = @position_for(card)
  for column in position.column..position.column + position.span {
    @columns[column].occupy(position.y, position.y + position.height + @grid.gap)
  }

  rank = @reading_order.partition_point(index => @positions[index].is_read_before(position))
  @reading_order.insert(rank, @positions.size)
  @positions.push(position)
}

// Returns the highest place for a card. Of several that are equally high, it's the leftmost one
// that covers a stranded column, or else just the leftmost.
fn Layout.position_for(self, card: Card) -> Position {
  span = min(card.span, @grid.column_count)
  rows = card.height + @grid.gap
  stranded = @stranded_column()
  var column = 0, y = @highest_y(0, span, rows)
  for other in 1..=@grid.column_count - span {
    other_y = @highest_y(other, span, rows)
    wins_tie = stranded is some(at) and column + span <= at and other <= at < other + span
    if other_y < y or (other_y == y and wins_tie) { (column, y) = (other, other_y) }
  }

  x = @grid.left_of(column)
  Position { x, y, width: @grid.width_of(span), height: card.height, column, span }
}

// Returns the shortest column, if its end has fallen out of reach. Without this, a run of wide
// cards would pile up beside it, and a caller who loads until the shortest column grows would never
// stop.
fn Layout.stranded_column(self) -> Int? {
  column = shortest(@columns)
  if @columns[column].end < @reach(column) { column } else { none }
}

// Returns the highest that a card can go if it starts in this column. It may always go below the
// cards in its columns, but it only goes in a hole that's within reach.
fn Layout.highest_y(self, column: Int, span: Int, rows: Int) -> Int {
  covered = @columns[column..column + span]
  first_shared_fit(covered, min(@reach(column), tallest_end(covered)), rows)
}

// Returns the first y at which the next card, if it starts in this column, is close enough to its
// turn. From there on, it's read after all but `max_distance` of the earlier cards.
fn Layout.reach(self, column: Int) -> Int {
  if @reading_order.size <= @max_distance { return 0 }
  barrier = @positions[@reading_order[@reading_order.size - @max_distance - 1]]
  if column > barrier.column { barrier.y } else { barrier.y + 1 }
}
